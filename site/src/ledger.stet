// A floor's record of which rooms were served and who was woken.
import ./geometry { Vector }
import ./plan { Room }

// `ball` counts from 1, and is 0 for a guest who was awake before the first.
pub type Status = waiting | served(ball: Int) | asleep | woken(ball: Int)

// A bang is heard as far as its reach, and through walls.
pub data Bang { place: Vector, reach: F64 }

pub fn Bang.is_heard_at(self, spot: Vector) -> Bool { @place.distance_to(spot) <= @reach }

pub data Entry { room: Room, status: Status }

// A guest has one entry with one status, so there's nowhere to count them twice.
pub type Ledger { pub readonly entries: List<Entry> }
  // Only a guest who ordered can be served, and only one who didn't can be woken.
  claim every entry in @entries {
    (entry.status is :waiting | :served(_)) == (entry.room.order is not none)
  }

pub fn Ledger.new(rooms: [Room]) -> Ledger {
  claim result.entries.size == rooms.size
  claim every i, entry in result.entries {
    identical(entry.room, rooms[i]) and entry.status is :waiting | :asleep
  }

  Ledger {
    entries: rooms.map(room => Entry {
      room,
      status: if room.order is none { :asleep } else { :waiting },
    }),
  }
}

pub fn Ledger.orders(self) -> Size { @entries.count(entry => entry.room.order is not none) }
pub fn Ledger.served(self) -> Size { @entries.count(entry => entry.status is :served(_)) }

pub fn Ledger.woken(self) -> Size {
  claim result <= @entries.count(entry => entry.room.order is none)

  // Each sleeper is either still asleep or counted, once.
  claim result + @entries.count(entry => entry.status == :asleep)
    == @entries.count(entry => entry.room.order is none)

  @entries.count(entry => entry.status is :woken(_))
}

pub fn Ledger.is_complete(self) -> Bool {
  claim result == every entry in @entries { entry.room.order is none or entry.status is :served(_) }

  @entries.all(entry => entry.status != :waiting)
}

// The same guests are listed, and whoever had been served or woken has the same entry.
pub spec fn Ledger.follows(self, earlier: Ledger) -> Bool {
  @entries.size == earlier.entries.size and every i in 0..@entries.size {
    identical(@entries[i].room, earlier.entries[i].room)
      and (earlier.entries[i].status is :waiting | :asleep
        or @entries[i].status == earlier.entries[i].status)
  }
}

// Wakes each sleeper who hears the bang.
pub fn Ledger.hear(edit self, bang: Bang, ball: Int) {
  claim @follows(old self)
  claim every i, before in old @entries {
    is_woken = before.status == :asleep and bang.is_heard_at(before.room.spot())
    @entries[i].status == (if is_woken { :woken(ball) } else { before.status })
  }

  for edit entry in @entries {
    if entry.status == :asleep and bang.is_heard_at(entry.room.spot()) {
      entry.status = :woken(ball)
    }
  }
}

// A ball rolls into a room, which serves a guest who's waiting and wakes one who's asleep.
pub fn Ledger.receive(edit self, index: Size, ball: Int) {
  require index < @entries.size
  claim @follows(old self)
  claim every i, before in old @entries { i == index or @entries[i].status == before.status }
  claim if old @entries[index].status == :waiting { @entries[index].status == :served(ball) }
  claim if old @entries[index].status == :asleep { @entries[index].status == :woken(ball) }

  match @entries[index].status {
    :waiting => @entries[index].status = :served(ball)
    :asleep => @entries[index].status = :woken(ball)
    else => return
  }
}

// Enters a sleeper who was woken earlier in a night shift. The guests whom a shot woke are found by
// its ball's number, so this one gets a number that no ball has, and isn't blamed on the next.
pub fn Ledger.wake_before_play(edit self, index: Size) {
  require index < @entries.size

  if @entries[index].status == :asleep { @entries[index].status = :woken(0) }
}
