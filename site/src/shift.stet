// The books of one night shift, as they stand between shots. Rooms are given by their numbers.
import json { Json }
import ./roster { NightNumber, level_of }

pub const full_tip = 10
pub const cost_of_waking = 5
const most_waiting = 3

pub type Tip = Int where 1 <= it <= full_tip

// A call has one stage, so there's nowhere for it to end twice.
pub type Stage = to_ring | waiting(Tip) | served(Tip) | missed
Stage is Json

pub data Call { room: Int, stage: Stage = :to_ring }
Call is Json

pub fn Call.is_waiting(self) -> Bool { @stage is :waiting(_) }
pub fn Call.has_ended(self) -> Bool { @stage is :served(_) | :missed }

pub fn Call.offered(self) -> Int {
  if @stage is :waiting(tip) { tip } else { 0 }
}

pub fn Call.earned(self) -> Int {
  if @stage is :served(tip) { tip } else { 0 }
}

// `door` is a position among the floor's doors.
pub data Latch { level: Int, door: Int }
Latch is Json

// What a ball did: whose rug it reached, which sleepers it woke, and which latches it left open.
pub data Outcome { reached: Int? = none, woken: List<Int> = [], given: List<Latch> = [] }

// What the latest ball brought. `calls` are those that ended or rang, and `cost` is for the woken.
pub data News { calls: List<Call> = [], woken: List<Int> = [], cost: Int = 0 }
News is Json

pub type Shift {
  pub readonly night: NightNumber,
  pub readonly calls: List<Call>,
  // The id of each ball that has been bowled.
  pub readonly balls: List<Text> = [],
  // These guests are awake now, and the next have been woken at some time in the shift.
  pub readonly awake: Set<Int> = Set(),
  pub readonly woken: Set<Int> = Set(),
  pub readonly given: Set<Latch> = Set(),
  pub readonly news: News,
}
  // allow(slow-guard): a night has ten calls.
  claim count_waiting(@calls) <= most_waiting
    and waits_once(@calls)
    and every call in @calls { is_not_overdue(call, @calls) }
  // allow(slow-guard): a night has ten calls.
  claim every room in @awake { @woken.has(room) and not is_waiting(@calls, room) }
  // No ball is counted twice.
  // allow(slow-guard): ten calls last at most a hundred balls.
  claim every later in 0..@balls.size {
    every earlier in 0..later { @balls[earlier] != @balls[later] }
  }

pub Shift is Json

// No room has two calls waiting, so a ball can't earn two tips.
spec fn waits_once(calls: [Call]) -> Bool {
  every i, one in calls {
    every j, other in calls {
      i == j or one.room != other.room or not (one.is_waiting() and other.is_waiting())
    }
  }
}

// A call that hasn't rung is held up by three others, or by one from its own room.
spec fn is_not_overdue(call: Call, calls: [Call]) -> Bool {
  call.stage != :to_ring or count_waiting(calls) == most_waiting or is_waiting(calls, call.room)
}

pub fn Shift.new(night: NightNumber) -> Shift {
  var calls = roster.callers(night).map(room => Call { room })
  ring(edit calls)
  Shift { night, calls, news: News { calls: calls.filter(call => call.is_waiting()) } }
}

pub fn Shift.served(self) -> Size { @calls.count(call => call.stage is :served(_)) }
pub fn Shift.missed(self) -> Size { @calls.count(call => call.stage == :missed) }

pub fn Shift.is_over(self) -> Bool {
  claim result == (@served() + @missed() == @calls.size)

  // A shift never stalls, with calls to come and nobody to serve.
  claim result or any call in @calls { call.is_waiting() }

  @calls.all(call => call.has_ended())
}

pub fn Shift.takings(self) -> Int {
  claim result
    == @calls.sum(call => if call.stage is :served(tip) { Int(tip) } else { 0 }) - 5 * @woken.size

  @calls.sum(call => call.earned()) - cost_of_waking * @woken.size
}

// These are in the order that they rang, since every tip falls alike.
pub fn Shift.waiting(self) -> List<Call> {
  @calls.filter(call => call.is_waiting()).sorted_by(call => call.offered())
}

pub fn Shift.first_level(self) -> Int { level_of(@calls[0].room) }

pub fn Shift.tip_at(self, room: Int) -> Int? {
  @calls.first_where(call => call.room == room and call.is_waiting())?.offered()
}

pub fn Shift.waiting_on(self, level: Int) -> Size {
  @calls.count(call => call.is_waiting() and level_of(call.room) == level)
}

// The night's floors, from the bottom up.
pub fn Shift.levels(self) -> List<Int> {
  Set.of(@calls.map(call => level_of(call.room))).keys().sorted()
}

pub fn Shift.can_enter(self, ball: Str) -> Bool { not @is_over() and not @balls.has(ball) }

// Enters a ball whose doors are still, unless it has been entered before.
pub fn Shift.enter(edit self, ball: Str, outcome: Outcome) {
  spec is_new = not old @is_over() and not (old @balls).has(ball)
  claim if is_new { @balls == old @balls + [ball] } else { identical(self, old self) }
  claim @night == old @night and @calls.size == old @calls.size

  // A call rings, waits and then ends, and one that has ended stays as it is.
  claim if is_new {
    every i, before in old @calls {
      @calls[i].room == before.room and match before.stage {
        :to_ring => @calls[i].stage is :to_ring | :waiting(10)
        :waiting(tip) if outcome.reached == before.room => @calls[i].stage == :served(tip)
        :waiting(1) => @calls[i].stage == :missed
        :waiting(tip) => @calls[i].stage is :waiting(fallen) and fallen == tip - 1
        else => @calls[i].stage == before.stage
      }
    }
  }

  claim if is_new {
    every room: Int {
      @woken.has(room) == ((old @woken).has(room) or outcome.woken.has(room))
    }
  }

  claim every latch in old @given { @given.has(latch) }

  if not @can_enter(ball) { return }
  var calls = @calls.map(call => call.after_ball(outcome.reached))
  ring(edit calls)

  paid_for = @woken.size
  @balls.push(ball)
  @given.extend(outcome.given)
  @woken.extend(outcome.woken)
  @awake.extend(outcome.woken)

  // A guest who rings is no longer counted as awake, and so is asleep once the call has ended.
  @awake.retain(room => not is_waiting(calls, room))
  @news = News {
    calls: ended_or_rang(calls, @calls),
    woken: outcome.woken,
    cost: cost_of_waking * (@woken.size - paid_for),
  }

  @calls = calls
}

fn ended_or_rang(calls: [Call], earlier: [Call]) -> List<Call> {
  var found = List<Call>()
  for i, call in calls {
    if call.is_waiting() != earlier[i].is_waiting() { found.push(call) }
  }

  found
}

fn Call.after_ball(self, reached: Int?) -> Call {
  :waiting(tip) = @stage else return self
  if reached == @room { return Call { ..self, stage: :served(tip) } }
  Call { ..self, stage: if tip == 1 { :missed } else { :waiting(tip - 1) } }
}

pub fn is_waiting(calls: [Call], room: Int) -> Bool {
  calls.any(call => call.room == room and call.is_waiting())
}

fn count_waiting(calls: [Call]) -> Size { calls.count(call => call.is_waiting()) }

fn ring(edit calls: List<Call>) {
  proved require count_waiting(calls) <= most_waiting and waits_once(calls)
  claim count_waiting(calls) <= most_waiting and waits_once(calls)
  claim every call in calls { is_not_overdue(call, calls) }
  claim calls.size == old calls.size and every i, before in old calls {
    calls[i] == before
      or (before.stage == :to_ring and calls[i] == Call { ..before, stage: :waiting(full_tip) })
  }

  for i in 0..calls.size {
    if calls[i].stage == :to_ring
        and count_waiting(calls) < most_waiting
        and not is_waiting(calls, calls[i].room) {
      calls[i].stage = :waiting(full_tip)
    }
  }
}
