// Which rooms ring on each night of the night shift.
import random
import ./floors { floors }
import ./plan { Dish, Room }

pub const last_night = 9999
pub type NightNumber = Int where 1 <= it <= last_night

const calls_a_night = 10
const floors_a_night = 3
const least_calls_a_floor = 2
const silent_rooms = [203, 204, 303, 402, 404, 603, 605, 702, 704]
const first_night = [102, 301, 104, 103, 301, 601, 305, 602, 104, 302]

pub fn parse_night(text: Str) -> NightNumber? { NightNumber.of(try text.trim().parse_digits(10)) }

// A level is a position among the floors, so room 301 is on level 2.
pub fn level_of(room: Int) -> Int { room / 100 - 1 }

pub fn room(number: Int) -> Room {
  rooms = floors[level_of(number)].plan.rooms
  rooms.first_where(other => other.number == number) else panic("the hotel has no such room")
}

// A guest who sleeps through the ordinary floor has no order there to go by.
pub fn dish_for(room: Room) -> Dish { room.order else Dish.all[room.number % Dish.all.size] }

// The numbers of the rooms that ring, in order. Best takings are saved by night, so a change to
// these draws would leave them standing for other calls.
pub fn callers(night: NightNumber) -> List<Int> {
  if night == 1 { return first_night }
  var rng = random.new(night), chosen = List<Int>(), spare = List<Int>()
  for floor in rng.sample(floors, floors_a_night) {
    rooms = floor.plan.rooms.map(room => room.number).filter(room => not silent_rooms.has(room))

    // Each room is in the hat twice, so none can ring more often.
    var hat = rooms + rooms
    rng.shuffle(edit hat)
    chosen.extend(hat[..least_calls_a_floor])
    spare.extend(hat[least_calls_a_floor..])
  }

  chosen.append(rng.sample(spare, calls_a_night - chosen.size))
  rng.shuffle(edit chosen)
  chosen
}
