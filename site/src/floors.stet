// The floors of the hotel, from the bottom up.
import ./ball { Aim }
import ./lower_floors
import ./upper_floors
import ./geometry { Area, Vector, point }
import ./plan { Dish, Plan, Room }

pub data Floor {
  title: Text,
  advice: Text,
  plan: Plan,
  // These shots serve every room, and wake nobody.
  route: List<Aim>,
}

pub fn Floor.par(self) -> Size { @route.size }

pub const floors: List<Floor> = [
  lower_floors.push(), lower_floors.swing(), lower_floors.latch(), lower_floors.pull(),
  upper_floors.revolve(), upper_floors.ajar(), upper_floors.relay(), upper_floors.penthouse(),
]

// The rest of this file is shorthand for writing a floor.

pub fn hungry(number: Int, guest: Str, dish: Dish, place: Area) -> Room {
  Room { number, guest, order: dish, area: place }
}

pub fn asleep(number: Int, guest: Str, place: Area) -> Room {
  Room { number, guest, order: none, area: place }
}

pub fn corners(places: [(F64, F64)]) -> List<Vector> { places.map(((x, y)) => point(x, y)) }

pub fn shot(degrees: F64, power: Int) -> Aim { Aim { degrees, power } }
