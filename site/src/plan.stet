// What's on one floor of the hotel before any ball is bowled.
import ./door { Fitting }
import ./geometry { Area, Line, Vector, edges }

pub const width = 960.0
pub const height = 600.0

// The gap between a room's walls and its rug.
const rug_margin = 34.0

pub table Dish | label: Str {
  soup         | "onion soup"
  croissant    | "a croissant"
  cake         | "birthday cake"
  coffee       | "black coffee"
  pizza        | "a whole pizza"
  fish         | "poached salmon"
  ice_cream    | "a sundae"
  martini      | "a dry martini"
}

// A guest who has no order is asleep.
pub data Room { number: Int, guest: Text, order: Dish?, area: Area }

// Where the guest is, at the table or in bed.
pub fn Room.spot(self) -> Vector { @area.middle() }

// A ball that reaches the rug has arrived.
pub fn Room.rug(self) -> Area { @area.inset(rug_margin) }

pub data Plan {
  // Every ball is bowled from here.
  start: Vector,
  // The corners of the corridor, in order.
  hall: List<Vector>,
  closets: List<List<Vector>> = [],
  partitions: List<Line> = [],
  palms: List<Vector> = [],
  rooms: List<Room>,
  doors: List<Fitting>,
}

// Every wall on the floor, with a gap wherever a door hangs.
pub fn Plan.walls(self) -> List<Line> {
  var walls = edges(@hall) + @partitions
  for closet in @closets { walls.append(edges(closet)) }
  for room in @rooms { walls.append(edges(room.area.corners())) }
  for fitting in @doors {
    walls = walls.flat_map(wall => wall.without(fitting.doorway))
  }

  walls
}

pub type DoorKind = push | swing | latched | pull | linked | revolving

// A pull door is a one-way door like any other. It gets its name from the cord that leads to it.
pub fn Plan.kind_of(self, door: Int) -> DoorKind {
  fitting = @doors[door]
  if fitting.motion == :revolving { return :revolving }
  if fitting.motion == :two_way { return :swing }
  if fitting.latch is not none { return :latched }
  if fitting.cord is not none { return :linked }
  if @doors.any(other => other.cord == door) { :pull } else { :push }
}
