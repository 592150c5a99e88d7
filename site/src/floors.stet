// The floors of the hotel, from the bottom up.
import ./ball { Aim }
import ./fittings { push_door }
import ./geometry { Area, area, line, point }
import ./plan { Dish, Plan, Room }

pub data Floor {
  title: Text,
  tip: Text,
  plan: Plan,
  // These shots serve every room, and wake nobody.
  route: List<Aim>,
}

pub fn Floor.par(self) -> Size { @route.size }

pub const floors: List<Floor> = [push()]

fn hungry(number: Int, guest: Str, dish: Dish, place: Area) -> Room {
  Room { number, guest, order: dish, area: place }
}

fn asleep(number: Int, guest: Str, place: Area) -> Room {
  Room { number, guest, order: none, area: place }
}

fn shot(degrees: F64, power: Int) -> Aim { Aim { degrees, power } }

fn push() -> Floor {
  Floor {
    title: "Push",
    tip: "Roll a ball onto the rug of each lit room. Bowl too hard and the door bangs, which wakes the neighbors.",
    route: [shot(0, 65), shot(-38, 55)],
    plan: Plan {
      start: point(90, 300),
      hall: area(30, 190, 720, 410).corners(),
      palms: [point(688, 222), point(688, 378)],
      rooms: [
        hungry(101, "Mme Duval", :croissant, area(720, 190, 930, 410)),
        hungry(102, "Mr Okafor", :soup, area(150, 30, 440, 190)),
        asleep(103, "The Colonel", area(440, 30, 720, 190)),
        asleep(104, "Dr Lindqvist", area(150, 410, 440, 570)),
        asleep(105, "Miss Tanaka", area(440, 410, 720, 570)),
      ],
      doors: [
        push_door(line(720, 255, 720, 345), :counterclockwise),
        push_door(line(170, 190, 260, 190), :counterclockwise),
        push_door(line(455, 190, 535, 190), :counterclockwise),
        push_door(line(170, 410, 250, 410), :clockwise),
        push_door(line(455, 410, 535, 410), :clockwise),
      ],
    },
  }
}
