// Floors 1 to 4, each of which brings in one kind of door.
import ./fittings { latched_door, linked_door, pull_door, push_door, swing_door }
import ./floors { Floor, asleep, corners, hungry, shot }
import ./geometry { area, line, point }
import ./plan { Plan }

pub fn push() -> Floor {
  Floor {
    title: "Push",
    advice: "Roll a ball onto the rug of each lit room. Bowl too hard and the door bangs, which wakes the neighbors.",
    route: [shot(1, 62), shot(-39, 50)],
    plan: Plan {
      start: point(90, 300),
      hall: area(30, 190, 720, 410).corners(),
      palms: [point(688, 222), point(688, 378)],
      rooms: [
        hungry(101, "Mme Duval", :croissant, area(720, 190, 930, 410)),
        hungry(102, "Mr Okafor", :soup, area(150, 30, 440, 190)),
        asleep(103, "The Colonel", area(440, 30, 720, 190)),
        asleep(104, "Dr Lindqvist", area(150, 410, 440, 570)),
        asleep(105, "Miss Tanaka", area(440, 410, 720, 570)),
      ],
      doors: [
        push_door(line(720, 255, 720, 345), :counterclockwise),
        push_door(line(170, 190, 260, 190), :counterclockwise),
        push_door(line(455, 190, 535, 190), :counterclockwise),
        push_door(line(170, 410, 250, 410), :clockwise),
        push_door(line(455, 410, 535, 410), :clockwise),
      ],
    },
  }
}

pub fn swing() -> Floor {
  Floor {
    title: "Swing",
    advice: "Blue doors swing both ways, and take some of the ball's speed. Bank off the slanted walls to turn the corner.",
    route: [shot(-4, 70), shot(4, 70)],
    plan: Plan {
      start: point(90, 300),
      hall: corners([(30, 200), (830, 200), (730, 300), (830, 400), (30, 400)]),
      partitions: [line(330, 200, 330, 215), line(330, 385, 330, 400)],
      rooms: [
        hungry(201, "Signor Bellini", :pizza, area(640, 30, 930, 200)),
        hungry(202, "Ms Adeyemi", :coffee, area(640, 400, 930, 570)),
        asleep(203, "The Bishop", area(350, 30, 640, 200)),
        asleep(204, "Baby Moreau", area(350, 400, 640, 570)),
        asleep(205, "Mr Whitlock", area(90, 30, 350, 200)),
        asleep(206, "Mrs Castellano", area(90, 400, 350, 570)),
      ],
      doors: [
        swing_door(line(330, 215, 330, 296)),
        swing_door(line(330, 385, 330, 304)),
        push_door(line(700, 200, 815, 200), :counterclockwise),
        push_door(line(700, 400, 815, 400), :clockwise),
        push_door(line(625, 200, 545, 200), :clockwise),
        push_door(line(625, 400, 545, 400), :counterclockwise),
        push_door(line(105, 200, 185, 200), :counterclockwise),
        push_door(line(105, 400, 185, 400), :clockwise),
      ],
    },
  }
}

pub fn latch() -> Floor {
  Floor {
    title: "Latch",
    advice: "A brass latch gives only to an impact of its number or more. Hit it square on. Once it has given, the door stays open.",
    route: [shot(0, 85), shot(0, 65), shot(55, 70), shot(50, 50)],
    plan: Plan {
      start: point(90, 300),
      hall: area(30, 190, 720, 410).corners(),
      partitions: [line(430, 190, 430, 410)],
      palms: [point(688, 222), point(688, 378), point(398, 222)],
      rooms: [
        hungry(301, "Lady Ashgrove", :cake, area(720, 190, 930, 410)),
        hungry(302, "Prof. Haddad", :fish, area(110, 410, 400, 570)),
        asleep(303, "The Twins", area(400, 30, 660, 190)),
        asleep(304, "Judge Amari", area(400, 410, 660, 570)),
        asleep(305, "Mr Petrov", area(110, 30, 400, 190)),
      ],
      doors: [
        latched_door(line(430, 250, 430, 350), :counterclockwise, 60),
        push_door(line(720, 345, 720, 255), :clockwise),
        latched_door(line(130, 410, 230, 410), :clockwise, 45),
        push_door(line(645, 190, 565, 190), :clockwise),
        push_door(line(645, 410, 565, 410), :counterclockwise),
        push_door(line(125, 190, 205, 190), :counterclockwise),
      ],
    },
  }
}

pub fn pull() -> Floor {
  Floor {
    title: "Pull",
    advice: "A pink door opens only toward the ball, so no push will do. Rebound off the heavy door at the other end of its cord.",
    route: [shot(-2, 80)],
    plan: Plan {
      start: point(90, 480),
      hall: corners([
        (30, 390), (470, 390), (470, 200), (720, 200), (720, 380), (530, 570), (30, 570),
      ]),
      closets: [corners([(720, 380), (720, 570), (530, 570)])],
      palms: [point(502, 232)],
      rooms: [
        hungry(401, "Captain Reyes", :martini, area(470, 30, 720, 200)),
        asleep(402, "The Soprano", area(720, 100, 930, 380)),
        asleep(403, "Mr Nakamura", area(240, 200, 470, 390)),
        asleep(404, "Aunt Winifred", area(720, 380, 930, 570)),
      ],
      doors: [
        pull_door(line(578, 200, 705, 200), :clockwise),
        linked_door(line(550, 550, 680, 420), :clockwise, opens: 0),
        push_door(line(255, 390, 335, 390), :counterclockwise),
      ],
    },
  }
}
