// Floors 5 to 8, which add the revolving door and then mix the kinds.
import ./door { Fitting }
import ./fittings { drum, latched_door, linked_door, pull_door, push_door, revolving_door }
import ./floors { Floor, asleep, corners, hungry, shot }
import ./geometry { area, line, point }
import ./plan { Plan }

pub fn revolve() -> Floor {
  Floor {
    title: "Revolve",
    advice: "A revolving door turns either way. Aim off center, since a ball that hits the hub comes back to you.",
    route: [shot(8.5, 75), shot(-11, 80)],
    plan: Plan {
      start: point(90, 300),
      hall: corners([(30, 190), (655, 190), (720, 255), (720, 410), (30, 410)]),
      partitions: drum(point(360, 300), 96) + [line(360, 190, 360, 204), line(360, 396, 360, 410)],
      rooms: [
        hungry(501, "Count Orlov", :ice_cream, area(720, 190, 930, 410)),
        hungry(502, "Miss Fairweather", :soup, area(450, 410, 720, 570)),
        asleep(503, "The Magician", area(450, 30, 720, 190)),
        asleep(504, "Mr Osei", area(190, 30, 450, 190)),
      ],
      doors: [
        revolving_door(point(360, 300), 90),
        push_door(line(720, 370, 720, 260), :clockwise),
        push_door(line(465, 190, 545, 190), :counterclockwise),
        push_door(line(595, 410, 715, 410), :clockwise),
        push_door(line(205, 190, 285, 190), :counterclockwise),
      ],
    },
  }
}

pub fn ajar() -> Floor {
  Floor {
    title: "Ajar",
    advice: "This latched door has an early stop, and only opens halfway. Once it's there, it makes a fine thing to bank off.",
    route: [shot(0, 75), shot(-3, 60), shot(-13.5, 70)],
    plan: Plan {
      start: point(90, 330),
      hall: area(30, 200, 720, 410).corners(),
      partitions: [line(380, 200, 380, 410)],
      palms: [point(62, 232)],
      rooms: [
        hungry(601, "The Ambassador", :fish, area(330, 30, 620, 200)),
        hungry(602, "Ms Kowalski", :pizza, area(720, 200, 930, 410)),
        asleep(603, "Old Mr Finch", area(330, 410, 620, 570)),
        asleep(604, "Sister Agnes", area(70, 30, 330, 200)),
        asleep(605, "The Pilot", area(620, 30, 880, 200)),
      ],
      doors: [
        Fitting { ..latched_door(line(380, 405, 380, 205), :clockwise, 55), stop: 0.78 },
        push_door(line(400, 200, 510, 200), :counterclockwise),
        push_door(line(720, 335, 720, 215), :clockwise),
        push_door(line(605, 410, 525, 410), :counterclockwise),
        push_door(line(105, 200, 185, 200), :counterclockwise),
      ],
    },
  }
}

pub fn relay() -> Floor {
  Floor {
    title: "Relay",
    advice: "Two cords and one ball. Bowl hard, and let each rebound open the way for the next.",
    route: [shot(-0.5, 93)],
    plan: Plan {
      start: point(90, 490),
      hall: corners([
        (30, 410), (280, 410), (280, 200), (450, 30), (760, 30), (760, 200), (480, 200), (480, 400),
        (310, 570), (30, 570),
      ]),
      closets: [
        corners([(480, 400), (480, 570), (310, 570)]),
        corners([(280, 200), (280, 30), (450, 30)]),
      ],
      partitions: [line(280, 200, 480, 200)],
      rooms: [
        hungry(701, "The Spy", :coffee, area(760, 30, 940, 200)),
        asleep(702, "Dame Edith", area(480, 200, 760, 400)),
        asleep(703, "Mr Goldberg", area(50, 200, 280, 410)),
        asleep(704, "The Honeymooners", area(480, 400, 760, 570)),
      ],
      doors: [
        pull_door(line(335, 200, 455, 200), :clockwise),
        linked_door(line(325, 555, 455, 425), :clockwise, opens: 0),
        pull_door(line(760, 160, 760, 40), :counterclockwise),
        linked_door(line(310, 170, 432, 48), :counterclockwise, opens: 2),
        push_door(line(495, 200, 575, 200), :clockwise),
        push_door(line(65, 410, 145, 410), :counterclockwise),
      ],
    },
  }
}

pub fn penthouse() -> Floor {
  Floor {
    title: "Penthouse",
    advice: "Three suites, a latch and two cords. Follow them, since even the revolving door has one.",
    route: [shot(-50, 80), shot(-52, 50), shot(-9, 75), shot(16, 68)],
    plan: Plan {
      start: point(90, 300),
      hall: corners([(30, 170), (600, 170), (720, 290), (720, 430), (30, 430)]),
      closets: [corners([(600, 170), (720, 170), (720, 290)])],
      rooms: [
        hungry(801, "The Maharani", :cake, area(720, 220, 930, 450)),
        hungry(802, "The Film Star", :martini, area(480, 430, 720, 585)),
        hungry(803, "The Owner", :ice_cream, area(110, 15, 390, 170)),
        asleep(804, "The Critic", area(230, 430, 480, 585)),
        asleep(805, "The Maestro", area(390, 15, 650, 170)),
      ],
      doors: [
        pull_door(line(720, 305, 720, 405), :clockwise),
        Fitting { ..revolving_door(point(430, 340), 70), cord: 0 },
        pull_door(line(550, 430, 650, 430), :counterclockwise),
        linked_door(line(714, 284, 616, 186), :clockwise, opens: 2),
        latched_door(line(130, 170, 240, 170), :counterclockwise, 50),
        push_door(line(245, 430, 325, 430), :clockwise),
        push_door(line(405, 170, 485, 170), :counterclockwise),
      ],
    },
  }
}
