import ./geometry { area, line, point }

test "a doorway is cut from the corridor's wall and from the room's" {
  plan = Plan {
    start: point(50, 50),
    hall: area(0, 0, 200, 128).corners(),
    rooms: [Room { number: 1, guest: "Ada", order: :soup, area: area(200, 0, 300, 128) }],
    doors: [Fitting { doorway: line(200, 32, 200, 96), turn: :counterclockwise }],
  }

  shared = plan.walls().filter(wall => wall.from.x == 200.0 and wall.to.x == 200.0)
  expect plan.walls().size == 10
  expect shared.map(wall => (wall.from.y, wall.to.y))
    == [(0.0, 32.0), (96.0, 128.0), (128.0, 96.0), (32.0, 0.0)]
}
