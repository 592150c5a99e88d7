// A whole night 1, as the owner played it.

pub data Row { floor: Int, degrees: F64, power: Int, takings: Int, waiting: Text }

fn row(floor: Int, degrees: F64, power: Int, takings: Int, waiting: Str) -> Row {
  Row { floor, degrees, power, takings, waiting }
}

pub const whole_night: List<Row> = [
  row(1, -39, 50, 10, "301 at 9, 104 at 9, 103 at 10"),
  row(1, 39, 50, 19, "301 at 8, 103 at 9, 601 at 10"),
  row(3, 0, 85, 19, "301 at 7, 103 at 8, 601 at 9"),
  row(6, 0, 75, 19, "301 at 6, 103 at 7, 601 at 8"),
  row(3, 0, 65, 25, "103 at 6, 601 at 7, 301 at 10"),
  row(6, -3, 60, 32, "103 at 5, 301 at 9, 305 at 10"),
  row(1, -54, 65, 37, "301 at 8, 305 at 9, 602 at 10"),
  row(3, 0, 65, 45, "305 at 8, 602 at 9, 104 at 10"),
  row(3, -49, 35, 53, "602 at 8, 104 at 9, 302 at 10"),
  row(6, -13.5, 70, 61, "104 at 8, 302 at 9"),
  row(1, 39, 50, 69, "302 at 8"),
  row(3, 55, 70, 69, "302 at 7"),
  row(3, 50, 50, 76, ""),
]
