// Points, lines and areas on the floor plan, with y pointing down the page.

pub data Vector { x: F64 = 0.0, y: F64 = 0.0 }
pub Vector is vector

pub fn point(x: F64, y: F64) -> Vector { Vector { x, y } }

pub fn Vector.dot(self, other: Vector) -> F64 { @x * other.x + @y * other.y }

// This is positive if `other` points to the clockwise side of this vector.
pub fn Vector.cross(self, other: Vector) -> F64 { @x * other.y - @y * other.x }

pub fn Vector.length(self) -> F64 { @dot(self).sqrt() }
pub fn Vector.distance_to(self, other: Vector) -> F64 { (other - self).length() }
pub fn Vector.degrees(self) -> F64 { @y.atan2(@x).to_degrees() }

// A vector of zero has no direction, and stays zero.
pub fn Vector.with_length(self, length: F64) -> Vector {
  if @length() == 0.0 { self } else { self * (length / @length()) }
}

// A positive angle turns clockwise.
pub fn Vector.turned(self, radians: F64) -> Vector {
  (sin, cos) = (radians.sin(), radians.cos())
  point(@x * cos - @y * sin, @x * sin + @y * cos)
}

pub data Line { from: Vector, to: Vector }

pub fn line(x1: F64, y1: F64, x2: F64, y2: F64) -> Line {
  Line { from: point(x1, y1), to: point(x2, y2) }
}

pub fn Line.span(self) -> Vector { @to - @from }
pub fn Line.length(self) -> F64 { @span().length() }
pub fn Line.at(self, fraction: F64) -> Vector { @from + @span() * fraction }

// How far along the line a place is: 0 beside `from`, and 1 beside `to`.
pub fn Line.fraction_beside(self, place: Vector) -> F64 {
  (place - @from).dot(@span()) / @span().dot(@span())
}

pub fn Line.is_beside(self, place: Vector) -> Bool { 0.0 <= @fraction_beside(place) <= 1.0 }

// The direction that's square to the line, on the side where `place` is.
pub fn Line.normal_toward(self, place: Vector) -> Vector {
  along = @span().with_length(1.0)
  if along.cross(place - @from) < 0.0 { point(along.y, -along.x) } else { point(-along.y, along.x) }
}

pub fn Line.nearest_to(self, place: Vector) -> Vector {
  @at(@fraction_beside(place).clamp(0.0, 1.0))
}

// What's left of this line once `gap` is cut out of it. A gap that isn't along it leaves it whole.
pub fn Line.without(self, gap: Line) -> List<Line> {
  (a, b) = (@fraction_beside(gap.from), @fraction_beside(gap.to))
  is_along = @at(a).distance_to(gap.from) < 1.0 and @at(b).distance_to(gap.to) < 1.0
  (start, end) = (min(a, b), max(a, b))
  if not is_along or end <= 0.0 or start >= 1.0 { return [self] }

  var pieces = List<Line>()
  if start > 0.001 { pieces.push(Line { from: @from, to: @at(start) }) }
  if end < 0.999 { pieces.push(Line { from: @at(end), to: @to }) }
  pieces
}

// The lines that join each corner to the next, and the last to the first.
pub fn edges(corners: [Vector]) -> List<Line> {
  List.filled_by(corners.size, i => Line { from: corners[i], to: corners[(i + 1) % corners.size] })
}

pub data Area { left: F64, top: F64, right: F64, bottom: F64 }

pub fn area(left: F64, top: F64, right: F64, bottom: F64) -> Area {
  Area { left, top, right, bottom }
}

pub fn Area.width(self) -> F64 { @right - @left }
pub fn Area.height(self) -> F64 { @bottom - @top }
pub fn Area.middle(self) -> Vector { point((@left + @right) / 2.0, (@top + @bottom) / 2.0) }

pub fn Area.has(self, place: Vector) -> Bool {
  @left <= place.x <= @right and @top <= place.y <= @bottom
}

pub fn Area.inset(self, by: F64) -> Area { area(@left + by, @top + by, @right - by, @bottom - by) }

pub fn Area.corners(self) -> List<Vector> {
  [point(@left, @top), point(@right, @top), point(@right, @bottom), point(@left, @bottom)]
}

expect line(0, 0, 8, 0).without(line(4, 0, 2, 0)) == [line(0, 0, 2, 0), line(4, 0, 8, 0)]
expect line(0, 0, 8, 0).without(line(4, 0, 12, 0)) == [line(0, 0, 4, 0)]
expect line(0, 0, 8, 0).without(line(2, 5, 4, 5)) == [line(0, 0, 8, 0)]
expect line(0, 0, 8, 0).without(line(9, 0, 12, 0)) == [line(0, 0, 8, 0)]
expect line(0, 0, 10, 0).nearest_to(point(4, 3)) == point(4, 0)
expect line(0, 0, 10, 0).nearest_to(point(14, 3)) == point(10, 0)
expect point(1, 0).turned(0.5).y > 0.0 and point(1, 0).cross(point(0, 1)) > 0.0
expect line(0, 0, 10, 0).normal_toward(point(14, 3)) == point(0, 1)
expect line(0, 0, 3, 4).normal_toward(point(5, 0)).distance_to(point(0.8, -0.6)) < 0.000001
