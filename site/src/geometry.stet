// Points, lines and boxes on the floor plan, with y pointing down the page.

pub data Vector { x: F64 = 0.0, y: F64 = 0.0 }
pub Vector is vector

pub fn point(x: F64, y: F64) -> Vector { Vector { x, y } }

pub fn Vector.dot(self, other: Vector) -> F64 { @x * other.x + @y * other.y }

// This is positive if `other` points to the clockwise side of this vector.
pub fn Vector.cross(self, other: Vector) -> F64 { @x * other.y - @y * other.x }

pub fn Vector.length(self) -> F64 { @dot(self).sqrt() }
pub fn Vector.distance_to(self, other: Vector) -> F64 { (other - self).length() }
pub fn Vector.degrees(self) -> F64 { @y.atan2(@x).to_degrees() }

// A vector of zero has no direction, and stays zero.
pub fn Vector.with_length(self, length: F64) -> Vector {
  if @length() == 0.0 { self } else { self * (length / @length()) }
}

// A positive angle turns clockwise.
pub fn Vector.turned(self, radians: F64) -> Vector {
  (sin, cos) = (radians.sin(), radians.cos())
  point(@x * cos - @y * sin, @x * sin + @y * cos)
}

pub data Line { from: Vector, to: Vector }

pub fn line(x1: F64, y1: F64, x2: F64, y2: F64) -> Line {
  Line { from: point(x1, y1), to: point(x2, y2) }
}

pub fn Line.span(self) -> Vector { @to - @from }
pub fn Line.length(self) -> F64 { @span().length() }
pub fn Line.at(self, fraction: F64) -> Vector { @from + @span() * fraction }

// How far along the line a place is: 0 beside `from`, and 1 beside `to`.
pub fn Line.fraction_beside(self, place: Vector) -> F64 {
  (place - @from).dot(@span()) / @span().dot(@span())
}

pub fn Line.nearest_to(self, place: Vector) -> Vector {
  @at(@fraction_beside(place).clamp(0.0, 1.0))
}

expect line(0, 0, 10, 0).nearest_to(point(4, 3)) == point(4, 0)
expect line(0, 0, 10, 0).nearest_to(point(14, 3)) == point(10, 0)
expect point(1, 0).turned(0.5).y > 0.0 and point(1, 0).cross(point(0, 1)) > 0.0
