// Geometry, written as the values of SVG attributes.
import ../geometry { Line, Vector }

pub fn pair(place: Vector) -> Text { "{place.x.round_to(1)},{place.y.round_to(1)}" }
pub fn points(places: [Vector]) -> Text { places.map(pair).join(" ") }
pub fn translate(place: Vector) -> Text { "translate({pair(place)})" }

pub fn path(lines: [Line]) -> Text {
  lines.map(line => "M{pair(line.from)} L{pair(line.to)}").join(" ")
}
