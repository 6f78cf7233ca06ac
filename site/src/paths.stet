// The text of SVG paths and transforms. The map's units are centimeters, like the rules'.
import ./geometry { Line, Point }

pub fn place(point: Point) -> Text { "translate({point.x} {point.y})" }

pub fn segment(line: Line) -> Text { "M{line.from.x} {line.from.y}L{line.to.x} {line.to.y}" }

pub fn segments(lines: [Line]) -> Text { lines.map(segment).join("") }

// These show as discs when they're stroked with round caps.
pub fn dots(points: [Point]) -> Text { points.map(point => "M{point.x} {point.y}h1").join("") }

expect segments([Line { from: Point { x: 1, y: 2 }, to: Point { x: 3, y: 4 } }]) == "M1 2L3 4"
