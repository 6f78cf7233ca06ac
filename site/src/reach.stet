// The ground from which a bunch can be carried to a span. This is only for drawing: pickups.stet
// decides which plants are in reach.
import math { pi }
import ./farm { Farm, carry_limit }
import ./geometry { Line, Point }

const ray_count = 36
const stops_between_samples = 6

// An SVG path of overlapping patches, each round one point of the span. They all wind clockwise,
// so they fill as one shape.
pub fn outline(farm: Farm, line: Line) -> Text {
  samples = line.last_stop().ceil_div(stops_between_samples)
  var path = ""
  for sample in 0..=samples {
    path.add(patch(farm, line.stop(line.last_stop() * sample / samples)))
  }

  path
}

// A disc, less whatever is behind a ditch.
fn patch(farm: Farm, middle: Point) -> Text {
  ditches = farm.ditches.filter(ditch => ditch.is_within(carry_limit, middle))
  if ditches.is_empty() {
    half_turn = "a{carry_limit} {carry_limit} 0 0 1"
    across = 2 * carry_limit
    return "M{middle.x - carry_limit} {middle.y}{half_turn} {across} 0{half_turn} -{across} 0Z"
  }

  corners = List.filled_by(ray_count, ray => {
    angle = 2.0 * pi * F64(ray) / F64(ray_count)
    (dx, dy) = (angle.cos(), angle.sin())
    var length = F64(carry_limit)
    for ditch in ditches {
      length = min(length, distance_to(ditch, middle, dx, dy) else length)
    }

    "{middle.x + (dx * length).to_int_clamped()} {middle.y + (dy * length).to_int_clamped()}"
  })

  "M{corners.join("L")}Z"
}

// How far a ray goes before it meets a line, if it ever does.
pub fn distance_to(line: Line, from: Point, dx: F64, dy: F64) -> F64? {
  (gap_x, gap_y) = (F64(line.from.x - from.x), F64(line.from.y - from.y))
  slant = dx * F64(line.dy()) - dy * F64(line.dx())
  if slant == 0.0 { return none }
  length = (gap_x * F64(line.dy()) - gap_y * F64(line.dx())) / slant
  share = (gap_x * dy - gap_y * dx) / slant
  if length >= 0.0 and 0.0 <= share <= 1.0 { length } else { none }
}

// The middle of each stretch that a span pays for.
pub fn crossing_points(farm: Farm, span: Line) -> List<Point> {
  line = span.left_to_right()
  farm.stretches_over_ditches(line).map(stretch => along(line, (stretch.start + stretch.end) / 2.0))
}

fn along(line: Line, centimeters: F64) -> Point {
  heading = F64(line.dy()).atan2(F64(line.dx()))
  toward(line.from, heading, centimeters)
}

fn toward(from: Point, heading: F64, centimeters: F64) -> Point {
  Point {
    x: from.x + (centimeters * heading.cos()).round().to_int_clamped(),
    y: from.y + (centimeters * heading.sin()).round().to_int_clamped(),
  }
}
