// The ground from which a bunch can be carried to a span. This is only for drawing: pickups.stet
// decides which plants are in reach.
import math { pi }
import ./farm { Farm, carry_limit, ditch_width }
import ./geometry { Line, Point }
import ./stretches { stretches_near }

const ray_count = 36
const stops_between_samples = 6

// An SVG path of overlapping patches, each round one point of the span. They all wind clockwise,
// so they fill as one shape.
pub fn outline(farm: Farm, line: Line) -> Text {
  last = line.last_stop()
  can_hang = List.filled_by(last + 1, stop => farm.can_carry(line.stop(stop), line.stop(stop)))
  var path = ""
  for stop in 0..=last {
    if not can_hang[stop] { continue }

    // The last stop before a ditch lights its bank, so it's never skipped.
    is_an_end = stop == 0 or stop == last or not (can_hang[stop - 1] and can_hang[stop + 1])
    if is_an_end or stop % stops_between_samples == 0 { path.add(patch(farm, line.stop(stop))) }
  }

  path
}

// A disc, less whatever is in a ditch or behind one.
fn patch(farm: Farm, middle: Point) -> Text {
  ditches = farm.ditches.filter(ditch => ditch.is_within(carry_limit + ditch_width / 2, middle))
  if ditches.is_empty() {
    half_turn = "a{carry_limit} {carry_limit} 0 0 1"
    across = 2 * carry_limit
    return "M{middle.x - carry_limit} {middle.y}{half_turn} {across} 0{half_turn} -{across} 0Z"
  }

  corners = List.filled_by(ray_count, ray => {
    heading = 2.0 * pi * F64(ray) / F64(ray_count)
    var corner = toward(middle, heading, F64(carry_limit))
    stretches = stretches_near(Line { from: middle, to: corner }, ditch_width / 2, ditches)
    if stretches.first() is some(stretch) { corner = toward(middle, heading, stretch.start) }
    "{corner.x} {corner.y}"
  })

  "M{corners.join("L")}Z"
}

// The middle of each stretch that a span pays for.
pub fn crossing_points(farm: Farm, span: Line) -> List<Point> {
  line = span.left_to_right()
  heading = line.heading()
  farm.stretches_over_ditches(line)
    .map(stretch => toward(line.from, heading, (stretch.start + stretch.end) / 2.0))
}

fn toward(from: Point, heading: F64, centimeters: F64) -> Point {
  Point {
    x: from.x + (centimeters * heading.cos()).round().to_int_clamped(),
    y: from.y + (centimeters * heading.sin()).round().to_int_clamped(),
  }
}
