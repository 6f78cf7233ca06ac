// The parts of a line that are near some other lines. Whether there are any is decided exactly, and
// only where each one starts and ends is worked out in fractions.
import ./geometry { Line, Point, come_within, cross, dot }

// These are in centimeters from the line's start.
pub data Stretch { start: F64, end: F64 }

// The separate stretches of `line` that are within `reach` of any of the others, in order.
pub fn stretches_near(line: Line, reach: u8, others: [Line]) -> List<Stretch> {
  claim (result.size > 0) == any other in others { come_within(line, reach, other) }

  var pieces = List<Stretch>()
  for other in others {
    if line.comes_within(reach, other) { pieces.push(stretch_near(line, F64(reach), other)) }
  }

  if pieces.size <= 1 { return pieces }
  pieces.sort_by(piece => piece.start)
  var joined = List<Stretch>(), current = pieces[0]
  for piece in pieces[1..] {
    if piece.start <= current.end {
      current.end = max(current.end, piece.end)
    } else {
      joined.push(replace(edit current, piece))
    }
  }

  joined.push(current)
  joined
}

// The ground within reach of one line has two round ends and two straight sides. Another line goes
// in at the first place where it meets one of those, and comes out at the last.
fn stretch_near(line: Line, reach: F64, other: Line) -> Stretch {
  length = exact_length(line)
  if length == 0.0 { return Stretch { start: 0.0, end: 0.0 } }
  (from, to) = (seen_from(line, length, other.from), seen_from(line, length, other.to))
  var start = length, end = 0.0
  for tip in [from, to] {
    if tip.aside.abs() > reach { continue }
    half_chord = (reach * reach - tip.aside * tip.aside).sqrt()
    (start, end) = (min(start, tip.along - half_chord), max(end, tip.along + half_chord))
  }

  (along, aside) = (to.along - from.along, to.aside - from.aside)
  if aside != 0.0 {
    for side in [-reach, reach] {
      shift = side / exact_length(other)
      share = -(from.aside + shift * along) / aside
      met_at = from.along - shift * aside + share * along
      if 0.0 <= share <= 1.0 { (start, end) = (min(start, met_at), max(end, met_at)) }
    }
  }

  Stretch { start: max(start, 0.0), end: min(end, length) }
}

fn exact_length(line: Line) -> F64 { F64(dot(line, line)).sqrt() }

// How far along a line a point is, and how far to its side.
data Offset { along: F64, aside: F64 }

fn seen_from(line: Line, length: F64, point: Point) -> Offset {
  toward = Line { from: line.from, to: point }
  Offset { along: F64(dot(line, toward)) / length, aside: F64(cross(line, toward)) / length }
}
