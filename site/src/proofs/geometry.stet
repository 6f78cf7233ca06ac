// The algebra behind geometry.stet's claims.
part of geometry

// Where two lines would meet if they went on for ever. The denominator is 0 if they're parallel.
spec fn meeting(first: Line, second: Line) -> Shares {
  gap = Line { from: first.from, to: second.from }
  Shares {
    first: sideways(gap, second),
    second: sideways(gap, first),
    whole: sideways(first, second),
  }
}

// Which side of one line each end of the other is on tells where they meet.
proof fn sides_tell_the_meeting(first: Line, second: Line) {
  spec at = meeting(first, second)
  claim first.has_on_right(second.from) == (at.second < 0)
  claim first.has_on_right(second.to) == (at.second < at.whole)
  claim second.has_on_right(first.from) == (at.first > 0)
  claim second.has_on_right(first.to) == (at.first > at.whole)
}

proof fn there_is_one_meeting(first: Line, second: Line, shares: Shares) {
  require meet_at(first, second, shares)

  spec at = meeting(first, second)
  claim at.first * shares.whole == at.whole * shares.first
  claim at.second * shares.whole == at.whole * shares.second
}

proof fn equal_fractions(top: Int, bottom: Int, part: Int, whole: Int) {
  require top * whole == bottom * part and 0 < part < whole and bottom != 0
  claim 0 < top < bottom or bottom < top < 0
}

proof fn touches_at(first: Line, second: Line, shares: Shares) {
  require shares.whole > 0
    and 0 <= shares.first <= shares.whole
    and 0 <= shares.second <= shares.whole
  require meet_at(first, second, shares)
  claim touches(first, second)
}

spec fn straddle(first: Line, second: Line) -> Bool {
  first.has_on_right(second.from) != first.has_on_right(second.to)
    and second.has_on_right(first.from) != second.has_on_right(first.to)
}

proof fn straddling_lines_touch(first: Line, second: Line) {
  claim if straddle(first, second) { touches(first, second) }

  sides_tell_the_meeting(first, second)
  at = meeting(first, second)
  if straddle(first, second) {
    if at.whole > 0 {
      touches_at(first, second, at)
    } else {
      touches_at(first, second, Shares { first: -at.first, second: -at.second, whole: -at.whole })
    }
  }
}

proof fn cutting_lines_straddle(first: Line, second: Line) {
  claim if cuts_through(first, second) { straddle(first, second) }

  sides_tell_the_meeting(first, second)
  at = meeting(first, second)
  prove every shares: Shares {
    if at.whole != 0
        and 0 < shares.first < shares.whole
        and 0 < shares.second < shares.whole
        and meet_at(first, second, shares) {
      straddle(first, second)
    }
  } by {
    there_is_one_meeting(first, second, shares)

    // So that meeting is between the ends of each line.
    equal_fractions(at.first, at.whole, shares.first, shares.whole)
    equal_fractions(at.second, at.whole, shares.second, shares.whole)
  }
}

proof fn one_step(extent: Int, number: Int, parts: Int) {
  require extent.abs() < 35 * parts and number >= 0
  claim (extent * (number + 1) / parts - extent * number / parts).abs() <= 35
}

proof fn square_grows(number: Int, limit: Int) {
  require -limit <= number <= limit
  claim 0 <= square(number) <= square(limit)
}

// The rest shows that the stop beside a point is nearly as close to it as any place on the line.
// The squared distance to a place is a quadratic in how far along it is.
proof fn gap_as_a_quadratic(line: Line, point: Point, part: Int, whole: Int) {
  spec toward = Line { from: line.from, to: point }
  claim scaled_gap(line, point, Share { part, whole })
    == quadratic(onward(toward, toward), onward(line, toward), onward(line, line), part, whole)
}

// `gap` and `length` are squared, and `along` is their lines' dot product.
spec fn quadratic(gap: Int, along: Int, length: Int, part: Int, whole: Int) -> Int {
  gap * whole * whole - 2 * along * part * whole + length * part * part
}

proof fn cancel(a: Int, b: Int, factor: Int) {
  require a * factor <= b * factor and factor > 0
  claim a <= b
}

proof fn nearest_at_start(gap: Int, along: Int, length: Int, part: Int, whole: Int, limit: Int) {
  require along <= 0 and length >= 0 and 0 <= part and whole > 0
  require quadratic(gap, along, length, part, whole) <= limit * whole * whole
  claim gap <= limit
}

proof fn nearest_at_end(gap: Int, along: Int, length: Int, part: Int, whole: Int, limit: Int) {
  require along >= length and length >= 0 and part <= whole and whole > 0
  require quadratic(gap, along, length, part, whole) <= limit * whole * whole
  claim gap - 2 * along + length <= limit

  nearest_at_start(gap - 2 * along + length, length - along, length, whole - part, whole, limit)
}

proof fn nearest_between(gap: Int, along: Int, length: Int, part: Int, whole: Int, limit: Int) {
  require length > 0 and whole > 0
  require quadratic(gap, along, length, part, whole) <= limit * whole * whole
  claim gap * length - along * along <= limit * length

  mul_monotonic(quadratic(gap, along, length, part, whole), limit * whole * whole, length)
  prove square(part * length - along * whole) >= 0
}

// Half a step is under 25 cm, and 613 is just over its square.
proof fn half_a_step_off(gap: Int, along: Int, length: Int, number: Int, last: Int, limit: Int) {
  require 0 < length <= 2450 * last * last
  require gap * length - along * along <= limit * length
  require -length <= 2 * (number * length - along * last) <= length
  claim quadratic(gap, along, length, number, last) <= (limit + 613) * last * last

  square_grows(2 * (number * length - along * last), length)
  cancel(quadratic(gap, along, length, number, last), (limit + 613) * last * last, length)
}

proof fn level_stop_is_near(
  gap: Int,
  along: Int,
  length: Int,
  last: Int,
  share: Share,
  limit: Int,
) {
  require last > 0 and 0 < length <= 2450 * last * last
  require share.whole > 0 and 0 <= share.part <= share.whole
  require quadratic(gap, along, length, share.part, share.whole)
    <= limit * share.whole * share.whole

  spec number = min(max((2 * along * last + length) / (2 * length), 0), last)
  claim quadratic(gap, along, length, number, last) <= (limit + 613) * last * last

  // The point is behind the line's start, beyond its end, or level with some place on it.
  if along <= 0 {
    nearest_at_start(gap, along, length, share.part, share.whole, limit)
  } else if along >= length {
    nearest_at_end(gap, along, length, share.part, share.whole, limit)
  } else {
    nearest_between(gap, along, length, share.part, share.whole, limit)
    half_a_step_off(gap, along, length, number, last, limit)
  }
}

proof fn root_grows(number: Int, limit: Int) {
  require square(number) <= square(limit) and limit >= 0
  claim -limit <= number <= limit
}

// Moving by up to `unit` along each axis adds under two units to a distance.
proof fn rounding_adds_little(x: Int, y: Int, moved_x: Int, moved_y: Int, reach: Int, unit: Int) {
  require reach >= 0 and square(x) + square(y) <= square(reach)
  require (moved_x - x).abs() <= unit and (moved_y - y).abs() <= unit
  claim square(moved_x) + square(moved_y) <= square(reach + 2 * unit)

  root_grows(x, reach)
  root_grows(y, reach)
  square_grows(moved_x, x.abs() + unit)
  square_grows(moved_y, y.abs() + unit)
}

proof fn stop_is_near(line: Line, point: Point, number: Int, reach: Int) {
  spec last = line.last_stop()

  require 0 <= number <= last and reach >= 0
  require scaled_gap(line, point, Share { part: number, whole: last }) <= square(reach * last)

  claim squared_distance(point, line.stop(number)) <= square(reach + 2)

  at = line.stop(number)
  x = (point.x - line.from.x) * last - (line.to.x - line.from.x) * number
  y = (point.y - line.from.y) * last - (line.to.y - line.from.y) * number
  rounding_adds_little(x, y, (point.x - at.x) * last, (point.y - at.y) * last, reach * last, last)
  cancel(squared_distance(point, at), square(reach + 2), last * last)
}

proof fn line_is_near(line: Line, point: Point, number: Int, reach: Int) {
  spec last = line.last_stop()

  require 0 <= number <= last and reach >= 0
  require squared_distance(point, line.stop(number)) <= square(reach)

  claim passes_within(line, reach + 2, point)

  at = line.stop(number)
  x = (point.x - line.from.x) * last - (line.to.x - line.from.x) * number
  y = (point.y - line.from.y) * last - (line.to.y - line.from.y) * number
  mul_monotonic(squared_distance(point, at), square(reach), last * last)
  rounding_adds_little((point.x - at.x) * last, (point.y - at.y) * last, x, y, reach * last, last)
  prove is_near_at(line, reach + 2, point, Share { part: number, whole: last })
}

proof fn stop_beside_is_near(line: Line, point: Point, share: Share, reach: Int) {
  require reach >= 101 and is_near_at(line, reach, point, share)
  claim squared_distance(point, line.stop(line.stop_number_beside(point))) <= square(reach + 5)

  (last, number) = (line.last_stop(), line.stop_number_beside(point))
  toward = Line { from: line.from, to: point }
  (gap, along, length) = (onward(toward, toward), onward(line, toward), onward(line, line))
  gap_as_a_quadratic(line, point, share.part, share.whole)
  gap_as_a_quadratic(line, point, number, last)
  if line.from == line.to {
    nearest_at_start(gap, along, length, share.part, share.whole, square(reach))
    mul_monotonic(gap, square(reach) + 613, last * last)
  } else {
    // A step is under 35 cm along each axis, so its square is under 2450.
    square_grows(line.dx(), 35 * last)
    square_grows(line.dy(), 35 * last)
    level_stop_is_near(gap, along, length, last, share, square(reach))
  }

  mul_monotonic(square(reach) + 613, square(reach + 3), last * last)
  stop_is_near(line, point, number, reach + 3)
}

proof fn within_by_the_stop_beside(line: Line, margin: Int, point: Point) {
  spec beside = line.stop(line.stop_number_beside(point))
  spec is_near = squared_distance(point, beside) <= square(margin)
  claim if margin >= 0 and is_near {
    (beside.x - point.x).abs() <= margin and (beside.y - point.y).abs() <= margin
  }

  claim if margin >= 0 and is_near { passes_within(line, margin + 2, point) }
  claim if margin >= 106 and passes_within(line, margin - 5, point) { is_near }

  if margin >= 0 and is_near {
    root_grows(beside.x - point.x, margin)
    root_grows(beside.y - point.y, margin)
    line_is_near(line, point, line.stop_number_beside(point), margin)
  }

  prove every share: Share {
    if margin >= 106 and is_near_at(line, margin - 5, point, share) { is_near }
  } by {
    stop_beside_is_near(line, point, share, margin - 5)
  }
}
