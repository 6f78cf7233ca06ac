// The algebra behind geometry.stet's claims.
part of geometry

// Where two lines would meet if they went on for ever. The denominator is 0 if they're parallel.
spec fn meeting(first: Line, second: Line) -> Shares {
  gap = Line { from: first.from, to: second.from }
  Shares {
    first: sideways(gap, second),
    second: sideways(gap, first),
    whole: sideways(first, second),
  }
}

// Which side of one line each end of the other is on tells where they meet.
proof fn sides_tell_the_meeting(first: Line, second: Line) {
  spec at = meeting(first, second)
  claim first.has_on_right(second.from) == (at.second < 0)
  claim first.has_on_right(second.to) == (at.second < at.whole)
  claim second.has_on_right(first.from) == (at.first > 0)
  claim second.has_on_right(first.to) == (at.first > at.whole)
}

proof fn there_is_one_meeting(first: Line, second: Line, shares: Shares) {
  require meet_at(first, second, shares)

  spec at = meeting(first, second)
  claim at.first * shares.whole == at.whole * shares.first
  claim at.second * shares.whole == at.whole * shares.second
}

proof fn equal_fractions(top: Int, bottom: Int, part: Int, whole: Int) {
  require top * whole == bottom * part and 0 < part < whole and bottom != 0
  claim 0 < top < bottom or bottom < top < 0
}

proof fn touches_at(first: Line, second: Line, shares: Shares) {
  require shares.whole > 0
    and 0 <= shares.first <= shares.whole
    and 0 <= shares.second <= shares.whole
  require meet_at(first, second, shares)
  claim touches(first, second)
}

spec fn straddle(first: Line, second: Line) -> Bool {
  first.has_on_right(second.from) != first.has_on_right(second.to)
    and second.has_on_right(first.from) != second.has_on_right(first.to)
}

proof fn straddling_lines_touch(first: Line, second: Line) {
  claim if straddle(first, second) { touches(first, second) }

  sides_tell_the_meeting(first, second)
  at = meeting(first, second)
  if straddle(first, second) {
    if at.whole > 0 {
      touches_at(first, second, at)
    } else {
      touches_at(first, second, Shares { first: -at.first, second: -at.second, whole: -at.whole })
    }
  }
}

proof fn cutting_lines_straddle(first: Line, second: Line) {
  claim if cuts_through(first, second) { straddle(first, second) }

  sides_tell_the_meeting(first, second)
  at = meeting(first, second)
  prove every shares: Shares {
    if at.whole != 0
        and 0 < shares.first < shares.whole
        and 0 < shares.second < shares.whole
        and meet_at(first, second, shares) {
      straddle(first, second)
    }
  } by {
    there_is_one_meeting(first, second, shares)
    equal_fractions(at.first, at.whole, shares.first, shares.whole)
    equal_fractions(at.second, at.whole, shares.second, shares.whole)
  }
}

// A line that starts or ends on `line`, away from its ends, crosses it if the other end is to the
// right.
proof fn ends_on_the_line(line: Line, other: Line, on: Point, off: Point) {
  require other == Line { from: on, to: off } or other == Line { from: off, to: on }
  require sideways(line, Line { from: line.from, to: on }) == 0
  require 0 < onward(line, Line { from: line.from, to: on }) < onward(line, line)
  claim straddle(line, other) == (sideways(line, Line { from: on, to: off }) > 0)

  sides_tell_the_meeting(line, other)
  at = meeting(line, other)
  part = onward(line, Line { from: line.from, to: on })
  whole = onward(line, line)
  prove (on.x - line.from.x) * whole == (line.to.x - line.from.x) * part
  prove (on.y - line.from.y) * whole == (line.to.y - line.from.y) * part
  shares = Shares { first: part, second: if other.from == on { 0 } else { whole }, whole }
  there_is_one_meeting(line, other, shares)
  if at.whole != 0 { equal_fractions(at.first, at.whole, part, whole) }
}

proof fn one_step(extent: Int, number: Int, parts: Int) {
  require extent.abs() < 35 * parts and number >= 0
  claim (extent * (number + 1) / parts - extent * number / parts).abs() <= 35
}

proof fn square_grows(number: Int, limit: Int) {
  require -limit <= number <= limit
  claim 0 <= square(number) <= square(limit)
}
