// Points and lines on the ground. Everything is in whole centimeters, so the rules that rest on
// these answers never depend on how a fraction was rounded.
import json { Json }

part proofs/geometry
part proofs/nearness

pub const meter = 100

// A bunch can be hung at any of a line's stops, which are at most this far apart along each axis.
const stop_spacing = 35

// The range is far wider than a farm, and narrow enough that no product here overflows.
pub type Coordinate = Int where -5_000 <= it <= 20_000

pub data Point { x: Coordinate, y: Coordinate }
pub Point is Json

pub data Line { from: Point, to: Point }

spec fn square(number: Int) -> Int { number * number }

pub fn squared_distance(a: Point, b: Point) -> Int {
  claim result == square(b.x - a.x) + square(b.y - a.y)

  (a.x - b.x) * (a.x - b.x) + (a.y - b.y) * (a.y - b.y)
}

// This is rounded down to a whole centimeter.
pub fn distance(a: Point, b: Point) -> Int {
  claim result >= 0
  claim result * result <= squared_distance(a, b) < (result + 1) * (result + 1)

  squared_distance(a, b).isqrt()
}

pub fn Line.length(self) -> Int {
  claim result >= 0 and square(result) <= squared_distance(@from, @to) < square(result + 1)

  distance(@from, @to)
}

pub fn Line.dx(self) -> Int { @to.x - @from.x }
pub fn Line.dy(self) -> Int { @to.y - @from.y }

// The way that it points, in radians clockwise from the right of the map.
pub fn Line.heading(self) -> F64 { F64(@dy()).atan2(F64(@dx())) }

// The same line, whichever way it points. One that's upright goes down the map.
pub fn Line.left_to_right(self) -> Line {
  is_forward = @from.x < @to.x or (@from.x == @to.x and @from.y <= @to.y)
  if is_forward { self } else { Line { from: @to, to: @from } }
}

pub fn dot(a: Line, b: Line) -> Int { a.dx() * b.dx() + a.dy() * b.dy() }
pub fn cross(a: Line, b: Line) -> Int { a.dx() * b.dy() - a.dy() * b.dx() }

fn Line.has_on_right(self, point: Point) -> Bool {
  @dx() * (point.y - @from.y) > @dy() * (point.x - @from.x)
}

// How far `second` goes in the direction of `first`, and how far to its side. Both are multiplied
// by the length of `first`. The claims use these, and the code doesn't.
spec fn onward(first: Line, second: Line) -> Int {
  (first.to.x - first.from.x) * (second.to.x - second.from.x)
    + (first.to.y - first.from.y) * (second.to.y - second.from.y)
}

spec fn sideways(first: Line, second: Line) -> Int {
  (first.to.x - first.from.x) * (second.to.y - second.from.y)
    - (first.to.y - first.from.y) * (second.to.x - second.from.x)
}

// Two fractions with one denominator, which say how far to go along each of two lines.
spec data Shares { first: Int, second: Int, whole: Int }

// Whether going those shares of the way along the two lines ends at exactly the same place.
spec fn meet_at(first: Line, second: Line, shares: Shares) -> Bool {
  first.from.x * shares.whole + (first.to.x - first.from.x) * shares.first
      == second.from.x * shares.whole + (second.to.x - second.from.x) * shares.second
    and first.from.y * shares.whole + (first.to.y - first.from.y) * shares.first
      == second.from.y * shares.whole + (second.to.y - second.from.y) * shares.second
}

// Whether two lines have a place in common, even if it's only an end.
pub spec fn touches(first: Line, second: Line) -> Bool {
  any shares: Shares {
    shares.whole > 0
      and 0 <= shares.first <= shares.whole
      and 0 <= shares.second <= shares.whole
      and meet_at(first, second, shares)
  }
}

// Whether they meet at an angle, at a place that's not an end of either.
pub spec fn cuts_through(first: Line, second: Line) -> Bool {
  sideways(first, second) != 0 and any shares: Shares {
    0 < shares.first < shares.whole
      and 0 < shares.second < shares.whole
      and meet_at(first, second, shares)
  }
}

// A point that's exactly on a line counts as being on its left. So a line that passes through the
// corner where two others meet crosses just one of them.
pub fn Line.crosses(self, other: Line) -> Bool {
  claim if cuts_through(self, other) { result }
  claim if result { touches(self, other) }

  proof cutting_lines_straddle(self, other)
  proof straddling_lines_touch(self, other)
  @has_on_right(other.from) != @has_on_right(other.to)
    and other.has_on_right(@from) != other.has_on_right(@to)
}

// Whether going along `first` and then along `second` turns by 60 degrees or less, which is when
// the turn's cosine is at least a half.
pub fn is_gentle_turn(first: Line, second: Line) -> Bool {
  // The same rule by the tangent, which is √3 at 60 degrees: the second line goes onward, and
  // sideways by no more than √3 times as far.
  claim result
    == (onward(first, second) > 0
      and square(sideways(first, second)) <= 3 * square(onward(first, second)))

  // A gentle turn never doubles back: it ends farther from the start than either line is long.
  claim if result and first.to == second.from {
    squared_distance(first.from, second.to)
      > squared_distance(first.from, first.to) + squared_distance(second.from, second.to)
  }

  // No line is over 25,000 long on either axis, so the square of this can't overflow.
  along = dot(first, second)
  proof square_grows(along, 2 * 25_000 * 25_000)
  along > 0 and 4 * along * along >= dot(first, first) * dot(second, second)
}

// Whether that turn is under 3 degrees, whose tangent is 0.0524077792830412…
pub fn is_slight_turn(first: Line, second: Line) -> Bool {
  spec aside = sideways(first, second).abs() * 1_000_000_000_000
  claim if aside < 52_407_779_283 * onward(first, second) { result }
  claim if result { aside < 52_407_779_284 * onward(first, second) }

  // This fraction is so close above the tangent that no two lines have a turn in between.
  cross(first, second).abs() * 561_366_488 < dot(first, second) * 29_419_971
}

// The same turn in degrees, from 0 to 180. It's for showing, steering and ranking, and sets no
// limit.
pub fn turn_degrees(first: Line, second: Line) -> F64 {
  F64(cross(first, second).abs()).atan2(F64(dot(first, second))).to_degrees()
}

// A line's stops are numbered from 0, at its start, to this one, at its end.
pub fn Line.last_stop(self) -> Int {
  claim result >= 1
  claim (@to.x - @from.x).abs() < 35 * result and (@to.y - @from.y).abs() < 35 * result

  max(@dx().abs(), @dy().abs()) / stop_spacing + 1
}

pub fn Line.stop(self, number: Int) -> Point {
  require 0 <= number <= @last_stop()
  claim min(@from.x, @to.x) <= result.x <= max(@from.x, @to.x)
  claim min(@from.y, @to.y) <= result.y <= max(@from.y, @to.y)
  claim if number == 0 { result == @from }
  claim if number == @last_stop() { result == @to }

  // The stops are on the line and evenly spaced, to within a centimeter along each axis.
  spec parts = @last_stop()
  claim ((result.x - @from.x) * parts - (@to.x - @from.x) * number).abs() < parts
  claim ((result.y - @from.y) * parts - (@to.y - @from.y) * number).abs() < parts

  last = @last_stop()
  Point { x: @from.x + @dx() * number / last, y: @from.y + @dy() * number / last }
}

// From one stop to the next is half a meter at most.
pub proof fn stops_are_close(line: Line, number: Int) {
  require 0 <= number < line.last_stop()
  claim squared_distance(line.stop(number), line.stop(number + 1)) <= 50 * 50

  (here, there) = (line.stop(number), line.stop(number + 1))
  one_step(line.dx(), number, line.last_stop())
  one_step(line.dy(), number, line.last_stop())
  square_grows(there.x - here.x, 35)
  square_grows(there.y - here.y, 35)
}

// The stop that's level with `point`, or else the nearer end.
pub fn Line.stop_beside(self, point: Point) -> Point { @stop(@stop_number_beside(point)) }

fn Line.stop_number_beside(self, point: Point) -> Int {
  claim 0 <= result <= @last_stop()

  if @from == @to { return 0 }
  (along, whole) = (dot(self, Line { from: @from, to: point }), dot(self, self))

  // Adding half of the divisor rounds to the nearest.
  ((2 * along * @last_stop() + whole) / (2 * whole)).clamp(0, @last_stop())
}

// A quick test that rules out most lines: whether `point` is in the box round this one, once that
// box has grown by `margin` on every side.
pub fn Line.may_be_within(self, margin: Int, point: Point) -> Bool {
  min(@from.x, @to.x) - margin <= point.x <= max(@from.x, @to.x) + margin
    and min(@from.y, @to.y) - margin <= point.y <= max(@from.y, @to.y) + margin
}

// A fraction of the way along a line.
spec data Share { part: Int, whole: Int }

// The squared distance from `point` to that place on the line, multiplied by the square of `whole`.
spec fn scaled_gap(line: Line, point: Point, share: Share) -> Int {
  square((point.x - line.from.x) * share.whole - (line.to.x - line.from.x) * share.part)
    + square((point.y - line.from.y) * share.whole - (line.to.y - line.from.y) * share.part)
}

spec fn is_near_at(line: Line, reach: Int, point: Point, share: Share) -> Bool {
  share.whole > 0
    and 0 <= share.part <= share.whole
    and scaled_gap(line, point, share) <= square(reach * share.whole)
}

// Whether any place at all on a line, and not just a stop, is within `reach` of a point.
pub spec fn passes_within(line: Line, reach: Int, point: Point) -> Bool {
  any share: Share { is_near_at(line, reach, point, share) }
}

// This measures to a stop, so it can be out by a few centimeters.
pub fn Line.is_within(self, margin: Int, point: Point) -> Bool {
  claim if margin >= 0 and result { passes_within(self, margin + 2, point) }
  claim if margin >= 106 and passes_within(self, margin - 5, point) { result }

  proof within_by_the_stop_beside(self, margin, point)
  @may_be_within(margin, point) and squared_distance(point, @stop_beside(point)) <= margin * margin
}

// How far apart along one axis the places at these shares of two lines are, multiplied by `whole`.
spec fn x_apart(first: Line, second: Line, shares: Shares) -> Int {
  (first.from.x - second.from.x) * shares.whole
    + (first.to.x - first.from.x) * shares.first
    - (second.to.x - second.from.x) * shares.second
}

spec fn y_apart(first: Line, second: Line, shares: Shares) -> Int {
  (first.from.y - second.from.y) * shares.whole
    + (first.to.y - first.from.y) * shares.first
    - (second.to.y - second.from.y) * shares.second
}

spec fn are_near_at(first: Line, reach: Int, second: Line, shares: Shares) -> Bool {
  shares.whole > 0
    and 0 <= shares.first <= shares.whole
    and 0 <= shares.second <= shares.whole
    and square(x_apart(first, second, shares)) + square(y_apart(first, second, shares))
      <= square(reach * shares.whole)
}

// Whether any place at all on one line is within `reach` of any place on another.
pub spec fn come_within(first: Line, reach: Int, second: Line) -> Bool {
  any shares: Shares { are_near_at(first, reach, second, shares) }
}

// Two lines that don't cross are nearest at an end of one of them. Nothing here is rounded.
pub fn Line.comes_within(self, reach: u8, other: Line) -> Bool {
  claim result == come_within(self, reach, other)

  proof near_lines_cross_or_end_near(self, reach, other)
  @may_come_within(reach, other)
    and (@crosses(other)
      or @is_exactly_within(reach, other.from)
      or @is_exactly_within(reach, other.to)
      or other.is_exactly_within(reach, @from)
      or other.is_exactly_within(reach, @to))
}

// A quick test that rules out most pairs, by the boxes round them.
fn Line.may_come_within(self, reach: u8, other: Line) -> Bool {
  min(@from.x, @to.x) - reach <= max(other.from.x, other.to.x)
    and min(other.from.x, other.to.x) - reach <= max(@from.x, @to.x)
    and min(@from.y, @to.y) - reach <= max(other.from.y, other.to.y)
    and min(other.from.y, other.to.y) - reach <= max(@from.y, @to.y)
}

fn Line.is_exactly_within(self, reach: u8, point: Point) -> Bool {
  claim result == passes_within(self, reach, point)

  proof the_nearest_place_decides(self, reach, point)
  (toward, limit) = (Line { from: @from, to: point }, Int(reach) * reach)
  if dot(self, toward) <= 0 { return squared_distance(@from, point) <= limit }
  if dot(self, toward) >= dot(self, self) { return squared_distance(@to, point) <= limit }
  cross(self, toward) * cross(self, toward) <= limit * dot(self, self)
}

pub proof fn near_both_ways(line: Line, reach: Int, other: Line) {
  spec back = Line { from: line.to, to: line.from }
  claim if come_within(line, reach, other) { come_within(back, reach, other) }

  prove every at: Shares {
    if are_near_at(line, reach, other, at) { come_within(back, reach, other) }
  } by {
    // This is the same place, measured from the other end.
    same = Shares { ..at, first: at.whole - at.first }
    prove x_apart(back, other, same) == x_apart(line, other, at)
    prove y_apart(back, other, same) == y_apart(line, other, at)
    near_somewhere(back, reach, other, same)
  }
}

pub proof fn near_if_its_end_is(line: Line, reach: Int, other: Line) {
  claim if passes_within(other, reach, line.to) { come_within(line, reach, other) }

  a_near_end_is_enough(line, reach, other)
}
