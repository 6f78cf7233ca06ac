// Points and lines on the ground. Everything is in whole centimeters, so the rules that rest on
// these answers never depend on how a fraction was rounded.
import json { Json }

pub const meter = 100

// A bunch can be hung at any of a line's stops, which are at most this far apart along each axis.
const stop_spacing = 35

// The range is far wider than a farm, and narrow enough that no product here overflows.
pub type Coordinate = Int where -5_000 <= it <= 20_000

pub data Point { x: Coordinate, y: Coordinate }
pub Point is Json

pub data Line { from: Point, to: Point }

pub fn squared_distance(a: Point, b: Point) -> Int {
  (a.x - b.x) * (a.x - b.x) + (a.y - b.y) * (a.y - b.y)
}

// This is rounded down to a whole centimeter.
pub fn distance(a: Point, b: Point) -> Int {
  claim result >= 0
  claim result * result <= squared_distance(a, b) < (result + 1) * (result + 1)

  squared_distance(a, b).isqrt()
}

pub fn Line.length(self) -> Int { distance(@from, @to) }
pub fn Line.dx(self) -> Int { @to.x - @from.x }
pub fn Line.dy(self) -> Int { @to.y - @from.y }

fn dot(a: Line, b: Line) -> Int { a.dx() * b.dx() + a.dy() * b.dy() }

fn Line.has_on_right(self, point: Point) -> Bool {
  @dx() * (point.y - @from.y) > @dy() * (point.x - @from.x)
}

// A point that's exactly on a line counts as being on its left. So a line that passes through the
// corner where two others meet crosses just one of them.
pub fn Line.crosses(self, other: Line) -> Bool {
  @has_on_right(other.from) != @has_on_right(other.to)
    and other.has_on_right(@from) != other.has_on_right(@to)
}

// Whether going along `first` and then along `second` turns by 60 degrees or less, which is when
// the turn's cosine is at least a half.
pub fn is_gentle_turn(first: Line, second: Line) -> Bool {
  // A gentle turn never doubles back: it ends farther from the start than either line is long.
  claim if result and first.to == second.from {
    squared_distance(first.from, second.to)
      > squared_distance(first.from, first.to) + squared_distance(second.from, second.to)
  }

  along = dot(first, second)
  along > 0 and 4 * along * along >= dot(first, first) * dot(second, second)
}

// The same turn in degrees, from 0 to 180. It's for showing and steering, and decides no rule.
pub fn turn_degrees(first: Line, second: Line) -> F64 {
  across = first.dx() * second.dy() - first.dy() * second.dx()
  F64(across.abs()).atan2(F64(dot(first, second))).to_degrees()
}

// A line's stops are numbered from 0, at its start, to this one, at its end.
pub fn Line.last_stop(self) -> Int {
  claim result >= 1

  max(@dx().abs(), @dy().abs()) / stop_spacing + 1
}

pub fn Line.stop(self, number: Int) -> Point {
  require 0 <= number <= @last_stop()
  claim min(@from.x, @to.x) <= result.x <= max(@from.x, @to.x)
  claim min(@from.y, @to.y) <= result.y <= max(@from.y, @to.y)

  last = @last_stop()
  Point { x: @from.x + @dx() * number / last, y: @from.y + @dy() * number / last }
}

// The stop that's level with `point`, or else the nearer end.
pub fn Line.stop_beside(self, point: Point) -> Point {
  if @from == @to { return @from }
  share = F64(dot(self, Line { from: @from, to: point })) / F64(dot(self, self))
  @stop((share * F64(@last_stop())).round().to_int_clamped(0, @last_stop()))
}

// A quick test that rules out most lines: whether `point` is in the box round this one, once that
// box has grown by `margin` on every side.
pub fn Line.may_be_within(self, margin: Int, point: Point) -> Bool {
  min(@from.x, @to.x) - margin <= point.x <= max(@from.x, @to.x) + margin
    and min(@from.y, @to.y) - margin <= point.y <= max(@from.y, @to.y) + margin
}

pub fn Line.is_within(self, margin: Int, point: Point) -> Bool {
  @may_be_within(margin, point) and squared_distance(point, @stop_beside(point)) <= margin * margin
}
