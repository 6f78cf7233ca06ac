// A farm: its shed, its plants and its ditches, and what they allow.
import math { pi }
import ./geometry {
  Line, Point, come_within, meter, near_both_ways, near_if_its_end_is, passes_within,
  squared_distance,
}
import ./stretches { Stretch, stretches_near }

pub const width = 120 * meter
pub const height = 90 * meter

// The farthest that anyone will carry a bunch.
pub const carry_limit = 10 * meter

// A ditch counts as it's drawn: all the ground within half of this from its middle line.
pub const ditch_width = 210

// A post has to be farther than this from the middle of a ditch.
pub const bank_distance = 110

// The shed stands to the left of where the cable ends. These are its size on the map, with its
// dock.
pub const shed_width = 860
pub const shed_height = 1060

// A ditch bends, so it's several of the lines in `ditches`, which run along its middle.
pub data Farm { shed: Point, plants: List<Point>, ditches: List<Line> = [] }

pub fn is_inside(point: Point) -> Bool { 0 <= point.x <= width and 0 <= point.y <= height }

pub fn Farm.is_on_shed(self, point: Point) -> Bool {
  -shed_width <= point.x - @shed.x <= 0 and (point.y - @shed.y).abs() <= shed_height / 2
}

// The point of the farm that's nearest to a position, which may be beyond its edge.
pub fn point_near(x: F64, y: F64) -> Point {
  Point { x: x.round().to_int_clamped(0, width), y: y.round().to_int_clamped(0, height) }
}

// `way` is a direction along one axis, such as (0, -1). This too stops at the edge.
pub fn shifted(point: Point, way: (Int, Int), step: Int) -> Point {
  point_near(F64(point.x + way.0 * step), F64(point.y + way.1 * step))
}

// Whether any place on a line, even an end, is within 1.05 m of the middle of a ditch.
pub spec fn is_over_a_ditch(farm: Farm, line: Line) -> Bool {
  any ditch in farm.ditches { come_within(line, 105, ditch) }
}

pub fn Farm.is_clear(self, line: Line) -> Bool {
  claim result == not is_over_a_ditch(self, line)

  not @ditches.any(ditch => line.comes_within(ditch_width / 2, ditch))
}

pub fn Farm.stretches_over_ditches(self, line: Line) -> List<Stretch> {
  claim (result.size > 0) == is_over_a_ditch(self, line)

  stretches_near(line, ditch_width / 2, @ditches)
}

// Each separate stretch over a ditch is a crossing. They're always counted from the same end, so
// that not even rounding can make a span's direction matter.
pub fn Farm.crossings(self, line: Line) -> Int {
  claim result >= 0
  claim (result > 0) == is_over_a_ditch(self, line)

  prove every ditch in @ditches {
    come_within(line.left_to_right(), 105, ditch) == come_within(line, 105, ditch)
  } by {
    near_both_ways(line, 105, ditch)
    near_both_ways(line.left_to_right(), 105, ditch)
  }

  @stretches_over_ditches(line.left_to_right()).size
}

pub proof fn crossings_are_the_same_both_ways(farm: Farm, from: Point, to: Point) {
  claim farm.crossings(Line { from, to }) == farm.crossings(Line { from: to, to: from })
}

pub fn Farm.is_dry(self, point: Point) -> Bool {
  // A post can't stand on a ditch as it's drawn, but can a few centimeters beyond it.
  claim if result {
    every ditch in @ditches { not passes_within(ditch, ditch_width / 2, point) }
  }

  claim if not result {
    any ditch in @ditches { passes_within(ditch, 112, point) }
  }

  not @ditches.any(ditch => ditch.is_within(bank_distance, point))
}

// A bunch is carried in a straight line, and is too heavy to take over any part of a ditch.
pub fn Farm.can_carry(self, from: Point, to: Point) -> Bool {
  claim result
    == (squared_distance(from, to) <= 1000 * 1000 and not is_over_a_ditch(self, Line { from, to }))
  claim if result {
    (from.x - to.x).abs() <= carry_limit and (from.y - to.y).abs() <= carry_limit
  }

  squared_distance(from, to) <= carry_limit * carry_limit and @is_clear(Line { from, to })
}

pub proof fn no_bunch_is_hung_above_a_ditch(farm: Farm, plant: Point, hook: Point) {
  require farm.can_carry(plant, hook)
  claim every ditch in farm.ditches { not passes_within(ditch, 105, hook) }

  prove every ditch in farm.ditches { not passes_within(ditch, 105, hook) } by {
    near_if_its_end_is(Line { from: plant, to: hook }, 105, ditch)
  }
}

// A post can't stand in a ditch, so one that's aimed there goes on the nearest bank.
pub fn dry_spot(farm: Farm, point: Point) -> Point {
  for radius in 0..=3 * bank_distance by 10 {
    for step in 0..16 {
      angle = F64(step) * pi / 8.0
      (dx, dy) = (F64(radius) * angle.cos(), F64(radius) * angle.sin())
      spot = point_near(F64(point.x) + dx, F64(point.y) + dy)
      if farm.is_dry(spot) { return spot }
    }
  }

  point
}
