// Why `comes_within` needs to look only at the ends of two lines, and at whether they cross.
part of geometry

// The place on a line that's nearest to a point.
spec fn nearest_share(line: Line, point: Point) -> Share {
  along = onward(line, Line { from: line.from, to: point })
  if along <= 0 { return Share { part: 0, whole: 1 } }
  if along >= onward(line, line) { return Share { part: 1, whole: 1 } }
  Share { part: along, whole: onward(line, line) }
}

spec fn is_near_at_best(line: Line, reach: Int, point: Point) -> Bool {
  toward = Line { from: line.from, to: point }
  (gap, along, length) = (onward(toward, toward), onward(line, toward), onward(line, line))
  if along <= 0 { return gap <= square(reach) }
  if along >= length { return gap - 2 * along + length <= square(reach) }
  gap * length - along * along <= square(reach) * length
}

proof fn no_place_is_nearer(line: Line, reach: Int, point: Point, share: Share) {
  require is_near_at(line, reach, point, share)
  claim is_near_at_best(line, reach, point)

  toward = Line { from: line.from, to: point }
  (gap, along, length) = (onward(toward, toward), onward(line, toward), onward(line, line))
  if along <= 0 {
    nearest_at_start(gap, along, length, share.part, share.whole, square(reach))
  } else if along >= length {
    nearest_at_end(gap, along, length, share.part, share.whole, square(reach))
  } else {
    nearest_between(gap, along, length, share.part, share.whole, square(reach))
  }
}

proof fn the_best_is_a_place(line: Line, reach: Int, point: Point) {
  require is_near_at_best(line, reach, point)
  claim is_near_at(line, reach, point, nearest_share(line, point))

  toward = Line { from: line.from, to: point }
  (gap, along, length) = (onward(toward, toward), onward(line, toward), onward(line, line))
  share = nearest_share(line, point)
  gap_as_a_quadratic(line, point, share.part, share.whole)
  if 0 < along < length {
    mul_monotonic(gap * length - along * along, square(reach) * length, length)
  }
}

proof fn the_nearest_place_decides(line: Line, reach: Int, point: Point) {
  claim passes_within(line, reach, point) == is_near_at_best(line, reach, point)

  if is_near_at_best(line, reach, point) { the_best_is_a_place(line, reach, point) }
  prove every share: Share {
    if is_near_at(line, reach, point, share) { is_near_at_best(line, reach, point) }
  } by {
    no_place_is_nearer(line, reach, point, share)
  }
}

spec fn an_end_is_near(first: Line, reach: Int, second: Line) -> Bool {
  passes_within(first, reach, second.from)
    or passes_within(first, reach, second.to)
    or passes_within(second, reach, first.from)
    or passes_within(second, reach, first.to)
}

spec fn Shares.are_on_both(self) -> Bool {
  @whole > 0 and 0 <= @first <= @whole and 0 <= @second <= @whole
}

spec fn Shares.are_between_ends(self) -> Bool { 0 < @first < @whole and 0 < @second < @whole }

proof fn near_at_an_end(first: Line, reach: Int, second: Line, at: Shares) {
  require are_near_at(first, reach, second, at) and not at.are_between_ends()
  claim an_end_is_near(first, reach, second)

  // There's a case for each of the four ends.
  if at.first == 0 {
    prove is_near_at(second, reach, first.from, Share { part: at.second, whole: at.whole })
  } else if at.first == at.whole {
    prove is_near_at(second, reach, first.to, Share { part: at.second, whole: at.whole })
  } else if at.second == 0 {
    prove is_near_at(first, reach, second.from, Share { part: at.first, whole: at.whole })
  } else {
    prove is_near_at(first, reach, second.to, Share { part: at.first, whole: at.whole })
  }
}

// From two places that are near each other, slide along both lines toward a `goal` where they would
// meet, or in step if they're parallel. The gap never grows on the way, so stop at the first end.
spec data Weights { start: Int, goal: Int }

spec fn blend(start: Shares, goal: Shares, weights: Weights) -> Shares {
  Shares {
    first: weights.start * start.first + weights.goal * goal.first,
    second: weights.start * start.second + weights.goal * goal.second,
    whole: weights.start * start.whole + weights.goal * goal.whole,
  }
}

spec fn Weights.mix(self, start: Int, goal: Int) -> Int { @start * start + @goal * goal }

// Slides less far, if that's needed to keep the room before one end from going below 0.
spec fn Weights.held_back(self, start: Int, goal: Int) -> Weights {
  if @mix(start, goal) <= 0 { Weights { start: -goal, goal: start } } else { self }
}

proof fn holding_back(weights: Weights, start: Int, goal: Int) {
  require weights.start >= 0 and weights.goal > 0 and start > 0

  spec held = weights.held_back(start, goal)
  claim held.start >= 0 and held.goal > 0
  claim held.mix(start, goal) == 0 or (held == weights and held.mix(start, goal) > 0)
}

proof fn holding_back_keeps(
  weights: Weights,
  start: Int,
  goal: Int,
  other_start: Int,
  other_goal: Int,
) {
  require weights.start >= 0 and weights.goal > 0 and start > 0 and other_start > 0
  require weights.mix(other_start, other_goal) >= 0
  claim weights.held_back(start, goal).mix(other_start, other_goal) >= 0

  if weights.mix(start, goal) <= 0 { mul_monotonic(weights.mix(start, goal), 0, other_start) }
}

spec fn to_the_first_end(start: Shares, goal: Shares) -> Weights {
  Weights { start: 0, goal: 1 }
    .held_back(start.first, goal.first)
    .held_back(start.whole - start.first, goal.whole - goal.first)
    .held_back(start.second, goal.second)
    .held_back(start.whole - start.second, goal.whole - goal.second)
}

proof fn sliding_reaches_an_end(start: Shares, goal: Shares) {
  require start.are_between_ends() and not goal.are_between_ends()
  require goal.whole > 0 or (goal.whole == 0 and (goal.first != 0 or goal.second != 0))

  spec weights = to_the_first_end(start, goal)
  claim weights.start >= 0 and weights.goal > 0
  claim blend(start, goal, weights).are_on_both()
  claim not blend(start, goal, weights).are_between_ends()

  (a, b, c, d) = (start.first, start.whole - start.first, start.second, start.whole - start.second)
  (p, q, r, s) = (goal.first, goal.whole - goal.first, goal.second, goal.whole - goal.second)
  all = Weights { start: 0, goal: 1 }
  one = all.held_back(a, p)
  two = one.held_back(b, q)
  three = two.held_back(c, r)

  // Each end in turn may hold the slide back, and that never uses up the room at an earlier one.
  holding_back(all, a, p)
  holding_back(one, b, q)
  holding_back_keeps(one, b, q, a, p)
  holding_back(two, c, r)
  holding_back_keeps(two, c, r, a, p)
  holding_back_keeps(two, c, r, b, q)
  holding_back(three, d, s)
  holding_back_keeps(three, d, s, a, p)
  holding_back_keeps(three, d, s, b, q)
  holding_back_keeps(three, d, s, c, r)
}

proof fn scaling_keeps_near(x: Int, y: Int, limit: Int, factor: Int, larger: Int) {
  require square(x) + square(y) <= square(limit) and 0 <= factor * limit <= larger
  claim square(factor * x) + square(factor * y) <= square(larger)

  mul_monotonic(square(x) + square(y), square(limit), square(factor))
  square_grows(factor * limit, larger)
}

proof fn sliding_stays_near(
  first: Line,
  reach: u8,
  second: Line,
  start: Shares,
  goal: Shares,
  weights: Weights,
) {
  require are_near_at(first, reach, second, start)
  require x_apart(first, second, goal) == 0 and y_apart(first, second, goal) == 0
  require weights.start >= 0 and weights.goal > 0 and goal.whole >= 0

  spec end = blend(start, goal, weights)

  require end.are_on_both()

  claim are_near_at(first, reach, second, end)

  (x, y) = (x_apart(first, second, start), y_apart(first, second, start))
  prove x_apart(first, second, end) == weights.mix(x, x_apart(first, second, goal))
  prove y_apart(first, second, end) == weights.mix(y, y_apart(first, second, goal))
  scaling_keeps_near(x, y, reach * start.whole, weights.start, reach * end.whole)
}

spec fn goal_for(first: Line, second: Line) -> Shares {
  at = meeting(first, second)
  if at.whole > 0 { return at }
  if at.whole < 0 {
    return Shares { first: -at.first, second: -at.second, whole: -at.whole }
  }

  if first.dx() != 0 {
    return Shares { first: second.dx(), second: first.dx(), whole: 0 }
  }

  if first.dy() != 0 {
    return Shares { first: second.dy(), second: first.dy(), whole: 0 }
  }

  Shares { first: 1, second: 0, whole: 0 }
}

proof fn the_goal_has_no_gap(first: Line, second: Line) {
  spec goal = goal_for(first, second)
  claim x_apart(first, second, goal) == 0 and y_apart(first, second, goal) == 0
  claim goal.whole > 0 or (goal.whole == 0 and (goal.first != 0 or goal.second != 0))
  claim if goal.are_between_ends() { straddle(first, second) }
}

proof fn near_places_lead_to_an_end(first: Line, reach: u8, second: Line, start: Shares) {
  require are_near_at(first, reach, second, start)
  claim straddle(first, second) or an_end_is_near(first, reach, second)

  if not start.are_between_ends() {
    near_at_an_end(first, reach, second, start)
  } else if not straddle(first, second) {
    goal = goal_for(first, second)
    weights = to_the_first_end(start, goal)
    the_goal_has_no_gap(first, second)
    sliding_reaches_an_end(start, goal)
    sliding_stays_near(first, reach, second, start, goal, weights)

    // Where the slide stops, one of the two places is an end.
    near_at_an_end(first, reach, second, blend(start, goal, weights))
  }
}

// Along one axis, the first line runs from `a` to `b`, and the second from `c` to `d`.
proof fn near_along_one_axis(a: Int, b: Int, c: Int, d: Int, reach: Int, at: Shares) {
  require at.are_on_both()
  require ((a - c) * at.whole + (b - a) * at.first - (d - c) * at.second).abs() <= reach * at.whole
  claim min(a, b) - reach <= max(c, d) and min(c, d) - reach <= max(a, b)
}

proof fn near_places_have_near_boxes(first: Line, reach: u8, second: Line, at: Shares) {
  require are_near_at(first, reach, second, at)
  claim first.may_come_within(reach, second)

  root_grows(x_apart(first, second, at), reach * at.whole)
  root_grows(y_apart(first, second, at), reach * at.whole)
  near_along_one_axis(first.from.x, first.to.x, second.from.x, second.to.x, reach, at)
  near_along_one_axis(first.from.y, first.to.y, second.from.y, second.to.y, reach, at)
}

proof fn near_somewhere(first: Line, reach: Int, second: Line, at: Shares) {
  require are_near_at(first, reach, second, at)
  claim come_within(first, reach, second)
}

proof fn a_near_end_is_enough(first: Line, reach: Int, second: Line) {
  claim if an_end_is_near(first, reach, second) { come_within(first, reach, second) }

  prove every at: Share {
    if is_near_at(first, reach, second.from, at) { come_within(first, reach, second) }
  } by {
    near_somewhere(first, reach, second, Shares { first: at.part, second: 0, whole: at.whole })
  }

  prove every at: Share {
    if is_near_at(first, reach, second.to, at) { come_within(first, reach, second) }
  } by {
    near_somewhere(first, reach, second, Shares {
      first: at.part,
      second: at.whole,
      whole: at.whole,
    })
  }

  prove every at: Share {
    if is_near_at(second, reach, first.from, at) { come_within(first, reach, second) }
  } by {
    near_somewhere(first, reach, second, Shares { first: 0, second: at.part, whole: at.whole })
  }

  prove every at: Share {
    if is_near_at(second, reach, first.to, at) { come_within(first, reach, second) }
  } by {
    near_somewhere(first, reach, second, Shares {
      first: at.whole,
      second: at.part,
      whole: at.whole,
    })
  }
}

proof fn near_lines_cross_or_end_near(first: Line, reach: u8, second: Line) {
  spec is_found = first.may_come_within(reach, second)
    and (straddle(first, second) or an_end_is_near(first, reach, second))
  claim come_within(first, reach, second) == is_found

  straddling_lines_touch(first, second)
  a_near_end_is_enough(first, reach, second)
  prove every at: Shares {
    if are_near_at(first, reach, second, at) { is_found }
  } by {
    near_places_have_near_boxes(first, reach, second, at)
    near_places_lead_to_an_end(first, reach, second, at)
  }
}
