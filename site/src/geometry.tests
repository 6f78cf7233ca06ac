fn line(x1: Coordinate, y1: Coordinate, x2: Coordinate, y2: Coordinate) -> Line {
  Line { from: Point { x: x1, y: y1 }, to: Point { x: x2, y: y2 } }
}

expect line(0, 0, 300, 400).length() == 500
expect line(0, 0, 100, 100).length() == 141
expect line(0, 0, 0, 100).heading().to_degrees() == 90.0

test "lines cross only where both of them reach" {
  ditch = line(500, 0, 500, 1000)
  expect line(0, 500, 900, 600).crosses(ditch)
  expect not line(0, 500, 499, 600).crosses(ditch)
  expect not line(0, 1001, 900, 1001).crosses(ditch)
  expect not line(600, 0, 600, 1000).crosses(ditch)
}

test "a line through a corner crosses just one of its two sides" {
  sides = [line(400, 0, 500, 500), line(500, 500, 400, 1000)]
  expect sides.count(side => line(0, 500, 900, 500).crosses(side)) == 1
  expect sides.count(side => line(900, 500, 0, 500).crosses(side)) == 1
}

test "a turn is gentle up to 60 degrees, to either side" {
  east = line(0, 0, 1000, 0)
  expect is_gentle_turn(east, east)
  expect is_gentle_turn(east, line(0, 0, 1000, 1732))
  expect is_gentle_turn(east, line(0, 0, 1000, -1732))
  expect not is_gentle_turn(east, line(0, 0, 1000, 1733))
  expect not is_gentle_turn(east, line(1000, 0, 0, 0))
  expect not is_gentle_turn(east, line(5, 5, 5, 5))
}

test "the exact test of a turn agrees with its angle" (first: Line, second: Line) {
  if first.length() == 0 or second.length() == 0 { return }
  expect is_gentle_turn(first, second) == (turn_degrees(first, second) <= 60.0)
}

test "a turn is slight under 3 degrees, to either side" {
  east = line(0, 0, 1000, 0)
  expect is_slight_turn(east, east)
  for y in [524, -524] { expect is_slight_turn(east, line(0, 0, 10_000, y)) }
  for y in [525, -525] { expect not is_slight_turn(east, line(0, 0, 10_000, y)) }
  expect not is_slight_turn(east, line(1000, 0, 0, 0))
  expect not is_slight_turn(east, line(5, 5, 5, 5))
}

test "the exact test of a slight turn agrees with its angle" (x: u8, y: u8, dx: i8, dy: i8) {
  first = line(0, 0, 400 + Int(x) * 5, Int(y) * 5)
  second = line(0, 0, first.to.x + dx, first.to.y + dy)
  expect is_slight_turn(first, second) == (turn_degrees(first, second) < 3.0)
}

test "stops run from end to end, with about half a meter between them at most" (span: Line) {
  expect span.stop(0) == span.from and span.stop(span.last_stop()) == span.to
  for number in 0..span.last_stop() {
    expect distance(span.stop(number), span.stop(number + 1)) <= 50
  }
}

test "no stop is much nearer to a point than the one beside it" (span: Line, point: Point) {
  gap = distance(point, span.stop_beside(point))
  for number in 0..=span.last_stop() { expect gap <= distance(point, span.stop(number)) + 3 }
}

test "two lines are near to the centimeter: side by side, end to end, end to side or crossing" {
  ditch = line(500, 0, 500, 1000)
  for (near, far) in [
    (line(605, -900, 605, 2000), line(606, -900, 606, 2000)),
    (line(563, 1084, 900, 1500), line(563, 1085, 900, 1500)),
    (line(0, 1105, 900, 1105), line(0, 1105, 900, 1106)),
    (line(0, 500, 395, 500), line(0, 500, 394, 500)),
    (line(395, 500, 395, 500), line(394, 500, 394, 500)),
  ] {
    expect near.comes_within(105, ditch) and not far.comes_within(105, ditch)
  }

  expect line(0, 500, 900, 600).comes_within(105, ditch)
}
