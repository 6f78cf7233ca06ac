import ./generator { generate }
import ./samples { spot }

// A ditch shaped like a V, with its point at (50, 50).
fn bent_farm() -> Farm {
  ditches = [
    Line { from: spot(45, 10), to: spot(50, 50) },
    Line { from: spot(50, 50), to: spot(55, 10) },
  ]
  Farm { shed: spot(0, 40), plants: [], ditches }
}

test "a line that goes over a bent ditch and back crosses it twice, and is no way to carry" {
  (from, to) = (spot(46, 40), spot(54, 40))
  expect bent_farm().crossings(Line { from, to }) == 2 and not bent_farm().can_carry(from, to)
  expect bent_farm().can_carry(spot(46, 51), spot(54, 51))
}

test "a span that's aimed exactly at a bend in a real ditch still pays, once" {
  farm = generate(2)
  for ditch in farm.ditches[1..] {
    (west, east) = (Point { x: 0, y: ditch.from.y }, Point { x: width, y: ditch.from.y })
    expect farm.crossings(Line { from: west, to: east }) == 1
    expect farm.crossings(Line { from: east, to: west }) == 1
  }
}

test "a post has to be over 1.1 m from the middle of a ditch, on either side and past its end" {
  farm = Farm {
    shed: spot(0, 40),
    plants: [],
    ditches: [Line { from: spot(50, 10), to: spot(50, 50) }],
  }

  for (x, y) in [(5110, 5000), (4890, 5000), (5000, 5110), (5000, 890), (5000, 3000)] {
    expect not farm.is_dry(Point { x, y })
  }

  for (x, y) in [(5111, 5000), (4889, 5000), (5000, 5111), (5000, 889), (5111, 3000)] {
    expect farm.is_dry(Point { x, y })
  }
}

test "a span that's over a ditch for one long stretch pays once, in either direction" {
  (north, south) = (Point { x: 5996, y: 1983 }, Point { x: 6254, y: 4971 })
  expect generate(8).crossings(Line { from: north, to: south }) == 1
  expect generate(8).crossings(Line { from: south, to: north }) == 1
}
