import random
import ./generator { FarmNumber, generate }
import ./geometry { distance }
import ./samples { ditched_farm, spot }

// A ditch shaped like a V, with its point at (50, 50).
fn bent_farm() -> Farm {
  ditches = [
    Line { from: spot(45, 10), to: spot(50, 50) },
    Line { from: spot(50, 50), to: spot(55, 10) },
  ]
  Farm { shed: spot(0, 40), plants: [], ditches }
}

test "a line that goes over a bent ditch and back crosses it twice, and is no way to carry" {
  (from, to) = (spot(46, 40), spot(54, 40))
  expect bent_farm().crossings(Line { from, to }) == 2 and not bent_farm().can_carry(from, to)
  expect not bent_farm().can_carry(spot(46, 51), spot(54, 51))
  expect bent_farm().can_carry(spot(46, 52), spot(54, 52))
}

test "a span that's aimed exactly at a bend in a real ditch still pays, once" {
  farm = generate(2)
  for ditch in farm.ditches[1..] {
    (west, east) = (Point { x: 0, y: ditch.from.y }, Point { x: width, y: ditch.from.y })
    expect farm.crossings(Line { from: west, to: east }) == 1
    expect farm.crossings(Line { from: east, to: west }) == 1
  }
}

test "a post has to be over 1.1 m from the middle of a ditch, on either side and past its end" {
  farm = Farm {
    shed: spot(0, 40),
    plants: [],
    ditches: [Line { from: spot(50, 10), to: spot(50, 50) }],
  }

  for (x, y) in [(5110, 5000), (4890, 5000), (5000, 5110), (5000, 890), (5000, 3000)] {
    expect not farm.is_dry(Point { x, y })
  }

  for (x, y) in [(5111, 5000), (4889, 5000), (5000, 5111), (5000, 889), (5111, 3000)] {
    expect farm.is_dry(Point { x, y })
  }
}

test "a span that's over a ditch for one long stretch pays once, in either direction" {
  (north, south) = (Point { x: 5996, y: 1983 }, Point { x: 6254, y: 4971 })
  expect generate(8).crossings(Line { from: north, to: south }) == 1
  expect generate(8).crossings(Line { from: south, to: north }) == 1
}

// A plain model, which shares no geometry with the code. It walks a line a centimeter at a time,
// and measures from each place to the middle of the nearest ditch.
fn gaps_along(farm: Farm, line: Line) -> List<F64> {
  steps = line.length() + 1
  List.filled_by(steps + 1, step => {
    var nearest = F64.infinity()
    for ditch in farm.ditches {
      x = F64(line.from.x - ditch.from.x) + F64(line.dx() * step) / F64(steps)
      y = F64(line.from.y - ditch.from.y) + F64(line.dy() * step) / F64(steps)
      (dx, dy) = (F64(ditch.dx()), F64(ditch.dy()))
      share = ((x * dx + y * dy) / (dx * dx + dy * dy)).clamp(0.0, 1.0)
      nearest = min(nearest, (x - share * dx).hypot(y - share * dy))
    }

    nearest
  })
}

fn runs_within(gaps: [F64], edge: F64) -> Int {
  var runs = 0
  for i, gap in gaps {
    if gap <= edge and (i == 0 or gaps[i - 1] > edge) { runs += 1 }
  }

  runs
}

test "round the bends and ends of real ditches, crossings and carries agree with a plain walk" (
  number: FarmNumber,
  seed: u32,
) {
  set_time_limit(2m)
  farm = generate(number)
  var rng = random.new(seed)
  for i, ditch in farm.ditches {
    // These lines run along the ditch or round one bend, so that many of them shave its edge.
    other = farm.ditches[min(i + rng.below(3), farm.ditches.size - 1)]
    ends = [ditch.from, if rng.chance(0.3) { other.from } else { other.to }].map(bend => {
      Point { x: bend.x + rng.between(-400, 400), y: bend.y + rng.between(-400, 400) }
    })

    (from, to) = (ends[0], ends[1])
    gaps = gaps_along(farm, Line { from, to })

    // The walk can't tell to less than a centimeter where the edge is.
    counts = [104.0, 105.0, 106.0].map(edge => runs_within(gaps, edge))
    crossings = farm.crossings(Line { from, to })
    expect counts.any(count => count <= crossings) and counts.any(count => count >= crossings)
    expect farm.crossings(Line { from: to, to: from }) == crossings
    if squared_distance(from, to) <= 1000 * 1000 {
      expect farm.can_carry(from, to) == (crossings == 0)
    }
  }
}

test "a line pays once if it's over a ditch all the way past a bend, or only touches its edge" {
  expect bent_farm().crossings(Line { from: spot(40, 45), to: spot(60, 45) }) == 1
  for (y, crossings) in [(5105, 1), (5106, 0)] {
    line = Line { from: Point { x: 4000, y }, to: Point { x: 6000, y } }
    expect bent_farm().crossings(line) == crossings
  }
}

test "a span that leads straight away from a post pays nothing, however near the edge that stands" (
  number: FarmNumber,
) {
  for ditch in generate(number).ditches {
    farm = Farm { shed: spot(0, 40), plants: [], ditches: [ditch] }
    for side in [-1, 1] {
      for tenth in 0..=10 {
        var gap = 100
        while not farm.is_dry(beside(ditch, tenth, side * gap)) { gap += 1 }
        away = Line { from: beside(ditch, tenth, side * gap), to: beside(ditch, tenth, side * 900) }
        expect farm.crossings(away) == 0
      }
    }
  }
}

fn beside(line: Line, tenth: Int, gap: Int) -> Point {
  Point {
    x: line.from.x + line.dx() * tenth / 10 - line.dy() * gap / line.length(),
    y: line.from.y + line.dy() * tenth / 10 + line.dx() * gap / line.length(),
  }
}

test "a post that's aimed at a ditch goes on the nearer bank" {
  farm = ditched_farm([])
  expect dry_spot(farm, spot(30, 40)) == spot(30, 40)
  expect 5100 < dry_spot(farm, spot(51, 40)).x <= 5120
  expect 4880 <= dry_spot(farm, spot(49, 40)).x < 4900
}

test "on a real farm, wherever a post is aimed at a ditch, it finds dry ground near by" (
  number: FarmNumber,
) {
  farm = generate(number)
  for ditch in farm.ditches {
    for stop in 0..=ditch.last_stop() by 8 {
      aimed = point_near(F64(ditch.stop(stop).x), F64(ditch.stop(stop).y))
      post = dry_spot(farm, aimed)
      expect farm.is_dry(post) and is_inside(post) and distance(aimed, post) <= 150
    }
  }
}
