import ./geometry { Coordinate }

fn point(x: Coordinate) -> Point { Point { x, y: 0 } }

// Each junction here is known by its x. 10 leads to the shed, 20 and 30 to 10, and 40 to 20.
fn fork() -> Cableway {
  var cableway = Cableway(point(0))
  for (from, x) in [(0, 10), (1, 20), (1, 30), (2, 40)] { _ = cableway.extend(from, point(x)) }
  cableway
}

fn spans(cableway: Cableway) -> List<(Int, Int)> {
  var found = List<(Int, Int)>()
  for span in 1..cableway.size() {
    found.push((cableway.line(span).from.x, cableway.line(span).to.x))
  }

  found.sorted()
}

test "each junction's feeders are the spans that lead to it, and the shed doesn't feed itself" {
  expect fork().feeders() == [[1], [2, 3], [4], [], []]
}

test "splitting a span leaves the other spans as they were" {
  var cableway = fork()
  cableway.split(2, point(15))
  expect spans(cableway) == [(10, 0), (15, 10), (20, 15), (30, 10), (40, 20)]
  expect cableway.at(2) == point(15)
}

test "the branches of a removed junction go on to the next" {
  var cableway = fork()
  cableway.remove(1)
  expect spans(cableway) == [(20, 0), (30, 0), (40, 20)]
}

test "a cut takes its own branch and no other" {
  var cableway = fork()
  cableway.cut(2)
  expect spans(cableway) == [(10, 0), (30, 10)]
}

test "a branch can join one that was laid after it" {
  var cableway = fork()
  cableway.join(2, 3)
  expect spans(cableway) == [(10, 0), (30, 10), (40, 30)]
}

test "a branch can't join itself" {
  expect not fork().can_join(1, 4) and not fork().can_join(2, 2) and not fork().can_join(shed, 3)
  expect fork().can_join(4, 1) and fork().can_join(1, shed)
}

type Edit = extend | split | remove | cut | join

test "edits match a plain list of spans" (edits: List<(Edit, u8, u8)>) {
  var cableway = fork(), model = spans(fork())
  for number, (change, first, second) in edits {
    junction = 1 + Int(first) % max(1, cableway.size() - 1)
    other = Int(second) % cableway.size()
    (there, fresh) = (cableway.at(other).x, 100 + number)
    if change == :extend or cableway.is_bare() {
      _ = cableway.extend(other, point(fresh))
      model.push((fresh, there))
      continue
    }

    (here, next) = (cableway.at(junction).x, cableway.line(junction).to.x)
    rest = model.filter(span => span.0 != here)
    match change {
      :split => {
        cableway.split(junction, point(fresh))
        model = rest + [(here, fresh), (fresh, next)]
      }
      :remove => {
        cableway.remove(junction)
        model = rest.map(span => if span.1 == here { (span.0, next) } else { span })
      }
      :cut => {
        cableway.cut(junction)
        model = connected(rest)
      }
      :join if cableway.can_join(junction, other) => {
        cableway.join(junction, other)
        model = rest.map(span => if span.1 == here { (span.0, there) } else { span })
      }
      else => continue
    }

    expect spans(cableway) == model.sorted()
  }
}

fn connected(all: [(Int, Int)]) -> List<(Int, Int)> {
  var kept = all.filter(span => span.1 == 0)
  for _ in all {
    kept = all.filter(span => span.1 == 0 or kept.any(other => other.0 == span.1))
  }

  kept
}
