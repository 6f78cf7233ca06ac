import ./geometry { Line, distance }
import ./samples { Cell, ditched_farm, laid, spot }
import ./target { span_near }

fn after_drag(held: Target, x: Int, y: Int) -> Draft {
  draft = Draft { cableway: laid([(0, 20, 40), (1, 40, 40), (0, 20, 60)]), selected: 3 }
  dragged(ditched_farm([]), draft, held, spot(x, y), 200)
}

test "a junction that's dropped on another hands its branches over" {
  expect after_drag(:junction(1), 21, 60)
    == Draft { cableway: laid([(0, 20, 60), (1, 40, 40)]), selected: 1 }
}

test "one that's dropped in a ditch joins a junction that has its place on the bank" {
  farm = ditched_farm([])
  var draft = Draft { cableway: laid([(0, 20, 60)]) }
  draft.click(farm, :junction(shed))
  draft.click(farm, :ground(spot(50, 40)))
  expect dragged(farm, draft, :junction(1), spot(50, 40), 70).cableway.size() == 2
}

test "a junction that's dropped on the next one out merges with it, at that one's place" {
  expect after_drag(:junction(1), 39, 40)
    == Draft { cableway: laid([(0, 40, 40), (0, 20, 60)]), selected: 1 }
}

test "a span that's dragged to its own upper end, or beyond it, is left as it was" {
  for x in [20, 40] {
    expect after_drag(:span(1, spot(10, 40)), x, 40).cableway
      == laid([(0, 20, 40), (1, 40, 40), (0, 20, 60)])
  }
}

test "where there were two posts in one place already, a drop there leaves one" {
  draft = Draft { cableway: laid([(0, 10, 40), (1, 20, 40), (2, 20, 40), (3, 40, 40)]) }
  expect dragged(ditched_farm([]), draft, :junction(2), spot(21, 40), 200).cableway
    == laid([(0, 10, 40), (1, 20, 40), (2, 40, 40)])
  expect dragged(ditched_farm([]), draft, :junction(1), spot(21, 40), 200).cableway
    == laid([(0, 20, 40), (1, 40, 40)])
}

test "a drag from the shed that comes back to it lays nothing" {
  expect after_drag(:junction(shed), 1, 40).cableway.size() == 4
  expect after_drag(:junction(shed), 10, 20).cableway.line(4).to == spot(0, 40)
}

// Each post is laid from one of those before it, and no two are in one place.
fn grown(farm: Farm, posts: [(u8, Cell)]) -> Draft {
  var draft = Draft { cableway: laid([(0, 10, 40), (1, 20, 30), (2, 40, 30), (1, 30, 40)]) }
  for (from, cell) in posts {
    if target_at(farm, draft.cableway, cell.point(), 200) is :junction(_) { continue }
    draft.click(farm, :junction(Int(from) % draft.cableway.size()))
    draft.click(farm, :ground(cell.point()))
  }

  draft
}

test "whatever is dragged onto a junction, one post is left there, and it hasn't moved" (
  posts: List<(u8, Cell)>,
  pick: u8,
  miss: (i8, i8),
) {
  farm = ditched_farm([])
  draft = grown(farm, posts)
  span = 1 + Int(pick) % (draft.cableway.size() - 1)
  line = draft.cableway.line(span)
  grips: List<Target> = [
    :junction(span),
    :junction(shed),
    :span(span, line.stop(line.last_stop() / 2)),
    :ground(spot(80, 80)),
  ]
  for held in grips {
    for junction in draft.cableway.junctions {
      drop = Point { x: junction.at.x + miss.0, y: junction.at.y + miss.1 }
      places = dragged(farm, draft, held, drop, 200).cableway.junctions.map(post => post.at)

      is_its_own = held == :junction(span) and junction.at == line.from
      expect places.filter(place => distance(place, junction.at) <= 400)
        == [if is_its_own { dry_spot(farm, own_landing(draft, span, drop)) } else { junction.at }]
    }
  }
}

// A junction that's dropped near its own place only moves, unless it joins a span that passes
// there.
fn own_landing(draft: Draft, junction: Size, drop: Point) -> Point {
  span = span_near(draft.cableway, drop, 200) else return drop
  has_branches = draft.cableway.lines().any(line => line.to == draft.cableway.at(junction))
  if not has_branches or draft.cableway.way_home(span).has(junction) { return drop }
  draft.cableway.line(span).stop_beside(drop)
}

test "dropping any junction on any other matches a plain list of spans" (
  posts: List<(u8, Cell)>,
  pick: u8,
) {
  farm = ditched_farm([])
  draft = grown(farm, posts)
  moving = 1 + Int(pick) % (draft.cableway.size() - 1)
  for other in 0..draft.cableway.size() {
    if other == moving { continue }
    (here, there) = (draft.cableway.at(moving), draft.cableway.at(other))
    after = dragged(farm, draft, :junction(moving), there, 200)
    spans_out = draft.cableway.way_home(other).find(moving)
    if spans_out is some(count) and count > 1 {
      expect after == draft
      continue
    }

    // One span goes, and whatever else began or ended here now does so there.
    gone = draft.cableway.line(if spans_out is none { moving } else { other })
    model = draft.cableway.lines().filter(line => line != gone).map(line => Line {
      from: if line.from == here { there } else { line.from },
      to: if line.to == here { there } else { line.to },
    })

    lines = after.cableway.lines()
    expect lines.size == model.size and model.all(line => lines.has(line))
    expect after.cableway.at(after.selected) == there
  }
}

test "a junction that's dropped on another span hands its branches to a new junction there" {
  joined = Draft { cableway: laid([(0, 10, 50), (1, 20, 60), (1, 40, 40)]), selected: 1 }
  for held in [Target.junction(1), :span(2, spot(30, 40))] {
    after = after_drag(held, 10, 50)
    expect after.cableway.at(after.selected) == spot(10, 50)
    expect joined.cableway.lines().all(line => after.cableway.lines().has(line))

    // A drag from a span takes only the part beyond it, and leaves the junction below as a tip.
    expect after.cableway.size() == if held is :junction(_) { 4 } else { 5 }
  }
}

test "a drop on a span goes to a junction that's near where the new one would be" {
  draft = Draft { cableway: laid([(0, 20, 40), (0, 20, 60), (2, 40, 60)]) }
  drop = Point { x: 1830, y: 4140 }
  expect distance(drop, spot(20, 40)) > 200
  expect dragged(ditched_farm([]), draft, :junction(2), drop, 200).cableway
    == laid([(0, 20, 40), (1, 40, 60)])
}

test "a drop on a span over a ditch puts the new junction on the bank" {
  farm = ditched_farm([])
  draft = Draft { cableway: laid([(0, 70, 40), (0, 40, 60), (2, 70, 60)]) }
  after = dragged(farm, draft, :junction(2), spot(50, 40), 200)
  joint = after.cableway.at(after.selected)
  expect farm.is_dry(joint) and distance(joint, spot(50, 40)) <= 150
  expect after.cableway.lines().count(line => line.to == joint) == 2
}

test "a drop joins where a click would put a junction, or at the stop beside it if there's no room" {
  // The span that's dropped on comes after the one that's dragged, so a drag renumbers it.
  draft = Draft { cableway: laid([(0, 20, 60), (1, 40, 60), (0, 20, 40)]) }
  for held in [Target.junction(1), :span(2, spot(30, 60))] {
    for (aimed, joined) in [(10, 10_00), (17, 16_00), (18, 17_94)] {
      joint = Point { x: joined, y: 40_00 }
      after = dragged(ditched_farm([]), draft, held, spot(aimed, 40), 100)
      expect after.cableway.at(after.selected) == joint
      expect after.cableway.lines().has(Line { from: spot(40, 60), to: joint })
    }
  }
}

test "dropping any junction on any span matches a plain list of spans" (
  posts: List<(u8, Cell)>,
  pick: u8,
  along: u8,
) {
  farm = ditched_farm([])
  draft = grown(farm, posts)
  moving = 1 + Int(pick) % (draft.cableway.size() - 1)
  (before, own) = (draft.cableway.lines(), draft.cableway.line(moving))
  for line in before {
    // Where spans overlap, a click says which one it is.
    drop = line.stop(line.last_stop() * along / 255)
    :span(span, _) = target_at(farm, draft.cableway, drop, 200) else continue
    var clicked = copy draft
    if not clicked.click(farm, target_at(farm, draft.cableway, drop, 200)) {
      clicked.cableway.split(span, dry_spot(farm, drop))
      clicked.selected = span
    }

    only_moves =
      before.all(other => other.to != own.from) or draft.cableway.way_home(span).has(moving)
    there = if only_moves { dry_spot(farm, drop) } else { clicked.cableway.at(clicked.selected) }
    kept = if only_moves { before } else { clicked.cableway.lines().filter(other => other != own) }
    model = kept.map(other => Line {
      from: if other.from == own.from { there } else { other.from },
      to: if other.to == own.from { there } else { other.to },
    })

    after = dragged(farm, draft, :junction(moving), drop, 200)
    lines = after.cableway.lines()
    expect lines.size == model.size and model.all(other => lines.has(other))
    expect after.cableway.at(after.selected) == there
  }
}
