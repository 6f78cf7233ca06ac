import ./farm { is_inside }
import ./generator { FarmNumber, generate }
import ./geometry { Line, distance }
import ./samples { Place, ditched_farm, laid, spot }
import ./target { span_near }
import ./track { fits }

test "on a real farm, nudges take a post to the edge in any direction, by short, dry steps" (
  number: FarmNumber,
  start: Place,
) {
  farm = generate(number)
  for way in [(1, 0), (-1, 0), (0, 1), (0, -1)] {
    var draft = Draft { cableway: Cableway(farm.shed) }
    draft.click(farm, :ground(spot(start.x + 20, start.y + 15)))
    loop {
      from = copy draft.cableway.at(1)
      if distance(from, shifted(from, way, 300)) < 300 { break }
      draft.nudge_selected(farm, way)
      to = draft.cableway.at(1)
      expect (to.x - from.x) * way.0 + (to.y - from.y) * way.1 >= 25
      expect distance(from, to) <= 400 and farm.is_dry(to)
    }
  }
}

test "after a removal, the junction that's selected is the next toward the shed" {
  var draft = Draft { cableway: laid([(0, 20, 40), (0, 20, 60), (1, 40, 40)]), selected: 3 }
  draft.remove_selected()
  expect draft.cableway.at(draft.selected) == spot(20, 40)
  draft.cut_selected()
  draft.remove_selected()
  expect draft == Draft { cableway: laid([(0, 20, 60)]) }
}

fn dragged(held: Target, x: Int, y: Int) -> Draft {
  draft = Draft { cableway: laid([(0, 20, 40), (1, 40, 40), (0, 20, 60)]), selected: 3 }
  draft.dragged(ditched_farm([]), held, spot(x, y), 200)
}

test "a junction that's dropped on another hands its branches over" {
  expect dragged(:junction(1), 21, 60)
    == Draft { cableway: laid([(0, 20, 60), (1, 40, 40)]), selected: 1 }
}

test "one that's dropped in a ditch joins a junction that has its place on the bank" {
  farm = ditched_farm([])
  var draft = Draft { cableway: laid([(0, 20, 60)]) }
  draft.click(farm, :junction(shed))
  draft.click(farm, :ground(spot(50, 40)))
  expect draft.dragged(farm, :junction(1), spot(50, 40), 70).cableway.size() == 2
}

test "a junction that's dropped on the next one out merges with it, at that one's place" {
  expect dragged(:junction(1), 39, 40)
    == Draft { cableway: laid([(0, 40, 40), (0, 20, 60)]), selected: 1 }
}

test "a span that's dragged to its own upper end, or beyond it, is left as it was" {
  for x in [20, 40] {
    expect dragged(:span(1, spot(10, 40)), x, 40).cableway
      == laid([(0, 20, 40), (1, 40, 40), (0, 20, 60)])
  }
}

test "where there were two posts in one place already, a drop there leaves one" {
  draft = Draft { cableway: laid([(0, 10, 40), (1, 20, 40), (2, 20, 40), (3, 40, 40)]) }
  expect draft.dragged(ditched_farm([]), :junction(2), spot(21, 40), 200).cableway
    == laid([(0, 10, 40), (1, 20, 40), (2, 40, 40)])
  expect draft.dragged(ditched_farm([]), :junction(1), spot(21, 40), 200).cableway
    == laid([(0, 20, 40), (1, 40, 40)])
}

test "a drag from the shed that comes back to it lays nothing" {
  expect dragged(:junction(shed), 1, 40).cableway.size() == 4
  expect dragged(:junction(shed), 10, 20).cableway.line(4).to == spot(0, 40)
}

// Posts are aimed at a coarse grid, so that they often land on each other, on the ditch or at an
// edge.
data Cell { column: u8, row: u8 } where column <= 6 and row <= 4

fn Cell.point(self) -> Point { spot(Int(@column) * 10, Int(@row) * 10) }

type Gesture = click(Cell) | drag(Cell, Cell) | move(Cell) | remove | cut

test "whatever the player does, the posts stay dry and on the farm, and one is selected" (
  gestures: List<Gesture>,
) {
  farm = ditched_farm([])
  var draft = Draft { cableway: laid([(0, 20, 40), (1, 60, 40), (1, 40, 20)]) }
  for gesture in gestures {
    match gesture {
      :click(cell) => draft.click(farm, target_at(farm, draft.cableway, cell.point(), 200))
      :drag(from, to) => draft =
        draft.dragged(farm, target_at(farm, draft.cableway, from.point(), 200), to.point(), 200)
      :move(cell) => draft.move_selected(farm, cell.point())
      :remove => draft.remove_selected()
      :cut => draft.cut_selected()
    }

    expect fits(farm, draft.cableway) and draft.selected < draft.cableway.size()
    expect draft.cableway.junctions.all(junction => farm.is_dry(junction.at))
  }
}

test "wherever a click is aimed at a ditch, it never puts a post on top of another" (
  offsets: List<(i8, i8)>,
  slack: u8,
) {
  farm = ditched_farm([])
  var draft = Draft { cableway: laid([(0, 60, 40)]) }
  for (x, y) in offsets + offsets {
    posts = draft.cableway.junctions.map(junction => junction.at)
    draft.click(
      farm,
      target_at(farm, draft.cableway, Point { x: 5000 + Int(x), y: 4000 + Int(y) }, slack),
    )
    if draft.cableway.size() > posts.size {
      expect posts.all(post => distance(post, draft.cableway.at(draft.selected)) > slack)
    }
  }
}

// Each post is laid from one of those before it, and no two are in one place.
fn grown(farm: Farm, posts: [(u8, Cell)]) -> Draft {
  var draft = Draft { cableway: laid([(0, 10, 40), (1, 20, 30), (2, 40, 30), (1, 30, 40)]) }
  for (from, cell) in posts {
    if target_at(farm, draft.cableway, cell.point(), 200) is :junction(_) { continue }
    draft.click(farm, :junction(Int(from) % draft.cableway.size()))
    draft.click(farm, :ground(cell.point()))
  }

  draft
}

test "whatever is dragged onto a junction, one post is left there, and it hasn't moved" (
  posts: List<(u8, Cell)>,
  pick: u8,
  miss: (i8, i8),
) {
  farm = ditched_farm([])
  draft = grown(farm, posts)
  span = 1 + Int(pick) % (draft.cableway.size() - 1)
  line = draft.cableway.line(span)
  grips: List<Target> = [
    :junction(span),
    :junction(shed),
    :span(span, line.stop(line.last_stop() / 2)),
    :ground(spot(80, 80)),
  ]
  for held in grips {
    for junction in draft.cableway.junctions {
      drop = Point { x: junction.at.x + miss.0, y: junction.at.y + miss.1 }
      places = draft.dragged(farm, held, drop, 200).cableway.junctions.map(post => post.at)

      is_its_own = held == :junction(span) and junction.at == line.from
      expect places.filter(place => distance(place, junction.at) <= 400)
        == [if is_its_own { dry_spot(farm, own_landing(draft, span, drop)) } else { junction.at }]
    }
  }
}

// A junction that's dropped near its own place only moves, unless it joins a span that passes
// there.
fn own_landing(draft: Draft, junction: Size, drop: Point) -> Point {
  span = span_near(draft.cableway, drop, 200) else return drop
  has_branches = draft.cableway.lines().any(line => line.to == draft.cableway.at(junction))
  if not has_branches or draft.cableway.way_home(span).has(junction) { return drop }
  draft.cableway.line(span).stop_beside(drop)
}

test "dropping any junction on any other matches a plain list of spans" (
  posts: List<(u8, Cell)>,
  pick: u8,
) {
  farm = ditched_farm([])
  draft = grown(farm, posts)
  moving = 1 + Int(pick) % (draft.cableway.size() - 1)
  for other in 0..draft.cableway.size() {
    if other == moving { continue }
    (here, there) = (draft.cableway.at(moving), draft.cableway.at(other))
    after = draft.dragged(farm, :junction(moving), there, 200)
    spans_out = draft.cableway.way_home(other).find(moving)
    if spans_out is some(count) and count > 1 {
      expect after == draft
      continue
    }

    // One span goes, and whatever else began or ended here now does so there.
    gone = draft.cableway.line(if spans_out is none { moving } else { other })
    model = draft.cableway.lines().filter(line => line != gone).map(line => Line {
      from: if line.from == here { there } else { line.from },
      to: if line.to == here { there } else { line.to },
    })

    lines = after.cableway.lines()
    expect lines.size == model.size and model.all(line => lines.has(line))
    expect after.cableway.at(after.selected) == there
  }
}

test "a junction that's dropped on another span hands its branches to a new junction there" {
  joined = Draft { cableway: laid([(0, 10, 50), (1, 20, 60), (1, 40, 40)]), selected: 1 }
  for held in [Target.junction(1), :span(2, spot(30, 40))] {
    after = dragged(held, 10, 50)
    expect after.cableway.at(after.selected) == spot(10, 50)
    expect joined.cableway.lines().all(line => after.cableway.lines().has(line))

    // A drag from a span takes only the part beyond it, and leaves the junction below as a tip.
    expect after.cableway.size() == if held is :junction(_) { 4 } else { 5 }
  }
}

test "a drop on a span goes to a junction that's near where the new one would be" {
  draft = Draft { cableway: laid([(0, 20, 40), (0, 20, 60), (2, 40, 60)]) }
  drop = Point { x: 1830, y: 4140 }
  expect distance(drop, spot(20, 40)) > 200
  expect draft.dragged(ditched_farm([]), :junction(2), drop, 200).cableway
    == laid([(0, 20, 40), (1, 40, 60)])
}

test "a drop on a span over a ditch puts the new junction on the bank" {
  farm = ditched_farm([])
  draft = Draft { cableway: laid([(0, 70, 40), (0, 40, 60), (2, 70, 60)]) }
  after = draft.dragged(farm, :junction(2), spot(50, 40), 200)
  joint = after.cableway.at(after.selected)
  expect farm.is_dry(joint) and distance(joint, spot(50, 40)) <= 150
  expect after.cableway.lines().count(line => line.to == joint) == 2
}

test "dropping any junction on any span matches a plain list of spans" (
  posts: List<(u8, Cell)>,
  pick: u8,
  along: u8,
) {
  farm = ditched_farm([])
  draft = grown(farm, posts)
  moving = 1 + Int(pick) % (draft.cableway.size() - 1)
  (before, own) = (draft.cableway.lines(), draft.cableway.line(moving))
  for line in before {
    // Where spans overlap, a click says which one it is.
    drop = line.stop(line.last_stop() * along / 255)
    :span(span, _) = target_at(farm, draft.cableway, drop, 200) else continue
    var clicked = copy draft
    if not clicked.click(farm, target_at(farm, draft.cableway, drop, 200)) {
      clicked.cableway.split(span, dry_spot(farm, drop))
      clicked.selected = span
    }

    only_moves =
      before.all(other => other.to != own.from) or draft.cableway.way_home(span).has(moving)
    there = if only_moves { dry_spot(farm, drop) } else { clicked.cableway.at(clicked.selected) }
    kept = if only_moves { before } else { clicked.cableway.lines().filter(other => other != own) }
    model = kept.map(other => Line {
      from: if other.from == own.from { there } else { other.from },
      to: if other.to == own.from { there } else { other.to },
    })

    after = draft.dragged(farm, :junction(moving), drop, 200)
    lines = after.cableway.lines()
    expect lines.size == model.size and model.all(other => lines.has(other))
    expect after.cableway.at(after.selected) == there
  }
}
