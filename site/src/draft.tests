import ./drag { dragged }
import ./generator { FarmNumber, generate }
import ./geometry { distance }
import ./samples { Cell, Place, ditched_farm, laid, spot }
import ./target { target_at }
import ./track { fits }

test "on a real farm, nudges take a post to the edge in any direction, by short, dry steps" (
  number: FarmNumber,
  start: Place,
) {
  farm = generate(number)
  for way in [(1, 0), (-1, 0), (0, 1), (0, -1)] {
    var draft = Draft { cableway: Cableway(farm.shed) }
    draft.click(farm, :ground(spot(start.x + 20, start.y + 15)))
    loop {
      from = copy draft.cableway.at(1)
      if distance(from, shifted(from, way, 300)) < 300 { break }
      draft.nudge_selected(farm, way)
      to = draft.cableway.at(1)
      expect (to.x - from.x) * way.0 + (to.y - from.y) * way.1 >= 25
      expect distance(from, to) <= 400 and farm.is_dry(to)
    }
  }
}

test "after a removal, the junction that's selected is the next toward the shed" {
  var draft = Draft { cableway: laid([(0, 20, 40), (0, 20, 60), (1, 40, 40)]), selected: 3 }
  draft.remove_selected()
  expect draft.cableway.at(draft.selected) == spot(20, 40)
  draft.cut_selected()
  draft.remove_selected()
  expect draft == Draft { cableway: laid([(0, 20, 60)]) }
}

type Gesture = click(Cell) | drag(Cell, Cell) | move(Cell) | remove | cut

test "whatever the player does, the posts stay dry and on the farm, and one is selected" (
  gestures: List<Gesture>,
) {
  farm = ditched_farm([])
  var draft = Draft { cableway: laid([(0, 20, 40), (1, 60, 40), (1, 40, 20)]) }
  for gesture in gestures {
    match gesture {
      :click(cell) => draft.click(farm, target_at(farm, draft.cableway, cell.point(), 200))
      :drag(from, to) => draft =
        dragged(farm, draft, target_at(farm, draft.cableway, from.point(), 200), to.point(), 200)
      :move(cell) => draft.move_selected(farm, cell.point())
      :remove => draft.remove_selected()
      :cut => draft.cut_selected()
    }

    expect fits(farm, draft.cableway) and draft.selected < draft.cableway.size()
    expect draft.cableway.junctions.all(junction => farm.is_dry(junction.at))
  }
}

test "wherever a click is aimed at a ditch, it never puts a post on top of another" (
  offsets: List<(i8, i8)>,
  slack: u8,
) {
  farm = ditched_farm([])
  var draft = Draft { cableway: laid([(0, 60, 40)]) }
  for (x, y) in offsets + offsets {
    posts = draft.cableway.junctions.map(junction => junction.at)
    draft.click(
      farm,
      target_at(farm, draft.cableway, Point { x: 5000 + Int(x), y: 4000 + Int(y) }, slack),
    )
    if draft.cableway.size() > posts.size {
      expect posts.all(post => distance(post, draft.cableway.at(draft.selected)) > slack)
    }
  }
}
