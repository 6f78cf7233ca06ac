// The cableway as the player edits it, and the edits that a click or a key makes.
import ./cableway { Cableway, shed }
import ./farm { Farm, dry_spot, shifted }
import ./geometry { Point, meter, squared_distance }
import ./room { find_room, is_harmless_split, with_junction }
import ./target { Target }

const nudge_step = meter / 2

// The next span is laid from the selected junction.
pub data Draft { cableway: Cableway, selected: Size = shed }

// Returns false if it's on a span that has no room for a junction there.
pub fn Draft.click(edit self, farm: Farm, target: Target) -> ignorable Bool {
  claim if not result { target is :span(_, _) and self == old self }
  claim if result and target is :span(span, point) {
    is_harmless_split(farm, old @cableway, @cableway, span)
      and squared_distance(@cableway.at(@selected), dry_spot(farm, point)) <= 100 * 100
  }

  // It's refused, or moved, only to avoid harm.
  claim if target is :span(span, point) {
    usual = with_junction(old @cableway, span, dry_spot(farm, point))
    if is_harmless_split(farm, old @cableway, usual, span) { result and @cableway == usual }
  }

  if target is :span(span, point) {
    @split(span, @room_at(farm, span, point) else return false)
  } else {
    @build_at(farm, target)
  }

  true
}

// Where a click on a span puts its junction, unless there's no room.
pub fn Draft.room_at(self, farm: Farm, span: Size, point: Point) -> Point? {
  find_room(farm, @cableway, span, dry_spot(farm, point))
}

// Selects the junction at a target, and first puts one there if need be. It differs from a click
// only on a span, where it looks for no room, and so may do harm.
pub fn Draft.build_at(edit self, farm: Farm, target: Target) {
  match target {
    :junction(junction) => @selected = junction
    :ground(point) => @selected = @cableway.extend(@selected, dry_spot(farm, point))
    :span(span, point) => @split(span, dry_spot(farm, point))
  }
}

fn Draft.split(edit self, span: Size, at: Point) {
  @cableway.split(span, at)
  @selected = span
}

pub fn Draft.move_selected(edit self, farm: Farm, to: Point) {
  if @selected != shed { @cableway.move(@selected, dry_spot(farm, to)) }
}

// One step into a ditch would be put back on the same bank, so this aims farther until the post
// gets somewhere. Only at the farm's edge does it never.
pub fn Draft.nudge_selected(edit self, farm: Farm, way: (Int, Int)) {
  from = copy @cableway.at(@selected)
  for steps in 1..=6 {
    to = dry_spot(farm, shifted(from, way, steps * nudge_step))
    if (to.x - from.x) * way.0 + (to.y - from.y) * way.1 >= nudge_step / 2 {
      return @move_selected(farm, to)
    }
  }

  @move_selected(farm, shifted(from, way, nudge_step))
}

pub fn Draft.remove_selected(edit self) {
  if @selected == shed { return }
  @cableway.remove(replace(edit @selected, @cableway.next(@selected)))
}

pub fn Draft.cut_selected(edit self) {
  if @selected == shed { return }
  @cableway.cut(replace(edit @selected, @cableway.next(@selected)))
}
