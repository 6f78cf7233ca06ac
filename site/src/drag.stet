// What a drag on the map does. From the shed or the ground it lays a span, and from anywhere else
// it lifts a junction and drops it.
import ./cableway { Cableway, shed }
import ./draft { Draft }
import ./farm { Farm, dry_spot }
import ./geometry { Point }
import ./renumbered { Renumbered }
import ./target { Target, junctions_near, target_at }

data Drag { farm: read Farm, before: read Draft, end: Point, slack: Int }

// The draft that a drag from `held` to `end` would leave.
pub fn dragged(farm: Farm, before: Draft, held: Target, end: Point, slack: Int) -> Draft {
  drag = Drag { farm, before, end, slack }
  match held {
    :ground(_) => drag.lay_from(before.selected)
    :junction(junction) if junction == shed => drag.lay_from(shed)
    :junction(junction) => drag.drop(Renumbered(before.cableway), junction)
    :span(span, point) => {
      // Unlike a click, this needs no room, since the new junction is about to move.
      var start = Renumbered(before.cableway)
      start.split(span, dry_spot(farm, point))
      drag.drop(start, span)
    }
  }
}

// It lays nothing if there's a junction at its end already.
fn Drag.lay_from(self, junction: Size) -> Draft {
  var draft = Draft { cableway: @before.cableway, selected: junction }
  if junctions_near(@farm, draft.cableway, @end, @slack).is_empty() {
    draft.click(@farm, :ground(@end))
  }

  draft
}

// `lifted` is a junction of `start`. It joins what it's dropped on, or else it only moves. If
// that's a junction that it can't join, it goes back.
fn Drag.drop(self, start: Renumbered, lifted: Size) -> Draft {
  match target_at(@farm, start.cableway, @end, @slack, lifted: lifted) {
    :ground(point) => {
      var draft = Draft { cableway: start.cableway, selected: lifted }
      draft.move_selected(@farm, point)
      draft
    }
    :junction(other) => joined(start.cableway, lifted, other) else @before
    :span(span, beside) => {
      var ready = Renumbered(start.cableway)
      ready.split(span, @joint_on(start.origin_of(span), beside))
      joined(ready.cableway, ready.number_of(lifted), span) else @before
    }
  }
}

// Where a click would have put a junction before the drag. A drop isn't refused for want of room.
fn Drag.joint_on(self, span: Size, beside: Point) -> Point {
  @before.room_at(@farm, span, beside) else dry_spot(@farm, beside)
}

// Farther out on its own branch, a junction can only merge with the next one.
fn joined(take cableway: Cableway, lifted: Size, other: Size) -> Draft? {
  joint = copy cableway.at(other)
  if cableway.can_join(lifted, other) {
    cableway.join(lifted, other)
  } else if cableway.next(other) == lifted {
    cableway.close_up(other)
  } else {
    return none
  }

  selected = merge_all_at(edit cableway, joint)
  Draft { cableway, selected }
}

// The keys, or an old save, may have left several junctions in one place. This returns the one that
// it keeps, which has the lowest number, so that joining the others to it never renumbers it.
fn merge_all_at(edit cableway: Cableway, place: Point) -> Size {
  kept = cableway.junctions_where(at => at == place)[0]
  while cableway.junctions_where(at => at == place) is [_, other, ..] { cableway.join(other, kept) }
  kept
}
