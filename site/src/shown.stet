// The cableway that the page shows, and its figures. During a drag or a tightening that's the work
// so far, which isn't yet the game's draft.
import ./activity
import ./cableway { Cableway, shed }
import ./cost
import ./draft { Draft }
import ./game
import ./pickups { find_pickups }
import ./track { fault, open_spans }

live draft = match activity.current {
  :holding(hold) => hold.dragged else game.draft
  :tightening(work) => Draft { ..game.draft, cableway: work.now }
  :idle | :harvesting(_) => game.draft
}

pub live cableway = @draft.cableway
pub live selected = @draft.selected
pub live open = open_spans(game.farm, @cableway)
pub live pickups = find_pickups(game.farm, @cableway)
pub live reached = @pickups.count(pickup => pickup is not none)
pub live bill = cost.bill(game.farm, @cableway)

pub live faults = List.filled_by(@cableway.size(), span => {
  if span == shed { none } else { fault(game.farm, @cableway, span) }
})

pub live before_tightening: Cableway? = if activity.current is :tightening(work) {
  work.before
} else {
  none
}
