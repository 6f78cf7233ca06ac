// A piece of the foreman's advice. The adviser proposes a change, and this file decides.
import ./cableway { Cableway, shed }
import ./change { Change, changed }
import ./cost { cost, dollars }
import ./draft { Draft }
import ./farm { Farm }
import ./pickups { keeps_plants_in_reach, strands_none }
import ./renumbered { Renumbered }
import ./track { fits, is_open, open_spans }

// What the Advise button promises.
pub spec fn is_good_advice(farm: Farm, before: Cableway, after: Cableway, saving: Int) -> Bool {
  // The price that's shown falls by just the dollars that were named.
  saving >= 1
    and dollars(cost(farm, after)) == dollars(cost(farm, before)) - saving
    // It can be loaded again.
    and fits(farm, after)
    // No plant becomes stranded.
    and keeps_plants_in_reach(farm, before, after)
    // No span is closed, unless it lies just where a closed one lay.
    and (every span in 1..after.size() {
      is_open(farm, after, span) or was_closed(farm, before, after, span)
    })
}

spec fn was_closed(farm: Farm, before: Cableway, after: Cableway, span: Int) -> Bool {
  any earlier in 1..before.size() {
    before.line(earlier) == after.line(span) and not is_open(farm, before, earlier)
  }
}

// `saving` is in dollars.
pub type Offer {
  pub readonly farm: Farm,
  pub readonly before: Cableway,
  pub readonly change: Change,
  pub readonly after: Renumbered,
  pub readonly saving: Int,
}
  claim is_good_advice(@farm, @before, @after.cableway, @saving)

// There's an offer only if the change qualifies.
pub fn offer_of(farm: Farm, before: Cableway, change: Change) -> Offer? {
  claim if result is some(offer) {
    offer.farm == farm and offer.before == before and offer.change == change
  }

  after = changed(before, change)
  saving = dollars(cost(farm, before)) - dollars(cost(farm, after.cableway))
  if saving < 1 or not fits(farm, after.cableway) { return none }
  if not closes_none(farm, before, after) or not strands_none(farm, before, after.cableway) {
    return none
  }

  Offer { farm, before, change, after, saving }
}

// Whether each span is open, or else was closed already, and has been left alone.
fn closes_none(farm: Farm, before: Cableway, after: Renumbered) -> Bool {
  claim if result {
    every span in 1..after.cableway.size() {
      is_open(farm, after.cableway, span) or was_closed(farm, before, after.cableway, span)
    }
  }

  (was_open, is_open_now) = (open_spans(farm, before), open_spans(farm, after.cableway))
  for span in 1..after.cableway.size() {
    if is_open_now[span] { continue }
    origin = after.origins[span] else return false
    is_unaltered = before.line(origin) == after.cableway.line(span)
      and after.origins[after.cableway.next(span)] == before.next(origin)
    if was_open[origin] or not is_unaltered { return false }
  }

  true
}

// The draft once the advice has been taken, if it was worked out for this farm and cableway.
pub fn Offer.taken(self, farm: Farm, draft: Draft) -> Draft? {
  claim (result is not none) == (farm == @farm and draft.cableway == @before)
  claim if result is some(next) {
    next.cableway == @after.cableway
      and is_good_advice(farm, draft.cableway, next.cableway, @saving)
  }

  if farm != @farm or draft.cableway != @before { return none }
  Draft { cableway: @after.cableway, selected: @after.origins.find(draft.selected) else shed }
}
