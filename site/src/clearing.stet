// The end of a tightening, which takes out the spare junctions that can go without harm.
import ./cableway { Cableway, shed }
import ./cost { bill, cost }
import ./farm { Farm }
import ./pickups { keeps_plants_in_reach, strands_none }
import ./spares { is_spare, spare_junctions }
import ./track { fault, fits, merges_gently }

fn without(cableway: Cableway, junction: Size) -> Cableway {
  var rest = copy cableway
  rest.remove(junction)
  rest
}

// Even a slight turn can be what reaches a plant, misses a ditch or eases the next turn.
spec fn is_harmless_removal(farm: Farm, before: Cableway, junction: Size, budget: Int) -> Bool {
  after = without(before, junction)

  // Lengths are rounded down, so one span may cost ten cents more than the two that it replaces.
  // That's let pass if the sliding has paid for it.
  cost(farm, after) <= budget
    // No crossing is added, even if the sliding has paid for one.
    and bill(farm, after).crossings <= bill(farm, before).crossings
    // No plant becomes stranded.
    and keeps_plants_in_reach(farm, before, after)
    // No span gets a fault if it had none, and one that had another doesn't become too sharp.
    and (every span in 1..after.size() {
      origin = if span >= junction { span + 1 } else { span }
      (if fault(farm, before, origin) is none { fault(farm, after, span) is none })
        and (if merges_gently(before, origin) { merges_gently(after, span) })
    })
}

fn can_remove(farm: Farm, before: Cableway, junction: Size, budget: Int) -> Bool {
  require shed < junction < before.size()
  claim result == is_harmless_removal(farm, before, junction, budget)

  after = without(before, junction)
  charges = bill(farm, after)
  if charges.total() > budget or charges.crossings > bill(farm, before).crossings { return false }
  for span in 1..after.size() {
    origin = if span < junction { span } else { span + 1 }
    if fault(farm, after, span) is not none and fault(farm, before, origin) is none { return false }
    if not merges_gently(after, span) and merges_gently(before, origin) { return false }
  }

  strands_none(farm, before, after)
}

// `budget` is what the cableway cost before it slid.
pub type Clearing {
  pub readonly farm: Farm,
  pub readonly slid: Cableway,
  pub readonly budget: Int,
  pub readonly now: Cableway,
  // The number that each junction had in `slid`.
  origins: List<Size>,
  spares: List<Size>,
  // How many of `spares` have been tried, and have to stay.
  tried: Size = 0,
}
  claim cost(@farm, @now) <= @budget
  claim bill(@farm, @now).crossings <= bill(@farm, @slid).crossings
  claim if fits(@farm, @slid) { fits(@farm, @now) }
  claim keeps_plants_in_reach(@farm, @slid, @now)
  claim every junction in @spares { is_spare(@farm, @now, junction) }
  claim every junction in 0..@now.size() {
    if is_spare(@farm, @now, junction) { @spares.has(junction) }
  }
  claim @tried <= @spares.size
  claim every i in 0..@tried { not is_harmless_removal(@farm, @now, @spares[i], @budget) }

pub fn Clearing.new(farm: Farm, slid: Cableway, budget: Int) -> Clearing {
  require cost(farm, slid) <= budget
  claim result.farm == farm and result.slid == slid and result.budget == budget
  claim result.now == slid

  origins: List<Size> = List.filled_by(slid.size(), junction => junction)
  Clearing { farm, slid, budget, now: slid, origins, spares: spare_junctions(farm, slid) }
}

pub fn Clearing.is_done(self) -> Bool {
  // No spare junction is left without cause.
  claim if result {
    every junction in 1..@now.size() {
      not (is_spare(@farm, @now, junction) and is_harmless_removal(@farm, @now, junction, @budget))
    }
  }

  @tried == @spares.size
}

pub fn Clearing.try_next(edit self) {
  claim @farm == old @farm and @slid == old @slid and @budget == old @budget

  // All that it ever does is take out one spare junction, as Remove does.
  spec before = old @now
  claim @now == before or any junction in 1..before.size() {
    is_spare(@farm, before, junction)
      and is_harmless_removal(@farm, before, junction, @budget)
      and @now == without(before, junction)
  }

  junction = copy @spares.get(@tried) else return
  if not can_remove(@farm, @now, junction, @budget) {
    @tried += 1
    return
  }

  @now = without(@now, junction)
  _ = @origins.remove(junction)
  @spares = spare_junctions(@farm, @now)
  @tried = 0
}

// Where a junction of `slid` is now, or else the nearest one that's left on its way to the shed.
pub fn Clearing.nearest_left(self, junction: Size) -> Size {
  for origin in @slid.way_home(junction) {
    if @origins.find(origin) is some(number) { return number }
  }

  panic("the shed is never taken out")
}
