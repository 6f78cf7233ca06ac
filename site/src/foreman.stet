// The player's rival, who plans each farm by sketching, tightening and trying again. His plans are
// good, but they aren't the best there is.
import random { Rng }
import ./cableway { Cableway, shed }
import ./cost { cost }
import ./farm { Farm }
import ./pickups { find_pickups, is_stranded }
import ./sketch
import ./slider { Shaking, Slider }
import ./track { fault, fits, open_spans }

const fresh_starts = 20
const attempt_count = 60

// He shakes each sketch twice, first to find its shape and then to settle it.
const bold = Shaking { tries: 50, stride: 900.0, heat: 200.0 }
const fine = Shaking { tries: 60, stride: 300.0, heat: 30.0 }

// He has no plan until he finds one that a player could lay, and that strands nothing.
pub type Foreman {
  pub readonly farm: Farm,
  pub readonly plan: Cableway? = none,
  rng: Rng,
  attempts: Int = 0,
}
  claim if @plan is some(plan) {
    every plant in @farm.plants { not is_stranded(@farm, plan, plant) }
  }
  claim if @plan is some(plan) { plan.at(shed) == @farm.shed and fits(@farm, plan) }
  claim if @plan is some(plan) {
    every span in 1..plan.size() { fault(@farm, plan, span) is none }
  }

pub fn Foreman.new(farm: Farm) -> Foreman {
  claim result.farm == farm

  Foreman { farm, rng: random.new(1) }
}

pub fn Foreman.is_done(self) -> Bool { @attempts >= attempt_count }

// One attempt takes about a frame, so the page can fit them in while the player works.
pub fn Foreman.think(edit self) {
  claim @farm == old @farm

  // He never gives up a plan for a dearer one.
  claim if old @plan is some(earlier) {
    @plan is some(plan) and cost(@farm, plan) <= cost(@farm, earlier)
  }

  @attempts += 1
  var start = Cableway(@farm.shed)
  if @attempts > fresh_starts and @plan is some(plan) {
    start = copy plan
    start.cut(@rng.between(1, start.size() - 1))
  }

  widest_turn = if @attempts % 2 == 1 { 59.0 } else { 100.0 }
  attempt = polished(@farm, sketch.complete(@farm, start, widest_turn, edit @rng), @attempts)
  if @plan is some(plan) and cost(@farm, plan) <= cost(@farm, attempt) { return }
  if fits(@farm, attempt) and reaches_all(@farm, attempt) { @plan = attempt }
}

fn reaches_all(farm: Farm, cableway: Cableway) -> Bool {
  claim if result {
    every plant in farm.plants { not is_stranded(farm, cableway, plant) }
  }

  claim if result {
    every span in 1..cableway.size() { fault(farm, cableway, span) is none }
  }

  open_spans(farm, cableway).all(is_open => is_open)
    and find_pickups(farm, cableway).all(pickup => pickup is not none)
}

fn polished(farm: Farm, cableway: Cableway, seed: Int) -> Cableway {
  var slider = Slider(farm, pruned(farm, cableway), seed, is_rough: true)
  slider.shake(farm, bold)
  slider = Slider(farm, pruned(farm, slider.cableway), seed, is_rough: true)
  slider.shake(farm, fine)
  slider.cableway
}

// Takes out each junction that only adds to the cost.
fn pruned(farm: Farm, cableway: Cableway) -> Cableway {
  var kept = copy cableway
  for junction in reverse 1..cableway.size() {
    var without = copy kept
    without.remove(junction)
    if cost(farm, without) <= cost(farm, kept) and reaches_all(farm, without) { kept = without }
  }

  kept
}
