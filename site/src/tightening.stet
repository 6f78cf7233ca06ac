// Tightening slides the junctions to save cable. The slider proposes, and this file decides.
import ./cableway { Cableway, shed }
import ./cost { cost }
import ./farm { Farm }
import ./pickups { find_pickups, is_stranded }
import ./slider { Slider }
import ./track { fault, fits, is_no_worse, merges_gently }

const round_count = 120

// What the Tighten button promises.
pub spec fn does_no_harm(farm: Farm, before: Cableway, after: Cableway) -> Bool {
  // The same branches join, and the shed stays where it is.
  after.size() == before.size()
    and after.at(shed) == before.at(shed)
    and (every span in 1..before.size() { after.next(span) == before.next(span) })
    // No junction leaves the farm, which would lose the whole cableway at the next visit.
    and (if fits(farm, before) { fits(farm, after) })
    // The cost doesn't rise.
    and cost(farm, after) <= cost(farm, before)
    // No plant becomes stranded.
    and (every plant in farm.plants {
      if is_stranded(farm, after, plant) { is_stranded(farm, before, plant) }
    })
    // No span gets a fault if it had none.
    and (every span in 1..before.size() {
      if fault(farm, before, span) is none { fault(farm, after, span) is none }
    })
    // One that had a fault gets no other, and isn't shrunk if it's too short already.
    and (every span in 1..before.size() {
      after.line(span).length() >= min(before.line(span).length(), 400)
        and (if farm.is_dry(before.at(span)) { farm.is_dry(after.at(span)) })
        and (if merges_gently(before, span) { merges_gently(after, span) })
    })
}

fn is_harmless(farm: Farm, before: Cableway, after: Cableway) -> Bool {
  claim result == does_no_harm(farm, before, after)

  if after.size() != before.size() or after.at(shed) != before.at(shed) { return false }
  if fits(farm, before) and not fits(farm, after) { return false }
  for span in 1..before.size() {
    invariant every done in 1..span {
      after.next(done) == before.next(done)
        and (if fault(farm, before, done) is none { fault(farm, after, done) is none })
        and is_no_worse(farm, before, after, done)
    }

    if after.next(span) != before.next(span) { return false }
    if fault(farm, before, span) is none and fault(farm, after, span) is not none { return false }
    if not is_no_worse(farm, before, after, span) { return false }
  }

  (had, has) = (find_pickups(farm, before), find_pickups(farm, after))
  for i in 0..farm.plants.size {
    if had[i] is not none and has[i] is none { return false }
  }

  cost(farm, after) <= cost(farm, before)
}

// It goes a round at a time, so that the player can watch, and can stop it at any point.
pub type Tightening {
  pub readonly farm: Farm,
  pub readonly before: Cableway,
  pub readonly now: Cableway,
  slider: Slider,
  round: Int = 0,
}
  claim does_no_harm(@farm, @before, @now)

pub fn Tightening.new(farm: Farm, cableway: Cableway) -> Tightening {
  claim result.farm == farm and result.before == cableway and result.now == cableway

  Tightening { farm, before: cableway, now: cableway, slider: Slider(farm, cableway, 1) }
}

pub fn Tightening.is_done(self) -> Bool { @round >= round_count }

pub fn Tightening.advance(edit self) {
  claim @farm == old @farm and @before == old @before

  // The player sees every round, so none may take away what an earlier one gained.
  claim does_no_harm(@farm, old @now, @now)

  shake(edit @slider, @farm, F64(@round) / F64(round_count))
  @round += 1
  proposed = @slider.cableway
  if cost(@farm, proposed) < cost(@farm, @now) and is_harmless(@farm, @now, proposed) {
    @now = proposed

    // A slider holds only the plants that it began with, and this round may have reached more.
    @slider = Slider(@farm, @now, @round + 1)
  }
}

// The moves start small and few, so that the cable is seen to slide. They then grow bold, and
// finally cool down and settle.
fn shake(edit slider: Slider, farm: Farm, progress: F64) {
  warmth = min(1.0, 0.02 + progress * progress * 10.0)
  tries = (warmth * 30.0).to_int_clamped(3, 30)
  slider.shake(
    farm,
    tries,
    60.0 + 440.0 * warmth * (1.0 - progress),
    400.0 * (1.0 - progress).powi(3),
  )
}
