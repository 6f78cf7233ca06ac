// Tightening slides the junctions to save cable. The slider proposes, and this file decides. At its
// end, it clears away the spare junctions.
import ./cableway { Cableway, shed }
import ./clearing { Clearing }
import ./cost { bill, cost, dollars }
import ./draft { Draft }
import ./farm { Farm }
import ./pickups { keeps_plants_in_reach, strands_none }
import ./slider { Shaking, Slider }
import ./track { fault, fits, is_no_worse, merges_gently }

const round_count = 120

// This many tries at taking out a junction are about as much work as a round of sliding.
const tries_at_a_time = 100

// What the Tighten button promises of the sliding.
pub spec fn is_harmless_slide(farm: Farm, before: Cableway, after: Cableway) -> Bool {
  // The same branches join, and the shed stays where it is.
  after.size() == before.size()
    and after.at(shed) == before.at(shed)
    and (every span in 1..before.size() { after.next(span) == before.next(span) })
    // No junction leaves the farm, which would lose the whole cableway at the next visit.
    and (if fits(farm, before) { fits(farm, after) })
    // The cost doesn't rise.
    and cost(farm, after) <= cost(farm, before)
    // No plant becomes stranded.
    and keeps_plants_in_reach(farm, before, after)
    // No span gets a fault if it had none.
    and (every span in 1..before.size() {
      if fault(farm, before, span) is none { fault(farm, after, span) is none }
    })
    // One that had a fault gets no other, and isn't shrunk if it's too short already.
    and (every span in 1..before.size() {
      after.line(span).length() >= min(before.line(span).length(), 400)
        and (if farm.is_dry(before.at(span)) { farm.is_dry(after.at(span)) })
        and (if merges_gently(before, span) { merges_gently(after, span) })
    })
}

fn can_slide(farm: Farm, before: Cableway, after: Cableway) -> Bool {
  claim result == is_harmless_slide(farm, before, after)

  if after.size() != before.size() or after.at(shed) != before.at(shed) { return false }
  if fits(farm, before) and not fits(farm, after) { return false }
  for span in 1..before.size() {
    invariant every done in 1..span {
      after.next(done) == before.next(done)
        and (if fault(farm, before, done) is none { fault(farm, after, done) is none })
        and is_no_worse(farm, before, after, done)
    }

    if after.next(span) != before.next(span) { return false }
    if fault(farm, before, span) is none and fault(farm, after, span) is not none { return false }
    if not is_no_worse(farm, before, after, span) { return false }
  }

  cost(farm, after) <= cost(farm, before) and strands_none(farm, before, after)
}

// What a slider may move, and the share of the rounds that go by before it starts. A slider spends
// cable to ease a sharp turn, and may spend more than the other branches save. It has half of the
// rounds to make that pay. After that, the sound branches also slide by themselves.
table Scope      | start: F64 {
  whole          | 0.0
  sound_branches | 0.5
}

// A slider is kept from round to round, until it finds something better.
data Search { scope: Scope, slider: Slider? = none }

// Shakes the slider for one round, and returns its cableway if that's cheaper and does no harm.
fn Search.improve(edit self, farm: Farm, now: Cableway, round: Int) -> Cableway? {
  claim if result is some(better) { is_harmless_slide(farm, now, better) }

  progress = (F64(round) / F64(round_count) - @scope.start) / (1.0 - @scope.start)
  if progress < 0.0 { return none }
  var slider = @slider.take() else try new_slider(@scope, farm, now, round + 1)
  slider.shake(farm, shaking_at(progress))
  if cost(farm, slider.cableway) < cost(farm, now) and can_slide(farm, now, slider.cableway) {
    // A slider holds only the plants that it began with, and this round may have reached more. So
    // the next round has a new one.
    return slider.cableway
  }

  @slider = slider
  none
}

fn new_slider(scope: Scope, farm: Farm, cableway: Cableway, seed: Int) -> Slider? {
  match scope {
    :whole => Slider(farm, cableway, seed)
    :sound_branches => Slider.of_sound_branches(farm, cableway, seed)
  }
}

// The moves start small and few, so that the cable is seen to slide. They then grow bold, and
// finally cool down and settle.
fn shaking_at(progress: F64) -> Shaking {
  warmth = min(1.0, 0.02 + progress * progress * 10.0)
  Shaking {
    tries: (warmth * 30.0).to_int_clamped(3, 30),
    stride: 60.0 + 440.0 * warmth * (1.0 - progress),
    heat: 400.0 * (1.0 - progress).powi(3),
  }
}

// It goes a round at a time, so that the player can watch, and can stop it at any point. `now` is
// what stopping would leave, so it has every junction.
pub type Tightening {
  pub readonly farm: Farm,
  pub readonly before: Cableway,
  pub readonly now: Cableway,
  whole: Search = Search { scope: :whole },
  sound: Search = Search { scope: :sound_branches },
  round: Int = 0,
  clearing: Clearing? = none,
}
  claim is_harmless_slide(@farm, @before, @now)
  claim if @clearing is some(clearing) {
    @round >= round_count
      and clearing.farm == @farm
      and clearing.slid == @now
      and clearing.budget == cost(@farm, @before)
  }

// `saving` is in dollars, and `taken_out` counts junctions.
pub data Report { saving: Int, taken_out: Int }

pub fn Tightening.new(farm: Farm, cableway: Cableway) -> Tightening {
  claim result.farm == farm and result.before == cableway and result.now == cableway

  Tightening { farm, before: cableway, now: cableway }
}

pub fn Tightening.is_done(self) -> Bool { @clearing is some(clearing) and clearing.is_done() }

pub fn Tightening.advance(edit self) {
  claim @farm == old @farm and @before == old @before

  // The player sees every round, so none may take away what an earlier one gained.
  claim is_harmless_slide(@farm, old @now, @now)

  if @round < round_count { @slide() }
  if @round >= round_count { @clear_spares() }
}

fn Tightening.slide(edit self) {
  require @round < round_count

  if @whole.improve(@farm, @now, @round) is some(better) {
    @now = better

    // The sound branches start over from there.
    @sound.slider = none
  } else if @sound.improve(@farm, @now, @round) is some(better) {
    @now = better
  }

  @round += 1
}

fn Tightening.clear_spares(edit self) {
  require @round >= round_count

  var clearing = @clearing.take() else Clearing(@farm, @now, cost(@farm, @before))
  for _ in 0..tries_at_a_time { clearing.try_next() }
  @clearing = clearing
}

// The draft that it leaves and what to tell the player, once it has run to its end.
pub fn Tightening.ending(self, selected: Size) -> (Draft, Report)? {
  claim (result is not none) == @is_done()
  claim if result is some((draft, report)) {
    report.saving == dollars(cost(@farm, @before)) - dollars(cost(@farm, draft.cableway))
      and report.taken_out == @before.size() - draft.cableway.size()
  }

  // From start to end, the cost doesn't rise, no plant is stranded, and it can be loaded again.
  claim if result is some((draft, _)) {
    cost(@farm, draft.cableway) <= cost(@farm, @before)
      and (if fits(@farm, @before) { fits(@farm, draft.cableway) })
      and keeps_plants_in_reach(@farm, @before, draft.cableway)
  }

  // The clearing adds no crossing to those that the sliding left.
  claim if result is some((draft, _)) {
    bill(@farm, draft.cableway).crossings <= bill(@farm, @now).crossings
  }

  clearing = try @clearing
  if not clearing.is_done() { return none }
  report = Report {
    saving: dollars(cost(@farm, @before)) - dollars(cost(@farm, clearing.now)),
    taken_out: @before.size() - clearing.now.size(),
  }

  (Draft { cableway: clearing.now, selected: clearing.nearest_left(selected) }, report)
}
