// The search behind tightening. It jiggles a few junctions at a time, and keeps what saves cable.
// Nothing here is trusted: tightening.stet checks whatever it comes up with.
import random { Rng }
import ./cableway { Cableway, shed }
import ./cost { span_cost }
import ./farm { Farm, point_near }
import ./geometry { Point, turn_degrees }
import ./pickups { passes_close_enough }
import ./track { fault, is_no_worse, open_spans }

// For each degree by which a turn is too sharp, in cents. This is what eases such turns.
const sharpness_penalty = 30_00.0

// Each junction gets this many `tries` at a move of up to `stride` centimeters. A move may cost
// about `heat` cents and still be kept, which lets a cable work its way round a plant that it's
// caught on.
pub data Shaking { tries: Int, stride: F64, heat: F64 }

// A plant, and a span that's known to pass close enough to it.
data Tether { plant: Point, span: Int }

pub type Slider {
  pub readonly cableway: Cableway,
  start: Cableway,
  is_rough: Bool,
  // The junctions that it may move.
  loose: List<Int>,
  was_open: List<Bool>,
  is_sound: List<Bool>,
  feeders: List<List<Size>>,
  tethers: List<Tether>,
  rng: Rng,
}

// A rough slider may do anything to a span that has a fault. That suits the foreman, who takes out
// the ones that shrink away.
pub fn Slider.new(farm: Farm, cableway: Cableway, seed: Int, is_rough: Bool = false) -> Slider {
  size = cableway.size()
  var slider = Slider {
    cableway,
    start: cableway,
    is_rough,
    loose: List.filled_by(size - 1, i => i + 1),
    was_open: open_spans(farm, cableway),
    is_sound: List.filled_by(size, span => span == shed or fault(farm, cableway, span) is none),
    feeders: cableway.feeders(),
    tethers: [],
    rng: random.new(seed),
  }

  // Plants beside a closed span hold it too. Otherwise it would shrink away before it was mended.
  for plant in farm.plants {
    span = slider.span_for(farm, plant, must_be_open: true)
      else slider.span_for(farm, plant, must_be_open: false)
      else continue
    slider.tethers.push(Tether { plant, span })
  }

  slider
}

// One that leaves alone each branch from the shed that has a fault. There's none unless some do and
// some don't.
pub fn Slider.of_sound_branches(farm: Farm, cableway: Cableway, seed: Int) -> Slider? {
  // A branch goes by the number of its span at the shed.
  var branches = List.filled(cableway.size(), shed), faulty = Set<Int>()
  for span in 1..cableway.size() {
    next = cableway.next(span)
    branches[span] = if next == shed { span } else { branches[next] }
    if fault(farm, cableway, span) is not none { faulty.add(branches[span]) }
  }

  spans = List.filled_by(cableway.size() - 1, i => i + 1)
  loose = spans.filter(span => not faulty.has(branches[span]))
  if faulty.size == 0 or loose.is_empty() { return none }
  Slider { ..Slider(farm, cableway, seed), loose }
}

fn Slider.span_for(self, farm: Farm, plant: Point, must_be_open: Bool) -> Int? {
  for span in 1..@cableway.size() {
    if must_be_open and not @was_open[span] { continue }
    if passes_close_enough(farm, @cableway.line(span), plant) { return span }
  }

  none
}

pub fn Slider.shake(edit self, farm: Farm, shaking: Shaking) {
  for _ in 0..shaking.tries {
    for junction in copy @loose {
      allowance = -shaking.heat * (1.0 - @rng.float()).ln()
      group = @group_round(junction)
      @try_moving(farm, group, shaking.stride * (-4.0 * @rng.float()).exp(), allowance)
    }
  }
}

// A span that rests against a plant can often turn only if both of its ends move together.
fn Slider.group_round(edit self, junction: Int) -> List<Int> {
  next = @cableway.next(junction)
  if next == shed or @rng.chance(0.6) { [junction] } else { [junction, next] }
}

fn Slider.with_feeders(self, spans: [Int]) -> List<Int> {
  var all: List<Int> = spans
  for span in spans {
    for feeder in @feeders[span] {
      if not all.has(feeder) { all.push(feeder) }
    }
  }

  all
}

fn Slider.try_moving(edit self, farm: Farm, group: [Int], stride: F64, allowance: F64) {
  moved = @with_feeders(group)
  turned = @with_feeders(moved)
  limit = @strain(farm, moved, turned) + allowance
  places = group.map(junction => @cableway.at(junction))
  for i, junction in group {
    (dx, dy) = (stride * (@rng.float() * 2.0 - 1.0), stride * (@rng.float() * 2.0 - 1.0))
    @cableway.move(junction, point_near(F64(places[i].x) + dx, F64(places[i].y) + dy))
  }

  if @strain(farm, moved, turned) < limit and @spoils_none(farm, turned) and @holds(farm, moved) {
    for span in turned {
      if not @is_sound[span] { @is_sound[span] = fault(farm, @cableway, span) is none }
    }
  } else {
    for i, junction in group { @cableway.move(junction, places[i]) }
  }
}

// What the search tries to lower: the cost of the spans that move, and how sharp their turns are.
fn Slider.strain(self, farm: Farm, moved: [Int], turned: [Int]) -> F64 {
  var total = F64(moved.sum(span => span_cost(farm, @cableway.line(span))))
  for span in turned {
    next = @cableway.next(span)
    if @is_sound[span] or next == shed { continue }
    degrees = turn_degrees(@cableway.line(span), @cableway.line(next))
    total += sharpness_penalty * max(0.0, degrees - 55.0)
  }

  total
}

fn Slider.spoils_none(self, farm: Farm, spans: [Int]) -> Bool {
  spans.all(span => if @is_sound[span] {
    fault(farm, @cableway, span) is none
  } else {
    @is_rough or is_no_worse(farm, @start, @cableway, span)
  })
}

// Whether each plant that was tethered to one of these spans still has a span. Tethers change only
// if they all do.
fn Slider.holds(edit self, farm: Farm, moved: [Int]) -> Bool {
  var handovers = List<(Int, Int)>()
  for i, tether in @tethers {
    if not moved.has(tether.span) { continue }
    if passes_close_enough(farm, @cableway.line(tether.span), tether.plant) { continue }
    span = @span_for(farm, tether.plant, must_be_open: @was_open[tether.span]) else return false
    handovers.push((i, span))
  }

  for (i, span) in handovers { @tethers[i].span = span }
  true
}
