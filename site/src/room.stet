// Where there's room on a span for a new junction. Tightened cable has no centimeter to spare at a
// turn, a plant or a ditch, so even a junction that's on the line as nearly as can be may do harm.
import ./cableway { Cableway, shed }
import ./cost { bill }
import ./farm { Farm, point_near }
import ./geometry { Line, Point, meter, squared_distance }
import ./pickups { keeps_plants_in_reach, passes_close_enough, strands_none }
import ./track { fault, is_open, open_spans }

// How far a junction may go from where it was wanted.
const leeway = meter

// What a click on a span promises. `after` has a new junction on `span`.
pub spec fn is_harmless_split(farm: Farm, before: Cableway, after: Cableway, span: Int) -> Bool {
  // Open cable stays open, and that includes both parts of this span.
  (every part in 1..after.size() {
    if is_open(farm, before, if part > span { part - 1 } else { part }) {
      is_open(farm, after, part)
    }
  })
    // No plant becomes stranded.
    and keeps_plants_in_reach(farm, before, after)
    // No crossing is added.
    and bill(farm, after).crossings <= bill(farm, before).crossings
}

pub fn with_junction(cableway: Cableway, span: Size, at: Point) -> Cableway {
  var split = copy cableway
  split.split(span, at)
  split
}

fn can_split(farm: Farm, before: Cableway, span: Size, at: Point) -> Bool {
  require shed < span < before.size()
  claim result == is_harmless_split(farm, before, with_junction(before, span, at), span)

  after = with_junction(before, span, at)
  (was_open, is_open_now) = (open_spans(farm, before), open_spans(farm, after))
  for part in 1..after.size() {
    if was_open[if part <= span { part } else { part - 1 }] and not is_open_now[part] {
      return false
    }
  }

  bill(farm, after).crossings <= bill(farm, before).crossings and strands_none(farm, before, after)
}

// The place that's wanted if a junction there is harmless, or else one near it that is.
pub fn find_room(farm: Farm, cableway: Cableway, span: Size, wanted: Point) -> Point? {
  require shed < span < cableway.size()
  claim if is_harmless_split(farm, cableway, with_junction(cableway, span, wanted), span) {
    result == wanted
  }

  claim if result is some(place) {
    is_harmless_split(farm, cableway, with_junction(cableway, span, place), span)
      and squared_distance(place, wanted) <= 100 * 100
  }

  if can_split(farm, cableway, span, wanted) { return wanted }
  var probe = Probe(farm, cableway, span)
  for place in places_round(wanted, cableway.line(span)) {
    if squared_distance(place, wanted) > leeway * leeway { continue }
    if probe.is_promising(farm, place) and can_split(farm, cableway, span, place) { return place }
  }

  none
}

// Every centimeter close to the span, and a coarser grid farther aside. Those that bend the cable
// least come first, so that the price hardly moves.
fn places_round(wanted: Point, line: Line) -> List<Point> {
  heading = line.heading()
  var places = List<Point>()
  for aside in outward(leeway) {
    is_close = aside.abs() <= 3
    if not is_close and aside % 5 != 0 { continue }
    for along in outward(leeway) {
      if not is_close and along % 5 != 0 { continue }
      places.push(
        point_near(
          F64(wanted.x) + F64(along) * heading.cos() - F64(aside) * heading.sin(),
          F64(wanted.y) + F64(along) * heading.sin() + F64(aside) * heading.cos(),
        )
      )
    }
  }

  places
}

// 0, 1, -1, 2, -2 and so on.
fn outward(limit: Int) -> List<Int> {
  List.filled_by(2 * limit + 1, i => if i % 2 == 0 { -i / 2 } else { (i + 1) / 2 })
}

// Turns down most places by looking only at the span, which is quick however large the cableway is.
type Probe {
  // It has the new junction already, which is moved to each place in turn.
  cableway: Cableway,
  span: Size,
  crossings: Int,
  // The open spans that the new junction could give a fault.
  at_risk: List<Int>,
  // The plants that no other span reaches.
  dependents: List<Point>,
}

fn Probe.new(farm: Farm, before: Cableway, span: Size) -> Probe {
  (line, open) = (before.line(span), open_spans(farm, before))
  var at_risk: List<Int> = if open[span] { [span, span + 1] } else { [] }
  for feeder in before.feeders()[span] {
    if open[feeder] { at_risk.push(feeder + 1) }
  }

  var dependents =
    farm.plants.filter(plant => open[span] and passes_close_enough(farm, line, plant))
  for other in 1..before.size() {
    if other == span or not open[other] { continue }
    dependents.retain(plant => not passes_close_enough(farm, before.line(other), plant))
  }

  cableway = with_junction(before, span, line.from)
  Probe { cableway, span, crossings: farm.crossings(line), at_risk, dependents }
}

fn Probe.is_promising(edit self, farm: Farm, place: Point) -> Bool {
  @cableway.move(@span, place)
  parts = [@cableway.line(@span), @cableway.line(@span + 1)]
  farm.is_dry(place)
    and @at_risk.all(span => fault(farm, @cableway, span) is none)
    and parts.sum(part => farm.crossings(part)) <= @crossings
    and @dependents.all(plant => parts.any(part => passes_close_enough(farm, part, plant)))
}
