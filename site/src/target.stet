// What a point on the map stands for, when it's pressed or when a junction is dropped there. The
// point may miss by `slack` centimeters.
import ./cableway { Cableway, shed }
import ./farm { Farm, dry_spot }
import ./geometry { Point, distance }

pub type Target = junction(Size) | span(Size, Point) | ground(Point)

// A junction comes before the spans round it. If a junction has been `lifted` by a drag, it isn't a
// target, and nor is a span that it can't join.
pub fn target_at(
  farm: Farm,
  cableway: Cableway,
  point: Point,
  slack: Int,
  lifted: Size? = none,
) -> Target {
  if junction_at(farm, cableway, point, slack, lifted) is some(found) { return :junction(found) }

  span = span_near(cableway, point, slack) else return :ground(point)
  if lifted is some(junction) and not can_join_span(cableway, junction, span) {
    return :ground(point)
  }

  beside = cableway.line(span).stop_beside(point)
  if junction_at(farm, cableway, beside, slack, lifted) is some(found) { return :junction(found) }
  :span(span, beside)
}

// Where no junction is near, the whole building counts as the shed's.
fn junction_at(farm: Farm, cableway: Cableway, point: Point, slack: Int, lifted: Size?) -> Size? {
  near = junctions_near(farm, cableway, point, slack)
  if near.is_empty() and farm.is_on_shed(point) { return shed }
  near.first_where(junction => junction != lifted)
}

// Those that are near a point, or near where a post that's aimed there would go. The nearest come
// first.
pub fn junctions_near(farm: Farm, cableway: Cableway, point: Point, slack: Int) -> List<Size> {
  places = [point, dry_spot(farm, point)]
  cableway
    .junctions_where(at => places.any(place => distance(place, at) <= slack))
    .sorted_by(junction => distance(point, cableway.at(junction)))
}

pub fn span_near(cableway: Cableway, point: Point, slack: Int) -> Size? {
  spans: List<Size> = List.filled_by(cableway.size() - 1, i => i + 1)
  spans
    .filter(span => cableway.line(span).is_within(slack * 3 / 4, point))
    .min_by(span => distance(point, cableway.line(span).stop_beside(point)))
}

// A tip has no spans to hand over, so it would only be lost.
fn can_join_span(cableway: Cableway, junction: Size, span: Size) -> Bool {
  cableway.junctions.any(other => other.next == junction) and cableway.can_join(junction, span)
}
