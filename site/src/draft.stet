// The cableway as the player edits it, and what a click on the map means.
import math { pi }
import ./cableway { Cableway, shed }
import ./farm { Farm, bank_distance, point_near }
import ./geometry { Point, distance }

// The next span is laid from the selected junction.
pub data Draft { cableway: Cableway, selected: Size = shed }

pub type Target = junction(Size) | span(Size, Point) | ground(Point)

// Whatever is within `slack` centimeters of a point. A junction comes before the spans round it.
pub fn Draft.target_at(self, farm: Farm, point: Point, slack: Int) -> Target {
  if nearest_junction(@cableway, point, slack) is some(junction) { return :junction(junction) }
  if is_on_shed(farm, point) { return :junction(shed) }

  spans = List.filled_by(@cableway.size() - 1, i => i + 1)
  span = spans
      .filter(span => @cableway.line(span).is_within(slack * 3 / 4, point))
      .min_by(span => distance(point, @cableway.line(span).stop_beside(point)))
    else return :ground(point)
  :span(span, @cableway.line(span).stop_beside(point))
}

fn nearest_junction(cableway: Cableway, point: Point, slack: Int) -> Size? {
  List
    .filled_by(cableway.size(), junction => junction)
    .filter(junction => distance(point, cableway.at(junction)) <= slack)
    .min_by(junction => distance(point, cableway.at(junction)))
}

fn is_on_shed(farm: Farm, point: Point) -> Bool {
  -860 <= point.x - farm.shed.x <= 0 and (point.y - farm.shed.y).abs() <= 530
}

// A post can't stand in a ditch, so one that's aimed there goes on the nearest bank.
pub fn dry_spot(farm: Farm, point: Point) -> Point {
  for radius in 0..=3 * bank_distance by 10 {
    for step in 0..16 {
      angle = F64(step) * pi / 8.0
      (dx, dy) = (F64(radius) * angle.cos(), F64(radius) * angle.sin())
      spot = point_near(F64(point.x) + dx, F64(point.y) + dy)
      if farm.is_dry(spot) { return spot }
    }
  }

  point
}

pub fn Draft.click(edit self, farm: Farm, target: Target) {
  match target {
    :junction(junction) => @selected = junction
    :ground(point) => @selected = @cableway.extend(@selected, dry_spot(farm, point))
    :span(span, point) => {
      @cableway.split(span, dry_spot(farm, point))
      @selected = span
    }
  }
}

pub fn Draft.remove_selected(edit self) {
  if @selected == shed { return }
  @cableway.remove(replace(edit @selected, @cableway.next(@selected)))
}

pub fn Draft.cut_selected(edit self) {
  if @selected == shed { return }
  @cableway.cut(replace(edit @selected, @cableway.next(@selected)))
}
