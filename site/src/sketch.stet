// Lays rough spans toward stranded plants, as a person might, for the foreman to tighten.
import random { Rng }
import ./cableway { Cableway, shed }
import ./cost { span_cost }
import ./draft { Draft }
import ./farm { Farm, point_near }
import ./geometry { Line, Point, turn_degrees }
import ./pickups { find_pickups, passes_close_enough }
import ./target { Target }
import ./track { shortest_span }

const ideas_per_span = 14

// A place where a new span could start, and the line that its bunches would go on along.
data Anchor { target: Target, at: Point, onward: Line? }

data Idea { anchor: Anchor, end: Point, price_per_plant: F64 }

// A sketch may turn by up to `widest_turn` degrees. Tightening often eases a merge that's too sharp
// into a better fork than any that was gentle from the start.
pub fn complete(farm: Farm, cableway: Cableway, widest_turn: F64, edit rng: Rng) -> Cableway {
  var draft = Draft { cableway }, stranded = List<Point>()
  for i, pickup in find_pickups(farm, cableway) {
    if pickup is none { stranded.push(farm.plants[i]) }
  }

  // Each span reaches at least one more plant, so this many are enough.
  for _ in 0..stranded.size {
    idea = best_idea(farm, draft.cableway, stranded, widest_turn, edit rng) else break
    draft.build_at(farm, idea.anchor.target)
    draft.build_at(farm, :ground(idea.end))
    line = draft.cableway.line(draft.selected)
    stranded.retain(plant => not passes_close_enough(farm, line, plant))
  }

  draft.cableway
}

fn best_idea(
  farm: Farm,
  cableway: Cableway,
  stranded: [Point],
  widest_turn: F64,
  edit rng: Rng,
) -> Idea? {
  starts = anchors(farm, cableway)
  var ideas = List<Idea>()
  for _ in 0..ideas_per_span {
    plant = try rng.choice(stranded)
    end = point_near(F64(plant.x) + 300.0 * rng.normal(), F64(plant.y) + 300.0 * rng.normal())
    if not farm.is_dry(end) or not farm.can_carry(plant, end) { continue }
    anchor = starts
        .filter(start => start.allows(end, widest_turn))
        .min_by(start => span_cost(farm, Line { from: end, to: start.at }))
      else continue
    line = Line { from: end, to: anchor.at }
    gained = stranded.count(other => passes_close_enough(farm, line, other))
    ideas.push(Idea {
      anchor,
      end,
      price_per_plant: F64(span_cost(farm, line)) / F64(gained).sqrt(),
    })
  }

  ideas.min_by(idea => idea.price_per_plant)
}

fn Anchor.allows(self, end: Point, widest_turn: F64) -> Bool {
  line = Line { from: end, to: @at }
  line.length() >= shortest_span
    and (@onward is not some(onward) or turn_degrees(line, onward) <= widest_turn)
}

// Every junction, and points along each span that leave room on both sides.
fn anchors(farm: Farm, cableway: Cableway) -> List<Anchor> {
  var found: List<Anchor> = [Anchor { target: :junction(shed), at: farm.shed, onward: none }]
  for span in 1..cableway.size() {
    line = cableway.line(span)
    found.push(Anchor { target: :junction(span), at: line.from, onward: line })
    pieces = line.length() / (shortest_span + 60)
    for piece in 1..pieces {
      at = line.stop(line.last_stop() * piece / pieces)
      if farm.is_dry(at) {
        found.push(Anchor { target: :span(span, at), at, onward: line })
      }
    }
  }

  found
}
