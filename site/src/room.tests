import ./draft { Draft, dry_spot }
import ./geometry { squared_distance }
import ./model { new_post_harms, posts_of }
import ./samples { Stride, farm_round, spreading_cableway }
import ./tightening { Tightening }

// Tightening leaves no centimeter to spare at a plant, a turn or a ditch.
fn tightened(farm: Farm, cableway: Cableway) -> Cableway {
  var tightening = Tightening(farm, cableway)
  while not tightening.is_done() { tightening.advance() }
  tightening.now
}

type FewSpans = List<(u8, Stride)> where it.size <= 6
type FewPlants = List<u8> where it.size <= 8

test "a click anywhere on any span does no harm, and moves from its place only to avoid some" (
  spans: FewSpans,
  plants: FewPlants,
  is_tight: Bool,
) {
  set_time_limit(2m)
  loose = spreading_cableway(spans)
  farm = farm_round(loose, plants)
  before = Draft { cableway: if is_tight { tightened(farm, loose) } else { loose } }
  posts = posts_of(before.cableway)
  for span in 1..before.cableway.size() {
    line = before.cableway.line(span)
    for stop in 0..=line.last_stop() by 7 {
      var after = copy before
      after.click(farm, :span(span, line.stop(stop)))
      usual = dry_spot(farm, line.stop(stop))
      if after == before {
        expect new_post_harms(farm, posts, span, usual)
        continue
      }

      place = after.cableway.at(after.selected)
      expect not new_post_harms(farm, posts, span, place)
      expect squared_distance(place, usual) <= 100 * 100
      expect place == usual or new_post_harms(farm, posts, span, usual)
      after.remove_selected()
      expect after.cableway == before.cableway
    }
  }
}
