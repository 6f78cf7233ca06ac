import random
import ./cost { cost }
import ./draft { Draft }
import ./farm { dry_spot }
import ./generator { generate }
import ./geometry { squared_distance }
import ./model { new_post_harms, posts_of }
import ./samples { Stride, ditched_farm, farm_round, laid, spot, spreading_cableway }
import ./sketch
import ./tightening { after_clearing, after_sliding }

// Tightening leaves no centimeter to spare at a plant, a turn or a ditch, whether it's stopped
// before its clearing or runs to its end.
type Stage = loose | slid | cleared

fn at_stage(stage: Stage, farm: Farm, loose: Cableway) -> Cableway {
  match stage {
    :loose => loose
    :slid => after_sliding(farm, loose)
    :cleared => after_clearing(farm, loose).0.cableway
  }
}

type FewSpans = List<(u8, Stride)> where it.size <= 6
type FewPlants = List<u8> where it.size <= 8

test "a click anywhere on any span does no harm, and moves from its place only to avoid some" (
  spans: FewSpans,
  plants: FewPlants,
  stage: Stage,
) {
  set_time_limit(2m)
  loose = spreading_cableway(spans)
  farm = farm_round(loose, plants)
  before = Draft { cableway: at_stage(stage, farm, loose) }
  posts = posts_of(before.cableway)
  for span in 1..before.cableway.size() {
    line = before.cableway.line(span)
    for stop in 0..=line.last_stop() by 7 {
      var after = copy before
      has_room = after.click(farm, :span(span, line.stop(stop)))
      usual = dry_spot(farm, line.stop(stop))
      if not has_room {
        expect after == before and new_post_harms(farm, posts, span, usual)
        continue
      }

      place = after.cableway.at(after.selected)
      expect not new_post_harms(farm, posts, span, place)
      expect squared_distance(place, usual) <= 100 * 100
      expect place == usual or new_post_harms(farm, posts, span, usual)
      after.remove_selected()
      expect after.cableway == before.cableway
    }
  }
}

test "on a whole farm that's been tightened, there's room wherever no end or ditch is near" {
  set_time_limit(2m)
  stage = each(Stage.slid, Stage.cleared)
  var moved = 0
  for number in 1..=8 {
    farm = generate(number)
    var rng = random.new(number)
    cableway = at_stage(stage, farm, sketch.complete(farm, Cableway(farm.shed), 59.0, edit rng))
    for span in 1..cableway.size() {
      line = cableway.line(span)
      for stop in 0..=line.last_stop() by 3 {
        wanted = line.stop(stop)
        if [line.from, line.to].any(end => squared_distance(end, wanted) < 500 * 500) { continue }
        if farm.ditches.any(ditch => ditch.is_within(300, wanted)) { continue }
        place = find_room(farm, cableway, span, wanted) else panic("there's no room")
        expect cost(farm, with_junction(cableway, span, place)) <= cost(farm, cableway) + 10
        if place != wanted { moved += 1 }
      }
    }
  }

  expect moved >= 10
}

test "near a span's end, the junction moves along it by up to a meter" {
  (farm, cableway) = (ditched_farm([]), laid([(0, 20, 40)]))
  expect find_room(farm, cableway, 1, spot(3, 40)) == spot(4, 40)
  expect find_room(farm, cableway, 1, Point { x: 2_99, y: 40_00 }) is none
  expect find_room(farm, cableway, 1, Point { x: 16_50, y: 40_00 }) == spot(16, 40)
}

test "a closed span takes a junction even near its end" {
  cableway = laid([(0, 20, 40), (1, 20, 60)])
  expect find_room(ditched_farm([]), cableway, 2, spot(20, 42)) == spot(20, 42)
}
