import ./farm { point_near }
import ./generator { FarmNumber, generate }
import ./geometry { Point, squared_distance }
import ./model { all_changes, posts_of, saving_by }
import ./samples { Place, Stride, ditched_farm, farm_round, laid, spot, spreading_cableway }

fn advice(farm: Farm, cableway: Cableway) -> Offer? {
  var adviser = Adviser(farm, cableway)
  while not adviser.is_done() { adviser.think() }
  adviser.best
}

fn every_fourth_stop(line: Line) -> List<Point> {
  List.filled_by(line.last_stop() / 4 + 1, i => line.stop(4 * i))
}

table order_in_a_tie(change: Change) -> Int {
  :cut(_)    => 1
  :remove(_) => 2
  :rejoin(_) => 3
}

fn matches_model(farm: Farm, cableway: Cableway) -> Bool {
  posts = posts_of(cableway)
  qualified = all_changes(posts, every_fourth_stop)
    .filter_map(change => (-(try saving_by(farm, posts, change)), order_in_a_tie(change)))
  advice(farm, cableway).map(offer => (-offer.saving, order_in_a_tie(offer.change)))
    == qualified.sorted().first()
}

test "step by step, his advice saves as much as the best of every change, by the plain model" (
  spans: List<(u8, Stride)>,
  picks: List<u8>,
) {
  var cableway = spreading_cableway(spans[..min(spans.size, 7)])
  farm = farm_round(cableway, picks[..min(picks.size, 12)])

  // The later steps save little, so they try his sums and his ties hardest.
  loop {
    expect matches_model(farm, cableway)
    offer = advice(farm, cableway) else break
    cableway = offer.after.cableway
  }
}

test "so it does on real farms, whose ditches bend" (
  number: FarmNumber,
  spans: List<(u8, Stride)>,
) {
  farm = generate(number)
  var cableway = Cableway(farm.shed)
  for junction in spreading_cableway(spans[..min(spans.size, 4)]).junctions[1..] {
    _ = cableway.extend(junction.next, point_near(F64(junction.at.x + 4000), F64(junction.at.y)))
  }

  expect matches_model(farm, cableway)
}

test "the new junctions that he tries are at most 2 m apart, from one end of a span to the other" (
  end: Place,
) {
  cableway = laid([(0, end.x, end.y), (0, 10, 10)])
  posts = [cableway.at(1)] + rejoins(cableway, 2, 1).filter_map(rejoin => rejoin.new_post)
  for i, post in posts {
    expect squared_distance(post, posts.get(i + 1) else cableway.at(shed)) <= 200 * 200
  }
}

test "a tie goes to a cut, and then to a removal" {
  // Removing the tip is the same as cutting it, and so is rejoining past the bend and removing it.
  bend = laid([(0, 20, 48), (1, 40, 40)])
  expect advice(ditched_farm([(20, 50)]), bend)?.change == :cut(2)
  expect advice(ditched_farm([(45, 40)]), bend)?.change == :remove(1)
}

test "he has no advice for a bare farm, or if no change saves a dollar" {
  farm = ditched_farm([(45, 40)])
  expect advice(farm, laid([])) is none and advice(farm, laid([(0, 20, 40), (1, 40, 40)])) is none
}

test "he advises on a cableway that has a closed span, and may leave that as it is" {
  farm = ditched_farm([(45, 40), (45, 70)])
  offer = advice(farm, laid([(0, 40, 40), (0, 40, 70), (1, 40, 35)])) else panic("there's some")
  expect offer.change is :rejoin(_)
    and offer.after.cableway.lines().has(Line { from: spot(40, 35), to: spot(40, 40) })
}

test "the order in which the cable was laid doesn't settle a tie" {
  north = (0, 40, 20)
  south = (0, 40, 60)
  farms: List<Farm> = [ditched_farm([]), ditched_farm([(45, 20), (45, 60)])]
  for farm in farms {
    left = [laid([north, south]), laid([south, north])].map(cableway => {
      offer = advice(farm, cableway) else panic("there's some")
      offer.after.cableway.lines().map(line => ends(line)).sorted()
    })

    expect left[0] == left[1]
  }
}
