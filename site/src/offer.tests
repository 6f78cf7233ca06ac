import ./change { Rejoin }
import ./model { all_changes, posts_of, saving_by }
import ./samples {
  Stride, chain_in_centimeters, ditched_farm, farm_round, laid, spot, spreading_cableway,
}

fn saving(plants: [(Int, Int)], cableway: Cableway, change: Change) -> Int? {
  offer_of(ditched_farm(plants), cableway, change)?.saving
}

test "a cut qualifies unless it strands a plant, and one that's stranded already doesn't count" {
  cableway = laid([(0, 20, 40), (1, 40, 40)])
  expect saving([(20, 45), (80, 80)], cableway, :cut(2)) == 200
  expect saving([(40, 45)], cableway, :cut(2)) is none
}

test "it's the price that's shown that has to fall" {
  // Each bend costs 10 cents. The first takes the price from $400.40 to $400.50.
  for (end, saved) in [(4004, some(1)), (4000, none)] {
    cableway = chain_in_centimeters(ditched_farm([]), [(10_00, 40_50), (end, 40_00)])
    expect cost(ditched_farm([]), cableway) == 10 * end + 10
    expect saving([], cableway, :remove(1)) == saved
  }
}

test "a change may not close a span, even one that it leaves alone and that has no plants" {
  bend = [(0, 15, 40), (1, 27, 55)]
  expect saving([], laid(bend), :remove(1)) == 33
  expect saving([], laid(bend + [(2, 24, 70)]), :remove(1)) is none
}

test "a closed span may stay closed, unless it's altered" {
  cableway = laid([(0, 15, 45), (1, 30, 40), (2, 20, 20), (3, 20, 10)])
  expect saving([], cableway, :remove(1)) == 16
  expect saving([], cableway, :remove(3)) is none
}

test "both parts of a span that takes a new junction have to be open" {
  cableway = laid([(0, 30, 40), (0, 45, 45)])
  rejoin = Rejoin { span: 2, target: 1, new_post: spot(26, 40) }
  expect saving([], cableway, :rejoin(rejoin)) == 753 - 496
  expect saving([], cableway, :rejoin(Rejoin { ..rejoin, new_post: spot(27, 40) })) is none
}

test "a change qualifies just when the plain model says so, and saves as much" (
  spans: List<(u8, Stride)>,
  picks: List<u8>,
) {
  cableway = spreading_cableway(spans[..min(spans.size, 7)])
  (farm, posts) = (farm_round(cableway, picks[..min(picks.size, 5)]), posts_of(cableway))
  for change in all_changes(posts, line => [line.stop(line.last_stop() / 2)]) {
    expect offer_of(farm, cableway, change)?.saving == saving_by(farm, posts, change)
  }
}

test "the selected junction stays selected if it's still there, or else the shed is" {
  (farm, cableway) = (ditched_farm([]), laid([(0, 10, 20), (1, 40, 30), (0, 30, 40)]))
  rejoin = Rejoin { span: 2, target: 3, new_post: spot(25, 40), with_removal: true }
  offer = offer_of(farm, cableway, :rejoin(rejoin)) else panic("it qualifies")
  for selected, place in [spot(0, 40), spot(0, 40), spot(40, 30), spot(30, 40)] {
    next = offer.taken(farm, Draft { cableway, selected }) else panic("it's for this cableway")
    expect next.cableway.at(next.selected) == place
  }
}

test "a junction that's cut doesn't pass the selection to another in the same place" {
  (farm, cableway) = (ditched_farm([]), laid([(0, 20, 40), (0, 20, 40)]))
  offer = offer_of(farm, cableway, :cut(1)) else panic("it qualifies")
  expect offer.taken(farm, Draft { cableway, selected: 1 })?.selected == shed
  expect offer.taken(farm, Draft { cableway, selected: 2 })?.selected == 1
}

test "advice can't be taken on another cableway or another farm" {
  (farm, cableway) = (ditched_farm([]), laid([(0, 20, 40)]))
  offer = offer_of(farm, cableway, :cut(1)) else panic("it qualifies")
  expect offer.taken(farm, Draft { cableway: laid([(0, 20, 41)]) }) is none
  expect offer.taken(ditched_farm([(20, 45)]), Draft { cableway }) is none
}
