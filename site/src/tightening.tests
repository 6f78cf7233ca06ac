import ./generator { generate }
import ./geometry { distance }
import ./samples { Place, ditched_farm, laid, scattered_cableway, scattered_farm, spot }

fn tightened(farm: Farm, cableway: Cableway) -> Cableway {
  var tightening = Tightening(farm, cableway)
  while not tightening.is_done() { tightening.advance() }
  tightening.now
}

test "a crooked line straightens, and stops a carry short of its plant" {
  farm = ditched_farm([(45, 40)])
  expect 350_00 <= cost(farm, tightened(farm, laid([(0, 20, 48), (1, 44, 40)]))) <= 351_00
}

test "a fork slides to the Steiner point, where its three spans are 120 degrees apart" {
  farm = ditched_farm([(45, 10), (45, 70)])
  cableway = tightened(farm, laid([(0, 10, 40), (1, 45, 10), (1, 45, 70)]))

  // The shortest tree is 45 + 30√3 = 96.96 m, less two carries. Its fork is 45 - 30/√3 m along.
  expect 769_00 <= cost(farm, cableway) <= 772_00
  expect distance(cableway.at(1), spot(28, 40)) < 200
}

test "a cable pulls back over a ditch that it needn't cross" {
  farm = ditched_farm([(46, 40)])
  expect cost(farm, tightened(farm, laid([(0, 53, 40)]))) <= 361_00
}

test "a sharp turn is eased, which brings its plants into reach" {
  farm = ditched_farm([(30, 40), (30, 80)])
  before = laid([(0, 30, 40), (1, 30, 78)])
  expect find_pickups(farm, before)[1] is none
  expect find_pickups(farm, tightened(farm, before)).all(pickup => pickup is not none)
}

// A line of spans out from the shed.
fn chain(farm: Farm, places: [(Int, Int)]) -> Cableway {
  var cableway = Cableway(farm.shed)
  for (x, y) in places { _ = cableway.extend(cableway.size() - 1, spot(x, y)) }
  cableway
}

test "a span that's too sharp isn't shrunk until its junctions are on top of each other" {
  farm = generate(1)
  expect tightened(farm, chain(farm, [(65, 55), (59, 50)])).line(2).length() >= 400
}

test "nor is its post slid into a ditch" {
  farm = generate(2)
  expect farm.is_dry(tightened(farm, chain(farm, [(87, 34), (60, 6)])).at(2))
}

test "the check refuses each kind of harm" {
  farm = ditched_farm([(40, 40)])
  before = laid([(0, 20, 40), (1, 35, 40), (1, 30, 45)])
  expect is_harmless(farm, before, laid([(0, 20, 40), (1, 31, 40), (1, 30, 45)]))
  expect not is_harmless(farm, before, laid([(0, 20, 40), (1, 36, 40), (1, 30, 45)]))
  expect not is_harmless(farm, before, laid([(0, 20, 40), (1, 29, 40), (1, 30, 45)]))
  expect not is_harmless(farm, before, laid([(0, 20, 40), (1, 31, 40), (2, 36, 41)]))
  expect not is_harmless(farm, before, laid([(0, 20, 40), (1, 31, 40), (1, 20, 45)]))
  expect not is_harmless(farm, before, laid([(0, 20, 40), (1, 31, 40)]))
  expect not is_harmless(ditched_farm([]), laid([(0, 20, 40)]), laid([(0, -10, 40)]))
}

test "it refuses a second fault on a span that's too sharp" {
  farm = ditched_farm([])
  before = laid([(0, 45, 40), (1, 45, 60)])
  expect is_harmless(farm, before, laid([(0, 45, 40), (1, 45, 44)]))
  expect not is_harmless(farm, before, laid([(0, 45, 40), (1, 45, 43)]))
  expect not is_harmless(farm, before, laid([(0, 45, 40), (1, 49, 55)]))
}

// A slider that broke these rules would do no harm, but the button would stop saving anything.
test "the slider keeps the plants and the sound spans" (
  plants: List<Place>,
  spans: List<(u8, Place)>,
) {
  (farm, before) = (scattered_farm(plants), scattered_cableway(spans))
  var slider = Slider(farm, before, 1)
  slider.shake(farm, 10, 800.0, 0.0)
  after = slider.cableway
  expect cost(farm, after) > cost(farm, before) or is_harmless(farm, before, after)
}
