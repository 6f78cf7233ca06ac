import ./generator { generate }
import ./geometry { Point, distance }
import ./pickups { find_pickups }
import ./samples { Place, chain, ditched_farm, laid, scattered_cableway, scattered_farm, spot }

fn run_to_end(farm: Farm, cableway: Cableway) -> Tightening {
  var tightening = Tightening(farm, cableway)
  while not tightening.is_done() { tightening.advance() }
  tightening
}

// This still has every junction, with its number.
pub fn after_sliding(farm: Farm, cableway: Cableway) -> Cableway { run_to_end(farm, cableway).now }

// This is what the Tighten button leaves.
pub fn after_clearing(farm: Farm, cableway: Cableway) -> (Draft, Report) {
  run_to_end(farm, cableway).ending(shed) else panic("it's done")
}

test "a crooked line straightens, and stops a carry short of its plant" {
  farm = ditched_farm([(45, 40)])
  expect 350_00 <= cost(farm, after_sliding(farm, laid([(0, 20, 48), (1, 44, 40)]))) <= 351_00
}

test "a fork slides to the Steiner point, where its three spans are 120 degrees apart" {
  farm = ditched_farm([(45, 10), (45, 70)])
  cableway = after_sliding(farm, laid([(0, 10, 40), (1, 45, 10), (1, 45, 70)]))

  // The shortest tree is 45 + 30√3 = 96.96 m, less two carries. Its fork is 45 - 30/√3 m along.
  expect 769_00 <= cost(farm, cableway) <= 772_00
  expect distance(cableway.at(1), spot(28, 40)) < 200
}

test "a cable pulls back over a ditch that it needn't cross" {
  farm = ditched_farm([(46, 40)])
  expect cost(farm, after_sliding(farm, laid([(0, 53, 40)]))) <= 361_00
}

test "a sharp turn is eased, which brings its plants into reach" {
  farm = ditched_farm([(30, 40), (30, 80)])
  before = laid([(0, 30, 40), (1, 30, 78)])
  expect find_pickups(farm, before)[1] is none
  expect find_pickups(farm, after_sliding(farm, before)).all(pickup => pickup is not none)
}

test "a span that's too sharp isn't shrunk until its junctions are on top of each other" {
  farm = generate(1)
  expect after_sliding(farm, chain(farm, [(65, 55), (59, 50)])).line(2).length() >= 400
}

test "nor is its post slid into a ditch" {
  farm = generate(2)
  expect farm.is_dry(after_sliding(farm, chain(farm, [(87, 34), (60, 6)])).at(2))
}

// Each post of the other branch only just reaches a plant, so easing its turn may cost cable.
test "however sharp one branch is, a span from the shed that no plant needs is pulled in" (
  turn: Place,
  tip: Place,
  is_second_press: Bool,
  slack: u8,
) {
  set_time_limit(2m)
  (outer, inner) = (spot(40 + Int(turn.x) * 3 / 4, turn.y + 15), spot(30 + tip.x / 3, tip.y + 15))
  plants: List<Point> = [Point { ..outer, x: outer.x + 9_99 }, Point { ..inner, x: inner.x - 9_99 }]
  farm = Farm { shed: spot(0, 40), plants }
  var cableway = Cableway(farm.shed)
  _ = cableway.extend(cableway.extend(shed, outer), inner)
  if is_second_press { cableway = after_sliding(farm, cableway) }
  needless = cableway.extend(shed, spot(2, 45 + Int(slack) % 8))
  expect after_sliding(farm, cableway).line(needless).length() < 4_20
}

test "a junction goes for ten cents of rounding, even if they show as a dollar" {
  farm = generate(1)
  (unseen, seen) =
    (chain(farm, [(38, 52), (64, 46)]), chain(farm, [(28, 62), (43, 68), (66, 78), (85, 68)]))
  (draft, report) = after_clearing(farm, unseen)
  expect cost(farm, after_sliding(farm, unseen)) == 481_00 and cost(farm, draft.cableway) == 481_10
  expect report == Report { saving: 36, taken_out: 1 }

  expect cost(farm, after_sliding(farm, seen)) == 412_40
  expect after_clearing(farm, seen).1 == Report { saving: 388, taken_out: 3 }
}

test "a long clearing is spread over many rounds, and a stop in any of them takes none out" {
  set_time_limit(2m)
  farm = generate(1)
  var before = Cableway(farm.shed)
  for slope in -3..=3 {
    var tip: Size = shed
    for i in 1..=20 {
      tip = before.extend(tip, Point { x: 13_00 + 5_00 * i, y: 53_00 - 50 * slope * i })
    }
  }

  var tightening = Tightening(farm, before), rounds = 0
  while tightening.ending(shed) is none {
    expect tightening.now.size() == 141
    tightening.advance()
    rounds += 1
  }

  (draft, report) = tightening.ending(shed) else panic("it's done")
  expect rounds > round_count and report.taken_out > 0
  expect draft.cableway.size() == 141 - report.taken_out
}

test "the check refuses each kind of harm" {
  farm = ditched_farm([(40, 40)])
  before = laid([(0, 20, 40), (1, 35, 40), (1, 30, 45)])
  expect can_slide(farm, before, laid([(0, 20, 40), (1, 31, 40), (1, 30, 45)]))
  expect not can_slide(farm, before, laid([(0, 20, 40), (1, 36, 40), (1, 30, 45)]))
  expect not can_slide(farm, before, laid([(0, 20, 40), (1, 29, 40), (1, 30, 45)]))
  expect not can_slide(farm, before, laid([(0, 20, 40), (1, 31, 40), (2, 36, 41)]))
  expect not can_slide(farm, before, laid([(0, 20, 40), (1, 31, 40), (1, 20, 45)]))
  expect not can_slide(farm, before, laid([(0, 20, 40), (1, 31, 40)]))
  expect not can_slide(ditched_farm([]), laid([(0, 20, 40)]), laid([(0, -10, 40)]))
}

test "it refuses a second fault on a span that's too sharp" {
  farm = ditched_farm([])
  before = laid([(0, 45, 40), (1, 45, 60)])
  expect can_slide(farm, before, laid([(0, 45, 40), (1, 45, 44)]))
  expect not can_slide(farm, before, laid([(0, 45, 40), (1, 45, 43)]))
  expect not can_slide(farm, before, laid([(0, 45, 40), (1, 49, 55)]))
}

// A slider that broke these rules would do no harm, but the button would stop saving anything.
test "the slider keeps the plants and the sound spans" (
  plants: List<Place>,
  spans: List<(u8, Place)>,
) {
  (farm, before) = (scattered_farm(plants), scattered_cableway(spans))
  var slider = Slider(farm, before, 1)
  slider.shake(farm, Shaking { tries: 10, stride: 800.0, heat: 0.0 })
  after = slider.cableway
  expect cost(farm, after) > cost(farm, before) or can_slide(farm, before, after)
}
