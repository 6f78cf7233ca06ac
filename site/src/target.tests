import ./samples { ditched_farm, laid, spot }

fn target(x: Int, y: Int) -> Target {
  target_at(ditched_farm([]), laid([(0, 20, 40), (1, 40, 40)]), spot(x, y), 200)
}

test "a click finds a junction, or else a span, or else the ground" {
  expect target(21, 40) == :junction(1) and target(-4, 43) == :junction(shed)
  expect target(30, 41) == :span(2, spot(30, 40))
  expect target(30, 42) == :ground(spot(30, 42))
}

test "a click between two junctions takes the nearer" {
  cableway = laid([(0, 20, 40), (0, 23, 40)])
  expect target_at(ditched_farm([]), cableway, spot(21, 40), 250) == :junction(1)
  expect target_at(ditched_farm([]), cableway, spot(22, 40), 250) == :junction(2)
}

test "the whole shed counts as its junction, up to its walls" {
  (farm, bare) = (ditched_farm([]), laid([]))
  for (x, y) in [(-8_60, 34_70), (0, 45_30)] {
    expect target_at(farm, bare, Point { x, y }, 200) == :junction(shed)
  }

  for (x, y) in [(-8_61, 34_70), (-8_60, 34_69), (1, 45_30), (0, 45_31)] {
    expect target_at(farm, bare, Point { x, y }, 200) is :ground(_)
  }
}
