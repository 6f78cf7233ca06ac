import ./samples { ditched_farm, laid, spot }

fn pickup_for(x: Int, y: Int, cableway: Cableway) -> Pickup? {
  find_pickups(ditched_farm([(x, y)]), cableway)[0]
}

test "a bunch is carried 10 m, and no farther" {
  cableway = laid([(0, 20, 40)])
  expect pickup_for(30, 40, cableway)?.at == spot(20, 40)
  expect pickup_for(26, 48, cableway)?.at == spot(20, 40)
  expect pickup_for(30, 41, cableway) is none
  expect pickup_for(5, 40, laid([])) is none
}

test "a bunch goes to the nearer of two cables, whichever was laid first" {
  expect pickup_for(30, 47, laid([(0, 40, 40), (0, 40, 52)]))?.span == 2
  expect pickup_for(30, 47, laid([(0, 40, 52), (0, 40, 40)]))?.span == 1
}

test "a bunch passes over a closed span for an open one" {
  cableway = laid([(0, 20, 40), (1, 20, 60)])
  expect pickup_for(20, 48, cableway)?.span == 1
  expect pickup_for(20, 55, cableway) is none
}

test "a bunch isn't carried over a ditch" { expect pickup_for(53, 40, laid([(0, 47, 40)])) is none }

test "if the cable beside a plant is over a ditch, its bunch goes to the part on its own side" {
  pickup = pickup_for(52, 63, laid([(0, 30, 50), (1, 60, 80)]))
  expect pickup is some(found) and 5000 <= found.at.x <= 5035
}
