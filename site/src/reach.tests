import ./samples { ditched_farm, spot }

test "on open ground, a patch is a disc of 10 m" {
  expect patch(ditched_farm([]), spot(20, 40))
    == "M1000 4000a1000 1000 0 0 1 2000 0a1000 1000 0 0 1 -2000 0Z"
}

test "a patch stops at a ditch, and goes its full way on the other side" {
  corners = patch(ditched_farm([]), spot(46, 40)).split('L').list()
  expect corners[0] == "M5000 4000" and corners[ray_count / 2] == "3600 4000"
}

test "a crossing is marked where the span meets the ditch" {
  [crossing] = crossing_points(ditched_farm([]), Line { from: spot(70, 60), to: spot(30, 40) })
    else panic("there should be one crossing")
  expect (crossing.x - 5000).abs() < 25 and (crossing.y - 5000).abs() < 25
}
