import ./samples { ditched_farm, spot }

test "on open ground, a patch is a disc of 10 m" {
  expect patch(ditched_farm([]), spot(20, 40))
    == "M1000 4000a1000 1000 0 0 1 2000 0a1000 1000 0 0 1 -2000 0Z"
}

test "a patch stops at a ditch's edge, and goes its full way on the other side" {
  corners = patch(ditched_farm([]), spot(46, 40)).split('L').list()
  expect corners[0] == "M4895 4000" and corners[ray_count / 2] == "3600 4000"
}

test "a crossing is marked where the span meets the ditch" {
  [crossing] = crossing_points(ditched_farm([]), Line { from: spot(70, 60), to: spot(30, 40) })
    else panic("there should be one crossing")
  expect (crossing.x - 5000).abs() < 25 and (crossing.y - 5000).abs() < 25
}

test "cable that's above a ditch lights no ground" {
  expect outline(ditched_farm([]), Line { from: spot(49, 20), to: spot(51, 60) }) == ""
}

test "a span that crosses a ditch lights each bank from the stop that's nearest to it" {
  (farm, line) = (ditched_farm([]), Line { from: spot(48, 40), to: spot(52, 40) })
  middles = [4800, 4866, 5133, 5200].map(x => Point { x, y: 4000 })
  expect outline(farm, line) == middles.map(middle => patch(farm, middle)).join("")
}
