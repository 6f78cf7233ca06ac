import ./samples { Place, ditched_farm, laid, scattered_cableway, scattered_farm, spot }

fn pickup_for(x: Int, y: Int, cableway: Cableway) -> Pickup? {
  find_pickups(ditched_farm([(x, y)]), cableway)[0]
}

test "a bunch is carried 10 m, and no farther" {
  cableway = laid([(0, 20, 40)])
  expect pickup_for(30, 40, cableway)?.at == spot(20, 40)
  expect pickup_for(26, 48, cableway)?.at == spot(20, 40)
  expect pickup_for(30, 41, cableway) is none
  expect pickup_for(5, 40, laid([])) is none
}

test "a bunch goes to the nearer of two cables, whichever was laid first" {
  expect pickup_for(30, 47, laid([(0, 40, 40), (0, 40, 52)]))?.span == 2
  expect pickup_for(30, 47, laid([(0, 40, 52), (0, 40, 40)]))?.span == 1
}

test "a bunch passes over a closed span for an open one" {
  cableway = laid([(0, 20, 40), (1, 20, 60)])
  expect pickup_for(20, 48, cableway)?.span == 1
  expect pickup_for(20, 55, cableway) is none
}

test "a bunch isn't carried over a ditch" { expect pickup_for(53, 40, laid([(0, 47, 40)])) is none }

test "if the cable beside a plant is over a ditch, its bunch goes to the part on its own side" {
  pickup = pickup_for(52, 63, laid([(0, 30, 50), (1, 60, 80)]))
  expect pickup is some(found) and 5105 < found.at.x <= 5140
}

// The shortest carry to any point of an open span, by walking the span in small steps.
// It shares no geometry with the code, and knows only that the samples' ditch is 2.1 m wide, at
// x = 50 m.
fn shortest_carry(farm: Farm, cableway: Cableway, plant: Point) -> F64 {
  var shortest = F64.infinity()
  for span, is_usable in open_spans(farm, cableway) {
    if span == 0 or not is_usable { continue }
    line = cableway.line(span)
    for step in 0..=2000 {
      x = F64(line.from.x) + F64(line.to.x - line.from.x) * F64(step) / 2000.0
      y = F64(line.from.y) + F64(line.to.y - line.from.y) * F64(step) / 2000.0
      if min(x, F64(plant.x)) <= 5105.0 and max(x, F64(plant.x)) >= 4895.0 { continue }
      shortest = min(shortest, (x - F64(plant.x)).hypot(y - F64(plant.y)))
    }
  }

  shortest
}

test "a pickup is within half a meter of the shortest carry to anywhere on the cable" (
  place: Place,
  spans: List<(u8, Place)>,
) {
  (farm, cableway) = (scattered_farm([place]), scattered_cableway(spans))
  shortest = shortest_carry(farm, cableway, farm.plants[0])
  match find_pickups(farm, cableway)[0] {
    some(pickup) =>
      expect F64(squared_distance(farm.plants[0], pickup.at)).sqrt().is_near(shortest, 50.0)
    none => expect shortest > 950.0
  }
}

test "the searches' quick test agrees with trying every stop" (place: Place, line: Line) {
  farm = scattered_farm([place])
  plant = farm.plants[0]
  expect passes_close_enough(farm, line, plant) == (nearest_stop(farm, line, plant) is not none)
}

test "it agrees too at the very limit of a carry, where a centimeter decides" {
  farm = ditched_farm([])
  line = Line { from: Point { x: 1003, y: 2007 }, to: Point { x: 2511, y: 3140 } }
  for x in 1700..2200 {
    // This is the last whole centimeter that's in reach, going up the map from the line.
    var y = 2000
    while nearest_stop(farm, line, Point { x, y: y - 1 }) is not none { y -= 1 }
    expect passes_close_enough(farm, line, Point { x, y })
    expect not passes_close_enough(farm, line, Point { x, y: y - 1 })
  }
}
