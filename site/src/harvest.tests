import ./geometry { Line, turn_degrees }
import ./samples { Place, ditched_farm, laid, scattered_cableway, scattered_farm, spot }
import ./trip { Position }

test "a bunch is carried to the cable, and rides round the bend to the shed" {
  // The carry is 8 m, which takes a second, and the ride is 25 + 19 m, which takes two.
  var harvest = Harvest(ditched_farm([(39, 63), (90, 40)]), laid([(0, 19, 40), (1, 39, 55)]))
  trip = harvest.trips[0] else panic("the first plant is in reach")
  expect trip.ride == [spot(39, 55), spot(19, 40), spot(0, 40)] and trip.arrives_at == 3001
  expect trip.stage(0) == :on_plant
  expect trip.stage(501) == :carried(Position { x: 3900.0, y: 5900.0 })
  expect trip.stage(2501) == :riding(Position { x: 1100.0, y: 4000.0 })

  harvest.advance(3000)
  expect harvest.packed.is_empty() and not harvest.is_over()
  harvest.advance(1)
  expect harvest.packed == [0] and harvest.is_over() and harvest.stranded_count() == 1
}

test "with no cable, it's over at once" {
  harvest = Harvest(ditched_farm([(5, 40)]), laid([]))
  expect harvest.is_over() and harvest.stranded_count() == 1
}

test "bunches from twin branches take turns at the merge" {
  cableway = laid([(0, 20, 40), (1, 40, 20), (1, 40, 60)])
  harvest = Harvest(ditched_farm([(40, 20), (40, 60)]), cableway)
  expect harvest.trips.map(trip => trip?.arrives_at else 0) == [2195, 2305]
}

test "however the clock runs, every bunch ends up packed or stranded" (
  plants: List<Place>,
  spans: List<(u8, Place)>,
  frames: List<u8>,
) {
  var harvest = Harvest(scattered_farm(plants), scattered_cableway(spans))
  for frame in frames { harvest.advance(Int(frame) * 10) }
  harvest.finish()
  expect Set.of(harvest.packed).size == harvest.packed.size
  expect harvest.packed.size + harvest.stranded_count() == plants.size
}

test "no bunch is swung round a sharp corner, or starts anywhere but on its plant" (
  spans: List<(u8, Place)>,
) {
  // With a plant at each post, a bunch would be hung on any span that was wrongly left open.
  cableway = scattered_cableway(spans)
  harvest = Harvest(scattered_farm(spans.map(span => span.1)), cableway)
  for bunch, pickup in find_pickups(harvest.farm, cableway) {
    trip = harvest.trips[bunch] else continue
    span = pickup?.span else panic("a bunch that has a trip has a pickup")

    // The first leg may be too short to have a direction, so this begins at the span's upper end.
    path = [cableway.at(span)] + trip.ride[1..]
    legs = List.filled_by(path.size - 1, i => Line { from: path[i], to: path[i + 1] })
    for i in 1..legs.size { expect turn_degrees(legs[i - 1], legs[i]) <= 60.0 }
    expect trip.stage(0) == :on_plant
  }
}

test "there's a receipt only once the last bunch is in, and none if a plant is stranded" {
  cableway = laid([(0, 19, 40), (1, 39, 55)])
  var harvest = Harvest(ditched_farm([(10, 42), (39, 63)]), cableway)
  harvest.advance(3000)
  expect harvest.packed == [0] and harvest.receipt() is none
  harvest.advance(1)
  expect harvest.receipt()?.price == 440

  var partial = Harvest(ditched_farm([(10, 42), (90, 40)]), cableway)
  partial.finish()
  expect partial.packed == [0] and partial.receipt() is none
}
