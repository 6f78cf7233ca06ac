import ./cableway { Cableway, shed }
import ./farm { is_inside }
import ./pickups { find_pickups }
import ./track { open_spans }

// A span straight from the shed to each plant.
fn spokes(farm: Farm) -> Cableway {
  var cableway = Cableway(farm.shed)
  for plant in farm.plants { _ = cableway.extend(shed, plant) }
  cableway
}

test "every farm can be harvested in full" (number: FarmNumber) {
  farm = generate(number)
  expect find_pickups(farm, spokes(farm)).all(pickup => pickup is not none)
}

// Finding the pickups is too slow to do for them all, but an open span that ends at a plant is one.
test "on all the farms, an open span can be laid to each plant" {
  set_time_limit(2m)
  for number in 1..=farm_count {
    farm = generate(number)
    expect farm.plants.size >= 20 and farm.plants.all(is_inside) and is_inside(farm.shed)
    expect open_spans(farm, spokes(farm)).all(is_open => is_open)
  }
}

test "the first ditch can't be gone round" {
  set_time_limit(2m)
  for number in 2..=farm_count {
    farm = generate(number)
    for y in [0, height] {
      expect farm.crossings(Line { from: Point { x: 0, y }, to: Point { x: width, y } }) >= 1
    }
  }
}

// If this fails, everyone's saved cableways are now on a different farm.
test "a number still gives the farm that it always has" {
  farm = generate(8)
  expect (farm.plants.size, farm.plants.sum(plant => plant.x + plant.y), farm.ditches.size)
    == (115, 1297309, 14)
}

test "and so does every other number, down to each plant and bend" {
  set_time_limit(2m)
  var fingerprint = 0
  for number in 1..=farm_count {
    farm = generate(number)
    bends = farm.ditches.flat_map(ditch => [ditch.from, ditch.to])
    for point in [farm.shed] + farm.plants + bends {
      fingerprint = ((fingerprint * 31 + point.x) * 31 + point.y + 1_000_000) % 1_000_000_007
    }
  }

  expect fingerprint == 816773999
}
