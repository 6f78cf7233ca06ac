import ./cableway { Cableway, shed }
import ./farm { is_inside }
import ./pickups { find_pickups }

test "every farm can be harvested in full" (number: FarmNumber) {
  farm = generate(number)
  expect farm.plants.size >= 20 and farm.plants.all(is_inside)

  var spokes = Cableway(farm.shed)
  for plant in farm.plants { _ = spokes.extend(shed, plant) }
  expect find_pickups(farm, spokes).all(pickup => pickup is not none)
}

test "the first ditch can't be gone round" (number: FarmNumber) {
  if number == 1 { return }
  farm = generate(number)
  for y in [0, height] {
    expect farm.crossings(Line { from: Point { x: 0, y }, to: Point { x: width, y } }) >= 1
  }
}

// If this fails, everyone's saved cableways are now on a different farm.
test "a number still gives the farm that it always has" {
  farm = generate(8)
  expect (farm.plants.size, farm.plants.sum(plant => plant.x + plant.y), farm.ditches.size)
    == (115, 1297309, 14)
}
