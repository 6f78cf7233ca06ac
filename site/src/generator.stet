// Makes a farm from its number. Saved cableways and shared links rely on a number always giving the
// same farm.
import math { pi }
import random { Rng }
import ./farm { Farm, height, width }
import ./geometry { Line, Point, distance, meter }

pub const farm_count = 9999

pub type FarmNumber = Int where 1 <= it <= farm_count, "Farms are numbered from 1 to 9999."

const plant_spacing = 4.6
const ditch_step = 13.0

const names: List<Text> = [
  "La Semilla", "El Arroyo", "Las Palmas", "Santa Rita", "Dos Aguas", "El Tucán", "La Ceiba",
  "Río Claro", "Los Monos", "Buena Vista", "La Garza", "El Manglar", "Tres Lomas",
]

pub fn farm_name(number: FarmNumber) -> Text { names[(number - 1) % names.size] }

// The first farms get harder one by one, and the rest are all as hard as the eighth.
table ditch_count(number: FarmNumber) -> Int {
  1     => 0
  2..=3 => 1
  4..=6 => 2
  else  => 3
}

fn grove_count(number: FarmNumber) -> Int { min(5 + number * 2 / 3, 10) }

pub fn generate(number: FarmNumber) -> Farm {
  var rng = random.new(number)
  var farm = Farm { shed: at(13.0, between(edit rng, 25.0, 65.0)), plants: [] }
  for index in 0..ditch_count(number) { dig_ditch(edit farm, edit rng, index) }
  for _ in 0..grove_count(number) { plant_grove(edit farm, edit rng) }
  farm
}

fn between(edit rng: Rng, low: F64, high: F64) -> F64 { low + rng.float() * (high - low) }

// The generator works in meters.
fn at(x: F64, y: F64) -> Point {
  Point { x: (x * F64(meter)).to_int_clamped(), y: (y * F64(meter)).to_int_clamped() }
}

// The first ditch cuts the farm in two. The others come in from an edge and end in the field, which
// leaves the choice of spanning them or going round.
fn dig_ditch(edit farm: Farm, edit rng: Rng, index: Int) {
  (start_x, start_y, course, steps) = match index {
    0 => (between(edit rng, 50.0, 72.0), -3.0, pi / 2.0 + between(edit rng, -0.2, 0.2), 10)
    1 => (123.0, between(edit rng, 30.0, 60.0), pi + between(edit rng, -0.3, 0.3), 3)
    else => if farm.shed.y < height / 2 {
      (between(edit rng, 26.0, 36.0), 93.0, -pi / 2.0, 3)
    } else {
      (between(edit rng, 26.0, 36.0), -3.0, pi / 2.0, 3)
    }
  }

  earlier = copy farm.ditches
  var x = start_x, y = start_y
  for _ in 0..steps {
    heading = course + between(edit rng, -0.4, 0.4)
    from = at(x, y)
    (x, y) = (x + ditch_step * heading.cos(), y + ditch_step * heading.sin())
    if earlier.any(ditch => ditch.is_within(8 * meter, at(x, y))) { return }
    farm.ditches.push(Line { from, to: at(x, y) })
    if y > 92.0 { return }
  }
}

// A grove is an oval of staggered rows.
fn plant_grove(edit farm: Farm, edit rng: Rng) {
  (middle_x, middle_y) = open_ground(farm, edit rng)
  (along, across) = (between(edit rng, 9.0, 14.0), between(edit rng, 6.0, 8.5))
  tilt = between(edit rng, 0.0, pi)
  for row in -2..=2 {
    for column in -3..=3 {
      u = (F64(column) + F64(row.abs() % 2) / 2.0) * plant_spacing + between(edit rng, -0.4, 0.4)
      v = F64(row) * plant_spacing * 0.9 + between(edit rng, -0.4, 0.4)
      if (u / along).hypot(v / across) > 1.0 { continue }
      plant =
        at(middle_x + u * tilt.cos() - v * tilt.sin(), middle_y + u * tilt.sin() + v * tilt.cos())
      if has_room(farm, plant) { farm.plants.push(plant) }
    }
  }
}

// Of a few places, the one that's farthest from the shed and from every plant so far.
fn open_ground(farm: Farm, edit rng: Rng) -> (F64, F64) {
  var best = (0.0, 0.0), best_gap = -1
  for _ in 0..12 {
    place = (between(edit rng, 24.0, 110.0), between(edit rng, 10.0, 80.0))
    middle = at(place.0, place.1)
    var gap = distance(middle, farm.shed)
    for plant in farm.plants { gap = min(gap, distance(middle, plant)) }
    if gap > best_gap { (best, best_gap) = (place, gap) }
  }

  best
}

fn has_room(farm: Farm, plant: Point) -> Bool {
  12 * meter <= plant.x <= width - 3 * meter
    and 3 * meter <= plant.y <= height - 3 * meter
    and distance(plant, farm.shed) >= 16 * meter
    and not farm.ditches.any(ditch => ditch.is_within(3 * meter, plant))
    and farm.plants.all(other => distance(plant, other) >= 380)
}
