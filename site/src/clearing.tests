import ./farm { point_near }
import ./geometry { Line, Point }
import ./model { line_of, posts_of, way_from, without_spares }
import ./samples { chain_in_centimeters, ditched_farm, laid, spot }

// `saved` is what the sliding saved, in cents.
fn finished(farm: Farm, slid: Cableway, saved: Int = 100_00) -> Clearing {
  var clearing = Clearing(farm, slid, cost(farm, slid) + saved)
  while not clearing.is_done() { clearing.try_next() }
  clearing
}

fn is_left_alone(farm: Farm, slid: Cableway, saved: Int = 100_00) -> Bool {
  not spare_junctions(farm, slid).is_empty() and finished(farm, slid, saved: saved).now == slid
}

// It turns by 2.6° at (20, 40), and then by 2.2°. Without either, the other's turn is over 3°.
fn curve() -> Cableway { laid([(0, 20, 40), (1, 42, 41), (2, 66, 43)]) }

test "the straightest goes first, and the turns are then measured afresh" {
  expect finished(ditched_farm([]), curve()).now == laid([(0, 20, 40), (1, 66, 43)])
}

test "a junction that wasn't spare goes if it becomes so" {
  (farm, slid) = (ditched_farm([]), laid([(0, 20, 40), (1, 35, 41), (2, 75, 42)]))
  expect spare_junctions(farm, slid) == [2] and finished(farm, slid).now == laid([(0, 75, 42)])
}

test "a junction stays if a plant needs it, and the next straightest goes instead" {
  farm = Farm { ..ditched_farm([]), plants: [Point { x: 42_00, y: 31_05 }] }
  expect finished(farm, curve()).now == laid([(0, 42, 41), (1, 66, 43)])
}

test "a junction stays if the straight span would clip a ditch, however much the sliding saved" {
  farm = Farm { ..ditched_farm([]), ditches: [Line { from: spot(40, 42), to: spot(40, 95) }] }
  expect is_left_alone(farm, laid([(0, 40, 40), (1, 80, 42)]), saved: 500_00)
}

test "a junction stays if the turn at either end would become too sharp" {
  farm = ditched_farm([])
  expect is_left_alone(farm, laid([(0, 20, 40), (1, 40, 41), (2, 47, 54)]))
  expect is_left_alone(farm, laid([(0, 10, 40), (1, 20, 57), (2, 29, 74)]))

  // This last span is too short already.
  var stub = laid([(0, 20, 40), (1, 40, 41)])
  _ = stub.extend(2, Point { x: 41_00, y: 42_88 })
  expect is_left_alone(farm, stub)
}

// Two spans in a straight line, which go 4 m and then `second` centimeters along each axis.
fn diagonal(second: Int) -> Cableway {
  chain_in_centimeters(ditched_farm([]), [(4_00, 44_00), (4_00 + second, 44_00 + second)])
}

test "ten cents of rounding are let pass if the sliding saved them, even where they show" {
  farm = ditched_farm([])
  expect cost(farm, diagonal(400)) == 113_00
  expect cost(farm, finished(farm, diagonal(400), saved: 10).now) == 113_10
  expect is_left_alone(farm, diagonal(400), saved: 0)
  expect cost(farm, diagonal(403)) == 113_40
  expect cost(farm, finished(farm, diagonal(403), saved: 10).now) == 113_50
  expect is_left_alone(farm, diagonal(403), saved: 9)
}

// A span carries on from a junction, nearly straight unless it `veers` by about 59°. A plant by its
// post is only just in reach.
data Step { back: u8, length: u8, bend: i8, veers: u8, plant: u8 }

fn winding(steps: [Step]) -> (Farm, Cableway) {
  var cableway = laid([]), headings: List<F64> = [0.0], plants = List<Point>()
  for step in steps.chunks(14).first() else [] {
    from = if step.back % 6 == 5 { Int(step.back) % cableway.size() } else { cableway.size() - 1 }
    veer = if step.veers % 4 < 3 { 0.0 } else if headings[from] > 0.0 { -59.0 } else { 59.0 }
    heading = headings[from] + (veer + F64(step.bend % 40) / 10.0).to_radians()
    post = toward(cableway.at(from), heading, 390.0 + F64(step.length) * 7.0)
    _ = cableway.extend(from, post)
    headings.push(heading)
    if step.plant % 3 == 2 { plants.push(toward(post, heading + 1.57, 998.0)) }
  }

  (Farm { ..ditched_farm([]), plants }, cableway)
}

fn toward(from: Point, heading: F64, length: F64) -> Point {
  point_near(F64(from.x) + length * heading.cos(), F64(from.y) + length * heading.sin())
}

test "it takes out the junctions that a plain model does, and follows the selection" (
  steps: List<Step>,
  saved: u8,
) {
  (farm, slid) = winding(steps)
  clearing = finished(farm, slid, saved: saved)
  posts = posts_of(slid)
  left = without_spares(farm, posts, cost(farm, slid) + saved)
  expect clearing.now.lines() == left[1..].map(post => line_of(left, post))

  names = left.map(post => post.name)
  for post in posts {
    nearest = way_from(posts, post.name).first_where(name => names.has(name)) else shed
    expect names[clearing.nearest_left(post.name)] == nearest
  }
}
