// Small farms and cableways for tests, which give their positions in whole meters.
import ./cableway { Cableway }
import ./farm { Farm, point_near }
import ./geometry { Line, Point, meter }

pub fn spot(x: Int, y: Int) -> Point { Point { x: x * meter, y: y * meter } }

// The shed is at (0, 40), and a ditch runs from top to bottom, 50 m from the left.
pub fn ditched_farm(plants: [(Int, Int)]) -> Farm {
  Farm {
    shed: spot(0, 40),
    plants: plants.map(((x, y)) => spot(x, y)),
    ditches: [Line { from: spot(50, -5), to: spot(50, 95) }],
  }
}

// Each span is the junction that it's laid from, and then its far end.
pub fn laid(spans: [(Int, Int, Int)]) -> Cableway {
  var cableway = Cableway(spot(0, 40))
  for (from, x, y) in spans { _ = cableway.extend(from, spot(x, y)) }
  cableway
}

// A line of spans out from the shed.
pub fn chain(farm: Farm, places: [(Int, Int)]) -> Cableway {
  chain_in_centimeters(farm, places.map(((x, y)) => (x * meter, y * meter)))
}

pub fn chain_in_centimeters(farm: Farm, places: [(Int, Int)]) -> Cableway {
  var cableway = Cableway(farm.shed)
  for (x, y) in places { _ = cableway.extend(cableway.size() - 1, Point { x, y }) }
  cableway
}

pub data Place { x: u8, y: u8 } where x <= 80 and y <= 60

pub fn scattered_farm(plants: [Place]) -> Farm {
  ditched_farm(plants.map(place => (Int(place.x), Int(place.y))))
}

pub fn scattered_cableway(spans: [(u8, Place)]) -> Cableway {
  var cableway = laid([])
  for (from, place) in spans {
    _ = cableway.extend(Int(from) % cableway.size(), spot(place.x, place.y))
  }

  cableway
}

pub data Stride { onward: u8, aside: i8 } where onward <= 30 and -20 <= aside <= 20

// Each span heads away from the shed, so most are open, where most scattered ones are closed.
pub fn spreading_cableway(spans: [(u8, Stride)]) -> Cableway {
  var cableway = laid([])
  for (pick, stride) in spans {
    from = Int(pick) % cableway.size()
    at = copy cableway.at(from)
    (x, y) = (at.x + Int(stride.onward) * meter, at.y + Int(stride.aside) * meter)
    _ = cableway.extend(from, point_near(F64(x), F64(y)))
  }

  cableway
}

// There's a plant by each of the posts that are picked, so that not every branch can be cut.
pub fn farm_round(cableway: Cableway, picks: [u8]) -> Farm {
  posts = picks.map(pick => cableway.at(Int(pick) % cableway.size()))
  Farm { ..ditched_farm([]), plants: posts.map(post => Point { ..post, y: post.y + 6 * meter }) }
}

// Long spans that all meet at one junction, far from the straight way home. Nearly every rejoin
// saves money if that junction is removed too, which is the hardest case that a search has found.
pub fn fan(farm: Farm, span_count: Int) -> Cableway {
  var cableway = Cableway(farm.shed)
  hub = cableway.extend(0, spot(14, 80))
  for i in 1..span_count - 2 { _ = cableway.extend(hub, spot(120 - i % 5, i % 28)) }
  _ = cableway.extend(cableway.extend(hub, spot(109, 88)), spot(114, 11))
  cableway
}

// Posts are aimed at a coarse grid, so that they often land on each other, on the ditch or at an
// edge.
pub data Cell { column: u8, row: u8 } where column <= 6 and row <= 4

pub fn Cell.point(self) -> Point { spot(Int(@column) * 10, Int(@row) * 10) }
