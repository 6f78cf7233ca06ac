// Small farms and cableways for tests, which give their positions in whole meters.
import ./cableway { Cableway }
import ./farm { Farm }
import ./geometry { Line, Point, meter }

pub fn spot(x: Int, y: Int) -> Point { Point { x: x * meter, y: y * meter } }

// The shed is at (0, 40), and a ditch runs from top to bottom, 50 m from the left.
pub fn ditched_farm(plants: [(Int, Int)]) -> Farm {
  Farm {
    shed: spot(0, 40),
    plants: plants.map(((x, y)) => spot(x, y)),
    ditches: [Line { from: spot(50, -5), to: spot(50, 95) }],
  }
}

// Each span is the junction that it's laid from, and then its far end.
pub fn laid(spans: [(Int, Int, Int)]) -> Cableway {
  var cableway = Cableway(spot(0, 40))
  for (from, x, y) in spans { _ = cableway.extend(from, spot(x, y)) }
  cableway
}

pub data Place { x: u8, y: u8 } where x <= 80 and y <= 60

pub fn scattered_farm(plants: [Place]) -> Farm {
  ditched_farm(plants.map(place => (Int(place.x), Int(place.y))))
}

pub fn scattered_cableway(spans: [(u8, Place)]) -> Cableway {
  var cableway = laid([])
  for (from, place) in spans {
    _ = cableway.extend(Int(from) % cableway.size(), spot(place.x, place.y))
  }

  cableway
}
