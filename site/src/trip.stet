// One bunch's journey from its plant to the shed. Times are milliseconds into the harvest.
import ./cableway { Cableway, shed }
import ./geometry { Line, Point, distance }
import ./pickups { Pickup }

// These are in centimeters a second, and are many times faster than life.
const walking_speed = 800
const riding_speed = 2200

// Bunches all ride at one speed. So if they arrive this far apart, they can't meet at a merge.
pub const arrival_gap = 110

// `ride` begins where the bunch is hung on the cable.
pub data Trip { plant: Point, ride: List<Point>, arrives_at: Int } where arrives_at > 0

pub fn ride_from(cableway: Cableway, pickup: Pickup) -> List<Point> {
  claim result.first() == pickup.at and result.last() == cableway.at(shed)

  // From the end of its first span, a bunch goes only along whole spans, toward the shed.
  claim result.size >= 2 and result[1] == cableway.line(pickup.span).to
  claim every i in 2..result.size {
    any span in 0..cableway.size() {
      cableway.line(span) == Line { from: result[i - 1], to: result[i] }
    }
  }

  [pickup.at] + cableway.way_home(cableway.next(pickup.span)).map(junction => cableway.at(junction))
}

fn riding_time(ride: [Point]) -> Int {
  var length = 0
  for i in 1..ride.size { length += distance(ride[i - 1], ride[i]) }
  length * 1000 / riding_speed
}

fn walking_time(plant: Point, ride: [Point]) -> Int {
  distance(plant, ride[0]) * 1000 / walking_speed
}

pub fn travel_time(plant: Point, ride: [Point]) -> Int {
  walking_time(plant, ride) + riding_time(ride)
}

// When each bunch arrives, given how long each takes. The quickest go first.
pub fn timetable(travel_times: [Int?]) -> List<Int> {
  claim result.size == travel_times.size

  // No bunch has to set out before the harvest begins, and no two arrive together.
  claim every bunch, travel in travel_times {
    if travel is some(time) { result[bunch] > max(time, 0) }
  }

  claim every bunch, travel in travel_times {
    every other in 0..bunch {
      if travel is not none and travel_times[other] is not none {
        (result[bunch] - result[other]).abs() >= 110
      }
    }
  }

  var arrivals = List.filled(travel_times.size, 0), latest = 0
  order = List.filled_by(travel_times.size, i => i).sorted_by(i => travel_times[i] else 0)
  for done, bunch in order {
    invariant every arrival in arrivals { 0 <= arrival <= latest }
    invariant every earlier in order[..done] {
      if travel_times[earlier] is some(time) { arrivals[earlier] > max(time, 0) }
    }

    invariant every one, arrival in arrivals {
      every other in 0..one {
        if arrival > 0 and arrivals[other] > 0 { (arrival - arrivals[other]).abs() >= arrival_gap }
      }
    }

    travel = travel_times[bunch] else continue
    latest = max(travel + 1, latest + arrival_gap)
    arrivals[bunch] = latest
  }

  arrivals
}

pub data Position { x: F64, y: F64 }
pub type Stage = on_plant | carried(Position) | riding(Position) | packed

pub fn Trip.stage(self, time: Int) -> Stage {
  // A bunch leaves the map just when the shed records it.
  claim (result is :packed) == (time >= @arrives_at)

  if time >= @arrives_at { return :packed }
  hung_at = @arrives_at - riding_time(@ride)
  cut_at = hung_at - walking_time(@plant, @ride)
  if time < cut_at { return :on_plant }
  if time < hung_at {
    return :carried(along([@plant, @ride[0]], (time - cut_at) * walking_speed / 1000))
  }

  :riding(along(@ride, (time - hung_at) * riding_speed / 1000))
}

// The position that's `covered` centimeters along a path, or else its end.
fn along(path: [Point], covered: Int) -> Position {
  var left = covered
  for i in 1..path.size {
    leg = Line { from: path[i - 1], to: path[i] }
    if left < leg.length() {
      share = F64(left) / F64(leg.length())
      return Position {
        x: F64(leg.from.x) + F64(leg.dx()) * share,
        y: F64(leg.from.y) + F64(leg.dy()) * share,
      }
    }

    left -= leg.length()
  }

  end = path[path.size - 1]
  Position { x: F64(end.x), y: F64(end.y) }
}
