// Where each plant's bunch is hung on the cable.
import ./cableway { Cableway }
import ./farm { Farm, carry_limit }
import ./geometry { Line, Point, squared_distance }
import ./track { is_open, open_spans }

pub data Pickup { span: Int, stop: Int, at: Point }

// Whether a bunch can be carried to a stop of a span, and ride from there to the shed.
pub spec fn can_reach(farm: Farm, cableway: Cableway, plant: Point, span: Int, stop: Int) -> Bool {
  1 <= span < cableway.size()
    and is_open(farm, cableway, span)
    and 0 <= stop <= cableway.line(span).last_stop()
    and farm.can_carry(plant, cableway.line(span).stop(stop))
}

pub spec fn is_stranded(farm: Farm, cableway: Cableway, plant: Point) -> Bool {
  every span in 1..cableway.size() {
    every stop in 0..=cableway.line(span).last_stop() {
      not can_reach(farm, cableway, plant, span, stop)
    }
  }
}

// Whether every plant that was in reach before a change still is. Tighten, Advise and a click on a
// span all promise this.
pub spec fn keeps_plants_in_reach(farm: Farm, before: Cableway, after: Cableway) -> Bool {
  every plant in farm.plants {
    if is_stranded(farm, after, plant) { is_stranded(farm, before, plant) }
  }
}

// Whether the bunch can reach this pickup, and none that's nearer.
pub spec fn is_nearest(farm: Farm, cableway: Cableway, plant: Point, pickup: Pickup) -> Bool {
  can_reach(farm, cableway, plant, pickup.span, pickup.stop)
    and pickup.at == cableway.line(pickup.span).stop(pickup.stop)
    and every span in 1..cableway.size() {
      every stop in 0..=cableway.line(span).last_stop() {
        if can_reach(farm, cableway, plant, span, stop) {
          squared_distance(plant, pickup.at)
            <= squared_distance(plant, cableway.line(span).stop(stop))
        }
      }
    }
}

// A pickup for each plant, or none if it's stranded.
pub fn find_pickups(farm: Farm, cableway: Cableway) -> List<Pickup?> {
  claim never panics
  claim terminates
  claim result.size == farm.plants.size
  claim every i, plant in farm.plants { (result[i] is none) == is_stranded(farm, cableway, plant) }
  claim every i, plant in farm.plants {
    if result[i] is some(pickup) { is_nearest(farm, cableway, plant, pickup) }
  }

  open = open_spans(farm, cableway)
  farm.plants.map(plant => nearest_pickup(farm, cableway, open, plant))
}

fn nearest_pickup(farm: Farm, cableway: Cableway, open: [Bool], plant: Point) -> Pickup? {
  proved require open.size == cableway.size()
  proved require every span, flag in open { flag == is_open(farm, cableway, span) }
  claim (result is none) == is_stranded(farm, cableway, plant)
  claim if result is some(pickup) { is_nearest(farm, cableway, plant, pickup) }

  var best: Pickup? = none
  for span in 1..cableway.size() {
    invariant if best is some(pickup) {
      can_reach(farm, cableway, plant, pickup.span, pickup.stop)
        and pickup.at == cableway.line(pickup.span).stop(pickup.stop)
    }

    invariant every tried in 1..span {
      every stop in 0..=cableway.line(tried).last_stop() {
        if can_reach(farm, cableway, plant, tried, stop) {
          best is some(pickup)
            and squared_distance(plant, pickup.at)
              <= squared_distance(plant, cableway.line(tried).stop(stop))
        }
      }
    }

    if not open[span] { continue }
    line = cableway.line(span)
    stop = nearest_stop(farm, line, plant) else continue
    at = line.stop(stop)
    if best is some(other) and squared_distance(plant, other.at) <= squared_distance(plant, at) {
      continue
    }

    best = Pickup { span, stop, at }
  }

  best
}

// On a large cableway this is much quicker than finding the pickup, since any span will do.
pub fn is_in_reach(farm: Farm, cableway: Cableway, open: [Bool], plant: Point) -> Bool {
  proved require open.size == cableway.size()
  proved require every span, flag in open { flag == is_open(farm, cableway, span) }
  claim result == not is_stranded(farm, cableway, plant)

  for span in 1..cableway.size() {
    if open[span] and nearest_stop(farm, cableway.line(span), plant) is not none { return true }
  }

  false
}

pub fn strands_none(farm: Farm, before: Cableway, after: Cableway) -> Bool {
  claim result == keeps_plants_in_reach(farm, before, after)

  (was_open, is_open_now) = (open_spans(farm, before), open_spans(farm, after))
  farm.plants.all(plant => {
    is_in_reach(farm, after, is_open_now, plant) or not is_in_reach(farm, before, was_open, plant)
  })
}

// Every stop is tried, since the one beside the plant may be across a ditch when another isn't.
pub fn nearest_stop(farm: Farm, line: Line, plant: Point) -> Int? {
  claim if result is some(best) {
    0 <= best <= line.last_stop() and farm.can_carry(plant, line.stop(best))
  }

  claim every stop in 0..=line.last_stop() {
    if farm.can_carry(plant, line.stop(stop)) {
      result is some(best)
        and squared_distance(plant, line.stop(best)) <= squared_distance(plant, line.stop(stop))
    }
  }

  if not line.may_be_within(carry_limit, plant) { return none }
  var best: Int? = none, best_gap = carry_limit * carry_limit + 1
  for stop in 0..line.last_stop() + 1 {
    invariant match best {
      some(found) => 0 <= found < stop
        and farm.can_carry(plant, line.stop(found))
        and best_gap == squared_distance(plant, line.stop(found))
      none => best_gap > carry_limit * carry_limit
    }

    // No stop so far that the bunch can be carried to is nearer than the best.
    invariant every tried in 0..stop {
      if farm.can_carry(plant, line.stop(tried)) {
        best_gap <= squared_distance(plant, line.stop(tried))
      }
    }

    at = line.stop(stop)
    gap = squared_distance(plant, at)
    if gap < best_gap and farm.can_carry(plant, at) { (best, best_gap) = (stop, gap) }
  }

  best
}

// A quicker way to ask whether a line has any stop for a plant, for the searches.
pub fn passes_close_enough(farm: Farm, line: Line, plant: Point) -> Bool {
  if not line.may_be_within(carry_limit, plant) { return false }
  beside = line.stop_beside(plant)
  if farm.can_carry(plant, beside) { return true }

  // Stops are rounded to centimeters, so another may be a hair nearer than this one.
  margin = carry_limit + 4
  squared_distance(plant, beside) <= margin * margin and nearest_stop(farm, line, plant) is not none
}
