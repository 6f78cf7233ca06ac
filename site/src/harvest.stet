// A harvest sends in one bunch from each plant. A bunch has its plant's number.
import ./cableway { Cableway, shed }
import ./cost { cost, dollars }
import ./farm { Farm }
import ./pickups { find_pickups, is_stranded }
import ./trip { Trip, ride_from, timetable, travel_time }

// A stranded bunch has no trip. `packed` is the shed's record of the bunches that have come in.
pub type Harvest {
  pub readonly farm: Farm,
  pub readonly cableway: Cableway,
  pub readonly trips: List<Trip?>,
  pub readonly clock: Int = 0,
  pub readonly packed: List<Int> = [],
}
  // The record has each bunch that has arrived exactly once, and nothing else.
  claim every bunch, trip in @trips {
    @packed.count(other => other == bunch) == if has_arrived(trip, @clock) { 1 } else { 0 }
  }
  claim every bunch in @packed { 0 <= bunch < @trips.size }
  claim @trips.size == @farm.plants.size
  claim every bunch, plant in @farm.plants {
    (@trips[bunch] is none) == is_stranded(@farm, @cableway, plant)
  }
  claim every method {
    @farm == old @farm and @cableway == old @cableway and @trips == old @trips
  }

// What the shed gives for a whole harvest. A best price can't be recorded without one.
pub type Receipt { pub readonly harvest: Harvest, pub readonly price: Int }
  claim every bunch, plant in @harvest.farm.plants {
    @harvest.packed.count(other => other == bunch) == 1
      and not is_stranded(@harvest.farm, @harvest.cableway, plant)
  }
  claim @price == dollars(cost(@harvest.farm, @harvest.cableway))

fn has_arrived(trip: Trip?, clock: Int) -> Bool { trip is some(made) and made.arrives_at <= clock }

pub fn Harvest.new(farm: Farm, cableway: Cableway) -> Harvest {
  claim result.farm == farm and result.cableway == cableway and result.clock == 0
  claim result.trips.size == farm.plants.size and result.packed.is_empty()
  claim every bunch, plant in farm.plants {
    (result.trips[bunch] is none) == is_stranded(farm, cableway, plant)
  }

  // Each ride starts at the bunch's pickup, which is its nearest, and ends at the shed.
  claim every bunch, pickup in find_pickups(farm, cableway) {
    if result.trips[bunch] is some(trip) {
      trip.plant == farm.plants[bunch]
        and pickup is some(nearest)
        and trip.ride == ride_from(cableway, nearest)
        and trip.ride.last() == cableway.at(shed)
    }
  }

  // Nobody has to carry a bunch too far, or over a ditch.
  claim every made in result.trips {
    if made is some(trip) {
      trip.ride.first() is some(hook) and farm.can_carry(trip.plant, hook)
    }
  }

  pickups = find_pickups(farm, cableway)
  arrivals = timetable(List.filled_by(pickups.size, bunch => {
    travel_time(farm.plants[bunch], ride_from(cableway, try pickups[bunch]))
  }))

  var trips = List<Trip?>()
  for bunch, plant in farm.plants {
    trips.push(match pickups[bunch] {
      some(pickup) => Trip { plant, ride: ride_from(cableway, pickup), arrives_at: arrivals[bunch] }
      none => none
    })
  }

  Harvest { farm, cableway, trips }
}

pub fn Harvest.advance(edit self, milliseconds: Size) {
  claim @trips == old @trips and @clock == old @clock + milliseconds

  later = @clock + milliseconds
  for bunch, trip in @trips {
    if has_arrived(trip, later) and not has_arrived(trip, @clock) { @packed.push(bunch) }
  }

  @clock = later
}

pub fn Harvest.is_over(self) -> Bool {
  // In the end, every bunch is either stranded or packed exactly once.
  claim result
    == every bunch, trip in @trips { trip is none or @packed.count(other => other == bunch) == 1 }

  @trips.all(trip => trip is none or has_arrived(trip, @clock))
}

// Skips to the moment when the last bunch arrives.
pub fn Harvest.finish(edit self) {
  claim @is_over() and @trips == old @trips

  var end = @clock
  for trip in @trips {
    if trip is some(made) { end = max(end, made.arrives_at) }
  }

  @advance(end - @clock)
}

pub fn Harvest.stranded_count(self) -> Int {
  claim result == @farm.plants.count(plant => is_stranded(@farm, @cableway, plant))

  prove every done in 0..=@trips.size {
    @trips[..done].count(trip => trip is none)
      == @farm.plants[..done].count(plant => is_stranded(@farm, @cableway, plant))
  }

  @trips.count(trip => trip is none)
}

pub fn Harvest.receipt(self) -> Receipt? {
  claim (result is not none)
    == every bunch in 0..@farm.plants.size { @packed.count(other => other == bunch) == 1 }
  claim if result is some(receipt) { receipt.harvest == self }

  if not @is_over() or @trips.any(trip => trip is none) { return none }
  Receipt { harvest: self, price: dollars(cost(@farm, @cableway)) }
}
