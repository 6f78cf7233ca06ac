// What's remembered about each farm that the player has opened.
import json { Json }
import ./cableway { Cableway, shed }
import ./farm { Farm }
import ./generator { FarmNumber }
import ./stars { stars_for }
import ./track { fits }

// The cheapest cableway that has brought in a whole harvest. Prices here are in dollars.
pub data Best { price: Int, cableway: Cableway }

pub data Entry {
  key number: FarmNumber,
  cableway: Cableway? = none,
  best: Best? = none,
  quote: u32? = none,
}

pub data Logbook { last_farm: FarmNumber = 1, entries: List<Entry> = [] }

pub Best is Json
pub Entry is Json
pub Logbook is Json

pub fn Logbook.entry(self, number: FarmNumber) -> Entry {
  @entries.first_where(entry => entry.number == number) else Entry { number }
}

pub fn Logbook.update(edit self, number: FarmNumber, change: fn(edit Entry)) {
  if not @entries.any(entry => entry.number == number) { @entries.push(Entry { number }) }
  for edit entry in @entries {
    if entry.number == number { change(edit entry) }
  }
}

pub fn Entry.record(edit self, harvest: Best) {
  claim @best is some(best) and best.price <= harvest.price
  claim if old @best is some(earlier) { @best is some(best) and best.price <= earlier.price }
  claim @best == old @best or @best == harvest

  if @best is not some(best) or harvest.price < best.price { @best = harvest }
}

pub fn Entry.stars(self) -> Int {
  best = @best else return 0
  stars_for(best.price, @quote else return 1)
}

// What's saved may have been edited by hand, or be for a farm that has since changed.
pub fn fitted_to(farm: Farm, saved: Cableway?) -> Cableway {
  claim result.at(shed) == farm.shed
  claim if saved is some(cableway) and fits(farm, cableway) {
    result == cableway
  } else {
    result.is_bare()
  }

  if saved is some(cableway) and fits(farm, cableway) { return cableway }
  Cableway(farm.shed)
}
