// What's remembered about each farm that the player has opened.
import json { Json }
import ./cableway { Cableway, shed }
import ./farm { Farm }
import ./generator { FarmNumber }
import ./harvest { Receipt }
import ./stars { stars_for }
import ./track { fits }

// The cheapest cableway that has brought in a whole harvest. Prices here are in dollars.
pub data Best { price: Int, cableway: Cableway }

pub data Entry {
  key number: FarmNumber,
  cableway: Cableway? = none,
  best: Best? = none,
  quote: u32? = none,
}

// Other files can't write the entries, so only a receipt can change a best harvest.
pub type Logbook { pub readonly last_farm: FarmNumber = 1, pub readonly entries: List<Entry> = [] }
  claim every method except [record] {
    every number: FarmNumber { @entry(number).best == (old self).entry(number).best }
  }
  // The plain address opens the farm that was last chosen or had its cableway changed.
  claim every method {
    every number: FarmNumber {
      if @entry(number).cableway != (old self).entry(number).cableway { @last_farm == number }
    }
  }
  claim every method except [keep_place, keep_cableway] { @last_farm == old @last_farm }

pub Best is Json
pub Entry is Json
pub Logbook is Json

pub fn Logbook.new() -> Logbook { Logbook {} }

pub fn Logbook.entry(self, number: FarmNumber) -> Entry { entry_in(@entries, number) }

fn entry_in(entries: [Entry], number: FarmNumber) -> Entry {
  entries.first_where(entry => entry.number == number) else Entry { number }
}

fn put(edit entries: List<Entry>, entry: Entry) {
  claim every number: FarmNumber {
    entry_in(entries, number)
      == if number == entry.number { entry } else { entry_in(old entries, number) }
  }

  match entries.find_where(other => other.number == entry.number) {
    some(at) => entries[at] = entry
    none => entries.push(entry)
  }
}

// Work on one farm never touches what's kept for another.
spec fn changes_only(before: Logbook, after: Logbook, changed: Entry) -> Bool {
  every number: FarmNumber {
    after.entry(number) == if number == changed.number { changed } else { before.entry(number) }
  }
}

pub fn Logbook.keep_place(edit self, number: FarmNumber) {
  claim @last_farm == number and @entries == old @entries

  @last_farm = number
}

pub fn Logbook.keep_cableway(edit self, number: FarmNumber, cableway: Cableway) {
  claim changes_only(old self, self, Entry { ..(old self).entry(number), cableway })

  put(edit @entries, Entry { ..@entry(number), cableway })
  @last_farm = number
}

pub fn Logbook.keep_quote(edit self, number: FarmNumber, quote: u32) {
  claim changes_only(old self, self, Entry { ..(old self).entry(number), quote })

  put(edit @entries, Entry { ..@entry(number), quote })
}

pub fn Logbook.record(edit self, number: FarmNumber, receipt: Receipt) {
  spec earlier = (old self).entry(number)
  claim changes_only(old self, self, Entry { ..earlier, best: @entry(number).best })
  claim @entry(number).best is some(best) and best.price <= receipt.price
  claim if earlier.best is some(had) {
    @entry(number).best is some(best) and best.price <= had.price
  }

  claim @entry(number).best == earlier.best
    or @entry(number).best == Best { price: receipt.price, cableway: receipt.harvest.cableway }

  entry = @entry(number)
  if entry.best is some(best) and best.price <= receipt.price { return }
  put(edit @entries, Entry {
    ..entry,
    best: Best { price: receipt.price, cableway: receipt.harvest.cableway },
  })
}

// Until the foreman has named his price, a full harvest has one star.
pub fn Entry.stars(self) -> Int {
  claim (result == 0) == (@best is none)
  claim if @best is some(best) {
    result == if @quote is some(quote) { stars_for(best.price, quote) } else { 1 }
  }

  best = @best else return 0
  stars_for(best.price, @quote else return 1)
}

// What's saved may have been edited by hand, or be for a farm that has since changed.
pub fn fitted_to(farm: Farm, saved: Cableway?) -> Cableway {
  claim result.at(shed) == farm.shed
  claim if saved is some(cableway) and fits(farm, cableway) {
    result == cableway
  } else {
    result.is_bare()
  }

  if saved is some(cableway) and fits(farm, cableway) { return cableway }
  Cableway(farm.shed)
}
