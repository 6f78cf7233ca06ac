// Keeps the logbook in the browser.
import storage
import ./cableway { Cableway }
import ./generator { FarmNumber }
import ./logbook { Best, Logbook }

live slot = storage.slot("cableway", Logbook {})

pub live book = @slot.value

pub fn keep_place(number: FarmNumber) { @slot.change(book => book.last_farm = number) }

pub fn keep_cableway(number: FarmNumber, cableway: Cableway) {
  @slot.change(book => book.update(number, entry => entry.cableway = copy cableway))
}

pub fn keep_harvest(number: FarmNumber, harvest: Best) {
  @slot.change(book => book.update(number, entry => entry.record(harvest)))
}

// With this, the list of farms can show stars without waking the foreman for each one.
pub fn keep_quote(number: FarmNumber, quote: u32) {
  @slot.change(book => book.update(number, entry => entry.quote = quote))
}
