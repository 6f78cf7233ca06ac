// Keeps the logbook in the browser.
import storage
import ./cableway { Cableway }
import ./generator { FarmNumber }
import ./harvest { Receipt }
import ./logbook { Logbook }

live slot = storage.slot("cableway", Logbook())

pub live book = @slot.value

pub fn keep_place(number: FarmNumber) { @slot.change(book => book.keep_place(number)) }

pub fn keep_cableway(number: FarmNumber, cableway: Cableway) {
  @slot.change(book => book.keep_cableway(number, cableway))
}

pub fn keep_harvest(number: FarmNumber, receipt: Receipt) {
  @slot.change(book => book.record(number, receipt))
}

// With this, the list of farms can show stars without waking the foreman for each one.
pub fn keep_quote(number: FarmNumber, quote: u32) {
  @slot.change(book => book.keep_quote(number, quote))
}
