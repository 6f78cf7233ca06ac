// What a cableway costs. Amounts are in cents.
import ./cableway { Cableway }
import ./farm { Farm, crossings_are_the_same_both_ways }
import ./geometry { Line, Point, meter }

pub const meter_price = 10_00
pub const crossing_price = 150_00

// `length` is in centimeters.
pub data Bill { length: Int = 0, crossings: Int = 0 }

pub fn Bill.cable_cost(self) -> Int {
  claim result == 10 * @length

  @length * (meter_price / meter)
}

pub fn Bill.crossing_cost(self) -> Int {
  claim result == 150_00 * @crossings

  @crossings * crossing_price
}

pub fn Bill.total(self) -> Int { @cable_cost() + @crossing_cost() }

pub fn span_cost(farm: Farm, line: Line) -> Int {
  claim result == 10 * line.length() + 150_00 * farm.crossings(line)

  Bill { length: line.length(), crossings: farm.crossings(line) }.total()
}

pub proof fn a_span_costs_the_same_both_ways(farm: Farm, from: Point, to: Point) {
  claim span_cost(farm, Line { from, to }) == span_cost(farm, Line { from: to, to: from })

  crossings_are_the_same_both_ways(farm, from, to)
}

// Every span is paid for, whether or not it's open.
pub fn bill(farm: Farm, cableway: Cableway) -> Bill {
  spec spans = range_list(1, cableway.size())
  claim result.length == spans.sum(span => cableway.line(span).length())
  claim result.crossings == spans.sum(span => farm.crossings(cableway.line(span)))

  var found = Bill {}
  for span in 1..cableway.size() {
    found.length += cableway.line(span).length()
    found.crossings += farm.crossings(cableway.line(span))
  }

  found
}

pub fn cost(farm: Farm, cableway: Cableway) -> Int {
  claim result == 10 * bill(farm, cableway).length + 150_00 * bill(farm, cableway).crossings

  bill(farm, cableway).total()
}

// Prices are shown, and compared for stars, in whole dollars.
pub fn dollars(cents: Int) -> Int {
  claim if cents >= 0 { result * 100 - 50 <= cents < result * 100 + 50 }

  (cents + 50) / 100
}

// A sum as the page writes it, from cents or from whole dollars.
pub fn money(cents: Int) -> Text { dollars_text(dollars(cents)) }
pub fn dollars_text(amount: Int) -> Text { "${amount.with_commas()}" }
