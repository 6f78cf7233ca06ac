// A full harvest earns stars by how its cost compares with the foreman's. These are whole dollars,
// so that the stars agree with the prices that the player sees.

pub fn two_star_price(quote: Int) -> Int { quote * 110 / 100 }
pub fn three_star_price(quote: Int) -> Int { quote * 102 / 100 }

pub fn stars_for(price: Int, quote: Int) -> Int {
  claim 1 <= result <= 3
  claim if quote >= 0 { (result >= 2) == ((price - quote) * 10 <= quote) }
  claim if quote >= 0 { (result == 3) == ((price - quote) * 50 <= quote) }

  if price <= three_star_price(quote) { 3 } else if price <= two_star_price(quote) { 2 } else { 1 }
}

expect [900, 1020, 1021, 1100, 1101].map(price => stars_for(price, 1000)) == [3, 3, 2, 2, 1]
