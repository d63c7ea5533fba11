// What crates cost. Those that have no price are counted apart, so that they never pass for free.
import ./prices { Price }

// `cents` is what the `priced` crates come to.
pub data Cost { cents: Int, priced: Int, unpriced: Int }

pub fn Cost.of(crates: Int, price: Price?) -> Cost {
  claim result.priced + result.unpriced == crates
  claim if price is some(euros) {
    result.cents == crates * euros.units and result.unpriced == 0
  } else {
    result.cents == 0 and result.unpriced == crates
  }

  euros = price else return Cost { cents: 0, priced: 0, unpriced: crates }
  Cost { cents: crates * euros.units, priced: crates, unpriced: 0 }
}
