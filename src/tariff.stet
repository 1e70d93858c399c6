// What a night costs. An inferred night costs the same as a witnessed one.
import time { Date }

pub type Pesos = Decimal(2)
pub type Price = Pesos where 0 < it <= 100_000, "Enter a price from 0.01 to 100,000 pesos."

pub data PriceChange { key from: Date, price: Price }

// `opening` applies until the first change, and is none until the manager has set it.
pub data Tariff { opening: Price?, changes: List<PriceChange> }

pub fn Tariff.price_on(self, night: Date) -> Pesos {
  // It's the price of the latest change that has begun, whatever order they're in.
  claim if any change in @changes { change.from <= night } {
    any change in @changes {
      change.from <= night
        and result == change.price
        and every other in @changes { other.from <= change.from or other.from > night }
    }
  } else if @opening is some(price) {
    result == price
  } else {
    result == 0
  }

  latest = @changes.filter(change => change.from <= night).max_by(change => change.from)
  if latest is some(change) { return change.price }
  if @opening is some(price) { price } else { 0 }
}
