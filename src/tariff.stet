// What a night costs. An inferred night costs the same as a witnessed one.
import time { Date }

pub type Pesos = Decimal(2)
pub type Price = Pesos where 0 < it <= 100_000, "Enter a price from 0.01 to 100,000 pesos."

pub data PriceChange { key from: Date, price: Price }

// `opening` applies until the first change, and is none until the manager has set it.
pub data Tariff { opening: Price?, changes: List<PriceChange> }

pub fn Tariff.price_on(self, night: Date) -> Pesos {
  latest = @changes.filter(change => change.from <= night).max_by(change => change.from)
  if latest is some(change) { return change.price }
  if @opening is some(price) { price } else { 0 }
}
