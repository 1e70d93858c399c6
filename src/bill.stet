// What a month comes to. It's saved as the month is closed, and until then it's worked out afresh.
import time { Date }
import ./stays { Tally }
import ./tariff { Pesos }

// Some nights, and what each kind comes to.
pub data Charges { tally: Tally, witnessed_amount: Pesos, inferred_amount: Pesos, amount: Pesos }

// One number's nights in a row. `carrier_id` is none if their stay is unassigned.
pub data Line { number: Text, carrier_id: Text?, first: Date, last: Date, charges: Charges }

pub data Bill { lines: List<Line> = [] }

// `date` is the day that the month was closed, on the yard's clock.
pub data Closing { date: Date, bill: Bill }

pub fn Bill.only(take self, is_kept: fn(Line) -> Bool) -> Bill {
  @lines.retain(is_kept)
  self
}
