// What a month comes to. It's saved as the month is closed, and until then it's worked out afresh.
import time { Date }
import ./ledger { Evidence }
import ./stays { Tally }
import ./tariff { Pesos }

// Some nights, and what each kind comes to.
pub data Charges { tally: Tally, witnessed_amount: Pesos, inferred_amount: Pesos, amount: Pesos }

// One number's nights in a row. `carrier_id` is none if their stay is unassigned.
pub data Line {
  number: Text,
  carrier_id: Text?,
  first: Date,
  last: Date,
  inferred_nights: List<Date>,  // The others are witnessed.
  is_credit: Bool,
  charges: Charges,
}

pub fn Line.has(self, night: Date) -> Bool { @first <= night <= @last }

pub fn Line.evidence_on(self, night: Date) -> Evidence {
  if @inferred_nights.has(night) { :inferred } else { :witnessed }
}

// The line that takes this one back. Its amounts are negative, and its counts of nights aren't.
pub fn Line.as_credit(self) -> Line {
  Charges { tally, witnessed_amount, inferred_amount, amount } = @charges
  charges = Charges {
    tally,
    witnessed_amount: -witnessed_amount,
    inferred_amount: -inferred_amount,
    amount: -amount,
  }

  Line { ..self, is_credit: true, charges }
}

// How a night was charged, or none if it never was or has since been credited. `posted` is what
// closed statements have for one carrier and number, in the order that they were closed.
pub fn standing(posted: [Line], night: Date) -> Evidence? {
  latest = try posted.last_where(line => line.has(night))
  if latest.is_credit { none } else { latest.evidence_on(night) }
}

// `lines` are for the month's own nights, and `adjustments` for those of earlier months.
pub data Bill { lines: List<Line> = [], adjustments: List<Line> = [] }

pub fn Bill.only(take self, is_kept: fn(Line) -> Bool) -> Bill {
  @lines.retain(is_kept)
  @adjustments.retain(is_kept)
  self
}

pub fn Bill.filter(self, is_kept: fn(Line) -> Bool) -> List<Line> {
  @lines.filter(is_kept) + @adjustments.filter(is_kept)
}

pub fn Bill.first_night(self) -> Date? {
  (@lines.map(line => line.first) + @adjustments.map(line => line.first)).min()
}

// `date` is the day that the month was closed, on the yard's clock.
pub data Closing { date: Date, bill: Bill }
