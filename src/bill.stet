// What a month comes to. It's saved as the month is closed, and until then it's worked out afresh.
import time { Date, YearMonth }
import ./ledger { Evidence }
import ./stays { Tally }
import ./tariff { Pesos }

// Some nights, and what each kind comes to.
pub data Charges { tally: Tally, witnessed_amount: Pesos, inferred_amount: Pesos, amount: Pesos }

// One number's nights in a row. `carrier_id` is none if their stay is unassigned.
pub data Line {
  number: Text,
  carrier_id: Text?,
  first: Date,
  last: Date,
  inferred_nights: List<Date>,  // The others are witnessed.
  is_credit: Bool,
  charges: Charges,
} where first <= last

pub fn Line.has(self, night: Date) -> Bool { @first <= night <= @last }

pub fn Line.meets(self, month: YearMonth) -> Bool {
  @first <= month.last_day() and month.first_day() <= @last
}

pub fn Line.evidence_on(self, night: Date) -> Evidence {
  if @inferred_nights.has(night) { :inferred } else { :witnessed }
}

// The line that takes this one back. Its amounts are negative, and its counts of nights aren't.
pub fn Line.as_credit(self) -> Line {
  Charges { tally, witnessed_amount, inferred_amount, amount } = @charges
  charges = Charges {
    tally,
    witnessed_amount: -witnessed_amount,
    inferred_amount: -inferred_amount,
    amount: -amount,
  }

  Line { ..self, is_credit: true, charges }
}

// How a night was charged, or none if it never was or has since been credited. `posted` is what
// closed statements have for one carrier and number, in the order that they were closed.
pub fn standing(posted: [Line], night: Date) -> Evidence? {
  latest = try posted.last_where(line => line.has(night))
  if latest.is_credit { none } else { latest.evidence_on(night) }
}

// `lines` are for the month's own nights, and `adjustments` for those of earlier months.
pub data Bill { lines: List<Line> = [], adjustments: List<Line> = [] }

pub fn Bill.only(take self, is_kept: fn(Line) -> Bool) -> Bill {
  claim identical(result.lines, (old @lines).filter(is_kept))
  claim identical(result.adjustments, (old @adjustments).filter(is_kept))

  @lines.retain(is_kept)
  @adjustments.retain(is_kept)
  self
}

pub fn Bill.filter(self, is_kept: fn(Line) -> Bool) -> List<Line> {
  claim identical(result, (@lines + @adjustments).filter(is_kept))

  @lines.filter(is_kept) + @adjustments.filter(is_kept)
}

pub fn Bill.first_night(self) -> Date? {
  claim every line in @lines + @adjustments { result is some(night) and night <= line.first }

  (@lines.map(line => line.first) + @adjustments.map(line => line.first)).min()
}

// `date` is the day that the month was closed, on the yard's clock.
pub data Closing { date: Date, bill: Bill }

// ## For the claims

pub spec fn Bill.share_of(self, carrier_id: Str) -> Bill {
  Bill {
    lines: @lines.filter(line => line.carrier_id == carrier_id),
    adjustments: @adjustments.filter(line => line.carrier_id == carrier_id),
  }
}

pub spec fn Line.is_for(self, carrier_id: Str, trailer: Str, night: Date) -> Bool {
  @carrier_id == carrier_id and @number == trailer and @first <= night <= @last
}

// A charge stands once it's on a statement, until a later one credits it. This is how it was made.
pub spec fn charge_in(lines: [Line], carrier_id: Str, trailer: Str, night: Date) -> Evidence? {
  latest = try lines.last_where(line => line.is_for(carrier_id, trailer, night))
  if latest.is_credit { none } else { latest.evidence_on(night) }
}

// How often these lines charge a carrier for a trailer's night, less how often they credit it.
pub spec fn times_charged(lines: [Line], carrier_id: Str, trailer: Str, night: Date) -> Int {
  lines.sum(line => if not line.is_for(carrier_id, trailer, night) {
    0
  } else if line.is_credit {
    -1
  } else {
    1
  })
}
