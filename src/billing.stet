// What each carrier owes for a month. A stay that crosses into the next month is split there.
import fields
import time { Date, YearMonth }
import server/backend { Now, User }
import ./carriers
import ./ledger { Ledger }
import ./state { State }
import ./stays { Tally }
import ./tariff { Pesos }
import ./trailers

// Some nights, and what each kind comes to.
pub data Charges { tally: Tally, witnessed_amount: Pesos, inferred_amount: Pesos, amount: Pesos }

pub data Line { number: Text, carrier_id: Text?, first: Date, last: Date, charges: Charges }

pub Line is fields.Fields

// A line for each stay that the user may see.
fn lines_of(db: State, user: User, ledger: Ledger, month: YearMonth) -> List<Line> {
  (first, last, prices) = (month.first_day(), month.last_day(), db.tariff())
  stays.trailers_between(ledger, first, last).flat_map(number => {
    stays.of_trailer(ledger, number, first, last).map(stay => Line {
      number,
      carrier_id: db.owner_of(user, number),
      first: stay.first(),
      last: stay.last(),
      charges: charges_for(stay, prices),
    })
  })
}

fn charges_for(stay: stays.Stay, prices: tariff.Tariff) -> Charges {
  witnessed = stay.nights.filter(billed => billed.evidence == :witnessed)
  witnessed_amount = witnessed.sum(billed => prices.price_on(billed.night))
  amount = stay.nights.sum(billed => prices.price_on(billed.night))
  Charges {
    tally: Tally.of([stay]),
    witnessed_amount,
    inferred_amount: amount - witnessed_amount,
    amount,
  }
}

fn total_of(lines: [Line]) -> Charges {
  Charges {
    tally: Tally {
      witnessed: lines.sum(line => line.charges.tally.witnessed),
      inferred: lines.sum(line => line.charges.tally.inferred),
    },
    witnessed_amount: lines.sum(line => line.charges.witnessed_amount),
    inferred_amount: lines.sum(line => line.charges.inferred_amount),
    amount: lines.sum(line => line.charges.amount),
  }
}

pub data Period {
  month: YearMonth,
  is_latest: Bool,
  is_open: Bool,  // whether its last nights still await a walk
  has_price: Bool,
}

// With no month, this is the one that the latest night is in.
fn period_of(db: State, now: Moment, asked: YearMonth?) -> Period {
  latest = db.clock.latest_night(now).year_month()
  month = asked else latest
  Period {
    month,
    is_latest: month >= latest,
    is_open: not db.is_billed_from(month.last_day()),
    has_price: db.opening_price is not none,
  }
}

pub data Statement { carrier: Text, period: Period, lines: List<Line>, total: Charges }

export query statement(
  user: User,
  db: State,
  now: Now,
  carrier_id: Text,
  month: YearMonth?,
) -> Statement {
  carrier = db.carrier_name(user, carrier_id)
  period = period_of(db, now, month)
  var lines = lines_of(db, user, db.ledger(user), period.month)
  lines.retain(line => line.carrier_id == carrier_id)
  Statement { carrier, period, total: total_of(lines), lines }
}

// `carrier_id` is none for the trailers that haven't been assigned.
pub data Balance { carrier_id: Text?, carrier: Text, charges: Charges }

pub Balance is fields.Fields

pub data Overview { period: Period, balances: List<Balance>, total: Charges }

export query overview(user: User, db: State, now: Now, month: YearMonth?) -> Overview {
  state.permit(user, :manage)
  period = period_of(db, now, month)
  lines = lines_of(db, user, db.ledger(user), period.month)
  var balances = carriers.visible_to(db, user).map(carrier => Balance {
    carrier_id: carrier.id,
    carrier: carrier.name,
    charges: total_of(lines.filter(line => line.carrier_id == carrier.id)),
  })

  unassigned = lines.filter(line => line.carrier_id is none)
  if not unassigned.is_empty() {
    balances.push(Balance {
      carrier_id: none,
      carrier: trailers.no_carrier,
      charges: total_of(unassigned),
    })
  }

  Overview { period, balances, total: total_of(lines) }
}
