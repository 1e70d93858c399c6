// What each carrier owes for a month. A stay that crosses into the next month is split there.
part billing_adjustments
part billing_claims
part billing_lines
part billing_proofs
part billing_rows
part billing_summary

import fields
import time { Date, YearMonth }
import server/backend { Now, User }
import server/members { Member }
import ./bill { Bill, Charges, Line }
import ./carriers { Carrier }
import ./ledger { Evidence, Ledger }
import ./ownership { OwnedStay, OwnedStays }
import ./roles { Role }
import ./state { State }
import ./stays { Run, Tally }
import ./tariff { Pesos, Tariff }
import ./trailers

pub data Period {
  month: YearMonth,
  is_latest: Bool,
  closed_on: Date?,
  awaits_a_walk: Bool,  // whether its last night is after the latest walk, and it isn't closed
  has_price: Bool,
}

// With no month, this is the one that the latest night is in.
fn period_of(db: State, now: Moment, asked: YearMonth?) -> Period {
  claim (result.closed_on is not none) == db.has_closed(result.month)
  claim if asked is some(month) { result.month == month }

  latest = db.clock.latest_night(now).year_month()
  month = asked else latest
  Period {
    month,
    is_latest: month >= latest,
    closed_on: db.closing_date(month),
    awaits_a_walk: not db.is_closed(month) and not db.is_billed_from(month.last_day()),
    has_price: db.opening_price is not none,
  }
}

// All of a month's bill that's on the user's statements.
fn visible_bill(
  db: State,
  user: User,
  ledger: Ledger,
  owned: OwnedStays,
  month: YearMonth,
) -> Bill {
  proved require state.is_allowed(user, :see_stays)
  proved require db.is_ledger_for(user, ledger) and db.are_stays_for(user, owned)
  claim succeeds
  claim if succeeds { is_visible_bill(db, user, month, result) }

  if db.is_closed(month) { return db.closed_bill(user, month) }
  Bill {
    lines: month_lines(db, user, ledger, owned, month),
    adjustments: if db.next_to_close() == month {
      pending_adjustments(db, user, ledger, owned)
    } else {
      []
    },
  }
}

// The last three are as in `Totals`.
pub data Statement {
  carrier: Text,
  period: Period,
  lines: List<Row>,
  adjustments: List<Row>,
  total: Charges,
  adjusted: Pesos,
  due: Pesos,
}

export query statement(
  user: User,
  db: State,
  now: Now,
  carrier_id: Text,
  month: YearMonth?,
) -> Statement {
  claim succeeds == (db.has_carrier(carrier_id) and db.acts_for(user, carrier_id))
  claim if succeeds {
    any drawn: Bill {
      is_carrier_bill(db, carrier_id, result.period.month, drawn)
        and shows(db, user, carrier_id, result, drawn)
        and pays_once(db, carrier_id, result.period.month, drawn)
    }
  }

  // A carrier is never shown another carrier's trailer.
  claim if succeeds and user.role != Role.manager.rank() {
    have_no_rivals_number(db, carrier_id, result.lines + result.adjustments)
  }

  claim if succeeds and month is some(asked) { result.period.month == asked }

  carrier = db.carrier_name(user, carrier_id)
  period = period_of(db, now, month)
  (ledger, owned) = db.ledger(user)
  drawn = carrier_bill(db, user, ledger, owned, period.month, carrier_id)
  Totals { total, adjusted, due } = add_up(drawn)
  is_manager = state.is_allowed(user, :manage)
  shown = Statement {
    carrier,
    period,
    lines: rows_for(db, carrier_id, owned, drawn.lines, is_for_manager: is_manager),
    adjustments: rows_for(db, carrier_id, owned, drawn.adjustments, is_for_manager: is_manager),
    total,
    adjusted,
    due,
  }

  prove shows(db, user, carrier_id, shown, drawn)
  proof rows_are_theirs(db, carrier_id, shown.lines, drawn.lines)
  proof rows_are_theirs(db, carrier_id, shown.adjustments, drawn.adjustments)
  shown
}

// One carrier's share of a month's bill.
fn carrier_bill(
  db: State,
  user: User,
  ledger: Ledger,
  owned: OwnedStays,
  month: YearMonth,
  carrier_id: Str,
) -> Bill {
  proved require db.acts_for(user, carrier_id)
  proved require db.is_ledger_for(user, ledger) and db.are_stays_for(user, owned)
  claim succeeds
  claim if succeeds {
    is_carrier_bill(db, carrier_id, month, result) and pays_once(db, carrier_id, month, result)
  }

  whole = visible_bill(db, user, ledger, owned, month)
  spec all = whole
  drawn = whole.only(line => line.carrier_id == carrier_id)
  proof a_carriers_share(db, user, month, carrier_id, all, drawn)
  proof closed_nights_are_paid_once(db, carrier_id, month, drawn)
  drawn
}

// `carrier_id` is none for the stays that haven't been assigned, for which nothing is due.
pub data Balance { carrier_id: Text?, carrier: Text, charges: Charges, adjusted: Pesos, due: Pesos }

pub Balance is fields.Fields

// What the manager decides on in closing a month. `balances` goes by the carriers' ids and leaves
// out those with nothing, so that adding or renaming a carrier changes no figure.
pub data Figures {
  month: YearMonth,
  owed: Pesos,
  unassigned: Pesos,
  balances: List<(Text?, Charges, Pesos)>,  // each with its adjustments' total
}

pub data Overview { period: Period, balances: List<Balance>, total: Charges, figures: Figures }

export query overview(user: User, db: State, now: Now, month: YearMonth?) -> Overview {
  claim succeeds == (user.role == Role.manager.rank())
  claim if succeeds and db.has_every_owner() and db.has_every_payer() {
    any drawn: Bill {
      is_visible_bill(db, user, result.period.month, drawn)
        and is_total(result.total, drawn.lines)
        and are_the_balances(result.balances, drawn.lines)
        and every balance in result.balances { has_amount_due(balance, drawn) }
    }
  }

  // No money goes missing between the carriers, and none is asked of two.
  claim if succeeds and db.has_every_owner() and db.has_every_payer() {
    result.balances.sum(balance => balance.charges.amount.units) == result.total.amount.units
  }

  claim if succeeds and month is some(asked) { result.period.month == asked }

  state.permit(user, :manage)
  period = period_of(db, now, month)
  (ledger, owned) = db.ledger(user)
  bill = visible_bill(db, user, ledger, owned, period.month)
  lines = bill.lines
  balances = balances_of(carriers.visible_to(db, user), bill)
  prove if db.has_every_owner() and db.has_every_payer() { are_the_balances(balances, lines) }
  proof balances_add_up(balances, lines)
  Overview { period, total: total_of(lines), figures: figures_of(period.month, balances), balances }
}

// The whole yard's bill for a month, and the figures that Billing gives for it.
pub fn draw_up(db: State, user: User, month: YearMonth) -> (Bill, Figures) {
  claim succeeds == (user.role == Role.manager.rank())
  claim if succeeds { is_visible_bill(db, user, month, result.0) }

  state.permit(user, :manage)
  (ledger, owned) = db.ledger(user)
  bill = visible_bill(db, user, ledger, owned, month)
  figures = figures_of(month, balances_of(carriers.visible_to(db, user), bill))
  (bill, figures)
}

fn figures_of(month: YearMonth, balances: [Balance]) -> Figures {
  in_use = balances
    .filter(it => it.charges.tally != Tally {} or it.adjusted != 0)
    .sorted_by(it => it.carrier_id else "")
  Figures {
    month,
    owed: balances.sum(it => it.due),
    unassigned: balances.filter(it => it.carrier_id is none).sum(it => it.charges.amount),
    balances: in_use.map(it => (copy it.carrier_id, it.charges, it.adjusted)),
  }
}

fn balances_of(known: [Carrier], bill: Bill) -> List<Balance> {
  claim if known.all_distinct(carrier => carrier.id) and every line in bill.lines {
    line.carrier_id is none or any carrier in known { line.carrier_id == carrier.id }
  } {
    are_the_balances(result, bill.lines)
  }

  claim every balance in result { has_amount_due(balance, bill) }

  var balances = known.map(carrier => balance_of(carrier.id, carrier.name, bill))
  if bill.lines.any(line => line.carrier_id is none) {
    balances.push(balance_of(none, trailers.no_carrier, bill))
  }

  balances
}

fn balance_of(carrier_id: Text?, carrier: Str, bill: Bill) -> Balance {
  claim result.carrier_id == carrier_id and is_balance(result, bill.lines)
  claim has_amount_due(result, bill)

  charges = total_of(bill.lines.filter(line => line.carrier_id == carrier_id))
  adjusted = total_of(bill.adjustments.filter(line => line.carrier_id == carrier_id)).amount
  due = if carrier_id is none { 0 } else { charges.amount + adjusted }
  Balance { carrier_id, carrier, charges, adjusted, due }
}
