// What it means for a bill to be right, going by the saved lists and prices.
part of billing

// The lines have each of these nights that's billed in the month, once, and no other.
spec fn are_the_lines(
  db: State,
  month: YearMonth,
  lines: [Line],
  is_included: fn(Str, Date) -> Bool,
) -> Bool {
  (every line in lines {
    is_right(db, line) and is_in(month, line) and has_only(line, is_included)
  })
    and have_no_night_twice(lines)
    and every trailer: Text { have_every_night(db, month, trailer, lines, is_included) }
}

spec fn has_only(line: Line, is_included: fn(Str, Date) -> Bool) -> Bool {
  every night: Date {
    if line.first <= night <= line.last { is_included(line.number, night) }
  }
}

// No night falls between two months' bills, or is on both.
pub proof fn a_night_is_in_one_month(night: Date, month: YearMonth) {
  claim (month.first_day() <= night <= month.last_day()) == (month == night.year_month())
}

// The line is for one trailer's billed nights in a row, and names their carrier.
// It counts and prices the two kinds of night separately.
spec fn is_right(db: State, line: Line) -> Bool {
  opaque

  claim if result {
    line.first <= line.last and db.has_owner(line.number, line.first, line.carrier_id)
  }

  Line { number, carrier_id, first, last, charges, .. } = line
  first <= last
    and (every night: Date {
      if first <= night <= last {
        db.billed_as(number, night) is not none and db.has_owner(number, night, carrier_id)
      }
    })
    and charges.tally.witnessed == nights_of(db, number, first, last, :witnessed).size
    and charges.tally.inferred == nights_of(db, number, first, last, :inferred).size
    and charges.witnessed_amount.units
      == nights_of(db, number, first, last, :witnessed).sum(night => db.price_for(night))
    and charges.inferred_amount.units
      == nights_of(db, number, first, last, :inferred).sum(night => db.price_for(night))
    and charges.amount.units == charges.witnessed_amount.units + charges.inferred_amount.units
}

spec fn is_in(month: YearMonth, line: Line) -> Bool {
  month.first_day() <= line.first and line.last <= month.last_day()
}

spec fn nights_of(db: State, trailer: Str, first: Date, last: Date, kind: Evidence) -> List<Date> {
  calendar(first, last).filter(night => db.billed_as(trailer, night) == kind)
}

spec fn calendar(first: Date, last: Date) -> List<Date> {
  range_list(first.day_number(), last.day_number() + 1).map(day => time.date_of_epoch_day(day))
}

spec fn have_every_night(
  db: State,
  month: YearMonth,
  trailer: Str,
  lines: [Line],
  is_included: fn(Str, Date) -> Bool,
) -> Bool {
  every night: Date {
    if month.first_day() <= night <= month.last_day()
        and db.billed_as(trailer, night) is not none
        and is_included(trailer, night) {
      any line in lines { line.number == trailer and line.first <= night <= line.last }
    }
  }
}

spec fn have_no_night_twice(lines: [Line]) -> Bool {
  every j in 0..lines.size {
    every i in 0..j {
      lines[i].number != lines[j].number or lines[i].last < lines[j].first
    }
  }
}

spec fn is_total(total: Charges, lines: [Line]) -> Bool {
  total.tally.witnessed == lines.sum(line => line.charges.tally.witnessed)
    and total.tally.inferred == lines.sum(line => line.charges.tally.inferred)
    and total.witnessed_amount.units == lines.sum(line => line.charges.witnessed_amount.units)
    and total.inferred_amount.units == lines.sum(line => line.charges.inferred_amount.units)
    and total.amount.units == lines.sum(line => line.charges.amount.units)
}

// There's a row for each line, with its dates and figures.
spec fn are_the_rows(db: State, user: User, rows: [Row], lines: [Line]) -> Bool {
  is_permutation(rows, lines.map(line => shown_as(db, user, line)))
}

spec fn shown_as(db: State, user: User, line: Line) -> Row {
  Line { number, first, last, is_credit, charges, .. } = line
  is_shown = user.role == Role.manager.rank() or any id: Text {
    db.acts_for(user, id) and is_near_theirs(db, id, number, first, last)
  }

  Row { number: if is_shown { some(number) } else { none }, first, last, is_credit, charges }
}

// The trailer is that carrier's on one of these nights, or on the one just before or after them.
spec fn is_near_theirs(db: State, carrier_id: Str, trailer: Str, first: Date, last: Date) -> Bool {
  any night: Date {
    first.day_number() - 1 <= night.day_number() <= last.day_number() + 1
      and db.belongs_to(trailer, night, carrier_id)
  }
}

// Each line is in just one balance, which is its carrier's, or the one for no carrier.
spec fn are_the_balances(balances: [Balance], lines: [Line]) -> Bool {
  balances.all_distinct(balance => balance.carrier_id)
    and (every balance in balances { is_balance(balance, lines) })
    and every line in lines { has_balance(balances, line) }
}

spec fn has_balance(balances: [Balance], line: Line) -> Bool {
  any balance in balances { balance.carrier_id == line.carrier_id }
}

spec fn is_balance(balance: Balance, lines: [Line]) -> Bool {
  is_total(balance.charges, lines.filter(line => line.carrier_id == balance.carrier_id))
}

// ## For the proofs

spec fn is_stay_of(db: State, trailer: Str, stay: Stay) -> Bool {
  every i, billed in stay.nights {
    billed.night.day_number() == stay.first().day_number() + i
      and db.billed_as(trailer, billed.night) == billed.evidence
  }
}

proof fn stay_has_its_nights(db: State, trailer: Str, stay: Stay, kind: Evidence) {
  require is_stay_of(db, trailer, stay)
  claim nights_of(db, trailer, stay.first(), stay.last(), kind)
    == stay.nights.filter(billed => billed.evidence == kind).map(billed => billed.night)
  claim every night: Date {
    if stay.first() <= night <= stay.last() { db.billed_as(trailer, night) is not none }
  }

  prove calendar(stay.first(), stay.last()) == stay.nights.map(billed => billed.night)
  prove every night: Date {
    if stay.first() <= night <= stay.last() {
      stay.nights[night.day_number() - stay.first().day_number()].night == night
    }
  }
}

proof fn balances_add_up(balances: [Balance], lines: [Line]) {
  claim if are_the_balances(balances, lines) {
    balances.sum(balance => balance.charges.amount.units) == amount_of(lines)
  }

  if not are_the_balances(balances, lines) { return }
  shares_add_up(balances, lines)
  filter_all(lines, line => has_balance(balances, line))
}

proof fn shares_add_up(balances: [Balance], lines: [Line]) {
  require balances.all_distinct(balance => balance.carrier_id)
  require every balance in balances { is_balance(balance, lines) }
  claim balances.sum(balance => balance.charges.amount.units)
    == amount_of(lines.filter(line => has_balance(balances, line)))

  last = balances.last() else return
  earlier = balances[..balances.size - 1]
  shares_add_up(earlier, lines)
  amounts_split(
    lines,
    line => has_balance(balances, line),
    line => has_balance(earlier, line),
    line => line.carrier_id == last.carrier_id,
  )
}

proof fn amounts_split(
  lines: [Line],
  whole: fn(Line) -> Bool,
  a: fn(Line) -> Bool,
  b: fn(Line) -> Bool,
) {
  require every line in lines {
    whole(line) == (a(line) or b(line)) and not (a(line) and b(line))
  }

  claim amount_of(lines.filter(whole)) == amount_of(lines.filter(a)) + amount_of(lines.filter(b))
}

spec fn amount_of(lines: [Line]) -> Int { lines.sum(line => line.charges.amount.units) }
