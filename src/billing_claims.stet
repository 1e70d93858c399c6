// What it means for a bill to be right, going by the saved lists and prices. billing_proofs.stet
// has the lemmas that show it.
part of billing

// The lines have each of these nights that's billed in the month, once, and no other.
spec fn are_the_lines(
  db: State,
  month: YearMonth,
  lines: [Line],
  is_included: fn(Str, Date) -> Bool,
) -> Bool {
  (every line in lines {
    is_right(db, line) and is_in(month, line) and has_only(line, is_included)
  })
    and have_no_night_twice(lines)
    and every trailer: Text { have_every_night(db, month, trailer, lines, is_included) }
}

spec fn has_only(line: Line, is_included: fn(Str, Date) -> Bool) -> Bool {
  every night: Date {
    if line.first <= night <= line.last { is_included(line.number, night) }
  }
}

// The line is for one trailer's billed nights in a row, and names their carrier.
// It counts and prices the two kinds of night separately.
spec fn is_right(db: State, line: Line) -> Bool {
  opaque

  claim if result {
    line.first <= line.last and db.has_owner(line.number, line.first, line.carrier_id)
  }

  Line { number, carrier_id, first, last, .. } = line
  first <= last
    and not line.is_credit
    and (every night: Date {
      if first <= night <= last {
        db.billed_as(number, night) == line.evidence_on(night)
          and db.has_owner(number, night, carrier_id)
      }
    })
    and adds_up(db, line)
}

// Each night is counted as the line says, at its own price. A credit's amounts are negative.
spec fn adds_up(db: State, line: Line) -> Bool {
  opaque

  (charges, sign) = (line.charges, if line.is_credit { -1 } else { 1 })
  charges.tally.witnessed == nights_of(line, :witnessed).size
    and charges.tally.inferred == nights_of(line, :inferred).size
    and charges.witnessed_amount.units
      == sign * nights_of(line, :witnessed).sum(night => db.price_for(night))
    and charges.inferred_amount.units
      == sign * nights_of(line, :inferred).sum(night => db.price_for(night))
    and charges.amount.units == charges.witnessed_amount.units + charges.inferred_amount.units
}

spec fn is_in(month: YearMonth, line: Line) -> Bool {
  month.first_day() <= line.first and line.last <= month.last_day()
}

spec fn nights_of(line: Line, kind: Evidence) -> List<Date> {
  calendar(line.first, line.last).filter(night => line.evidence_on(night) == kind)
}

spec fn calendar(first: Date, last: Date) -> List<Date> {
  range_list(first.day_number(), last.day_number() + 1).map(day => time.date_of_epoch_day(day))
}

spec fn have_every_night(
  db: State,
  month: YearMonth,
  trailer: Str,
  lines: [Line],
  is_included: fn(Str, Date) -> Bool,
) -> Bool {
  every night: Date {
    if month.first_day() <= night <= month.last_day()
        and db.billed_as(trailer, night) is not none
        and is_included(trailer, night) {
      any line in lines { line.number == trailer and line.first <= night <= line.last }
    }
  }
}

spec fn have_no_night_twice(lines: [Line]) -> Bool {
  every j in 0..lines.size {
    every i in 0..j {
      lines[i].number != lines[j].number or lines[i].last < lines[j].first
    }
  }
}

spec fn is_total(total: Charges, lines: [Line]) -> Bool {
  total.tally.witnessed == lines.sum(line => line.charges.tally.witnessed)
    and total.tally.inferred == lines.sum(line => line.charges.tally.inferred)
    and total.witnessed_amount.units == lines.sum(line => line.charges.witnessed_amount.units)
    and total.inferred_amount.units == lines.sum(line => line.charges.inferred_amount.units)
    and total.amount.units == lines.sum(line => line.charges.amount.units)
}

spec fn amount_of(lines: [Line]) -> Int { lines.sum(line => line.charges.amount.units) }

// ## Adjustments

// How a night has to be charged, or with `is_credit` credited, or none if it doesn't.
spec fn needed_adjustment(
  db: State,
  carrier_id: Str,
  trailer: Str,
  night: Date,
  is_credit: Bool,
) -> Evidence? {
  if not db.has_closed(night.year_month()) { return none }
  standing = bill.charge_in(db.posted(), carrier_id, trailer, night)
  if db.belongs_to(trailer, night, carrier_id) {
    if not is_credit and standing is none { db.billed_as(trailer, night) } else { none }
  } else {
    if is_credit { standing } else { none }
  }
}

// It's a whole run of one number's nights within one month, which all have to be charged or all
// have to be credited.
spec fn is_adjustment(db: State, line: Line) -> Bool {
  opaque

  claim if result { line.first <= line.last and line.carrier_id is not none }

  Line { number, first, last, is_credit, .. } = line
  id = line.carrier_id else return false
  month = first.year_month()
  first <= last
    and is_in(month, line)
    and (every night: Date {
      if first <= night <= last {
        needed_adjustment(db, id, number, night, is_credit) == line.evidence_on(night)
      }
    })
    and (every night: Date {
      if is_beside(month, line, night) {
        needed_adjustment(db, id, number, night, is_credit) is none
      }
    })
    and adds_up(db, line)
}

spec fn is_beside(month: YearMonth, line: Line, night: Date) -> Bool {
  month.first_day() <= night <= month.last_day()
    and (night.day_number() == line.first.day_number() - 1
      or night.day_number() == line.last.day_number() + 1)
}

// The lines have each night that has to be adjusted for these carriers, once, and no other.
spec fn are_the_adjustments(db: State, lines: [Line], is_included: fn(Str) -> Bool) -> Bool {
  (every line in lines {
    is_adjustment(db, line) and line.carrier_id is some(id) and is_included(id)
  })
    and are_apart(lines)
    and every id: Text, trailer: Text, night: Date {
      if is_included(id) and needs_adjusting(db, id, trailer, night) {
        any line in lines { line.is_for(id, trailer, night) }
      }
    }
}

spec fn needs_adjusting(db: State, carrier_id: Str, trailer: Str, night: Date) -> Bool {
  opaque

  needed_adjustment(db, carrier_id, trailer, night, true) is not none
    or needed_adjustment(db, carrier_id, trailer, night, false) is not none
}

// No two lines have the same night for the same carrier and trailer.
spec fn are_apart(lines: [Line]) -> Bool {
  every j in 0..lines.size {
    every i in 0..j {
      lines[i].carrier_id != lines[j].carrier_id
        or lines[i].number != lines[j].number
        or lines[i].last < lines[j].first
        or lines[j].last < lines[i].first
    }
  }
}

// ## Whole bills

// It's all that the user may see of a month. A closed one is as it was saved, and only the first
// that isn't has adjustments.
pub spec fn is_visible_bill(db: State, user: User, month: YearMonth, drawn: Bill) -> Bool {
  if db.has_closed(month) {
    saved = db.saved_bill(month)
    return identical(drawn.lines, saved.lines.filter(line => db.may_read(user, line)))
      and identical(drawn.adjustments, saved.adjustments.filter(line => db.may_read(user, line)))
  }

  are_the_lines(db, month, drawn.lines, (trailer, night) => db.is_shown_to(user, trailer, night))
    and if db.is_first_unclosed(month) {
      are_the_adjustments(db, drawn.adjustments, id => db.acts_for(user, id))
    } else {
      drawn.adjustments.is_empty()
    }
}

// The same, for one carrier.
spec fn is_carrier_bill(db: State, carrier_id: Str, month: YearMonth, drawn: Bill) -> Bool {
  opaque

  if db.has_closed(month) {
    saved = db.saved_bill(month)
    return identical(drawn.lines, saved.lines.filter(line => line.carrier_id == carrier_id))
      and identical(
        drawn.adjustments,
        saved.adjustments.filter(line => line.carrier_id == carrier_id),
      )
  }

  are_the_lines(
    db,
    month,
    drawn.lines,
    (trailer, night) => db.belongs_to(trailer, night, carrier_id),
  )
    and if db.is_first_unclosed(month) {
      are_the_adjustments(db, drawn.adjustments, id => id == carrier_id)
    } else {
      drawn.adjustments.is_empty()
    }
}

// Over the closed statements and the adjustments on the next, charges less credits, a carrier pays
// exactly once for each night of a closed month that's now theirs, and for no other night. Each
// later night is on its own month's lines.
spec fn pays_once(db: State, carrier_id: Str, month: YearMonth, drawn: Bill) -> Bool {
  opaque

  if db.has_sound_books() and db.is_first_unclosed(month) {
    every trailer: Text, night: Date {
      bill.times_charged(db.posted() + drawn.adjustments, carrier_id, trailer, night)
        == if night < month.first_day() and db.belongs_to(trailer, night, carrier_id) {
          1
        } else {
          0
        }
    }
  }
}

// The statement gives the bill's dates and figures, and what they come to.
spec fn shows(db: State, user: User, carrier_id: Str, shown: Statement, drawn: Bill) -> Bool {
  is_for_manager = user.role == Role.manager.rank()
  are_the_rows(db, carrier_id, is_for_manager, shown.lines, drawn.lines)
    and are_the_rows(db, carrier_id, is_for_manager, shown.adjustments, drawn.adjustments)
    and is_total(shown.total, drawn.lines)
    and shown.adjusted.units == amount_of(drawn.adjustments)
    and shown.due.units == amount_of(drawn.lines) + amount_of(drawn.adjustments)
}

// The mail gives what the bill comes to, and its rows unless there are more than 500.
spec fn sums_up(db: State, carrier_id: Str, summary: Summary, drawn: Bill) -> Bool {
  summary.total.units == amount_of(drawn.lines)
    and summary.adjusted.units == amount_of(drawn.adjustments)
    and summary.due.units == amount_of(drawn.lines) + amount_of(drawn.adjustments)
    and summary.row_count == drawn.lines.size + drawn.adjustments.size
    and if summary.row_count > 500 {
      summary.lines.is_empty() and summary.adjustments.is_empty()
    } else {
      are_the_rows(db, carrier_id, false, summary.lines, drawn.lines)
        and are_the_rows(db, carrier_id, false, summary.adjustments, drawn.adjustments)
    }
}

// There's a row for each of a carrier's lines, with its dates and figures.
spec fn are_the_rows(
  db: State,
  carrier_id: Str,
  is_for_manager: Bool,
  rows: [Row],
  lines: [Line],
) -> Bool {
  is_permutation(rows, lines.map(line => shown_as(db, carrier_id, is_for_manager, line)))
}

spec fn shown_as(db: State, carrier_id: Str, is_for_manager: Bool, line: Line) -> Row {
  Line { number, first, last, is_credit, charges, .. } = line
  is_shown = is_for_manager or is_near_theirs(db, carrier_id, number, first, last)
  Row { number: if is_shown { some(number) } else { none }, first, last, is_credit, charges }
}

spec fn have_no_rivals_number(db: State, carrier_id: Str, rows: [Row]) -> Bool {
  every row in rows {
    if row.number is some(number) { is_near_theirs(db, carrier_id, number, row.first, row.last) }
  }
}

// The trailer is that carrier's on one of these nights, or on the one just before or after them.
spec fn is_near_theirs(db: State, carrier_id: Str, trailer: Str, first: Date, last: Date) -> Bool {
  any night: Date {
    first.day_number() - 1 <= night.day_number() <= last.day_number() + 1
      and db.belongs_to(trailer, night, carrier_id)
  }
}

// Each line is in just one balance, which is its carrier's, or the one for no carrier.
spec fn are_the_balances(balances: [Balance], lines: [Line]) -> Bool {
  balances.all_distinct(balance => balance.carrier_id)
    and (every balance in balances { is_balance(balance, lines) })
    and every line in lines { has_balance(balances, line) }
}

spec fn has_balance(balances: [Balance], line: Line) -> Bool {
  any balance in balances { balance.carrier_id == line.carrier_id }
}

spec fn is_balance(balance: Balance, lines: [Line]) -> Bool {
  is_total(balance.charges, lines.filter(line => line.carrier_id == balance.carrier_id))
}

// A carrier owes their own lines and their adjustments, and nobody owes the unassigned stays.
spec fn has_amount_due(balance: Balance, drawn: Bill) -> Bool {
  balance.adjusted.units
      == amount_of(drawn.adjustments.filter(line => line.carrier_id == balance.carrier_id))
    and balance.due.units
      == if balance.carrier_id is none {
        0
      } else {
        balance.charges.amount.units + balance.adjusted.units
      }
}
