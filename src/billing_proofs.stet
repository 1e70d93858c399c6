// Why the code draws up the bills that billing_claims.stet promises. No code runs any of this.
part of billing

// ## Lines

// No night falls between two months' bills, or is on both.
pub proof fn a_night_is_in_one_month(night: Date, month: YearMonth) {
  claim (month.first_day() <= night <= month.last_day()) == (month == night.year_month())
}

// The line has the run's nights, each of the kind that it is there.
spec fn is_made_of(line: Line, run: Run) -> Bool {
  line.first == run.first()
    and line.last == run.last()
    and every billed in run.nights { line.evidence_on(billed.night) == billed.evidence }
}

proof fn line_has_its_nights(line: Line, run: Run, kind: Evidence) {
  require stays.is_unbroken(run.nights) and is_made_of(line, run)
  claim nights_of(line, kind)
    == run.nights.filter(billed => billed.evidence == kind).map(billed => billed.night)

  prove calendar(run.first(), run.last()) == run.nights.map(billed => billed.night)
}

// ## Adjustments

spec fn is_visible_adjustment(db: State, user: User, line: Line) -> Bool {
  is_adjustment(db, line) and line.carrier_id is some(id) and db.acts_for(user, id)
}

spec fn cover_month(db: State, user: User, month: YearMonth, lines: [Line]) -> Bool {
  every id: Text, trailer: Text, night: Date {
    if db.acts_for(user, id)
        and month.first_day() <= night <= month.last_day()
        and needs_adjusting(db, id, trailer, night) {
      any line in lines { line.is_for(id, trailer, night) }
    }
  }
}

spec fn cover_account(db: State, month: YearMonth, account: Account, lines: [Line]) -> Bool {
  every night: Date {
    if account.carrier_id is some(id)
        and month.first_day() <= night <= month.last_day()
        and needs_adjusting(db, id, account.number, night) {
      any line in lines { line.is_for(id, account.number, night) }
    }
  }
}

spec fn has_the_charges(db: State, month: YearMonth, account: Account, posted: [Line]) -> Bool {
  opaque

  every night: Date {
    if account.carrier_id is some(id) and month.first_day() <= night <= month.last_day() {
      bill.standing(posted, night) == bill.charge_in(db.posted(), id, account.number, night)
    }
  }
}

// The lines are all of the account's charges for the month, or all of its credits.
spec fn are_the_runs(
  db: State,
  month: YearMonth,
  account: Account,
  is_credit: Bool,
  lines: [Line],
) -> Bool {
  (every line in lines {
    is_adjustment(db, line)
      and is_in(month, line)
      and account_of(line) == account
      and line.is_credit == is_credit
  })
    and are_apart(lines)
    and every night: Date {
      if account.carrier_id is some(id)
          and month.first_day() <= night <= month.last_day()
          and needed_adjustment(db, id, account.number, night, is_credit) is not none {
        any line in lines { line.has(night) }
      }
    }
}

// No night is both charged and credited.
proof fn charges_and_credits_fit(
  db: State,
  month: YearMonth,
  account: Account,
  charged: [Line],
  credited: [Line],
) {
  require are_the_runs(db, month, account, false, charged)
    and are_the_runs(db, month, account, true, credited)
  claim are_apart(charged + credited) and cover_account(db, month, account, charged + credited)

  prove every charge in charged {
    every credit in credited { charge.last < credit.first or credit.last < charge.first }
  } by {
    night = max(charge.first, credit.first)
    id = account.carrier_id else ""
    prove not charge.has(night) or db.belongs_to(account.number, night, id)
    prove not credit.has(night) or not db.belongs_to(account.number, night, id)
  }
}

proof fn charges_are_kept(
  db: State,
  user: User,
  month: YearMonth,
  account: Account,
  lines: [Line],
) {
  require account.carrier_id is some(id) and db.acts_for(user, id)
  require identical(
    lines,
    db.posted().filter(
      line => line.meets(month) and line.carrier_id is not none and db.may_read(user, line)
    ),
  )
  claim has_the_charges(db, month, account, lines.filter(line => account_of(line) == account))

  id = account.carrier_id else return
  prove every night: Date {
    if month.first_day() <= night <= month.last_day() {
      identical(
        lines.filter(line => account_of(line) == account).last_where(line => line.has(night)),
        db.posted().last_where(line => line.is_for(id, account.number, night)),
      )
    }
  } by {
    if month.first_day() <= night <= month.last_day() {
      filter_keeps_the_last(
        lines,
        line => account_of(line) == account,
        line => line.has(night),
        line => line.is_for(id, account.number, night),
      )
      filter_keeps_the_last(
        db.posted(),
        line => line.meets(month) and line.carrier_id is not none and db.may_read(user, line),
        line => line.is_for(id, account.number, night),
        line => line.is_for(id, account.number, night),
      )
    }
  }
}

proof fn filter_keeps_the_last(
  lines: [Line],
  is_kept: fn(Line) -> Bool,
  then: fn(Line) -> Bool,
  both: fn(Line) -> Bool,
) {
  require every line in lines { both(line) == (is_kept(line) and then(line)) }
  claim identical(lines.filter(is_kept).last_where(then), lines.last_where(both))

  if lines.size > 0 {
    filter_keeps_the_last(lines[..lines.size - 1], is_kept, then, both)
  }
}

proof fn credit_adds_up(db: State, line: Line, credit: Line) {
  require adds_up(db, line) and not line.is_credit and identical(credit, line.as_credit())
  claim adds_up(db, credit)

  days = calendar(line.first, line.last)
  filter_same(
    days,
    night => line.evidence_on(night) == :witnessed,
    night => credit.evidence_on(night) == :witnessed,
  )
  filter_same(
    days,
    night => line.evidence_on(night) == :inferred,
    night => credit.evidence_on(night) == :inferred,
  )
}

proof fn a_run_is_an_adjustment(
  db: State,
  month: YearMonth,
  line: Line,
  evidence_on: fn(Date) -> Evidence?,
) {
  require is_in(month, line) and adds_up(db, line)
  require line.carrier_id is some(id) and every night: Date {
    if month.first_day() <= night <= month.last_day() {
      evidence_on(night) == needed_adjustment(db, id, line.number, night, line.is_credit)
    }
  }

  require every night: Date {
    if line.has(night) { evidence_on(night) == line.evidence_on(night) }
  }

  require every night: Date {
    if is_beside(month, line, night) { evidence_on(night) is none }
  }

  claim is_adjustment(db, line)

  a_night_is_in_one_month(line.first, month)
}

// ## One carrier's share

proof fn a_carriers_share(
  db: State,
  user: User,
  month: YearMonth,
  carrier_id: Str,
  whole: Bill,
  share: Bill,
) {
  require db.acts_for(user, carrier_id) and is_visible_bill(db, user, month, whole)
  require identical(share.lines, whole.lines.filter(line => line.carrier_id == carrier_id))
  require identical(
    share.adjustments,
    whole.adjustments.filter(line => line.carrier_id == carrier_id),
  )
  claim is_carrier_bill(db, carrier_id, month, share)

  if db.has_closed(month) {
    filters_join(
      db.saved_bill(month).lines,
      line => db.may_read(user, line),
      line => line.carrier_id == carrier_id,
    )
    filters_join(
      db.saved_bill(month).adjustments,
      line => db.may_read(user, line),
      line => line.carrier_id == carrier_id,
    )
    return
  }

  a_carriers_lines(db, user, month, carrier_id, whole.lines)
  if db.is_first_unclosed(month) {
    a_carriers_adjustments(db, user, carrier_id, whole.adjustments)
  }
}

proof fn filters_join(lines: [Line], wide: fn(Line) -> Bool, narrow: fn(Line) -> Bool) {
  require every line in lines { wide(line) or not narrow(line) }
  claim identical(lines.filter(wide).filter(narrow), lines.filter(narrow))

  if lines.size > 0 { filters_join(lines[..lines.size - 1], wide, narrow) }
}

proof fn a_carriers_lines(db: State, user: User, month: YearMonth, carrier_id: Str, lines: [Line]) {
  require db.acts_for(user, carrier_id)
  require are_the_lines(db, month, lines, (trailer, night) => db.is_shown_to(user, trailer, night))
  claim are_the_lines(
    db,
    month,
    lines.filter(line => line.carrier_id == carrier_id),
    (trailer, night) => db.belongs_to(trailer, night, carrier_id),
  )
}

proof fn a_carriers_adjustments(db: State, user: User, carrier_id: Str, lines: [Line]) {
  require db.acts_for(user, carrier_id)
    and are_the_adjustments(db, lines, id => db.acts_for(user, id))
  claim are_the_adjustments(
    db,
    lines.filter(line => line.carrier_id == carrier_id),
    id => id == carrier_id,
  )
}

// ## Removed numbers

proof fn touching_stays_are_near(db: State, carrier_id: Str, theirs: [OwnedStay], line: Line) {
  require db.are_their_stays(carrier_id, line.number, theirs)
  claim touches(theirs, line) == is_near_theirs(db, carrier_id, line.number, line.first, line.last)
}

proof fn rows_are_theirs(db: State, carrier_id: Str, rows: [Row], lines: [Line]) {
  claim if are_the_rows(db, carrier_id, false, rows, lines) {
    have_no_rivals_number(db, carrier_id, rows)
  }
}

// ## Balances

proof fn balances_add_up(balances: [Balance], lines: [Line]) {
  claim if are_the_balances(balances, lines) {
    balances.sum(balance => balance.charges.amount.units) == amount_of(lines)
  }

  if not are_the_balances(balances, lines) { return }
  shares_add_up(balances, lines)
  filter_all(lines, line => has_balance(balances, line))
}

proof fn shares_add_up(balances: [Balance], lines: [Line]) {
  require balances.all_distinct(balance => balance.carrier_id)
  require every balance in balances { is_balance(balance, lines) }
  claim balances.sum(balance => balance.charges.amount.units)
    == amount_of(lines.filter(line => has_balance(balances, line)))

  last = balances.last() else return
  earlier = balances[..balances.size - 1]
  shares_add_up(earlier, lines)
  amounts_split(
    lines,
    line => has_balance(balances, line),
    line => has_balance(earlier, line),
    line => line.carrier_id == last.carrier_id,
  )
}

proof fn amounts_split(
  lines: [Line],
  whole: fn(Line) -> Bool,
  a: fn(Line) -> Bool,
  b: fn(Line) -> Bool,
) {
  require every line in lines {
    whole(line) == (a(line) or b(line)) and not (a(line) and b(line))
  }

  claim amount_of(lines.filter(whole)) == amount_of(lines.filter(a)) + amount_of(lines.filter(b))
}

// ## Nobody pays twice

// At most one of the lines has the night, so it alone says what they add to the earlier ones.
proof fn one_line_decides(earlier: [Line], lines: [Line], id: Str, trailer: Str, night: Date) {
  require are_apart(lines)
  claim if lines.last_where(it => it.is_for(id, trailer, night)) is some(line) {
    bill.times_charged(earlier + lines, id, trailer, night)
        == bill.times_charged(earlier, id, trailer, night) + (if line.is_credit { -1 } else { 1 })
      and (bill.charge_in(earlier + lines, id, trailer, night) is none) == line.is_credit
  } else {
    bill.times_charged(earlier + lines, id, trailer, night)
        == bill.times_charged(earlier, id, trailer, night)
      and bill.charge_in(earlier + lines, id, trailer, night)
        == bill.charge_in(earlier, id, trailer, night)
  }

  last = lines.last() else return
  rest = lines[..lines.size - 1]
  one_line_decides(earlier, rest, id, trailer, night)
  prove identical(earlier + lines, earlier + rest + [last])
}

// What an adjustment says of one of its nights.
proof fn an_adjustment_is_needed(db: State, line: Line, id: Str, trailer: Str, night: Date) {
  require is_adjustment(db, line) and line.is_for(id, trailer, night)
  claim db.has_closed(night.year_month())
    and line.is_credit == (not db.belongs_to(trailer, night, id))
    and line.is_credit == (bill.charge_in(db.posted(), id, trailer, night) is not none)
}

proof fn closed_nights_are_paid_once(db: State, carrier_id: Str, month: YearMonth, drawn: Bill) {
  require is_carrier_bill(db, carrier_id, month, drawn)
  claim pays_once(db, carrier_id, month, drawn)

  if not (db.has_sound_books() and db.is_first_unclosed(month)) { return }
  prove every trailer: Text, night: Date {
    bill.times_charged(db.posted() + drawn.adjustments, carrier_id, trailer, night)
      == if night < month.first_day() and db.belongs_to(trailer, night, carrier_id) { 1 } else { 0 }
  } by {
    prove (night < month.first_day()) == db.has_closed(night.year_month())
    a_night_is_paid_once(db, drawn.adjustments, carrier_id, trailer, night)
  }
}

proof fn a_night_is_paid_once(db: State, adjustments: [Line], id: Str, trailer: Str, night: Date) {
  require db.has_sound_books() and are_the_adjustments(db, adjustments, other => other == id)
  claim bill.times_charged(db.posted() + adjustments, id, trailer, night)
    == if db.has_closed(night.year_month()) and db.belongs_to(trailer, night, id) { 1 } else { 0 }

  one_line_decides(db.posted(), adjustments, id, trailer, night)
  if adjustments.last_where(it => it.is_for(id, trailer, night)) is some(line) {
    an_adjustment_is_needed(db, line, id, trailer, night)
  } else {
    prove not needs_adjusting(db, id, trailer, night)
  }
}

pub proof fn closing_keeps_the_books(
  before: State,
  after: State,
  user: User,
  month: YearMonth,
  drawn: Bill,
) {
  require is_visible_bill(before, user, month, drawn) and not before.has_closed(month)
  require identical(after.posted(), before.posted() + drawn.lines + drawn.adjustments)
  require every other: YearMonth { after.has_closed(other) == (other <= month) }
  claim if before.has_sound_books() { after.has_sound_books() }

  if not before.has_sound_books() { return }
  prove are_apart(drawn.lines) and are_apart(drawn.adjustments)
  prove every line in drawn.lines { not line.is_credit and is_in(month, line) }
  prove every line in drawn.adjustments { is_adjustment(before, line) }
  prove every id: Text, trailer: Text, night: Date {
    stands = bill.charge_in(after.posted(), id, trailer, night) is not none
    bill.times_charged(after.posted(), id, trailer, night) == (if stands { 1 } else { 0 })
      and (night.year_month() <= month or not stands)
  } by {
    a_night_stays_sound(before, month, drawn, id, trailer, night)
  }
}

proof fn a_night_stays_sound(
  db: State,
  month: YearMonth,
  drawn: Bill,
  id: Str,
  trailer: Str,
  night: Date,
) {
  require db.has_sound_books() and not db.has_closed(month)
  require are_apart(drawn.lines)
    and every line in drawn.lines { not line.is_credit and is_in(month, line) }
  require are_apart(drawn.adjustments)
    and every line in drawn.adjustments { is_adjustment(db, line) }

  spec all = db.posted() + drawn.lines + drawn.adjustments
  spec stands = bill.charge_in(all, id, trailer, night) is not none
  claim bill.times_charged(all, id, trailer, night) == (if stands { 1 } else { 0 })
  claim night.year_month() <= month or not stands

  one_line_decides(db.posted(), drawn.lines, id, trailer, night)
  one_line_decides(db.posted() + drawn.lines, drawn.adjustments, id, trailer, night)
  a_night_is_in_one_month(night, month)
  if drawn.adjustments.last_where(it => it.is_for(id, trailer, night)) is some(line) {
    an_adjustment_is_needed(db, line, id, trailer, night)
  }
}

pub proof fn a_new_bills_carriers_exist(db: State, user: User, month: YearMonth, drawn: Bill) {
  require is_visible_bill(db, user, month, drawn) and not db.has_closed(month)
  claim if db.has_every_owner() {
    every line in drawn.lines {
      if line.carrier_id is some(id) { db.has_carrier(id) }
    }
  }
}
