// Why the code finds the adjustments that billing_claims.stet asks for. No code runs any of this.
part of billing

spec fn is_visible_adjustment(db: State, user: User, line: Line) -> Bool {
  is_adjustment(db, line) and line.carrier_id is some(id) and db.acts_for(user, id)
}

spec fn cover_month(db: State, user: User, month: YearMonth, lines: [Line]) -> Bool {
  every id: Text, trailer: Text, night: Date {
    if db.acts_for(user, id)
        and month.first_day() <= night <= month.last_day()
        and needs_adjusting(db, id, trailer, night) {
      any line in lines { line.is_for(id, trailer, night) }
    }
  }
}

spec fn cover_account(db: State, month: YearMonth, account: Account, lines: [Line]) -> Bool {
  every night: Date {
    if account.carrier_id is some(id)
        and month.first_day() <= night <= month.last_day()
        and needs_adjusting(db, id, account.number, night) {
      any line in lines { line.is_for(id, account.number, night) }
    }
  }
}

spec fn has_the_charges(db: State, month: YearMonth, account: Account, posted: [Line]) -> Bool {
  opaque

  every night: Date {
    if account.carrier_id is some(id) and month.first_day() <= night <= month.last_day() {
      bill.standing(posted, night) == bill.charge_in(db.posted(), id, account.number, night)
    }
  }
}

// The lines are all of the account's charges for the month, or all of its credits.
spec fn are_the_runs(
  db: State,
  month: YearMonth,
  account: Account,
  is_credit: Bool,
  lines: [Line],
) -> Bool {
  (every line in lines {
    is_adjustment(db, line)
      and is_in(month, line)
      and account_of(line) == account
      and line.is_credit == is_credit
  })
    and are_apart(lines)
    and every night: Date {
      if account.carrier_id is some(id)
          and month.first_day() <= night <= month.last_day()
          and needed_adjustment(db, id, account.number, night, is_credit) is not none {
        any line in lines { line.has(night) }
      }
    }
}

// No night is both charged and credited.
proof fn charges_and_credits_fit(
  db: State,
  month: YearMonth,
  account: Account,
  charged: [Line],
  credited: [Line],
) {
  require are_the_runs(db, month, account, false, charged)
    and are_the_runs(db, month, account, true, credited)
  claim are_apart(charged + credited) and cover_account(db, month, account, charged + credited)

  prove every charge in charged {
    every credit in credited { charge.last < credit.first or credit.last < charge.first }
  } by {
    night = max(charge.first, credit.first)
    id = account.carrier_id else ""
    prove not charge.has(night) or db.belongs_to(account.number, night, id)
    prove not credit.has(night) or not db.belongs_to(account.number, night, id)
  }
}

proof fn charges_are_kept(
  db: State,
  user: User,
  month: YearMonth,
  account: Account,
  lines: [Line],
) {
  require account.carrier_id is some(id) and db.acts_for(user, id)
  require identical(
    lines,
    db.posted().filter(
      line => line.meets(month) and line.carrier_id is not none and db.may_read(user, line)
    ),
  )
  claim has_the_charges(db, month, account, lines.filter(line => account_of(line) == account))

  id = account.carrier_id else return
  prove every night: Date {
    if month.first_day() <= night <= month.last_day() {
      identical(
        lines.filter(line => account_of(line) == account).last_where(line => line.has(night)),
        db.posted().last_where(line => line.is_for(id, account.number, night)),
      )
    }
  } by {
    if month.first_day() <= night <= month.last_day() {
      filter_keeps_the_last(
        lines,
        line => account_of(line) == account,
        line => line.has(night),
        line => line.is_for(id, account.number, night),
      )
      filter_keeps_the_last(
        db.posted(),
        line => line.meets(month) and line.carrier_id is not none and db.may_read(user, line),
        line => line.is_for(id, account.number, night),
        line => line.is_for(id, account.number, night),
      )
    }
  }
}

proof fn filter_keeps_the_last(
  lines: [Line],
  is_kept: fn(Line) -> Bool,
  then: fn(Line) -> Bool,
  both: fn(Line) -> Bool,
) {
  require every line in lines { both(line) == (is_kept(line) and then(line)) }
  claim identical(lines.filter(is_kept).last_where(then), lines.last_where(both))

  if lines.size > 0 {
    filter_keeps_the_last(lines[..lines.size - 1], is_kept, then, both)
  }
}

proof fn credit_adds_up(db: State, line: Line, credit: Line) {
  require adds_up(db, line) and not line.is_credit and identical(credit, line.as_credit())
  claim adds_up(db, credit)

  days = calendar(line.first, line.last)
  filter_same(
    days,
    night => line.evidence_on(night) == :witnessed,
    night => credit.evidence_on(night) == :witnessed,
  )
  filter_same(
    days,
    night => line.evidence_on(night) == :inferred,
    night => credit.evidence_on(night) == :inferred,
  )
}

proof fn a_run_is_an_adjustment(
  db: State,
  month: YearMonth,
  line: Line,
  evidence_on: fn(Date) -> Evidence?,
) {
  require is_in(month, line) and adds_up(db, line)
  require line.carrier_id is some(id) and every night: Date {
    if month.first_day() <= night <= month.last_day() {
      evidence_on(night) == needed_adjustment(db, id, line.number, night, line.is_credit)
    }
  }

  require every night: Date {
    if line.has(night) { evidence_on(night) == line.evidence_on(night) }
  }

  require every night: Date {
    if is_beside(month, line, night) { evidence_on(night) is none }
  }

  claim is_adjustment(db, line)

  a_night_is_in_one_month(line.first, month)
}
