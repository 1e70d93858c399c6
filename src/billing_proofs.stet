// Why one carrier's share of a bill is right, and why nobody pays twice. It has only lemmas.
part of billing

proof fn a_carriers_share(
  db: State,
  user: User,
  month: YearMonth,
  carrier_id: Str,
  whole: Bill,
  share: Bill,
) {
  require db.acts_for(user, carrier_id) and is_visible_bill(db, user, month, whole)
  require identical(share.lines, whole.lines.filter(line => line.carrier_id == carrier_id))
  require identical(
    share.adjustments,
    whole.adjustments.filter(line => line.carrier_id == carrier_id),
  )
  claim is_carrier_bill(db, carrier_id, month, share)

  if db.has_closed(month) {
    filters_join(
      db.saved_bill(month).lines,
      line => db.may_read(user, line),
      line => line.carrier_id == carrier_id,
    )
    filters_join(
      db.saved_bill(month).adjustments,
      line => db.may_read(user, line),
      line => line.carrier_id == carrier_id,
    )
    return
  }

  a_carriers_lines(db, user, month, carrier_id, whole.lines)
  if db.is_first_unclosed(month) {
    a_carriers_adjustments(db, user, carrier_id, whole.adjustments)
  }
}

proof fn filters_join(lines: [Line], wide: fn(Line) -> Bool, narrow: fn(Line) -> Bool) {
  require every line in lines { wide(line) or not narrow(line) }
  claim identical(lines.filter(wide).filter(narrow), lines.filter(narrow))

  if lines.size > 0 { filters_join(lines[..lines.size - 1], wide, narrow) }
}

proof fn a_carriers_lines(db: State, user: User, month: YearMonth, carrier_id: Str, lines: [Line]) {
  require db.acts_for(user, carrier_id)
  require are_the_lines(db, month, lines, (trailer, night) => db.is_shown_to(user, trailer, night))
  claim are_the_lines(
    db,
    month,
    lines.filter(line => line.carrier_id == carrier_id),
    (trailer, night) => db.belongs_to(trailer, night, carrier_id),
  )
}

proof fn a_carriers_adjustments(db: State, user: User, carrier_id: Str, lines: [Line]) {
  require db.acts_for(user, carrier_id)
    and are_the_adjustments(db, lines, id => db.acts_for(user, id))
  claim are_the_adjustments(
    db,
    lines.filter(line => line.carrier_id == carrier_id),
    id => id == carrier_id,
  )
}

proof fn touching_stays_are_near(db: State, carrier_id: Str, theirs: [OwnedStay], line: Line) {
  require db.are_their_stays(carrier_id, line.number, theirs)
  claim touches(theirs, line) == is_near_theirs(db, carrier_id, line.number, line.first, line.last)

  prove every stay in theirs {
    night = min(max(line.first, stay.span.first), stay.span.last)
    stay.span.has(night) and db.belongs_to(line.number, night, carrier_id)
  }
}

proof fn rows_are_theirs(db: State, carrier_id: Str, rows: [Row], lines: [Line]) {
  claim if are_the_rows(db, carrier_id, false, rows, lines) {
    have_no_rivals_number(db, carrier_id, rows)
  }
}

// At most one of the lines has the night, so it alone says what they add to the earlier ones.
proof fn one_line_decides(earlier: [Line], lines: [Line], id: Str, trailer: Str, night: Date) {
  require are_apart(lines)
  claim if lines.last_where(it => it.is_for(id, trailer, night)) is some(line) {
    bill.times_charged(earlier + lines, id, trailer, night)
        == bill.times_charged(earlier, id, trailer, night) + (if line.is_credit { -1 } else { 1 })
      and (bill.charge_in(earlier + lines, id, trailer, night) is none) == line.is_credit
  } else {
    bill.times_charged(earlier + lines, id, trailer, night)
        == bill.times_charged(earlier, id, trailer, night)
      and bill.charge_in(earlier + lines, id, trailer, night)
        == bill.charge_in(earlier, id, trailer, night)
  }

  last = lines.last() else return
  rest = lines[..lines.size - 1]
  one_line_decides(earlier, rest, id, trailer, night)
  prove identical(earlier + lines, earlier + rest + [last])
}

// What an adjustment says of one of its nights.
proof fn an_adjustment_is_needed(db: State, line: Line, id: Str, trailer: Str, night: Date) {
  require is_adjustment(db, line) and line.is_for(id, trailer, night)
  claim db.has_closed(night.year_month())
    and line.is_credit == (not db.belongs_to(trailer, night, id))
    and line.is_credit == (bill.charge_in(db.posted(), id, trailer, night) is not none)
}

proof fn closed_nights_are_paid_once(db: State, carrier_id: Str, month: YearMonth, drawn: Bill) {
  require is_carrier_bill(db, carrier_id, month, drawn)
  claim pays_once(db, carrier_id, month, drawn)

  if not (db.has_sound_books() and db.is_first_unclosed(month)) { return }
  prove every trailer: Text, night: Date {
    bill.times_charged(db.posted() + drawn.adjustments, carrier_id, trailer, night)
      == if night < month.first_day() and db.belongs_to(trailer, night, carrier_id) { 1 } else { 0 }
  } by {
    prove (night < month.first_day()) == db.has_closed(night.year_month())
    a_night_is_paid_once(db, drawn.adjustments, carrier_id, trailer, night)
  }
}

proof fn a_night_is_paid_once(db: State, adjustments: [Line], id: Str, trailer: Str, night: Date) {
  require db.has_sound_books() and are_the_adjustments(db, adjustments, other => other == id)
  claim bill.times_charged(db.posted() + adjustments, id, trailer, night)
    == if db.has_closed(night.year_month()) and db.belongs_to(trailer, night, id) { 1 } else { 0 }

  one_line_decides(db.posted(), adjustments, id, trailer, night)
  if adjustments.last_where(it => it.is_for(id, trailer, night)) is some(line) {
    an_adjustment_is_needed(db, line, id, trailer, night)
  } else {
    prove not needs_adjusting(db, id, trailer, night)
  }
}

pub proof fn closing_keeps_the_books(
  before: State,
  after: State,
  user: User,
  month: YearMonth,
  drawn: Bill,
) {
  require is_visible_bill(before, user, month, drawn) and not before.has_closed(month)
  require identical(after.posted(), before.posted() + drawn.lines + drawn.adjustments)
  require every other: YearMonth { after.has_closed(other) == (other <= month) }
  claim if before.has_sound_books() { after.has_sound_books() }

  if not before.has_sound_books() { return }
  prove are_apart(drawn.lines) and are_apart(drawn.adjustments)
  prove every line in drawn.lines { not line.is_credit and is_in(month, line) }
  prove every line in drawn.adjustments { is_adjustment(before, line) }
  prove every id: Text, trailer: Text, night: Date {
    stands = bill.charge_in(after.posted(), id, trailer, night) is not none
    bill.times_charged(after.posted(), id, trailer, night) == (if stands { 1 } else { 0 })
      and (night.year_month() <= month or not stands)
  } by {
    a_night_stays_sound(before, month, drawn, id, trailer, night)
  }
}

proof fn a_night_stays_sound(
  db: State,
  month: YearMonth,
  drawn: Bill,
  id: Str,
  trailer: Str,
  night: Date,
) {
  require db.has_sound_books() and not db.has_closed(month)
  require are_apart(drawn.lines)
    and every line in drawn.lines { not line.is_credit and is_in(month, line) }
  require are_apart(drawn.adjustments)
    and every line in drawn.adjustments { is_adjustment(db, line) }

  spec all = db.posted() + drawn.lines + drawn.adjustments
  spec stands = bill.charge_in(all, id, trailer, night) is not none
  claim bill.times_charged(all, id, trailer, night) == (if stands { 1 } else { 0 })
  claim night.year_month() <= month or not stands

  one_line_decides(db.posted(), drawn.lines, id, trailer, night)
  one_line_decides(db.posted() + drawn.lines, drawn.adjustments, id, trailer, night)
  a_night_is_in_one_month(night, month)
  if drawn.adjustments.last_where(it => it.is_for(id, trailer, night)) is some(line) {
    an_adjustment_is_needed(db, line, id, trailer, night)
  }
}

pub proof fn a_new_bills_carriers_exist(db: State, user: User, month: YearMonth, drawn: Bill) {
  require is_visible_bill(db, user, month, drawn) and not db.has_closed(month)
  claim if db.has_every_owner() {
    every line in drawn.lines {
      if line.carrier_id is some(id) { db.has_carrier(id) }
    }
  }
}
