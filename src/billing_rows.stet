// How a statement shows its lines. A closed one may have a trailer that proved to be a rival's.
part of billing

// `number` is none if it has been removed.
pub data Row { number: Text?, first: Date, last: Date, is_credit: Bool, charges: Charges }

// `owned` are the user's stays.
fn rows_for(db: State, user: User, owned: OwnedStays, lines: [Line]) -> List<Row> {
  proved require db.are_stays_for(user, owned)
  claim are_the_rows(db, user, result, lines)

  in_order(lines.map(line => row_for(db, user, owned, line)))
}

// Removed rows come last, and go by what's left of them, since a row's place among the others would
// tell its number.
fn in_order(rows: [Row]) -> List<Row> {
  claim is_permutation(result, rows)

  rows.sorted_by(
    row => (
      row.number is none,
      row.number else "",
      row.first,
      row.last,
      row.is_credit,
      row.charges.tally.witnessed,
      row.charges.witnessed_amount,
    )
  )
}

// `db` is only for the claims.
fn row_for(db: State, user: User, owned: OwnedStays, line: Line) -> Row {
  proved require db.are_stays_for(user, owned)
  claim identical(result, shown_as(db, user, line))

  proof stays_are_near(db, user, owned, line)
  is_shown =
    state.is_allowed(user, :manage) or owned.of(line.number).any(stay => touches(stay.span, line))
  row_of(line, is_shown)
}

fn row_of(line: Line, is_shown: Bool) -> Row {
  Row {
    number: if is_shown { some(line.number) } else { none },
    first: line.first,
    last: line.last,
    is_credit: line.is_credit,
    charges: line.charges,
  }
}

// The stay has one of the line's nights, or the one just before or after them.
fn touches(stay: Span, line: Line) -> Bool {
  time.days_between(stay.last, line.first) <= 1 and time.days_between(line.last, stay.first) <= 1
}

// ## For the proofs

proof fn stays_are_near(db: State, user: User, owned: OwnedStays, line: Line) {
  require db.are_stays_for(user, owned)
  claim user.role == Role.manager.rank()
    or (any stay in owned.of(line.number) { touches(stay.span, line) }) == any id: Text {
      db.acts_for(user, id) and is_near_theirs(db, id, line.number, line.first, line.last)
    }

  if user.role == Role.manager.rank() { return }
  stay = owned.of(line.number).first_where(it => touches(it.span, line)) else return
  night = min(max(line.first, stay.span.first), stay.span.last)
  prove stay.span.has(night)
    and stay.carrier_id is some(id)
    and db.acts_for(user, id)
    and db.belongs_to(line.number, night, id)
}
