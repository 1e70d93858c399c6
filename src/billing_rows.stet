// How a statement shows its lines. A closed one may have a trailer that proved to be a rival's.
part of billing

// `number` is none if it has been removed.
pub data Row { number: Text?, first: Date, last: Date, is_credit: Bool, charges: Charges }

// `owned` are the user's stays. Removed rows come last, and go by what's left of them, since a
// row's place among the others would tell its number.
fn rows_for(user: User, owned: OwnedStays, lines: [Line]) -> List<Row> {
  lines
    .map(line => row_for(user, owned, line))
    .sorted_by(
      row => (
        row.number is none,
        row.number else "",
        row.first,
        row.last,
        row.is_credit,
        row.charges.tally.witnessed,
        row.charges.witnessed_amount,
      )
    )
}

fn row_for(user: User, owned: OwnedStays, line: Line) -> Row {
  is_shown = state.is_allowed(user, :manage) or owned.of(line.number).any(stay => {
    time.days_between(stay.span.last, line.first) <= 1
      and time.days_between(line.last, stay.span.first) <= 1
  })

  Row {
    number: if is_shown { some(line.number) } else { none },
    first: line.first,
    last: line.last,
    is_credit: line.is_credit,
    charges: line.charges,
  }
}
