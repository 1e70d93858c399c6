// How a statement shows its lines, on the screen and in the mail. A closed one may have a trailer
// that proved to be a rival's.
part of billing

// `number` is none if it has been removed.
pub data Row { number: Text?, first: Date, last: Date, is_credit: Bool, charges: Charges }

// A carrier is only given a line's number if one of their own stays touches that line. `theirs` has
// those stays, and a manager needs none. `db` and the carrier's id are only for the claims.
fn rows_for(
  db: State,
  carrier_id: Str,
  theirs: OwnedStays,
  lines: [Line],
  is_for_manager: Bool = false,
) -> List<Row> {
  proved require is_for_manager or every line in lines {
    db.are_their_stays(carrier_id, line.number, theirs.of(line.number))
  }

  claim are_the_rows(db, carrier_id, is_for_manager, result, lines)

  rows = lines.map(line => row_of(line, is_for_manager or touches(theirs.of(line.number), line)))
  prove every line in lines {
    is_for_manager
      or touches(theirs.of(line.number), line)
        == is_near_theirs(db, carrier_id, line.number, line.first, line.last)
  } by {
    if not is_for_manager {
      touching_stays_are_near(db, carrier_id, theirs.of(line.number), line)
    }
  }

  in_order(rows)
}

// One of the stays has one of the line's nights, or the one just before or after them.
fn touches(theirs: [OwnedStay], line: Line) -> Bool {
  theirs.any(stay => {
    time.days_between(stay.span.last, line.first) <= 1
      and time.days_between(line.last, stay.span.first) <= 1
  })
}

fn row_of(line: Line, is_shown: Bool) -> Row {
  Row {
    number: if is_shown { some(line.number) } else { none },
    first: line.first,
    last: line.last,
    is_credit: line.is_credit,
    charges: line.charges,
  }
}

// Removed rows come last, and go by what's left of them, since a row's place among the others would
// tell its number.
fn in_order(rows: [Row]) -> List<Row> {
  claim is_permutation(result, rows)

  rows.sorted_by(
    row => (
      row.number is none,
      row.number else "",
      row.first,
      row.last,
      row.is_credit,
      row.charges.tally.witnessed,
      row.charges.witnessed_amount,
    )
  )
}
