// What a mail says of a closed statement. statement_mail.stet words it and sends it.
part of billing

const max_mailed_rows = 500

// `row_count` counts the lines and the adjustments, which are left out if there are too many.
pub data Summary {
  carrier: Text,
  total: Pesos,
  adjusted: Pesos,
  due: Pesos,
  row_count: Int,
  lines: List<Row> = [],
  adjustments: List<Row> = [],
}

// Returns none if this person isn't to be mailed that statement.
pub fn summary_for(db: State, member: Member, carrier_id: Str, month: YearMonth) -> Summary? {
  (carrier, closed) = try db.mailed_bill(member, carrier_id, month)
  row_count = closed.lines.size + closed.adjustments.size
  if row_count == 0 { return none }
  (total, adjusted) = (total_of(closed.lines).amount, total_of(closed.adjustments).amount)
  var summary = Summary { carrier, total, adjusted, due: total + adjusted, row_count }
  if row_count > max_mailed_rows { return summary }

  numbers = Set.of((closed.lines + closed.adjustments).map(line => copy line.number))
  theirs = db.mailed_stays(member, numbers)
  summary.lines = mailed_rows(theirs, closed.lines)
  summary.adjustments = mailed_rows(theirs, closed.adjustments)
  summary
}

// `theirs` are the carrier's stays of these lines' numbers.
fn mailed_rows(theirs: [Span], lines: [Line]) -> List<Row> {
  in_order(lines.map(line => {
    row_of(line, theirs.any(stay => stay.number == line.number and touches(stay, line)))
  }))
}
