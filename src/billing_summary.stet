// What a mail says of a closed statement. statement_mail.stet words it and sends it.
part of billing

const max_mailed_rows = 500

// `row_count` counts the lines and the adjustments, which are left out if there are too many.
pub data Summary {
  carrier: Text,
  total: Pesos,
  adjusted: Pesos,
  due: Pesos,
  row_count: Int,
  lines: List<Row> = [],
  adjustments: List<Row> = [],
}

// Returns none if this person isn't to be mailed that statement.
pub fn summary_for(db: State, member: Member, carrier_id: Str, month: YearMonth) -> Summary? {
  spec share = db.saved_bill(month).share_of(carrier_id)
  claim (result is not none)
    == (db.gets_mail_for(member, carrier_id) and share.lines.size + share.adjustments.size > 0)
  claim if result is some(summary) {
    db.has_closed(month)
      and is_carrier_bill(db, carrier_id, month, share)
      and sums_up(db, carrier_id, summary, share)
  }

  // A carrier is never mailed another carrier's trailer.
  claim if result is some(summary) {
    have_no_rivals_number(db, carrier_id, summary.lines + summary.adjustments)
  }

  (carrier, closed) = try db.mailed_bill(member, carrier_id, month)
  row_count = closed.lines.size + closed.adjustments.size
  if row_count == 0 { return none }
  Totals { total, adjusted, due } = add_up(closed)
  var summary = Summary { carrier, total: total.amount, adjusted, due, row_count }
  if row_count > max_mailed_rows { return summary }

  numbers = Set.of((closed.lines + closed.adjustments).map(line => copy line.number))
  theirs = db.mailed_stays(member, numbers)
  summary.lines = rows_for(db, carrier_id, theirs, closed.lines)
  summary.adjustments = rows_for(db, carrier_id, theirs, closed.adjustments)
  summary
}
