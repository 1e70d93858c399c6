// The difference between what closed statements have charged and what's billed now.
part of billing

// An adjustment is for one carrier and one number, within one month.
data Slot { carrier_id: Text?, number: Text, month: YearMonth }

fn slot_of(line: Line) -> Slot {
  Slot { carrier_id: line.carrier_id, number: line.number, month: line.first.year_month() }
}

// The adjustments that are due on the user's statements.
fn adjustments_of(db: State, user: User, ledger: Ledger, owned: OwnedStays) -> List<Line> {
  last_closed = db.last_closed() else return []
  (posted, prices) = (db.posted_lines(user).group_by(slot_of), db.tariff())
  slots = Set.of(posted.keys() + billed_slots(owned, last_closed)).keys()
  slots.flat_map(slot => adjustments_in(db, ledger, owned, prices, slot, posted.get(slot) else []))
}

// The slots that have a night in a carrier's stay, up to this month.
fn billed_slots(owned: OwnedStays, last: YearMonth) -> List<Slot> {
  owned.all().filter(stay => stay.carrier_id is not none).flat_map(stay => {
    months = stay.span.first.year_month().through(min(stay.span.last.year_month(), last))
    months.map(month => Slot { carrier_id: stay.carrier_id, number: stay.span.number, month })
  })
}

// `posted` is what closed statements have for the slot.
fn adjustments_in(
  db: State,
  ledger: Ledger,
  owned: OwnedStays,
  prices: Tariff,
  slot: Slot,
  posted: [Line],
) -> List<Line> {
  Slot { carrier_id, number, month } = slot
  (first, last) = (month.first_day(), month.last_day())
  theirs = owned.of(number).filter(
    stay => stay.carrier_id == carrier_id and stay.span.first <= last and first <= stay.span.last
  )
  charged = stays.runs_of(first, last, night => {
    is_due = theirs.any(stay => stay.span.has(night)) and bill.standing(posted, night) is none
    if is_due { ledger.evidence(number, night) } else { none }
  })

  credited = stays.runs_of(first, last, night => {
    if theirs.any(stay => stay.span.has(night)) { none } else { bill.standing(posted, night) }
  })

  charged.map(run => line_for(db, prices, number, carrier_id, run))
    + credited.map(run => line_for(db, prices, number, carrier_id, run).as_credit())
}
