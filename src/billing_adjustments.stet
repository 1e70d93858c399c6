// The difference between what closed statements have charged and what's billed now.
part of billing

// The adjustments that are due on the user's statements. They're found a month at a time, since a
// request hasn't the memory for a copy of a long history.
fn adjustments_of(db: State, user: User, ledger: Ledger, owned: OwnedStays) -> List<Line> {
  prices = db.tariff()
  months_to_adjust(db, ledger)
    .flat_map(month => adjustments_in(db, user, ledger, owned, prices, month))
}

// The closed months that may have a billed night or a charge.
fn months_to_adjust(db: State, ledger: Ledger) -> List<YearMonth> {
  last = db.last_closed() else return []
  walked = ledger.walks.first()?.night else last.first_day()
  posted = db.first_posted_night() else last.first_day()
  min(walked, posted).year_month().through(last)
}

// An adjustment is for one carrier and one number.
data Account { carrier_id: Text?, number: Text }

fn adjustments_in(
  db: State,
  user: User,
  ledger: Ledger,
  owned: OwnedStays,
  prices: Tariff,
  month: YearMonth,
) -> List<Line> {
  posted = db.posted_in(user, month)
    .group_by(line => Account { carrier_id: line.carrier_id, number: line.number })
  var accounts = Set.of(posted.keys())
  for stay in owned.assigned_between(month.first_day(), month.last_day()) {
    accounts.add(Account { carrier_id: stay.carrier_id, number: stay.span.number })
  }

  accounts.keys().flat_map(account => {
    adjustments_for(db, ledger, owned, prices, month, account, posted.get(account) else [])
  })
}

// `posted` is what closed statements have for the account's nights in that month.
fn adjustments_for(
  db: State,
  ledger: Ledger,
  owned: OwnedStays,
  prices: Tariff,
  month: YearMonth,
  account: Account,
  posted: [Line],
) -> List<Line> {
  Account { carrier_id, number } = account
  (first, last) = (month.first_day(), month.last_day())
  theirs =
    owned.of(number).filter(stay => stay.carrier_id == carrier_id and stay.span.meets(first, last))
  charged = stays.runs_of(first, last, night => {
    is_due = theirs.any(stay => stay.span.has(night)) and bill.standing(posted, night) is none
    if is_due { ledger.evidence(number, night) } else { none }
  })

  credited = stays.runs_of(first, last, night => {
    if theirs.any(stay => stay.span.has(night)) { none } else { bill.standing(posted, night) }
  })

  charged.map(run => line_for(db, prices, number, carrier_id, run))
    + credited.map(run => line_for(db, prices, number, carrier_id, run).as_credit())
}
