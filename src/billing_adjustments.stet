// The difference between what closed statements have charged and what's billed now.
part of billing

// The adjustments that are due on the user's statements. They're found a month at a time, since a
// request hasn't the memory for a copy of a long history.
fn pending_adjustments(db: State, user: User, ledger: Ledger, owned: OwnedStays) -> List<Line> {
  proved require state.is_allowed(user, :see_stays)
  proved require db.is_ledger_for(user, ledger) and db.are_stays_for(user, owned)
  claim succeeds
  claim if succeeds { are_the_adjustments(db, result, id => db.acts_for(user, id)) }

  (months, prices) = (months_to_adjust(db, user, ledger), db.tariff())
  var lines = List<Line>()
  for done, month in months {
    invariant every line in lines {
      is_visible_adjustment(db, user, line)
        and any earlier in months[..done] { is_in(earlier, line) }
    }

    invariant are_apart(lines)
    invariant every earlier in months[..done] { cover_month(db, user, earlier, lines) }

    lines.append(adjust_month(db, user, ledger, owned, prices, month))
  }

  lines
}

// The closed months that may have a billed night or a charge.
fn months_to_adjust(db: State, user: User, ledger: Ledger) -> List<YearMonth> {
  proved require db.is_ledger_for(user, ledger)
  claim every month in result { db.has_closed(month) }
  claim result.all_distinct(month => month)
  claim every id: Text, trailer: Text, night: Date {
    if db.acts_for(user, id) and needs_adjusting(db, id, trailer, night) {
      result.has(night.year_month())
    }
  }

  last = db.last_closed() else return []
  walked = ledger.walks.first()?.night else last.first_day()
  posted = db.first_posted_night() else last.first_day()
  prove every id: Text, trailer: Text, night: Date {
    if db.acts_for(user, id) and needs_adjusting(db, id, trailer, night) {
      min(walked, posted) <= night and night.year_month() <= last
    }
  } by {
    prove db.is_shown_to(user, trailer, night)
      or not (db.acts_for(user, id) and db.belongs_to(trailer, night, id))
    prove ledger.evidence(trailer, night) is none or walked <= night
    prove bill.charge_in(db.posted(), id, trailer, night) is none or posted <= night
  }

  months_between(min(walked, posted).year_month(), last)
}

fn months_between(first: YearMonth, last: YearMonth) -> List<YearMonth> {
  claim every month: YearMonth { result.has(month) == (first <= month <= last) }
  claim result.all_distinct(month => month)

  months = first.through(last)
  prove every i, month in months { first.months_until(month) == i }
  prove every month: YearMonth {
    if first <= month <= last { months[first.months_until(month)] == month }
  }

  months
}

// An adjustment is for one carrier and one number.
data Account { carrier_id: Text?, number: Text }

fn account_of(line: Line) -> Account {
  Account { carrier_id: line.carrier_id, number: line.number }
}

fn adjust_month(
  db: State,
  user: User,
  ledger: Ledger,
  owned: OwnedStays,
  prices: Tariff,
  month: YearMonth,
) -> List<Line> {
  proved require state.is_allowed(user, :see_stays)
  proved require db.is_ledger_for(user, ledger) and db.are_stays_for(user, owned)
  proved require db.is_the_tariff(prices)
  proved require db.has_closed(month)
  claim succeeds
  claim if succeeds {
    every line in result { is_visible_adjustment(db, user, line) and is_in(month, line) }
  }

  claim if succeeds { are_apart(result) and cover_month(db, user, month, result) }

  (accounts, posted) = accounts_to_adjust(db, user, owned, month)
  var lines = List<Line>()
  for done, account in accounts {
    invariant every line in lines {
      is_visible_adjustment(db, user, line)
        and is_in(month, line)
        and accounts[..done].has(account_of(line))
    }

    invariant are_apart(lines)
    invariant every earlier in accounts[..done] { cover_account(db, month, earlier, lines) }

    lines.append(
      adjust_account(db, user, ledger, owned, prices, month, account, posted.get(account) else [])
    )
  }

  lines
}

// The accounts that may need adjusting for a month, and what closed statements have for each.
fn accounts_to_adjust(
  db: State,
  user: User,
  owned: OwnedStays,
  month: YearMonth,
) -> (List<Account>, Map<Account, List<Line>>) {
  proved require state.is_allowed(user, :see_stays) and db.are_stays_for(user, owned)
  claim succeeds
  claim if succeeds { result.0.all_distinct(account => account) }
  claim if succeeds {
    every account in result.0 {
      account.carrier_id is some(id)
        and db.acts_for(user, id)
        and has_the_charges(db, month, account, result.1.get(account) else [])
    }
  }

  claim if succeeds {
    every id: Text, trailer: Text, night: Date {
      if db.acts_for(user, id)
          and month.first_day() <= night <= month.last_day()
          and needs_adjusting(db, id, trailer, night) {
        result.0.has(Account { carrier_id: id, number: trailer })
      }
    }
  }

  lines = db.posted_in(user, month)
  posted = lines.group_by(account_of)
  accounts = accounts_in(posted.keys(), owned, month)
  prove every account in accounts { account.carrier_id is some(id) and db.acts_for(user, id) }
  prove every account: Account {
    identical(posted.get(account) else [], lines.filter(line => account_of(line) == account))
  }

  prove every account in accounts {
    has_the_charges(db, month, account, posted.get(account) else [])
  } by {
    charges_are_kept(db, user, month, account, lines)
  }

  prove every id: Text, trailer: Text, night: Date {
    if db.acts_for(user, id)
        and month.first_day() <= night <= month.last_day()
        and needs_adjusting(db, id, trailer, night) {
      accounts.has(Account { carrier_id: id, number: trailer })
    }
  } by {
    prove if db.acts_for(user, id) and db.belongs_to(trailer, night, id) {
      any stay in owned.of(trailer) { stay.span.has(night) and stay.carrier_id == id }
    }

    prove if db.acts_for(user, id)
        and month.first_day() <= night <= month.last_day()
        and bill.charge_in(db.posted(), id, trailer, night) is not none {
      any line in lines { line.is_for(id, trailer, night) }
    }
  }

  (accounts, posted)
}

// These accounts, and those that have a night in the month now.
fn accounts_in(posted: [Account], owned: OwnedStays, month: YearMonth) -> List<Account> {
  claim result.all_distinct(account => account)
  claim every account: Account {
    result.has(account)
      == (posted.has(account) or any number: Text {
        any stay in owned.of(number) {
          stay.carrier_id is not none
            and stay.span.meets(month.first_day(), month.last_day())
            and account == Account { carrier_id: stay.carrier_id, number: stay.span.number }
        }
      })
  }

  var accounts = Set.of(posted)
  present = owned.assigned_between(month.first_day(), month.last_day())
  for done, stay in present {
    invariant every account: Account {
      accounts.has(account)
        == (posted.has(account) or any earlier in present[..done] {
          account == Account { carrier_id: earlier.carrier_id, number: earlier.span.number }
        })
    }

    accounts.add(Account { carrier_id: stay.carrier_id, number: stay.span.number })
  }

  accounts.keys()
}

// `posted` is what closed statements have for the account's nights in that month.
fn adjust_account(
  db: State,
  user: User,
  ledger: Ledger,
  owned: OwnedStays,
  prices: Tariff,
  month: YearMonth,
  account: Account,
  posted: [Line],
) -> List<Line> {
  proved require db.is_ledger_for(user, ledger) and db.are_stays_for(user, owned)
  proved require db.is_the_tariff(prices)
  proved require db.has_closed(month) and account.carrier_id is some(id) and db.acts_for(user, id)
  proved require has_the_charges(db, month, account, posted)
  claim every line in result {
    is_visible_adjustment(db, user, line) and is_in(month, line) and account_of(line) == account
  }

  claim are_apart(result) and cover_account(db, month, account, result)

  Account { carrier_id, number } = account
  (first, last) = (month.first_day(), month.last_day())
  theirs =
    owned.of(number).filter(stay => stay.carrier_id == carrier_id and stay.span.meets(first, last))
  spec id = carrier_id else ""
  prove every night: Date {
    if first <= night <= last {
      theirs.any(stay => stay.span.has(night)) == db.belongs_to(number, night, id)
    }
  }

  prove every night: Date {
    if db.belongs_to(number, night, id) {
      ledger.evidence(number, night) == db.billed_as(number, night)
    }
  }

  charged = adjusting_runs(db, prices, month, account, false, night => {
    is_due = theirs.any(stay => stay.span.has(night)) and bill.standing(posted, night) is none
    if is_due { ledger.evidence(number, night) } else { none }
  })

  credited = adjusting_runs(db, prices, month, account, true, night => {
    if theirs.any(stay => stay.span.has(night)) { none } else { bill.standing(posted, night) }
  })

  proof charges_and_credits_fit(db, month, account, charged, credited)
  charged + credited
}

// A line for each run of the month's nights that have to be charged, or credited.
fn adjusting_runs(
  db: State,
  prices: Tariff,
  month: YearMonth,
  account: Account,
  is_credit: Bool,
  evidence_on: fn(Date) -> Evidence?,
) -> List<Line> {
  proved require db.is_the_tariff(prices)
  proved require account.carrier_id is some(id) and every night: Date {
    if month.first_day() <= night <= month.last_day() {
      evidence_on(night) == needed_adjustment(db, id, account.number, night, is_credit)
    }
  }

  claim are_the_runs(db, month, account, is_credit, result)

  runs = stays.runs_of(month.first_day(), month.last_day(), evidence_on)
  lines = runs.map(run => adjusting_line(db, prices, account, is_credit, run))
  prove every i, run in runs {
    lines[i].first == run.first() and lines[i].last == run.last()
  }

  prove every night: Date {
    if month.first_day() <= night <= month.last_day() and evidence_on(night) is not none {
      any line in lines { line.has(night) }
    }
  }

  prove every line in lines {
    every night: Date {
      if line.has(night) { evidence_on(night) == line.evidence_on(night) }
    }
  }

  prove every line in lines {
    every night: Date {
      if is_beside(month, line, night) { evidence_on(night) is none }
    }
  }

  prove every line in lines {
    is_in(month, line)
      and account_of(line) == account
      and line.is_credit == is_credit
      and adds_up(db, line)
  }

  prove every line in lines { is_adjustment(db, line) } by {
    a_run_is_an_adjustment(db, month, line, evidence_on)
  }

  prove are_apart(lines)
  lines
}

fn adjusting_line(db: State, prices: Tariff, account: Account, is_credit: Bool, run: Run) -> Line {
  proved require stays.is_unbroken(run.nights)
  proved require db.is_the_tariff(prices)
  claim adds_up(db, result) and result.is_credit == is_credit and account_of(result) == account
  claim result.first == run.first() and result.last == run.last()
  claim every night: Date {
    if result.has(night) {
      any billed in run.nights {
        billed.night == night and billed.evidence == result.evidence_on(night)
      }
    }
  }

  line = priced_line(db, prices, account.number, account.carrier_id, run)
  if not is_credit { return line }
  credit = line.as_credit()
  proof credit_adds_up(db, line, credit)
  credit
}
