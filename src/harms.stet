// What must never happen to the people who depend on the yard. These don't go by the tests in
// rules.stet, which has them proved of every change, by the lemmas in state_proofs.stet.
part of state

// No list or line of its history is lost, an accepted list keeps its numbers, and nobody accepts
// their own.
spec fn keeps_the_evidence(before: State, after: State, user_id: Str) -> Bool {
  every night: Date, guard_id: Text {
    match (before.saved_list(night, guard_id), after.saved_list(night, guard_id)) {
      (none, none) => true
      (none, some(list)) => list.status != :accepted and guard_id == user_id
      (some(_), none) => false
      (some(saved), some(list)) => saved.history.size <= list.history.size
        and list.history[..saved.history.size] == saved.history[..]
        and (list.numbers == saved.numbers or (guard_id == user_id and saved.status != :accepted))
        and (list.status != :accepted or saved.status == :accepted or guard_id != user_id)
    }
  }
}

// Every trailer is billed for the same nights, at the same prices, with the same records.
spec fn bills_the_same(before: State, after: State) -> Bool {
  opaque

  every trailer: Text, night: Date {
    after.billed_as(trailer, night) == before.billed_as(trailer, night)
      and after.price_for(night) == before.price_for(night)
      and keeps_record(before, after, trailer, night)
  }
}

// The first start may also record the carrier that an earlier release gave the number.
spec fn keeps_record(before: State, after: State, trailer: Str, night: Date) -> Bool {
  after.record(trailer, night) == before.record(trailer, night)
    or (before.owners.row(trailer) is some(id) and after.record(trailer, night) == id)
}

// Once there's a first price, no night that anyone is billed for comes to cost more or less.
spec fn charges_the_same(before: State, after: State) -> Bool {
  opaque

  before.opening_price is none or every trailer: Text, night: Date {
    before.billed_as(trailer, night) is none or after.price_for(night) == before.price_for(night)
  }
}

// A closed month stays closed, with the same bill, and its nights at the same prices.
spec fn keeps_closed_months(before: State, after: State) -> Bool {
  opaque

  (every month: YearMonth {
    if before.has_closed(month) {
      after.has_closed(month) and identical(after.closings.row(month), before.closings.row(month))
    }
  })
    and every night: Date {
      if before.has_closed(night.year_month()) { after.price_for(night) == before.price_for(night) }
    }
}
