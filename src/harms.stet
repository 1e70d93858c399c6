// What must never happen to the people who depend on the yard. These don't go by the tests in
// rules.stet, which has them proved of every change.
part of state

// No list or line of its history is lost, an accepted list keeps its numbers, and nobody accepts
// their own.
spec fn keeps_the_evidence(before: State, after: State, user_id: Str) -> Bool {
  every night: Date, guard_id: Text {
    match (before.saved_list(night, guard_id), after.saved_list(night, guard_id)) {
      (none, none) => true
      (none, some(list)) => list.status != :accepted and guard_id == user_id
      (some(_), none) => false
      (some(saved), some(list)) => saved.history.size <= list.history.size
        and list.history[..saved.history.size] == saved.history[..]
        and (list.numbers == saved.numbers or (guard_id == user_id and saved.status != :accepted))
        and (list.status != :accepted or saved.status == :accepted or guard_id != user_id)
    }
  }
}

// Every trailer is billed for the same nights, at the same prices, with the same records.
spec fn bills_the_same(before: State, after: State) -> Bool {
  opaque

  every trailer: Text, night: Date {
    after.billed_as(trailer, night) == before.billed_as(trailer, night)
      and after.price_for(night) == before.price_for(night)
      and keeps_record(before, after, trailer, night)
  }
}

// The first start may also record the carrier that an earlier release gave the number.
spec fn keeps_record(before: State, after: State, trailer: Str, night: Date) -> Bool {
  after.record(trailer, night) == before.record(trailer, night)
    or (before.owners.row(trailer) is some(id) and after.record(trailer, night) == id)
}

proof fn same_lists_bill_the_same(before: State, after: State) {
  claim if have_the_same_basis(before, after) { bills_the_same(before, after) }

  if not have_the_same_basis(before, after) { return }
  prove every night: Date {
    after.has_accepted_list(night) == before.has_accepted_list(night)
  }

  prove every trailer: Text, night: Date {
    after.was_seen(trailer, night) == before.was_seen(trailer, night)
  }

  prove every night: Date { after.price_for(night) == before.price_for(night) }
}

spec fn have_the_same_basis(before: State, after: State) -> Bool {
  identical((before.prices, before.opening_price), (after.prices, after.opening_price))
    and (every trailer: Text, night: Date { keeps_record(before, after, trailer, night) })
    and every night: Date, guard_id: Text {
      identical(before.saved_list(night, guard_id), after.saved_list(night, guard_id))
        or (before.saved_list(night, guard_id)?.status != :accepted
          and after.saved_list(night, guard_id)?.status != :accepted)
    }
}

// Once there's a first price, no night that anyone is billed for comes to cost more or less.
spec fn charges_the_same(before: State, after: State) -> Bool {
  opaque

  before.opening_price is none or every trailer: Text, night: Date {
    before.billed_as(trailer, night) is none or after.price_for(night) == before.price_for(night)
  }
}

proof fn billed_prices_stay(before: State, after: State) {
  claim if every from: Date, later: Date {
    if from <= later and before.has_accepted_list(later) {
      after.prices.row(from) == before.prices.row(from)
        and (before.opening_price is none or after.opening_price == before.opening_price)
    }
  } {
    charges_the_same(before, after)
  }

  prove every night: Date {
    if before.opening_price == after.opening_price and every from: Date {
      if from <= night { before.prices.row(from) == after.prices.row(from) }
    } {
      after.price_for(night) == before.price_for(night)
    }
  }
}

// A closed month stays closed, with the same bill, and its nights at the same prices.
spec fn keeps_closed_months(before: State, after: State) -> Bool {
  opaque

  (every month: YearMonth {
    if before.has_closed(month) {
      after.has_closed(month) and identical(after.closings.row(month), before.closings.row(month))
    }
  })
    and every night: Date {
      if before.has_closed(night.year_month()) { after.price_for(night) == before.price_for(night) }
    }
}

proof fn closed_months_stay(before: State, after: State) {
  claim if (every month: YearMonth {
    if before.has_closed(month) {
      identical(after.closings.row(month), before.closings.row(month))
        and after.opening_price == before.opening_price
    }
  })
      and every from: Date {
        if before.has_closed(from.year_month()) {
          after.prices.row(from) == before.prices.row(from)
        }
      } {
    keeps_closed_months(before, after)
  }

  claim if identical(after.closings, before.closings) {
    after.has_sound_books() == before.has_sound_books()
  }

  prove every night: Date {
    if before.opening_price == after.opening_price and every from: Date {
      if from <= night { before.prices.row(from) == after.prices.row(from) }
    } {
      after.price_for(night) == before.price_for(night)
    }
  }
}
