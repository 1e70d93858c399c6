// Why the code finds what facts.stet defines, and does none of the harms in harms.stet. No code
// runs any of this.
part of state

// ## What a bill depends on

pub spec fn State.has_the_lists_of(self, earlier: State) -> Bool {
  identical(@lists, earlier.lists)
}

pub spec fn State.has_the_accepted_lists_of(self, earlier: State) -> Bool {
  every night: Date, guard_id: Text {
    identical(@saved_list(night, guard_id), earlier.saved_list(night, guard_id))
      or (@saved_list(night, guard_id)?.status != :accepted
        and earlier.saved_list(night, guard_id)?.status != :accepted)
  }
}

// A list that isn't accepted makes no difference to which nights are billed, or to whom.
pub proof fn only_accepted_lists_count(before: State, after: State) {
  require after.has_the_accepted_lists_of(before)
  claim every trailer: Text, night: Date {
    after.billed_as(trailer, night) == before.billed_as(trailer, night)
  }

  claim every trailer: Text, one: Date, other: Date {
    after.are_one_stay(trailer, one, other) == before.are_one_stay(trailer, one, other)
  }

  claim if after.has_the_records_of(before) {
    every trailer: Text, night: Date { after.keeps_the_owner(before, trailer, night) }
  }

  prove every night: Date {
    after.has_accepted_list(night) == before.has_accepted_list(night)
  }

  prove every trailer: Text, night: Date {
    after.was_seen(trailer, night) == before.was_seen(trailer, night)
  }
}

// A stay's carrier depends on no records but its own.
pub proof fn own_records_decide(before: State, after: State, trailer: Str, night: Date) {
  require after.has_the_lists_of(before)
  claim every other: Date {
    after.are_one_stay(trailer, night, other) == before.are_one_stay(trailer, night, other)
  }

  claim if every other: Date {
    if before.are_one_stay(trailer, night, other) {
      after.record(trailer, other) == before.record(trailer, other)
    }
  } {
    after.keeps_the_owner(before, trailer, night)
  }

  only_accepted_lists_count(before, after)
}

// ## Stays

// All the nights of a stay belong to the same carrier, or to none.
proof fn a_stay_is_shared(db: State, trailer: Str, one: Date, other: Date) {
  require db.are_one_stay(trailer, one, other)
  claim every id: Text {
    db.belongs_to(trailer, one, id) == db.belongs_to(trailer, other, id)
  }
}

proof fn whole_ledger_agrees(db: State, whole: Ledger) {
  require db.is_whole_ledger(whole)
  claim every trailer: Text, night: Date {
    whole.evidence(trailer, night) == db.billed_as(trailer, night)
  }

  claim every span: Span {
    if span.is_stay_in(whole) { db.is_stay(span) }
  }

  prove every trailer: Text, night: Date {
    whole.evidence(trailer, night) == db.billed_as(trailer, night)
  }

  prove every trailer: Text, one: Date, other: Date {
    spans.are_one_stay(whole, trailer, one, other) == db.are_one_stay(trailer, one, other)
  }
}

// The carrier that a stay's records agree on is that of each of its nights.
proof fn records_give_the_owner(db: State, stay: OwnedStay) {
  require db.is_stay(stay.span)
  require every id: Text { (stay.carrier_id == id) == db.is_recorded_for(stay.span, id) }
  claim db.is_owned_stay(stay)

  Span { number, first, .. } = stay.span
  prove every id: Text {
    db.belongs_to(number, first, id) == db.is_recorded_for(stay.span, id)
  }

  prove every night: Date {
    if stay.span.has(night) { db.has_owner(number, night, stay.carrier_id) }
  } by {
    a_stay_is_shared(db, number, first, night)
  }
}

spec fn State.is_recorded_for(self, span: Span, id: Str) -> Bool {
  (any night: Date { span.has(night) and @record(span.number, night) == id })
    and every night: Date {
      if span.has(night) and @record(span.number, night) is some(other) { other == id }
    }
}

proof fn a_carriers_stays(db: State, carrier_id: Str, trailer: Str, stays: [OwnedStay]) {
  require every stay in stays { stay.span.number == trailer and db.is_owned_stay(stay) }
  require every night: Date {
    db.billed_as(trailer, night) is none or any stay in stays { stay.span.has(night) }
  }

  claim db.are_their_stays(carrier_id, trailer, stays.filter(stay => stay.carrier_id == carrier_id))
}

// Leaving out whole stays changes nothing about the nights of the others.
proof fn shown_part_agrees(db: State, user: User, ledger: Ledger, trailer: Str, night: Date) {
  require every other: Date { ledger.has_walk(other) == db.has_accepted_list(other) }
  require every other: Date {
    ledger.is_on_list(trailer, other)
      == (db.is_shown_to(user, trailer, other) and db.was_seen(trailer, other))
  }

  claim ledger.evidence(trailer, night)
    == if db.is_shown_to(user, trailer, night) { db.billed_as(trailer, night) } else { none }

  prove every earlier: Date, later: Date {
    if earlier < night < later
        and db.was_seen(trailer, earlier)
        and db.was_seen(trailer, later)
        and db.are_next_walks(earlier, later) {
      db.is_shown_to(user, trailer, earlier) == db.is_shown_to(user, trailer, night)
        and db.is_shown_to(user, trailer, later) == db.is_shown_to(user, trailer, night)
    }
  } by {
    a_bridge_is_one_stay(db, trailer, earlier, later)
    a_stay_is_shared(db, trailer, earlier, night)
    a_stay_is_shared(db, trailer, earlier, later)
  }

  prove ledger.is_bridged(trailer, night)
    == (db.is_shown_to(user, trailer, night) and db.is_bridged(trailer, night))
}

proof fn a_bridge_is_one_stay(db: State, trailer: Str, earlier: Date, later: Date) {
  require db.was_seen(trailer, earlier)
    and db.was_seen(trailer, later)
    and db.are_next_walks(earlier, later)
  claim every night: Date {
    if earlier <= night <= later { db.billed_as(trailer, night) is not none }
  }
}

pub proof fn a_stay_ends_with_a_sighting(db: State, span: Span) {
  require db.is_stay(span)
  claim db.was_seen(span.number, span.last)
}

// Billed nights in a row all have the carrier that's found for the first.
pub proof fn carrier_agrees(
  db: State,
  user: User,
  owned: OwnedStays,
  trailer: Str,
  first: Date,
  last: Date,
) {
  require db.are_stays_for(user, owned) and db.is_shown_to(user, trailer, first)
  require every night: Date {
    if first <= night <= last { db.billed_as(trailer, night) is not none }
  }

  claim every night: Date {
    if first <= night <= last {
      db.has_owner(trailer, night, owned.carrier_on(trailer, first))
    }
  }

  prove every night: Date {
    if first <= night <= last {
      db.has_owner(trailer, night, owned.carrier_on(trailer, first))
    }
  } by {
    a_stay_is_shared(db, trailer, first, night)
  }
}

pub proof fn suggestion_agrees(db: State, user: User, owned: OwnedStays, stay: OwnedStay) {
  require db.are_stays_for(user, owned) and db.is_stay_for(user, stay)
  claim db.has_suggestion(stay, owned.suggestion_for(stay))

  if stay.carrier_id is not none { return }
  Span { number, first, .. } = stay.span
  prove db.has_owner(number, first, none) and user.role == Role.manager.rank()
  prove every night: Date, id: Text {
    if night < first and db.belongs_to(number, night, id) {
      any other in owned.of(number) { other.carrier_id == id and night <= other.span.last < first }
    }
  } by {
    prove any other in owned.of(number) { other.span.has(night) }
  }
}

// ## Typos

pub proof fn suspects_agree(db: State, ledger: Ledger, lists: [FiledList], suspect: Suspect) {
  require db.is_whole_ledger(ledger) and db.has_just(lists)
  claim suspect.is_in(ledger, lists) == db.is_suspected(suspect)

  prove every trailer: Text {
    night_list.is_written(lists, trailer, suspect.night) == db.was_written(trailer, suspect.night)
  }

  if not db.is_suspected(suspect) { return }
  (walks, i) = (ledger.walks, ledger.count_before(suspect.night))
  prove 1 <= i < walks.size - 1 and walks[i].night == suspect.night
  prove db.has_accepted_list(walks[i - 1].night) and db.has_accepted_list(walks[i + 1].night)
  prove every earlier: Date {
    if db.are_next_walks(earlier, suspect.night) and ledger.has_walk(earlier) {
      earlier == walks[i - 1].night
    }
  }

  prove every later: Date {
    if db.are_next_walks(suspect.night, later) and ledger.has_walk(later) {
      later == walks[i + 1].night
    }
  }
}

// ## Harms

proof fn same_lists_bill_the_same(before: State, after: State) {
  claim if after.has_the_accepted_lists_of(before)
      and identical((before.prices, before.opening_price), (after.prices, after.opening_price))
      and every trailer: Text, night: Date { keeps_record(before, after, trailer, night) } {
    bills_the_same(before, after)
  }

  if after.has_the_accepted_lists_of(before) { only_accepted_lists_count(before, after) }
}

proof fn billed_prices_stay(before: State, after: State) {
  claim if every from: Date, later: Date {
    if from <= later and before.has_accepted_list(later) {
      after.prices.row(from) == before.prices.row(from)
        and (before.opening_price is none or after.opening_price == before.opening_price)
    }
  } {
    charges_the_same(before, after)
  }

  prove every night: Date {
    if before.opening_price == after.opening_price and every from: Date {
      if from <= night { before.prices.row(from) == after.prices.row(from) }
    } {
      after.price_for(night) == before.price_for(night)
    }
  }
}

proof fn closed_months_stay(before: State, after: State) {
  claim if (every month: YearMonth {
    if before.has_closed(month) {
      identical(after.closings.row(month), before.closings.row(month))
        and after.opening_price == before.opening_price
    }
  })
      and every from: Date {
        if before.has_closed(from.year_month()) {
          after.prices.row(from) == before.prices.row(from)
        }
      } {
    keeps_closed_months(before, after)
  }

  claim if identical(after.closings, before.closings) {
    after.has_sound_books() == before.has_sound_books()
  }

  prove every night: Date {
    if before.opening_price == after.opening_price and every from: Date {
      if from <= night { before.prices.row(from) == after.prices.row(from) }
    } {
      after.price_for(night) == before.price_for(night)
    }
  }
}
