// What the saved rows say, in the words of the brief. Claims are written with these, and no code
// runs them. They share just `counts_as`, `are_alike`, `record_on`, `Span.has`, `Line.has`,
// `Line.evidence_on` and the roles' ranks with the code.
part of state

pub spec fn State.saved_list(self, night: Date, guard_id: Str) -> NightList? {
  stored = try @lists.row((night, guard_id))
  stored.read(private_rows.read_as(stored.owner))
}

// These are the saved lists, with none added, altered or left out.
pub spec fn State.has_just(self, lists: [FiledList]) -> Bool {
  (every filed in lists {
    identical(@saved_list(filed.night, filed.guard_id), some(filed.list))
  })
    and every night: Date, guard_id: Text {
      if @saved_list(night, guard_id) is not none {
        any filed in lists { filed.night == night and filed.guard_id == guard_id }
      }
    }
}

pub spec fn State.has_accepted_list(self, night: Date) -> Bool {
  any guard_id: Text {
    @saved_list(night, guard_id) is some(list) and list.status == :accepted
  }
}

pub spec fn State.is_latest_walk(self, night: Date) -> Bool {
  @has_accepted_list(night)
    and every later: Date { later <= night or not @has_accepted_list(later) }
}

// The trailer is on one of that night's accepted lists.
pub spec fn State.was_seen(self, trailer: Str, night: Date) -> Bool {
  any guard_id: Text {
    @saved_list(night, guard_id) is some(list)
      and list.status == :accepted
      and list.vouches_for(trailer)
  }
}

// Like `was_seen`, but going by what the guards wrote.
pub spec fn State.was_written(self, trailer: Str, night: Date) -> Bool {
  any guard_id: Text {
    @saved_list(night, guard_id) is some(list)
      and list.status == :accepted
      and any number in list.numbers { number == trailer }
  }
}

// The night has no accepted list, and the trailer is on the nearest ones on both sides.
pub spec fn State.is_bridged(self, trailer: Str, night: Date) -> Bool {
  any earlier: Date, later: Date {
    earlier < night < later
      and @was_seen(trailer, earlier)
      and @was_seen(trailer, later)
      and every between: Date {
        if earlier < between < later { not @has_accepted_list(between) }
      }
  }
}

// The brief's billing rule.
pub spec fn State.billed_as(self, trailer: Str, night: Date) -> Evidence? {
  if @was_seen(trailer, night) { return :witnessed }
  if @is_bridged(trailer, night) { :inferred } else { none }
}

// The trailer is billed for both nights, and for every night between them.
pub spec fn State.are_one_stay(self, trailer: Str, one: Date, other: Date) -> Bool {
  every night: Date {
    if one <= night <= other or other <= night <= one { @billed_as(trailer, night) is not none }
  }
}

// It has all the nights of one stay, and no others.
pub spec fn State.is_stay(self, span: Span) -> Bool {
  opaque

  claim if result {
    span.first <= span.last and every night: Date {
      if span.has(night) { @billed_as(span.number, night) is not none }
    }
  }

  span.first <= span.last and every night: Date {
    span.has(night) == @are_one_stay(span.number, span.first, night)
  }
}

// The carrier that's recorded on a number's night, which needn't be a billed one.
pub spec fn State.record(self, trailer: Str, night: Date) -> Text? {
  ownership.record_on(try @assignments.row(trailer), night)
}

pub spec fn State.has_the_records_of(self, earlier: State) -> Bool {
  identical(@assignments, earlier.assignments)
}

// The night is in a stay that has a record of this carrier, and none of any other.
pub spec fn State.belongs_to(self, trailer: Str, night: Date, carrier_id: Str) -> Bool {
  opaque

  claim if result { @billed_as(trailer, night) is not none }
  claim if result and @has_every_owner() { @has_carrier(carrier_id) }

  (any other: Date {
    @are_one_stay(trailer, night, other) and @record(trailer, other) == carrier_id
  })
    and every other: Date {
      if @are_one_stay(trailer, night, other) and @record(trailer, other) is some(id) {
        id == carrier_id
      }
    }
}

// The night belongs to this carrier, or with none, to no carrier.
pub spec fn State.has_owner(self, trailer: Str, night: Date, carrier_id: Text?) -> Bool {
  claim if result and carrier_id is some(id) { @belongs_to(trailer, night, id) }

  every id: Text { @belongs_to(trailer, night, id) == (carrier_id == id) }
}

pub spec fn State.keeps_the_owner(self, earlier: State, trailer: Str, night: Date) -> Bool {
  every id: Text {
    @belongs_to(trailer, night, id) == earlier.belongs_to(trailer, night, id)
  }
}

// An unassigned stay suggests the carrier of its number's latest earlier night that has one.
pub spec fn State.has_suggestion(self, stay: OwnedStay, carrier_id: Text?) -> Bool {
  opaque

  Span { number, first, .. } = stay.span
  if stay.carrier_id is not none { return carrier_id is none }
  id = carrier_id
    else return every night: Date { night >= first or @has_owner(number, night, none) }
  any latest: Date {
    latest < first and @belongs_to(number, latest, id) and every night: Date {
      if latest < night < first { @has_owner(number, night, none) }
    }
  }
}

// The ledger bills by that rule every night that the user may know of, and no other.
pub spec fn State.is_ledger_for(self, user: User, ledger: Ledger) -> Bool {
  every trailer: Text, night: Date {
    ledger.evidence(trailer, night)
      == if @is_shown_to(user, trailer, night) { @billed_as(trailer, night) } else { none }
  }
}

// These are the stays that the user may know of and no others, each whole and with its carrier.
pub spec fn State.are_stays_for(self, user: User, owned: OwnedStays) -> Bool {
  (every number: Text {
    every stay in owned.of(number) { stay.span.number == number and @is_stay_for(user, stay) }
  })
    and every trailer: Text, night: Date {
      if @billed_as(trailer, night) is not none and @is_shown_to(user, trailer, night) {
        any stay in owned.of(trailer) { stay.span.has(night) }
      }
    }
}

pub spec fn State.is_stay_for(self, user: User, stay: OwnedStay) -> Bool {
  claim if result and stay.carrier_id is some(id) {
    @belongs_to(stay.span.number, stay.span.first, id) and @acts_for(user, id)
  }

  @is_owned_stay(stay)
    and (user.role == Role.manager.rank() or (stay.carrier_id is some(id) and @acts_for(user, id)))
}

// It's a whole stay, with the carrier that each of its nights belongs to.
pub spec fn State.is_owned_stay(self, stay: OwnedStay) -> Bool {
  @is_stay(stay.span)
    and @has_owner(stay.span.number, stay.span.first, stay.carrier_id)
    and every night: Date {
      if stay.span.has(night) { @has_owner(stay.span.number, night, stay.carrier_id) }
    }
}

// These have every night when the trailer is that carrier's, and no other.
pub spec fn State.are_their_stays(self, carrier_id: Str, trailer: Str, stays: [OwnedStay]) -> Bool {
  (every stay in stays { stay.span.first <= stay.span.last }) and every night: Date {
    (any stay in stays { stay.span.has(night) }) == @belongs_to(trailer, night, carrier_id)
  }
}

// One trailer vanished for that night, while a nearly identical number appeared. That night goes
// by what the guards wrote, so merging one guard's typo doesn't hide another's.
pub spec fn State.is_suspected(self, suspect: Suspect) -> Bool {
  Suspect { night, missing, written } = suspect
  suspects.are_alike(missing, written)
    and @was_written(written, night)
    and not @was_written(missing, night)
    and any earlier: Date, later: Date {
      @are_next_walks(earlier, night)
        and @are_next_walks(night, later)
        and @was_seen(missing, earlier)
        and not @was_seen(written, earlier)
        and @was_seen(missing, later)
    }
}

spec fn State.are_next_walks(self, earlier: Date, later: Date) -> Bool {
  earlier < later and every between: Date {
    if earlier < between < later { not @has_accepted_list(between) }
  }
}

// The ledger's walks are the accepted lists and no others, with all of their numbers.
pub spec fn State.is_whole_ledger(self, ledger: Ledger) -> Bool {
  (every night: Date { ledger.has_walk(night) == @has_accepted_list(night) })
    and every trailer: Text, night: Date {
      ledger.is_on_list(trailer, night) == @was_seen(trailer, night)
    }
}

// A manager may know of every night, and a carrier's people only of those in their company's stays.
pub spec fn State.is_shown_to(self, user: User, trailer: Str, night: Date) -> Bool {
  user.role == Role.manager.rank()
    or (user.role == Role.carrier.rank()
      and @employers.row(user.id) is some(id)
      and @belongs_to(trailer, night, id))
}

// The trailer has a sighting that the user may know of.
pub spec fn State.has_sighting_for(self, user: User, trailer: Str) -> Bool {
  any night: Date {
    @was_seen(trailer, night) and @is_shown_to(user, trailer, night)
  }
}

// What a night costs, in centavos. It's free until the manager has set the first price.
pub spec fn State.price_for(self, night: Date) -> Int {
  claim (any from: Date {
    @is_latest_change(from, night) and @prices.row(from)?.units == result
  })
    or (result == (@opening_price?.units else 0)
      and every from: Date { from > night or @prices.row(from) is none })

  if @prices.entries().last_where(entry => entry.0 <= night) is some((_, price)) {
    return price.units
  }

  @opening_price?.units else 0
}

// It gives every night the price that's saved for it.
pub spec fn State.is_the_tariff(self, prices: Tariff) -> Bool {
  every night: Date { prices.price_on(night).units == @price_for(night) }
}

spec fn State.is_latest_change(self, from: Date, night: Date) -> Bool {
  from <= night and @prices.row(from) is not none and every later: Date {
    if from < later <= night { @prices.row(later) is none }
  }
}

pub spec fn State.has_carrier(self, id: Str) -> Bool { @carriers.row(id) is not none }

pub spec fn State.acts_for(self, user: User, carrier_id: Str) -> Bool {
  user.role == Role.manager.rank()
    or (user.role == Role.carrier.rank() and @employers.row(user.id) == carrier_id)
}

// They work for that carrier, have accepted their invitation and aren't disabled.
pub spec fn State.gets_mail_for(self, member: Member, carrier_id: Str) -> Bool {
  member.role == Role.carrier.rank()
    and @employers.row(member.id) == carrier_id
    and not member.invited
    and not member.disabled
}

// This month or a later one has been closed.
pub spec fn State.has_closed(self, month: YearMonth) -> Bool {
  any closed: YearMonth { month <= closed and @closings.row(closed) is not none }
}

pub spec fn State.is_first_unclosed(self, month: YearMonth) -> Bool {
  not @has_closed(month) and every earlier: YearMonth { earlier >= month or @has_closed(earlier) }
}

// It follows the closed months, or if there are none, it has the earliest accepted list.
pub spec fn State.is_turn_of(self, month: YearMonth) -> Bool {
  if any closed: YearMonth { @closings.row(closed) is not none } {
    return @is_first_unclosed(month)
  }

  (any night: Date { night.year_month() == month and @has_accepted_list(night) })
    and every night: Date { night.year_month() >= month or not @has_accepted_list(night) }
}

// A month that was closed along with a later one has nothing on its bill.
pub spec fn State.saved_bill(self, month: YearMonth) -> Bill {
  @closings.row(month)?.bill else Bill {}
}

// Every line and adjustment of the closed months, in the order that they were closed.
pub spec fn State.posted(self) -> List<Line> {
  @closings.entries().flat_map(entry => entry.1.bill.lines + entry.1.bill.adjustments)
}

// Closed statements have only closed months' nights, and none is charged while a charge for it
// stands, or credited while none does. `State.rules` has that proved of every change.
pub spec fn State.has_sound_books(self) -> Bool {
  opaque

  every id: Text, trailer: Text, night: Date {
    stands = bill.charge_in(@posted(), id, trailer, night) is not none
    bill.times_charged(@posted(), id, trailer, night) == (if stands { 1 } else { 0 })
      and (@has_closed(night.year_month()) or not stands)
  }
}

// The line is on one of the user's statements, or else they're a manager.
pub spec fn State.may_read(self, user: User, line: Line) -> Bool {
  user.role == Role.manager.rank() or (line.carrier_id is some(id) and @acts_for(user, id))
}

// `State.invariants` keeps this true.
pub spec fn State.has_every_payer(self) -> Bool {
  every month: YearMonth {
    if @closings.row(month) is some(closing) {
      every line in closing.bill.lines {
        if line.carrier_id is some(id) { @has_carrier(id) }
      }
    }
  }
}

// And this.
pub spec fn State.has_every_owner(self) -> Bool {
  every trailer: Text {
    if @assignments.row(trailer) is some(assignments) {
      every assignment in assignments {
        if assignment.carrier_id is some(id) { @has_carrier(id) }
      }
    }
  }
}
