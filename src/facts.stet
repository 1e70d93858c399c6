// What the saved rows say, in the words of the brief. Claims are written with these, and no code
// runs them. They share just `counts_as`, `are_alike` and the roles' ranks with the code.
part of state

pub spec fn State.saved_list(self, night: Date, guard_id: Str) -> NightList? {
  stored = try @lists.row((night, guard_id))
  stored.read(private_rows.read_as(stored.owner))
}

// These are the saved lists, with none added, altered or left out.
pub spec fn State.has_just(self, lists: [FiledList]) -> Bool {
  (every filed in lists {
    identical(@saved_list(filed.night, filed.guard_id), some(filed.list))
  })
    and every night: Date, guard_id: Text {
      if @saved_list(night, guard_id) is not none {
        any filed in lists { filed.night == night and filed.guard_id == guard_id }
      }
    }
}

pub spec fn State.has_accepted_list(self, night: Date) -> Bool {
  any guard_id: Text {
    @saved_list(night, guard_id) is some(list) and list.status == :accepted
  }
}

// The trailer is on one of that night's accepted lists.
pub spec fn State.was_seen(self, trailer: Str, night: Date) -> Bool {
  any guard_id: Text {
    @saved_list(night, guard_id) is some(list)
      and list.status == :accepted
      and list.vouches_for(trailer)
  }
}

pub spec fn State.has_sighting(self, trailer: Str) -> Bool {
  any night: Date { @was_seen(trailer, night) }
}

// Like `was_seen`, but going by what the guards wrote.
pub spec fn State.was_written(self, trailer: Str, night: Date) -> Bool {
  any guard_id: Text {
    @saved_list(night, guard_id) is some(list)
      and list.status == :accepted
      and any number in list.numbers { number == trailer }
  }
}

// The night has no accepted list, and the trailer is on the nearest ones on both sides.
pub spec fn State.is_bridged(self, trailer: Str, night: Date) -> Bool {
  any earlier: Date, later: Date {
    earlier < night < later
      and @was_seen(trailer, earlier)
      and @was_seen(trailer, later)
      and every between: Date {
        if earlier < between < later { not @has_accepted_list(between) }
      }
  }
}

// The brief's billing rule.
pub spec fn State.billed_as(self, trailer: Str, night: Date) -> Evidence? {
  if @was_seen(trailer, night) { return :witnessed }
  if @is_bridged(trailer, night) { :inferred } else { none }
}

// The ledger bills by that rule every trailer that the user may know of, and no other.
pub spec fn State.is_ledger_for(self, user: User, ledger: Ledger) -> Bool {
  every trailer: Text, night: Date {
    ledger.evidence(trailer, night)
      == if @is_shown_to(user, trailer) { @billed_as(trailer, night) } else { none }
  }
}

// One trailer vanished for that night, while a nearly identical number appeared. That night goes
// by what the guards wrote, so merging one guard's typo doesn't hide another's.
pub spec fn State.is_suspected(self, suspect: Suspect) -> Bool {
  Suspect { night, missing, written } = suspect
  suspects.are_alike(missing, written)
    and @was_written(written, night)
    and not @was_written(missing, night)
    and any earlier: Date, later: Date {
      @are_next_walks(earlier, night)
        and @are_next_walks(night, later)
        and @was_seen(missing, earlier)
        and not @was_seen(written, earlier)
        and @was_seen(missing, later)
    }
}

spec fn State.are_next_walks(self, earlier: Date, later: Date) -> Bool {
  earlier < later and every between: Date {
    if earlier < between < later { not @has_accepted_list(between) }
  }
}

// The ledger's walks are the accepted lists and no others, with all of their numbers.
pub spec fn State.is_whole_ledger(self, ledger: Ledger) -> Bool {
  (every night: Date { ledger.has_walk(night) == @has_accepted_list(night) })
    and every trailer: Text, night: Date {
      ledger.is_on_list(trailer, night) == @was_seen(trailer, night)
    }
}

// A manager may know of every trailer, and a carrier's people only of their company's.
pub spec fn State.is_shown_to(self, user: User, trailer: Str) -> Bool {
  user.role == Role.manager.rank()
    or (user.role == Role.carrier.rank()
      and @owners.row(trailer) is some(id)
      and @employers.row(user.id) == id)
}

// What a night costs, in centavos. It's free until the manager has set the first price.
pub spec fn State.price_for(self, night: Date) -> Int {
  claim (any from: Date {
    @is_latest_change(from, night) and @prices.row(from)?.units == result
  })
    or (result == (@opening_price?.units else 0)
      and every from: Date { from > night or @prices.row(from) is none })

  if @prices.entries().last_where(entry => entry.0 <= night) is some((_, price)) {
    return price.units
  }

  @opening_price?.units else 0
}

spec fn State.is_latest_change(self, from: Date, night: Date) -> Bool {
  from <= night and @prices.row(from) is not none and every later: Date {
    if from < later <= night { @prices.row(later) is none }
  }
}

pub spec fn State.owner(self, trailer: Str) -> Text? { @owners.row(trailer) }

pub spec fn State.has_carrier(self, id: Str) -> Bool { @carriers.row(id) is not none }

pub spec fn State.acts_for(self, user: User, carrier_id: Str) -> Bool {
  user.role == Role.manager.rank()
    or (user.role == Role.carrier.rank() and @employers.row(user.id) == carrier_id)
}

// `State.invariants` keeps this true.
pub spec fn State.has_every_owner(self) -> Bool {
  every trailer: Text {
    if @owners.row(trailer) is some(id) { @has_carrier(id) }
  }
}

// ## For the proofs

pub proof fn suspects_agree(db: State, ledger: Ledger, lists: [FiledList], suspect: Suspect) {
  require db.is_whole_ledger(ledger) and db.has_just(lists)
  claim suspect.is_in(ledger, lists) == db.is_suspected(suspect)

  prove every trailer: Text {
    night_list.is_written(lists, trailer, suspect.night) == db.was_written(trailer, suspect.night)
  }

  if not db.is_suspected(suspect) { return }
  (walks, i) = (ledger.walks, ledger.count_before(suspect.night))
  prove 1 <= i < walks.size - 1 and walks[i].night == suspect.night
  prove db.has_accepted_list(walks[i - 1].night) and db.has_accepted_list(walks[i + 1].night)
  prove every earlier: Date {
    if db.are_next_walks(earlier, suspect.night) and ledger.has_walk(earlier) {
      earlier == walks[i - 1].night
    }
  }

  prove every later: Date {
    if db.are_next_walks(suspect.night, later) and ledger.has_walk(later) {
      later == walks[i + 1].night
    }
  }
}
