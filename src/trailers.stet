// The trailers that have been seen in the yard, and whose each stay is.
import calls { Seen }
import fields
import time { Date }
import server/backend { User }
import ./ledger { Ledger }
import ./ownership { OwnedStay, OwnedStays }
import ./roles { Role }
import ./spans { Span }
import ./state { State }

// A trailer, on one of its stays.
pub data Trailer {
  number: Text,
  carrier_id: Text?,
  carrier: Text,
  suggested_id: Text?,
  suggested: Text,  // that carrier's name, or "" if there's no suggestion
  first_seen: Date,
  last_seen: Date,
  is_in_yard: Bool,  // whether the latest walk saw it
}

pub Trailer is fields.Fields

pub const no_carrier = "No carrier yet"

pub fn carrier_name_of(
  db: State,
  user: User,
  carrier_id: Text?,
  if_none: Str = no_carrier,
) -> Text {
  claim succeeds == (carrier_id is not some(id) or (db.has_carrier(id) and db.acts_for(user, id)))

  id = carrier_id else return if_none
  db.carrier_name(user, id)
}

pub fn describe(
  db: State,
  user: User,
  ledger: Ledger,
  owned: OwnedStays,
  stay: OwnedStay,
) -> Trailer {
  proved require db.are_stays_for(user, owned) and db.is_stay_for(user, stay)
  proved require every night: Date { ledger.has_walk(night) == db.has_accepted_list(night) }
  claim if db.has_every_owner() { succeeds }
  claim if succeeds { result.stay() == stay and is_right(db, user, result) }

  suggested_id = owned.suggestion_for(stay)
  proof state.suggestion_agrees(db, user, owned, stay)
  prove every walk in ledger.walks { db.has_accepted_list(walk.night) }
  Trailer {
    number: stay.span.number,
    carrier_id: stay.carrier_id,
    carrier: carrier_name_of(db, user, stay.carrier_id),
    suggested: if suggested_id is some(id) { db.carrier_name(user, id) } else { "" },
    suggested_id,
    first_seen: stay.span.first,
    last_seen: stay.span.last,
    is_in_yard: ledger.walks.last()?.night == stay.span.last,
  }
}

// It's a whole stay that the user may know of, with its carrier and its suggestion.
pub spec fn is_right(db: State, user: User, trailer: Trailer) -> Bool {
  db.is_stay_for(user, trailer.stay())
    and db.has_suggestion(trailer.stay(), trailer.suggested_id)
    and trailer.is_in_yard == db.is_latest_walk(trailer.last_seen)
}

pub spec fn Trailer.stay(self) -> OwnedStay {
  OwnedStay {
    span: Span { number: @number, first: @first_seen, last: @last_seen },
    carrier_id: @carrier_id,
  }
}

// A manager is given every stay, to pick from. A carrier is given each of their trailers once, on
// its latest stay that's theirs.
export query list(user: User, db: State) -> List<Trailer> {
  claim if db.has_every_owner() {
    succeeds == (user.role == Role.manager.rank() or user.role == Role.carrier.rank())
  }

  claim if succeeds {
    every trailer in result { is_right(db, user, trailer) }
  }

  // No sighting that the user may know of is left out, but for one on a carrier's earlier stay.
  claim if succeeds {
    every number: Text, night: Date {
      if db.was_seen(number, night) and db.is_shown_to(user, number, night) {
        any trailer in result {
          trailer.number == number
            and night <= trailer.last_seen
            and (trailer.first_seen <= night or user.role != Role.manager.rank())
        }
      }
    }
  }

  (ledger, owned) = db.ledger(user)
  listed = if state.is_allowed(user, :manage) { owned.all() } else { owned.latest_of_each() }
  prove every number: Text, night: Date {
    if db.was_seen(number, night) and db.is_shown_to(user, number, night) {
      any stay in listed {
        stay.span.number == number
          and night <= stay.span.last
          and (stay.span.first <= night or user.role != Role.manager.rank())
      }
    }
  }

  listed.map(stay => describe(db, user, ledger, owned, stay)).sorted_by(trailer => trailer.number)
}

const pick_again = "One of those stays has changed since you picked it. Pick them again."

// Gives stays to a carrier, or with none, takes them from theirs. `seen` has them as they were when
// the manager picked them.
export mutation assign(user: User, edit db: State, seen: Seen<List<OwnedStay>>, carrier_id: Text?) {
  claim if succeeds {
    user.role == Role.manager.rank()
      and every stay in seen.value { (old db).is_stay_for(user, stay) }
  }

  // It records the carrier on every night of those stays, and changes no other record.
  claim if succeeds {
    every trailer: Text, night: Date {
      db.record(trailer, night)
        == if is_picked(seen.value, trailer, night) {
          carrier_id
        } else {
          (old db).record(trailer, night)
        }
    }
  }

  claim if succeeds {
    every trailer: Text, night: Date {
      if is_picked(seen.value, trailer, night) { db.has_owner(trailer, night, carrier_id) }
    }
  }

  claim if succeeds { keeps_other_owners(old db, db, seen.value) }

  state.permit(user, :manage)
  (_, owned) = db.ledger(user)
  seen.check_unchanged(seen.value.filter(stay => owned.has(stay)), pick_again)
  for stay in seen.value { db.assign(stay.span, carrier_id) }
  proof picked_stays_move(old db, db, seen.value, carrier_id)
  proof other_stays_stay(old db, db, seen.value)
}

spec fn is_picked(picked: [OwnedStay], trailer: Str, night: Date) -> Bool {
  any stay in picked { stay.span.number == trailer and stay.span.has(night) }
}

// No stay's carrier has changed, but for these.
spec fn keeps_other_owners(before: State, after: State, picked: [OwnedStay]) -> Bool {
  every trailer: Text, night: Date {
    is_picked(picked, trailer, night) or after.keeps_the_owner(before, trailer, night)
  }
}

// A ticked stay, and what it suggested then.
pub data Proposal { stay: OwnedStay, suggested_id: Text? }

// Gives each stay to the carrier that it suggests, and leaves those with no suggestion alone.
export mutation confirm(user: User, edit db: State, seen: Seen<List<Proposal>>) {
  claim if succeeds {
    user.role == Role.manager.rank() and every proposal in seen.value {
      (old db).is_stay_for(user, proposal.stay)
        and (old db).has_suggestion(proposal.stay, proposal.suggested_id)
    }
  }

  claim if succeeds { are_recorded(old db, db, seen.value) }
  claim if succeeds { keeps_other_owners(old db, db, with_suggestions(seen.value)) }

  state.permit(user, :manage)
  (_, owned) = db.ledger(user)
  prove every proposal in seen.value {
    if owned.has(proposal.stay) {
      db.has_suggestion(proposal.stay, owned.suggestion_for(proposal.stay))
    }
  } by {
    state.suggestion_agrees(db, user, owned, proposal.stay)
  }

  current =
    seen.value.filter(it => owned.has(it.stay) and owned.suggestion_for(it.stay) == it.suggested_id)
  seen.check_unchanged(current, pick_again)
  prove every proposal in seen.value { owned.has(proposal.stay) and db.is_stay(proposal.stay.span) }
  record_suggestions(edit db, seen.value)
}

fn record_suggestions(edit db: State, proposals: [Proposal]) {
  proved require every proposal in proposals { db.is_stay(proposal.stay.span) }
  claim if succeeds { are_recorded(old db, db, proposals) }
  claim if succeeds { keeps_other_owners(old db, db, with_suggestions(proposals)) }

  prove every stay in with_suggestions(proposals) { db.is_stay(stay.span) }
  for done, proposal in proposals {
    invariant are_recorded(old db, db, proposals[..done])

    if proposal.suggested_id is some(id) { db.assign(proposal.stay.span, id) }
  }

  prove every trailer: Text, night: Date {
    if any proposal in proposals { proposal.is_for(trailer, night) } {
      is_picked(with_suggestions(proposals), trailer, night)
    }
  }

  proof other_stays_stay(old db, db, with_suggestions(proposals))
}

// A suggestion is recorded on every night of the stays that have one, and no other record changes.
spec fn are_recorded(before: State, after: State, proposals: [Proposal]) -> Bool {
  every trailer: Text, night: Date {
    if any proposal in proposals { proposal.is_for(trailer, night) } {
      any proposal in proposals {
        proposal.is_for(trailer, night) and after.record(trailer, night) == proposal.suggested_id
      }
    } else {
      after.record(trailer, night) == before.record(trailer, night)
    }
  }
}

spec fn Proposal.is_for(self, trailer: Str, night: Date) -> Bool {
  @suggested_id is not none and @stay.span.number == trailer and @stay.span.has(night)
}

spec fn with_suggestions(proposals: [Proposal]) -> List<OwnedStay> {
  proposals.filter(it => it.suggested_id is not none).map(it => it.stay)
}

// ## For the proofs

proof fn stays_are_picked_whole(db: State, picked: [OwnedStay], trailer: Str, night: Date) {
  require every stay in picked { db.is_stay(stay.span) }
  claim every other: Date {
    if db.are_one_stay(trailer, night, other) {
      is_picked(picked, trailer, other) == is_picked(picked, trailer, night)
    }
  }
}

proof fn other_stays_stay(before: State, after: State, picked: [OwnedStay]) {
  require after.has_the_lists_of(before) and every stay in picked { before.is_stay(stay.span) }
  require every trailer: Text, night: Date {
    is_picked(picked, trailer, night)
      or after.record(trailer, night) == before.record(trailer, night)
  }

  claim keeps_other_owners(before, after, picked)

  prove every trailer: Text, night: Date {
    is_picked(picked, trailer, night) or after.keeps_the_owner(before, trailer, night)
  } by {
    stays_are_picked_whole(before, picked, trailer, night)
    state.own_records_decide(before, after, trailer, night)
  }
}

proof fn picked_stays_move(before: State, after: State, picked: [OwnedStay], carrier_id: Text?) {
  require after.has_the_lists_of(before) and every stay in picked { before.is_stay(stay.span) }
  require every trailer: Text, night: Date {
    if is_picked(picked, trailer, night) { after.record(trailer, night) == carrier_id }
  }

  claim every trailer: Text, night: Date {
    if is_picked(picked, trailer, night) { after.has_owner(trailer, night, carrier_id) }
  } by {
    stays_are_picked_whole(before, picked, trailer, night)
    state.own_records_decide(before, after, trailer, night)
  }
}
