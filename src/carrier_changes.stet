// A Return's warning: the nights that would stay billed, but go to another carrier or to none.
import codec
import fields
import json { Json }
import sha256
import time { Date }
import server/backend { User }
import ./night_list { NightList }
import ./ownership { OwnedStay, OwnedStays }
import ./roles { Role }
import ./spans { Span }
import ./state { State }
import ./trailers

// An unbroken run of one number's nights. An id is none for no carrier.
pub data CarrierChange { span: Span, from_id: Text?, to_id: Text? }

// A run of nights whose carrier a Return would change, with the carriers' names.
pub data MovedNights { number: Text, first: Date, last: Date, count: Int, from: Text, to: Text }

pub MovedNights is fields.Fields

pub data ReturnWarning { rows: List<MovedNights> = [], fingerprint: Text = "" }

// Other screens add "yet", which wouldn't suit a stay that loses its carrier.
const no_carrier = "No carrier"

// ## What's promised

// However the list comes to be returned, the rows have the dates of all the changes that follow,
// and the fingerprint is theirs.
pub spec fn warns_of_all(db: State, night: Date, guard_id: Str, shown: ReturnWarning) -> Bool {
  any changes: List<CarrierChange> {
    shown.fingerprint == fingerprint(changes)
      and shown.rows.map(row => Span { number: row.number, first: row.first, last: row.last })
        == changes.map(change => change.span)
      and every after: State {
        if is_without(db, after, night, guard_id) { are_all(db, after, changes) }
      }
  }
}

// That list is returned, and no other list or record has changed.
pub spec fn is_without(before: State, after: State, night: Date, guard_id: Str) -> Bool {
  after.has_the_records_of(before)
    and after.saved_list(night, guard_id)?.status == :returned
    and every other: Date, id: Text {
      (other == night and id == guard_id)
        or identical(after.saved_list(other, id), before.saved_list(other, id))
    }
}

// The night is billed in both, but not to the same carrier.
spec fn changes_hands(before: State, after: State, trailer: Str, night: Date) -> Bool {
  before.billed_as(trailer, night) is not none
    and after.billed_as(trailer, night) is not none
    and not after.keeps_the_owner(before, trailer, night)
}

// These have every night that changes hands and no other, with whose it is before and after.
pub spec fn are_all(before: State, after: State, changes: [CarrierChange]) -> Bool {
  (every trailer: Text, night: Date {
    if changes_hands(before, after, trailer, night) {
      any change in changes { change.span.number == trailer and change.span.has(night) }
    }
  })
    and every change in changes {
      change.span.first <= change.span.last and every night: Date {
        if change.span.has(night) {
          changes_hands(before, after, change.span.number, night)
            and before.has_owner(change.span.number, night, change.from_id)
            and after.has_owner(change.span.number, night, change.to_id)
        }
      }
    }
}

// ## Finding the changes

pub fn warning(db: State, user: User, night: Date, guard_id: Str) -> ReturnWarning {
  claim if succeeds {
    user.role == Role.manager.rank() and warns_of_all(db, night, guard_id, result)
  }

  changes = if_returned(db, user, night, guard_id)
  rows = changes.map(change => MovedNights {
    number: change.span.number,
    first: change.span.first,
    last: change.span.last,
    count: time.days_between(change.span.first, change.span.last) + 1,
    from: trailers.carrier_name_of(db, user, change.from_id, if_none: no_carrier),
    to: trailers.carrier_name_of(db, user, change.to_id, if_none: no_carrier),
  })

  ReturnWarning { rows, fingerprint: fingerprint(changes) }
}

// A press sends this in place of the changes that were shown, which may not fit in a request.
pub fn fingerprint(changes: [CarrierChange]) -> Text {
  if changes.is_empty() { return "" }
  rows = changes.map(it => (it.span.number, it.span.first, it.span.last, it.from_id, it.to_id))
  codec.hex(sha256.sha256(json.encode(rows)))
}

// Whose a night is can hang on a record at the far end of its stay. So this tries the Return on a
// copy of the whole State, where a review's counts only need the lists near that night.
pub fn if_returned(db: State, user: User, night: Date, guard_id: Str) -> List<CarrierChange> {
  claim if succeeds {
    every after: State {
      if is_without(db, after, night, guard_id) { are_all(db, after, result) }
    }
  }

  if db.list_to_review(user, night, guard_id).status != :accepted {
    prove every after: State {
      if is_without(db, after, night, guard_id) { are_all(db, after, []) }
    } by {
      state.only_accepted_lists_count(db, after)
    }

    return []
  }

  var without = copy db

  // allow(lost-edit): this is a dry run.
  without.put_list(night, guard_id, NightList { status: :returned })
  prove is_without(db, without, night, guard_id)
  (was, other) = (stays_in(db, user), stays_in(without, user))
  changes = between(was, other)
  proof between_has_all(db, without, user, was, other)
  prove every after: State {
    if is_without(db, after, night, guard_id) { are_all(db, after, changes) }
  } by {
    state.only_accepted_lists_count(without, after)
  }

  changes
}

// This lets go of the ledger, since a long history's two wouldn't fit in a request's memory.
fn stays_in(db: State, user: User) -> OwnedStays {
  claim if succeeds { db.are_stays_for(user, result) }

  db.ledger(user).1
}

// By number, and then by date. A night that isn't billed parts any two stays, so where one from
// before overlaps one from after is a whole run.
fn between(before: OwnedStays, after: OwnedStays) -> List<CarrierChange> {
  claim every change: CarrierChange {
    result.has(change) == any number: Text {
      any was in before.of(number) {
        any other in after.of(was.span.number) { change_from(was, other) == change }
      }
    }
  }

  changes = before.all().flat_map(was => {
    after.of(was.span.number).filter_map(other => change_from(was, other))
  })

  changes.sorted_by(change => (change.span.number[..], change.span.first))
}

fn change_from(was: OwnedStay, other: OwnedStay) -> CarrierChange? {
  (first, last) = (max(was.span.first, other.span.first), min(was.span.last, other.span.last))
  if first > last or was.carrier_id == other.carrier_id { return none }
  span = Span { number: was.span.number, first, last }
  CarrierChange { span, from_id: was.carrier_id, to_id: other.carrier_id }
}

// ## For the proofs

proof fn between_has_all(
  before: State,
  after: State,
  user: User,
  was: OwnedStays,
  other: OwnedStays,
) {
  require user.role == Role.manager.rank()
  require before.are_stays_for(user, was) and after.are_stays_for(user, other)
  claim are_all(before, after, between(was, other))

  changes = between(was, other)
  prove every trailer: Text, night: Date {
    if changes_hands(before, after, trailer, night) {
      any change in changes { change.span.number == trailer and change.span.has(night) }
    }
  } by {
    if was.on(trailer, night) is some(first) and other.on(trailer, night) is some(second) {
      prove before.has_owner(trailer, night, first.carrier_id)
      prove after.has_owner(trailer, night, second.carrier_id)
      prove change_from(first, second) is some(change)
        and change.span.has(night)
        and changes.has(change)
    }
  }
}
