// The nights that stay billed when the lists change, but go to another carrier or to none.
import codec
import json { Json }
import sha256
import time { Date }
import server/backend { User }
import ./ownership { OwnedStay, OwnedStays }
import ./roles { Role }
import ./spans { Span }
import ./state { State }

// An unbroken run of one number's nights. An id is none for no carrier.
pub data CarrierChange { span: Span, from_id: Text?, to_id: Text? }

// The night is billed in both, but not to the same carrier.
pub spec fn changes_hands(before: State, after: State, trailer: Str, night: Date) -> Bool {
  before.billed_as(trailer, night) is not none
    and after.billed_as(trailer, night) is not none
    and not after.keeps_the_owner(before, trailer, night)
}

// These have every night that changes hands and no other, with whose it is before and after.
pub spec fn are_all(before: State, after: State, changes: [CarrierChange]) -> Bool {
  (every trailer: Text, night: Date {
    if changes_hands(before, after, trailer, night) {
      any change in changes { change.span.number == trailer and change.span.has(night) }
    }
  })
    and every change in changes {
      change.span.first <= change.span.last and every night: Date {
        if change.span.has(night) {
          changes_hands(before, after, change.span.number, night)
            and before.has_owner(change.span.number, night, change.from_id)
            and after.has_owner(change.span.number, night, change.to_id)
        }
      }
    }
}

// By number, and then by date. A night that isn't billed parts any two stays, so where one from
// before overlaps one from after is a whole run.
pub fn between(before: OwnedStays, after: OwnedStays) -> List<CarrierChange> {
  claim every change: CarrierChange {
    result.has(change) == any number: Text {
      any was in before.of(number) {
        any other in after.of(was.span.number) { change_from(was, other) == change }
      }
    }
  }

  changes = before.all().flat_map(was => {
    after.of(was.span.number).filter_map(other => change_from(was, other))
  })

  changes.sorted_by(change => (change.span.number[..], change.span.first))
}

fn change_from(was: OwnedStay, other: OwnedStay) -> CarrierChange? {
  (first, last) = (max(was.span.first, other.span.first), min(was.span.last, other.span.last))
  if first > last or was.carrier_id == other.carrier_id { return none }
  span = Span { number: was.span.number, first, last }
  CarrierChange { span, from_id: was.carrier_id, to_id: other.carrier_id }
}

// A press sends this in place of the changes that were shown, which may not fit in a request.
pub fn fingerprint(changes: [CarrierChange]) -> Text {
  if changes.is_empty() { return "" }
  rows = changes.map(it => (it.span.number, it.span.first, it.span.last, it.from_id, it.to_id))
  codec.hex(sha256.sha256(json.encode(rows)))
}

// ## For the proofs

pub proof fn between_has_all(
  before: State,
  after: State,
  user: User,
  was: OwnedStays,
  other: OwnedStays,
) {
  require user.role == Role.manager.rank()
  require before.are_stays_for(user, was) and after.are_stays_for(user, other)
  claim are_all(before, after, between(was, other))

  changes = between(was, other)
  prove every trailer: Text, night: Date {
    if changes_hands(before, after, trailer, night) {
      any change in changes { change.span.number == trailer and change.span.has(night) }
    }
  } by {
    if was.on(trailer, night) is some(first) and other.on(trailer, night) is some(second) {
      prove before.has_owner(trailer, night, first.carrier_id)
      prove after.has_owner(trailer, night, second.carrier_id)
      prove change_from(first, second) is some(change)
        and change.span.has(night)
        and changes.has(change)
    }
  }
}
