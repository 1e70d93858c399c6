// The trailers that have been seen in the yard, and whose they are.
import calls { Seen }
import fields
import time { Date }
import server/backend { User }
import ../share/trailer_number { TrailerNumber }
import ./ledger { Ledger }
import ./roles { Role }
import ./state { State }

pub data Trailer {
  number: Text,
  carrier_id: Text?,
  carrier: Text,
  last_seen: Date,
  is_in_yard: Bool,  // whether the latest walk saw it
}

pub Trailer is fields.Fields

pub const no_carrier = "No carrier yet"

pub fn carrier_name_of(db: State, user: User, number: Str) -> Text {
  id = db.owner_of(user, number) else return no_carrier
  db.carrier_name(user, id)
}

pub fn describe(db: State, user: User, ledger: Ledger, number: Str, last_seen: Date) -> Trailer {
  Trailer {
    number,
    carrier_id: db.owner_of(user, number),
    carrier: carrier_name_of(db, user, number),
    last_seen,
    is_in_yard: ledger.walks.last()?.night == last_seen,
  }
}

export query list(user: User, db: State) -> List<Trailer> {
  claim if db.has_every_owner() {
    succeeds == (user.role == Role.manager.rank() or user.role == Role.carrier.rank())
  }

  claim if succeeds {
    every number: Text {
      (any trailer in result { trailer.number == number })
        == (db.is_shown_to(user, number) and db.has_sighting(number))
    }
  }

  claim if succeeds {
    every trailer in result { trailer.carrier_id == db.owner(trailer.number) }
  }

  ledger = db.ledger(user)
  trailers =
    ledger.last_sightings().map((number, night) => describe(db, user, ledger, number, night))
  trailers.sorted_by(trailer => trailer.number)
}

pub data Ownership { number: TrailerNumber, carrier_id: Text? }

// Gives trailers to a carrier, or with none, takes them from theirs. `seen` has whose they were
// when the manager picked them.
export mutation assign(user: User, edit db: State, seen: Seen<List<Ownership>>, carrier_id: Text?) {
  state.permit(user, :manage)
  numbers = seen.value.map(ownership => ownership.number)
  current = numbers.map(number => Ownership { number, carrier_id: db.owner_of(user, number) })
  seen.check_unchanged(current, "Someone has just assigned one of those trailers. Pick them again.")
  ledger = db.ledger(user)
  for number in numbers {
    if carrier_id is not none and not ledger.has_sighting(number) {
      fail calls.invalid("{number} isn't on any accepted list now. Pick the trailers again.")
    }

    db.set_owner(number, carrier_id)
  }
}

// Takes the carrier from any of these numbers that no longer has a sighting. It was probably a
// typo, and a real trailer that came with that number might be someone else's.
pub fn forget_unseen(edit db: State, user: User, numbers: [Text]) {
  proved require user.role == Role.manager.rank()
  claim succeeds
  claim every trailer: Text {
    db.owner(trailer)
      == if numbers.has(trailer) and not (old db).has_sighting(trailer) {
        none
      } else {
        (old db).owner(trailer)
      }
  }

  ledger = db.ledger(user)
  prove every trailer: Text { ledger.has_sighting(trailer) == db.has_sighting(trailer) }
  for done, number in numbers {
    invariant every trailer: Text {
      db.owner(trailer)
        == if numbers[..done].has(trailer) and not (old db).has_sighting(trailer) {
          none
        } else {
          (old db).owner(trailer)
        }
    }

    if not ledger.has_sighting(number) { db.set_owner(number, none) }
  }
}
