// One trailer's stays, with the evidence for each night.
import calls
import time { Date }
import server/backend { User }
import ./ledger { Ledger }
import ./roles { Role }
import ./state { State }
import ./stays { BilledNight, Run, Tally }
import ./trailers { Trailer }

// A corrected night was witnessed under another number. That number is left out, since it might
// also be another carrier's.
pub type Basis = witnessed | corrected | inferred

// Nights in a row that are billed for the same reason.
pub data Stretch { key first: Date, last: Date, basis: Basis }

pub data StayStory {
  key first: Date,
  last: Date,
  carrier_id: Text?,
  carrier: Text,
  tally: Tally,
  stretches: List<Stretch>,
  gone_by: Date?,  // the next walk, if there has been one
}

// `trailer` is on the latest of the stays.
pub data Timeline { trailer: Trailer, stays: List<StayStory> }

const no_sightings = "There are no sightings of that trailer for you to see."

export query of_trailer(user: User, db: State, number: Text) -> Timeline {
  claim if succeeds {
    db.has_sighting_for(user, number) and result.trailer.number == number
  }

  // It has no night of anyone else's stay.
  claim if succeeds {
    db.is_shown_to(user, number, result.trailer.last_seen) and every stay in result.stays {
      every night: Date {
        if stay.first <= night <= stay.last { db.is_shown_to(user, number, night) }
      }
    }
  }

  // Someone else's trailer is refused in the same words as one that was never seen.
  claim if user.role == Role.carrier.rank() and not db.has_sighting_for(user, number) {
    fails calls.CallError(e) and e.kind == :not_found and e.message == no_sightings
  }

  (ledger, owned) = db.ledger(user)
  latest = owned.latest(number) else fail calls.not_found(no_sightings)
  proof state.a_stay_ends_with_a_sighting(db, latest.span)
  prove db.is_shown_to(user, number, latest.span.last) and db.has_sighting_for(user, number)
  first = owned.of(number)[0].span.first
  as_written = db.ledger_as_written(user, owned)
  latest_first = stays.of_trailer(ledger, number, first, latest.span.last).reversed()
  prove every run in latest_first {
    every night: Date {
      if run.first() <= night <= run.last() { db.is_shown_to(user, number, night) }
    }
  } by {
    stays.is_billed_throughout(ledger, number, run)
  }

  Timeline {
    trailer: trailers.describe(db, user, ledger, owned, latest),
    stays: latest_first.map(run => StayStory {
      first: run.first(),
      last: run.last(),
      carrier_id: owned.carrier_on(number, run.first()),
      carrier: trailers.carrier_name_of(db, user, owned.carrier_on(number, run.first())),
      tally: Tally.of([run]),
      stretches: stretches_of(run, as_written, number),
      gone_by: ledger.walk_after(run.last())?.night,
    }),
  }
}

fn stretches_of(run: Run, as_written: Ledger, number: Str) -> List<Stretch> {
  var stretches = List<Stretch>()
  for billed in run.nights {
    basis = basis_of(billed, as_written, number)
    if stretches.last()?.basis == basis {
      stretches[stretches.size - 1].last = billed.night
    } else {
      stretches.push(Stretch { first: billed.night, last: billed.night, basis })
    }
  }

  stretches
}

fn basis_of(billed: BilledNight, as_written: Ledger, number: Str) -> Basis {
  if billed.evidence == :inferred { return :inferred }
  if as_written.evidence(number, billed.night) == :witnessed { :witnessed } else { :corrected }
}
