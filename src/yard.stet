// The chart of the yard, with a row for each trailer and a mark for each night. A number has a row
// for each carrier whose stays it has, and one for its unassigned stays.
import calls
import fields
import time { Date }
import server/backend { Now, User }
import ./ledger { Evidence, Ledger }
import ./ownership { OwnedStay }
import ./roles { Role }
import ./state { State }
import ./stays { Tally }
import ./suspects { Suspect }
import ./trailers
import ./typos

const chart_nights = 28

// A night is pending if the trailer was on the latest walk, and the next one hasn't been accepted.
pub table Mark | meaning: Str {
  witnessed    | "Witnessed"
  inferred     | "Inferred"
  pending      | "Awaits the next walk"
  unbilled     | "Not billed"
}

spec fn Mark.evidence(self) -> Evidence? {
  match self {
    :witnessed => :witnessed
    :inferred => :inferred
    :pending | :unbilled => none
  }
}

pub data ChartRow {
  number: Text,
  carrier_id: Text?,
  carrier: Text,
  marks: List<Mark>,
  questioned: List<Date>,  // the nights when it's half of a suspected typo
  tally: Tally,
}

pub ChartRow is fields.Fields

pub data ChartNight { key night: Date, is_walked: Bool }

pub data Chart {
  nights: List<ChartNight>,
  rows: List<ChartRow>,
  latest_walk: Date?,
  in_yard_count: Int,
  earlier: Date?,  // what to pass as `through` for the previous chart, if there is one
  later: Date?,
}

export query chart(user: User, db: State, now: Now, through: Date?) -> Chart {
  claim if succeeds {
    every row in result.rows {
      user.role == Role.manager.rank()
        or (row.carrier_id is some(id)
          and db.acts_for(user, id)
          and row.questioned.is_empty()
          and db.has_sighting_for(user, row.number))
    }
  }

  // A night is marked as witnessed or inferred just when it's billed that way, to the row's
  // carrier.
  claim if succeeds {
    every row in result.rows {
      row.marks.size == result.nights.size and every i, mark in row.marks {
        night = result.nights[i].night
        mark.evidence()
          == if db.has_owner(row.number, night, row.carrier_id) {
            db.billed_as(row.number, night)
          } else {
            none
          }
      }
    }
  }

  (ledger, owned) = db.ledger(user)
  latest = db.clock.latest_night(now)
  last = if through is some(night) and night < latest { night } else { latest }
  first = last.plus_days(1 - chart_nights) else fail calls.not_found("The yard isn't that old.")
  nights = first.through(last)
  open = if state.is_allowed(user, :manage) {
    typos.open_suspects(db.all_lists(user), ledger)
  } else {
    []
  }

  rows = stays.trailers_between(ledger, first, last).flat_map(number => {
    in_view = owned.of(number).filter(stay => stay.span.first <= last and first <= stay.span.last)
    Set.of(in_view.map(stay => stay.carrier_id)).keys().map(carrier_id => {
      theirs = in_view.filter(stay => stay.carrier_id == carrier_id)
      marks = nights.map(night => mark_of(ledger, theirs, number, night))
      ChartRow {
        number,
        carrier_id,
        carrier: trailers.carrier_name_of(db, user, carrier_id),
        questioned: questioned_nights(open, number),
        tally: Tally {
          witnessed: marks.count(mark => mark == :witnessed),
          inferred: marks.count(mark => mark == :inferred),
        },
        marks,
      }
    })
  })

  Chart {
    nights: nights.map(night => ChartNight { night, is_walked: db.is_walked(night) }),
    rows: rows.sorted_by(place_in_chart),
    latest_walk: ledger.walks.last()?.night,
    in_yard_count: ledger.walks.last()?.trailers.size else 0,
    earlier: if ledger.count_before(first) > 0 { first.plus_days(-1) } else { none },
    later: if last < latest { last.plus_days(chart_nights) } else { none },
  }
}

// `shown` are the number's stays that this row has.
fn mark_of(ledger: Ledger, shown: [OwnedStay], number: Str, night: Date) -> Mark {
  claim result.evidence()
    == if any stay in shown { stay.span.has(night) } {
      ledger.evidence(number, night)
    } else {
      none
    }

  if not shown.any(stay => stay.span.has(night)) {
    latest = ledger.walks.last()?.night else return :unbilled
    return if latest < night and shown.any(stay => stay.span.has(latest)) {
      :pending
    } else {
      :unbilled
    }
  }

  match ledger.evidence(number, night) {
    some(:witnessed) => :witnessed
    some(:inferred) => :inferred
    none => :unbilled
  }
}

fn questioned_nights(open: [Suspect], number: Str) -> List<Date> {
  open.filter(it => it.missing == number or it.written == number).map(it => it.night)
}

// The trailers that were seen last come first, and among them, those that have waited longest.
fn place_in_chart(row: ChartRow) -> (Int, Int) {
  last_seen = row.marks.find_last_where(mark => mark == :witnessed) else 0
  (-last_seen, row.marks.count(mark => mark == :unbilled))
}
