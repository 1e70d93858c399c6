// The chart of the yard, with a row for each trailer and a mark for each night.
import calls
import fields
import time { Date }
import server/backend { Now, User }
import ./ledger { Evidence, Ledger }
import ./roles { Role }
import ./state { State }
import ./stays { Tally }
import ./suspects { Suspect }
import ./trailers
import ./typos

const chart_nights = 28

// A night is pending if the trailer was on the latest walk, and the next one hasn't been accepted.
pub table Mark | meaning: Str {
  witnessed    | "Witnessed"
  inferred     | "Inferred"
  pending      | "Awaits the next walk"
  unbilled     | "Not billed"
}

spec fn Mark.evidence(self) -> Evidence? {
  match self {
    :witnessed => :witnessed
    :inferred => :inferred
    :pending | :unbilled => none
  }
}

pub data ChartRow {
  number: Text,
  carrier: Text,
  marks: List<Mark>,
  questioned: List<Date>,  // the nights when it's half of a suspected typo
  tally: Tally,
}

pub ChartRow is fields.Fields

pub data ChartNight { key night: Date, is_walked: Bool }

pub data Chart {
  nights: List<ChartNight>,
  rows: List<ChartRow>,
  latest_walk: Date?,
  in_yard_count: Int,
  earlier: Date?,  // what to pass as `through` for the previous chart, if there is one
  later: Date?,
}

export query chart(user: User, db: State, now: Now, through: Date?) -> Chart {
  claim if succeeds {
    every row in result.rows {
      db.is_shown_to(user, row.number)
        and (user.role == Role.manager.rank() or row.questioned.is_empty())
    }
  }

  // A night is marked as witnessed or inferred just when it's billed that way.
  claim if succeeds {
    every row in result.rows {
      row.marks.size == result.nights.size and every i, mark in row.marks {
        mark.evidence() == db.billed_as(row.number, result.nights[i].night)
      }
    }
  }

  ledger = db.ledger(user)
  latest = db.clock.latest_night(now)
  last = if through is some(night) and night < latest { night } else { latest }
  first = last.plus_days(1 - chart_nights) else fail calls.not_found("The yard isn't that old.")
  nights = first.through(last)
  open = if state.is_allowed(user, :manage) {
    typos.open_suspects(db.all_lists(user), ledger)
  } else {
    []
  }

  rows = stays.trailers_between(ledger, first, last).map(number => ChartRow {
    number,
    carrier: trailers.carrier_name_of(db, user, number),
    marks: nights.map(night => mark_of(ledger, number, night)),
    questioned: questioned_nights(open, number),
    tally: Tally.of(stays.of_trailer(ledger, number, first, last)),
  })

  Chart {
    nights: nights.map(night => ChartNight { night, is_walked: db.is_walked(night) }),
    rows: rows.sorted_by(place_in_chart),
    latest_walk: ledger.walks.last()?.night,
    in_yard_count: ledger.walks.last()?.trailers.size else 0,
    earlier: if ledger.count_before(first) > 0 { first.plus_days(-1) } else { none },
    later: if last < latest { last.plus_days(chart_nights) } else { none },
  }
}

fn mark_of(ledger: Ledger, number: Str, night: Date) -> Mark {
  claim result.evidence() == ledger.evidence(number, night)

  if ledger.walks.last() is some(walk) and walk.night < night and walk.trailers.has(number) {
    return :pending
  }

  match ledger.evidence(number, night) {
    some(:witnessed) => :witnessed
    some(:inferred) => :inferred
    none => :unbilled
  }
}

fn questioned_nights(open: [Suspect], number: Str) -> List<Date> {
  open.filter(it => it.missing == number or it.written == number).map(it => it.night)
}

// The trailers that were seen last come first, and among them, those that have waited longest.
fn place_in_chart(row: ChartRow) -> (Int, Int) {
  last_seen = row.marks.find_last_where(mark => mark == :witnessed) else 0
  (-last_seen, row.marks.count(mark => mark == :unbilled))
}
