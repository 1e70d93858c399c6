// The chart of the yard, with a row for each trailer and a mark for each night. A number has a row
// for each carrier whose stays it has, and one for its unassigned stays.
import calls
import fields
import time { Date }
import server/backend { Now, User }
import ./ledger { Evidence, Ledger }
import ./ownership { OwnedStay, OwnedStays }
import ./roles { Role }
import ./state { State }
import ./stays { Tally }
import ./suspects { Suspect }
import ./trailers
import ./typos

const chart_nights = 28

// A night is pending if the trailer was on the latest walk, and the next one hasn't been accepted.
pub table Mark | meaning: Str {
  witnessed    | "Witnessed"
  inferred     | "Inferred"
  pending      | "Awaits the next walk"
  unbilled     | "Not billed"
}

spec fn Mark.evidence(self) -> Evidence? {
  match self {
    :witnessed => :witnessed
    :inferred => :inferred
    :pending | :unbilled => none
  }
}

pub data ChartRow {
  number: Text,
  carrier_id: Text?,
  carrier: Text,
  marks: List<Mark>,
  questioned: List<Date>,  // the nights when it's half of a suspected typo
  tally: Tally,
}

pub ChartRow is fields.Fields

pub data ChartNight { key night: Date, is_walked: Bool }

pub data Chart {
  nights: List<ChartNight>,
  rows: List<ChartRow>,
  latest_walk: Date?,
  in_yard_count: Int,
  earlier: Date?,  // what to pass as `through` for the previous chart, if there is one
  later: Date?,
}

// A carrier is only shown rows of their own, with no hint of a typo.
spec fn is_shown(db: State, user: User, row: ChartRow) -> Bool {
  user.role == Role.manager.rank()
    or (row.carrier_id is some(id)
      and db.acts_for(user, id)
      and row.questioned.is_empty()
      and any night: Date { db.belongs_to(row.number, night, id) })
}

// A night is marked as witnessed or inferred just when it's billed that way, to the row's carrier.
spec fn is_row_for(db: State, user: User, nights: [Date], row: ChartRow) -> Bool {
  opaque

  is_shown(db, user, row) and row.marks.size == nights.size and every i, mark in row.marks {
    mark.evidence()
      == if db.has_owner(row.number, nights[i], row.carrier_id) {
        db.billed_as(row.number, nights[i])
      } else {
        none
      }
  }
}

export query chart(user: User, db: State, now: Now, through: Date?) -> Chart {
  claim if succeeds {
    every row in result.rows { is_row_for(db, user, result.nights.map(it => it.night), row) }
  }

  (ledger, owned) = db.ledger(user)
  latest = db.clock.latest_night(now)
  last = if through is some(night) and night < latest { night } else { latest }
  first = last.plus_days(1 - chart_nights) else fail calls.not_found("The yard isn't that old.")
  nights = first.through(last)
  open = if state.is_allowed(user, :manage) {
    typos.open_suspects(db.all_lists(user), ledger)
  } else {
    []
  }

  var rows = List<ChartRow>()
  for number in stays.trailers_between(ledger, first, last) {
    invariant every row in rows { is_row_for(db, user, nights, row) }

    questioned = questioned_nights(open, number)
    for carrier_id in carriers_between(owned.of(number), first, last) {
      rows.push(row_of(db, user, ledger, owned, number, carrier_id, nights, questioned))
    }
  }

  columns = nights.map(night => ChartNight { night, is_walked: db.is_walked(night) })
  prove columns.map(it => it.night) == nights
  Chart {
    nights: columns,
    rows: rows.sorted_by(place_in_chart),
    latest_walk: ledger.walks.last()?.night,
    in_yard_count: ledger.walks.last()?.trailers.size else 0,
    earlier: if ledger.count_before(first) > 0 { first.plus_days(-1) } else { none },
    later: if last < latest { last.plus_days(chart_nights) } else { none },
  }
}

fn carriers_between(owned: [OwnedStay], first: Date, last: Date) -> List<Text?> {
  claim every carrier_id in result {
    any stay in owned { stay.carrier_id == carrier_id }
  }

  var found = List<Text?>()
  for stay in owned {
    if stay.span.first <= last and first <= stay.span.last and not found.has(stay.carrier_id) {
      found.push(stay.carrier_id)
    }
  }

  found
}

// The row for one carrier's stays of a number, or with none, for its unassigned ones.
fn row_of(
  db: State,
  user: User,
  ledger: Ledger,
  owned: OwnedStays,
  number: Str,
  carrier_id: Text?,
  nights: [Date],
  questioned: [Date],
) -> ChartRow {
  proved require db.is_ledger_for(user, ledger) and db.are_stays_for(user, owned)
  proved require any stay in owned.of(number) { stay.carrier_id == carrier_id }
  proved require user.role == Role.manager.rank() or questioned.is_empty()
  claim if succeeds { is_row_for(db, user, nights, result) }

  shown = owned.of(number).filter(stay => stay.carrier_id == carrier_id)
  prove every night: Date {
    if db.has_owner(number, night, carrier_id) { db.is_shown_to(user, number, night) }
  }

  prove every night: Date {
    (any stay in shown { stay.span.has(night) })
      == (db.billed_as(number, night) is not none and db.has_owner(number, night, carrier_id))
  }

  marks = nights.map(night => mark_of(ledger, shown, number, night))
  ChartRow {
    number,
    carrier_id,
    carrier: trailers.carrier_name_of(db, user, carrier_id),
    questioned,
    tally: Tally {
      witnessed: marks.count(mark => mark == :witnessed),
      inferred: marks.count(mark => mark == :inferred),
    },
    marks,
  }
}

// `shown` are the number's stays that this row has.
fn mark_of(ledger: Ledger, shown: [OwnedStay], number: Str, night: Date) -> Mark {
  claim result.evidence()
    == if any stay in shown { stay.span.has(night) } {
      ledger.evidence(number, night)
    } else {
      none
    }

  if not shown.any(stay => stay.span.has(night)) {
    latest = ledger.walks.last()?.night else return :unbilled
    return if latest < night and shown.any(stay => stay.span.has(latest)) {
      :pending
    } else {
      :unbilled
    }
  }

  match ledger.evidence(number, night) {
    some(:witnessed) => :witnessed
    some(:inferred) => :inferred
    none => :unbilled
  }
}

fn questioned_nights(open: [Suspect], number: Str) -> List<Date> {
  open.filter(it => it.missing == number or it.written == number).map(it => it.night)
}

// The trailers that were seen last come first, and among them, those that have waited longest.
fn place_in_chart(row: ChartRow) -> (Int, Int) {
  last_seen = row.marks.find_last_where(mark => mark == :witnessed) else 0
  (-last_seen, row.marks.count(mark => mark == :unbilled))
}
