// What a guard does: walking the rows, and handing in the numbers that they saw.
import calls { Edit, Seen }
import time { Date }
import server/backend { Now, Tx, User }
import ../share/trailer_number { TrailerNumber }
import ./list_history { HistoryLine }
import ./night_list { NightList, Status }
import ./state { State }
import ./yard_clock

// A guard can catch up on this many nights. Beyond that, a date is likelier to be a mistake.
const open_night_count = 31

fn first_open_night(latest: Date) -> Date { yard_clock.shifted(latest, 1 - open_night_count) }

// One night, as a guard sees it. `status` is none if they haven't handed in a list for it.
pub data Round { key night: Date, status: Status?, trailer_count: Int, note: Text, is_walked: Bool }

// The open nights, latest first, and then any older ones whose list isn't settled.
export query mine(user: User, db: State, now: Now) -> List<Round> {
  latest = db.clock.latest_night(now)
  first = first_open_night(latest)
  older = db.own_nights(user).filter(night => night < first).map(night => round_of(db, user, night))
  unsettled = older.filter(round => round.status is some(:waiting | :returned))
  (unsettled + first.through(latest).map(night => round_of(db, user, night))).reversed()
}

fn round_of(db: State, user: User, night: Date) -> Round {
  list = db.own_list(user, night)
  Round {
    night,
    status: list?.status,
    trailer_count: list?.numbers.size else 0,
    note: list?.history.last()?.note else "",
    is_walked: db.is_walked(night),
  }
}

pub type TypedNumbers = Text where it.size <= 50_000, "That's too long for one night's list."
pub type Remark = Text where it.char_count() <= 500, "Keep the note to 500 characters."

// What a guard fills in. An empty list ends every stay, so it has to be meant.
pub data Sheet { numbers: TypedNumbers = "", is_yard_empty: Bool = false, remark: Remark = "" }

// A saved list, as its guard would fill it in again.
fn sheet_of(saved: NightList?) -> Sheet {
  list = saved else return Sheet {}
  Sheet {
    numbers: TypedNumbers.of(list.numbers.join("\n"))
      else panic("it's no longer than it was typed"),
    is_yard_empty: list.numbers.is_empty(),
    remark: list.history.last_where(step => step.status == :waiting)?.note else "",
  }
}

fn Sheet.read(self) -> List<TrailerNumber> {
  reading = trailer_number.read_all(@numbers)
  if reading.crowded.first() is some(entry) {
    fail calls.invalid(trailer_number.advice_on_crowded(entry))
  }

  if reading.unreadable.first() is some(line) {
    fail calls.invalid("“{line}” isn't a trailer number. Each has 2 to 12 letters and digits.")
  }

  if reading.numbers.is_empty() and not @is_yard_empty {
    fail calls.invalid("Enter the numbers that you saw, or tick that the yard was empty.")
  }

  reading.numbers
}

// Returns the guard's list for a night, or none if they may still begin one.
fn list_for(db: State, user: User, now: Moment, night: Date) -> NightList? {
  if db.own_list(user, night) is some(list) { return list }
  latest = db.clock.latest_night(now)
  if night > latest {
    fail calls.invalid("That night hasn't begun. Its list can be handed in from 6 pm.")
  }

  if night < first_open_night(latest) {
    fail calls.invalid("A list can only be handed in for the last {open_night_count} nights.")
  }

  none
}

pub data OwnList { sheet: Sheet, status: Status?, history: List<HistoryLine> }

export query one(user: User, db: State, now: Now, night: Date) -> OwnList {
  saved = list_for(db, user, now, night)
  history = list_history.for_its_guard(db, saved else NightList {})
  OwnList { sheet: sheet_of(saved), status: saved?.status, history }
}

const already_accepted = "That list has been accepted. To change it, ask the manager to return it."

// Hands in a new list, or a corrected one in place of one that hasn't been accepted.
export mutation hand_in(
  user: User,
  edit db: State,
  edit tx: Tx,
  night: Date,
  change: Edit<Sheet>,
) -> Sheet {
  saved = list_for(db, user, tx.now, night)
  if saved?.status == :accepted { fail calls.invalid(already_accepted) }
  sheet = change.over(sheet_of(saved))
  var list = saved else NightList {}
  list.numbers = sheet.read()
  list.mark(:waiting, user.id, tx.now, note: sheet.remark)
  db.put_list(night, user.id, list)
  sheet_of(list)
}

// For a list that was handed in by mistake, as for the wrong night.
export mutation withdraw(user: User, edit db: State, edit tx: Tx, night: Date, seen: Seen<Sheet>) {
  var list = db.own_list(user, night) else fail calls.not_found("You have no list for that night.")
  if list.status == :withdrawn { return }
  if list.status == :accepted { fail calls.invalid(already_accepted) }
  seen.check_unchanged(sheet_of(list))
  list.mark(:withdrawn, user.id, tx.now)
  db.put_list(night, user.id, list)
}
