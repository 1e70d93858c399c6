// The manager accepts or returns each list.
import calls { Seen }
import fields
import time { Date }
import server/backend { Tx, User }
import ./account
import ./ledger { Ledger }
import ./night_list { FiledList, NightList, Status }
import ./state { State }
import ./stays { Tally }
import ./suspects { Suspect }
import ./trailers

pub data ListSummary {
  night: Date,
  guard_id: Text,
  guard: Text,
  status: Status,
  trailer_count: Int,
}

pub ListSummary is fields.Fields

export query all(user: User, db: State) -> List<ListSummary> {
  db.all_lists(user).map(filed => ListSummary {
    night: filed.night,
    guard_id: filed.guard_id,
    guard: account.name_of(db, filed.guard_id),
    status: filed.list.status,
    trailer_count: filed.list.numbers.size,
  })
}

// A list as the manager saw it. Each change to its numbers or its status adds a step.
pub data ListVersion { night: Date, guard_id: Text, step_count: Int }

pub data HistoryLine { status: Status, name: Text, at: Moment, trailer_count: Int, note: Text }

pub fn history_of(db: State, list: NightList) -> List<HistoryLine> {
  list.history.map(step => HistoryLine {
    status: step.status,
    name: account.name_of(db, step.by_id),
    at: step.at,
    trailer_count: step.trailer_count,
    note: step.note,
  })
}

// How a list differs from the walk before it.
pub data Comparison {
  previous_night: Date?,
  arrived: List<Text>,
  stayed: List<Text>,
  gone: List<Text>,
  swaps: List<Suspect> = [],
}

pub data Review {
  version: ListVersion,
  guard: Text,
  status: Status,
  history: List<HistoryLine>,
  comparison: Comparison,
  effect: Tally,  // the nights that are billed with this list, less those billed without it
  merges: List<Suspect>,
  may_accept: Bool,
}

export query one(user: User, db: State, night: Date, guard_id: Text) -> Review {
  list = db.list_to_review(user, night, guard_id)
  version = ListVersion { night, guard_id, step_count: list.history.size }
  lists = with_status(db.all_lists(user), version, :accepted)
  without = night_list.to_ledger(with_status(lists, version, :returned))
  with_it = night_list.to_ledger(lists)
  merges = list.rulings.filter(ruling => ruling.verdict == :merged)
  Review {
    version,
    guard: account.name_of(db, guard_id),
    status: list.status,
    history: history_of(db, list),
    comparison: compare(with_it, lists, night, list.counted().sorted()),
    effect: effect_on_bills(without, with_it, night),
    merges: merges.map(ruling => ruling.suspect(night)),
    may_accept: list.status == :waiting and state.may_accept(user, guard_id),
  }
}

// The lists as they would be if one of them had this status.
fn with_status(take lists: List<FiledList>, which: ListVersion, status: Status) -> List<FiledList> {
  for edit filed in lists {
    if filed.night == which.night and filed.guard_id == which.guard_id {
      filed.list.status = status
    }
  }

  lists
}

fn compare(ledger: Ledger, lists: [FiledList], night: Date, numbers: [Text]) -> Comparison {
  previous = ledger.walk_before(night)
    else return Comparison { previous_night: none, arrived: numbers, stayed: [], gone: [] }

  // A trailer isn't gone if another guard's accepted list has it.
  walk = ledger.walk_on(night) else panic("the ledger has this list")
  swaps = suspects.swaps_between(previous, night_list.walk_as_written(lists, night))
  Comparison {
    previous_night: previous.night,
    arrived: numbers.filter(trailer => not previous.trailers.has(trailer)),
    stayed: numbers.filter(trailer => previous.trailers.has(trailer)),
    gone: previous.without(walk),
    swaps: swaps.filter(swap => numbers.has(swap.written)),
  }
}

// A list can only change the nights between the walks on either side of it.
fn effect_on_bills(without: Ledger, with_it: Ledger, night: Date) -> Tally {
  first = without.walk_before(night)?.night else night
  last = without.walk_after(night)?.night else night
  before = stays.tally_between(without, first, last)
  after = stays.tally_between(with_it, first, last)
  Tally {
    witnessed: after.witnessed - before.witnessed,
    inferred: after.inferred - before.inferred,
  }
}

// Returns the list, unless it has changed since the manager saw it.
fn unchanged_list(db: State, user: User, seen: Seen<ListVersion>) -> NightList {
  list = db.list_to_review(user, seen.value.night, seen.value.guard_id)
  seen.check_unchanged(ListVersion { ..seen.value, step_count: list.history.size })
  list
}

export mutation accept(user: User, edit db: State, edit tx: Tx, seen: Seen<ListVersion>) {
  ListVersion { night, guard_id, .. } = seen.value
  var list = unchanged_list(db, user, seen)
  if list.status != :waiting {
    fail calls.invalid("That list has already been {list.status.name}.")
  }

  if not state.may_accept(user, guard_id) {
    fail calls.forbidden("You handed this list in, so another manager has to accept it.")
  }

  list.mark(:accepted, user.id, tx.now)
  db.put_list(night, guard_id, list)
}

pub type Reason = Text
  where not it.is_blank() and it.char_count() <= 500, "Tell the guard why, in up to 500 characters."

// An accepted list can be returned too, which is how a mistaken acceptance is undone.
export mutation send_back(
  user: User,
  edit db: State,
  edit tx: Tx,
  seen: Seen<ListVersion>,
  reason: Reason,
) {
  var list = unchanged_list(db, user, seen)
  if list.status is :returned | :withdrawn {
    fail calls.invalid("That list has already been {list.status.name}.")
  }

  counted = list.counted()
  list.mark(:returned, user.id, tx.now, note: reason.trim())
  db.put_list(seen.value.night, seen.value.guard_id, list)
  trailers.forget_unseen(edit db, user, counted)
}
