// The manager accepts or returns each list.
import calls { Seen }
import fields
import time { Date }
import server/backend { Request, Tx, User }
import server/members { Members }
import ./account
import ./carrier_changes { CarrierChange, ReturnWarning }
import ./ledger { Ledger }
import ./list_history { HistoryLine, Signature }
import ./night_list { FiledList, NightList, Status }
import ./roles { Role }
import ./state { database, State }
import ./stays { Tally }
import ./suspects { Suspect }

pub data ListSummary {
  night: Date,
  guard_id: Text,
  guard: Text,
  status: Status,
  trailer_count: Int,
}

pub ListSummary is fields.Fields

export query all(user: User, db: State) -> List<ListSummary> {
  db.all_lists(user).map(filed => ListSummary {
    night: filed.night,
    guard_id: filed.guard_id,
    guard: account.name_of(db, filed.guard_id),
    status: filed.list.status,
    trailer_count: filed.list.numbers.size,
  })
}

// What the manager decides on. Another list can change this one's effect while it's on the screen.
pub data ListVersion {
  night: Date,
  guard_id: Text,
  step_count: Int,  // Each change to the list's numbers or its status adds a step.
  effect: Tally,    // the nights that are billed with this list, less those billed without it
}

// How a list differs from the walk before it.
pub data Comparison {
  previous_night: Date?,
  arrived: List<Text>,
  stayed: List<Text>,
  gone: List<Text>,
  swaps: List<Suspect> = [],
}

pub data Review {
  version: ListVersion,
  guard: Signature,
  status: Status,
  history: List<HistoryLine>,
  comparison: Comparison,
  merges: List<Suspect>,
  may_accept: Bool,
  is_in_closed_month: Bool,
}

export query one(user: User, request: Request, night: Date, guard_id: Text) -> Review {
  accounts = database.members()
  database.read(request, db => review_of(db, accounts, user, night, guard_id))
}

fn review_of(db: State, accounts: Members, user: User, night: Date, guard_id: Str) -> Review {
  list = db.list_to_review(user, night, guard_id)
  nearby = lists_near(db, user, night)
  merges = list.rulings.filter(ruling => ruling.verdict == :merged)
  Review {
    version: version_of(nearby, night, guard_id, list),
    guard: list_history.with_address(db, accounts, guard_id),
    status: list.status,
    history: list_history.for_a_manager(db, accounts, list),
    comparison: compare(
      with_status(nearby, night, guard_id, :accepted),
      night,
      list.counted().sorted(),
    ),
    merges: merges.map(ruling => ruling.suspect(night)),
    may_accept: list.status == :waiting and state.may_accept(user, guard_id),
    is_in_closed_month: db.is_closed(night.year_month()),
  }
}

// The lists from the walk before a night through the walk after it, which are all that a review
// depends on.
fn lists_near(db: State, user: User, night: Date) -> List<FiledList> {
  claim succeeds == (user.role == Role.manager.rank())

  var lists = db.all_lists(user)
  first = lists.last_where(it => it.list.status == :accepted and it.night < night)?.night else night
  last = lists.first_where(it => it.list.status == :accepted and it.night > night)?.night else night
  lists.retain(filed => first <= filed.night <= last)
  lists
}

fn version_of(nearby: [FiledList], night: Date, guard_id: Str, list: NightList) -> ListVersion {
  claim (result.night, result.guard_id, result.step_count) == (night, guard_id, list.history.size)

  without = night_list.to_ledger(with_status(nearby, night, guard_id, :returned))
  with_it = night_list.to_ledger(with_status(nearby, night, guard_id, :accepted))
  effect = effect_on_bills(without, with_it, night)
  ListVersion { night, guard_id, step_count: list.history.size, effect }
}

// The lists as they would be if one of them had this status. Counting nights takes just the few
// lists near it, so a review doesn't try the change on a whole State as a Return's warning does,
// which would work out every stay in the yard.
fn with_status(
  take lists: List<FiledList>,
  night: Date,
  guard_id: Str,
  status: Status,
) -> List<FiledList> {
  for edit filed in lists {
    if filed.night == night and filed.guard_id == guard_id { filed.list.status = status }
  }

  lists
}

fn compare(lists: [FiledList], night: Date, numbers: [Text]) -> Comparison {
  ledger = night_list.to_ledger(lists)
  previous = ledger.walk_before(night)
    else return Comparison { previous_night: none, arrived: numbers, stayed: [], gone: [] }

  // A trailer isn't gone if another guard's accepted list has it.
  walk = ledger.walk_on(night) else panic("the ledger has this list")
  swaps = suspects.swaps_between(previous, night_list.walk_as_written(lists, night))
  Comparison {
    previous_night: previous.night,
    arrived: numbers.filter(trailer => not previous.trailers.has(trailer)),
    stayed: numbers.filter(trailer => previous.trailers.has(trailer)),
    gone: previous.without(walk),
    swaps: swaps.filter(swap => numbers.has(swap.written)),
  }
}

// A list can only change the nights between the walks on either side of it.
fn effect_on_bills(without: Ledger, with_it: Ledger, night: Date) -> Tally {
  first = without.walk_before(night)?.night else night
  last = without.walk_after(night)?.night else night
  before = stays.tally_between(without, first, last)
  after = stays.tally_between(with_it, first, last)
  Tally {
    witnessed: after.witnessed - before.witnessed,
    inferred: after.inferred - before.inferred,
  }
}

// Returns the list, unless it or its effect has changed since the manager saw it.
fn unchanged_list(db: State, user: User, seen: Seen<ListVersion>) -> NightList {
  claim if succeeds {
    user.role == Role.manager.rank()
      and identical(db.saved_list(seen.value.night, seen.value.guard_id), some(result))
  }

  ListVersion { night, guard_id, .. } = seen.value
  list = db.list_to_review(user, night, guard_id)
  seen.check_unchanged(version_of(lists_near(db, user, night), night, guard_id, list))
  list
}

export mutation accept(user: User, edit db: State, edit tx: Tx, seen: Seen<ListVersion>) {
  claim if succeeds {
    user.role == Role.manager.rank()
      and state.is_step(old db, db, (seen.value.night, seen.value.guard_id), :accepted, user.id)
  }

  ListVersion { night, guard_id, .. } = seen.value
  var list = unchanged_list(db, user, seen)
  if list.status != :waiting {
    fail calls.invalid("That list has already been {list.status.name}.")
  }

  if not state.may_accept(user, guard_id) {
    fail calls.forbidden("You handed this list in, so another manager has to accept it.")
  }

  list.mark(:accepted, user.id, tx.now)
  db.put_list(night, guard_id, list)
}

// This takes every stay in the yard, so it isn't part of a review.
export query return_warning(user: User, db: State, night: Date, guard_id: Text) -> ReturnWarning {
  claim if succeeds {
    user.role == Role.manager.rank() and carrier_changes.warns_of_all(db, night, guard_id, result)
  }

  carrier_changes.warning(db, user, night, guard_id)
}

pub type Reason = Text
  where not it.is_blank() and it.char_count() <= 500, "Tell the guard why, in up to 500 characters."

const look_again =
  "The nights whose carrier this would change are no longer as they were shown. Check them again."

// An accepted list can be returned too, which is how a mistaken acceptance is undone. `warned` is
// the fingerprint of the warning that the manager was shown.
export mutation send_back(
  user: User,
  edit db: State,
  edit tx: Tx,
  seen: Seen<ListVersion>,
  warned: Seen<Text>,
  reason: Reason,
) {
  claim if succeeds {
    user.role == Role.manager.rank()
      and state.is_step(old db, db, (seen.value.night, seen.value.guard_id), :returned, user.id)
  }

  claim db.has_the_records_of(old db)

  // No night that stays billed changes its carrier, but as the manager was warned.
  claim if succeeds {
    any shown: List<CarrierChange> {
      carrier_changes.fingerprint(shown) == warned.value
        and carrier_changes.are_all(old db, db, shown)
    }
  }

  ListVersion { night, guard_id, .. } = seen.value
  var list = unchanged_list(db, user, seen)
  if list.status is :returned | :withdrawn {
    fail calls.invalid("That list has already been {list.status.name}.")
  }

  changes = carrier_changes.if_returned(db, user, night, guard_id)
  warned.check_unchanged(carrier_changes.fingerprint(changes), look_again)
  list.mark(:returned, user.id, tx.now, note: reason.trim())
  db.put_list(night, guard_id, list)
}
