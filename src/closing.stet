// The manager closes each month in its turn, which fixes its statements for good and mails them.
import calls { Seen }
import time { Date, YearMonth }
import server/backend { Tx, User }
import ./bill { Closing }
import ./billing { Figures }
import ./night_list { FiledList }
import ./roles { Role }
import ./state { State }
import ./statement_mail
import ./suspects { Suspect }
import ./typos

pub type Obstacle =
  | already_closed
  | out_of_turn(next: YearMonth)
  | no_price
  | no_later_walk
  | waiting_lists(count: Int)
  | open_typos(count: Int)

// It's that month's turn, there's a first price and an accepted list in a later month, and no list
// is waiting or typo undecided on any night up to its end.
spec fn may_close(db: State, month: YearMonth) -> Bool {
  opaque

  claim if result { db.is_turn_of(month) }

  db.is_turn_of(month)
    and db.opening_price is not none
    and (any night: Date { night > month.last_day() and db.has_accepted_list(night) })
    and (every night: Date, guard_id: Text {
      night > month.last_day() or db.saved_list(night, guard_id)?.status != :waiting
    })
    and every suspect: Suspect {
      suspect.night > month.last_day() or not typos.is_open(db, suspect)
    }
}

// What's in the way of closing a month.
export query obstacles(user: User, db: State, month: YearMonth) -> List<Obstacle> {
  claim succeeds == (user.role == Role.manager.rank())
  claim if succeeds { result.is_empty() == may_close(db, month) }

  look_up_obstacles(db, user, month)
}

fn look_up_obstacles(db: State, user: User, month: YearMonth) -> List<Obstacle> {
  claim succeeds == (user.role == Role.manager.rank())
  claim if succeeds { result.is_empty() == may_close(db, month) }

  lists = db.all_lists(user)
  ledger = night_list.to_ledger(lists)
  proof typos.open_suspects_agree(db, lists, ledger)
  unmet_conditions(db, month, lists, typos.open_suspects(lists, ledger))
}

// For a caller that already has all the lists, and the typos that are undecided.
fn unmet_conditions(
  db: State,
  month: YearMonth,
  lists: [FiledList],
  undecided: [Suspect],
) -> List<Obstacle> {
  claim if db.has_just(lists)
      and every suspect: Suspect { undecided.has(suspect) == typos.is_open(db, suspect) } {
    result.is_empty() == may_close(db, month)
  }

  if db.is_closed(month) { return [:already_closed] }
  end = month.last_day()
  waiting = lists.count(filed => filed.night <= end and filed.list.status == :waiting)
  open = undecided.count(suspect => suspect.night <= end)

  prove if db.has_just(lists) {
    (waiting == 0) == every night: Date, guard_id: Text {
      night > end or db.saved_list(night, guard_id)?.status != :waiting
    }
  }

  prove if db.has_just(lists) {
    lists.any(filed => filed.night > end and filed.list.status == :accepted)
      == any night: Date { night > end and db.has_accepted_list(night) }
  }

  prove (open == 0) == every suspect: Suspect { suspect.night > end or not undecided.has(suspect) }
  var found = List<Obstacle>()
  if db.next_to_close() is some(next) and next != month { found.push(:out_of_turn(next)) }
  if db.opening_price is none { found.push(:no_price) }
  if not lists.any(filed => filed.night > end and filed.list.status == :accepted) {
    found.push(:no_later_walk)
  }

  if waiting > 0 { found.push(:waiting_lists(waiting)) }
  if open > 0 { found.push(:open_typos(open)) }
  found
}

// The month whose turn it is, if nothing is in its way.
pub fn ready_month(db: State, lists: [FiledList], undecided: [Suspect]) -> YearMonth? {
  month = try db.next_to_close()
  if unmet_conditions(db, month, lists, undecided).is_empty() { month } else { none }
}

const look_again = "That month's figures have changed, so it wasn't closed. Check them again."

// `seen` has the month's figures as they were when the confirmation opened.
export mutation close(user: User, edit db: State, edit tx: Tx, seen: Seen<Figures>) {
  claim if succeeds {
    user.role == Role.manager.rank() and may_close(old db, seen.value.month)
  }

  // It saves the bill that the month had at that moment, and no other.
  claim if succeeds {
    state.is_closing(old db, db, seen.value.month)
      and billing.is_visible_bill(old db, user, seen.value.month, db.saved_bill(seen.value.month))
  }

  claim if succeeds and (old db).has_sound_books() { db.has_sound_books() }
  claim if succeeds and (old db).has_every_owner() and (old db).has_every_payer() {
    db.has_every_payer()
  }

  month = seen.value.month
  in_the_way = look_up_obstacles(db, user, month)
  if in_the_way.has(:already_closed) { fail calls.invalid("That month is already closed.") }
  if not in_the_way.is_empty() {
    fail calls.invalid("That month can't be closed yet. Billing says what's in the way.")
  }

  (bill, figures) = billing.draw_up(db, user, month)
  seen.check_unchanged(figures, look_again)
  db.add_closing(month, Closing { date: db.clock.today(tx.now), bill })
  statement_mail.queue(db, edit tx, month)
  proof billing.closing_keeps_the_books(old db, db, user, month, db.saved_bill(month))
  proof billing.a_new_bills_carriers_exist(old db, user, month, db.saved_bill(month))
}
