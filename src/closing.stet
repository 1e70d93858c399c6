// The manager closes each month in its turn, which fixes its statements for good.
import calls { Seen }
import time { YearMonth }
import server/backend { Tx, User }
import ./bill { Closing }
import ./billing { Figures }
import ./night_list { FiledList }
import ./state { State }
import ./suspects { Suspect }
import ./typos

pub type Obstacle =
  | already_closed
  | out_of_turn(next: YearMonth)
  | no_price
  | no_later_walk
  | waiting_lists(count: Int)
  | open_typos(count: Int)

// What's in the way of closing a month.
export query obstacles(user: User, db: State, month: YearMonth) -> List<Obstacle> {
  obstacles_for(db, user, month)
}

fn obstacles_for(db: State, user: User, month: YearMonth) -> List<Obstacle> {
  lists = db.all_lists(user)
  obstacles_to(db, month, lists, typos.open_suspects(lists, night_list.to_ledger(lists)))
}

fn obstacles_to(
  db: State,
  month: YearMonth,
  lists: [FiledList],
  undecided: [Suspect],
) -> List<Obstacle> {
  if db.is_closed(month) { return [:already_closed] }
  end = month.last_day()
  waiting = lists.count(filed => filed.night <= end and filed.list.status == :waiting)
  open = undecided.count(suspect => suspect.night <= end)

  var found = List<Obstacle>()
  if db.next_to_close() is some(next) and next != month { found.push(:out_of_turn(next)) }
  if db.opening_price is none { found.push(:no_price) }
  if not lists.any(filed => filed.night > end and filed.list.status == :accepted) {
    found.push(:no_later_walk)
  }

  if waiting > 0 { found.push(:waiting_lists(waiting)) }
  if open > 0 { found.push(:open_typos(open)) }
  found
}

// The month whose turn it is, if nothing is in its way.
pub fn ready_month(db: State, lists: [FiledList], undecided: [Suspect]) -> YearMonth? {
  month = try db.next_to_close()
  if obstacles_to(db, month, lists, undecided).is_empty() { month } else { none }
}

const look_again = "That month's figures have changed, so it wasn't closed. Check them again."

// `seen` has the month's figures as they were when the confirmation opened.
export mutation close(user: User, edit db: State, edit tx: Tx, seen: Seen<Figures>) {
  month = seen.value.month
  in_the_way = obstacles_for(db, user, month)
  if in_the_way.has(:already_closed) { fail calls.invalid("That month is already closed.") }
  if not in_the_way.is_empty() {
    fail calls.invalid("That month can't be closed yet. Billing says what's in the way.")
  }

  (bill, figures) = billing.draw_up(db, user, month)
  seen.check_unchanged(figures, look_again)
  db.add_closing(month, Closing { date: db.clock.today(tx.now), bill })
}
