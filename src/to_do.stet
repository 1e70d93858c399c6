// What's waiting for the manager. Each of these keeps the bills from being right, or final.
import time { YearMonth }
import server/backend { User }
import ./closing
import ./night_list
import ./state { State }
import ./typos

pub data ToDo {
  lists: Int,
  typos: Int,
  unassigned: Int,
  needs_price: Bool,
  ready_month: YearMonth?,
}

export query counts(user: User, db: State) -> ToDo {
  lists = db.all_lists(user)
  ledger = night_list.to_ledger(lists)
  undecided = typos.open_suspects(lists, ledger)
  ToDo {
    lists: lists.count(filed => filed.list.status == :waiting),
    typos: undecided.size,
    unassigned: db.owned_stays(user, ledger).all().count(stay => stay.carrier_id is none),
    needs_price: db.opening_price is none,
    ready_month: closing.ready_month(db, lists, undecided),
  }
}
