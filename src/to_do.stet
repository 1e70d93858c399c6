// What's waiting for the manager. Each of these keeps the bills from being right.
import server/backend { User }
import ./night_list
import ./state { State }
import ./typos

pub data ToDo { lists: Int, typos: Int, unassigned: Int, needs_price: Bool }

export query counts(user: User, db: State) -> ToDo {
  lists = db.all_lists(user)
  ledger = night_list.to_ledger(lists)
  ToDo {
    lists: lists.count(filed => filed.list.status == :waiting),
    typos: typos.open_suspects(lists, ledger).size,
    unassigned: db.owned_stays(user, ledger).all().count(stay => stay.carrier_id is none),
    needs_price: db.opening_price is none,
  }
}
