// A list's history, as its guard and the managers are shown it.
import server/members { Members }
import ./account
import ./night_list { NightList, Status }
import ./state { State }

// People can take any name, so a manager is given each one's address too. Nobody else is.
pub data Signature { name: Text, email: Text? }

pub data HistoryLine { status: Status, by: Signature, at: Moment, trailer_count: Int, note: Text }

pub fn for_its_guard(db: State, list: NightList) -> List<HistoryLine> {
  signed_by(list, id => Signature { name: account.name_of(db, id), email: none })
}

pub fn for_a_manager(db: State, accounts: Members, list: NightList) -> List<HistoryLine> {
  signed_by(list, id => with_address(db, accounts, id))
}

pub fn with_address(db: State, accounts: Members, id: Str) -> Signature {
  Signature { name: account.name_of(db, id), email: accounts.get(id)?.name }
}

fn signed_by(list: NightList, sign: fn(Str) -> Signature) -> List<HistoryLine> {
  list.history.map(step => HistoryLine {
    status: step.status,
    by: sign(step.by_id),
    at: step.at,
    trailer_count: step.trailer_count,
    note: step.note,
  })
}
