// The companies that park trailers in the yard.
import calls { Edit }
import unicode
import server/backend { Tx, User }
import ./state { State }

pub type CarrierName = state.CarrierName

pub data Carrier { key id: Text, name: CarrierName }

// The carriers that the user may know of, by name.
pub fn visible_to(db: State, user: User) -> List<Carrier> {
  claim succeeds == state.is_allowed(user, :see_stays)
  claim if succeeds {
    every id: Text {
      (any carrier in result { carrier.id == id }) == (db.has_carrier(id) and db.acts_for(user, id))
    }
  }

  claim if succeeds { result.all_distinct(carrier => carrier.id) }

  carriers = db.visible_carriers(user).map(((id, name)) => Carrier { id, name })
  carriers.sorted_by(carrier => unicode.name_key(carrier.name))
}

pub fn employer_of(db: State, user: User, member_id: Str) -> Carrier? {
  id = try db.employer_of(user, member_id)
  Carrier { id, name: db.carrier_name(user, id) }
}

export query list(user: User, db: State) -> List<Carrier> { visible_to(db, user) }

export mutation add(user: User, edit db: State, edit tx: Tx, name: CarrierName) -> Text {
  state.permit(user, :manage)
  id = tx.new_id()
  save(edit db, user, id, name)
  id
}

export mutation rename(
  user: User,
  edit db: State,
  id: Text,
  name: Edit<CarrierName>,
) -> CarrierName {
  state.permit(user, :manage)
  new_name = name.over(db.carrier_name(user, id))
  save(edit db, user, id, new_name)
  new_name
}

// Carriers are picked by name, so two with the same one would soon get each other's trailers.
fn save(edit db: State, user: User, id: Str, name: CarrierName) {
  for other in visible_to(db, user) {
    if other.id != id and unicode.name_key(other.name) == unicode.name_key(name) {
      fail calls.invalid("There's already a carrier with that name.")
    }
  }

  db.put_carrier(id, name)
}
