// The manager's settings, which are the yard's prices and its clock.
import calls { Edit }
import time { Date }
import server/backend { User }
import ./state { State }
import ./tariff { Pesos, Price, PriceChange }
import ./yard_clock { YardClock }

pub data ListedChange { change: PriceChange, may_cancel: Bool }

pub data Setup {
  opening_price: Price?,
  may_set_opening: Bool,
  changes: List<ListedChange>,
  clock: YardClock,
}

export query current(user: User, db: State) -> Setup {
  state.permit(user, :manage)
  changes = db.tariff().changes
    .map(change => ListedChange { change, may_cancel: db.may_reprice_from(change.from) })
  Setup {
    opening_price: db.opening_price,
    may_set_opening: db.may_set_opening_price(),
    changes,
    clock: db.clock,
  }
}

export query price_on(user: User, db: State, night: Date) -> Pesos {
  claim if succeeds { result.units == db.price_for(night) }

  state.permit(user, :manage)
  db.tariff().price_on(night)
}

const reaches_closed_month = "That would reprice nights in a month that's closed."

export mutation set_opening_price(user: User, edit db: State, price: Price) {
  state.permit(user, :manage)
  if db.last_closed() is not none { fail calls.invalid(reaches_closed_month) }
  if not db.may_set_opening_price() {
    fail calls.invalid(
      "Nights have been billed at the first price. Add a new price from a later night."
    )
  }

  db.opening_price = price
}

export mutation change_price(user: User, edit db: State, change: PriceChange) {
  state.permit(user, :manage)
  if db.opening_price is none {
    fail calls.invalid("Set the first price before you change it.")
  }

  if db.is_closed(change.from.year_month()) { fail calls.invalid(reaches_closed_month) }
  if db.is_billed_from(change.from) {
    fail calls.invalid(
      "That would reprice nights that are already billed. Choose one after the latest accepted list."
    )
  }

  if db.prices.has(change.from) {
    fail calls.invalid("A price already starts on that night. Cancel it first.")
  }

  db.prices.put(change.from, change.price)
}

export mutation cancel_price(user: User, edit db: State, change: PriceChange) {
  state.permit(user, :manage)
  if db.prices.get(change.from) != change.price {
    fail calls.invalid("That price has already been canceled.")
  }

  if db.is_closed(change.from.year_month()) { fail calls.invalid(reaches_closed_month) }
  if db.is_billed_from(change.from) {
    fail calls.invalid("Nights have already been billed at that price.")
  }

  db.prices.remove(change.from)
}

export mutation set_clock(user: User, edit db: State, clock: Edit<YardClock>) -> YardClock {
  state.permit(user, :manage)
  db.clock = clock.over(db.clock)
  db.clock
}
