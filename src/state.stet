// What the server saves. Stays aren't among it, and nor is a bill until its month is closed, since
// they're worked out from the lists whenever they're shown. rules.stet limits every change, and
// access.stet says who may see what.
part access
part closed_months
part facts
part harms
part rules
part rulings
part state_proofs

import calls
import time { Date, YearMonth }
import server/backend { User }
import server/members { Member }
import server/private_rows { Private }
import server/saved_state
import server/store
import ./bill { Bill, Closing, Line }
import ./ledger { Evidence, Ledger }
import ./night_list { FiledList, NightList, Ruling, Status }
import ./ownership { Assignment, OwnedStay, OwnedStays }
import ./roles { Role }
import ./spans { Span }
import ./suspects { Suspect }
import ./tariff { Price, PriceChange, Tariff }
import ./yard_clock { YardClock }

// A form shows the message that follows each `where`.
pub type UserName = Text
  where not it.is_blank() and it.char_count() <= 100, "Enter a name of up to 100 characters."

pub type CarrierName = Text
  where not it.is_blank() and it.char_count() <= 80, "Enter a name of up to 80 characters."

// Which nights have an accepted list is no secret.
pub data ListIndexes { accepted: store.Index<Date> }

pub ListIndexes is store.Indexes<(Date, Text), Private<NightList>> {
  fn add_keys(edit self, key: (Date, Text), stored: Private<NightList>) {
    if stored.read_for_index(@accepted).status == :accepted { @accepted.add(key.0) }
  }
}

pub type State {
  // By user id. Show these to others, and not email addresses.
  pub names: store.Table<Text, UserName> = store.Table(),

  // By night and the id of the guard, who is the row's owner. It's private so that other modules
  // can't go round `put_list`.
  lists: store.Table<(Date, Text), Private<NightList>, store.InMemory, ListIndexes> = store.Table(),

  // Even the keys of these tables are private, so other modules read them through access.stet.
  carriers: store.Table<Text, CarrierName> = store.Table(),          // by id
  employers: store.Table<Text, Text> = store.Table(),                // a carrier's id, by user id
  assignments: store.Table<Text, List<Assignment>> = store.Table(),  // by trailer number, in order
  closings: store.Table<YearMonth, Closing> = store.Table(),

  // The manager who last invited each person, by that person's id. The row outlasts their
  // accepting. An invitation that an earlier release sent has none.
  pub inviters: store.Table<Text, Text> = store.Table(),

  // A carrier's id, by trailer number, as earlier releases saved it. A start empties it.
  owners: store.Table<Text, Text> = store.Table(),

  pub opening_price: Price? = none,
  pub prices: store.Table<Date, Price> = store.Table(),  // later ones, by their first night
  pub clock: YardClock = :matamoros,
}

pub State is store.Tables

pub const database = saved_state.Database<State>.new()

// Users sign in with an email address that they've shown is theirs. Their session is in a cookie.
pub const store_options: saved_state.Options = saved_state.Options {
  members: members.Options {
    token_transport: :cookie,
    names: :confirmed_emails,
    top_role: Role.manager.rank(),  // A manager who leaves can then be removed by another.
  },
}

pub fn State.put_list(edit self, night: Date, guard_id: Str, take list: NightList) {
  proved require list.rulings.is_empty()  // Only `add_ruling` saves one.

  @lists.put((night, guard_id), Private(guard_id, list))
}

pub fn State.is_walked(self, night: Date) -> Bool {
  claim result == @has_accepted_list(night)

  keys = @lists.all_with_key(it => it.accepted, night).keys()
  prove if keys.size > 0 { @saved_list(night, keys[0].1)?.status == :accepted }
  keys.size > 0
}

pub fn State.put_carrier(edit self, id: Str, name: CarrierName) { @carriers.put(id, name) }

pub fn State.set_employer(edit self, user_id: Str, carrier_id: Text?) {
  id = carrier_id else return @employers.remove(user_id)
  if not @carriers.has(id) { fail calls.not_found("There's no such carrier.") }
  @employers.put(user_id, id)
}

// Records the carrier on each of the span's nights, or with none, clears them.
pub fn State.assign(edit self, span: Span, carrier_id: Text?) {
  claim succeeds == (carrier_id is not some(id) or (old self).has_carrier(id))
  claim if succeeds {
    every trailer: Text, night: Date {
      @record(trailer, night)
        == if trailer == span.number and span.has(night) {
          carrier_id
        } else {
          (old self).record(trailer, night)
        }
    }
  }

  claim @assignments.differs_only_at(old @assignments, span.number)

  if carrier_id is some(id) and not @carriers.has(id) {
    fail calls.not_found("There's no such carrier.")
  }

  var assignments = @assignments.get(span.number) else []
  assignments.push(Assignment { first: span.first, last: span.last, carrier_id })
  @assignments.put(span.number, assignments)
}

// Earlier releases gave a number one carrier for all time. Each stay so far keeps that one.
pub fn State.carry_over_owners(edit self) {
  claim if succeeds {
    every trailer: Text, night: Date {
      @owners.row(trailer) is none
        and @record(trailer, night)
          == if (old self).billed_as(trailer, night) is not none
              and (old @owners).row(trailer) is some(id) {
                some(id)
              } else {
                (old self).record(trailer, night)
              }
    }
  }

  claim every trailer: Text {
    (old @owners).row(trailer) is not none
      or identical(@assignments.row(trailer), (old @assignments).row(trailer))
  }

  if @owners.size() == 0 { return }
  whole = @whole_ledger()
  proof whole_ledger_agrees(self, whole)
  found = spans.all_in(whole)
  prove every trailer: Text, night: Date {
    spans.cover(found, trailer, night) == (@billed_as(trailer, night) is not none)
  }

  for done, span in found {
    invariant every trailer: Text, night: Date {
      @record(trailer, night)
        == if spans.cover(found[..done], trailer, night) and @owners.row(trailer) is some(id) {
          some(id)
        } else {
          (old self).record(trailer, night)
        }
    }

    if @owners.get(span.number) is some(id) { @assign(span, id) }
  }

  @owners.clear()
}

pub fn State.tariff(self) -> Tariff {
  claim @is_the_tariff(result)

  changes = @prices.all().to_list().map(((from, price)) => PriceChange { from, price })
  Tariff { opening: @opening_price, changes }
}

// Whether this night or a later one has an accepted list.
pub fn State.is_billed_from(self, night: Date) -> Bool {
  claim result == any later: Date { later >= night and @has_accepted_list(later) }

  @walked_nights().any(walked => walked >= night)
}

pub fn State.may_set_opening_price(self) -> Bool {
  claim result
    == ((every month: YearMonth { not @has_closed(month) })
      and (@opening_price is none or every night: Date { not @has_accepted_list(night) }))

  @last_closed() is none and (@opening_price is none or @walked_nights().is_empty())
}

// Whether a price that starts on this night may be set or canceled.
pub fn State.may_reprice_from(self, night: Date) -> Bool {
  claim result
    == (not @has_closed(night.year_month())
      and every later: Date { later < night or not @has_accepted_list(later) })

  not @is_closed(night.year_month()) and not @is_billed_from(night)
}

fn State.walked_nights(self) -> List<Date> {
  claim every night: Date { result.has(night) == @has_accepted_list(night) }

  keys = @lists.all_by(it => it.accepted).keys()
  prove every key in keys { @saved_list(key.0, key.1)?.status == :accepted }
  keys.map(key => key.0)
}
