// The yard that the tests share. scene_people.tests has its accounts and their mail.
import calls { Edit, ExportCall, Seen }
import test_tabs { BrowserTab, css }
import time { Date, YearMonth }
import server/scenarios { TestClient, wait }
import ./carrier_changes { ReturnWarning }
import ./ledger { Ledger }
import ./ownership { OwnedStay }
import ./reviews { Review }
import ./rounds { Sheet }
import ./spans { Span }
import ./tariff { Pesos }
import ./trailers { Proposal, Trailer }
import ./billing { Overview, Row, Statement }
import ./carriers
import ./closing
import ./scene_people { invited, signed_in }
import ./setup

// A night in the month that ends as each scene begins. Day 0 is January 31, and day 29 is March 1.
pub fn february(day: Int) -> Date {
  Date.of(2027, 2, 1)?.plus_days(day - 1) else panic("that's a date")
}

// A month of 2027, the year of the scenes.
pub fn month(number: Int) -> YearMonth {
  Date.of(2027, number, 1)?.year_month() else panic("that's a month")
}

// The call that hands in a guard's first list for a night.
pub fn handing_in(day: Int, numbers: Str) -> ExportCall<Sheet> {
  sheet = Sheet { numbers, is_yard_empty: numbers.is_empty() }
  Server.rounds.hand_in(february(day), Edit.of(Sheet {}, sheet))
}

// A ledger with a list for each night from February 1. Nobody walked on a night that's "?".
pub fn ledger_of(lists: [Str]) -> Ledger {
  var ledger = Ledger()
  for i, list in lists {
    if list != "?" {
      ledger.add_list(february(i + 1), list.words().list().map(word => Text(word)))
    }
  }

  ledger
}

// The manager, and Gus, who is a guard.
pub data Crew { manager: TestClient, gus: TestClient, gus_id: Text }

pub fn Crew.new() -> Crew {
  (gus, gus_id) = invited("gus", :guard)
  Crew { manager: signed_in("manager"), gus, gus_id }
}

// The crew of a saved yard, in which Gus has handed in a list.
pub fn Crew.rejoined() -> Crew {
  manager = signed_in("manager")
  gus_id = manager.send(Server.reviews.all())[0].guard_id
  Crew { manager, gus: signed_in("gus"), gus_id }
}

pub fn Crew.hand_in(self, day: Int, numbers: Str) { _ = @gus.send(handing_in(day, numbers)) }

pub fn Crew.review(self, day: Int) -> Review {
  @manager.send(Server.reviews.one(february(day), @gus_id))
}

pub fn Crew.accept(self, day: Int) {
  @manager.send(Server.reviews.accept(Seen.of(@review(day).version)))
}

pub fn Crew.return_warning(self, day: Int) -> ReturnWarning {
  @manager.send(Server.reviews.return_warning(february(day), @gus_id))
}

// The call that returns a list, with what the manager would be shown now.
pub fn Crew.sending_back(self, day: Int) -> ExportCall<()> {
  (seen, warned) = (Seen.of(@review(day).version), Seen.of(@return_warning(day).fingerprint))
  Server.reviews.send_back(seen, warned, "Row C is missing.")
}

pub fn Crew.send_back(self, day: Int) { @manager.send(@sending_back(day)) }

// Has a list handed in and accepted for each night from `first_day`, except for those that are "?".
pub fn Crew.walk(self, first_day: Int, lists: [Str]) {
  for i, numbers in lists {
    if numbers == "?" { continue }
    @hand_in(first_day + i, numbers)
    @accept(first_day + i)
  }
}

// Has a list that was returned handed in with these numbers, and accepted.
pub fn Crew.walk_again(self, day: Int, numbers: Str) {
  was = @gus.send(Server.rounds.one(february(day))).sheet
  sheet = Sheet { numbers, is_yard_empty: numbers.is_empty() }
  _ = @gus.send(Server.rounds.hand_in(february(day), Edit.of(was, sheet)))
  @accept(day)
}

pub fn stay_of(trailer: Trailer) -> OwnedStay {
  span = Span { number: trailer.number, first: trailer.first_seen, last: trailer.last_seen }
  OwnedStay { span, carrier_id: trailer.carrier_id }
}

// Every stay of these numbers, as the manager would pick them now.
pub fn Crew.stays_of(self, numbers: [Str]) -> List<OwnedStay> {
  listed = @manager.send(Server.trailers.list()).filter(it => numbers.has(it.number))
  listed.map(stay_of)
}

// Gives a carrier every stay that these numbers have had so far.
pub fn Crew.assign(self, numbers: [Str], carrier_id: Str) {
  @manager.send(Server.trailers.assign(Seen.of(@stays_of(numbers)), carrier_id))
}

// Gives a carrier the one stay that has this night.
pub fn Crew.assign_stay(self, number: Str, day: Int, carrier_id: Text?) {
  picked = @stays_of([number]).filter(stay => stay.span.has(february(day)))
  expect picked.size == 1
  @manager.send(Server.trailers.assign(Seen.of(picked), carrier_id))
}

// The call that confirms what these numbers' stays suggest now.
pub fn confirming(manager: TestClient, numbers: [Str]) -> ExportCall<()> {
  listed = manager.send(Server.trailers.list()).filter(it => numbers.has(it.number))
  proposals = listed.map(it => Proposal { stay: stay_of(it), suggested_id: it.suggested_id })
  Server.trailers.confirm(Seen.of(proposals))
}

// What February comes to for a carrier, or with none, for the unassigned stays.
pub fn Crew.owed_by(self, carrier_id: Text?) -> Pesos {
  balances = @manager.send(Server.billing.overview(february(1).year_month())).balances
  balances.first_where(balance => balance.carrier_id == carrier_id)?.charges.amount else 0
}

pub fn Crew.overview(self, number: Int) -> Overview {
  @manager.send(Server.billing.overview(month(number)))
}

// The call that closes a month, with the figures that Billing gives now.
pub fn Crew.closing(self, number: Int) -> ExportCall<()> {
  Server.closing.close(Seen.of(@overview(number).figures))
}

pub fn Crew.close(self, number: Int) { @manager.send(@closing(number)) }

// Someone who works for a carrier, and its id.
pub data Payer { client: TestClient, id: Text }

pub fn Crew.add_carrier(self, name: Str) -> Payer {
  id = @manager.send(Server.carriers.add(name))
  Payer { client: invited(name.lower_ascii(), :carrier, id).0, id }
}

pub fn Payer.statement(self, number: Int) -> Statement {
  @client.send(Server.billing.statement(@id, month(number)))
}

// As in "53012 2/25-2/28 2+2 1400.00", with the witnessed nights and then the inferred ones.
pub fn told(listed: [Row]) -> List<Text> {
  listed.map(row => {
    Row { number, first, last, charges, .. } = row
    nights = "{first.month}/{first.day}-{last.month}/{last.day}"
    "{number else "Removed"} {nights} {charges.tally.witnessed}+{charges.tally.inferred} {charges.amount}"
  })
}

pub fn Crew.give_every_stay(self, payer: Payer) {
  stays = @manager.send(Server.trailers.list()).map(stay_of)
  @manager.send(Server.trailers.assign(Seen.of(stays), payer.id))
}

pub data Yard { crew: Crew, norte: Payer, bravo: Payer }

// A night costs MX$350, there are no lists yet, and it's still the night of February 28.
pub fn Yard.in_february() -> Yard {
  crew = Crew()
  crew.manager.send(Server.setup.set_opening_price(350))
  Yard { norte: crew.add_carrier("Norte"), bravo: crew.add_carrier("Bravo"), crew }
}

// The same, on the evening of March 1.
pub fn Yard.new() -> Yard {
  wait(16h)
  Yard.in_february()
}

// 53012 is on February 25, February 28 and March 1, and that stay is Norte's.
pub fn usual_yard() -> Yard {
  yard = Yard()
  yard.crew.walk(25, ["53012", "?", "?", "53012", "53012"])
  yard.crew.assign(["53012"], yard.norte.id)
  yard
}

// Lets some days pass, after which everyone signs in again.
pub fn Yard.days_later(self, days: Int) -> Yard {
  wait(24h * days)
  Yard {
    crew: Crew { ..@crew, manager: signed_in("manager"), gus: signed_in("gus") },
    norte: Payer { ..@norte, client: signed_in("norte") },
    bravo: Payer { ..@bravo, client: signed_in("bravo") },
  }
}

// The rows of the screen's table, with " | " between the cells that have any text.
pub fn rows(tab: BrowserTab) -> List<Text> {
  // A table that isn't paged has an empty element before its rows.
  all = List.filled_by(tab.count(css("tbody tr")) + 1, i => {
    cells = tab.texts(css("tbody tr:nth-child({i + 1}) td"))
    cells.filter(cell => not cell.is_empty()).join(" | ")
  })

  all.filter(row => not row.is_empty())
}
