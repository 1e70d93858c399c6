// What the tests share.
import calls { Edit, ExportCall, Seen }
import test_tabs { BrowserTab, css }
import time { Date }
import server/scenarios { TestClient }
import ./account { signed_in }
import ./ledger { Ledger }
import ./people { invited }
import ./reviews { Review }
import ./rounds { Sheet }
import ./trailers { Ownership }
import ./carriers

// A night in the month that ends as each scene begins. Day 0 is January 31, and day 29 is March 1.
pub fn february(day: Int) -> Date {
  Date.of(2027, 2, 1)?.plus_days(day - 1) else panic("that's a date")
}

// The call that hands in a guard's first list for a night.
pub fn handing_in(day: Int, numbers: Str) -> ExportCall<Sheet> {
  sheet = Sheet { numbers, is_yard_empty: numbers.is_empty() }
  Server.rounds.hand_in(february(day), Edit.of(Sheet {}, sheet))
}

// A ledger with a list for each night from February 1. Nobody walked on a night that's "?".
pub fn ledger_of(lists: [Str]) -> Ledger {
  var ledger = Ledger()
  for i, list in lists {
    if list != "?" {
      ledger.add_list(february(i + 1), list.words().list().map(word => Text(word)))
    }
  }

  ledger
}

// The manager, and Gus, who is a guard.
pub data Crew { manager: TestClient, gus: TestClient, gus_id: Text }

pub fn Crew.new() -> Crew {
  (gus, gus_id) = invited("gus", :guard)
  Crew { manager: signed_in("manager"), gus, gus_id }
}

pub fn Crew.hand_in(self, day: Int, numbers: Str) { _ = @gus.send(handing_in(day, numbers)) }

pub fn Crew.review(self, day: Int) -> Review {
  @manager.send(Server.reviews.one(february(day), @gus_id))
}

pub fn Crew.accept(self, day: Int) {
  @manager.send(Server.reviews.accept(Seen.of(@review(day).version)))
}

pub fn Crew.send_back(self, day: Int) {
  @manager.send(Server.reviews.send_back(Seen.of(@review(day).version), "Row C is missing."))
}

// Has a list handed in and accepted for each night from `first_day`, except for those that are "?".
pub fn Crew.walk(self, first_day: Int, lists: [Str]) {
  for i, numbers in lists {
    if numbers == "?" { continue }
    @hand_in(first_day + i, numbers)
    @accept(first_day + i)
  }
}

// Adds a carrier, and returns someone who works for it, and its id.
pub fn Crew.add_carrier(self, name: Str) -> (TestClient, Text) {
  id = @manager.send(Server.carriers.add(name))
  (invited(name.lower_ascii(), :carrier, id).0, id)
}

// Gives a carrier trailers that have none.
pub fn Crew.assign(self, numbers: [Str], carrier_id: Str) {
  unowned = numbers.map(number => Ownership { number, carrier_id: none })
  @manager.send(Server.trailers.assign(Seen.of(unowned), carrier_id))
}

// The rows of the screen's table, with " | " between the cells that have any text.
pub fn rows(tab: BrowserTab) -> List<Text> {
  // A table that isn't paged has an empty element before its rows.
  all = List.filled_by(tab.count(css("tbody tr")) + 1, i => {
    cells = tab.texts(css("tbody tr:nth-child({i + 1}) td"))
    cells.filter(cell => not cell.is_empty()).join(" | ")
  })

  all.filter(row => not row.is_empty())
}
