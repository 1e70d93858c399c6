// What the tests share.
import calls { Edit, ExportCall }
import time { Date }
import ./ledger { Ledger }
import ./rounds { Sheet }

// A night in the month that ends as each scene begins. Day 0 is January 31, and day 29 is March 1.
pub fn february(day: Int) -> Date {
  Date.of(2027, 2, 1)?.plus_days(day - 1) else panic("that's a date")
}

// The call that hands in a guard's first list for a night.
pub fn handing_in(day: Int, numbers: Str) -> ExportCall<Sheet> {
  sheet = Sheet { numbers, is_yard_empty: numbers.is_empty() }
  Server.rounds.hand_in(february(day), Edit.of(Sheet {}, sheet))
}

// A ledger with a list for each night from February 1. Nobody walked on a night that's "?".
pub fn ledger_of(lists: [Str]) -> Ledger {
  var ledger = Ledger()
  for i, list in lists {
    if list != "?" { ledger.add_list(february(i + 1), list.words().list().map(word => Text(word))) }
  }

  ledger
}
