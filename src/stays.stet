// Stays, which are built from the nights that the ledger bills.
import time { Date }
import ./ledger { Evidence, Ledger }

pub data BilledNight { night: Date, evidence: Evidence }

// Billed nights in a row, of which there's at least one.
pub data Stay { nights: List<BilledNight> } where nights.size > 0

pub fn Stay.first(self) -> Date { @nights[0].night }
pub fn Stay.last(self) -> Date { @nights[@nights.size - 1].night }

pub fn Stay.count(self, evidence: Evidence) -> Int {
  @nights.count(billed => billed.evidence == evidence)
}

// A trailer's stays, cut to the nights from `first` through `last`.
pub fn of_trailer(ledger: Ledger, trailer: Str, first: Date, last: Date) -> List<Stay> {
  group(billed_nights(ledger, trailer, first, last))
}

fn billed_nights(ledger: Ledger, trailer: Str, first: Date, last: Date) -> List<BilledNight> {
  claim every billed in result { ledger.evidence(trailer, billed.night) == billed.evidence }

  claim every day in first.day_number()..=last.day_number() {
    ledger.evidence(trailer, Date.from_day_number(day)) is none
      or any billed in result { billed.night == Date.from_day_number(day) }
  }

  claim every billed in result {
    first.day_number() <= billed.night.day_number() <= last.day_number()
  }

  // No night comes twice.
  claim every j in 0..result.size {
    every i in 0..j { result[i].night != result[j].night }
  }

  var nights = List<BilledNight>()
  for day in first.day_number()..=last.day_number() {
    invariant every billed in nights { billed.night.day_number() < day }

    night = Date.from_day_number(day)
    evidence = ledger.evidence(trailer, night) else continue
    nights.push(BilledNight { night, evidence })
  }

  nights
}

fn group(nights: [BilledNight]) -> List<Stay> {
  claim result.flat_map(stay => stay.nights) == nights

  var stays = List<Stay>(), start = 0
  for i, billed in nights {
    invariant 0 <= start <= i and stays.flat_map(stay => stay.nights) == nights[..start]

    if nights.get(i + 1) is some(next) and time.days_between(billed.night, next.night) == 1 {
      continue
    }

    stays.push(Stay { nights: nights[start..i + 1] })
    start = i + 1
  }

  stays
}

// The trailers that are billed for any night from `first` through `last`, in order.
pub fn trailers_between(ledger: Ledger, first: Date, last: Date) -> List<Text> {
  // The walk after the period counts too, since it may bridge the period's last nights.
  end = min(ledger.count_before(last) + 1, ledger.walks.size)
  var seen = Set<Text>()
  for position in ledger.count_before(first)..end {
    for trailer in ledger.walks[position].trailers { seen.add(trailer) }
  }

  nights = first.through(last)
  var billed = List<Text>()
  for trailer in seen {
    if nights.any(night => ledger.evidence(trailer, night) is not none) { billed.push(trailer) }
  }

  billed.sorted()
}

// How many nights are billed, of each kind.
pub data Tally { witnessed: Int = 0, inferred: Int = 0 }

pub fn Tally.of(stays: [Stay]) -> Tally {
  Tally {
    witnessed: stays.sum(stay => stay.count(:witnessed)),
    inferred: stays.sum(stay => stay.count(:inferred)),
  }
}

// The tally of every trailer's nights from `first` through `last`.
pub fn tally_between(ledger: Ledger, first: Date, last: Date) -> Tally {
  trailers = trailers_between(ledger, first, last)
  Tally.of(trailers.flat_map(trailer => of_trailer(ledger, trailer, first, last)))
}
