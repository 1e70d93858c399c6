// A trailer's stays night by night, as the ledger bills them. spans.stet has just their dates.
import time { Date }
import ./ledger { Evidence, Ledger }

pub data BilledNight { night: Date, evidence: Evidence }

// Nights in a row, of which there's at least one. They may be a whole stay, one month's part of it,
// or an adjustment's nights.
pub data Run { nights: List<BilledNight> } where nights.size > 0

pub fn Run.first(self) -> Date { @nights[0].night }
pub fn Run.last(self) -> Date { @nights[@nights.size - 1].night }

pub fn Run.count(self, evidence: Evidence) -> Int {
  @nights.count(billed => billed.evidence == evidence)
}

pub fn Run.nights_of(self, evidence: Evidence) -> List<Date> {
  claim if is_unbroken(@nights) {
    every billed in @nights { result.has(billed.night) == (billed.evidence == evidence) }
  }

  claim identical(
    result,
    @nights.filter(billed => billed.evidence == evidence).map(billed => billed.night),
  )

  prove if is_unbroken(@nights) {
    every one in @nights {
      every other in @nights { one.night != other.night or one.evidence == other.evidence }
    }
  }

  @nights.filter(billed => billed.evidence == evidence).map(billed => billed.night)
}

// The run has every night from its first to its last, and says how the ledger bills each one.
pub spec fn Run.is_billed_by(self, ledger: Ledger, trailer: Str) -> Bool {
  every i, billed in @nights {
    billed.night.day_number() == @first().day_number() + i
      and ledger.evidence(trailer, billed.night) == billed.evidence
  }
}

pub proof fn is_billed_throughout(ledger: Ledger, trailer: Str, run: Run) {
  require run.is_billed_by(ledger, trailer)
  claim every night: Date {
    if run.first() <= night <= run.last() { ledger.evidence(trailer, night) is not none }
  }

  prove every night: Date {
    if run.first() <= night <= run.last() {
      run.nights[night.day_number() - run.first().day_number()].night == night
    }
  }
}

// A trailer's stays, cut to the nights from `first` through `last`.
pub fn of_trailer(ledger: Ledger, trailer: Str, first: Date, last: Date) -> List<Run> {
  claim every run in result {
    run.is_billed_by(ledger, trailer) and first <= run.first() and run.last() <= last
  }

  claim every night: Date {
    if first <= night <= last and ledger.evidence(trailer, night) is not none {
      any run in result { run.first() <= night <= run.last() }
    }
  }

  claim are_apart(result)

  runs_of(first, last, night => ledger.evidence(trailer, night))
}

// The unbroken runs of nights from `first` through `last` for which there's any evidence.
pub fn runs_of(first: Date, last: Date, evidence_on: fn(Date) -> Evidence?) -> List<Run> {
  claim every run in result {
    first <= run.first()
      and run.last() <= last
      and is_unbroken(run.nights)
      and every billed in run.nights { evidence_on(billed.night) == billed.evidence }
  }

  claim every night: Date {
    if first <= night <= last and evidence_on(night) is not none {
      any run in result { run.first() <= night <= run.last() }
    }
  }

  claim are_apart(result)

  nights = billed_nights(first, last, evidence_on)
  prove every night: Date {
    if first <= night <= last and evidence_on(night) is not none {
      any billed in nights { billed.night == night }
    }
  } by {
    prove first.day_number() <= night.day_number() <= last.day_number()
    prove Date.from_day_number(night.day_number()) == night
  }

  runs = group(nights)
  prove every billed in nights {
    any run in runs { run.first() <= billed.night <= run.last() }
  }

  runs
}

// The runs are in order, with a free night between any two.
pub spec fn are_apart(runs: [Run]) -> Bool {
  every j in 0..runs.size {
    every i in 0..j {
      runs[i].last().day_number() + 1 < runs[j].first().day_number()
    }
  }
}

fn billed_nights(first: Date, last: Date, evidence_on: fn(Date) -> Evidence?) -> List<BilledNight> {
  claim every billed in result { evidence_on(billed.night) == billed.evidence }

  claim every day in first.day_number()..=last.day_number() {
    evidence_on(Date.from_day_number(day)) is none
      or any billed in result { billed.night == Date.from_day_number(day) }
  }

  claim every billed in result {
    first.day_number() <= billed.night.day_number() <= last.day_number()
  }

  claim are_in_order(result)

  var nights = List<BilledNight>()
  for day in first.day_number()..=last.day_number() {
    invariant every billed in nights { billed.night.day_number() < day }
    invariant every earlier in first.day_number()..day {
      evidence_on(Date.from_day_number(earlier)) is none
        or any billed in nights { billed.night == Date.from_day_number(earlier) }
    }

    night = Date.from_day_number(day)
    evidence = evidence_on(night) else continue
    nights.push(BilledNight { night, evidence })
  }

  nights
}

// No night comes twice.
spec fn are_in_order(nights: [BilledNight]) -> Bool {
  every j in 0..nights.size {
    every i in 0..j { nights[i].night.day_number() < nights[j].night.day_number() }
  }
}

pub spec fn is_unbroken(nights: [BilledNight]) -> Bool {
  every i, billed in nights {
    billed.night.day_number() == nights[0].night.day_number() + i
  }
}

fn group(nights: [BilledNight]) -> List<Run> {
  proved require are_in_order(nights)
  claim result.flat_map(run => run.nights) == nights
  claim every run in result { is_unbroken(run.nights) }
  claim are_apart(result)

  var runs = List<Run>(), start = 0
  for i, billed in nights {
    invariant 0 <= start <= i and runs.flat_map(run => run.nights) == nights[..start]
    invariant is_unbroken(nights[start..min(i + 1, nights.size)])
    invariant every run in runs { is_unbroken(run.nights) }
    invariant are_apart(runs)
    invariant start == nights.size or every run in runs {
      run.last().day_number() + 1 < nights[start].night.day_number()
    }

    if nights.get(i + 1) is some(next) and time.days_between(billed.night, next.night) == 1 {
      continue
    }

    runs.push(Run { nights: nights[start..i + 1] })
    start = i + 1
  }

  runs
}

// The trailers that are billed for any night from `first` through `last`, in order.
pub fn trailers_between(ledger: Ledger, first: Date, last: Date) -> List<Text> {
  claim every trailer: Text {
    result.has(trailer) == any night: Date {
      first <= night <= last and ledger.evidence(trailer, night) is not none
    }
  }

  claim result.all_distinct(trailer => trailer)

  nights = first.through(last)
  near = seen_near(ledger, first, last).keys()
  prove near.all_distinct(trailer => trailer)
  billed = near.filter(trailer => nights.any(night => ledger.evidence(trailer, night) is not none))
  prove billed.all_distinct(trailer => trailer)
  billed.sorted()
}

// The trailers on the period's walks and the one after it, which may bridge its last nights.
fn seen_near(ledger: Ledger, first: Date, last: Date) -> Set<Text> {
  claim every trailer: Text, night: Date {
    if first <= night <= last and ledger.evidence(trailer, night) is not none {
      result.has(trailer)
    }
  }

  start = ledger.count_before(first)
  end = min(ledger.count_before(last) + 1, ledger.walks.size)
  var seen = Set<Text>()
  for position in start..end {
    invariant every i in start..position {
      every trailer in ledger.walks[i].trailers { seen.has(trailer) }
    }

    for trailer in ledger.walks[position].trailers { seen.add(trailer) }
  }

  seen
}

// How many nights are billed, of each kind.
pub data Tally { witnessed: Int = 0, inferred: Int = 0 }

pub fn Tally.of(runs: [Run]) -> Tally {
  Tally {
    witnessed: runs.sum(run => run.count(:witnessed)),
    inferred: runs.sum(run => run.count(:inferred)),
  }
}

// The tally of every trailer's nights from `first` through `last`.
pub fn tally_between(ledger: Ledger, first: Date, last: Date) -> Tally {
  trailers = trailers_between(ledger, first, last)
  Tally.of(trailers.flat_map(trailer => of_trailer(ledger, trailer, first, last)))
}
