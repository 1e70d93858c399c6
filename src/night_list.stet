// One guard's list for one night, as it's saved.
import time { Date }
import ../share/trailer_number { TrailerNumber }
import ./ledger { Ledger, Walk }
import ./suspects { Suspect }

pub table Status | title: Str {
  waiting        | "Waiting"
  accepted       | "Accepted"
  returned       | "Returned"
  withdrawn      | "Withdrawn"
}

// One line of a list's history. Someone gave it this status, when it had this many trailers.
pub data Step { status: Status, by_id: Text, at: Moment, trailer_count: Int, note: Text }

pub type Verdict = merged | kept_apart

// A manager's decision on whether the guard who wrote `written` was looking at `missing`.
pub data Ruling { written: Text, missing: Text, verdict: Verdict, by_id: Text, at: Moment }

pub fn Ruling.suspect(self, night: Date) -> Suspect {
  Suspect { night, missing: @missing, written: @written }
}

pub data NightList {
  numbers: List<TrailerNumber> = [],
  status: Status = :waiting,
  history: List<Step> = [],
  rulings: List<Ruling> = [],
}

pub fn NightList.mark(edit self, status: Status, by_id: Str, at: Moment, note: Str = "") {
  @status = status
  @rulings = []  // They were about the list as it was accepted.
  @history.push(Step { status, by_id, at, trailer_count: @numbers.size, note })
}

pub fn NightList.add_ruling(edit self, ruling: Ruling) {
  claim identical(self, NightList { ..old self, rulings: @rulings })
    and @rulings == old @rulings + [ruling]
  claim @keeps_all_of(old self, ruling.written)

  @rulings.push(ruling)
  prove every number in @numbers {
    @counts_as(number) == (old self).counts_as(number)
      or (old self).counts_as(number) == ruling.written
  }
}

pub fn NightList.remove_rulings(edit self, suspect: Suspect) {
  claim identical(self, NightList { ..old self, rulings: @rulings })
  claim every ruling: Ruling {
    @rulings.has(ruling)
      == ((old @rulings).has(ruling) and ruling.suspect(suspect.night) != suspect)
  }

  claim @keeps_all_of(old self, suspect.missing)

  @rulings.retain(ruling => ruling.suspect(suspect.night) != suspect)
  prove every number in @numbers {
    @counts_as(number) == (old self).counts_as(number)
      or (old self).counts_as(number) == suspect.missing
  }
}

pub spec fn NightList.keeps_all_of(self, earlier: NightList, except: Str) -> Bool {
  every trailer: Text {
    if earlier.vouches_for(trailer) and trailer != except { @vouches_for(trailer) }
  }
}

// A list, with the night and the guard that it's saved under.
pub data FiledList { night: Date, guard_id: Text, list: NightList }

// The ledger that these lists make, given in the order of their nights. Only accepted ones count.
pub fn to_ledger(lists: [FiledList]) -> Ledger {
  claim is_made_of(result, lists)

  var ledger = Ledger()
  for done, filed in lists {
    invariant is_made_of(ledger, lists[..done])

    if filed.list.status == :accepted { ledger.add_list(filed.night, filed.list.counted()) }
  }

  ledger
}

// The walks are the accepted lists and no others, with all of their numbers.
pub spec fn is_made_of(ledger: Ledger, lists: [FiledList]) -> Bool {
  (every night: Date {
    ledger.has_walk(night)
      == any filed in lists { filed.night == night and filed.list.status == :accepted }
  })
    and every trailer: Text, night: Date {
      ledger.is_on_list(trailer, night) == any filed in lists {
        filed.night == night and filed.list.status == :accepted and filed.list.vouches_for(trailer)
      }
    }
}

// The numbers on a night's accepted lists, before any merges.
pub fn walk_as_written(lists: [FiledList], night: Date) -> Walk {
  claim result.night == night
  claim every trailer: Text {
    result.trailers.has(trailer) == is_written(lists, trailer, night)
  }

  var trailers = Set<Text>()
  for done, filed in lists {
    invariant every trailer: Text {
      trailers.has(trailer) == is_written(lists[..done], trailer, night)
    }

    if filed.night != night or filed.list.status != :accepted { continue }
    for number in filed.list.numbers { trailers.add(number) }
  }

  Walk { night, trailers }
}

pub spec fn is_written(lists: [FiledList], trailer: Str, night: Date) -> Bool {
  any filed in lists {
    filed.night == night
      and filed.list.status == :accepted
      and any number in filed.list.numbers { number == trailer }
  }
}

pub spec fn NightList.vouches_for(self, trailer: Str) -> Bool {
  any number in @numbers { @counts_as(number) == trailer }
}

// The trailers that this list vouches for.
pub fn NightList.counted(self) -> List<Text> {
  // Each number counts as it was written, unless a ruling has merged it.
  claim result.size == @numbers.size
  claim every i in 0..result.size {
    result[i] == @numbers[i] or any ruling in @rulings {
      ruling.verdict == :merged and ruling.written == @numbers[i] and ruling.missing == result[i]
    }
  }

  claim every trailer: Text { result.has(trailer) == @vouches_for(trailer) }

  @numbers.map(number => @counts_as(number))
}

pub fn NightList.counts_as(self, written: Str) -> Text {
  // A number is only changed by a merge of that number, and a merge isn't ignored.
  claim if any ruling in @rulings { ruling.verdict == :merged and ruling.written == written } {
    any ruling in @rulings {
      ruling.verdict == :merged and ruling.written == written and ruling.missing == result
    }
  } else {
    result == written
  }

  merge = @rulings.first_where(ruling => ruling.verdict == :merged and ruling.written == written)
  merge?.missing else written
}
