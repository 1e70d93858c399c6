// The manager's decisions on suspected typos.
import calls
import fields
import time { Date }
import server/backend { Tx, User }
import ./account
import ./ledger { Ledger }
import ./night_list { FiledList, NightList, Ruling, Verdict }
import ./ownership { OwnedStays }
import ./roles { Role }
import ./state { State }
import ./suspects { Suspect }
import ./trailers

// The suspects that the manager has yet to decide on.
pub fn open_suspects(lists: [FiledList], ledger: Ledger) -> List<Suspect> {
  claim every suspect: Suspect {
    result.has(suspect)
      == (suspect.is_in(ledger, lists) and any filed in lists { awaits_ruling(filed, suspect) })
  }

  suspects.find(ledger, lists).filter(suspect => lists.any(filed => awaits_ruling(filed, suspect)))
}

fn awaits_ruling(filed: FiledList, suspect: Suspect) -> Bool {
  list = filed.list
  filed.night == suspect.night
    and list.status == :accepted
    and list.numbers.any(number => number == suspect.written)
    and list.counts_as(suspect.written) == suspect.written
    and not list.counted().has(suspect.missing)
    and not list.rulings.any(ruling => ruling.suspect(filed.night) == suspect)
}

// It's suspected, and the manager hasn't decided on it, merged that sighting into another trailer,
// or found the missing one elsewhere on the same list.
pub spec fn is_open(db: State, suspect: Suspect) -> Bool {
  db.is_suspected(suspect) and any guard_id: Text {
    db.saved_list(suspect.night, guard_id) is some(list) and is_undecided(list, suspect)
  }
}

spec fn is_undecided(list: NightList, suspect: Suspect) -> Bool {
  list.status == :accepted
    and (any number in list.numbers { number == suspect.written })
    and list.counts_as(suspect.written) == suspect.written
    and not list.vouches_for(suspect.missing)
    and every ruling in list.rulings {
      ruling.written != suspect.written or ruling.missing != suspect.missing
    }
}

pub proof fn open_suspects_agree(db: State, lists: [FiledList], ledger: Ledger) {
  require db.has_just(lists) and night_list.is_made_of(ledger, lists)
  claim every suspect: Suspect {
    is_open(db, suspect)
      == (suspect.is_in(ledger, lists) and any filed in lists { awaits_ruling(filed, suspect) })
  }

  prove db.is_whole_ledger(ledger)
  prove every suspect: Suspect { suspect.is_in(ledger, lists) == db.is_suspected(suspect) } by {
    state.suspects_agree(db, ledger, lists, suspect)
  }
}

// What's known of one of a suspect's two numbers. `carriers` are those of its stays on the three
// walks.
pub data Candidate {
  number: Text,
  carriers: List<Text>,
  sighting_count: Int,
  is_on_next_walk: Bool,
}

pub data Question {
  suspect: Suspect,
  previous_night: Date,
  next_night: Date,
  missing: Candidate,
  written: Candidate,
}

export query questions(user: User, db: State) -> List<Question> {
  claim if db.has_every_owner() { succeeds == (user.role == Role.manager.rank()) }
  claim if succeeds {
    every suspect: Suspect {
      (any question in result { question.suspect == suspect }) == is_open(db, suspect)
    }
  }

  lists = db.all_lists(user)
  ledger = night_list.to_ledger(lists)
  proof open_suspects_agree(db, lists, ledger)
  owned = db.owned_stays(user, ledger)
  open_suspects(lists, ledger).map(suspect => {
    previous_night = ledger.walk_before(suspect.night)?.night else panic("it was seen before")
    next_night = ledger.walk_after(suspect.night)?.night else panic("it was seen after")
    nights = [previous_night, suspect.night, next_night]
    Question {
      suspect,
      previous_night,
      next_night,
      missing: candidate(db, user, ledger, owned, suspect.missing, nights),
      written: candidate(db, user, ledger, owned, suspect.written, nights),
    }
  })
}

fn candidate(
  db: State,
  user: User,
  ledger: Ledger,
  owned: OwnedStays,
  number: Str,
  nights: [Date; 3],
) -> Candidate {
  proved require db.are_stays_for(user, owned)
  claim if db.has_every_owner() { succeeds }

  near = owned.of(number).filter(stay => nights.any(night => stay.span.has(night)))
  Candidate {
    number,
    carriers: Set.of(near.map(stay => trailers.carrier_name_of(db, user, stay.carrier_id))).keys(),
    sighting_count: ledger.walks.count(walk => walk.trailers.has(number)),
    is_on_next_walk: ledger.evidence(number, nights[2]) == :witnessed,
  }
}

pub data Decision { suspect: Suspect, verdict: Verdict, manager: Text, at: Moment }

pub Decision is fields.Fields

// The latest come first. One that covers two guards' lists is given once.
export query decisions(user: User, db: State) -> List<Decision> {
  var found = List<Decision>()
  for filed in db.all_lists(user) {
    for ruling in filed.list.rulings {
      decision = decision_of(db, filed.night, ruling)
      if not found.has(decision) { found.push(decision) }
    }
  }

  found.sorted_by(decision => decision.at).reversed()
}

fn decision_of(db: State, night: Date, ruling: Ruling) -> Decision {
  manager = account.name_of(db, ruling.by_id)
  Decision { suspect: ruling.suspect(night), verdict: ruling.verdict, manager, at: ruling.at }
}

export mutation decide(
  user: User,
  edit db: State,
  edit tx: Tx,
  suspect: Suspect,
  verdict: Verdict,
) {
  claim succeeds == (user.role == Role.manager.rank() and is_open(old db, suspect))
  claim if succeeds { state.is_revision(old db, db, user.id) }
  claim db.has_the_records_of(old db)

  // It saves the decision that the manager sent, on each list that awaited it, and no other.
  claim if succeeds {
    every key: (Date, Text), ruling: Ruling {
      db.has_ruling(key, ruling)
        == ((old db).has_ruling(key, ruling)
          or (ruling.suspect(key.0) == suspect
            and (ruling.verdict, ruling.by_id, ruling.at) == (verdict, user.id, tx.now)
            and (old db).saved_list(key.0, key.1) is some(list)
            and is_undecided(list, suspect)))
    }
  }

  // What's suspected on a night doesn't depend on how that night's other typos were decided.
  claim if succeeds {
    every other: Suspect {
      if other.night == suspect.night { db.is_suspected(other) == (old db).is_suspected(other) }
    }
  }

  lists = db.all_lists(user)
  ledger = night_list.to_ledger(lists)
  proof open_suspects_agree(db, lists, ledger)
  if not open_suspects(lists, ledger).has(suspect) {
    fail calls.invalid(
      "That's no longer an open question. It has been decided, or the lists have changed."
    )
  }

  Suspect { missing, written, .. } = suspect
  ruling = Ruling { written, missing, verdict, by_id: user.id, at: tx.now }
  guard_ids = lists.filter(filed => awaits_ruling(filed, suspect)).map(filed => filed.guard_id)
  prove every guard_id: Text {
    guard_ids.has(guard_id)
      == (db.saved_list(suspect.night, guard_id) is some(list) and is_undecided(list, suspect))
  }

  db.add_ruling(suspect.night, guard_ids, ruling)
  proof state.suspects_stay(old db, db, suspect.night)
}

// The decision is in force on this list.
spec fn stands_on(db: State, key: (Date, Text), decision: Decision) -> Bool {
  any ruling: Ruling {
    db.has_ruling(key, ruling)
      and ruling.suspect(key.0) == decision.suspect
      and (ruling.verdict, ruling.at) == (decision.verdict, decision.at)
  }
}

export mutation undo(user: User, edit db: State, decision: Decision) {
  claim succeeds
    == (user.role == Role.manager.rank()
      and any key: (Date, Text) { stands_on(old db, key, decision) })
  claim if succeeds { state.is_revision(old db, db, user.id) }
  claim db.has_the_records_of(old db)

  // It takes the decision from each list that had it, and changes no other ruling.
  claim if succeeds {
    every key: (Date, Text), ruling: Ruling {
      db.has_ruling(key, ruling)
        == ((old db).has_ruling(key, ruling)
          and not (ruling.suspect(key.0) == decision.suspect and stands_on(old db, key, decision)))
    }
  }

  affected = db.all_lists(user).filter(filed => has_decision(filed, decision))
  if affected.is_empty() { fail calls.invalid("That decision has already been undone.") }
  guard_ids = affected.map(filed => filed.guard_id)
  prove every guard_id: Text {
    guard_ids.has(guard_id) == stands_on(db, (decision.suspect.night, guard_id), decision)
  }

  db.remove_rulings(guard_ids, decision.suspect)
}

// This doesn't go by the manager's name, which they may have changed since it was shown.
fn has_decision(filed: FiledList, decision: Decision) -> Bool {
  filed.list.rulings.any(ruling => {
    ruling.suspect(filed.night) == decision.suspect
      and (ruling.verdict, ruling.at) == (decision.verdict, decision.at)
  })
}
