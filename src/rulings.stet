// The only code that can give a list a ruling, or take one back. main.stet says who may call it.
part of state

// Adds a ruling to these guards' accepted lists for a night.
pub fn State.add_ruling(edit self, night: Date, guard_ids: [Text], ruling: Ruling) {
  claim is_added(old self, self, night, guard_ids, ruling)
  claim keeps_sightings(old self, self, ruling.written)

  for done, guard_id in guard_ids {
    invariant is_added(old self, self, night, guard_ids[..done], ruling)
    invariant keeps_sightings(old self, self, ruling.written)

    var list = @accepted_list(night, guard_id)
    list.add_ruling(ruling)
    @lists.put((night, guard_id), Private(guard_id, list))
  }
}

// Takes the rulings on a suspect from these guards' accepted lists for its night.
pub fn State.remove_rulings(edit self, guard_ids: [Text], suspect: Suspect) {
  claim are_removed(old self, self, guard_ids, suspect)
  claim keeps_sightings(old self, self, suspect.missing)

  for done, guard_id in guard_ids {
    invariant are_removed(old self, self, guard_ids[..done], suspect)
    invariant keeps_sightings(old self, self, suspect.missing)

    var list = @accepted_list(suspect.night, guard_id)
    list.remove_rulings(suspect)
    @lists.put((suspect.night, guard_id), Private(guard_id, list))
  }
}

fn State.accepted_list(self, night: Date, guard_id: Str) -> NightList {
  stored = @lists.get((night, guard_id)) else panic("no list is erased")
  list = stored.read(private_rows.read_as(guard_id)) else panic("a list is its guard's")
  if list.status != :accepted { panic("only an accepted list has suspects or rulings") }
  list
}

pub spec fn is_added(
  before: State,
  after: State,
  night: Date,
  guard_ids: [Text],
  added: Ruling,
) -> Bool {
  every key: (Date, Text) {
    if key.0 == night and guard_ids.has(key.1) {
      only_rulings_differ(before, after, key) and every ruling: Ruling {
        after.has_ruling(key, ruling) == (before.has_ruling(key, ruling) or ruling == added)
      }
    } else {
      identical(after.lists.row(key), before.lists.row(key))
    }
  }
}

pub spec fn are_removed(before: State, after: State, guard_ids: [Text], suspect: Suspect) -> Bool {
  every key: (Date, Text) {
    if key.0 == suspect.night and guard_ids.has(key.1) {
      only_rulings_differ(before, after, key) and every ruling: Ruling {
        after.has_ruling(key, ruling)
          == (before.has_ruling(key, ruling) and ruling.suspect(key.0) != suspect)
      }
    } else {
      identical(after.lists.row(key), before.lists.row(key))
    }
  }
}

// A night's rulings make no difference to what's suspected on that night.
pub proof fn suspects_stay(before: State, after: State, night: Date) {
  require every key: (Date, Text) {
    identical(after.lists.row(key), before.lists.row(key))
      or (key.0 == night and only_rulings_differ(before, after, key))
  }

  claim every suspect: Suspect {
    if suspect.night == night { after.is_suspected(suspect) == before.is_suspected(suspect) }
  }

  prove every other: Date {
    after.has_accepted_list(other) == before.has_accepted_list(other)
  }

  prove every trailer: Text {
    after.was_written(trailer, night) == before.was_written(trailer, night)
  }

  prove every trailer: Text, other: Date {
    other == night or after.was_seen(trailer, other) == before.was_seen(trailer, other)
  }
}

// No trailer but this one has lost a sighting.
spec fn keeps_sightings(before: State, after: State, except: Str) -> Bool {
  every key: (Date, Text) {
    if before.saved_list(key.0, key.1) is some(saved) {
      after.saved_list(key.0, key.1) is some(list)
        and list.status == saved.status
        and list.keeps_all_of(saved, except)
    }
  }
}

// Nothing about the lists has changed but rulings, as rules.stet allows.
pub spec fn is_revision(before: State, after: State, user_id: Str) -> Bool {
  every key: (Date, Text) {
    identical(after.lists.row(key), before.lists.row(key))
      or (only_rulings_differ(before, after, key)
        and before.saved_list(key.0, key.1) is some(saved)
        and after.saved_list(key.0, key.1) is some(list)
        and before.allows_rulings(key.0, saved, list, user_id))
  }
}

spec fn only_rulings_differ(before: State, after: State, key: (Date, Text)) -> Bool {
  before.saved_list(key.0, key.1) is some(saved)
    and after.saved_list(key.0, key.1) is some(list)
    and after.lists.row(key)?.owner == key.1
    and saved.status == :accepted
    and identical(list, NightList { ..saved, rulings: list.rulings })
}

pub spec fn State.has_ruling(self, key: (Date, Text), ruling: Ruling) -> Bool {
  @saved_list(key.0, key.1) is some(list) and list.rulings.has(ruling)
}
