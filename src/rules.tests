// These tests break each rule on purpose. The mutations never do, so nothing else would notice if a
// rule were weakened or removed.
import ../share/trailer_number { TrailerNumber }
import ./scene { february, month }
import ./bill { Charges }
import ./stays { Tally }

const now = february(28).start_of_day()

// Whether the rules let someone make this edit. "mia" is a manager, "cora" works for a carrier, and
// anyone else is a guard.
fn passes(before: State, user_id: Str, make_edit: fn(edit State)) -> Bool {
  role: Role = match user_id {
    "mia" => :manager
    "cora" => :carrier
    else => :guard
  }

  var after = copy before, tx = saved_state.fake_tx(user_id, now, role.rank())
  make_edit(edit after)
  saved_state.run_rules(before, after, edit tx)
  tx.broken_rule is none
}

fn marked(take list: NightList, status: Status, by_id: Str) -> NightList {
  list.mark(status, by_id, now)
  list
}

fn list_by(guard_id: Str, status: Status = :waiting) -> NightList {
  marked(NightList { numbers: ["TX4821"] }, status, guard_id)
}

// Whether someone may save `list` in place of `earlier`, as a guard's list for February 1. The
// nights on either side have accepted lists of just `around`.
fn may_save(
  user_id: Str,
  earlier: NightList?,
  list: NightList,
  guard_id: Str = "gus",
  around: [TrailerNumber] = ["TX4827", "TX4827"],
) -> Bool {
  var before = State {}
  for i, day in [0, 2] {
    before.put_list(february(day), "lupe", NightList { numbers: [around[i]], status: :accepted })
  }

  key = (february(1), Text(guard_id))
  if earlier is some(saved) { before.lists.put(key, Private(guard_id, saved)) }
  passes(before, user_id, db => db.lists.put(key, Private(guard_id, list)))
}

test "only a manager can set someone else's name" {
  expect passes(State {}, each("gus", "mia"), db => db.names.put("gus", "Gus"))
  expect not passes(State {}, each("lupe", "cora"), db => db.names.put("gus", "Gus"))
}

test "only a guard hands in a list, and in their own name" {
  expect may_save("gus", none, list_by("gus"))
  expect not may_save("lupe", none, list_by(each("gus", "lupe")))
  other = each("mia", "cora")
  expect not may_save(other, none, list_by(other), guard_id: other)
}

test "a list is for a night that has begun" {
  expect passes(State {}, "gus", db => db.put_list(february(27), "gus", list_by("gus")))
  expect not passes(State {}, "gus", db => db.put_list(february(28), "gus", list_by("gus")))
}

test "a guard can correct a list unless it has been accepted" {
  earlier = list_by("gus", status: each(Status.all))
  corrected = marked(NightList { ..earlier, numbers: ["TX4827"] }, :waiting, "gus")
  expect may_save("gus", earlier, corrected) == (earlier.status != :accepted)
}

test "no list or line of its history is erased" {
  var before = State {}
  before.put_list(february(1), "gus", list_by("gus"))
  expect not passes(before, each("gus", "mia"), db => db.lists.remove((february(1), "gus")))
  expect not may_save("gus", list_by("gus", status: :returned), list_by("gus"))
}

test "only a manager accepts or returns a list" {
  (user_id, status) = (each("mia", "gus", "lupe", "cora"), each(Status.accepted, Status.returned))
  decided = marked(list_by("gus"), status, user_id)
  expect may_save(user_id, list_by("gus"), decided) == (user_id == "mia")
}

test "nobody accepts their own list" {
  expect not may_save(
    "mia",
    list_by("mia"),
    marked(list_by("mia"), :accepted, "mia"),
    guard_id: "mia",
  )
}

test "a manager can't change what a guard wrote" {
  altered = NightList { ..list_by("gus"), numbers: ["TX4827"] }
  expect not may_save("mia", list_by("gus"), marked(altered, each(Status.all), "mia"))
}

fn to(carrier_id: Str) -> List<Assignment> {
  [Assignment { first: february(1), last: february(1), carrier_id }]
}

test "only a manager changes the yard's records" {
  var before = State {}
  before.carriers.put("norte", "Norte")
  user_id = each("mia", "gus", "cora")
  may_edit = user_id == "mia"
  expect passes(before, user_id, db => db.carriers.put("norte", "Sur")) == may_edit
  expect passes(before, user_id, db => db.employers.put("cora", "norte")) == may_edit
  expect passes(before, user_id, db => db.assignments.put("TX4821", to("norte"))) == may_edit
  expect passes(before, user_id, db => db.prices.put(february(1), 350)) == may_edit
  expect passes(before, user_id, db => { db.opening_price = 350 }) == may_edit
  expect passes(before, user_id, db => { db.clock = :tijuana }) == may_edit
}

// Here nobody has an account, so Max is no manager.
test "no invitation outlasts its sender's being a manager, and only a manager forgets a sender" {
  var before = State {}
  before.inviters.put("ann", "max")
  user_id = each("mia", "gus", "cora")
  expect not passes(before, user_id, _ => {})
  expect passes(before, user_id, db => db.inviters.remove("ann")) == (user_id == "mia")
}

test "no number is given a carrier for all time" {
  var before = State {}
  before.carriers.put("norte", "Norte")
  expect not passes(before, each("mia", "gus", "cora"), db => db.owners.put("TX4821", "norte"))
}

test "a carrier that's referred to exists" {
  var before = State {}
  before.carriers.put("norte", "Norte")
  expect not passes(before, "mia", db => db.carriers.remove("norte"))
  expect not passes(before, "mia", db => db.employers.put("cora", "sur"))
  expect not passes(before, "mia", db => db.assignments.put("TX4821", to("sur")))
}

fn merged_by(take list: NightList, by_id: Str, missing: Str = "TX4827") -> NightList {
  list.rulings.push(Ruling { written: "TX4821", missing, verdict: :merged, by_id, at: now })
  list
}

test "only a manager rules on a typo, in their own name, and on an accepted list" {
  (accepted, user_id) = (marked(list_by("gus"), :accepted, "mia"), each("mia", "gus", "cora"))
  expect may_save(user_id, accepted, merged_by(accepted, user_id)) == (user_id == "mia")
  expect not may_save("mia", accepted, merged_by(accepted, "max"))
  expect not may_save("mia", list_by("gus"), merged_by(list_by("gus"), "mia"))
  expect not may_save("gus", none, merged_by(list_by("gus"), "mia"))
  expect not may_save("mia", accepted, NightList {
    ..merged_by(accepted, "mia"),
    numbers: ["TX4827"],
  })
}

test "even a manager can only merge a pair that's suspected" {
  accepted = marked(list_by("gus"), :accepted, "mia")
  merged = merged_by(accepted, "mia")
  expect may_save("mia", accepted, merged)

  // It wasn't there before, or didn't come back, or is another trailer, or is nothing like it.
  expect not may_save("mia", accepted, merged, around: ["53012", "TX4827"])
  expect not may_save("mia", accepted, merged, around: ["TX4827", "53012"])
  expect not may_save("mia", accepted, merged, around: ["TX4822", "TX4822"])
  unlike = merged_by(accepted, "mia", missing: "53012")
  expect not may_save("mia", accepted, unlike, around: ["53012", "53012"])

  // It never vanished.
  both = NightList { ..accepted, numbers: ["TX4821", "TX4827"] }
  expect not may_save("mia", both, merged_by(both, "mia"))

  // Another number on the same list has been merged into it.
  var found = NightList { ..accepted, numbers: ["TX4821", "TX4822"] }
  found.rulings.push(Ruling { ..merged.rulings[0], written: "TX4822" })
  expect not may_save("mia", found, merged_by(found, "mia"))
}

test "no record is added, changed or removed by a Return, a decision or an undo" {
  accepted = marked(list_by("gus"), :accepted, "mia")
  (earlier, list) = each(
    (copy accepted, marked(accepted, :returned, "mia")),
    (copy accepted, merged_by(accepted, "mia")),
    (merged_by(accepted, "mia"), copy accepted),
  )

  var before = State {}
  for id in ["norte", "bravo"] { before.carriers.put(id, id) }
  before.assignments.put("TX4821", to("norte"))
  for day in [0, 2] {
    before.put_list(february(day), "lupe", NightList { numbers: ["TX4827"], status: :accepted })
  }

  key = (february(1), Text("gus"))
  before.lists.put(key, Private("gus", earlier))
  edit_made = each("nothing", "added", "changed", "removed")
  is_allowed = passes(before, "mia", db => {
    db.lists.put(key, Private("gus", list))
    if edit_made == "added" { db.assignments.put("TX4827", to("norte")) }
    if edit_made == "changed" { db.assignments.put("TX4821", to("bravo")) }
    if edit_made == "removed" { db.assignments.remove("TX4821") }
  })

  expect is_allowed == (edit_made == "nothing")
}

test "only a manager undoes a ruling, even one that's no longer suspected" {
  (accepted, user_id) = (marked(list_by("gus"), :accepted, "mia"), each("mia", "gus", "cora"))
  expect may_save(user_id, merged_by(accepted, "max"), accepted, around: ["53012", "53012"])
    == (user_id == "mia")
}

test "a billed night isn't repriced" {
  var before = State { opening_price: 350 }
  before.put_list(february(2), "gus", list_by("gus", status: :accepted))
  day = each(1, 2, 3)
  expect passes(before, "mia", db => db.prices.put(february(day), 400)) == (day == 3)
  expect not passes(before, "mia", db => { db.opening_price = 400 })
}

const empty_closing = Closing { date: february(29), bill: Bill {} }

test "only a manager closes a month, and only the one whose turn it is" {
  var before = State {}
  before.put_list(february(2), "gus", list_by("gus", status: :accepted))
  (user_id, number) = (each("mia", "gus", "cora"), each(1..=4))
  expect passes(before, user_id, db => db.closings.put(month(number), empty_closing))
    == (user_id == "mia" and number == 2)
  before.closings.put(month(2), empty_closing)
  expect passes(before, user_id, db => db.closings.put(month(number + 1), Closing {
    ..empty_closing,
    date: february(60),
  })) == (user_id == "mia" and number == 2)
}

test "a closed line's carrier exists" {
  var before = State {}
  before.carriers.put("norte", "Norte")
  before.closings.put(month(1), empty_closing)
  line = Line {
    number: "TX4821",
    carrier_id: each(some("norte"), some("sur"), none),
    first: february(1),
    last: february(1),
    inferred_nights: [],
    is_credit: false,
    charges: Charges {
      tally: Tally { witnessed: 1 },
      witnessed_amount: 350,
      inferred_amount: 0,
      amount: 350,
    },
  }

  closing = Closing { ..empty_closing, bill: Bill { lines: [line] } }
  expect passes(before, "mia", db => db.closings.put(month(2), closing))
    == (line.carrier_id != "sur")
}

test "a closed month is never changed or reopened" {
  var before = State {}
  before.closings.put(month(2), empty_closing)
  expect not passes(before, "mia", db => db.closings.remove(month(2)))
  expect not passes(before, "mia", db => db.closings.put(month(2), Closing {
    ..empty_closing,
    date: february(30),
  }))
}

test "a night in a closed month isn't repriced, even with no accepted list" {
  var before = State { opening_price: 350 }
  before.closings.put(month(2), empty_closing)
  day = each(0, 28, 29)
  expect passes(before, "mia", db => db.prices.put(february(day), 400)) == (day == 29)
  expect not passes(before, "mia", db => { db.opening_price = 400 })
  before.prices.put(february(day), 400)
  expect passes(before, "mia", db => db.prices.remove(february(day))) == (day == 29)
}
