import ./scene { february, ledger_of }

// Each of AA's stays, as its first day, its last, and its witnessed and inferred nights.
fn stays_in(lists: [Str], first: Int = -5, last: Int = 28) -> List<(Int, Int, Int, Int)> {
  of_trailer(ledger_of(lists), "AA", february(first), february(last)).map(stay => {
    (Int(stay.first().day), Int(stay.last().day), stay.count(:witnessed), stay.count(:inferred))
  })
}

test "nights when nobody walked are bridged if both sides saw the trailer" {
  expect stays_in(["AA", "?", "?", "AA", "AA"]) == [(1, 5, 3, 2)]
}

test "a gap with the trailer on only one side isn't billed" {
  expect stays_in(["BB", "?", "AA", "?", "BB"]) == [(3, 3, 1, 0)]
  expect stays_in(["?", "AA", "?", "?"]) == [(2, 2, 1, 0)]
}

test "only the nearest lists count, even if one is empty" {
  expect stays_in(["AA", "?", each("BB", ""), "?", "AA"]) == [(1, 1, 1, 0), (5, 5, 1, 0)]
}

test "a stay is cut to the period, and lists outside it still bridge" {
  lists = ["AA BB", "?", "?", "?", "AA CC"]
  expect stays_in(lists, first: 2, last: 3) == [(2, 3, 0, 2)]
  expect trailers_between(ledger_of(lists), february(2), february(3)) == ["AA"]
}

test "a yard with no lists has no stays" {
  expect stays_in([]).is_empty()
  expect trailers_between(Ledger(), february(1), february(28)).is_empty()
}

test "two lists for one night make one walk" {
  var ledger = Ledger()
  ledger.add_list(february(1), ["AA", "BB"])
  ledger.add_list(february(1), ["BB", "CC"])
  expect ledger.walks.size == 1
  expect trailers_between(ledger, february(1), february(1)) == ["AA", "BB", "CC"]
}

table Look | list: Str {
  unwalked | "?"
  seen     | "AA BB"
  missed   | "BB"
}

// The brief's rule, as someone with the paper lists would apply it.
fn by_hand(looks: [Look], at: Int) -> Evidence? {
  look = try looks.get(at)
  if look != :unwalked {
    return if look == :seen { :witnessed } else { none }
  }

  earlier = looks[..at].last_where(other => other != :unwalked)
  later = looks[at..].first_where(other => other != :unwalked)
  if earlier == :seen and later == :seen { :inferred } else { none }
}

type Day = Int where 0 <= it <= 15

test "stays have each billed night once, and a free night between them" (
  looks: List<Look>,
  start: Day,
  length: Day,
) {
  ledger = ledger_of(looks.map(look => look.list))
  (first, last) = (february(start), february(start + length))
  var expected = List<BilledNight>()
  for day in start..=start + length {
    evidence = by_hand(looks, day - 1) else continue
    expected.push(BilledNight { night: february(day), evidence })
  }

  found = of_trailer(ledger, "AA", first, last)
  expect found.flat_map(stay => stay.nights) == expected
  for i in 1..found.size {
    expect time.days_between(found[i - 1].last(), found[i].first()) > 1
  }

  expect trailers_between(ledger, first, last).has("AA") == not expected.is_empty()
}
