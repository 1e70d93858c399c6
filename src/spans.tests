import ./scene { february, ledger_of }
import ./stays

fn spans_in(lists: [Str]) -> List<Text> {
  all_in(ledger_of(lists)).map(span => "{span.number} {span.first.day}-{span.last.day}")
}

expect spans_in([]).is_empty()
expect spans_in(["AA", "?", "AA BB", "BB", "?", "AA", "?"]) == ["AA 1-3", "BB 3-4", "AA 6-6"]

test "each stay has one span, which begins and ends with it" (looks: List<(Bool, Bool, Bool)>) {
  lists = looks.map(((is_walked, has_a, has_b)) => {
    if is_walked {
      "{if has_a { "AA" } else { "" }} {if has_b { "BB" } else { "" }}"
    } else {
      "?"
    }
  })

  (ledger, number) = (ledger_of(lists.map(list => list[..])), each("AA", "BB"))
  expected = stays.of_trailer(ledger, number, february(1), february(looks.size + 1))
  expect all_in(ledger).filter(span => span.number == number)
    == expected.map(stay => Span { number, first: stay.first(), last: stay.last() })
}
