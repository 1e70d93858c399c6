import ../share/trailer_number
import ./night_list { NightList }
import ./scene { february }

// The suspects in a list for each night from February 1. Nobody walked on a night that's "?".
fn found_in(nights: [Str]) -> List<Suspect> {
  var lists = List<FiledList>()
  for i, typed in nights {
    if typed == "?" { continue }
    numbers = trailer_number.read_all(typed.replace(" ", ",")).numbers
    list = NightList { numbers, status: :accepted }
    lists.push(FiledList { night: february(i + 1), guard_id: "gus", list })
  }

  find(night_list.to_ledger(lists), lists)
}

expect are_alike("TX4821", each("TX4827", "TX4812", "XT4821", "TX482", "X4821", "TX48211"))
expect are_alike("500118", "SOOIIB")
expect not are_alike("TX4821", each("TX4877", "TX1824", "TX48", "XT4812", "TX482100", "TX8412"))

test "a trailer is flagged if it vanishes for one night while a similar number appears" {
  expect found_in(["TX4821 77", "TX4827 77 9034", "TX4821"])
    == [Suspect { night: february(2), missing: "TX4821", written: "TX4827" }]
}

test "nights when nobody walked don't hide a typo" {
  expect found_in(["TX4821", "?", "TX4827", "?", "?", "TX4821"]).size == 1
}

test "each number that might be the typo is flagged, even if it's seen again" {
  found = found_in(["TX4821", "TX4827 TX4812", "TX4821 TX4827"])
  expect found.map(suspect => suspect.written) == ["TX4812", "TX4827"]
}

test "nothing is flagged unless the trailer is back on the next walk" {
  expect found_in([]).is_empty()
  expect found_in(["TX4821", "TX4827"]).is_empty()
  expect found_in(["TX4821", "TX4827", "TX4827", "TX4821"]).is_empty()
}

test "nothing is flagged if the trailer never vanished, or its twin was already there" {
  expect found_in(["TX4821", "TX4821 TX4827", "TX4821"]).is_empty()
  expect found_in(["TX4821 TX4827", "TX4827", "TX4821"]).is_empty()
}

const letters = "ACE"

// Every text that one slip turns `word` into.
fn slips_of(word: [u8]) -> List<List<u8>> {
  var slips = List<List<u8>>()
  for i in 0..=word.size {
    for letter in letters.bytes {
      slips.push(concat([word[..i], [letter], word[i..]]))
      if i < word.size { slips.push(concat([word[..i], [letter], word[i + 1..]])) }
    }

    if i < word.size { slips.push(concat([word[..i], word[i + 1..]])) }
    if i + 1 < word.size {
      slips.push(concat([word[..i], [word[i + 1], word[i]], word[i + 2..]]))
    }
  }

  slips.filter(slip => slip != word)
}

test "one slip apart means just that, for every pair of short words" {
  var words: List<List<u8>> = [[]], next = 0
  while words[next].size < 4 {
    for letter in letters.bytes { words.push(concat([words[next], [letter]])) }
    next += 1
  }

  for a in words {
    slips = slips_of(a)
    for b in words { expect is_one_slip_apart(a, b) == slips.has(b) }
  }
}
