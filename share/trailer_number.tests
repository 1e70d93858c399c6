expect parse(each("TX4821", "tx-4821", "T X 4821", "t.x.4821")) == "TX4821"
expect parse(each("", "7", "--", "TX/4821", "AÑO12", "1234567890123", "TX 48 21")) is none
expect parse("123456789012") == "123456789012"

test "a list has each number once, and sets aside what isn't one" {
  reading = read_all("tx-4821\r\n\n 53012, TX 4821; 77B\t48?1\ntx4821")
  expect reading.numbers == ["TX4821", "53012", "77B"]
  expect reading.repeated == ["TX4821"]
  expect reading.unreadable == ["48?1"]
}

test "a line with several numbers is set aside as crowded, whatever else is wrong with it" {
  entry = each("53012 53013", "53012 53013 53014", "5A B7", "48?1 4822")
  expect read_all(" {entry} ") == Reading { crowded: [entry] }
}

test "a list reads back as it was saved" (typed: Text) {
  numbers = read_all(typed).numbers
  expect read_all(numbers.join("\n")) == Reading { numbers }
}

table Separator | text: Str {
  line          | "\n"
  windows_line  | "\r\n"
  comma         | ", "
  semicolon     | ";"
  tab           | "\t"
}

test "no number that's typed is lost or altered" (entries: List<(u8, Separator)>) {
  var typed = "", expected = List<Text>()
  for (serial, separator) in entries {
    typed.add("tx-{serial}{separator.text}")
    if not expected.has("TX{serial}") { expected.push("TX{serial}") }
  }

  reading = read_all(typed)
  expect reading.numbers.map(number => Text(number)) == expected and reading.unreadable.is_empty()
}

table Keystroke | text: Str {
  digit         | "7"
  letter        | "x"
  hyphen        | "-"
}

table Space       | text: Str {
  plain           | " "
  no_break        | "\u{a0}"
  narrow_no_break | "\u{202f}"
}

type Word = List<Keystroke> where it.size <= 4
type Words = List<(Word, Space)> where it.size <= 4

test "no trailer's number is ever made from the digits of two words" (words: Words) {
  var typed = "", joined = ""
  for (word, space) in words {
    typed.add(word.map(key => key.text).join("") + space.text)
    joined.add(word.filter(key => key != :hyphen).map(key => key.text).join("").upper_ascii())
  }

  is_one_number = words.count(((word, _)) => word.has(:digit)) <= 1 and 2 <= joined.size <= 12
  expect read_all(typed).numbers.map(number => Text(number))
    == if is_one_number { [joined] } else { [] }
}
