// Trailer numbers, and how they're read from what a guard types. The page uses this to show a list
// as the server will read it.

pub type TrailerNumber = Text
  where 2 <= it.size <= 12 and it.bytes.all(byte => byte is 'A'..='Z' | '0'..='9'),
    "A trailer number has 2 to 12 letters and digits."

// Guards write one number as "tx-4821" or "TX 4821", and neither is a typo.
pub fn parse(typed: Str) -> TrailerNumber? {
  if is_crowded(with_plain_spaces(typed)) { return none }
  TrailerNumber.of(normalized(typed))
}

// In capitals, and without spaces, hyphens or dots.
pub fn normalized(typed: Str) -> Text {
  with_plain_spaces(typed).upper_ascii().replace(" ", "").replace("-", "").replace(".", "")
}

// Replaces the two no-break spaces.
fn with_plain_spaces(typed: Str) -> Text { typed.replace("\u{a0}", " ").replace("\u{202f}", " ") }

// "53012 53013" may be two trailers, and "53 012" one. Only the guard can say which.
fn is_crowded(entry: [u8]) -> Bool {
  claim result == any space in 0..entry.size {
    entry[space] == ' '
      and (any i in 0..space { entry[i].is_digit() })
      and any i in space..entry.size { entry[i].is_digit() }
  }

  first = entry.find_where(byte => byte.is_digit()) else return false
  last = entry.find_last_where(byte => byte.is_digit()) else return false
  entry[first..last].has(' ')
}

pub fn advice_on_crowded(entry: Str) -> Text {
  "“{entry}” has a space between digits. Put each number on its own line."
}

// `numbers` has each trailer once, in the order that they were typed.
pub data Reading {
  numbers: List<TrailerNumber> = [],
  repeated: List<TrailerNumber> = [],
  crowded: List<Text> = [],
  unreadable: List<Text> = [],  // for any other reason
}

// Reads numbers that are on separate lines, or have commas, semicolons or tabs between them.
pub fn read_all(typed: Str) -> Reading {
  var reading = Reading {}, counts = Map<Text, Int>()
  spaced = with_plain_spaces(typed)
  for line in spaced.replace(",", "\n").replace(";", "\n").replace("\t", "\n").lines() {
    if line.is_blank() { continue }
    entry = line.trim()
    number = parse(entry) else {
      if is_crowded(entry) { reading.crowded.push(entry) } else { reading.unreadable.push(entry) }
      continue
    }

    times = (counts.get(number) else 0) + 1
    counts[number] = times
    if times == 1 { reading.numbers.push(number) }
    if times == 2 { reading.repeated.push(number) }
  }

  reading
}
