// Trailer numbers, and how they're read from what a guard types. The page uses this to show a list
// as the server will read it.

pub type TrailerNumber = Text
  where 2 <= it.size <= 12 and it.bytes.all(byte => byte is 'A'..='Z' | '0'..='9'),
    "A trailer number has 2 to 12 letters and digits."

// Guards write one number as "tx-4821" or "TX 4821", and neither is a typo.
pub fn parse(typed: Str) -> TrailerNumber? {
  TrailerNumber.of(typed.upper_ascii().replace(" ", "").replace("-", "").replace(".", ""))
}

// `numbers` has each trailer once, in the order that they were typed.
pub data Reading {
  numbers: List<TrailerNumber> = [],
  repeated: List<TrailerNumber> = [],
  unreadable: List<Text> = [],
}

// Reads numbers that are on separate lines, or have commas, semicolons or tabs between them.
pub fn read_all(typed: Str) -> Reading {
  var reading = Reading {}, counts = Map<Text, Int>()
  for line in typed.replace(",", "\n").replace(";", "\n").replace("\t", "\n").lines() {
    if line.is_blank() { continue }
    number = parse(line.trim()) else {
      reading.unreadable.push(line.trim())
      continue
    }

    times = (counts.get(number) else 0) + 1
    counts[number] = times
    if times == 1 { reading.numbers.push(number) }
    if times == 2 { reading.repeated.push(number) }
  }

  reading
}
