// Lets a table's search find a trailer however its number is typed. The table only looks for each
// word as it stands, so a row is given the words that spell its number, for the table to find.
import fields
import extra/data_table { Column, Query }
import ../../share/trailer_number { normalized }

pub data Searchable<T> { row: T, spelling: Text }

pub Searchable<T: fields.Fields> is fields.Fields

// The column that shows a row's numbers.
pub fn column(field: Str, label: Str) -> Column {
  data_table.column(field, label, searchable: false, also_shows: ["spelling"])
}

// Pass the table `rows` and `query`, and have its `on.query` call `show`.
pub helper over<T: Owned + Copy>(records: List<T>, numbers_of: fn(T) -> List<Text>) {
  pub var query = Query {}

  // The table finds plain letters and digits by itself, so typing those doesn't rebuild the rows.
  live typed =
    Text(if normalized(@query.search) == @query.search.upper_ascii() { "" } else { @query.search })

  pub live rows = searchable(records, numbers_of, @typed)

  pub fn show(next: Query) { @query = next }
}

fn searchable<T: Owned + Copy>(
  records: [T],
  numbers_of: fn(T) -> List<Text>,
  typed: Str,
) -> List<Searchable<T>> {
  whole = normalized(typed)
  words = typed.words().list().map(word => (Text(word), normalized(word)))
  is_listed = records.any(row => numbers_of(row).any(number => has_part(number, whole)))
  records.map(row => {
    spellings = numbers_of(row).map(number => {
      if has_part(number, whole) { return Text(typed) }
      parts = words.filter(word => has_part(number, word.1)).map(word => word.0)

      // "TX 48" is one number, and doesn't find TX1148. But "Norte tx-48" has other words too.
      is_one_number = is_listed or (words.size > 1 and parts.size == words.size)
      if is_one_number { Text() } else { "{number} {parts.join(" ")}" }
    })

    Searchable { row, spelling: spellings.join(" ") }
  })
}

fn has_part(number: Str, part: Str) -> Bool { not part.is_empty() and number.contains(part) }
