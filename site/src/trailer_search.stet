// Lets a table's search find a trailer however its number is typed. The table only looks for each
// word as it stands, so a row is given the words that spell its number, for the table to find.
import fields
import text_search
import extra/data_table { Column, Query }
import ../../share/trailer_number { normalized }

pub data Searchable<T> { row: T, spelling: Text }

pub Searchable<T: fields.Fields> is fields.Fields

// The column that shows a row's numbers.
pub fn column(field: Str, label: Str) -> Column {
  data_table.column(field, label, searchable: false, also_shows: ["spelling"])
}

// Pass the table `rows` and `query`, and have its `on.query` call `show`. `rest_of` gives a row's
// names and dates, since one of those may look like another row's number.
pub helper over<T: Owned + Copy>(
  records: List<T>,
  numbers_of: fn(T) -> List<Text>,
  rest_of: fn(T) -> Text,
) {
  pub var query = Query {}

  live listed = records.flat_map(numbers_of).join(" ")

  // A search that the table can do by itself is left out, so typing it doesn't rebuild the rows.
  live typed = if spells_any(@listed, @query.search) { copy @query.search } else { Text() }

  pub live rows = if has_part(@listed, normalized(@typed)) {
    for_a_number(records, numbers_of, rest_of, @typed)
  } else {
    for_words(records, numbers_of, @typed)
  }

  pub fn show(next: Query) { @query = next }
}

// Whether a search has spaces, hyphens or dots, and a word that's part of one of these numbers.
fn spells_any(numbers: Str, search: Str) -> Bool {
  normalized(search) != search.upper_ascii()
    and search.words().list().any(word => has_part(numbers, normalized(word)))
}

// Rows that can't match are left out, since the table would read them all again at each key.
fn for_a_number<T: Owned + Copy>(
  records: [T],
  numbers_of: fn(T) -> List<Text>,
  rest_of: fn(T) -> Text,
  typed: Str,
) -> List<Searchable<T>> {
  (part, words) = (normalized(typed), Query { search: typed }.search_words())
  records.filter_map(row => {
    if has_part(numbers_of(row).join(" "), part) { return Searchable { row, spelling: typed } }
    rest = text_search.fold(rest_of(row))
    if words.all(word => rest.contains(word)) { Searchable { row, spelling: "" } } else { none }
  })
}

// No row has the search as one number, but some of its words may be one, as in "Norte tx-48".
fn for_words<T: Owned + Copy>(
  records: [T],
  numbers_of: fn(T) -> List<Text>,
  typed: Str,
) -> List<Searchable<T>> {
  words = typed.words().list().map(word => (word.upper_ascii(), normalized(word)))
  records.map(row => {
    var spelling = List<Text>()
    for number in numbers_of(row) {
      parts = words.filter(word => has_part(number, word.1))

      // "TX 48" mustn't find TX1148.
      if words.size > 1 and parts.size == words.size { continue }
      spelling.push(number)
      spelling.append(parts.filter(word => word.0 != word.1).map(word => word.0))
    }

    Searchable { row, spelling: spelling.join(" ") }
  })
}

fn has_part(numbers: Str, part: Str) -> Bool { not part.is_empty() and numbers.contains(part) }
