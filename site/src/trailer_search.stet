// Lets a table's search find a trailer however its number is typed.
//
// A table finds the rows that have every word of the search, each as it's typed, and it can't be
// given another rule. So it doesn't search a row's numbers, but a hidden `spelling` of them, which
// is written to suit each search. `Reading` says which searches find what.
import fields
import text_search
import extra/data_table { Column, Query }
import ../../share/trailer_number { normalized }

pub data Searchable<T> { row: T, spelling: Text }

pub Searchable<T: fields.Fields> is fields.Fields

// The column that shows a row's numbers.
pub fn column(field: Str, label: Str) -> Column {
  data_table.column(field, label, searchable: false, also_shows: ["spelling"])
}

// Give the table `rows`, `query` and the same columns, and have its `on.query` call `show`.
// `details_of` gives the names and dates in a row's searchable columns, in the order of its fields.
pub helper over<T: fields.Fields + Owned + Copy>(
  records: List<T>,
  numbers_of: fn(T) -> List<Text>,
  details_of: fn(T) -> List<Text>,
  columns: [Column],
) {
  pub var query = Query {}

  live all_numbers = records.flat_map(numbers_of).join(" ")
  live reading = reading_of(@query.search, @all_numbers)
  live details = all_details(records, details_of, columns)

  pub live rows = match @reading {
    :plain => records.map(row => Searchable { row, spelling: numbers_of(row).join(" ") })
    :one_number(typed) => rows_with_number(records, numbers_of, @details, typed)
    :mixed(typed) => rows_spelled_by_word(records, numbers_of, typed)
  }

  pub fn show(next: Query) { @query = next }
}

// The examples are for a table that has Norte's TX4821.
type Reading =
  // "tx48", "Norte" or "Trans-Mex". The table needs no help. This case holds no text, so that
  // typing such a search doesn't rebuild the rows.
  | plain
  // "tx-48" or "TX 4821". Without its spaces, hyphens and dots, it's part of a number. It finds the
  // rows with such a number, and those that have all of its words in their names and dates.
  | one_number(typed: Text)
  // "Norte tx-48". It isn't one number, but a word of it is part of one. It finds the rows that
  // have each word, in a number however that's spelled, or else in another column.
  | mixed(typed: Text)

fn reading_of(search: Str, all_numbers: Str) -> Reading {
  if normalized(search) == search.upper_ascii() { return :plain }
  if has_part(all_numbers, normalized(search)) { return :one_number(search) }
  has_a_number = search.words().list().any(word => has_part(all_numbers, normalized(word)))
  if has_a_number { :mixed(search) } else { :plain }
}

// A row with the number is spelled just as the search is. Rows that have neither the number nor the
// words are left out, since the table would read them all again at each key.
fn rows_with_number<T: Owned + Copy>(
  records: [T],
  numbers_of: fn(T) -> List<Text>,
  details: [Text],
  typed: Str,
) -> List<Searchable<T>> {
  (part, words) = (normalized(typed), Query { search: typed }.search_words())
  var rows = List<Searchable<T>>()
  for i, row in records {
    if has_part(numbers_of(row).join(" "), part) {
      rows.push(Searchable { row, spelling: typed })
    } else if words.all(word => details[i].contains(word)) {
      rows.push(Searchable { row, spelling: "" })
    }
  }

  rows
}

// Reading these from the columns would spare the callers `details_of`, but with 21,000 rows it
// holds up a key for 0.1 s. So only the first row is read that way, to check that the two agree.
fn all_details<T: fields.Fields>(
  records: [T],
  details_of: fn(T) -> List<Text>,
  columns: [Column],
) -> List<Text> {
  if records.first() is some(row) and details_of(row) != details_in(row, columns) {
    panic("a table's searchable columns aren't those in its details_of")
  }

  records.map(row => text_search.fold(details_of(row).join(" ")))
}

// A date is written as in 2027-02-27.
fn details_in<T: fields.Fields>(row: T, columns: [Column]) -> List<Text> {
  fields.values(row)
    .filter(it => it.value is :text(_) | :date(_))
    .filter(it => columns.any(column => column.searchable and column.field == "row.{it.name}"))
    .map(it => it.text)
}

// A row is spelled with its numbers, and with each word that's part of one, as that was typed.
fn rows_spelled_by_word<T: Owned + Copy>(
  records: [T],
  numbers_of: fn(T) -> List<Text>,
  typed: Str,
) -> List<Searchable<T>> {
  words =
    typed.words().list().map(word => Word { typed: word.upper_ascii(), bare: normalized(word) })
  records.map(row => {
    var spelling = List<Text>()
    for number in numbers_of(row) {
      parts = words.filter(word => has_part(number, word.bare))

      // A number that has all the words, but not in a row, isn't the one that was meant. So "TX 48"
      // doesn't find TX1148.
      if words.size > 1 and parts.size == words.size { continue }
      spelling.push(number)
      spelling.append(parts.filter(word => word.typed != word.bare).map(word => word.typed))
    }

    Searchable { row, spelling: spelling.join(" ") }
  })
}

// `bare` is the word as it would be in a trailer's number.
data Word { typed: Text, bare: Text }

fn has_part(numbers: Str, part: Str) -> Bool { not part.is_empty() and numbers.contains(part) }
