import messages

with Intl = messages.English {}

type Year = Int where 2027 <= it <= 2030
type Month = Int where 1 <= it <= 12
type Day = Int where 1 <= it <= 28

fn date(year: Year, month: Month, day: Day) -> Date {
  Date.of(year, month, day) else panic("every month has 28 days")
}

test "spans that begin in different years never have the same name" (
  years: (Year, Year),
  month: Month,
  day: Day,
  end: (Year, Month, Day),
) {
  (one, other, last) =
    (date(years.0, month, day), date(years.1, month, day), date(end.0, end.1, end.2))
  if one < other <= last { expect span_name(one, last) != span_name(other, last) }
}
