// How months, nights and amounts are written, so that a screen and a mail give them alike.
import locale
import time { Date, YearMonth }

pub fn month_name(month: YearMonth) -> Text { locale.date(month.first_day(), :month_and_year) }

// As in "Feb 1 – Feb 4", or "Feb 1 – Feb 4, 2027". A span that crosses New Year has both its years.
pub fn span_name(first: Date, last: Date, with_year: Bool = false) -> Text {
  if first.year != last.year { return "{locale.date(first)} – {locale.date(last)}" }
  end = if with_year { locale.date(last) } else { locale.date(last, :month_and_day) }
  if first == last { end } else { "{locale.date(first, :month_and_day)} – {end}" }
}

pub fn pesos<D: Decimal>(amount: D) -> Text { locale.money(amount, "MXN") }
