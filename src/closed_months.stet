// Which months are closed. The first closing also closes every month before it, as an empty one.
part of state

pub fn State.last_closed(self) -> YearMonth? { @closings.all().keys().max() }

pub fn State.is_closed(self, month: YearMonth) -> Bool {
  @last_closed() is some(last) and month <= last
}

pub fn State.closing_date(self, month: YearMonth) -> Date? {
  closed_with = try @closings.all().keys().first_where(it => it >= month)
  @closings.read(closed_with, closing => closing.date)
}

// The month whose turn it is. There's none until a list has been accepted.
pub fn State.next_to_close(self) -> YearMonth? {
  if @last_closed() is some(last) { return last.plus_months(1) }
  @walked_nights().min()?.year_month()
}

// The earliest night that's on any closed bill.
pub fn State.first_posted_night(self) -> Date? {
  @closings.all().keys().filter_map(month => try @closings.read(month, it => it.bill.first_night())).min()
}

pub fn State.add_closing(edit self, month: YearMonth, take closing: Closing) {
  @closings.insert(month, closing)
}
