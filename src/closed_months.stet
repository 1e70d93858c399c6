// Which months are closed. The first closing also closes every month before it, as an empty one.
part of state

pub fn State.last_closed(self) -> YearMonth? {
  claim every month: YearMonth {
    @has_closed(month) == (result is some(last) and month <= last)
  }

  claim if result is some(last) { @closings.row(last) is not none }

  @closings.all().keys().max()
}

pub fn State.is_closed(self, month: YearMonth) -> Bool {
  claim result == @has_closed(month)

  @last_closed() is some(last) and month <= last
}

pub fn State.closing_date(self, month: YearMonth) -> Date? {
  claim (result is not none) == @has_closed(month)
  claim if @closings.row(month) is some(closing) { result == closing.date }

  closed_with = try @closings.all().keys().first_where(it => it >= month)
  @closings.read(closed_with, closing => closing.date)
}

// The month whose turn it is. There's none until a list has been accepted.
pub fn State.next_to_close(self) -> YearMonth? {
  claim every month: YearMonth { (result == month) == @is_turn_of(month) }

  if @last_closed() is some(last) { return last.plus_months(1) }
  @walked_nights().min()?.year_month()
}

// Some of the closed months' lines and adjustments. Only these are copied.
fn State.posted_where(self, is_kept: fn(Line) -> Bool) -> List<Line> {
  claim identical(result, @posted().filter(is_kept))

  var found = List<Line>()
  for done, month in @closings.all().keys() {
    invariant identical(
      found,
      @closings.entries()[..done]
        .flat_map(entry => entry.1.bill.lines + entry.1.bill.adjustments)
        .filter(is_kept),
    )

    found.append(
      @closings.read(month, it => it.bill.filter(is_kept)) else panic("that's one of its keys")
    )
  }

  found
}

// The earliest night that's on any closed bill.
pub fn State.first_posted_night(self) -> Date? {
  claim every line in @posted() { result is some(night) and night <= line.first }

  @closings.all()
    .keys()
    .filter_map(month => try @closings.read(month, it => it.bill.first_night()))
    .min()
}

pub fn State.add_closing(edit self, month: YearMonth, take closing: Closing) {
  proved require not @has_closed(month)
  claim identical(@closings.row(month), some(old closing))
    and @closings.differs_only_at(old @closings, month)
  claim identical(
    @posted(),
    (old self).posted() + (old closing).bill.lines + (old closing).bill.adjustments,
  )

  @closings.insert(month, closing)
}

// This month has been closed in its turn, and no other has changed.
pub spec fn is_closing(before: State, after: State, month: YearMonth) -> Bool {
  before.is_turn_of(month)
    and not before.has_closed(month)
    and after.closings.row(month) is not none
    and after.closings.differs_only_at(before.closings, month)
    and identical(after, State { ..before, closings: after.closings })
}
