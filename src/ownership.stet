// Whose each stay is. Numbers repeat and trailers change hands, so a number has no carrier itself.
import time { Date }
import ./spans { Span }

// A manager recorded this carrier on each of a number's nights from `first` through `last`, or with
// none, cleared them. It's saved, and doesn't follow the stay as that grows, splits or goes.
pub data Assignment { first: Date, last: Date, carrier_id: Text? }

// Each of a number's assignments replaces what the earlier ones recorded on its nights.
pub fn record_on(assignments: [Assignment], night: Date) -> Text? {
  assignments.last_where(it => it.first <= night <= it.last)?.carrier_id
}

// A stay has a carrier when at least one of its nights has a record, and all its records agree.
pub fn carrier_of(span: Span, assignments: [Assignment]) -> Text? {
  claim every id: Text {
    (result == id)
      == ((any night: Date { span.has(night) and record_on(assignments, night) == id })
        and every night: Date {
          if span.has(night) and record_on(assignments, night) is some(other) { other == id }
        })
  }

  records = span.first.through(span.last).filter_map(night => record_on(assignments, night))
  id = try records.first()
  if records.all(other => other == id) { id } else { none }
}

// A whole stay and its carrier, which is none if it's unassigned.
pub data OwnedStay { span: Span, carrier_id: Text? }

// Each number's stays, in order.
pub data OwnedStays { by_number: Map<Text, List<OwnedStay>> = Map() }

pub fn OwnedStays.of(self, number: Str) -> [OwnedStay] {
  found = @by_number.get(number) else return []
  found
}

pub fn OwnedStays.has(self, stay: OwnedStay) -> Bool { @of(stay.span.number).has(stay) }

pub fn OwnedStays.on(self, number: Str, night: Date) -> read OwnedStay? {
  claim if result is some(stay) {
    @of(number).has(stay) and stay.span.has(night)
  } else {
    every stay in @of(number) { not stay.span.has(night) }
  }

  @of(number).last_where(stay => stay.span.has(night))
}

pub fn OwnedStays.carrier_on(self, number: Str, night: Date) -> Text? {
  @on(number, night)?.carrier_id
}

pub fn OwnedStays.all(self) -> List<OwnedStay> {
  claim every stay: OwnedStay {
    result.has(stay) == any number: Text { @of(number).has(stay) }
  }

  @by_number.keys().flat_map(number => @of(number))
}

// The stays that have a carrier, and a night from `first` through `last`.
pub fn OwnedStays.assigned_between(self, first: Date, last: Date) -> List<OwnedStay> {
  claim every stay: OwnedStay {
    result.has(stay)
      == (stay.carrier_id is not none
        and stay.span.meets(first, last)
        and any number: Text { @of(number).has(stay) })
  }

  var found = List<OwnedStay>()
  for _, stays in @by_number {
    invariant every stay: OwnedStay {
      found.has(stay)
        == (stay.carrier_id is not none
          and stay.span.meets(first, last)
          and any number: Text { not _rest.has(number) and @of(number).has(stay) })
    }

    found.append(stays.filter(stay => stay.carrier_id is not none and stay.span.meets(first, last)))
  }

  found
}

pub fn OwnedStays.latest(self, number: Str) -> read OwnedStay? {
  claim if result is some(stay) {
    @of(number).has(stay) and every other in @of(number) { other.span.last <= stay.span.last }
  } else {
    @of(number).is_empty()
  }

  @of(number).max_by(stay => stay.span.last)
}

pub fn OwnedStays.latest_of_each(self) -> List<OwnedStay> {
  claim every stay in result {
    any number: Text { @of(number).has(stay) }
  }

  claim every number: Text {
    if @latest(number) is some(stay) { result.has(stay) }
  }

  @by_number.keys().filter_map(number => @latest(number))
}

// For an unassigned stay, the carrier of its number's latest earlier stay that has one.
pub fn OwnedStays.suggestion_for(self, stay: OwnedStay) -> Text? {
  claim stay.carrier_id is none or result is none
  claim if stay.carrier_id is none {
    if result is none {
      every other in @of(stay.span.number) { not other.may_suggest_for(stay) }
    } else {
      any latest in @of(stay.span.number) {
        latest.may_suggest_for(stay)
          and latest.carrier_id == result
          and every other in @of(stay.span.number) {
            if other.may_suggest_for(stay) { other.span.last <= latest.span.last }
          }
      }
    }
  }

  if stay.carrier_id is not none { return none }
  earlier = @of(stay.span.number).filter(other => other.may_suggest_for(stay))
  earlier.max_by(other => other.span.last)?.carrier_id
}

pub fn OwnedStay.may_suggest_for(self, later: OwnedStay) -> Bool {
  @carrier_id is not none and @span.last < later.span.first
}
