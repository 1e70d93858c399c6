// Where every stay in the yard begins and ends. stays.stet has one trailer's nights in full.
import time { Date }
import ./ledger { Ledger }

// One number's nights from `first` through `last`. Each that this file finds is a whole stay.
pub data Span { number: Text, first: Date, last: Date }

pub fn Span.has(self, night: Date) -> Bool { @first <= night <= @last }

pub fn Span.meets(self, first: Date, last: Date) -> Bool { @first <= last and first <= @last }

// The trailer is billed for both nights, and for every night between them.
pub spec fn are_one_stay(ledger: Ledger, trailer: Str, one: Date, other: Date) -> Bool {
  every night: Date {
    if one <= night <= other or other <= night <= one {
      ledger.evidence(trailer, night) is not none
    }
  }
}

// It has all the nights of one stay, and no others.
pub spec fn Span.is_stay_in(self, ledger: Ledger) -> Bool {
  opaque

  @first <= @last
    and every night: Date { @has(night) == are_one_stay(ledger, @number, @first, night) }
}

pub spec fn cover(spans: [Span], trailer: Str, night: Date) -> Bool {
  any span in spans { span.number == trailer and span.has(night) }
}

// The stays, in the order that they began.
pub fn all_in(ledger: Ledger) -> List<Span> {
  claim every span in result { span.is_stay_in(ledger) }
  claim every trailer: Text, night: Date {
    if ledger.evidence(trailer, night) is not none { cover(result, trailer, night) }
  }

  var spans = List<Span>()
  for start, walk in ledger.walks {
    invariant every i in 0..start {
      every trailer in ledger.walks[i].trailers { cover(spans, trailer, ledger.walks[i].night) }
    }

    prove every trailer in walk.trailers {
      if start > 0 and ledger.walks[start - 1].trailers.has(trailer) {
        cover(spans, trailer, walk.night)
      }
    } by {
      if start > 0 { stays_go_on(ledger, spans, trailer, start) }
    }

    spans.append(arrivals(ledger, start))
  }

  prove every trailer: Text, night: Date {
    if ledger.evidence(trailer, night) is not none { cover(spans, trailer, night) }
  } by {
    stays_go_on(ledger, spans, trailer, ledger.count_before(night))
  }

  spans
}

// The stays that begin with this walk.
fn arrivals(ledger: Ledger, start: Int) -> List<Span> {
  proved require 0 <= start < ledger.walks.size
  claim every span in result { span.is_stay_in(ledger) }
  claim every trailer in ledger.walks[start].trailers {
    (start > 0 and ledger.walks[start - 1].trailers.has(trailer))
      or cover(result, trailer, ledger.walks[start].night)
  }

  var spans = List<Span>()
  for trailer in ledger.walks[start].trailers {
    if start > 0 and ledger.walks[start - 1].trailers.has(trailer) { continue }
    spans.push(stay_from(ledger, trailer, start))
  }

  spans
}

// A stay lasts until a walk misses its trailer.
fn stay_from(ledger: Ledger, trailer: Str, start: Int) -> Span {
  proved require 0 <= start < ledger.walks.size and ledger.walks[start].trailers.has(trailer)
  proved require start == 0 or not ledger.walks[start - 1].trailers.has(trailer)
  claim result.is_stay_in(ledger)
  claim result.number == trailer and result.first == ledger.walks[start].night

  walks = ledger.walks
  var end = start
  while end + 1 < walks.size and walks[end + 1].trailers.has(trailer) { end += 1 }
  Span { number: trailer, first: walks[start].night, last: walks[end].night }
}

// A stay that has one walk also has the nights through the next, if that saw its trailer too.
proof fn stays_go_on(ledger: Ledger, spans: [Span], trailer: Str, next: Int) {
  require every span in spans { span.is_stay_in(ledger) }
  claim if 1 <= next < ledger.walks.size
      and ledger.walks[next].trailers.has(trailer)
      and cover(spans, trailer, ledger.walks[next - 1].night) {
    every night: Date {
      if ledger.walks[next - 1].night <= night <= ledger.walks[next].night {
        cover(spans, trailer, night)
      }
    }
  }

  if not (1 <= next < ledger.walks.size and ledger.walks[next].trailers.has(trailer)) { return }
  (from, to) = (ledger.walks[next - 1].night, ledger.walks[next].night)
  span = spans.first_where(it => it.number == trailer and it.has(from)) else return
  prove are_one_stay(ledger, trailer, span.first, from)
  prove ledger.walks[next - 1].trailers.has(trailer)
  prove are_one_stay(ledger, trailer, span.first, to)
  prove span.has(to)
}
