// The billing rule: which nights a trailer spent in the yard, and how we know.
import time { Date }

// A night that has an accepted list, and the trailers that were seen on it.
pub data Walk { night: Date, trailers: Set<Text> }

// The trailers that this walk saw and the other didn't, in order.
pub fn Walk.without(self, other: Walk) -> List<Text> {
  claim every trailer: Text {
    result.has(trailer) == (@trailers.has(trailer) and not other.trailers.has(trailer))
  }

  var only_here = List<Text>()
  for trailer in @trailers {
    if not other.trailers.has(trailer) { only_here.push(trailer) }
  }

  only_here.sorted()
}

pub type Ledger { pub readonly walks: List<Walk> = [] }
  claim every j in 0..@walks.size {
    every i in 0..j { @walks[i].night < @walks[j].night }
  }

pub fn Ledger.new() -> Ledger { Ledger {} }

// Lists have to be added in the order of their nights. Those for one night make up one walk.
pub fn Ledger.add_list(edit self, night: Date, trailers: [Text]) {
  claim every other: Date {
    @has_walk(other) == ((old self).has_walk(other) or other == night)
  }

  claim every trailer: Text, other: Date {
    @is_on_list(trailer, other)
      == ((old self).is_on_list(trailer, other) or (other == night and trailers.has(trailer)))
  }

  if @walks.last() is some(latest) and night < latest.night { panic("the lists are out of order") }
  if @walks.last()?.night != night { @walks.push(Walk { night, trailers: Set() }) }
  last = @walks.size - 1
  add_all(edit @walks[last].trailers, trailers)
}

fn add_all(edit seen: Set<Text>, trailers: [Text]) {
  claim every trailer: Text {
    seen.has(trailer) == ((old seen).has(trailer) or trailers.has(trailer))
  }

  for trailer in trailers { seen.add(trailer) }
}

// The same walks, with just some of the sightings.
pub fn Ledger.only(self, is_kept: fn(Str, Date) -> Bool) -> Ledger {
  // Every walk stays, even if it's left empty. Otherwise its night would be bridged, and billed.
  claim result.walks.size == @walks.size
  claim every i in 0..@walks.size {
    result.walks[i].night == @walks[i].night and every trailer: Text {
      result.walks[i].trailers.has(trailer)
        == (@walks[i].trailers.has(trailer) and is_kept(trailer, @walks[i].night))
    }
  }

  Ledger {
    walks: @walks.map(walk => Walk {
      night: walk.night,
      trailers: subset(walk.trailers, trailer => is_kept(trailer, walk.night)),
    }),
  }
}

fn subset(trailers: Set<Text>, is_kept: fn(Str) -> Bool) -> Set<Text> {
  claim every trailer: Text {
    result.has(trailer) == (trailers.has(trailer) and is_kept(trailer))
  }

  var kept = Set<Text>()
  for trailer in trailers {
    if is_kept(trailer) { kept.add(trailer) }
  }

  kept
}

// How many walks came before this night, which is also the position of the next one.
pub fn Ledger.count_before(self, night: Date) -> Int {
  claim 0 <= result <= @walks.size
  claim every i in 0..@walks.size { (@walks[i].night < night) == (i < result) }

  @walks.partition_point(walk => walk.night < night)
}

pub fn Ledger.walk_on(self, night: Date) -> read Walk? {
  walk = try @walks.get(@count_before(night))
  if walk.night == night { walk } else { none }
}

pub fn Ledger.walk_before(self, night: Date) -> read Walk? { @walks.get(@count_before(night) - 1) }

pub fn Ledger.walk_after(self, night: Date) -> read Walk? {
  @walks.get(@walks.partition_point(walk => walk.night <= night))
}

pub type Evidence = witnessed | inferred

pub spec fn Ledger.has_walk(self, night: Date) -> Bool {
  any i in 0..@walks.size { @walks[i].night == night }
}

pub spec fn Ledger.is_on_list(self, trailer: Str, night: Date) -> Bool {
  any i in 0..@walks.size { @walks[i].night == night and @walks[i].trailers.has(trailer) }
}

// The night falls between two walks that have none between them, and both saw the trailer.
spec fn Ledger.is_on_both_sides(self, trailer: Str, night: Date) -> Bool {
  any i in 1..@walks.size {
    @walks[i - 1].night < night
      and night < @walks[i].night
      and @walks[i - 1].trailers.has(trailer)
      and @walks[i].trailers.has(trailer)
  }
}

// The same, with no mention of where the walks are kept.
pub spec fn Ledger.is_bridged(self, trailer: Str, night: Date) -> Bool {
  any earlier: Date, later: Date {
    earlier < night < later
      and @is_on_list(trailer, earlier)
      and @is_on_list(trailer, later)
      and every between: Date {
        if earlier < between < later { not @has_walk(between) }
      }
  }
}

// Why a trailer is billed for a night, or none if it isn't.
pub fn Ledger.evidence(self, trailer: Str, night: Date) -> Evidence? {
  claim (result == :witnessed) == @is_on_list(trailer, night)
  claim (result == :inferred) == @is_on_both_sides(trailer, night)
  claim (result == :inferred) == @is_bridged(trailer, night)

  // Nobody pays for a night when a guard looked and didn't find their trailer, or for one before
  // it was first seen or after it was last seen.
  claim every walk in @walks {
    if walk.night == night and not walk.trailers.has(trailer) { result is none }
  }

  claim result is none or any walk in @walks { walk.night <= night and walk.trailers.has(trailer) }
  claim result is none or any walk in @walks { walk.night >= night and walk.trailers.has(trailer) }

  position = @count_before(night)
  next = try @walks.get(position)
  if not next.trailers.has(trailer) { return none }
  if next.night == night { return :witnessed }
  previous = try @walks.get(position - 1)
  if previous.trailers.has(trailer) { :inferred } else { none }
}
