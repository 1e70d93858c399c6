// Finds the sightings that may be typos. It only points them out, and the manager decides.
import time { Date }
import ./ledger { Ledger, Walk }
import ./night_list { FiledList }

// `missing` was seen on the walks before and after `night`, but no guard wrote it on that one, when
// `written` appeared.
pub data Suspect { night: Date, missing: Text, written: Text }

pub spec fn Suspect.is_in(self, ledger: Ledger, lists: [FiledList]) -> Bool {
  any i in 1..ledger.walks.size - 1 {
    @is_between(ledger.walks[i - 1], ledger.walks[i].night, ledger.walks[i + 1], lists)
  }
}

spec fn Suspect.is_between(
  self,
  previous: Walk,
  night: Date,
  next: Walk,
  lists: [FiledList],
) -> Bool {
  night == @night
    and previous.trailers.has(@missing)
    and not night_list.is_written(lists, @missing, night)
    and next.trailers.has(@missing)
    and night_list.is_written(lists, @written, night)
    and not previous.trailers.has(@written)
    and are_alike(@missing, @written)
}

spec fn Suspect.is_swap(self, previous: Walk, walk: Walk) -> Bool {
  walk.night == @night
    and previous.trailers.has(@missing)
    and not walk.trailers.has(@missing)
    and walk.trailers.has(@written)
    and not previous.trailers.has(@written)
    and are_alike(@missing, @written)
}

// `lists` are the ones that the ledger was made of.
pub fn find(ledger: Ledger, lists: [FiledList]) -> List<Suspect> {
  claim every suspect: Suspect { result.has(suspect) == suspect.is_in(ledger, lists) }

  walks = ledger.walks
  var found = List<Suspect>()
  for i in 1..walks.size - 1 {
    invariant every suspect: Suspect {
      found.has(suspect) == any j in 1..i {
        suspect.is_between(walks[j - 1], walks[j].night, walks[j + 1], lists)
      }
    }

    swaps = swaps_between(walks[i - 1], night_list.walk_as_written(lists, walks[i].night))
    found.append(swaps.filter(swap => walks[i + 1].trailers.has(swap.missing)))
  }

  found
}

// The trailers that went from one walk to the next, just as a nearly identical number came.
pub fn swaps_between(previous: Walk, walk: Walk) -> List<Suspect> {
  claim every swap: Suspect { result.has(swap) == swap.is_swap(previous, walk) }

  arrivals = walk.without(previous)
  previous.without(walk).flat_map(missing => {
    alike = arrivals.filter(written => are_alike(missing, written))
    alike.map(written => Suspect { night: walk.night, missing, written })
  })
}

pub fn are_alike(a: [u8], b: [u8]) -> Bool { is_one_slip_apart(a, b) or look_the_same(a, b) }

// A slip is a character that's wrong, added or left out, or two neighbors that are swapped.
fn is_one_slip_apart(a: [u8], b: [u8]) -> Bool {
  claim result == any at in 0..=min(a.size, b.size) {
    a[..at] == b[..at] and begin_with_a_slip(a[at..], b[at..])
  }

  var same = 0
  while same < min(a.size, b.size) and a[same] == b[same] {
    invariant a[..same] == b[..same]

    same += 1
  }

  (x, y) = (a[same..], b[same..])
  if x.size > y.size { return x[1..] == y }
  if x.size < y.size { return x == y[1..] }
  if x.is_empty() { return false }
  x[1..] == y[1..] or (x[0] == y[1] and x[1] == y[0] and x[2..] == y[2..])
}

spec fn begin_with_a_slip(x: [u8], y: [u8]) -> Bool {
  is_wrong = x.size > 0 and y.size > 0 and x[0] != y[0] and x[1..] == y[1..]
  is_added = y.size > 0 and x == y[1..]
  is_left_out = x.size > 0 and x[1..] == y
  are_swapped = x.size > 1
    and y.size > 1
    and x[0] != x[1]
    and x[0] == y[1]
    and x[1] == y[0]
    and x[2..] == y[2..]
  is_wrong or is_added or is_left_out or are_swapped
}

fn look_the_same(a: [u8], b: [u8]) -> Bool {
  if a.size != b.size { return false }
  for i, character in a {
    if shape(character) != shape(b[i]) { return false }
  }

  true
}

// The digit that a letter can be taken for by flashlight.
fn shape(character: u8) -> u8 {
  match character {
    'O' => '0'
    'I' => '1'
    'Z' => '2'
    'S' => '5'
    'B' => '8'
    else => character
  }
}
