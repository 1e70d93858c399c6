// Finds the sightings that may be typos. It only points them out, and the manager decides.
import time { Date }
import ./ledger { Ledger, Walk }

// `missing` was seen on the walks before and after `night`, but not on that one, when `written`
// appeared.
pub data Suspect { night: Date, missing: Text, written: Text }

pub fn find(ledger: Ledger) -> List<Suspect> {
  walks = ledger.walks
  var found = List<Suspect>()
  for i in 1..walks.size - 1 {
    swaps = swaps_between(walks[i - 1], walks[i])
    found.append(swaps.filter(swap => walks[i + 1].trailers.has(swap.missing)))
  }

  found
}

// The trailers that went from one walk to the next, just as a nearly identical number came.
pub fn swaps_between(previous: Walk, walk: Walk) -> List<Suspect> {
  arrivals = walk.without(previous)
  var swaps = List<Suspect>()
  for missing in previous.without(walk) {
    for written in arrivals {
      if are_alike(missing, written) { swaps.push(Suspect { night: walk.night, missing, written }) }
    }
  }

  swaps
}

fn are_alike(a: [u8], b: [u8]) -> Bool { is_one_slip_apart(a, b) or look_the_same(a, b) }

// A slip is a character that's wrong, added or left out, or two neighbors that are swapped.
fn is_one_slip_apart(a: [u8], b: [u8]) -> Bool {
  var same = 0
  while same < min(a.size, b.size) and a[same] == b[same] { same += 1 }

  (x, y) = (a[same..], b[same..])
  if x.size > y.size { return x[1..] == y }
  if x.size < y.size { return x == y[1..] }
  if x.is_empty() { return false }
  x[1..] == y[1..] or (x[0] == y[1] and x[1] == y[0] and x[2..] == y[2..])
}

fn look_the_same(a: [u8], b: [u8]) -> Bool {
  if a.size != b.size { return false }
  for i, character in a {
    if shape(character) != shape(b[i]) { return false }
  }

  true
}

// The digit that a letter can be taken for by flashlight.
fn shape(character: u8) -> u8 {
  match character {
    'O' => '0'
    'I' => '1'
    'Z' => '2'
    'S' => '5'
    'B' => '8'
    else => character
  }
}
