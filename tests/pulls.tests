// Pulls a card at a chosen point of a tap.
//
// How many reads a tap makes depends on the card, and changes with the code. So a pull is never
// placed by a guess. The tap is first rehearsed on a copy of the card, and its calls are counted.

import random { Rng }

import ../simulated { Card, Tear }

// A tap's reads all come before its writes.
pub data Calls { reads: Size, writes: Size }

// Returns the calls that the tap would make on this card, even if it's refused.
pub fn rehearse<E>(card: Card, tap: fn(edit Card) fails E) -> Calls {
  var stand_in = copy card
  tap(edit stand_in) catch _ {}
  Calls { reads: stand_in.reads - card.reads, writes: stand_in.writes - card.writes }
}

// Makes the tap, pulls the card during its last write, and puts the card back.
pub fn tear_last_write<E>(edit card: Card, tear: Tear, tap: fn(edit Card) fails E) {
  calls = rehearse(card, tap)
  expect calls.writes > 0
  card.pull_after(calls.reads + calls.writes - 1, tear)
  expect tap(edit card) fails _
  card.present()
}

pub fn random_tear(edit rng: Rng) -> Tear {
  match rng.below(6) {
    0 => :old_bytes
    1 => :new_bytes
    2 => :first_bytes(rng.below(16 << rng.below(5)))
    3 => :erased
    4 => :mixed_bits(rng.next())
    else => :noise(rng.next())
  }
}

// Has the card leave during the tap that makes these calls. Only a write can leave a mark, so most
// pulls land in one, and many in the last, which is usually the commit record's.
pub fn pull_at_random(edit card: Card, edit rng: Rng, calls: Calls) {
  finished = if calls.writes == 0 or rng.chance(0.2) {
    rng.below(calls.reads)
  } else if rng.chance(0.6) {
    calls.reads + calls.writes - 1
  } else {
    calls.reads + rng.below(calls.writes)
  }

  card.pull_after(finished, random_tear(edit rng))
}
