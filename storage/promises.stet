// The words that claims use for what a tap promises. image.stet says what a card shows, and what
// a write may leave. Only claims use this.

import ../chip { Chip }
import ../problem { Problem }
import ./image { Visit, chip_holds }

// This could be the call's own card: its reads so far were of the card that came, and its writes
// could have made the card that left. A read after a write could make this false of a real card, so
// each public call that relies on it also claims that its reads come first.
pub spec fn is_this_tap(visit: Visit) -> Bool { chip_holds(visit.before) and visit.fits_writes() }

pub spec fn shows_the_same(visit: Visit) -> Bool { visit.after.shown() == visit.before.shown() }

// The card has all of a change once that's done, and until then shows what it did before. Only
// after :unconfirmed may it be either.
pub spec fn is_all_or_none(
  visit: Visit,
  has_all: Bool,
  is_done: Bool,
  is_unconfirmed: Bool,
) -> Bool {
  if is_done { has_all } else { shows_the_same(visit) or (is_unconfirmed and has_all) }
}

// Only a pull can stop a call once it has begun to write.
pub spec fn refusal_wrote_nothing(problem: Problem) -> Bool {
  problem is :pulled | :unconfirmed or Chip.write never called
}

// The call never goes over its allowance. Unless it's pulled, it makes just these `writes`: those
// that it reports, or 0 if it's refused. The public calls spell that out, and each layer beneath
// them has to claim it too, since the proof of one layer only goes by the claims of the next.
pub spec fn keeps_to(allowance: Int, writes: Int, is_pulled: Bool) -> Bool {
  Chip.write.calls.size <= allowance and (is_pulled or Chip.write.calls.size == writes)
}

// The call makes just that many writes, or stops no later because one of them failed.
pub spec fn makes_writes(count: Int, has_succeeded: Bool) -> Bool {
  Chip.write.calls.size <= count
    and if has_succeeded { Chip.write.calls.size == count } else { Chip.write failed _ }
}
