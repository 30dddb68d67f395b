// Clears what's left of old records from the card's pages.

part of tapcard

pub type WipeReceipt = volumes.WipeReceipt

// Makes one tap of a wipe, in at most `allowance` page writes. Call it until it's done. Among
// other taps, it has to clear more than they leave.
pub fn wipe(allowance: Size) -> WipeReceipt fails Problem uses Chip {
  // The card shows what it did before, wherever it's pulled. Once the wipe is done, it holds
  // nothing else from the directory on, which is where all of the records are.
  claim every visit: Visit {
    spec directory_start = u16_at(visit.before.shown() else [], 0)
    if is_this_tap(visit) {
      shows_the_same(visit)
        and if succeeds and result.is_done { visit.after.is_wiped(directory_start) }
    }
  }

  // A card whose files can't be found may still hold records that its crew wants. Nothing is
  // written to one unless it's been erased.
  claim every card: Image {
    if chip_holds(card) and card.shown() is none and not card.is_erased() {
      fails and Chip.write never called
    }
  }

  // Its reads come first, so that `is_this_tap` and `chip_holds` are true of a real card.
  claim before Chip.read(_, _) { Chip.write never called }

  // It never goes over the allowance, it reports what it wrote, and a refusal writes nothing.
  claim Chip.write.calls.size <= allowance
  claim if succeeds {
    result.writes == Chip.write.calls.size and (result.is_done or result.writes > 0)
  }

  claim if fails problem { refusal_wrote_nothing(problem) }

  // Three writes are always enough to get further.
  claim if allowance >= 3 { never fails Problem.over_allowance(_) }

  tap = begin() catch :not_formatted { return volumes.wipe_blank(allowance) }
  file_pages = tap.pages_of(tap.load_status()?.files else [])

  // Counters and positions come before the directory, and their earlier values can stay.
  (take tap.volume).wipe(tap.directory_start, file_pages, allowance)
}
