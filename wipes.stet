// Clears what's left of old records from the card's pages.

part of tapcard

pub data WipeReceipt { writes: Size, is_done: Bool }

// Makes one tap of a wipe, in at most `allowance` page writes. Call it until it's done.
pub fn wipe(allowance: Size) -> WipeReceipt fails Problem uses Chip {
  sweep = begin().wipe(allowance) catch :not_formatted { volumes.wipe_blank(allowance) }
  WipeReceipt { writes: sweep.writes, is_done: sweep.is_done }
}

fn Tap.wipe(take self, allowance: Size) -> Sweep {
  load_pages = @pages_of(@load_status()?.files else [])

  // Counters and positions come before the directory, and their earlier values can stay.
  directory_start = @directory_start
  (take @volume).wipe(directory_start, load_pages, allowance)
}
