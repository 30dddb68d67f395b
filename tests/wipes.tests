// Wipes old records off a crew's card.

import tapcard { Shortage, WipeReceipt }

import ../chip { Chip, Geometry }
import ../simulated { Card }
import ./crew { crew_card, crew_folders, filled }

// Makes one tap of a wipe, which has to keep to its allowance and report its writes.
fn tap_wipe(edit card: Card, allowance: Size) -> WipeReceipt {
  writes = card.writes
  receipt = with Chip = edit card { tapcard.wipe(allowance) }
  expect receipt.writes == card.writes - writes <= allowance
  receipt
}

// Taps until the wipe is done, and returns how many taps that took.
fn wipe_fully(edit card: Card, allowance: Size) -> Size {
  var taps = 1
  while not tap_wipe(edit card, allowance).is_done { taps += 1 }
  expect tap_wipe(edit card, 0) == WipeReceipt { writes: 0, is_done: true }
  taps
}

test "an erased card is wiped to zeros, and can be formatted again" {
  var card = crew_card()
  with Chip = edit card { tapcard.erase() }
  _ = wipe_fully(edit card, 6)
  expect card.memory == filled(4096, 0)
  with Chip = edit card {
    expect tapcard.inspect(tap => tap.folders) fails :not_formatted
    expect tapcard.format(crew_folders(), 0).spare_pages == 51
  }
}

test "a card that was never formatted is wiped in one write for each page" {
  var card = Card.new(Geometry { page_size: each(16, 256), page_count: 256 })
  expect tap_wipe(edit card, 0) fails :over_allowance(Shortage { needed: 1, available: 0 })
  expect card.writes == 0
  expect wipe_fully(edit card, 4) == 64 and card.writes == 256
  expect card.memory.all(byte => byte == 0)
}
