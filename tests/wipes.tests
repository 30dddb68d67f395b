// Wipes old records off a crew's card.

import tapcard { Shortage, WipeReceipt }

import ../chip { Chip, Geometry }
import ../simulated { Card }
import ./crew { crew_card, crew_folders, filled, route, update_to }

// Returns what every file shows, or none if the card isn't formatted.
fn all_files(card: Card) -> (List<List<List<u8>>>, Int)? {
  paths = ["route/name", "route/stops", "crew/checks", "crew/log"]
  with Chip = copy card {
    tapcard.inspect(tap => (paths.map(path => tap.records(path)), tap.count("crew/trips")))
  } catch :not_formatted {
    none
  }
}

// Makes one tap of a wipe, which has to keep to its allowance and leave every file as it was.
fn tap_wipe(edit card: Card, allowance: Size) -> WipeReceipt {
  before = copy card
  receipt = with Chip = edit card { tapcard.wipe(allowance) }
  expect receipt.writes == card.writes - before.writes <= allowance
  expect all_files(card) == all_files(before)
  receipt
}

// Taps until the wipe is done, and returns how many taps that took.
fn wipe_fully(edit card: Card, allowance: Size) -> Size {
  var taps = 1
  while not tap_wipe(edit card, allowance).is_done { taps += 1 }
  expect tap_wipe(edit card, 0) == WipeReceipt { writes: 0, is_done: true }
  taps
}

test "an erased card is wiped to zeros, and can be formatted again" {
  var card = crew_card()
  with Chip = edit card { tapcard.erase() }
  _ = wipe_fully(edit card, 6)
  expect card.memory == filled(4096, 0)
  with Chip = edit card {
    expect tapcard.inspect(tap => tap.folders) fails :not_formatted
    expect tapcard.format(crew_folders(), 0).spare_pages == 51
  }
}

test "a card that was never formatted is wiped in one write for each page" {
  var card = Card.new(Geometry { page_size: each(16, 256), page_count: 256 })
  expect tap_wipe(edit card, 0) fails :over_allowance(Shortage { needed: 1, available: 0 })
  expect card.writes == 0
  expect wipe_fully(edit card, 4) == 64 and card.writes == 256
  expect card.memory.all(byte => byte == 0)
}

// Returns how many writes the update took.
fn write_stop(edit card: Card, record: [u8]) -> Size {
  with Chip = edit card {
    tapcard.update(99, (edit tap) => tap.write("route/stops", 3, record)).writes
  }
}

test "a gate code that was replaced stays on the card until it's wiped" {
  var card = crew_card()
  _ = write_stop(edit card, "gate code 491736")
  _ = write_stop(edit card, filled(16, 0))
  expect card.memory.contains("gate code 491736")

  writes = card.writes
  expect tap_wipe(edit card, 0) fails :over_allowance(Shortage { needed: 1, available: 0 })
  expect card.writes == writes
  expect tap_wipe(edit card, 99).is_done and not card.memory.contains("491736")
  expect tap_wipe(edit card, 0) == WipeReceipt { writes: 0, is_done: true }
}

fn has_old_stops(card: Card) -> Bool {
  List.filled_by(60, stop => filled(16, 1 + stop)).any(stop => card.memory.contains(stop))
}

test "a route that was replaced is wiped in a few brief taps" {
  var card = crew_card()
  _ = with Chip = edit card { update_to(route(101)) }
  expect has_old_stops(card)
  expect wipe_fully(edit card, 6) == 9 and not has_old_stops(card)
}
