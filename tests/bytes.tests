// Holds a card's life to the very bytes that it leaves, and to what its taps cost.

import crc

import ../chip { Chip }
import ../simulated { Card }
import ./crew { crew_card, route }
import ./taps { check_and_trip, tap_load, tap_wipe }

fn expect_cost(before: Card, after: Card, writes: Size, most_reads: Size) {
  expect after.writes - before.writes == writes and after.reads - before.reads <= most_reads
}

test "everyday taps, a load and a wipe leave the same bytes as ever, and cost no more" {
  var card = crew_card()
  expect crc.crc32(0, card.memory) == 1_861_019_656

  var before = copy card
  for value in 1..=40 {
    _ = with Chip = edit card { check_and_trip(value) }
  }

  expect_cost(before, card, writes: 100, most_reads: 643)
  expect crc.crc32(0, card.memory) == 374_855_317

  before = copy card
  for tap in 1..=7 {
    expect (tap_load(edit card, route(101)) == :done) == (tap == 7)
  }

  expect_cost(before, card, writes: 42, most_reads: 412)
  expect crc.crc32(0, card.memory) == 2_799_517_072

  before = copy card
  for tap in 1..=9 { expect tap_wipe(edit card, 6).is_done == (tap == 9) }
  expect_cost(before, card, writes: 52, most_reads: 375)
  expect crc.crc32(0, card.memory) == 4_059_011_689
}
