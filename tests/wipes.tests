// Wipes old records off a crew's card.

import tapcard { Folder, NewFile, Shortage, WipeReceipt, fixed }

import ../chip { Chip, Geometry }
import ../simulated { Card, Tear }
import ../storage/root
import ./cards { page_of, with_memory }
import ./crew { crew_card, crew_folders, filled, formatted, route, update_to }
import ./earlier { earlier_card }
import ./pulls { tear_last_write }
import ./taps { check_and_trip, count_trip, tap_load, tap_wipe, wipe_fully, write_stop }

test "an erased card is wiped to zeros, and can be formatted again" {
  var card = crew_card()
  with Chip = edit card { tapcard.erase() }
  _ = wipe_fully(edit card, 6)
  expect card.memory == filled(4096, 0)
  with Chip = edit card {
    expect tapcard.inspect(tap => tap.folders) fails :not_formatted
    expect tapcard.format(crew_folders(), 0).spare_pages == 51
  }
}

test "a new card is erased and wiped in one write for each page" {
  var card = Card.new(Geometry { page_size: each(16, 256), page_count: 256 })
  with Chip = edit card { tapcard.erase() }
  expect tap_wipe(edit card, 0) fails :over_allowance(Shortage { needed: 1, available: 0 })
  expect card.writes == 2
  expect wipe_fully(edit card, 4) == 64 and card.writes == 256
  expect card.memory.all(byte => byte == 0)
}

fn with_flipped_bits(card: Card, bytes: [Size]) -> Card {
  var memory = copy card.memory
  for at in bytes { memory[at] ^= 1 }
  with_memory(card, memory)
}

fn expect_damaged(card: Card, allowance: Size) {
  with Chip = copy card {
    expect tapcard.wipe(allowance) fails :damaged
    expect Chip.writes == card.writes
  }
}

fn expect_erased_and_wiped(take card: Card) {
  with Chip = edit card { tapcard.erase() }
  _ = wipe_fully(edit card, 6)
  expect card.memory == filled(4096, 0)
}

test "a card with a wrong bit in each commit record isn't wiped until it's erased" {
  card = with_flipped_bits(crew_card(), [31, 63])
  expect_damaged(card, 6)
  expect shows(with_flipped_bits(card, [31, 63]), route(1))
  expect_erased_and_wiped(card)
}

test "a wiped card with a wrong bit in its only commit record isn't wiped to zeros" {
  var card = crew_card()
  _ = wipe_fully(edit card, 99)
  expect_damaged(with_flipped_bits(card, [63]), 99)
}

test "a card that's given with another geometry isn't wiped" {
  card = Card.from_memory(Geometry { page_size: 64, page_count: 64 }, crew_card().memory)
  expect_damaged(card else panic("the size is the same"), 99)
}

test "a card that was never formatted isn't wiped until it's erased" {
  card = Card.new(Geometry { page_size: 32, page_count: 128 })
  expect_damaged(card, 99)
  expect_erased_and_wiped(card)
}

// An erase reads both commit records, and clears the current one last.
test "a card whose erase was pulled has to be erased again" {
  var card = crew_card()
  card.pull_after(3, each(Tear.first_bytes(9), :erased, :noise(1)))
  with Chip = edit card { expect tapcard.erase() fails :unconfirmed }
  card.present()
  expect_damaged(card, 99)
  expect_erased_and_wiped(card)
}

test "a gate code that was replaced stays on the card until it's wiped" {
  var card = crew_card()
  _ = write_stop(edit card, "gate code 491736")
  _ = write_stop(edit card, filled(16, 0))
  expect card.memory.contains("gate code 491736")

  writes = card.writes
  expect tap_wipe(edit card, 0) fails :over_allowance(Shortage { needed: 1, available: 0 })
  expect card.writes == writes
  expect tap_wipe(edit card, 99).is_done and not card.memory.contains("491736")
  expect tap_wipe(edit card, 0) == WipeReceipt { writes: 0, is_done: true }
}

fn has_old_stops(card: Card) -> Bool {
  List.filled_by(60, stop => filled(16, 1 + stop)).any(stop => card.memory.contains(stop))
}

test "a route that was replaced is wiped in a few brief taps" {
  var card = crew_card()
  _ = with Chip = edit card { update_to(route(101)) }
  expect has_old_stops(card)
  expect wipe_fully(edit card, 6) == 9 and not has_old_stops(card)
}

// On each turn, one tap logs a check and counts a trip, and one wipes. Returns the turns on which
// the wipe answered done.
fn turns_done(edit card: Card, turns: Size, allowance: Size) -> List<Size> {
  var done = List<Size>()
  for turn in 1..=turns {
    _ = with Chip = edit card { check_and_trip(200 + turn) }
    if tap_wipe(edit card, allowance).is_done { done.push(turn) }
  }

  done
}

test "a wipe of 4 writes keeps up with a check and a trip before each of its taps" {
  var card = crew_card()
  _ = with Chip = edit card { update_to(route(101)) }
  expect turns_done(edit card, 50, 4).first() == 27 and not has_old_stops(card)

  // It then answers done on at least half of the turns.
  expect turns_done(edit card, 200, 4).size >= 100
}

test "a wipe of 2 writes doesn't keep up, and is only done once the other taps stop" {
  var card = crew_card()
  _ = with Chip = edit card { update_to(route(101)) }
  expect turns_done(edit card, 200, 2).is_empty() and has_old_stops(card)
  _ = wipe_fully(edit card, 2)
  expect not has_old_stops(card)
}

fn stop_3(card: Card) -> List<u8> {
  with Chip = copy card { tapcard.inspect(tap => tap.record("route/stops", 3)) }
}

// The old code's last digits are left in a page that's in use, beneath the commit record's patches.
fn with_patched_code(take card: Card) -> Card {
  _ = write_stop(edit card, "gate code 491736")
  expect write_stop(edit card, "gate code 491000") == 1 and card.memory.contains("491736")
  card
}

test "a code that was changed in one write is wiped too" {
  var card = with_patched_code(crew_card())
  _ = wipe_fully(edit card, each(2, 3, 4))
  expect not card.memory.contains("491736") and stop_3(card) == "gate code 491000".bytes
}

test "one tap can move a page and clear its old home" {
  var card = with_patched_code(crew_card())
  expect wipe_fully(edit card, 99) == 1 and not card.memory.contains("491736")
}

test "an allowance of 1 clears the spares, and is only refused when a page has to move" {
  var card = with_patched_code(crew_card())

  // These are the earlier commit record and 21 spares. The other 30 are zeros from the empty route.
  for _ in 0..22 {
    expect tap_wipe(edit card, 1) == WipeReceipt { writes: 1, is_done: false }
  }

  writes = card.writes
  allowance = each(0, 1)
  expect tap_wipe(edit card, allowance) fails :over_allowance(short)
    and short == Shortage { needed: 2, available: allowance }

  expect card.writes == writes and wipe_fully(edit card, 2) == 2
}

// Returns the page and the bytes of each write, from the one with this number on.
fn writes_since(first: Size) -> List<(Size, List<u8>)> {
  Chip.write.calls[first..].map(call => (call.args.page, copy call.args.bytes))
}

test "a wipe clears a torn commit record before the spare page that it names" {
  var card = crew_card()
  _ = wipe_fully(edit card, 99)
  tear_last_write(edit card, :noise(1), (edit same) => {
    _ = write_stop(edit same, filled(16, 200))
  })

  expect shows(card, route(1))

  first = Chip.write.calls.size
  expect not tap_wipe(edit card, 1).is_done and writes_since(first) == [(0, filled(32, 0))]
  expect card.memory.contains(filled(16, 200))
  expect tap_wipe(edit card, 1).is_done and not card.memory.contains(filled(16, 200))
}

// The commit record takes the change, so a wipe has to move this stop's page.
fn patch_stop_3(edit card: Card) { expect write_stop(edit card, [u8(200)] + filled(15, 4)) == 1 }

test "a wipe clears a torn commit record before it moves a page" {
  var card = crew_card()
  _ = wipe_fully(edit card, 99)
  patch_stop_3(edit card)
  tear_last_write(edit card, :noise(1), (edit same) => count_trip(edit same))

  before = copy card
  first = Chip.write.calls.size
  (allowance, writes, is_done) = each((2, 1, false), (3, 3, false), (99, 5, true))
  expect tap_wipe(edit card, allowance) == WipeReceipt { writes, is_done }
  written = writes_since(first)
  expect written[0] == (1, filled(32, 0))
  if allowance == 3 {
    expect written[1].0 >= 2 and page_of(before, written[1].0) == filled(32, 0)
    expect written[2].0 == 1 and root.decode(written[2].1, card.geometry) is not none
  }
}

test "a wipe inside an update only changes the card under it by moving a page" {
  var card = crew_card()
  moves_a_page = each(false, true)
  if moves_a_page { patch_stop_3(edit card) }
  with Chip = edit card {
    writes: Size? = tapcard.update(99, (edit tap) => {
      tap.add("crew/trips", 1)
      _ = tapcard.wipe(99)
    }).writes catch :card_changed {
      none
    }

    trips = tapcard.inspect(tap => tap.count("crew/trips"))
    expect if moves_a_page { writes is none and trips == 0 } else { writes == 1 and trips == 1 }
  }
}

fn append_check(edit card: Card, number: Int, allowance: Size) {
  _ = with Chip = edit card {
    tapcard.update(allowance, (edit tap) => tap.append("crew/checks", filled(20, 200 + number)))
  }
}

test "a dropped check is wiped from the smallest card, which then takes another" {
  expect formatted(crew_folders(), 80) fails :card_too_small(_)
  var card = formatted(crew_folders(), 81)
  for number in 1..=31 { append_check(edit card, number, 99) }
  _ = wipe_fully(edit card, 4)
  expect not card.memory.contains(filled(5, 201))

  append_check(edit card, 32, 8)
  checks = with Chip = edit card { tapcard.inspect(tap => tap.records("crew/checks")) }
  expect checks == List.filled_by(30, index => filled(20, 203 + index))
}

fn most_in_a_page(card: Card, value: u8) -> Int {
  pages = card.memory.chunks(card.geometry.page_size)
  pages.map(page => page.count(byte => byte == value)).max() else panic("a card has pages")
}

test "a record that only ever rode in the commit record is wiped" {
  var card = formatted(crew_folders(), 16, 256)
  _ = with Chip = edit card { update_to(route(1)) }
  for value in [238, 0] { expect write_stop(edit card, filled(16, value)) == 1 }
  expect most_in_a_page(card, 238) >= 16
  _ = wipe_fully(edit card, 4)
  expect most_in_a_page(card, 238) <= 5
}

test "a page of zeros is neither cleared nor written to a wiped spare" {
  var card = formatted(crew_folders(), 128)
  _ = wipe_fully(edit card, 99)

  // The first page leaves a home of zeros, and the second is itself zeros.
  for value in [7, 0] {
    expect write_stop(edit card, [u8(value)] + filled(15, 0)) == 1
    expect tap_wipe(edit card, 99) == WipeReceipt { writes: 3, is_done: true }
  }
}

test "a count stays in the commit record, where the next trip takes one write" {
  var card = crew_card()
  _ = wipe_fully(edit card, 99)
  for _ in 0..3 {
    _ = with Chip = edit card { tapcard.update(1, (edit tap) => tap.add("crew/trips", 1)) }
    expect tap_wipe(edit card, 99) == WipeReceipt { writes: 1, is_done: true }
  }
}

test "an earlier card with one spare page is wiped" {
  var card = with_patched_code(earlier_card(crew_folders(), 32, 1))
  _ = wipe_fully(edit card, 4)
  expect not card.memory.contains("491736")
}

test "an earlier card with no spare page is refused once a record's page has to move" {
  var card = earlier_card(crew_folders(), 32, 0)
  _ = with Chip = edit card { tapcard.update(1, (edit tap) => tap.add("crew/trips", 1)) }
  expect wipe_fully(edit card, 4) == 1

  _ = write_stop(edit card, [u8(7)] + filled(15, 0))
  writes = card.writes
  expect tap_wipe(edit card, 99) fails :too_few_spare_pages(Shortage { needed: 1, available: 0 })
  expect card.writes == writes
}

fn shows(card: Card, files: [NewFile]) -> Bool {
  with Chip = copy card {
    tapcard.inspect(tap => files.all(file => tap.records(file.path) == file.records))
  }
}

test "a wipe clears the pages that a load has borrowed and not filled, and costs it no tap" {
  var card = crew_card()
  _ = with Chip = edit card { update_to(route(101)) }
  var left = List<Size>()
  while tap_load(edit card, route(171)) is :pages_left(pages) {
    expect has_old_stops(card) == left.is_empty()
    _ = wipe_fully(edit card, 4)
    expect not has_old_stops(card)
    left.push(pages)
  }

  expect left == [27, 22, 17, 12, 7, 2] and shows(card, route(171))
}

test "the pages of a load that was cancelled are wiped" {
  var card = crew_card()
  _ = tap_load(edit card, route(101))
  _ = with Chip = edit card { tapcard.cancel_load(1) }
  expect card.memory.contains(filled(16, 101))
  _ = wipe_fully(edit card, 4)
  expect not card.memory.contains(filled(16, 101))
}

// The code lies between the two routes, and shares a page with each.
fn card_with_neighbors() -> Card {
  files = [fixed("north", 25, 12), fixed("code", 1, 28), fixed("south", 25, 12)]
  var card = formatted([Folder { name: "route", files }], 128)
  write_code(edit card, 238)
  card
}

fn write_code(edit card: Card, value: Int) {
  _ = with Chip = edit card {
    tapcard.update(99, (edit tap) => tap.write("route/code", 0, filled(28, value)))
  }
}

// Returns new stops for both routes, apart from the `unchanged` first ones of each.
fn both_routes(unchanged: Size) -> List<NewFile> {
  records = List.filled_by(25, stop => filled(12, if stop < unchanged { 0 } else { 1 + stop }))
  ["route/north", "route/south"].map(path => NewFile { path, records })
}

test "a wipe clears a load's copy of a neighboring record that was replaced since" {
  var card = card_with_neighbors()
  unchanged = each(0, 3, 12)
  taps = each(1..6)
  files = both_routes(unchanged)
  for _ in 0..taps { _ = tap_load(edit card, files, 4) }
  write_code(edit card, 0)

  // This load has 0 pages left, and the wipe has to wait for it.
  if (unchanged, taps) == (12, 4) {
    expect tap_wipe(edit card, 4) fails :load_finishing(7)
    expect tap_load(edit card, files) == :done
  }

  _ = wipe_fully(edit card, 4)
  expect not card.memory.contains(filled(4, 238))
  expect tap_load(edit card, files, 99) == :done and shows(card, files)
}

// The wipe can't tell which of these pages are the shared ones, so it clears nearly all of them.
test "a load writes the pages that a wipe cleared again, within its usual allowance" {
  var card = card_with_neighbors()
  files = both_routes(12)
  while tap_load(edit card, files, 3) != :pages_left(2) {}
  expect tap_load(edit card, files, 2) == :pages_left(1)
  _ = wipe_fully(edit card, 4)
  expect tap_load(edit card, files, 2) == :pages_left(0)

  writes = card.writes
  expect tap_load(edit card, files, 1) fails :over_allowance(Shortage { needed: 2, available: 1 })
  expect card.writes == writes
  expect tap_load(edit card, files) == :pages_left(0) and not shows(card, files)
  expect tap_load(edit card, files) == :pages_left(0)
  expect tap_load(edit card, files) == :done and shows(card, files)
}

test "a load clears a torn commit record before it writes wiped pages again" {
  var card = card_with_neighbors()
  files = both_routes(12)
  for left in [7, 2] { expect tap_load(edit card, files) == :pages_left(left) }
  _ = wipe_fully(edit card, 6)
  expect tap_load(edit card, files) == :pages_left(0)
  tear_last_write(edit card, :noise(1), (edit same) => { _ = tap_load(edit same, files, 2) })

  first = Chip.write.calls.size
  expect tap_load(edit card, files, 2) fails :over_allowance(Shortage { needed: 3, available: 2 })
  expect writes_since(first).is_empty()
  expect tap_load(edit card, files, 3) == :pages_left(0)
  expect writes_since(first).size == 3 and writes_since(first)[0] == (1, filled(32, 0))

  while tap_load(edit card, files) != :done {}
  expect shows(card, files)
}

test "a wipe that could set back a load with 0 pages left is refused until the load has ended" {
  var card = card_with_neighbors()
  files = both_routes(12)
  while tap_load(edit card, files, 3) != :pages_left(0) {}
  writes = card.writes
  expect tap_wipe(edit card, each(0, 2, 99)) fails :load_finishing(7)
  expect card.writes == writes

  if each(true, false) {
    expect tap_load(edit card, files) == :done
  } else {
    _ = with Chip = edit card { tapcard.cancel_load(1) }
  }

  expect wipe_fully(edit card, 99) succeeds
}

test "a load with 0 pages left refuses no wipe if its shared pages can be told from its own" {
  var card = card_with_neighbors()
  files = both_routes(0)
  while tap_load(edit card, files, 4) != :pages_left(0) {}
  write_code(edit card, 0)
  _ = wipe_fully(edit card, 4)
  expect not card.memory.contains(filled(4, 238))
  expect tap_load(edit card, files) == :done and shows(card, files)
}

// Only this load's first page could be either a shared one or its own.
test "a load with 0 pages left refuses no wipe if the pages in doubt are already cleared" {
  var card = card_with_neighbors()
  records = List.filled_by(25, stop => filled(12, if stop < 22 { 1 + stop } else { 0 }))
  files = [NewFile { path: "route/north", records }]
  for left in [8, 6, 4, 2, 0] {
    expect tap_load(edit card, files, 3) == :pages_left(left)
    _ = wipe_fully(edit card, 4)
  }

  expect tap_load(edit card, files) == :done and shows(card, files)
}

// Returns new stops for the middle of both routes, which is far from any other file.
fn both_middles() -> List<NewFile> {
  records = List.filled_by(25, stop => filled(12, if 3 <= stop < 22 { 1 + stop } else { 0 }))
  ["route/north", "route/south"].map(path => NewFile { path, records })
}

test "wipes cost a load nothing if it changes none of the pages that its files share" {
  var card = card_with_neighbors()
  allowance = each(3, 6)
  var unwiped = copy card
  loop {
    progress = tap_load(edit card, both_middles(), allowance)
    expect progress == tap_load(edit unwiped, both_middles(), allowance)
    if progress == :done { break }
    _ = wipe_fully(edit card, 4)
  }

  expect shows(card, both_middles())
}

// An earlier version's wipe doesn't know that this load changes no shared page.
test "a load that changes no shared page still writes again any that were cleared for shared ones" {
  var card = card_with_neighbors()
  var progress = tap_load(edit card, both_middles(), 3)
  while progress is :pages_left(1..) { progress = tap_load(edit card, both_middles(), 2) }
  expect progress == :pages_left(0)

  var memory = copy card.memory
  at = memory.find_bytes(filled(12, 5)) else panic("the load has written stop 4")
  memory[at / 32 * 32..][..32].fill(0)

  var cleared = with_memory(card, memory)
  expect tap_load(edit cleared, both_middles(), 2) == :pages_left(0)
  expect cleared.memory[64..] == card.memory[64..]
}

// Makes one tap of a wipe, and returns whether it's done or was refused.
fn try_wipe(edit card: Card, allowance: Size) -> Bool {
  writes = card.writes
  tap_wipe(edit card, allowance).is_done catch :load_finishing(7) {
    expect card.writes == writes
    true
  }
}

test "a load finishes though a reader wipes after each of its taps" {
  var card = card_with_neighbors(), taps = 1
  files = both_routes(12)
  allowance = each(6, 8)
  wipes_fully = each(false, true)
  while tap_load(edit card, files, allowance) != :done {
    while not try_wipe(edit card, 6) and wipes_fully {}
    taps += 1
    expect taps <= 10
  }

  _ = wipe_fully(edit card, 6)
  expect shows(card, files + [NewFile { path: "route/code", records: [filled(28, 238)] }])
}

// The commit record has room for 82 patches, and each is for a page of its own.
test "the largest card is wiped with its least spare pages and a full commit record" {
  set_time_limit(120s)
  var card = formatted([Folder { name: "route", files: [fixed("stops", 250, 256)] }], 256, 256)

  // The last of these copies the map too, which leaves the commit record empty.
  for stop in 0..83 {
    _ = with Chip = edit card {
      tapcard.update(
        2 + Int(stop == 82),
        (edit tap) => tap.write("route/stops", stop, filled(256, 238)),
      )
    }
  }

  _ = with Chip = edit card {
    tapcard.update(1, (edit tap) => {
      for stop in 0..82 { tap.write("route/stops", stop, [u8(1)] + filled(255, 238)) }
    })
  }

  // Only the last stop is left as it was.
  (allowance, taps) = each((4, 42), (256, 41))
  expect wipe_fully(edit card, allowance) == taps
  expect card.memory.chunks(256).list().count(page => page == filled(256, 238)) == 1
}
