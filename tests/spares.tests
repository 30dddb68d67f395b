// Checks that a card which `format` accepts has the spare pages to go on working.

import crc
import random { Rng }

import tapcard { File, Folder, Shortage, Tap, counter, cyclic, fixed }

import ../chip { Chip, Geometry, PageSize }
import ../simulated { Card }
import ./earlier { earlier_card }
import ./model { volume_pages }
import ./pulls { pull_at_random, rehearse }

fn crew(take files: List<File>) -> List<Folder> { [Folder { name: "crew", files }] }

fn checks_and_trips(records: tapcard.RecordCount, size: tapcard.RecordSize) -> List<Folder> {
  crew([cyclic("checks", records, size), counter("trips")])
}

// Returns the smallest card that `format` accepts.
fn smallest_card(folders: [Folder], page_size: PageSize, spare_pages: Size) -> Card {
  var page_count = 4
  loop {
    var card = Card.new(Geometry { page_size, page_count })
    _ = with Chip = edit card { tapcard.format(folders, spare_pages) } catch problem {
      :card_too_small(pages) = problem else fail problem
      page_count = pages.needed
      continue
    }

    return card
  }
}

fn log_check(number: Int, size: Size) {
  _ = tapcard.update(
    99,
    (edit tap) => tap.append("crew/checks", List.filled(size, u8.wrap(number))),
  )
}

test "a card that's formatted with two spare pages doesn't stop taking checks"
    with Chip = smallest_card(checks_and_trips(150, 20), 32, 2) {
  for number in 1..=200 { expect log_check(number, 20) succeeds }
}

fn blank(page_count: Size, page_size: PageSize) -> Card {
  Card.new(Geometry { page_size, page_count })
}

// Returns the pages that a layout needs, having checked that its refusal leaves the card blank.
fn pages_needed(take card: Card, folders: [Folder], spare_pages: Size) -> Int {
  with Chip = edit card {
    _ = tapcard.format(folders, spare_pages) catch problem {
      :card_too_small(pages) = problem else fail problem
      expect pages.available == Chip.geometry.page_count and Chip.writes == 0
      expect tapcard.inspect(tap => tap.folders) fails :not_formatted
      return pages.needed
    }
  }

  panic("the layout was accepted")
}

test "a card without room for a layout's least spare pages is refused" {
  expect pages_needed(blank(each(102, 105), 32), checks_and_trips(150, 20), 2) == 106
}

test "a card with just its least spare pages takes 1,000 checks" with Chip = blank(106, 32) {
  space = tapcard.format(checks_and_trips(150, 20), 0)
  expect space.file_bytes == 3004 and space.spare_pages == 6
  for number in 1..=1000 { expect log_check(number, 20) succeeds }
}

test "format keeps the least spare pages or those asked for, whichever are more" {
  folders = checks_and_trips(100, 32)
  expect pages_needed(blank(109, 32), folders, 1) == 112
  expect pages_needed(blank(112, 32), folders, 8) == 116
  with Chip = blank(112, 32) { expect tapcard.format(folders, 1).spare_pages == 4 }
}

test "a tap of several calls can still be refused for spare pages" with Chip = blank(112, 32) {
  _ = tapcard.format(checks_and_trips(100, 32), 1)
  writes = Chip.writes
  expect tapcard.update(99, (edit tap) => {
    for number in 1..=5 { tap.append("crew/checks", List.filled(32, u8(number))) }
  }) fails :too_few_spare_pages(Shortage { needed: 5, available: 4 })

  expect Chip.writes == writes
}

test "a lone counter needs two spare pages" with Chip = blank(6, 16) {
  folders = [Folder { name: "a", files: [counter("b")] }]
  expect pages_needed(blank(4, 16), folders, 0) == 6
  _ = tapcard.format(folders, 0)
  for amount in [65_535, 65_536] { _ = tapcard.update(9, (edit tap) => tap.add("a/b", amount)) }
  expect tapcard.inspect(tap => tap.count("a/b")) == 131_071
}

test "a folder with no files needs no spare pages" with Chip = blank(4, 16) {
  expect tapcard.format([Folder { name: "a", files: [] }], 0).spare_pages == 0
}

test "one record can take up to about half of the largest card" with Chip = blank(256, 256) {
  expect tapcard.format(crew([fixed("all", 1, 32_000)]), 8).spare_pages == 127
  expect pages_needed(blank(256, 256), crew([fixed("all", 1, 32_512)]), 8) == 259
}

// Random layouts seldom reach this. The counters put the position at byte 256, and their short
// names leave the record before byte 512.
test "a page that a position shares with its record is counted once, even if it isn't the first" {
  counters = List.filled_by(63, index => counter("{Char(u8('0' + index))}"))
  folders = crew(counters + [cyclic("log", 1, 16)])
  (page_size, least) = each((16, 3), (256, 2))
  expect pages_needed(blank(4, page_size), folders, 0)
    == earlier_card(folders, page_size, least).geometry.page_count
}

test "an earlier card with one spare page still takes a check and counts a trip" {
  with Chip = earlier_card(checks_and_trips(100, 32), 32, 1) {
    // This is the checksum of the card that the earlier `format` itself made.
    expect Chip.geometry.page_count == 109 and crc.crc32(0, Chip.memory) == 1_472_865_036
    log_check(1, 32)
    _ = tapcard.update(99, (edit tap) => tap.add("crew/trips", 1))
    expect tapcard.inspect(tap => (tap.records("crew/checks"), tap.count("crew/trips")))
      == ([List.filled(32, u8(1))], 1)
  }
}

// Returns files that fit on a card with room to spare. They often reach over several pages of the
// map, and a long run of counters can push the histories' positions beyond its first.
fn random_files(edit rng: Rng, page_size: PageSize) -> List<File> {
  counters = if rng.chance(0.1) { rng.below(80) } else { rng.below(3) }
  var files = List.filled_by(counters, index => counter("{index}"))
  others = rng.between(Int(counters == 0), 3)
  for name in ["a", "b", "c"][..others] {
    size = if rng.chance(0.3) {
      (page_size / 4) << rng.below(4)
    } else {
      1 + rng.below(page_size * if rng.chance(0.2) { 20 } else { 2 })
    }

    most_records = ((80 * page_size / others) / size).clamp(1, 100)
    records = 1 + rng.below(if rng.chance(0.2) { min(3, most_records) } else { most_records })
    files.push(
      if rng.chance(0.5) { fixed(name, records, size) } else { cyclic(name, records, size) }
    )
  }

  files
}

fn random_page_size(edit rng: Rng) -> PageSize { 16 << [0, 0, 0, 1, 1, 1, 2, 3, 4][rng.below(9)] }

// Makes one write, append or add. Half of them change only a few bytes, which crowd the commit
// record, and the rest change about as many as they can.
fn random_call(edit tap: Tap, edit rng: Rng, files: [File]) {
  // The counters come first, and may be many.
  file =
    files[files.size - 1 - rng.below(if rng.chance(0.8) { min(4, files.size) } else { files.size })]
  path = "crew/{file.name}"
  is_small = rng.chance(0.5)
  match file.kind {
    :fixed(records) => {
      index = rng.below(records.count)
      tap.write(path, index, changed(edit rng, tap.record(path, index), is_small))
    }
    :cyclic(records) =>
      tap.append(path, changed(edit rng, List.filled(records.size, u8(0)), is_small))
    :counter => tap.add(path, rng.below(if is_small { 256 } else { 1 << 32 }) - tap.count(path))
  }
}

fn changed(edit rng: Rng, take record: List<u8>, is_small: Bool) -> List<u8> {
  if not is_small { return rng.bytes(record.size) }
  for _ in 0..=rng.below(3) { record[rng.below(record.size)] = u8(rng.below(256)) }
  record
}

// Makes a tap of a few calls, which often has no allowance left for tidying. The same seed makes
// the same tap.
fn seeded_tap(edit card: Card, seed: u64, files: [File]) {
  var rng = random.new(seed)
  _ = with Chip = edit card {
    tapcard.update(1 + rng.below(8), (edit tap) => {
      for _ in 0..=rng.below(3) { random_call(edit tap, edit rng, files) }
    })
  }
}

test "whatever came before, a tap of one call is never refused for spare pages" (seed: u64) {
  set_time_limit(120s)
  var rng = random.new(seed)
  page_size = random_page_size(edit rng)
  files = random_files(edit rng, page_size)
  var card = smallest_card(crew(files), page_size, 0)
  for _ in 0..60 {
    // This tap may be pulled or refused.
    tap_seed = rng.next()
    if rng.chance(0.4) {
      calls = rehearse(card, (edit same) => seeded_tap(edit same, tap_seed, files))
      pull_at_random(edit card, edit rng, calls)
    }

    seeded_tap(edit card, tap_seed, files) catch problem {
      expect problem is :pulled | :unconfirmed | :over_allowance(_) | :too_few_spare_pages(_)
    }

    card.present()
    var tapped = copy card
    with Chip = edit tapped {
      expect tapcard.update(99, (edit tap) => random_call(edit tap, edit rng, files)) succeeds
    }

    // That one has tidied the card, so it's usually left out of the card's history.
    if rng.chance(0.3) { card = tapped }
  }
}

// Makes a call that changes every byte of a new card's record or count. Returns how many pages it
// was seen to change, plus the pages of the map that list those.
fn pages_reached_by(file: File, slot: Size) -> Size {
  path = "crew/{file.name}"
  before = volume_pages()
  _ = tapcard.update(99, (edit tap) => match file.kind {
    :fixed(records) => tap.write(path, slot, List.filled(records.size, u8(0xff)))
    :cyclic(records) => tap.append(path, List.filled(records.size, u8(0xff)))
    :counter => tap.add(path, 0xffff_ffff)
  })

  after = volume_pages()
  size = Chip.describe().page_size
  pages = List.filled_by(before.size, page => page).filter(page => before[page] != after[page])
  pages.size + Set.of(pages.map(page => page / size)).size
}

test "the least spare pages are the most that one call is seen to change, with their map" (
  seed: u64,
) {
  set_time_limit(120s)
  var rng = random.new(seed)
  page_size = random_page_size(edit rng)
  files = random_files(edit rng, page_size)
  var least = 0
  spares = with Chip = blank(256, page_size) {
    space = tapcard.format(crew(files), 0)
    for file in files {
      slots = if file.kind is :fixed(records) | :cyclic(records) { records.count } else { 1 }
      for slot in 0..slots { least = max(least, pages_reached_by(file, slot)) }
    }

    space.spare_pages
  }

  asked = rng.below(2 * least)
  needed = 256 - spares + max(least, asked)
  expect pages_needed(blank(needed - 1, page_size), crew(files), asked) == needed
  with Chip = blank(needed, page_size) {
    expect tapcard.format(crew(files), asked).spare_pages == max(least, asked)
  }
}
