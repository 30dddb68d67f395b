// Checks that a card which `format` accepts has the spare pages to go on working.

import random { Rng }

import tapcard { File, Folder, Tap, counter, cyclic, fixed }

import ../chip { Chip, Geometry, PageSize }
import ../simulated { Card }

fn crew(take files: List<File>) -> List<Folder> { [Folder { name: "crew", files }] }

fn checks_and_trips(records: tapcard.RecordCount, size: tapcard.RecordSize) -> List<Folder> {
  crew([cyclic("checks", records, size), counter("trips")])
}

// Returns the smallest card that `format` accepts.
fn smallest_card(folders: [Folder], page_size: PageSize, spare_pages: Size) -> Card {
  var page_count = 4
  loop {
    var card = Card.new(Geometry { page_size, page_count })
    _ = with Chip = edit card { tapcard.format(folders, spare_pages) } catch problem {
      :card_too_small(pages) = problem else fail problem
      page_count = pages.needed
      continue
    }

    return card
  }
}

fn log_check(number: Int, size: Size) {
  _ = tapcard.update(
    99,
    (edit tap) => tap.append("crew/checks", List.filled(size, u8.wrap(number))),
  )
}

test "a card that's formatted with two spare pages doesn't stop taking checks"
    with Chip = smallest_card(checks_and_trips(150, 20), 32, 2) {
  for number in 1..=200 { expect log_check(number, 20) succeeds }
}

// Returns files that fit on a card with room to spare. They often reach over several pages of the
// map, and a long run of counters can push the histories' positions beyond its first.
fn random_files(edit rng: Rng, page_size: PageSize) -> List<File> {
  counters = if rng.chance(0.1) { rng.below(80) } else { rng.below(3) }
  var files = List.filled_by(counters, index => counter("{index}"))
  others = rng.between(Int(counters == 0), 3)
  for name in ["a", "b", "c"][..others] {
    size = if rng.chance(0.3) {
      (page_size / 4) << rng.below(4)
    } else {
      1 + rng.below(page_size * if rng.chance(0.2) { 20 } else { 2 })
    }

    most_records = ((80 * page_size / others) / size).clamp(1, 100)
    records = 1 + rng.below(if rng.chance(0.2) { min(3, most_records) } else { most_records })
    files.push(
      if rng.chance(0.5) { fixed(name, records, size) } else { cyclic(name, records, size) }
    )
  }

  files
}

fn random_page_size(edit rng: Rng) -> PageSize { 16 << [0, 0, 0, 1, 1, 1, 2, 3, 4][rng.below(9)] }

// Makes one write, append or add. Half of them change only a few bytes, which crowd the commit
// record, and the rest change about as many as they can.
fn random_call(edit tap: Tap, edit rng: Rng, files: [File]) {
  // The counters come first, and may be many.
  file =
    files[files.size - 1 - rng.below(if rng.chance(0.8) { min(4, files.size) } else { files.size })]
  path = "crew/{file.name}"
  is_small = rng.chance(0.5)
  match file.kind {
    :fixed(records) => {
      index = rng.below(records.count)
      tap.write(path, index, changed(edit rng, tap.record(path, index), is_small))
    }
    :cyclic(records) =>
      tap.append(path, changed(edit rng, List.filled(records.size, u8(0)), is_small))
    :counter => tap.add(path, rng.below(if is_small { 256 } else { 1 << 32 }) - tap.count(path))
  }
}

fn changed(edit rng: Rng, take record: List<u8>, is_small: Bool) -> List<u8> {
  if not is_small { return rng.bytes(record.size) }
  for _ in 0..=rng.below(3) { record[rng.below(record.size)] = u8(rng.below(256)) }
  record
}

test "whatever came before, a tap of one call is never refused for spare pages" (seed: u64) {
  set_time_limit(120s)
  var rng = random.new(seed)
  page_size = random_page_size(edit rng)
  files = random_files(edit rng, page_size)
  var card = smallest_card(crew(files), page_size, 0)
  for _ in 0..60 {
    // This tap may be pulled or refused, and often has no allowance left for tidying.
    if rng.chance(0.4) { card.pull_after(8 + rng.below(20), :noise(rng.next())) }
    _ = with Chip = edit card {
      tapcard.update(1 + rng.below(8), (edit tap) => {
        for _ in 0..=rng.below(3) { random_call(edit tap, edit rng, files) }
      })
    } catch problem {
      expect problem is :pulled | :unconfirmed | :over_allowance(_) | :too_few_spare_pages(_)
    }

    card.present()
    var tapped = copy card
    with Chip = edit tapped {
      expect tapcard.update(99, (edit tap) => random_call(edit tap, edit rng, files)) succeeds
    }

    // That one has tidied the card, so it's usually left out of the card's history.
    if rng.chance(0.3) { card = tapped }
  }
}
