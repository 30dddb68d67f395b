// Measures the space and the writes of a crew's card, over a long life.

import random

import tapcard { Folder, Tap, counter, cyclic, fixed }

import ../chip { Chip, Geometry }
import ../simulated { Card }
import ./crew { crew_card, filled, formatted }
import ./earlier { earlier_card }

const four_kilobytes = Geometry { page_size: 32, page_count: 128 }

// These fill more of the card than the files in crew.tests do.
fn six_files() -> List<Folder> {
  [
    Folder { name: "route", files: [fixed("name", 1, 32), fixed("stops", 80, 16)] },
    Folder { name: "vehicle", files: [cyclic("checks", 64, 16)] },
    Folder { name: "trips", files: [cyclic("log", 150, 8), counter("today"), counter("total")] },
  ]
}

fn six_file_card() -> Card {
  var card = Card.new(four_kilobytes)
  _ = with Chip = edit card { tapcard.format(six_files(), 8) }
  card
}

fn add_to_both_counters(edit tap: Tap) {
  tap.add("trips/today", 1)
  tap.add("trips/total", 1)
}

// Returns the writes of each of that many taps, which log a check and count a trip.
fn everyday_taps(count: Size) -> List<Size> {
  var rng = random.new(1)
  List.filled_by(count, _ => {
    receipt = tapcard.update(4, (edit tap) => {
      tap.append("vehicle/checks", rng.bytes(16))
      add_to_both_counters(edit tap)
    })

    receipt.writes
  })
}

test "the file system's own records take under 8% of the card"
    with Chip = Card.new(four_kilobytes) {
  space = tapcard.format(six_files(), 8)
  expect space.file_bytes == 3544 and space.spare_pages == 8
  expect space.overhead_bytes * 100 < 8 * 4096
}

test "an everyday tap averages under 2.25 writes" with Chip = six_file_card() {
  expect everyday_taps(1000).sum() < 2250
}

test "small edits from long ago don't make later taps dearer" with Chip = six_file_card() {
  for stop in 0..80 by 2 {
    _ = tapcard.update(
      5,
      (edit tap) => tap.write("route/stops", stop, [1] + List.filled(15, u8(0))),
    )
  }

  expect everyday_taps(1000).sum() < 2250
}

// Returns the writes of each of 100 trips.
fn trips(allowance: Size) -> List<Size> {
  List.filled_by(100, _ => tapcard.update(allowance, (edit tap) => tap.add("crew/trips", 1)).writes)
}

test "a trip that needs 3 writes takes at most 5" with Chip = crew_card() {
  _ = tapcard.update(1, (edit tap) => {
    for stop in 0..=48 by 8 { tap.write("route/stops", stop, [200] + filled(15, 1 + stop)) }
  })

  expect trips(0) fails :over_allowance(short) and short.needed == 3
  writes = trips(9)
  expect writes.max() is some(most) and most <= 5
  expect writes[10..] == List.filled(90, 1)
}

test "a large commit record is tidied over many trips, and none is long" {
  files = [fixed("stops", 128, 256), counter("trips")]
  with Chip = formatted([Folder { name: "crew", files }], 256, 256) {
    for stop in 0..80 {
      _ = tapcard.update(1, (edit tap) => tap.write("crew/stops", stop, [1] + filled(255, 0)))
    }

    writes = trips(99)
    expect writes.max() is some(most) and most <= 3
    expect writes[40..] == List.filled(60, 1)
  }
}

// Changes a few bytes or a whole record, anywhere on the card.
fn random_change(edit tap: Tap, edit rng: random.Rng) {
  stop = rng.below(80)
  var record = tap.record("route/stops", stop)
  match rng.below(4) {
    0 => tap.append("trips/log", rng.bytes(8))
    1 => tap.write("route/stops", stop, rng.bytes(16))
    else => {
      for _ in 0..=rng.below(3) { record[rng.below(16)] = u8(rng.below(256)) }
      tap.write("route/stops", stop, record)
    }
  }
}

test "whatever came before, counting a trip comes back to one write" (seed: u64) {
  var rng = random.new(seed)
  with Chip = six_file_card() {
    for _ in 0..rng.below(60) {
      _ = tapcard.update(9, (edit tap) => random_change(edit tap, edit rng))
    }

    writes = List.filled_by(
      20,
      _ => tapcard.update(4, (edit tap) => add_to_both_counters(edit tap)).writes,
    )
    expect writes[10..] == List.filled(10, 1)
  }
}

// Writes a record with no allowance to spare, so that nothing is tidied.
fn write_untidily(stop: Size, record: [u8]) {
  _ = tapcard.update(
    0,
    (edit tap) => tap.write("crew/stops", stop, record),
  ) catch :over_allowance(short) {
    _ = tapcard.update(short.needed, (edit tap) => tap.write("crew/stops", stop, record))
  }
}

test "on any card with room to tidy, a trip takes at most 5 writes, and comes back to one" (
  seed: u64,
) {
  set_time_limit(120s)
  var rng = random.new(seed)
  page_size = 16 << rng.below(5)

  // The directory and the counter take up to 3 more pages.
  stops = 1 + rng.below(if page_size == 16 { 93 } else { 220 })
  files = [fixed("stops", stops, page_size), counter("trips")]
  with Chip = earlier_card([Folder { name: "crew", files }], page_size, 3 + rng.below(8)) {
    for _ in 0..rng.below(page_size) {
      var record = filled(page_size, 0)
      for _ in 0..=rng.below(2) { record[rng.below(page_size)] = 1 }
      write_untidily(rng.below(stops), record)
    }

    writes = trips([4, 99][rng.below(2)])
    expect writes.max() is some(most) and most <= 5
    expect writes[40..] == List.filled(60, 1)
  }
}

fn sparse_record(edit rng: random.Rng) -> List<u8> {
  var record = rng.bytes(1 << rng.below(5))
  record.grow_to(16, 0)
  record
}

test "whatever came before, n pages fit in 2n + 2 writes" (seed: u64) {
  var rng = random.new(seed)
  with Chip = six_file_card() {
    for _ in 0..60 {
      pages = 1 + rng.below(4)
      _ = tapcard.update(2 * pages + 2, (edit tap) => {
        for _ in 0..pages {
          tap.write("route/stops", rng.below(80), sparse_record(edit rng))
        }
      })
    }
  }
}

test "whatever came before, everyday taps fit in four writes and average under 2.25" (seed: u64) {
  var rng = random.new(seed)
  with Chip = six_file_card() {
    for _ in 0..rng.below(60) {
      _ = tapcard.update(6, (edit tap) => random_change(edit tap, edit rng))
    }

    expect everyday_taps(100).sum() < 225
  }
}
