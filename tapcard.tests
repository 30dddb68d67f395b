import ./chip { Geometry }
import ./simulated { Card }
import ./tests/earlier { earlier_card }

const geometry = Geometry { page_size: 32, page_count: 32 }

fn small_folders() -> List<Folder> {
  [
    Folder { name: "route", files: [fixed("stops", 10, 4), fixed("name", 1, 40)] },
    Folder { name: "vehicle", files: [cyclic("checks", 3, 5)] },
    Folder { name: "trips", files: [counter("today"), counter("total")] },
  ]
}

fn small_card() -> Card {
  var card = Card.new(geometry)
  _ = with Chip = edit card { format(small_folders(), 4) }
  card
}

test "a new card lists its folders, and its records are zeros" with Chip = small_card() {
  expect inspect(tap => tap.folders) == small_folders()
  expect inspect(tap => tap.records("route/stops")) == List.filled(10, List.filled(4, u8(0)))
}

test "formatting accounts for the whole card" with Chip = Card.new(geometry) {
  expect inspect(tap => tap.folders) fails :not_formatted
  expect format(small_folders(), 24) fails :card_too_small(Shortage { needed: 33, available: 32 })
  expect format(
    [Folder { name: "a", files: [fixed("b", 32_768, 65_536)] }],
    0,
  ) fails :card_too_small(_)

  expect Chip.writes == 0
  expect format(small_folders(), 23)
    == Space { file_bytes: 103, overhead_bytes: 185, spare_pages: 23 }
}

test "a record is read in its own tap and in the next" with Chip = small_card() {
  _ = update(1, (edit tap) => {
    tap.write("route/stops", 9, "Pier")
    expect tap.record("route/stops", 9) == "Pier".bytes
  })

  expect inspect(tap => tap.record("route/stops", 9)) == "Pier".bytes
  expect inspect(tap => tap.record("route/stops", 8)) == [0, 0, 0, 0]
}

test "a bad path, index or size is refused" with Chip = small_card() {
  receipt = update(0, (edit tap) => {
    expect tap.write("route/gone", 0, "Pier") fails :no_such_file("route/gone")
    expect tap.write("route/stops", 10, "Pier") fails :no_such_record("route/stops", 10)
    expect tap.write("route/stops", -1, "Pier") fails :no_such_record("route/stops", -1)
    expect tap.write("route/stops", 0, "Bay") fails :wrong_record_size("route/stops", 4)
    expect tap.append("vehicle/checks", "oil") fails :wrong_record_size("vehicle/checks", 5)
    expect tap.record("vehicle/checks", 0) fails :no_such_record("vehicle/checks", 0)
    expect tap.record("route/stops", each(-1, 10)) fails :no_such_record(_, _)
  })

  expect receipt.writes == 0
}

data OffDuty {}

test "nothing is written if the caller's own code fails" with Chip = small_card() {
  before = Chip.memory
  expect update(9, (edit tap) => {
    tap.write("route/stops", 0, "Pier")
    fail OffDuty {}
  }) fails OffDuty {}

  expect Chip.memory == before
}

test "two counters change in one write" with Chip = small_card() {
  for _ in 0..300 {
    receipt = update(1, (edit tap) => {
      tap.add("trips/today", 1)
      tap.add("trips/total", 2)
    })

    expect receipt.writes == 1
  }

  expect inspect(tap => (tap.count("trips/today"), tap.count("trips/total"))) == (300, 600)
}

test "a count stops at both ends of its range" with Chip = small_card() {
  _ = update(1, (edit tap) => {
    expect tap.add("trips/today", each(-1, Int.min_value())) fails :count_out_of_range(
      "trips/today"
    )
    tap.add("trips/today", 4_294_967_295)
    expect tap.add("trips/today", each(1, Int.max_value())) fails :count_out_of_range("trips/today")
  })

  expect inspect(tap => (tap.count("trips/today"), tap.count("trips/total"))) == (4_294_967_295, 0)
  _ = update(1, (edit tap) => tap.add("trips/today", -4_294_967_295))
  expect inspect(tap => tap.count("trips/today")) == 0
}

test "a call for another kind of file is refused" with Chip = small_card() {
  _ = update(0, (edit tap) => {
    expect tap.add("route/stops", 1) fails :wrong_kind("route/stops")
    expect tap.count("route/stops") fails :wrong_kind("route/stops")
    expect tap.write("trips/today", 0, "Pier") fails :wrong_kind("trips/today")
    expect tap.append("route/stops", "Pier") fails :wrong_kind("route/stops")
    expect tap.write("vehicle/checks", 0, "tyres") fails :wrong_kind("vehicle/checks")
    expect tap.record("trips/today", 0) fails :wrong_kind("trips/today")
    expect tap.records("trips/today") fails :wrong_kind("trips/today")
  })
}

fn checks() -> List<Text> {
  inspect(tap => tap.records("vehicle/checks")).map(record => record.utf8_lossy())
}

fn log_checks(names: [Str]) {
  _ = update(4, (edit tap) => {
    for name in names { tap.append("vehicle/checks", name) }
  })
}

test "a full history drops exactly its oldest record" with Chip = small_card() {
  expect checks() == []
  log_checks(["tyres", "doors"])
  expect checks() == ["tyres", "doors"] and inspect(tap => tap.record_count("vehicle/checks")) == 2
  log_checks(["belts"])
  expect checks() == ["tyres", "doors", "belts"]
  log_checks(["lamps"])
  expect checks() == ["doors", "belts", "lamps"]
  expect inspect(tap => tap.record("vehicle/checks", 2)) == "lamps".bytes
}

test "one tap can go all the way around a history" with Chip = small_card() {
  log_checks(["tyres", "doors", "belts", "lamps", "brake", "seats", "wiper"])
  expect checks() == ["brake", "seats", "wiper"]
}

test "a tap inside another is kept, and the outer one is refused" with Chip = small_card() {
  expect update(9, (edit tap) => {
    tap.append("vehicle/checks", "outer")
    log_checks(["inner"])
  }) fails :card_changed

  expect checks() == ["inner"]
}

// An even number of taps brings the commit record back to the same page.
test "the outer tap is refused however many are committed inside it" with Chip = small_card() {
  inner_taps = each(1, 2, 3, 4, 255, 256, 257)
  expect update(9, (edit tap) => {
    tap.add("trips/total", 1)
    for _ in 0..inner_taps { _ = update(1, (edit inner) => inner.add("trips/today", 1)) }
  }) fails :card_changed

  expect inspect(tap => (tap.count("trips/today"), tap.count("trips/total"))) == (inner_taps, 0)
}

// If this succeeded, the caller would take the record to be zeros, while the card shows "Pier".
test "an outer tap that puts back what an inner one changed is refused" with Chip = small_card() {
  expect update(9, (edit tap) => {
    _ = update(1, (edit inner) => inner.write("route/stops", 0, "Pier"))
    tap.write("route/stops", 0, [0, 0, 0, 0])
  }) fails :card_changed
}

test "an inner tap that commits nothing leaves the outer one to succeed" with Chip = small_card() {
  _ = update(1, (edit tap) => {
    tap.add("trips/total", 1)
    _ = update(0, (edit inner) => inner.add("trips/today", 0))
    expect update(0, (edit inner) => inner.add("trips/today", 1)) fails :over_allowance(_)
  })

  expect inspect(tap => (tap.count("trips/today"), tap.count("trips/total"))) == (0, 1)
}

// Each record fills a page, so a change to one is copied to the page that the last copy freed.
fn card_of_pages() -> Card {
  files = [fixed("a", 1, 32), fixed("b", 1, 32), cyclic("log", 3, 32)]
    + ["x", "y", "z"].map(name => counter(name))

  var card = Card.new(geometry)
  _ = with Chip = edit card { format([Folder { name: "f", files }], 4) }
  card
}

fn fill_record(path: Str, byte: u8) {
  _ = update(9, (edit tap) => tap.write(path, 0, List.filled(32, byte)))
}

test "a read after inner updates doesn't return another file's record" with Chip = card_of_pages() {
  expect inspect(tap => {
    fill_record("f/a", 1)
    fill_record("f/b", 2)
    tap.record("f/a", 0)
  }) fails :card_changed
}

test "inner updates don't make a history seem damaged, or a counter full"
    with Chip = card_of_pages() {
  is_append = each(true, false)
  expect update(9, (edit tap) => {
    _ = update(9, (edit inner) => {
      for path in ["f/x", "f/y", "f/z"] { inner.add(path, 0x0101_0101) }
    })

    fill_record("f/b", 0xff)
    if is_append { tap.append("f/log", List.filled(32, u8(1))) } else { tap.add("f/x", 1) }
  }) fails :card_changed
}

test "a tap doesn't return another card's pages" with Chip = card_of_pages() {
  fill_record("f/a", 7)
  expect inspect(tap => with Chip = card_of_pages() { tap.record("f/a", 0) }) fails :card_changed
}

test "a reader may look at a card and then update it, inside inspect" with Chip = small_card() {
  seen = inspect(tap => {
    count = tap.record_count("vehicle/checks")
    if count == 0 { log_checks(["tyres"]) }
    count
  })

  expect seen == 0 and checks() == ["tyres"]
}

test "each file gets its own staging" with Chip = small_card() {
  receipt = update(4, (edit tap) => {
    tap.write("route/name", 0, "Harbour loop, by the market and the mill")
    tap.add("trips/today", 1)
    tap.write("route/stops", 0, [0, 0, 0, 1])
  })

  expect receipt.staging.get("route/name") == :spare_pages
  expect receipt.staging.get("trips/today") == :commit_record
  expect receipt.staging.get("route/stops") == :commit_record
  expect receipt.staging.size == 3 and receipt.writes == 3
}

// The files are side by side. Their records lie across three pages, with or without filling them.
test "a receipt names the file whichever of its pages is copied" with Chip = Card.new(geometry) {
  (size, changed_from) = each((96, 0), (96, 32), (96, 84), (80, 32), (80, 68))
  names = ["a", "b", "c"]
  changed = each(names)
  _ = format([Folder { name: "f", files: names.map(name => fixed(name, 2, size)) }], 4)
  receipt = update(2, (edit tap) => {
    for name in names {
      var record = List.filled(size, u8(0))
      if name == changed { record[changed_from..changed_from + 12].fill(1) }
      tap.write("f/{name}", 0, record)
      tap.write("f/{name}", 1, List.filled(size, u8(0)))
    }
  })

  for name in names {
    expect receipt.staging.get("f/{name}")
      == if name == changed { Staging.spare_pages } else { :commit_record }
  }
}

// Returns a new card, on which the history of three checks has this position.
fn card_with_position(position: u16) -> Card {
  var card = small_card()
  _ = with Chip = edit card {
    update(1, (edit tap) => {
      :cyclic(_, at) = tap.place("vehicle/checks") else panic("it's a history")
      tap.volume.write(at, position.le_bytes())
    })
  }

  card
}

test "a history whose position is out of range is damaged, and the other files still work" {
  with Chip = card_with_position(each(u16(6), u16(7), u16(256), u16(65_535))) {
    _ = update(1, (edit tap) => {
      expect tap.records("vehicle/checks") fails :damaged
      expect tap.record("vehicle/checks", 0) fails :damaged
      expect tap.record_count("vehicle/checks") fails :damaged
      expect tap.append("vehicle/checks", "tyres") fails :damaged
      tap.add("trips/today", 1)
    })

    expect checks() fails :damaged
    expect inspect(tap => tap.count("trips/today")) == 1
  }
}

test "a history's last position isn't damage" with Chip = card_with_position(5) {
  expect checks().size == 3
}

test "an erased card starts afresh with another layout" with Chip = small_card() {
  _ = update(1, (edit tap) => tap.add("trips/today", 5))
  expect format(small_folders(), 0) fails :already_formatted
  erase()
  _ = format([Folder { name: "trips", files: [counter("today")] }], 0)
  expect inspect(tap => tap.count("trips/today")) == 0
}

// Page numbers, offsets and a cyclic file's position all reach the ends of their fields here.
test "the largest card holds the longest history" {
  with Chip = Card.new(Geometry { page_size: 256, page_count: 256 }) {
    _ = format(
      [Folder { name: "a", files: [cyclic("log", 32_768, 1), fixed("rest", 120, 250)] }],
      7,
    )
    for batch in 0..66 {
      _ = update(8, (edit tap) => {
        for n in batch * 1000..(batch + 1) * 1000 { tap.append("a/log", [u8(n % 251)]) }
      })
    }

    records = inspect(tap => tap.records("a/log"))
    expect records.map(record => record[0]) == List.filled_by(32_768, i => u8((33_232 + i) % 251))
  }
}

test "the smallest card holds a counter, if it was formatted with no spare pages"
    with Chip = earlier_card([Folder { name: "a", files: [counter("b")] }], 16, 0) {
  expect Chip.geometry.page_count == 4
  _ = update(1, (edit tap) => tap.add("a/b", 65_535))
  expect update(9, (edit tap) => tap.add("a/b", 65_536)) fails :too_few_spare_pages(_)
  expect inspect(tap => tap.count("a/b")) == 65_535
}

test "a root with no room for patches still works" {
  with Chip = Card.new(Geometry { page_size: 16, page_count: 160 }) {
    _ = format([Folder { name: "a", files: [counter("b"), fixed("c", 142, 16)] }], 5)
    expect update(3, (edit tap) => tap.add("a/b", 1)).writes == 3
    expect inspect(tap => tap.count("a/b")) == 1
  }
}
