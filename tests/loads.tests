// Loads new routes onto a crew's card.

import crc

import tapcard {
  Folder, LoadReceipt, LoadStatus, NewFile, Problem, Shortage, counter, cyclic, fixed,
}

import ../chip { Chip }
import ../simulated { Card, Tear }
import ./cards { with_memory }
import ./crew { crew_card, crew_folders, filled, formatted, route, tears, update_to }
import ./pulls { rehearse, tear_last_write }
import ./taps { check_and_trip, checked_load, tap_load }

fn shown_route() -> List<NewFile> {
  tapcard.inspect(tap => {
    ["route/name", "route/stops"].map(path => NewFile { path, records: tap.records(path) })
  })
}

test "a load that would be accepted as an update finishes in its tap" with Chip = crew_card() {
  expect tapcard.load(34, 7, route(101)) == LoadReceipt { writes: 34, progress: :done }
  expect shown_route() == route(101)
  expect tapcard.load(0, 7, route(101)) == LoadReceipt { writes: 0, progress: :done }
}

test "a load that changes one stop takes two writes" with Chip = crew_card() {
  var files = route(1)
  files[1].records[7] = filled(16, 200)
  expect tapcard.load(6, 7, files) == LoadReceipt { writes: 2, progress: :done }
  expect shown_route() == files
}

test "a load of the wrong files or records is refused, and writes nothing" with Chip = crew_card() {
  var few = route(101), many = route(101), short = route(101)
  _ = few[1].records.pop()
  many[1].records.push(filled(16, 1))
  short[1].records[59] = filled(15, 1)
  records = List.filled(30, filled(20, 1))
  writes = Chip.writes

  expect tapcard.load(6, 7, []) fails :nothing_to_load
  expect tapcard.load(6, 7, route(101) + route(101)) fails :repeated_file("route/name")
  expect tapcard.load(6, 7, each(few, many)) fails :wrong_record_count("route/stops", 60)
  expect tapcard.load(6, 7, short) fails :wrong_record_size("route/stops", 16)
  expect tapcard.load(6, 7, [NewFile { path: "a/b", records }]) fails :no_such_file("a/b")
  for path in ["crew/checks", "crew/trips"] {
    expect tapcard.load(6, 7, [NewFile { path, records }]) fails :wrong_kind(named)
      and named == path
  }

  expect Chip.writes == writes
}

test "a route trickles onto the card, and becomes current in its last tap" with Chip = crew_card() {
  var left = List<Size>()
  while checked_load(route(101)) is :pages_left(pages) {
    writes = Chip.writes
    expect tapcard.load_status()
      == LoadStatus { id: 7, files: ["route/name", "route/stops"], pages_left: pages }
    expect shown_route() == route(1) and Chip.writes == writes
    left.push(pages)
  }

  expect left == [27, 22, 17, 12, 7, 2] and shown_route() == route(101)
  expect tapcard.load_status() is none
  expect tapcard.load(0, 7, route(101)) == LoadReceipt { writes: 0, progress: :done }
}

fn has_checks_and_trips(count: Size) -> Bool {
  tapcard.inspect(tap => (tap.records("crew/checks"), tap.count("crew/trips")))
    == (List.filled_by(count, index => filled(20, index + 1)), count)
}

test "checks and trips go on between a load's taps" with Chip = crew_card() {
  var taps = 1
  while checked_load(route(101)) is not :done {
    _ = check_and_trip(taps)
    taps += 1
  }

  expect taps <= 10 and shown_route() == route(101) and has_checks_and_trips(taps - 1)
}

test "another load is refused, but not this one with its files in another order"
    with Chip = crew_card() {
  _ = checked_load(route(101))
  var one_byte = route(101)
  one_byte[1].records[59][15] = 0
  writes = Chip.writes
  for (id, files) in [(8, route(101)), (7, one_byte), (7, route(1)), (7, copy route(101)[1..])] {
    expect tapcard.load(99, u32(id), files) fails :another_load(7)
  }

  expect Chip.writes == writes
  expect tapcard.load(6, 7, route(101).reversed()).progress == :pages_left(22)
}

test "a load has to leave the least spare pages" with Chip = formatted(crew_folders(), 107) {
  writes = Chip.writes
  expect checked_load(route(101)) fails :too_few_spare_pages(Shortage { needed: 36, available: 30 })
  expect Chip.writes == writes
}

test "a reader can have a load leave more spare pages" with Chip = formatted(crew_folders(), 128) {
  writes = Chip.writes
  expect tapcard.load(6, 7, route(101), leave_spares: 25) fails :too_few_spare_pages(short)
    and short == Shortage { needed: 57, available: 51 }

  expect Chip.writes == writes
  expect tapcard.load(6, 7, route(101), leave_spares: 10).progress == :pages_left(27)
  expect tapcard.load(6, 7, route(101), leave_spares: 25).progress == :pages_left(22)
}

test "on the smallest card where a load begins, no tap of one call is refused" {
  with Chip = formatted(crew_folders(), 112) {
    expect checked_load(route(101)) fails :too_few_spare_pages(_)
  }

  with Chip = formatted(crew_folders(), 113) {
    var number = 0
    loop {
      progress = checked_load(route(101))
      for _ in 0..200 {
        number += 1
        _ = tapcard.update(99, (edit tap) => match number % 3 {
          0 => tap.append("crew/checks", filled(20, number))
          1 => tap.append("crew/log", filled(8, number))
          else => tap.add("crew/trips", 1)
        })
      }

      if progress is :done { break }
    }

    expect shown_route() == route(101)
  }
}

test "a load keeps what other taps put in the pages that it shares" {
  files = [cyclic("checks", 5, 20), fixed("stops", 30, 20), cyclic("log", 5, 20), counter("trips")]
  stops = List.filled_by(30, stop => filled(20, 101 + stop))
  with Chip = formatted([Folder { name: "crew", files }], 128) {
    var trips = 0
    while tapcard.load(8, 7, [NewFile { path: "crew/stops", records: stops }]).progress != :done {
      for _ in 0..5 {
        trips += 1
        _ = tapcard.update(12, (edit tap) => {
          tap.append("crew/checks", filled(20, trips))
          tap.append("crew/log", filled(20, 200 + trips))
          tap.add("crew/trips", 1)
        })
      }
    }

    tapcard.inspect(tap => {
      expect tap.records("crew/stops") == stops and tap.count("crew/trips") == trips >= 10
      expect tap.records("crew/checks") == List.filled_by(5, i => filled(20, trips - 4 + i))
      expect tap.records("crew/log") == List.filled_by(5, i => filled(20, 196 + trips + i))
    })
  }
}

test "pages of 16 bytes keep track of a load if the layout fills at most 112" {
  (records, can_track) = each((110, true), (111, false))
  files = [NewFile { path: "a/b", records: List.filled(records, filled(16, 1)) }]
  with Chip =
      formatted([Folder { name: "a", files: [fixed("b", records, 16), counter("c")] }], 256, 16) {
    writes = Chip.writes
    if can_track {
      while tapcard.load(9, 7, files).progress != :done {}
    } else {
      expect tapcard.load(9, 7, files) fails :cannot_track_load
      expect Chip.writes == writes and tapcard.load(256, 7, files).progress == :done
    }

    expect tapcard.inspect(tap => tap.records("a/b")) == files[0].records
  }
}

test "a load's id can be any 32-bit number" with Chip = crew_card() {
  id = each(u32(0), u32(4_294_967_295))
  _ = tapcard.load(6, id, route(101))
  expect tapcard.load_status()?.id == id
}

test "only the files that are being loaded refuse a write" with Chip = crew_card() {
  _ = tapcard.load(6, 7, route(101)[1..])
  receipt = tapcard.update(4, (edit tap) => {
    expect tap.write("route/stops", 3, filled(16, each(4, 9))) fails :being_loaded("route/stops")
    tap.write("route/name", 0, filled(32, 9))
  })

  expect receipt.staging.keys() == ["route/name"]
  while tapcard.load(6, 7, route(101)[1..]).progress != :done {}
  expect shown_route() == [route(9)[0], route(101)[1]]
}

test "an update is refused if a load begins or goes on inside it" with Chip = crew_card() {
  if each(true, false) { _ = checked_load(route(101)) }
  expect tapcard.update(9, (edit tap) => {
    _ = checked_load(route(101))
    tap.write("route/stops", 3, filled(16, 9))
  }) fails :card_changed
}

fn count_trip_and_cancel() {
  _ = tapcard.update(99, (edit tap) => {
    tap.add("crew/trips", 1)
    _ = tapcard.cancel_load(1)
  })
}

test "a cancel inside an update only changes the card under it by ending a load"
    with Chip = crew_card() {
  has_load = each(false, true)
  if has_load {
    _ = checked_load(route(101))
    expect count_trip_and_cancel() fails :card_changed
  } else {
    expect count_trip_and_cancel() succeeds
  }

  expect tapcard.inspect(tap => tap.count("crew/trips")) == if has_load { 0 } else { 1 }
  expect tapcard.load_status() is none
}

test "erasing the card ends a load" with Chip = crew_card() {
  _ = checked_load(route(101))
  tapcard.erase()
  expect tapcard.load_status() fails :not_formatted
  expect tapcard.format(crew_folders(), 0).spare_pages == 51 and tapcard.load_status() is none
}

fn change_a_stop() {
  _ = tapcard.update(6, (edit tap) => tap.write("route/stops", 3, filled(16, 9)))
}

test "a load stands in the way until it's cancelled" with Chip = crew_card() {
  for _ in 0..2 { _ = checked_load(route(101)) }
  writes = Chip.writes
  expect change_a_stop() fails :being_loaded("route/stops")
  expect tapcard.load(6, each(u32(8), u32(7)), route(151)) fails :another_load(7)
  expect tapcard.load(0, 7, route(101)) fails :over_allowance(Shortage { needed: 2, available: 0 })
  expect tapcard.cancel_load(0) fails :over_allowance(Shortage { needed: 1, available: 0 })
  expect Chip.writes == writes

  expect tapcard.cancel_load(6) == 1 and Chip.writes == writes + 1
  expect shown_route() == route(1) and tapcard.load_status() is none
  change_a_stop()
  while tapcard.load(6, 8, route(151)).progress != :done {}
  expect shown_route() == route(151)
}

test "with no load under way, cancelling writes nothing" with Chip = crew_card() {
  writes = Chip.writes
  expect tapcard.cancel_load(each(0, 6)) == 0 and Chip.writes == writes
}

test "300 loads, a third of them cancelled, give all of their spares back" with Chip = crew_card() {
  set_time_limit(120s)
  for number in 1..=300 {
    files = route(if number % 2 == 1 { 101 } else { 1 })
    if number % 3 == 0 {
      for _ in 0..2 { _ = tapcard.load(6, 7, files) }
      expect tapcard.cancel_load(6) == 1
    }

    while tapcard.load(6, 7, files).progress != :done {}
    expect shown_route() == files
  }

  expect tapcard.load(6, 7, route(151), leave_spares: 99) fails :too_few_spare_pages(short)
    and short.available == 51

  expect update_to(route(151)) == 34 and shown_route() == route(151)
}

// Returns the card as it's left by a pull during that call of the load's next tap, or none if the
// tap has fewer calls.
fn pulled_during(card: Card, call: Size, tear: Tear) -> Card? {
  var pulled = copy card
  pulled.pull_after(call, tear)
  _ = with Chip = edit pulled { tapcard.load(6, 7, route(101)) } catch problem {
    expect problem is :pulled | :unconfirmed
    pulled.present()
    return pulled
  }

  none
}

test "a pull during any read or write of a load loses at most that tap's progress" {
  set_time_limit(120s)
  tear = each(tears)
  var card = crew_card(), checks = 0, left = 31
  loop {
    var call = 0
    while pulled_during(card, call, tear) is some(pulled) {
      with Chip = copy pulled {
        status = tapcard.load_status()
        if shown_route() == route(101) {
          expect status is none
        } else {
          expect shown_route() == route(1) and (status?.pages_left else 31) <= left
        }

        expect has_checks_and_trips(checks)
        var more = checks
        while checked_load(route(101)) != :done {
          more += 1
          _ = check_and_trip(more)
        }

        expect shown_route() == route(101) and has_checks_and_trips(more)
      }

      call += 1
    }

    progress = with Chip = edit card { checked_load(route(101)) }
    :pages_left(pages) = progress else break
    left = pages
    checks += 1
    _ = with Chip = edit card { check_and_trip(checks) }
  }
}

fn card_under_way() -> Card {
  var card = crew_card()
  for _ in 0..2 {
    _ = with Chip = edit card { tapcard.load(6, 7, route(101)) }
  }

  card
}

test "a pull during a cancel leaves the old route, and all of the load or none" {
  var card = card_under_way()
  calls = rehearse(card, (edit same) => {
    _ = with Chip = edit same { tapcard.cancel_load(1) }
  })

  card.pull_after(each(0..=calls.reads + calls.writes), each(tears))
  _ = with Chip = edit card { tapcard.cancel_load(1) } catch problem {
    expect problem is :pulled | :unconfirmed
  }

  card.present()
  with Chip = edit card {
    expect shown_route() == route(1) and tapcard.load_status()?.pages_left is none | some(22)
    while checked_load(route(101)) != :done {}
    expect shown_route() == route(101)
  }
}

// A torn commit record may name spare pages, and a later tear could make it whole.
test "a load clears a torn commit record before it writes any other page" {
  var card = crew_card()
  loop {
    var torn = copy card
    tear_last_write(edit torn, :noise(1), (edit same) => { _ = tap_load(edit same, route(101)) })
    with Chip = copy torn {
      earlier = Chip.write.calls.size
      _ = checked_load(route(101))
      first = Chip.write.calls[earlier].args
      expect first.page < 2 and first.bytes == filled(32, 0)
    }

    if tap_load(edit card, route(101)) is :done { break }
  }
}

// Returns the card with one byte changed, in the page that has these bytes at this offset.
fn with_damage(card: Card, offset: Size, bytes: [u8], at: Size, value: u8) -> Card {
  page = card.memory.chunks(32).list().find_where(page => page[offset..].starts_with(bytes))
    else panic("a page has those bytes")

  var memory = copy card.memory
  memory[page * 32 + at] = value
  with_memory(card, memory)
}

test "a load whose plan is damaged can be cancelled, and its card can still be read" {
  // These link to a root, to no page and to a file's, borrow the roots, and name a third fixed
  // file.
  (at, value) = each((0, 1), (0, 128), (0, 2), (9, 3), (25, 7))
  with Chip = with_damage(card_under_way(), 1, [7, 0, 0, 0], at, u8(value)) {
    expect tapcard.load_status() fails :damaged
    expect check_and_trip(1) fails :damaged
    expect tapcard.wipe(99) fails :damaged
    expect checked_load(route(101)) fails problem
      and problem == if at == 25 { Problem.another_load(7) } else { :damaged }
    expect shown_route() == route(1) and tapcard.cancel_load(1) == 1
    _ = check_and_trip(1)
    expect tapcard.wipe(99).is_done
  }
}

// The plan is left naming only the route's name, which is one page.
test "a load that has borrowed more pages than its files have isn't wiped" {
  with Chip = with_damage(card_under_way(), 1, [7, 0, 0, 0], 25, 1) {
    writes = Chip.writes
    expect tapcard.wipe(99) fails :damaged
    expect Chip.writes == writes
  }
}

test "a page that has gone wrong since an earlier tap wrote it is written again" {
  with Chip = with_damage(card_under_way(), 0, filled(16, 101) + filled(16, 102), 5, 0) {
    while checked_load(route(101)) != :done {}
    expect shown_route() == route(101)
  }
}

fn with_own_crc(bytes: [u8]) -> List<u8> { concat([bytes, crc.crc32(0, bytes).le_bytes()]) }

test "loads are told apart even if each record ends in its own CRC" with Chip = crew_card() {
  var first = route(101), second = route(151)
  for edit file in first {
    file.records = file.records.map(record => with_own_crc(record[4..]))
  }

  for edit file in second {
    file.records = file.records.map(record => with_own_crc(record[4..]))
  }

  _ = tapcard.load(6, 7, first)
  expect tapcard.load(6, 7, second) fails :another_load(7)
}

test "the largest card takes a load of half of its pages" {
  folders = [Folder { name: "a", files: [fixed("b", 124, 256), fixed("c", 1, 256)] }]
  files = [NewFile { path: "a/b", records: List.filled_by(124, index => filled(256, index + 1)) }]
  with Chip = formatted(folders, 256, 256) {
    expect tapcard.load(6, 7, files, leave_spares: 3) fails :too_few_spare_pages(short)
      and short == Shortage { needed: 128, available: 127 }

    while tapcard.load(6, 7, files).progress != :done {}
    expect tapcard.inspect(tap => tap.records("a/b")) == files[0].records
  }
}

// It changes a page in each of five pages of the map, and the layout's least number is 2.
test "a load keeps enough spares for the pages of the map that its last tap copies" {
  folders = [Folder { name: "a", files: [fixed("b", 79, 16)] }]
  records = List.filled_by(79, index => filled(16, Int(index % 16 < 3)))
  files = [NewFile { path: "a/b", records }]
  with Chip = formatted(folders, 108, 16) {
    expect tapcard.load(7, 7, files) fails :too_few_spare_pages(Shortage {
      needed: 22,
      available: 21,
    })
  }

  with Chip = formatted(folders, 109, 16) {
    while tapcard.load(7, 7, files).progress != :done {}
    expect tapcard.inspect(tap => tap.records("a/b")) == records
  }
}
