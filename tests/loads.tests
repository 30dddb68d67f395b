// Loads new routes onto a crew's card.

import tapcard { Folder, LoadReceipt, NewFile, Shortage, counter, cyclic, fixed }

import ../chip { Chip, Geometry }
import ../simulated { Card }

fn filled(size: Size, value: Int) -> List<u8> { List.filled(size, u8.wrap(value)) }

fn route(version: Int) -> List<NewFile> {
  [
    NewFile { path: "route/name", records: [filled(32, version)] },
    NewFile {
      path: "route/stops",
      records: List.filled_by(60, stop => filled(16, version + stop)),
    },
  ]
}

fn crew_folders() -> List<Folder> {
  [
    Folder { name: "route", files: [fixed("name", 1, 32), fixed("stops", 60, 16)] },
    Folder {
      name: "crew",
      files: [cyclic("checks", 30, 20), cyclic("log", 80, 8), counter("trips")],
    },
  ]
}

fn formatted(folders: [Folder], page_count: Size, page_size: Size = 32) -> Card {
  var card = Card.new(Geometry { page_size, page_count })
  _ = with Chip = edit card { tapcard.format(folders, 0) }
  card
}

// Writes the files in one ordinary update.
fn update_to(files: [NewFile]) -> Size {
  receipt = tapcard.update(99, (edit tap) => {
    for file in files {
      for index, record in file.records { tap.write(file.path, index, record) }
    }
  })

  receipt.writes
}

fn crew_card() -> Card {
  var card = formatted(crew_folders(), 128)
  _ = with Chip = edit card { update_to(route(1)) }
  card
}

fn shown_route() -> List<NewFile> {
  tapcard.inspect(tap => {
    ["route/name", "route/stops"].map(path => NewFile { path, records: tap.records(path) })
  })
}

test "a load that would be accepted as an update finishes in its tap" with Chip = crew_card() {
  expect tapcard.load(34, route(101)) == LoadReceipt { writes: 34, progress: :done }
  expect shown_route() == route(101)
  expect tapcard.load(0, route(101)) == LoadReceipt { writes: 0, progress: :done }
}

test "a load that changes one stop takes two writes" with Chip = crew_card() {
  var files = route(1)
  files[1].records[7] = filled(16, 200)
  expect tapcard.load(6, files) == LoadReceipt { writes: 2, progress: :done }
  expect shown_route() == files
}

test "a load of the wrong files or records is refused, and writes nothing" with Chip = crew_card() {
  var few = route(101), many = route(101), short = route(101)
  _ = few[1].records.pop()
  many[1].records.push(filled(16, 1))
  short[1].records[59] = filled(15, 1)
  records = List.filled(30, filled(20, 1))
  writes = Chip.writes

  expect tapcard.load(6, []) fails :nothing_to_load
  expect tapcard.load(6, route(101) + route(101)) fails :repeated_file("route/name")
  expect tapcard.load(6, each(few, many)) fails :wrong_record_count("route/stops", 60)
  expect tapcard.load(6, short) fails :wrong_record_size("route/stops", 16)
  expect tapcard.load(6, [NewFile { path: "a/b", records }]) fails :no_such_file("a/b")
  for path in ["crew/checks", "crew/trips"] {
    expect tapcard.load(6, [NewFile { path, records }]) fails :wrong_kind(named) and named == path
  }

  expect Chip.writes == writes
}
