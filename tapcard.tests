import ./chip { Geometry }
import ./simulated { Card }

const geometry = Geometry { page_size: 32, page_count: 32 }

fn crew_folders() -> List<Folder> {
  [Folder { name: "route", files: [fixed("stops", 10, 4), fixed("name", 1, 40)] }]
}

fn crew_card() -> Card {
  var card = Card.new(geometry)
  _ = with Chip = edit card { format(crew_folders(), 4) }
  card
}

test "a new card lists its folders, and its records are zeros" with Chip = crew_card() {
  expect inspect(tap => tap.folders) == crew_folders()
  expect inspect(tap => tap.records("route/stops")) == List.filled(10, List.filled(4, u8(0)))
}

test "formatting accounts for the whole card" with Chip = Card.new(geometry) {
  expect inspect(tap => tap.folders) fails :not_formatted
  expect format(crew_folders(), 26) fails :card_too_small(Shortage { needed: 33, available: 32 })
  expect format(
    [Folder { name: "a", files: [fixed("b", 32_768, 65_536)] }],
    0,
  ) fails :card_too_small(_)

  expect Chip.writes == 0
  expect format(crew_folders(), 25)
    == Space { file_bytes: 80, overhead_bytes: 144, spare_pages: 25 }
}

test "a record is read in its own tap and in the next" with Chip = crew_card() {
  _ = update(1, (edit tap) => {
    tap.write("route/stops", 9, "Pier")
    expect tap.record("route/stops", 9) == "Pier".bytes
  })

  expect inspect(tap => tap.record("route/stops", 9)) == "Pier".bytes
  expect inspect(tap => tap.record("route/stops", 8)) == [0, 0, 0, 0]
}

test "a bad path, index or size is refused" with Chip = crew_card() {
  receipt = update(0, (edit tap) => {
    expect tap.write("route/gone", 0, "Pier") fails :no_such_file("route/gone")
    expect tap.write("route/stops", 10, "Pier") fails :no_such_record("route/stops", 10)
    expect tap.write("route/stops", -1, "Pier") fails :no_such_record("route/stops", -1)
    expect tap.write("route/stops", 0, "Bay") fails :wrong_record_size("route/stops", 4)
    expect tap.record("route/stops", each(-1, 10)) fails :no_such_record(_, _)
  })

  expect receipt.writes == 0
}

data OffDuty {}

test "nothing is written if the caller's own code fails" with Chip = crew_card() {
  before = Chip.memory
  expect update(9, (edit tap) => {
    tap.write("route/stops", 0, "Pier")
    fail OffDuty {}
  }) fails OffDuty {}

  expect Chip.memory == before
}
