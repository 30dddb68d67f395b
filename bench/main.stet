// Times taps on a crew's card, and on the largest card that the format allows.

import random { Rng }

import tapcard { File, Folder, NewFile, Tap, counter, cyclic, fixed }
import tapcard/chip { Chip, Geometry }
import tapcard/simulated { Card }

type Workload = check_and_trip(tapcard.RecordSize) | one_large_record | many_counters

const large_record = 32_000
const counters = 4000

fn Workload.files(self) -> List<File> {
  match self {
    :check_and_trip(size) => [fixed("stops", 80, 16), cyclic("checks", 64, size), counter("trips")]
    :one_large_record => [fixed("all", 1, large_record)]
    :many_counters => List.filled_by(counters, index => counter("{index}"))
  }
}

fn Workload.perform(self, edit tap: Tap, edit rng: Rng) {
  match self {
    :check_and_trip(size) => {
      tap.append("crew/checks", rng.bytes(size))
      tap.add("crew/trips", 1)
    }
    :one_large_record => tap.write("crew/all", 0, rng.bytes(large_record))
    :many_counters => for index in 0..counters { tap.add("crew/{index}", 1) }
  }
}

fn measure(workload: Workload, geometry: Geometry, taps: Size) {
  var card = Card.new(geometry), rng = random.new(1)
  _ = with Chip = edit card {
    tapcard.format([Folder { name: "crew", files: workload.files() }], 8)
  }

  (reads, writes) = (card.reads, card.writes)
  start = Clock.monotonic()
  with Chip = edit card {
    for _ in 0..taps {
      _ = tapcard.update(256, (edit tap) => workload.perform(edit tap, edit rng))
    }
  }

  micros = (Clock.monotonic() - start).micros()
  report(
    "{card.memory.size / 1024} KB, {workload}",
    card.writes - writes,
    card.reads - reads,
    micros,
    taps,
  )
}

// Loads that many fixed files, each with these records, and with that many writes in a tap.
fn measure_load(files: Size, records: tapcard.Records, geometry: Geometry, allowance: Size) {
  var card = Card.new(geometry), rng = random.new(1), taps = 1
  layout = List.filled_by(files, index => fixed("{index}", records.count, records.size))
  _ = with Chip = edit card { tapcard.format([Folder { name: "crew", files: layout }], 0) }
  contents = layout.map(file => NewFile {
    path: "crew/{file.name}",
    records: List.filled_by(records.count, _ => rng.bytes(records.size)),
  })

  (reads, writes) = (card.reads, card.writes)
  start = Clock.monotonic()
  with Chip = edit card {
    while tapcard.load(allowance, 1, contents).progress != :done { taps += 1 }
  }

  micros = (Clock.monotonic() - start).micros()
  title = "{card.memory.size / 1024} KB, a load of {files} x {records.count} records in {taps} taps"
  report(title, card.writes - writes, card.reads - reads, micros, taps)
}

// Fills a file with random records twice, and wipes the first ones with that many writes in a tap.
fn measure_wipe(size: tapcard.RecordSize, geometry: Geometry, allowance: Size) {
  var card = Card.new(geometry), rng = random.new(1), taps = 1
  with Chip = edit card {
    _ = tapcard.format([Folder { name: "crew", files: [fixed("all", 1, size)] }], 0)
    for _ in 0..2 {
      _ = tapcard.update(256, (edit tap) => tap.write("crew/all", 0, rng.bytes(size)))
    }
  }

  (reads, writes) = (card.reads, card.writes)
  start = Clock.monotonic()
  with Chip = edit card {
    while not tapcard.wipe(allowance).is_done { taps += 1 }
  }

  micros = (Clock.monotonic() - start).micros()
  title = "{card.memory.size / 1024} KB, a wipe of {size} bytes in {taps} taps"
  report(title, card.writes - writes, card.reads - reads, micros, taps)
}

fn report(title: Str, writes: Int, reads: Int, micros: Int, taps: Size) {
  costs = [(writes, "writes"), (reads, "reads"), (micros, "us")].map(
    ((total, unit)) => "{(F64(total) / F64(taps)).to_fixed(2)} {unit}"
  )

  Console.print("{title}: {costs.join(", ")} a tap")
}

fn main() {
  for size in [16, 20, 32] {
    measure(:check_and_trip(size), Geometry { page_size: 32, page_count: 128 }, 100_000)
  }

  largest = Geometry { page_size: 256, page_count: 256 }
  measure(:one_large_record, largest, 200)
  measure(:many_counters, largest, 200)
  measure_load(
    1,
    tapcard.Records { count: 62, size: 16 },
    Geometry { page_size: 32, page_count: 128 },
    6,
  )
  measure_load(1, tapcard.Records { count: 31_744, size: 1 }, largest, 6)
  measure_load(5000, tapcard.Records { count: 1, size: 2 }, largest, 6)
  measure_wipe(large_record, largest, 6)
}
