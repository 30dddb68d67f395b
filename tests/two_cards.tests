// Edits a tap while another card is the one at the reader.

import tapcard { Folder, Tap, counter }

import ../chip { Chip, Geometry }
import ../simulated { Card }
import ./crew { crew_card, crew_folders, filled, formatted, route, update_to }

// Until it counts a trip, this has the very same commit records as the crew's card.
fn second_card(trips: Size) -> Card {
  var card = formatted(crew_folders(), 128)
  with Chip = edit card {
    _ = update_to(route(101))
    for _ in 0..trips {
      _ = tapcard.update(99, (edit tap) => tap.add("crew/trips", 1))
    }
  }

  expect (card.memory[..64] == crew_card().memory[..64]) == (trips == 0)
  card
}

fn write_stops(edit tap: Tap, stops: [List<u8>]) {
  for index, stop in stops { tap.write("route/stops", index, stop) }
}

test "a stop that's written from another card doesn't spoil its neighbor" with Chip = crew_card() {
  var second = second_card(each(0, 5))
  before = (Chip.memory, copy second.memory)
  expect tapcard.update(99, (edit tap) => {
    with Chip = edit second { tap.write("route/stops", 3, filled(16, 200)) }
  }) fails :card_changed

  expect (Chip.memory, second.memory) == before
}

test "stops that are written from the card that has them aren't silently lost"
    with Chip = crew_card() {
  var second = second_card(each(0, 5))
  before = (Chip.memory, copy second.memory)
  expect tapcard.update(99, (edit tap) => {
    with Chip = edit second { write_stops(edit tap, route(101)[1].records) }
  }) fails :card_changed

  expect (Chip.memory, second.memory) == before
}

test "stops can be read from another card inside an update, and written back at its own"
    with Chip = crew_card() {
  second = second_card(each(0, 5))
  _ = tapcard.update(99, (edit tap) => {
    stops = with Chip = copy second { tapcard.inspect(other => other.records("route/stops")) }
    write_stops(edit tap, stops)
  })

  expect tapcard.inspect(tap => tap.records("route/stops")) == route(101)[1].records
}

// With pages of 16 bytes, a count this large is copied, so it isn't in the commit record.
fn card_with_count(count: Int) -> Card {
  var card = formatted([Folder { name: "crew", files: [counter("trips")] }], 8, 16)
  _ = with Chip = edit card {
    tapcard.update(99, (edit tap) => tap.add("crew/trips", count))
  }

  card
}

test "another card's full counter doesn't pass for this one's"
    with Chip = card_with_count(0x0101_0101) {
  full = card_with_count(4_294_967_295)
  expect full.memory[..32] == Chip.memory[..32]
  expect tapcard.update(99, (edit tap) => {
    with Chip = copy full { tap.add("crew/trips", 1) }
  }) fails :card_changed
}

test "a card of another size isn't read as if it were this one" with Chip = crew_card() {
  (page_size, page_count) = each((16, 256), (64, 64), (32, 4))
  other = Card.new(Geometry { page_size, page_count })
  expect tapcard.update(99, (edit tap) => {
    with Chip = copy other { tap.write("route/stops", 3, filled(16, 200)) }
  }) fails :card_changed

  expect tapcard.inspect(tap => {
    with Chip = copy other { tap.record("route/stops", 3) }
  }) fails :card_changed
}
