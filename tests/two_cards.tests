// Edits a tap while another card is the one at the reader.

import random { Rng }

import tapcard { File, Folder, Problem, Tap, counter }

import ../chip { Chip, Geometry }
import ../simulated { Card }
import ./cards { with_memory }
import ./crew { crew_card, crew_folders, filled, formatted, route, update_to }
import ./model { Edit, perform, random_card, random_edit, random_file, random_taps }

// Until it counts a trip, this has the very same commit records as the crew's card.
fn second_card(trips: Size) -> Card {
  var card = formatted(crew_folders(), 128)
  with Chip = edit card {
    _ = update_to(route(101))
    for _ in 0..trips {
      _ = tapcard.update(99, (edit tap) => tap.add("crew/trips", 1))
    }
  }

  expect (card.memory[..64] == crew_card().memory[..64]) == (trips == 0)
  card
}

fn write_stops(edit tap: Tap, stops: [List<u8>]) {
  for index, stop in stops { tap.write("route/stops", index, stop) }
}

test "a stop that's written from another card doesn't spoil its neighbor" with Chip = crew_card() {
  var second = second_card(each(0, 5))
  before = (Chip.memory, copy second.memory)
  expect tapcard.update(99, (edit tap) => {
    with Chip = edit second { tap.write("route/stops", 3, filled(16, 200)) }
  }) fails :card_changed

  expect (Chip.memory, second.memory) == before
}

test "stops that are written from the card that has them aren't silently lost"
    with Chip = crew_card() {
  var second = second_card(each(0, 5))
  before = (Chip.memory, copy second.memory)
  expect tapcard.update(99, (edit tap) => {
    with Chip = edit second { write_stops(edit tap, route(101)[1].records) }
  }) fails :card_changed

  expect (Chip.memory, second.memory) == before
}

test "stops can be read from another card inside an update, and written back at its own"
    with Chip = crew_card() {
  second = second_card(each(0, 5))
  _ = tapcard.update(99, (edit tap) => {
    stops = with Chip = copy second { tapcard.inspect(other => other.records("route/stops")) }
    write_stops(edit tap, stops)
  })

  expect tapcard.inspect(tap => tap.records("route/stops")) == route(101)[1].records
}

// With pages of 16 bytes, a count this large is copied, so it isn't in the commit record.
fn card_with_count(count: Int) -> Card {
  var card = formatted([Folder { name: "crew", files: [counter("trips")] }], 8, 16)
  _ = with Chip = edit card {
    tapcard.update(99, (edit tap) => tap.add("crew/trips", count))
  }

  card
}

test "another card's full counter doesn't pass for this one's"
    with Chip = card_with_count(0x0101_0101) {
  full = card_with_count(4_294_967_295)
  expect full.memory[..32] == Chip.memory[..32]
  expect tapcard.update(99, (edit tap) => {
    with Chip = copy full { tap.add("crew/trips", 1) }
  }) fails :card_changed
}

test "another card's empty history doesn't pass for this one's" with Chip = crew_card() {
  _ = tapcard.update(99, (edit tap) => {
    for value in 1..=3 { tap.append("crew/checks", filled(20, value)) }
    tap.append("crew/log", filled(8, 1))
    tap.add("crew/trips", 16_843_009)
  })

  zeros = with_memory(crew_card(), filled(4096, 0))
  writes = Chip.writes
  expect tapcard.update(99, (edit tap) => {
    with Chip = copy zeros { tap.append("crew/checks", filled(20, 4)) }
    _ = tap.record("crew/checks", 1)
  }) fails :card_changed

  expect Chip.writes == writes
}

test "a card of another size isn't read as if it were this one" with Chip = crew_card() {
  (page_size, page_count) = each((16, 256), (64, 64), (32, 4))
  other = Card.new(Geometry { page_size, page_count })
  expect tapcard.update(99, (edit tap) => {
    with Chip = copy other { tap.write("route/stops", 3, filled(16, 200)) }
  }) fails :card_changed

  expect tapcard.inspect(tap => {
    with Chip = copy other { tap.record("route/stops", 3) }
  }) fails :card_changed
}

// Returns the same card at a later time, an unrelated one, or one that has the very same commit
// records and differs in a few bytes or in many.
fn random_other(edit rng: Rng, card: Card, files: [File]) -> Card {
  if rng.chance(0.4) {
    var other = if rng.chance(0.5) { copy card } else { random_card(edit rng, copy files) }
    _ = random_taps(edit other, edit rng, files)
    return other
  }

  var memory = copy card.memory
  chance_of_change = [0.01, 0.1, 1.0][rng.below(3)]
  for at in 2 * card.geometry.page_size..memory.size {
    if rng.chance(chance_of_change) { memory[at] = u8(rng.below(256)) }
  }

  with_memory(card, memory)
}

// Opens an update on the card, and makes each edit with the card that's beside it at the reader.
// Returns the update's problem, if it had one. A caller that's `lenient` skips an edit that the
// file's own state refuses.
fn update_from(edit card: Card, edits: [(Edit, Card)], is_lenient: Bool) -> Problem? {
  _ = with Chip = edit card {
    tapcard.update(99, (edit tap) => {
      for (change, at_reader) in edits {
        with Chip = copy at_reader { perform(edit tap, change) } catch problem {
          if not (is_lenient and problem is :count_out_of_range(_) | :damaged) { fail problem }
        }
      }
    })
  } catch problem {
    return problem
  }

  none
}

test "whichever cards its edits read, an update does just what it would alone, or says so" (
  seed: u64,
) {
  set_time_limit(120s)
  var rng = random.new(seed)
  files = List.filled_by(1 + rng.below(6), index => random_file(edit rng, "{index}"))
  var card = random_card(edit rng, files)
  for _ in 0..10 {
    _ = random_taps(edit card, edit rng, files)
    edits = List.filled_by(1 + rng.below(4), _ => {
      at_reader = if rng.chance(0.5) { copy card } else { random_other(edit rng, card, files) }
      (random_edit(edit rng, files), at_reader)
    })

    is_lenient = rng.chance(0.5)
    var alone = copy card, mixed = copy card
    expected = update_from(edit alone, edits.map(((change, _)) => (change, card)), is_lenient)
    expect expected != :card_changed

    problem = update_from(edit mixed, edits, is_lenient)
    if problem == :card_changed {
      expect mixed.writes == card.writes
    } else {
      expect problem == expected and mixed.writes == alone.writes and mixed.memory == alone.memory
    }
  }
}
