import ../simulated { Card, Tear }

const small = Geometry { page_size: 16, page_count: 40 }

const small_page_tears: List<Tear> = [
  :old_bytes,
  :new_bytes,
  :first_bytes(3),
  :first_bytes(15),
  :erased,
  :mixed_bits(1),
  :noise(1),
]

// This is 20 pages, so the map has two.
fn starting_bytes() -> List<u8> { List.filled_by(320, at => u8(at % 251)) }

fn card_with_volume(geometry: Geometry = small) -> Card {
  var card = Card.new(geometry)
  with Chip = edit card { format(starting_bytes()) }
  card
}

// Returns what the next reader would see, or none for a blank card.
fn shown_bytes(card: Card) -> List<u8>? {
  var again = copy card
  again.present()
  with Chip = edit again {
    volume = open() catch :not_formatted { return none }
    volume.read(0, volume.size())
  }
}

fn with_page(card: Card, page: Size, bytes: [u8]) -> Card {
  require bytes.size == card.geometry.page_size

  var changed = copy card
  with Chip = edit changed { Chip.write(page, bytes) }
  changed
}

test "any range of a formatted card reads back" (a: u16, b: u16) with Chip = card_with_volume() {
  start = Int(a) % 321
  size = Int(b) % (321 - start)
  expect open().read(start, size) == starting_bytes()[start..start + size]
}

test "a card in use has to be erased before it's formatted again" with Chip = card_with_volume() {
  expect format(starting_bytes()) fails :already_formatted
  erase()
  expect open() fails :not_formatted
  format(starting_bytes())
}

test "contents that don't fit are refused" with Chip = Card.new(small) {
  expect count_spares(small, 20, 17) fails :card_too_small(Shortage { needed: 41, available: 40 })
  expect count_spares(small, 20, 16) == 16
  expect format(List.filled(36 * 16, u8(0))) fails :card_too_small(_)
  expect Chip.writes == 0
  format(List.filled(35 * 16, u8(0)))
}

test "a root of 16 bytes keeps track of 144 pages" {
  geometry = Geometry { page_size: 16, page_count: 256 }
  expect count_spares(geometry, 144, 0) == 101
  expect count_spares(geometry, 145, 0) fails :pages_too_small
}

test "a card that's pulled while it's formatted is blank or complete" {
  var card = Card.new(small)
  card.pull_after(each(0..30), each(small_page_tears))
  with Chip = edit card { format(starting_bytes()) } catch problem {
    expect shown_bytes(card) is none
      or (problem == :unconfirmed and shown_bytes(card) == starting_bytes())
    return
  }

  expect shown_bytes(card) == starting_bytes()
}

test "a map that names a root, a missing page or one page twice is damaged" {
  var map = List.filled_by(16, page => u8(2 + page))
  map[5] = each(u8(1), u8(40), u8(3), u8(22))
  expect shown_bytes(with_page(card_with_volume(), 22, map)) fails :damaged
}

test "two roots that aren't neighbors are damaged, and can still be erased" {
  stray = Root { generation: 9, data_pages: 20, map_homes: [22, 23], patches: [] }
  var card = with_page(card_with_volume(), 1, stray.encode(small))
  expect shown_bytes(card) fails :damaged
  with Chip = edit card { erase() }
  expect shown_bytes(card) is none
}

type Start = Int where 0 <= it < 320
data Change { start: Start, bytes: List<u8> }

fn Change.fitted(self) -> [u8] { @bytes.first_items(320 - @start) }

fn apply(changes: [Change], allowance: Size = 99) -> Outcome {
  var volume = open()
  for change in changes { volume.write(change.start, change.fitted()) }
  volume.commit(allowance)
}

fn after_changes(contents: [u8], changes: [Change]) -> List<u8> {
  var bytes = copy contents
  for change in changes {
    for at, byte in change.fitted() { bytes[change.start + at] = byte }
  }

  bytes
}

fn fill(start: Start, size: Size, byte: u8) -> Change {
  Change { start, bytes: List.filled(size, byte) }
}

// This has a spare for every page.
const roomy = Geometry { page_size: 16, page_count: 46 }

type Taps = List<List<Change>> where it.size <= 8

test "a pull during any call shows all of a tap's changes or none" (taps: Taps, tear: Tear) {
  // A root of each size has room for 2, 8 and 18 patches.
  var card = card_with_volume(Geometry { ..roomy, page_size: each(16, 32, 64) })
  var before = starting_bytes()
  for changes in taps {
    after = after_changes(before, changes)
    var calls = 0
    loop {
      var pulled = copy card
      pulled.pull_after(calls, tear)
      _ = with Chip = edit pulled { apply(changes) } catch problem {
        expect problem is :pulled | :unconfirmed
        expect shown_bytes(pulled) == before
          or (problem == :unconfirmed and shown_bytes(pulled) == after)
        calls += 1
        continue
      }

      card = pulled
      card.present()
      break
    }

    expect shown_bytes(card) == after
    before = after
  }
}

test "a tap reads its own changes, and the card doesn't show them yet"
    with Chip = card_with_volume() {
  var volume = open()
  volume.write(15, [200, 201])
  expect volume.read(14, 4) == [14, 200, 201, 17]
  expect open().read(14, 4) == [14, 15, 16, 17]
}

test "a tap that changes nothing needs no allowance" with Chip = card_with_volume() {
  expect apply([fill(5, 1, 5)], 0).writes == 0
}

test "an update is refused untouched if it's one write over the allowance"
    with Chip = card_with_volume() {
  writes = Chip.writes
  expect apply([fill(0, 64, 255)], 5) fails :over_allowance(Shortage { needed: 6, available: 5 })
  expect Chip.writes == writes
  expect apply([fill(0, 64, 255)], 6).writes == 6 and Chip.writes == writes + 6
}

test "an update is refused untouched if it's one spare page short" with Chip = card_with_volume() {
  writes = Chip.writes
  expect apply([fill(0, 256, 255)]) fails :too_few_spare_pages(Shortage {
    needed: 17,
    available: 16,
  })

  expect Chip.writes == writes

  // The same spares serve every tap, and the generation wraps along the way.
  for byte in 0..300 { expect apply([fill(0, 240, u8(byte % 2))]).writes == 17 }
  expect open().read(239, 2) == [1, 240]
}

test "of two taps that overlap, the one that commits second is refused"
    with Chip = card_with_volume() {
  var slow = open()
  slow.write(0, List.filled(16, u8(1)))
  _ = apply([fill(32, 16, 2)])
  expect slow.commit(99) fails :card_changed
  expect open().read(0, 320) == after_changes(starting_bytes(), [fill(32, 16, 2)])
}

test "a card that's pulled while it's erased never goes back to an older state" {
  var card = card_with_volume()
  for tap in 0..each(1, 2) {
    _ = with Chip = edit card { apply([fill(0, 16, u8(tap))]) }
  }

  before = shown_bytes(card)
  card.pull_after(each(0..5), each(small_page_tears))
  with Chip = edit card { erase() } catch problem {
    expect shown_bytes(card) == before or (problem == :unconfirmed and shown_bytes(card) is none)
    return
  }

  expect shown_bytes(card) is none
}

test "a few bytes ride in the root, and stay there over later taps" with Chip = card_with_volume() {
  expect apply([fill(3, 1, 200)], 1) == Outcome { writes: 1, copied: [] }
  expect apply([fill(300, 1, 201)], 1) == Outcome { writes: 1, copied: [] }
  expect apply([fill(3, 1, 202)], 1) == Outcome { writes: 1, copied: [] }
  expect open().read(0, 320)
    == after_changes(starting_bytes(), [fill(3, 1, 202), fill(300, 1, 201)])
}

test "a byte that's put back gives up its patch" with Chip = card_with_volume() {
  _ = apply([fill(3, 1, 200)])
  expect apply([fill(3, 1, 3)]).writes == 1 and open().root.patches == []
}

test "a copied page's new home rides in the root, until the root is full"
    with Chip = card_with_volume() {
  expect apply([fill(0, 16, 200)]).copied == [0]
  expect apply([fill(16, 16, 200)]).copied == [1]
  expect apply([fill(32, 16, 200)]).copied == [2, 20]
  expect open().root.patches == []
}

// The root has room for two patches, and the first two taps fill it with their pages' new homes.
test "a page that goes back to its old home makes room in the root" with Chip = card_with_volume() {
  earlier = [fill(0, 16, 200), fill(16, 16, 200)]
  for change in earlier { _ = apply([change]) }

  changes = [fill(16, 16, 201), fill(300, 1, 202)]
  expect apply(changes, 2) == Outcome { writes: 2, copied: [1] }
  expect open().read(0, 320) == after_changes(after_changes(starting_bytes(), earlier), changes)
}

test "a patch outside the volume is damage" {
  patch = each(Patch { page: 22, offset: 0, value: 0 }, Patch { page: 0, offset: 16, value: 0 })
  root = Root { generation: 1, data_pages: 20, map_homes: [22, 23], patches: [patch] }
  expect shown_bytes(with_page(card_with_volume(), 1, root.encode(small))) fails :damaged
}

// A root that lacks only one bit could be finished by the start of any later write to its page.
test "a nearly whole root can't come back once its spare pages have been reused" {
  var first = card_with_volume()
  _ = with Chip = edit first { apply([fill(0, 16, 201)]) }
  whole_root = copy first.memory[16..32]
  var torn_root = copy whole_root
  torn_root[15] ^= 1

  var card = with_page(first, 1, torn_root)
  card.pull_after(each(0..12), :old_bytes)
  _ = with Chip = edit card { apply([fill(32, 16, 202)]) } catch _ {
    if card.memory[16..32] == torn_root {
      card.present()
      expect shown_bytes(with_page(card, 1, whole_root)) == shown_bytes(first)
    }

    return
  }

  expect shown_bytes(card) == after_changes(starting_bytes(), [fill(32, 16, 202)])
}

test "a nearly whole root can't come back over a format that was pulled" {
  var first = card_with_volume()
  page = each(0, 1)
  if page == 1 {
    _ = with Chip = edit first { apply([fill(0, 1, 201)]) }
  }

  whole_root = copy first.memory[page * 16..(page + 1) * 16]
  var torn_root = copy whole_root
  torn_root[15] ^= 1

  var card = with_page(with_page(first, page, torn_root), 1 - page, blank_page(small))
  card.pull_after(each(0..12), :old_bytes)
  with Chip = edit card { expect format(List.filled(320, u8(9))) fails :pulled }

  card.present()
  if card.memory[page * 16..(page + 1) * 16] == torn_root {
    expect shown_bytes(with_page(card, page, whole_root)) == shown_bytes(first)
  }
}

test "clearing a torn root counts against the allowance, and only a copy needs it" {
  with Chip = with_page(card_with_volume(), 1, List.filled(16, u8(7))) {
    expect apply([fill(0, 16, 200)], 2) fails :over_allowance(Shortage { needed: 3, available: 2 })
    expect if each(true, false) {
      apply([fill(0, 16, 200)], 3).writes == 3
    } else {
      apply([fill(0, 1, 200)], 1).writes == 1
    }
  }
}
