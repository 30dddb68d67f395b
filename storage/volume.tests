import ../simulated { Card, Tear }

const small = Geometry { page_size: 16, page_count: 40 }

const tears: List<Tear> = [
  :old_bytes,
  :new_bytes,
  :first_bytes(3),
  :first_bytes(15),
  :erased,
  :mixed_bits(1),
  :noise(1),
]

// This is 20 pages, so the map has two.
fn first_contents() -> List<u8> { List.filled_by(320, at => u8(at % 251)) }

fn formatted(geometry: Geometry = small) -> Card {
  var card = Card.new(geometry)
  with Chip = edit card { format(first_contents(), 0) }
  card
}

// Returns what the next reader would see, or none for a blank card.
fn shown(card: Card) -> List<u8>? {
  var again = copy card
  again.present()
  with Chip = edit again {
    volume = open() catch :not_formatted { return none }
    volume.read(0, volume.size())
  }
}

fn with_page(card: Card, page: Size, bytes: [u8]) -> Card {
  var changed = copy card
  with Chip = edit changed { Chip.write(page, bytes) }
  changed
}

test "any range of a formatted card reads back" (a: u16, b: u16) with Chip = formatted() {
  start = Int(a) % 321
  size = Int(b) % (321 - start)
  expect open().read(start, size) == first_contents()[start..start + size]
}

test "a card in use has to be erased before it's formatted again" with Chip = formatted() {
  expect format(first_contents(), 0) fails :already_formatted
  erase()
  expect open() fails :not_formatted
  format(first_contents(), 0)
}

test "contents that don't fit are refused" with Chip = Card.new(small) {
  expect format(first_contents(), 17) fails :card_too_small(Shortage { needed: 41, available: 40 })
  expect Chip.writes == 0
  format(first_contents(), 16)
}

test "a root of 16 bytes keeps track of 144 pages" {
  geometry = Geometry { page_size: 16, page_count: 256 }
  expect check_fit(geometry, 144, 0) succeeds
  expect check_fit(geometry, 145, 0) fails :pages_too_small
}

test "a card that's pulled while it's formatted is blank or complete" {
  var card = Card.new(small)
  card.pull_after(each(0..30), each(tears))
  with Chip = edit card { format(first_contents(), 0) } catch problem {
    expect shown(card) is none or (problem == :unconfirmed and shown(card) == first_contents())
    return
  }

  expect shown(card) == first_contents()
}

test "a map that names a root, a missing page or one page twice is damaged" {
  var map = List.filled_by(16, page => u8(2 + page))
  map[5] = each(u8(1), u8(40), u8(3), u8(22))
  expect shown(with_page(formatted(), 22, map)) fails :damaged
}

test "two roots that aren't neighbors are damaged, and can still be erased" {
  stray = Root { generation: 9, data_pages: 20, map_homes: [22, 23], patches: [] }
  var card = with_page(formatted(), 1, stray.encode(small))
  expect shown(card) fails :damaged
  with Chip = edit card { erase() }
  expect shown(card) is none
}
