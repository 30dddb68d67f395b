const tiny = Geometry { page_size: 16, page_count: 4 }

fn page_filled_with(byte: u8) -> List<u8> { List.filled(16, byte) }

fn Card.put(edit self, page: Size, byte: u8) {
  with Chip = edit self { Chip.write(page, page_filled_with(byte)) }
}

fn Card.get(edit self, page: Size) -> List<u8> {
  var bytes = page_filled_with(0)
  with Chip = edit self { Chip.read(page, edit bytes) }
  bytes
}

test "a page holds what was written, and the calls are counted" {
  var card = Card.new(tiny)
  card.put(2, 7)
  expect card.get(2) == page_filled_with(7) and card.get(3) == page_filled_with(0xff)
  expect card.writes == 1 and card.reads == 2
}

test "a pull harms only the page that's being written, and ends the tap" (tear: Tear) {
  var card = Card.new(tiny)
  card.pull_after(1, tear)
  card.put(0, 1)
  expect card.put(1, 2) fails Pulled {}
  expect card.put(2, 3) fails Pulled {}
  expect card.get(0) fails Pulled {}

  card.present()
  expect card.get(0) == page_filled_with(1)
    and card.memory[32..] == page_filled_with(0xff) + page_filled_with(0xff)
}

fn torn(tear: Tear) -> List<u8> {
  var page = page_filled_with(0x03)
  leave(edit page, page_filled_with(0x05), tear)
  page
}

test "each tear leaves what it says" {
  expect torn(:old_bytes) == page_filled_with(3) and torn(:new_bytes) == page_filled_with(5)
  expect torn(:first_bytes(2))[..4] == [5, 5, 3, 3]
    and torn(:first_bytes(99)) == page_filled_with(5)
  expect torn(:erased) == page_filled_with(0xff)
  expect Set.of(torn(:mixed_bits(1))) == Set.of([u8(1), 3, 5, 7])
  expect torn(:noise(1)) != torn(:noise(2))
}

test "a card can be restored from its memory" {
  var card = Card.new(tiny)
  card.put(1, 9)
  var restored = Card.from_memory(tiny, card.memory) else panic("the size is right")
  expect restored.get(1) == page_filled_with(9)
  expect Card.from_memory(tiny, page_filled_with(0)) is none
}
