// Reads and makes a card's memory by hand, without the file system's help.

import ../simulated { Card }

pub fn page_of(card: Card, page: Size) -> List<u8> {
  size = card.geometry.page_size
  copy card.memory[page * size..(page + 1) * size]
}

// Returns a card of the same geometry that holds this memory.
pub fn with_memory(card: Card, take memory: List<u8>) -> Card {
  Card.from_memory(card.geometry, memory) else panic("the size is the same")
}
