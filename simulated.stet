// A card in memory, which can be pulled from the reader in the middle of any read or write.

pub module

import random

import ./chip { Chip, Geometry, Pulled }

// What an interrupted write leaves in its page.
pub type Tear =
  | old_bytes
  | new_bytes          // The write was stored, but the reader never heard so.
  | first_bytes(Size)  // That many bytes are new, and the rest are old.
  | erased
  | mixed_bits(u64)  // Each bit is old or new, as this seed decides.
  | noise(u64)

type Presence = present | leaving(Size, Tear) | gone

pub type Card {
  pub readonly geometry: Geometry,
  pub readonly memory: List<u8>,

  // These count the calls that reached the card, including one that was interrupted.
  pub readonly reads: Size = 0,
  pub readonly writes: Size = 0,
  presence: Presence = :present,
}

const erased_byte: u8 = 0xff

// Returns a blank card.
pub fn Card.new(geometry: Geometry) -> Card {
  Card { geometry, memory: List.filled(geometry.page_size * geometry.page_count, erased_byte) }
}

// Returns a card with the `memory` that was saved from another, or none if its size is wrong.
pub fn Card.from_memory(geometry: Geometry, take memory: List<u8>) -> Card? {
  if memory.size != geometry.page_size * geometry.page_count { return none }
  Card { geometry, memory }
}

// Lets that many more reads and writes finish, and pulls the card away during the next.
pub fn Card.pull_after(edit self, calls: Size, tear: Tear) { @presence = :leaving(calls, tear) }

// Puts the card back at the reader, to stay.
pub fn Card.present(edit self) { @presence = :present }

// Counts down to the pull, and returns its tear if it comes during this call.
fn Card.begin_call(edit self) -> Tear? {
  match @presence {
    :present => none
    :gone => fail Pulled {}
    :leaving(calls, tear) if calls > 0 => {
      @presence = :leaving(calls - 1, tear)
      none
    }
    :leaving(_, tear) => {
      @presence = :gone
      tear
    }
  }
}

pub Card is Chip {
  fn describe(self) -> Geometry { @geometry }

  fn read(edit self, page: Size, edit into: [u8]) {
    tear = @begin_call()
    @reads += 1
    if tear is not none { fail Pulled {} }
    start = page * @geometry.page_size
    into.copy_from(@memory[start..start + @geometry.page_size])
  }

  fn write(edit self, page: Size, bytes: [u8]) {
    tear = @begin_call()
    @writes += 1
    start = page * @geometry.page_size
    leave(edit @memory[start..start + @geometry.page_size], bytes, tear else :new_bytes)
    if tear is not none { fail Pulled {} }
  }
}

fn leave(edit page: [u8], bytes: [u8], tear: Tear) {
  require bytes.size == page.size

  match tear {
    :old_bytes => {}
    :new_bytes => page.copy_from(bytes)
    :first_bytes(count) => page[..min(count, page.size)].copy_from(bytes.first_items(count))
    :erased => page.fill(erased_byte)
    :mixed_bits(seed) => {
      var rng = random.new(seed)
      for at, is_new in rng.bytes(page.size) {
        page[at] = (bytes[at] & is_new) | (page[at] & ~is_new)
      }
    }
    :noise(seed) => {
      var rng = random.new(seed)
      page.copy_from(rng.bytes(page.size))
    }
  }
}
