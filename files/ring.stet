// The order of a cyclic file's records in its slots.
//
// One number says both how many records there are and which is the oldest. It counts the appends,
// and goes back to the capacity when it would reach twice that. So an append changes one slot, and
// usually just one byte of the position.

import ./directory { RecordCount }

pub data Ring { capacity: RecordCount, position: u16 } where position < 2 * capacity

// Returns the order of a file whose slots are all in use, from first to last.
pub fn full(capacity: RecordCount) -> Ring { Ring { capacity, position: u16(capacity) } }

pub fn Ring.size(self) -> Size { min(Int(@position), @capacity) }

// Returns the slot of a record, where record 0 is the oldest.
pub fn Ring.slot(self, index: Size) -> Size {
  require index < @size()

  slot = @oldest_slot() + index
  if slot < @capacity { slot } else { slot - @capacity }
}

fn Ring.oldest_slot(self) -> Size { Int(@position) - @size() }

// Returns the slot for the next record.
pub fn Ring.next_slot(self) -> Size {
  if @position < @capacity { @position } else { @oldest_slot() }
}

pub fn Ring.after_append(self) -> Ring {
  next = Int(@position) + 1
  Ring { ..self, position: u16(if next < 2 * @capacity { next } else { @capacity }) }
}

// Returns the records from oldest to newest, given the bytes of the slots that are in use.
pub fn Ring.in_order(self, slots: [u8], record_size: Size) -> List<List<u8>> {
  require slots.size >= @size() * record_size

  claim result.size == @size()
  claim every index in 0..@size() {
    result[index] == slots[@slot(index) * record_size..@slot(index) * record_size + record_size]
  }

  List.filled_by(@size(), index => {
    start = @slot(index) * record_size
    copy slots[start..start + record_size]
  })
}

// The records from oldest to newest, given what each slot holds.
pub spec fn Ring.history(self, slots: [List<u8>]) -> [List<u8>] {
  range_list(0, @size()).map(index => slots[@slot(index)])
}

// An append puts the record last. It drops exactly the oldest if the ring is full, and else
// nothing.
pub proof fn append_drops_only_the_oldest(ring: Ring, slots: [List<u8>], record: List<u8>) {
  require slots.size == ring.capacity

  spec before = ring.history(slots)
  spec after = ring.after_append().history(slots.with_item_at(ring.next_slot(), record))
  claim after == (if before.size == ring.capacity { before[1..] } else { before }) + [record]
}
