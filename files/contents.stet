// What a volume's bytes mean as files, and what each call should do to one. Only claims use this.

import ../chip { PageSize }
import ../storage/image { Image }
import ../storage/volume { overwritten }
import ./directory { Records }
import ./layout { Area, Place, Span, are_apart }
import ./ring { Ring }

// A history's records go from oldest to newest.
pub spec type Contents =
  | fixed(List<List<u8>>)
  | cyclic(Records, List<List<u8>>)
  | counter(Int)
  | damaged

// Each of these returns none if the call should be refused.

pub spec fn Contents.after_write(self, index: Int, record: [u8]) -> Contents? {
  :fixed(records) = self else return none
  if not (0 <= index < records.size) or record.size != records[index].size { return none }
  Contents.fixed(records.with_item_at(index, record))
}

pub spec fn Contents.after_append(self, record: [u8]) -> Contents? {
  :cyclic(limits, records) = self else return none
  if record.size != limits.size { return none }
  Contents.cyclic(
    limits,
    (if records.size == limits.count { records[1..] } else { records }) + [record],
  )
}

pub spec fn Contents.after_add(self, amount: Int) -> Contents? {
  :counter(count) = self else return none
  if 0 <= count + amount <= 4_294_967_295 { Contents.counter(count + amount) } else { none }
}

pub spec fn Contents.records(self) -> List<List<u8>>? {
  match self {
    :fixed(records) | :cyclic(_, records) => records
    :counter(_) | :damaged => none
  }
}

pub spec fn Contents.record(self, index: Int) -> List<u8>? { (try @records()).get(index) }

pub spec fn Contents.count(self) -> Int? {
  if self is :counter(count) { count } else { none }
}

pub spec fn part(bytes: [u8], start: Int, size: Int) -> [u8] {
  range_list(0, size).map(offset => bytes.get(start + offset) else 0)
}

pub spec fn u16_at(bytes: [u8], at: Int) -> Int {
  Int(bytes.get(at) else 0) + 256 * Int(bytes.get(at + 1) else 0)
}

pub spec fn u32_at(bytes: [u8], at: Int) -> Int {
  u16_at(bytes, at) + 65_536 * u16_at(bytes, at + 2)
}

pub spec fn slots_in(bytes: [u8], area: Area) -> [List<u8>] {
  size = area.records.size
  range_list(0, area.records.count).map(slot => part(bytes, area.start + slot * size, size))
}

pub spec fn contents_at(bytes: [u8], place: Place) -> Contents {
  match place {
    :fixed(area) => :fixed(slots_in(bytes, area))
    :counter(at) => :counter(u32_at(bytes, at))
    :cyclic(area, at) => {
      position = u16_at(bytes, at)
      if position >= 2 * area.records.count { return :damaged }
      order = Ring { capacity: area.records.count, position: u16(position) }
      :cyclic(area.records, order.history(slots_in(bytes, area)))
    }
  }
}

pub spec fn directory_span(bytes: [u8]) -> Span {
  Span { start: u16_at(bytes, 0), end: u16_at(bytes, 0) + u16_at(bytes, 2) }
}

// Where the files are, according to the volume's own directory, or none if that's damaged.
pub spec fn places_in(bytes: [u8], page_size: PageSize) -> Map<Text, Place>? {
  if bytes.size < layout.header_size or directory_span(bytes).end > bytes.size { return none }
  listing = part(bytes, u16_at(bytes, 0), u16_at(bytes, 2))
  (_, files) = try layout.from_directory(listing, page_size)
  if files.directory_start != u16_at(bytes, 0) or files.pages * page_size != bytes.size {
    return none
  }

  files.places
}

// What a reader finds at this path, or none if there's no such file.
pub spec fn file_in(bytes: [u8], page_size: PageSize, path: Str) -> Contents? {
  contents_at(bytes, try (try places_in(bytes, page_size)).get(path))
}

// What a reader finds at this path on this card.
pub spec fn file_on(card: Image, path: Str) -> Contents? {
  file_in(try card.shown(), card.geometry.page_size, path)
}

// The volume's directory gives these places, which are apart from it and from each other.
pub spec fn has_places(bytes: [u8], page_size: PageSize, places: Map<Text, Place>) -> Bool {
  places_in(bytes, page_size) is some(found)
    and identical(found, places)
    and directory_span(bytes).is_within(layout.header_size, bytes.size)
    and are_apart(places, directory_span(bytes), bytes.size)
}

// The two volumes differ only in this file's own bytes.
pub spec fn differ_only_at(place: Place, before: [u8], after: [u8]) -> Bool {
  after.size == before.size and every at in 0..before.size {
    after[at] == before[at]
      or (place.number_span() is some(span) and span.start <= at < span.end)
      or (place.records_span() is some(span) and span.start <= at < span.end)
  }
}

proof fn same_slots(before: [u8], after: [u8], area: Area) {
  require every at in area.start..area.start + area.records.size * area.records.count {
    after.get(at) == before.get(at)
  }

  claim slots_in(after, area) == slots_in(before, area)
}

// Changing one file's bytes changes neither the directory nor any other file.
pub proof fn other_files_stay(
  before: [u8],
  after: [u8],
  page_size: PageSize,
  places: Map<Text, Place>,
  path: Str,
) {
  require has_places(before, page_size, places)
  require places.get(path) is some(place) and differ_only_at(place, before, after)
  claim has_places(after, page_size, places)
  claim every other: Text {
    other == path or file_in(after, page_size, other) == file_in(before, page_size, other)
  }

  prove part(after, u16_at(before, 0), u16_at(before, 2))
    == part(before, u16_at(before, 0), u16_at(before, 2))
  prove every other, place in places {
    other == path or contents_at(after, place) == contents_at(before, place)
  } by {
    if place is :fixed(area) | :cyclic(area, _) { same_slots(before, after, area) }
  }
}

pub proof fn slot_is_written(bytes: [u8], area: Area, slot: Int, record: [u8]) {
  require 0 <= slot < area.records.count, record.size == area.records.size
  require area.start + area.records.size * area.records.count <= bytes.size

  spec size = area.records.size
  spec after = overwritten(bytes, area.start + slot * size, record)
  claim slot * size + size <= size * area.records.count
  claim slots_in(after, area) == slots_in(bytes, area).with_item_at(slot, record)

  prove every other in 0..area.records.count {
    part(after, area.start + other * size, size)
      == if other == slot { record } else { part(bytes, area.start + other * size, size) }
  }
}

pub proof fn write_changes_one_record(before: [u8], area: Area, index: Int, record: [u8]) {
  require 0 <= index < area.records.count, record.size == area.records.size
  require area.start + area.records.size * area.records.count <= before.size

  spec after = overwritten(before, area.start + index * area.records.size, record)
  claim differ_only_at(:fixed(area), before, after)
  claim contents_at(before, :fixed(area)).after_write(index, record)
    == contents_at(after, :fixed(area))

  slot_is_written(before, area, index, record)
}

pub proof fn append_adds_one_record(
  before: [u8],
  area: Area,
  at: Size,
  order: Ring,
  record: [u8],
  position: [u8],
) {
  require record.size == area.records.size, at + 2 <= area.start
  require area.start + area.records.size * area.records.count <= before.size
  require order.capacity == area.records.count, order.position == u16_at(before, at)
  require position.size == 2, u16_at(position, 0) == order.after_append().position

  spec between = overwritten(before, area.start + order.next_slot() * area.records.size, record)
  spec after = overwritten(between, at, position)
  claim differ_only_at(:cyclic(area, at), before, after)
  claim contents_at(before, :cyclic(area, at)).after_append(record)
    == contents_at(after, :cyclic(area, at))

  slot_is_written(before, area, order.next_slot(), record)
  same_slots(between, after, area)
  ring.append_drops_only_the_oldest(order, slots_in(before, area), record)
}

pub proof fn count_reads_back(before: [u8], at: Size, count: u32) {
  require at + 4 <= before.size
  claim u32_at(overwritten(before, at, count.le_bytes()), at) == count
}

pub proof fn history_reads_back(bytes: [u8], area: Area, order: Ring, in_use: [u8]) {
  spec size = area.records.size

  require order.capacity == area.records.count,
    in_use == part(bytes, area.start, order.size() * size)

  claim order.in_order(in_use, size) == order.history(slots_in(bytes, area))

  prove every index in 0..order.size() {
    order.in_order(in_use, size)[index] == part(bytes, area.start + order.slot(index) * size, size)
  }
}
