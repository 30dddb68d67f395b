// A file system for a contactless card of a few kilobytes, whose files change together in one tap.
//
// Every function here works on the card that provides chip.Chip. A file's path is "folder/name".

pub module

part loads, wipes

import fnv

import ./chip { Chip, PageSize }
import ./files/contents { Contents, file_in, file_on, has_places, slots_in, u16_at, u32_at }
import ./files/directory
import ./files/layout { Area, Place }
import ./files/ring { Ring }
import ./problem
import ./storage/image { Image, Visit, chip_holds }
import ./storage/plan { Label }
import ./storage/promises { is_all_or_none, is_this_tap, refusal_wrote_nothing, shows_the_same }
import ./storage/volume as volumes { FilePage, Volume }

pub type Records = directory.Records

pub type Kind = directory.Kind

pub type Problem = problem.Problem
pub type Shortage = problem.Shortage
pub type Folder = directory.Folder
pub type File = directory.File
pub type RecordCount = directory.RecordCount
pub type RecordSize = directory.RecordSize

// A file of numbered records, which start as zeros.
pub fn fixed(name: Str, records: RecordCount, record_size: RecordSize) -> File {
  File { name, kind: :fixed(Records { size: record_size, count: records }) }
}

// A rolling history, which starts empty and keeps its latest `records` records.
pub fn cyclic(name: Str, records: RecordCount, record_size: RecordSize) -> File {
  File { name, kind: :cyclic(Records { size: record_size, count: records }) }
}

// A count from 0 to 4,294,967,295, which starts at 0.
pub fn counter(name: Str) -> File { File { name, kind: :counter } }

// How a card's space is shared out. What's neither files nor spare is the file system's own.
pub data Space { file_bytes: Size, overhead_bytes: Size, spare_pages: Size }

// Lays out a blank card. For staging, it keeps enough spare pages for any one write, append or add,
// or `spare_pages` if that's more. Pages that the files don't need are spare too. This writes every
// page in use, so it's a job for a desk and not for a tap.
pub fn format(folders: [Folder], spare_pages: Size) -> Space fails Problem uses Chip {
  // Only a pull can stop it once it has begun to write, so a refusal leaves the card as it was.
  claim if fails problem { refusal_wrote_nothing(problem) }

  geometry = Chip.describe()
  directory_bytes = directory.encode(folders)
  files = layout.arrange(folders, directory_bytes.size, geometry.page_size)
  min_spares = max(spare_pages, layout.least_spares(files.places, geometry.page_size))
  spares = volumes.count_spares(geometry, files.pages, min_spares)
  volumes.format(files.first_contents(directory_bytes, geometry.page_size))

  overhead_bytes = (geometry.page_count - spares) * geometry.page_size - files.file_bytes
  Space { file_bytes: files.file_bytes, overhead_bytes, spare_pages: spares }
}

// Makes the card blank, so that it can be formatted again. The old records' bytes stay until a
// `wipe`.
pub fn erase() fails Problem uses Chip { volumes.erase() }

// The card's files, during one tap. A call that fails leaves the tap as it was.
//
// The card can change under a tap. storage/checks.stet says what each call has to check.
pub unique type Tap {
  volume: Volume,
  pub readonly folders: List<Folder>,
  places: Map<Text, Place>,
  directory_start: Size,
  written: List<Written> = [],
  being_loaded: Set<Text> = Set(),  // The files that `write` refuses.
}
  claim every method { Chip.write never called }

// The tap began on this card, and all that the chip has answered in this call came from it.
internal spec fn Tap.is_on(self, card: Image) -> Bool {
  chip_holds(card)
    and @volume.is_open_on(card)
    and has_places(@bytes(card), @volume.geometry.page_size, @places)
}

internal spec fn Tap.bytes(self, card: Image) -> [u8] { @volume.contents(card) }

// A file as it will be if this tap is committed.
internal spec fn Tap.file(self, card: Image, path: Str) -> Contents? {
  file_in(@bytes(card), card.geometry.page_size, path)
}

// A call that succeeds gives its file the `wanted` contents, and changes no other. One that fails
// changes nothing, and either couldn't read the card or had nothing that it could do.
internal spec fn Tap.follows(
  self,
  earlier: Tap,
  card: Image,
  path: Str,
  wanted: Contents?,
  has_failed: Bool,
) -> Bool {
  @is_on(card)
    and if has_failed {
      @bytes(card) == earlier.bytes(card)
        and @written == earlier.written
        and (wanted is none or Chip.read failed _)
    } else {
      wanted is not none and @file(card, path) == wanted and every other: Text {
        other == path or @file(card, other) == earlier.file(card, other)
      }
    }
}

// A range of the volume that the tap wrote for a file.
data Written { path: Text, start: Size, size: Size }

// Reads the card, and never writes to it.
pub fn inspect<T: Owned, E>(look: fn(Tap) -> T fails E | Problem) -> T fails E | Problem uses Chip {
  look(begin())
}

// A file's changes either ride in the write that commits them, or need spare pages as well.
pub type Staging = commit_record | spare_pages

// `staging` has the path of each file that the tap wrote to.
pub data Receipt { writes: Size, staging: Map<Text, Staging> }

// Calls `change`, and then makes all that it did current, in at most `allowance` page writes. If
// `change` fails, or the update doesn't fit, nothing is written.
pub fn update<E>(allowance: Size, change: fn(edit Tap) fails E | Problem) -> Receipt
    fails E | Problem uses Chip {
  claim Chip.write.calls.size <= allowance except [change]
  claim if fails Problem.over_allowance(_) or fails Problem.too_few_spare_pages(_) {
    Chip.write never called
  } except [change]

  var tap = begin()
  if tap.load_status() is some(status) { tap.being_loaded = Set.of(status.files) }

  // An edit reads whichever card is nearest to it, which needn't be this one. So the pages that the
  // edits read are checked before they're committed, or given as the reason for a refusal.
  var refusal: Problem? = none
  change(edit tap) catch Problem(problem) {
    if not may_come_from_edited_pages(problem) { fail problem }
    refusal = problem
  }

  tap.volume.check_drafts()
  if refusal is some(problem) { fail problem }

  page_size = tap.volume.geometry.page_size
  outcome = (take tap.volume).commit(allowance)
  Receipt {
    writes: outcome.writes,
    staging: staging_by_file(tap.written, outcome.copied, page_size),
  }
}

// Returns whether a call on a tap could fail so because of the bytes that an edit fetched. Every
// problem is named, so that a new one has to be put on one side or the other.
fn may_come_from_edited_pages(problem: Problem) -> Bool {
  match problem {
    // A count decides the first of these, and a history's position the other two.
    :count_out_of_range(_) | :no_such_record(_, _) | :damaged => true

    // These follow from a call's arguments, and from what the tap read as it began.
    :no_such_file(_) | :wrong_kind(_) | :wrong_record_size(_, _) | :being_loaded(_) => false

    // These already say that the card has gone or changed.
    :pulled | :unconfirmed | :card_changed => false

    // No call on a tap gives these.
    :not_formatted | :already_formatted | :bad_name(_) | :duplicate_name(_) => false
    :card_too_small(_) | :pages_too_small | :over_allowance(_) | :too_few_spare_pages(_) => false
    :nothing_to_load | :repeated_file(_) | :wrong_record_count(_, _) => false
    :another_load(_) | :cannot_track_load | :load_finishing(_) => false
  }
}

fn staging_by_file(written: [Written], copied: [Size], page_size: PageSize) -> Map<Text, Staging> {
  var staging = Map<Text, Staging>()
  for range in written {
    first_page = range.start / page_size
    end_page = (range.start + range.size).ceil_div(page_size)
    edit way = staging.get_or_insert(range.path, :commit_record)
    if copied.any(page => first_page <= page < end_page) { way = :spare_pages }
  }

  staging
}

fn begin() -> Tap {
  // A tap begins with just the files that the card shows.
  claim every card: Image {
    if succeeds and chip_holds(card) { result.is_on(card) and card.shown() == result.bytes(card) }
  }

  claim every card: Image {
    if succeeds and chip_holds(card) { result.directory_start == u16_at(result.bytes(card), 0) }
  }

  // Only a failed read stops it on a card that has files.
  claim every card: Image {
    if fails and chip_holds(card) and card.shown() is some(bytes) {
      Chip.read failed _ or contents.places_in(bytes, card.geometry.page_size) is none
    }
  }

  claim Chip.write never called
  claim never fails Problem.over_allowance(_)

  volume = volumes.open()
  if volume.size() < layout.header_size { fail Problem.damaged }
  header = volume.read(0, layout.header_size)
  start = Int(header.load_le16(0))
  size = Int(header.load_le16(2))
  if start + size > volume.size() { fail Problem.damaged }

  page_size = volume.geometry.page_size
  listing = volume.read(start, size)
  prove every card: Image {
    if chip_holds(card) { contents.part(volume.contents(card), start, size) == listing }
  }

  (folders, files) = layout.from_directory(listing, page_size) else fail Problem.damaged
  if files.directory_start != start or files.pages * page_size != volume.size() {
    fail Problem.damaged
  }

  Tap { volume, folders, places: files.places, directory_start: start }
}

fn Tap.place(self, path: Str) -> Place { @places.get(path) else fail Problem.no_such_file(path) }

fn Tap.put(edit self, path: Str, start: Size, bytes: [u8]) {
  @volume.write(start, bytes)
  @written.push(Written { path, start, size: bytes.size })
}

// Returns a file's slots, and the order of the records in them.
fn Tap.slots(self, path: Str) -> (Area, Ring) {
  claim if succeeds { result.1.capacity == result.0.records.count }
  claim every card: Image {
    spec records = @file(card, path)?.records()
    if @is_on(card) {
      if succeeds {
        records == result.1.history(slots_in(@bytes(card), result.0))
      } else {
        records is none or Chip.read failed _
      }
    }
  }

  @volume.check_is_current()
  match @place(path) {
    :fixed(area) => (area, ring.full(area.records.count))
    :cyclic(area, at) => (area, @read_ring(area, at))
    :counter(_) => fail Problem.wrong_kind(path)
  }
}

fn Tap.read_ring(self, area: Area, at: Size) -> Ring {
  claim if succeeds { result.capacity == area.records.count }
  claim every card: Image {
    spec position = u16_at(@bytes(card), at)
    if chip_holds(card) {
      if succeeds {
        result.position == position
      } else {
        Chip.read failed _ or position >= 2 * area.records.count
      }
    }
  }

  position = @volume.read(at, layout.position_size).load_le16(0)
  if position >= 2 * area.records.count {
    @volume.check_is_current()
    fail Problem.damaged
  }

  Ring { capacity: area.records.count, position }
}

// Returns how many records a fixed or cyclic file has now.
pub fn Tap.record_count(self, path: Str) -> Size fails Problem uses Chip {
  claim every card: Image {
    spec records = @file(card, path)?.records()
    if @is_on(card) {
      if succeeds { records?.size == result } else { records is none or Chip.read failed _ }
    }
  }

  @slots(path).1.size()
}

// Returns one record, counting from 0. In a cyclic file, record 0 is the oldest.
pub fn Tap.record(self, path: Str, index: Int) -> List<u8> fails Problem uses Chip {
  claim every card: Image {
    spec record = @file(card, path)?.record(index)
    if @is_on(card) {
      if succeeds { record == result } else { record is none or Chip.read failed _ }
    }
  }

  (area, order) = @slots(path)
  if not (0 <= index < order.size()) { fail Problem.no_such_record(path, index) }
  @volume.read(area.record_start(order.slot(index)), area.records.size)
}

// Returns all of a file's records. A cyclic file's go from oldest to newest.
pub fn Tap.records(self, path: Str) -> List<List<u8>> fails Problem uses Chip {
  claim every card: Image {
    spec records = @file(card, path)?.records()
    if @is_on(card) {
      if succeeds { records == result } else { records is none or Chip.read failed _ }
    }
  }

  (area, order) = @slots(path)
  in_use = @volume.read(area.start, order.size() * area.records.size)
  prove every card: Image {
    if @is_on(card) {
      order.in_order(in_use, area.records.size) == order.history(slots_in(@bytes(card), area))
    }
  } by {
    contents.history_reads_back(@bytes(card), area, order, in_use)
  }

  order.in_order(in_use, area.records.size)
}

// Replaces a record of a fixed file. Only the bytes that differ have a cost.
pub fn Tap.write(edit self, path: Str, index: Int, record: [u8]) fails Problem uses Chip {
  claim every card: Image {
    spec replaced = (old self).file(card, path)?.after_write(index, record)
    spec wanted = if (old @being_loaded).has(path) { none } else { replaced }
    if (old self).is_on(card) { @follows(old self, card, path, wanted, fails) }
  }

  :fixed(area) = @place(path) else fail Problem.wrong_kind(path)
  if not (0 <= index < area.records.count) { fail Problem.no_such_record(path, index) }
  if record.size != area.records.size { fail Problem.wrong_record_size(path, area.records.size) }
  if @being_loaded.has(path) {
    @volume.check_is_current()
    fail Problem.being_loaded(path)
  }

  @put(path, area.record_start(index), record)
  prove every card: Image {
    if (old self).is_on(card) {
      @follows(old self, card, path, (old self).file(card, path)?.after_write(index, record), false)
    }
  } by {
    contents.write_changes_one_record((old self).bytes(card), area, index, record)
    contents.other_files_stay(
      (old self).bytes(card),
      @bytes(card),
      card.geometry.page_size,
      @places,
      path,
    )
  }
}

// Adds a record to a cyclic file. If the file is full, its oldest record is dropped.
pub fn Tap.append(edit self, path: Str, record: [u8]) fails Problem uses Chip {
  claim every card: Image {
    spec wanted = (old self).file(card, path)?.after_append(record)
    if (old self).is_on(card) { @follows(old self, card, path, wanted, fails) }
  }

  :cyclic(area, at) = @place(path) else fail Problem.wrong_kind(path)
  if record.size != area.records.size { fail Problem.wrong_record_size(path, area.records.size) }

  // With the position fetched first, nothing can fail between the two writes.
  @volume.fetch(at, layout.position_size)
  order = @read_ring(area, at)
  @put(path, area.record_start(order.next_slot()), record)
  @put(path, at, order.after_append().position.le_bytes())
  prove every card: Image {
    if (old self).is_on(card) {
      @follows(old self, card, path, (old self).file(card, path)?.after_append(record), false)
    }
  } by {
    contents.append_adds_one_record(
      (old self).bytes(card),
      area,
      at,
      order,
      record,
      order.after_append().position.le_bytes(),
    )
    contents.other_files_stay(
      (old self).bytes(card),
      @bytes(card),
      card.geometry.page_size,
      @places,
      path,
    )
  }
}

pub fn Tap.count(self, path: Str) -> Int fails Problem uses Chip {
  claim every card: Image {
    spec count = @file(card, path)?.count()
    if @is_on(card) {
      if succeeds { count == result } else { count is none or Chip.read failed _ }
    }
  }

  @volume.check_is_current()
  :counter(at) = @place(path) else fail Problem.wrong_kind(path)
  @volume.read(at, layout.counter_size).load_le32(0)
}

// Adds to a counter, or takes from it if `amount` is negative.
pub fn Tap.add(edit self, path: Str, amount: Int) fails Problem uses Chip {
  claim every card: Image {
    spec wanted = (old self).file(card, path)?.after_add(amount)
    if (old self).is_on(card) { @follows(old self, card, path, wanted, fails) }
  }

  :counter(at) = @place(path) else fail Problem.wrong_kind(path)
  @volume.fetch(at, layout.counter_size)
  count = @volume.read(at, layout.counter_size).load_le32(0)
  total = count_after(count, amount) else {
    @volume.check_is_current()
    fail Problem.count_out_of_range(path)
  }

  @put(path, at, total.le_bytes())
  prove every card: Image {
    if (old self).is_on(card) {
      @follows(old self, card, path, (old self).file(card, path)?.after_add(amount), false)
    }
  } by {
    prove u32_at((old self).bytes(card), at) == count
    contents.count_reads_back((old self).bytes(card), at, total)
    contents.other_files_stay(
      (old self).bytes(card),
      @bytes(card),
      card.geometry.page_size,
      @places,
      path,
    )
  }
}

fn count_after(count: u32, amount: Int) -> u32? {
  // A count is exact, and is refused only when it wouldn't fit.
  claim (result is not none) == (0 <= count + amount <= 4_294_967_295)
  claim if result is some(total) { total == count + amount }

  u32.of(try amount.checked_add(count))
}
