// Decides where each file goes in the volume.
//
//   4 bytes   the directory's start and size
//   4 each    the counters
//   2 each    the cyclic files' positions
//             the directory
//             less than a page of padding
//             the records, which end where the last page does
//
// Nearly every tap changes a counter or a position, so those are together, and one copied page
// takes all of their patches. Numbers are little-endian.

import ../chip { PageSize }
import ../problem { Problem }
import ./directory { Folder, Kind, Records }

pub const header_size = 4
pub const counter_size = 4
pub const position_size = 2

pub data Area { start: Size, records: Records }

// A cyclic file and a counter also have the address of their number.
pub type Place = fixed(Area) | cyclic(Area, Size) | counter(Size)

pub data Layout { places: Map<Text, Place>, directory_start: Size, file_bytes: Size, pages: Size }

// The bytes from `start` up to `end`.
pub spec data Span { start: Int, end: Int }

pub spec fn Span.is_apart_from(self, other: Span) -> Bool {
  @end <= other.start or other.end <= @start
}

pub spec fn Span.is_within(self, start: Int, end: Int) -> Bool { start <= @start and @end <= end }

// Where a file's count or position is.
pub spec fn Place.number_span(self) -> Span? {
  match self {
    :fixed(_) => none
    :cyclic(_, at) => Span { start: at, end: at + position_size }
    :counter(at) => Span { start: at, end: at + counter_size }
  }
}

pub spec fn Place.records_span(self) -> Span? {
  match self {
    :fixed(area) | :cyclic(area, _) => Span {
      start: area.start,
      end: area.start + area.records.size * area.records.count,
    }
    :counter(_) => none
  }
}

// No two files share a byte. Their numbers are between the header and the directory, and their
// records are between the directory and the end.
pub spec fn are_apart(places: Map<Text, Place>, listing: Span, end: Int) -> Bool {
  (every _, place in places {
    (if place.number_span() is some(span) { span.is_within(header_size, listing.start) })
      and (if place.records_span() is some(span) { span.is_within(listing.end, end) })
  }) and do_not_overlap(places)
}

pub spec fn do_not_overlap(places: Map<Text, Place>) -> Bool {
  every path, place in places {
    every other_path, other in places {
      path == other_path
        or ((if place.number_span() is some(a) and other.number_span() is some(b) {
          a.is_apart_from(b)
        })
          and (if place.records_span() is some(a) and other.records_span() is some(b) {
            a.is_apart_from(b)
          }))
    }
  }
}

pub spec fn Layout.is_sound(self, directory_size: Int, page_size: Int) -> Bool {
  listing = Span { start: @directory_start, end: @directory_start + directory_size }
  listing.is_within(header_size, @pages * page_size)
    and are_apart(@places, listing, @pages * page_size)
}

pub fn Area.record_start(self, slot: Size) -> Size {
  require slot < @records.count

  @start + slot * @records.size
}

pub fn arrange(folders: [Folder], directory_size: Size, page_size: PageSize) -> Layout {
  claim if succeeds { result.is_sound(directory_size, page_size) }

  var files = by_path(folders)
  counter_bytes = counter_size * files.count(((_, kind)) => kind is :counter)
  position_bytes = position_size * files.count(((_, kind)) => kind is :cyclic(_))
  record_bytes = files.sum(((_, kind)) => records_of(kind)?.total_size() else 0)
  directory_start = header_size + counter_bytes + position_bytes
  pages = (directory_start + directory_size + record_bytes).ceil_div(page_size)

  // Going down from the end with the best aligned sizes first aligns every file with no padding.
  // So a record whose size divides a page never lies across two.
  files.sort_by(((_, kind)) => -(records_of(kind)?.size else 1).gcd(page_size))
  var places = Map<Text, Place>(), start = pages * page_size
  var next_counter = header_size, next_position = header_size + counter_bytes
  spec sorted = files
  prove counter_bytes == counter_size * sorted.count(((_, kind)) => kind is :counter)
  prove position_bytes == position_size * sorted.count(((_, kind)) => kind is :cyclic(_))
  prove record_bytes == sorted.sum(((_, kind)) => records_of(kind)?.total_size() else 0)
  for done, (path, kind) in take files {
    invariant next_counter
      == header_size + counter_size * sorted[..done].count(((_, kind)) => kind is :counter)
    invariant next_position
      == header_size
        + counter_bytes
        + position_size * sorted[..done].count(((_, kind)) => kind is :cyclic(_))
    invariant start
      == pages * page_size
        - sorted[..done].sum(((_, kind)) => records_of(kind)?.total_size() else 0)
    invariant next_counter <= header_size + counter_bytes <= next_position <= directory_start
    invariant directory_start + directory_size <= start <= pages * page_size
    invariant do_not_overlap(places)
    invariant every _, place in places {
      (if place.number_span() is some(span) {
        span.is_within(header_size, next_counter)
          or span.is_within(header_size + counter_bytes, next_position)
      }) and (if place.records_span() is some(span) { span.is_within(start, pages * page_size) })
    }

    if places.has(path) { fail Problem.duplicate_name(path) }
    places[path] = match kind {
      :fixed(records) => {
        start -= records.total_size()
        :fixed(Area { start, records })
      }
      :cyclic(records) => {
        start -= records.total_size()
        next_position += position_size
        :cyclic(Area { start, records }, next_position - position_size)
      }
      :counter => {
        next_counter += counter_size
        :counter(next_counter - counter_size)
      }
    }
  }

  Layout { places, directory_start, file_bytes: counter_bytes + record_bytes, pages }
}

// Returns the folders and the layout that a card's directory gives, or none if it's damaged.
pub fn from_directory(bytes: [u8], page_size: PageSize) -> (List<Folder>, Layout)? {
  claim if result is some((_, files)) { files.is_sound(bytes.size, page_size) }

  folders = directory.decode(bytes) catch _ { return none }
  files = arrange(folders, bytes.size, page_size) catch _ { return none }
  (folders, files)
}

fn by_path(folders: [Folder]) -> List<(Text, Kind)> {
  var files = List<(Text, Kind)>(), folder_names = Set<Text>()
  for folder in folders {
    check_name(folder.name)
    if not folder_names.add(folder.name) { fail Problem.duplicate_name(folder.name) }
    for file in folder.files {
      check_name(file.name)
      files.push(("{folder.name}/{file.name}", file.kind))
    }
  }

  files
}

// A slash in a name could give two files the same path.
fn check_name(name: Str) {
  if name.is_empty() or name.has('/') { fail Problem.bad_name(name) }
}

fn records_of(kind: Kind) -> Records? {
  match kind {
    :fixed(records) | :cyclic(records) => records
    :counter => none
  }
}

// Returns how many spare pages are enough for any one write, append or add, whatever earlier taps
// have left. A commit can always copy the pages that the call changes and the map's pages that list
// them, since that adds no patch to the root.
pub fn least_spares(places: Map<Text, Place>, page_size: PageSize) -> Size {
  var least: Size = 0
  for _, place in places {
    least = max(least, match place {
      :fixed(area) => area.most_copies(none, page_size)
      :cyclic(area, at) => area.most_copies(at, page_size)
      :counter(_) => 2  // It's aligned, so it's in one page, which one page of the map lists.
    })
  }

  least
}

// Returns the most data and map pages that a change to one record and to any position can reach.
fn Area.most_copies(self, position_at: Size?, page_size: PageSize) -> Size {
  // The map has a byte for each data page.
  bytes_per_map_page = page_size * page_size
  var most: Size = 0
  for slot in 0..@records.count {
    data_pages = @blocks_reached(slot, position_at, page_size)
    map_pages = @blocks_reached(slot, position_at, bytes_per_map_page)
    most = max(most, data_pages + map_pages)
  }

  most
}

// Returns how many of the volume's blocks of this size hold some of a record or of its position. A
// position is aligned, so it's in one block, and it comes before the records.
fn Area.blocks_reached(self, slot: Size, position_at: Size?, block_size: Size) -> Size {
  start = @record_start(slot)
  first = start / block_size
  end = (start + @records.size).ceil_div(block_size)
  end - first + Int(position_at is some(at) and at / block_size != first)
}

// Returns a new volume's bytes, in which every file is zeros. The layout has to fit on a card.
pub fn Layout.first_contents(self, directory_bytes: [u8], page_size: PageSize) -> List<u8> {
  var bytes = List<u8>()
  bytes.put_le16(u16(@directory_start))
  bytes.put_le16(u16(directory_bytes.size))
  bytes.grow_to(@directory_start, 0)
  bytes.extend(directory_bytes)
  bytes.grow_to(@pages * page_size, 0)
  bytes
}
