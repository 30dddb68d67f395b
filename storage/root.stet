// The commit record, or root: the one page whose write makes a tap's changes current.
//
// Pages 0 and 1 of the card take turns to hold it, so a torn root leaves the one before it whole.
//
//   1 byte    its generation, which counts commits and wraps. An even one is in page 0
//   1 byte    how many data pages there are
//   1 byte    how many patches follow
//   1 each    the card page that holds each page of the map
//   3 each    the patches: a page, an offset in it, and the byte that belongs there
//   2 bytes   only during a load: the card page where its plan begins, and how many pages are left
//   zeros     up to the checksum
//   4 bytes   a CRC-32 of the format's name, the card's geometry and the bytes above

import crc

import ../chip { Geometry, PageSize }

pub const root_pages = 2

const header_size = 3
const patch_size = 3
const mark_size = 2
const checksum_size = 4
const format_name = "tapcard 1"

// One byte that's newer than the page that it belongs to.
pub data Patch { page: u8, offset: u8, value: u8 }

// Says that a load is under way. Without one, zeros or the checksum come after the patches.
pub data LoadMark { plan_home: u8, pages_left: u8 } where plan_home > 0

pub data Root {
  generation: u8,
  data_pages: u8,
  map_homes: List<u8>,
  patches: List<Patch>,
  mark: LoadMark? = none,
}

// The map has a byte for each data page.
pub fn map_pages_for(data_pages: Size, page_size: PageSize) -> Size {
  data_pages.ceil_div(page_size)
}

// Returns how many patches fit in a root, or none if even the map's homes and any mark don't.
pub fn patch_room(map_pages: Size, page_size: PageSize, has_mark: Bool = false) -> Size? {
  free = page_size - header_size - map_pages - checksum_size - mark_size * Int(has_mark)
  (try Size.of(free)) / patch_size
}

pub fn Root.room(self, page_size: PageSize) -> Size? {
  patch_room(@map_homes.size, page_size, has_mark: @mark is not none)
}

// Returns the card page that this root belongs in.
pub fn Root.page(self) -> Size { Int(@generation) % root_pages }

pub fn Root.next_page(self) -> Size { 1 - @page() }

pub fn Root.follows(self, earlier: Root) -> Bool { @generation == earlier.generation +% 1 }

// A page's byte once the patches are laid over it, if its home holds `stored` there.
pub spec fn patched(patches: [Patch], page: Int, offset: Int, stored: u8) -> u8 {
  claim result == stored or any patch in patches {
    patch.page == page and patch.offset == offset and patch.value == result
  }

  claim (every patch in patches { patch.page != page or patch.offset != offset })
    or any patch in patches {
      patch.page == page and patch.offset == offset and patch.value == result
    }

  last = patches.last() else return stored
  if last.page == page and last.offset == offset { return last.value }
  patched(patches[..patches.size - 1], page, offset, stored)
}

// Brings a page up to date, given the bytes that its home holds.
pub fn Root.patch(self, page: Size, edit bytes: [u8]) {
  claim every offset in 0..bytes.size {
    bytes[offset] == patched(@patches, page, offset, (old bytes)[offset])
  }

  for patch in @patches {
    if patch.page == page { bytes[patch.offset] = patch.value }
  }
}

pub fn Root.encode(self, geometry: Geometry) -> List<u8> {
  require @room(geometry.page_size) is some(room) and @patches.size <= room
  claim result.size == geometry.page_size
  claim if @map_homes.size == map_pages_for(@data_pages, geometry.page_size) {
    decode(result, geometry) == self
  }

  var bytes = List<u8>()
  bytes.reserve(geometry.page_size)
  bytes.extend([@generation, @data_pages, u8(@patches.size)])
  bytes.extend(@map_homes)
  spec header = bytes
  for done, patch in @patches {
    invariant bytes.size == header.size + done * patch_size and bytes[..header.size] == header
    invariant every i in 0..done {
      is_patch_at(bytes, header.size + i * patch_size, @patches[i])
    }

    bytes.extend([patch.page, patch.offset, patch.value])
  }

  if @mark is some(mark) { bytes.extend([mark.plan_home, mark.pages_left]) }
  bytes.grow_to(geometry.page_size - checksum_size, 0)
  bytes.put_le32(checksum(bytes, geometry))
  bytes
}

spec fn is_patch_at(bytes: [u8], at: Int, patch: Patch) -> Bool {
  0 <= at <= bytes.size - patch_size
    and bytes[at] == patch.page
    and bytes[at + 1] == patch.offset
    and bytes[at + 2] == patch.value
}

// Returns none for a page that's blank or torn, or that this format didn't write.
pub fn decode(bytes: [u8], geometry: Geometry) -> Root? {
  require bytes.size == geometry.page_size
  claim never panics
  claim terminates
  claim if result is some(root) {
    root.map_homes.size == map_pages_for(root.data_pages, geometry.page_size)
  }

  body = bytes[..bytes.size - checksum_size]
  if bytes.load_le32(body.size) != checksum(body, geometry) { return none }

  data_pages = body[1]
  patch_count = Int(body[2])
  map_pages = map_pages_for(data_pages, geometry.page_size)
  if patch_count > try patch_room(map_pages, geometry.page_size) { return none }

  patches = List.filled_by(patch_count, i => {
    at = header_size + map_pages + i * patch_size
    Patch { page: body[at], offset: body[at + 1], value: body[at + 2] }
  })

  map_homes = copy body[header_size..header_size + map_pages]
  mark = decode_mark(body[header_size + map_pages + patch_count * patch_size..])
  Root { generation: body[0], data_pages, map_homes, patches, mark }
}

fn decode_mark(rest: [u8]) -> LoadMark? {
  if rest.size < mark_size or rest[0] == 0 { return none }
  LoadMark { plan_home: rest[0], pages_left: rest[1] }
}

fn checksum(body: [u8], geometry: Geometry) -> u32 {
  shape = [u8(geometry.page_size - 1), u8(geometry.page_count - 1)]
  crc.crc32(crc.crc32(crc.crc32(0, format_name), shape), body)
}
