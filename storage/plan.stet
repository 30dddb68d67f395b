// The card's record of a load. It's written to spare pages when the load begins, and never changes.
//
//   4 bytes   the load's id
//   4 bytes   a checksum of its records
//   a bitmap  of the card's pages, with those that the load has borrowed for its new pages
//   a bitmap  of the card's fixed files, with those that are being loaded. It runs to the end
//
// On the card, each of its pages begins with the card page of the next, or 0 if it's the last.
//
// Its position is part of the format too. Its pages usually come before the borrowed ones on the
// card. If they come after, the load skips its files' shared pages (shared_pages.stet).

import ../chip { Geometry }

// What tells one load from another. `files` are numbers of fixed files, in rising order.
pub data Label { id: u32, checksum: u32, files: List<Size> }

// `borrowed` is in rising order, and has a card page for each data page that the load changes.
pub data Plan { label: Label, borrowed: List<u8> }

const header_size = 8
const link_size = 1
const no_link: u8 = 0

// Returns how many pages a load's plan takes, which doesn't depend on how many it borrows.
pub fn Label.plan_pages(self, geometry: Geometry) -> Size {
  (files_start(geometry) + @files_size()).ceil_div(geometry.page_size - link_size)
}

fn Label.files_size(self) -> Size {
  if @files.last() is some(last) { last / 8 + 1 } else { 0 }
}

fn files_start(geometry: Geometry) -> Size { header_size + geometry.page_count.ceil_div(8) }

// Returns a plan that borrows `count` of the first spares, and its own homes, which are beside
// them.
pub fn place(
  label: Label,
  count: Size,
  skips_shared_pages: Bool,
  spares: [u8],
  geometry: Geometry,
) -> (Plan, List<u8>) {
  require spares.size >= count + label.plan_pages(geometry)

  own = label.plan_pages(geometry)
  (own_at, borrowed_at) = if skips_shared_pages { (count, 0) } else { (0, own) }
  plan = Plan { label, borrowed: copy spares[borrowed_at..borrowed_at + count] }
  (plan, copy spares[own_at..own_at + own])
}

// Returns whether a plan at these homes says that its load changes no shared page.
pub fn Plan.skips_shared_pages(self, homes: [u8]) -> Bool {
  require not homes.is_empty()

  @borrowed.all(home => home < homes[0])
}

// Returns the pages to write to these homes.
pub fn Plan.encode(self, homes: [u8], geometry: Geometry) -> List<List<u8>> {
  require homes.size == @label.plan_pages(geometry)

  size = geometry.page_size - link_size
  var bytes = concat([@label.id.le_bytes(), @label.checksum.le_bytes()])
  bytes.grow_to(homes.size * size, 0)
  for page in @borrowed { set_bit(edit bytes[header_size..], page) }
  for file in @label.files { set_bit(edit bytes[files_start(geometry)..], file) }
  List.filled_by(homes.size, index => {
    link = homes.get(index + 1) else no_link
    concat([[link], bytes[index * size..(index + 1) * size]])
  })
}

// Returns the home of the plan's page that comes after this one.
pub fn next_home(page: [u8]) -> u8? {
  if page[0] == no_link { none } else { page[0] }
}

// Returns none if the pages are too few to be a plan.
pub fn decode(pages: [List<u8>], geometry: Geometry) -> Plan? {
  bytes = pages.flat_map(page => copy page[link_size..])
  if bytes.size < files_start(geometry) { return none }
  files = set_bits(bytes[files_start(geometry)..])
  Plan {
    label: Label { id: bytes.load_le32(0), checksum: bytes.load_le32(4), files },
    borrowed: set_bits(bytes[header_size..files_start(geometry)]).map(page => u8(page)),
  }
}

fn set_bit(edit bitmap: [u8], number: Size) { bitmap[number / 8] |= u8(1) << (number % 8) }

fn set_bits(bitmap: [u8]) -> List<Size> {
  var numbers = List<Size>()
  for number in 0..bitmap.size * 8 {
    if (bitmap[number / 8] >> (number % 8)) & 1 == 1 { numbers.push(number) }
  }

  numbers
}
