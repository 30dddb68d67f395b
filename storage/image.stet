// What a card shows, given what its pages hold. Only claims use this, so it's written to be plain.

import ../chip { Chip, Geometry }
import ./root as roots { Root, patched, root_pages }

// Every page of a card, at one moment.
pub spec type Image { pub readonly geometry: Geometry, pub readonly pages: List<List<u8>> }
  claim @pages.size == @geometry.page_count
  claim every page in @pages { page.size == @geometry.page_size }

// The chip's answers so far have all been this card's.
pub spec fn chip_holds(card: Image) -> Bool {
  (every Chip.describe() returned geometry { geometry == card.geometry })
    and every Chip.read(page, bytes) returned _ {
      page < card.pages.size and bytes == card.pages[page]
    }
}

pub spec fn Image.byte(self, page: Int, offset: Int) -> u8 {
  if 0 <= page < @pages.size and 0 <= offset < @pages[page].size { @pages[page][offset] } else { 0 }
}

// The root in page 0 or 1, if it's whole and belongs there.
pub spec fn Image.root_in(self, page: Int) -> Root? {
  require 0 <= page < root_pages

  root = try roots.decode(@pages[page], @geometry)
  if root.generation % 2 == page { root } else { none }
}

// The current root: the only whole one, or the one whose generation is next after the other's.
pub spec fn Image.root(self) -> Root? {
  even = @root_in(0) else return @root_in(1)
  odd = @root_in(1) else return even
  if odd.generation == even.generation + 1 { return odd }
  if even.generation == (odd.generation + 1) % 256 { even } else { none }
}

// The card page that holds a data page or a map page, according to this root.
pub spec fn Image.home(self, root: Root, page: Int) -> u8 {
  if page >= root.data_pages { return root.map_homes.get(page - root.data_pages) else 0 }
  index = page / @geometry.page_size
  offset = page % @geometry.page_size
  stored = @byte(root.map_homes.get(index) else 0, offset)
  patched(root.patches, root.data_pages + index, offset, stored)
}

pub spec fn Image.homes(self, root: Root) -> [u8] {
  range_list(0, root.data_pages + root.map_homes.size).map(page => @home(root, page))
}

// Each page has a home of its own, which is on the card and isn't a root's.
pub spec fn are_sound_homes(homes: [u8], geometry: Geometry) -> Bool {
  (every home in homes { root_pages <= home < geometry.page_count })
    and every later in 0..homes.size {
      every earlier in 0..later { homes[earlier] != homes[later] }
    }
}

pub spec fn has_sound_patches(root: Root, geometry: Geometry) -> Bool {
  every patch in root.patches {
    patch.page < root.data_pages + root.map_homes.size and patch.offset < geometry.page_size
  }
}

// The data pages' bytes, according to this root.
pub spec fn Image.contents(self, root: Root) -> [u8] {
  size = @geometry.page_size
  range_list(0, root.data_pages * size).map(at => {
    patched(root.patches, at / size, at % size, @byte(@home(root, at / size), at % size))
  })
}

// The volume that a reader finds on this card, or none if the card is blank or damaged.
pub spec fn Image.shown(self) -> [u8]? {
  root = try @root()
  if not are_sound_homes(@homes(root), @geometry) or not has_sound_patches(root, @geometry) {
    return none
  }

  @contents(root)
}

pub spec fn Image.is_zeros(self, page: Int) -> Bool {
  every offset in 0..@geometry.page_size { @byte(page, offset) == 0 }
}

pub spec fn Image.is_erased(self) -> Bool {
  every page in 0..root_pages { @is_zeros(page) }
}

// Every page is zeros, apart from the roots and the homes that this one names.
pub spec fn Image.has_blank_spares(self, root: Root) -> Bool {
  every page in root_pages..@pages.size { @is_zeros(page) or @homes(root).has(u8(page)) }
}

// From `start` on, the data pages' homes hold just the bytes that the card shows.
pub spec fn Image.hides_nothing(self, root: Root, start: Int) -> Bool {
  size = @geometry.page_size
  every at in 0..root.data_pages * size {
    at < start or @byte(@home(root, at / size), at % size) == @contents(root)[at]
  }
}

// The card holds nothing that it doesn't show, apart from earlier values of the bytes before
// `start`. During a load, this says nothing of the spares, since the load has borrowed some.
pub spec fn Image.is_wiped(self, start: Int) -> Bool {
  root = @root() else return every page in 0..@pages.size { @is_zeros(page) }
  @hides_nothing(root, start)
    and @is_zeros(root.next_page())
    and (root.mark is not none or @has_blank_spares(root))
}

// This card, with the other's bytes in these pages.
pub spec fn Image.with_pages_of(self, other: Image, pages: [u8]) -> Image {
  if other.geometry != @geometry { return self }
  Image {
    geometry: @geometry,
    pages: range_list(0, @pages.size).map(page => {
      if pages.has(u8(page)) { other.pages[page] } else { @pages[page] }
    }),
  }
}

// The two cards hold the same in each of these pages.
pub spec fn Image.agrees_with(self, other: Image, pages: [u8]) -> Bool {
  @geometry == other.geometry and every page in pages { @pages.get(page) == other.pages.get(page) }
}

// A card shows the same for as long as it keeps its current root, and the homes that that names.
pub proof fn only_the_root_and_homes_matter(before: Image, after: Image, root: Root) {
  require before.root() == root, after.root() == root, after.agrees_with(before, before.homes(root))
  claim after.shown() == before.shown() and after.homes(root) == before.homes(root)

  prove every index, home in root.map_homes { before.homes(root)[root.data_pages + index] == home }
  prove after.homes(root) == before.homes(root)
  prove every page in 0..root.data_pages { after.home(root, page) == before.homes(root)[page] }
  prove after.contents(root) == before.contents(root)
}

// A card as it came to the reader, and as it left.
pub spec type Visit { pub readonly before: Image, pub readonly after: Image }
  claim @after.geometry == @before.geometry

// The writes so far could have turned the one card into the other.
pub spec fn Visit.fits_writes(self) -> Bool {
  @after.has_no_blank_root()
    and every page in 0..@before.pages.size { @page_fits(page, Chip.write.calls) }
}

// A page of zeros doesn't pass for a root. That's so on every size of card, which a test tries.
pub spec fn Image.has_no_blank_root(self) -> Bool {
  every page in 0..root_pages {
    @root_in(page) is none or any byte in @pages[page] { byte != 0 }
  }
}

// A page holds what was last written to it. If that write was torn, it may hold anything, except
// that noise is taken never to pass for a whole root.
pub spec fn Visit.page_fits(self, page: Int, writes: [CallOf<Chip.write>]) -> Bool {
  last = writes.last() else return @keeps(page)
  if last.args.page != page { return @page_fits(page, writes[..writes.size - 1]) }
  if @after.pages.get(page) == last.args.bytes { return true }
  last.result is none and (page >= root_pages or @keeps(page) or @after.root_in(page) is none)
}

pub spec fn Visit.keeps(self, page: Int) -> Bool {
  @after.pages.get(page) == @before.pages.get(page)
}

// A call that ends before its first write leaves the card showing what it did. `fits_writes` only
// says so page by page, so `about` hands this to each proof that looks inside that.
proof fn kept_pages_show_the_same(visit: Visit) {
  require every page in 0..visit.before.pages.size { visit.keeps(page) }

  about visit.after.has_no_blank_root()
  claim visit.after.shown() == visit.before.shown()
}
