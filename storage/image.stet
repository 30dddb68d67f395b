// What a card shows, given what its pages hold. Only claims use this, so it's written to be plain.

import ../chip { Chip, Geometry }
import ./root as roots { Root, patched, root_pages }

// Every page of a card, at one moment.
pub spec type Image { pub readonly geometry: Geometry, pub readonly pages: List<List<u8>> }
  claim @pages.size == @geometry.page_count
  claim every page in @pages { page.size == @geometry.page_size }

// The chip's answers so far have all been this card's.
pub spec fn chip_holds(card: Image) -> Bool {
  (every Chip.describe() returned geometry { geometry == card.geometry })
    and every Chip.read(page, bytes) returned _ {
      page < card.pages.size and bytes == card.pages[page]
    }
}

pub spec fn Image.byte(self, page: Int, offset: Int) -> u8 {
  if 0 <= page < @pages.size and 0 <= offset < @pages[page].size { @pages[page][offset] } else { 0 }
}

// The root in page 0 or 1, if it's whole and belongs there.
pub spec fn Image.root_in(self, page: Int) -> Root? {
  require 0 <= page < root_pages

  root = try roots.decode(@pages[page], @geometry)
  if root.generation % 2 == page { root } else { none }
}

// The current root: the only whole one, or the one whose generation is next after the other's.
pub spec fn Image.root(self) -> Root? {
  even = @root_in(0) else return @root_in(1)
  odd = @root_in(1) else return even
  if odd.generation == even.generation + 1 { return odd }
  if even.generation == (odd.generation + 1) % 256 { even } else { none }
}

// The card page that holds a data page or a map page, according to this root.
pub spec fn Image.home(self, root: Root, page: Int) -> u8 {
  if page >= root.data_pages { return root.map_homes.get(page - root.data_pages) else 0 }
  index = page / @geometry.page_size
  offset = page % @geometry.page_size
  stored = @byte(root.map_homes.get(index) else 0, offset)
  patched(root.patches, root.data_pages + index, offset, stored)
}

pub spec fn Image.homes(self, root: Root) -> [u8] {
  range_list(0, root.data_pages + root.map_homes.size).map(page => @home(root, page))
}

// Each page has a home of its own, which is on the card and isn't a root's.
pub spec fn are_sound_homes(homes: [u8], geometry: Geometry) -> Bool {
  (every home in homes { root_pages <= home < geometry.page_count })
    and every later in 0..homes.size {
      every earlier in 0..later { homes[earlier] != homes[later] }
    }
}

pub spec fn has_sound_patches(root: Root, geometry: Geometry) -> Bool {
  every patch in root.patches {
    patch.page < root.data_pages + root.map_homes.size and patch.offset < geometry.page_size
  }
}

// The data pages' bytes, according to this root.
pub spec fn Image.contents(self, root: Root) -> [u8] {
  size = @geometry.page_size
  range_list(0, root.data_pages * size).map(at => {
    patched(root.patches, at / size, at % size, @byte(@home(root, at / size), at % size))
  })
}

// The volume that a reader finds on this card, or none if the card is blank or damaged.
pub spec fn Image.shown(self) -> [u8]? {
  root = try @root()
  if not are_sound_homes(@homes(root), @geometry) or not has_sound_patches(root, @geometry) {
    return none
  }

  @contents(root)
}
