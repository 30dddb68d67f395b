// Makes a volume's changes current.

part of volume

// What a commit did. `copied` has the data and map pages that were given new homes.
pub data Outcome { writes: Size, copied: List<Size> }

// A page's new contents, and the spare page that they go to.
type Staged { home: u8, bytes: List<u8> }

pub fn Volume.commit(take self, allowance: Size) -> Outcome {
  copied = @pages_to_copy()
  if copied.is_empty() { return Outcome { writes: 0, copied } }

  // If another tap has been committed since this one began, its pages would pass for spare ones.
  if current_root(@geometry) != @root { fail Problem.card_changed }

  writes = copied.size + 1
  if writes > allowance {
    fail Problem.over_allowance(Shortage { needed: writes, available: allowance })
  }

  spares = spare_pages(@homes, @geometry)
  if copied.size > spares.size {
    fail Problem.too_few_spare_pages(Shortage { needed: copied.size, available: spares.size })
  }

  var root = Root { ..@root, generation: @root.generation +% 1 }
  var staged = List<Staged>()
  for index, page in copied {
    staged.push(Staged { home: spares[index], bytes: @draft(page).wanted })
    if page < root.data_pages {
      @draft(@map_page_of(page)).wanted[page % @geometry.page_size] = spares[index]
    } else {
      root.map_homes[page - root.data_pages] = spares[index]
    }
  }

  root_bytes = root.encode(@geometry)
  for page in staged { write_page(page.home, page.bytes) }
  write_root(@root.next_page(), root_bytes)
  Outcome { writes, copied }
}

// The pages are in order, so each map page comes after the data pages whose new homes it holds.
fn Volume.pages_to_copy(self) -> List<Size> {
  var pages = List<Size>()
  for page, draft in @drafts {
    if draft.wanted != draft.stored {
      pages.push(page)
      pages.push_unique(@map_page_of(page))
    }
  }

  pages.sorted()
}

fn Volume.map_page_of(self, data_page: Size) -> Size {
  Int(@root.data_pages) + data_page / @geometry.page_size
}

fn spare_pages(homes: [u8], geometry: Geometry) -> List<u8> {
  var is_home = [false; 256]
  for home in homes { is_home[home] = true }

  var spares = List<u8>()
  for page in root_pages..geometry.page_count {
    if not is_home[page] { spares.push(u8(page)) }
  }

  spares
}
