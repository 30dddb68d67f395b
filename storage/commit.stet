// Makes a volume's changes current.

part of volume

// What a commit did. `copied` has the data and map pages that were given new homes.
pub data Outcome { writes: Size, copied: List<Size> }

// A page's new contents, and the spare page that they go to.
type Staged { home: u8, bytes: List<u8> }

pub fn Volume.commit(take self, allowance: Size) -> Outcome {
  // It never goes over the allowance, even if it's pulled, and it reports what it wrote.
  claim Chip.write.calls.size <= allowance
  claim if succeeds { result.writes == Chip.write.calls.size }

  // Only a pull can stop it once it has begun to write.
  claim if fails and not (fails Problem.pulled or fails Problem.unconfirmed) {
    Chip.write never called
  }

  // It never writes over the current root, or any page that the card now shows.
  claim before Chip.write(page, _) {
    page != (old @root).page() and every home in old @homes { home != page }
  }

  // The new root is the last thing that it writes.
  claim before Chip.write(_, _) { write_root never called }
  claim if succeeds and result.writes > 0 { write_root returned _ }
  claim if fails Problem.pulled { write_root never called }

  // If another tap has been committed since this one began, its pages would pass for spare ones.
  // This comes first, since a tap that seems to change nothing may have compared with stale bytes.
  slots = read_slots(@geometry)
  if slots.current() != @root { fail Problem.card_changed }

  patches = @differences()
  if patches == @root.patches { return Outcome { writes: 0, copied: [] } }

  // A torn root may be only a bit short of whole, and another torn write could finish it. So it's
  // cleared before the spares that it names are reused.
  is_torn = slots.pages[@root.next_page()] is :torn
  spares = spare_pages(@homes, @geometry)
  copied = @choose_copies(patches, is_torn, allowance, spares.size)
  for page in copied { @load_page(page) }

  staged = @move_pages(copied, spares)
  root = Root { ..@root, generation: @root.generation +% 1, patches: @differences() }
  store(staged, root, is_torn and not staged.is_empty(), @geometry)
  Outcome { writes: writes_for(copied.size, is_torn), copied }
}

// Returns the pages to copy, or refuses an update that doesn't fit.
fn Volume.choose_copies(
  self,
  patches: [Patch],
  is_torn: Bool,
  allowance: Size,
  spares: Size,
) -> List<Size> {
  groups = @groups(patches)
  room = patch_room(@root.map_homes.size, @geometry.page_size) else panic("the root was decoded")
  needed = staging.cheapest(groups, room)
  fewest_writes = writes_for(needed.size, is_torn)
  if fewest_writes > allowance {
    fail Problem.over_allowance(Shortage { needed: fewest_writes, available: allowance })
  }

  if needed.size > spares {
    fail Problem.too_few_spare_pages(Shortage { needed: needed.size, available: spares })
  }

  // Sorting puts each map page after the data pages whose new homes it holds.
  limit = min(spares, allowance - 1 - Int(is_torn))
  staging.tidied(groups, room, needed, limit).sorted()
}

// Makes all of a commit's writes.
fn store(staged: [Staged], root: Root, clears_root: Bool, geometry: Geometry) {
  root_bytes = root.encode(geometry)
  if clears_root { write_page(root.page(), blank_page(geometry)) }
  for page in staged { write_page(page.home, page.bytes) }
  write_root(root.page(), root_bytes)
}

fn writes_for(copies: Size, is_torn: Bool) -> Int { Int(is_torn and copies > 0) + copies + 1 }

// Returns a patch for each byte that differs from what its page's home holds, in order.
fn Volume.differences(self) -> List<Patch> {
  claim @is_described_by(result, @homes.size)

  var may_differ = [false; 256]
  for patch in @root.patches { may_differ[patch.page] = true }
  for page, _ in @drafts { may_differ[page] = true }
  prove every patch in @root.patches { may_differ[patch.page] }
  prove every page, _ in @drafts { may_differ[page] }

  var patches = List<Patch>()
  for page in 0..@homes.size {
    invariant @is_described_by(patches, page)

    if not may_differ[page] { continue }
    if @drafts.get(page) is some(draft) {
      draft.add_patches(u8(page), edit patches)
    } else {
      @keep_patches(u8(page), edit patches)
    }
  }

  patches
}

fn Draft.add_patches(self, page: u8, edit patches: List<Patch>) {
  proved require @wanted.size == @stored.size
  proved require every patch in patches { patch.page < page }
  claim adds_patches_for(page, @wanted.size, old patches, patches)
  claim every offset in 0..@wanted.size {
    patched(patches, page, offset, @stored[offset]) == @wanted[offset]
  }

  if @wanted == @stored { return }
  for offset, value in @wanted {
    invariant adds_patches_for(page, offset, old patches, patches)
    invariant every at in 0..offset { patched(patches, page, at, @stored[at]) == @wanted[at] }

    if value != @stored[offset] { patches.push(Patch { page, offset: u8(offset), value }) }
  }
}

fn Volume.keep_patches(self, page: u8, edit patches: List<Patch>) {
  proved require every patch in patches { patch.page < page }
  claim adds_patches_for(page, @geometry.page_size, old patches, patches)
  claim every offset in 0..256 {
    every stored: u8 {
      patched(patches, page, offset, stored) == patched(@root.patches, page, offset, stored)
    }
  }

  for done, patch in @root.patches {
    invariant adds_patches_for(page, @geometry.page_size, old patches, patches)
    invariant every offset in 0..256 {
      every stored: u8 {
        patched(patches, page, offset, stored)
          == patched(@root.patches[..done], page, offset, stored)
      }
    }

    if patch.page == page { patches.push(patch) }
  }
}

fn Volume.groups(self, patches: [Patch]) -> List<Group> {
  data_pages = Int(@root.data_pages)
  var groups = List.filled_by(@root.map_homes.size, index => {
    Group { map_page: data_pages + index, map_patches: 0, pages: [] }
  })

  for run in patches.chunks_by(patch => patch.page) {
    number = Int(run[0].page)
    if number >= data_pages {
      groups[number - data_pages].map_patches = run.size
    } else {
      edit group = groups[number / @geometry.page_size]
      stored_home = @draft(group.map_page).stored[number % @geometry.page_size]
      is_map_byte_patched = stored_home != @homes[number]
      is_idle = not @drafts.has(number)
      group.pages.push(DataPage { number, patches: run.size, is_map_byte_patched, is_idle })
    }
  }

  groups
}

// Gives each of these loaded pages a spare for its home, in memory only.
fn Volume.move_pages(edit self, pages: [Size], spares: [u8]) -> List<Staged> {
  var staged = List<Staged>()
  for index, page in pages {
    staged.push(Staged { home: spares[index], bytes: @move_page(page, spares[index]) })
  }

  staged
}

// Notes a page's new home in the map or in the root, and returns the bytes to write there.
fn Volume.move_page(edit self, page: Size, home: u8) -> List<u8> {
  data_pages = Int(@root.data_pages)
  if page >= data_pages {
    @root.map_homes[page - data_pages] = home
  } else {
    @draft(data_pages + page / @geometry.page_size).wanted[page % @geometry.page_size] = home
  }

  @homes[page] = home
  edit draft = @draft(page)
  draft.stored.copy_from(draft.wanted)
  draft.wanted
}

fn spare_pages(homes: [u8], geometry: Geometry) -> List<u8> {
  claim every spare in result { spare >= root_pages and not homes.has(spare) }

  var is_home = [false; 256]
  for home in homes { is_home[home] = true }

  var spares = List<u8>()
  for page in root_pages..geometry.page_count {
    if not is_home[page] { spares.push(u8(page)) }
  }

  spares
}
