// Clears the bytes that a card holds and no longer shows.
//
// Old bytes are in three places: in spare pages, in the other root's patches, and in a page's home
// beneath the current root's patches. The first two are written over with zeros. A home can't be,
// since that write could tear, so its page is first moved to a spare by an ordinary commit.
//
// A wipe keeps no record of its own. Each tap reads the card to see what's left to do.

part of volume

// What a tap of a wipe did.
pub data WipeReceipt { writes: Size, is_done: Bool }

spec fn gets_further(receipt: WipeReceipt) -> Bool { receipt.is_done or receipt.writes > 0 }

// Makes one tap of a wipe on a card that has no volume, if it's been erased.
pub fn wipe_blank(allowance: Size) -> WipeReceipt {
  claim every visit: Visit {
    if is_this_tap(visit) {
      shows_the_same(visit)
        and if succeeds and result.is_done {
          visit.after.root() is none
            and every page in 0..visit.after.pages.size { visit.after.is_zeros(page) }
        }
    }
  }

  claim every card: Image {
    if chip_holds(card) and not card.is_erased() { fails and Chip.write never called }
  }

  claim keeps_to(allowance, if succeeds { result.writes } else { 0 }, fails :pulled | :unconfirmed)
  claim if succeeds { gets_further(result) }

  claim if allowance >= 3 { never fails Problem.over_allowance(_) }

  geometry = Chip.describe()
  slots = read_slots(geometry)
  if not slots.is_unformatted() { fail Problem.card_changed }

  // Anything but zeros may be what's left of a root, on a card whose records could be recovered.
  if not slots.is_erased() { fail Problem.damaged }
  sweep(List.filled_by(geometry.page_count, page => u8(page)), allowance, geometry)
}

// Makes one tap of a wipe. Earlier values of the volume's bytes before `start` may stay.
// `file_pages` are those of the load that's under way, if there is one.
pub fn Volume.wipe(take self, start: Size, file_pages: [FilePage], allowance: Size) -> WipeReceipt {
  claim every visit: Visit {
    if @is_unedited_on(visit.before) and is_this_tap(visit) {
      shows_the_same(visit) and if succeeds and result.is_done { visit.after.is_wiped(start) }
    }
  }

  claim keeps_to(allowance, if succeeds { result.writes } else { 0 }, fails :pulled | :unconfirmed)
  claim if succeeds { gets_further(result) }

  claim if allowance >= 3 { never fails Problem.over_allowance(_) }

  is_torn = @check_before_writing().is_torn
  load = @read_load()
  kept = if load is some(under_way) { @pages_to_keep(under_way, file_pages) } else { [] }
  stale = stale_pages(@root, start, @geometry)
  proof sweeping_shows_the_same(self, @unused_pages(@root, kept), start)
  if stale.is_empty() {
    return sweep(@unused_pages(@root, kept), allowance, @geometry)
  }

  spares = @free_pages(load)
  if spares.is_empty() {
    fail Problem.too_few_spare_pages(Shortage { needed: 1, available: 0 })
  }

  count = min(min(stale.size, spares.size), allowance - 1 - Int(is_torn))
  if count > 0 {
    return @move_and_sweep(stale[..count], spares, kept, is_torn, start, allowance)
  }

  // It has too few writes to move a page, but may still have some to clear.
  writes = sweep(@unused_pages(@root, kept), allowance, @geometry).writes
  if writes == 0 {
    fail Problem.over_allowance(Shortage { needed: writes_for(1, is_torn), available: allowance })
  }

  WipeReceipt { writes, is_done: false }
}

// Returns the data pages whose homes hold an old byte beneath a patch, at `start` or later.
fn stale_pages(root: Root, start: Size, geometry: Geometry) -> List<Size> {
  claim are_distinct(result)
  claim if result.is_empty() { patches_only_before(start, root, root.patches, geometry) }

  var pages = List<Size>()
  for patch in root.patches {
    at = Int(patch.page) * geometry.page_size + patch.offset
    if patch.page < root.data_pages and at >= start { _ = pages.push_unique(patch.page) }
  }

  pages
}

// Moves these patched pages to spares, and sweeps with the allowance that's left. Each gives up at
// least one patch and takes at most one in the map, so the root has room with no map page copied.
fn Volume.move_and_sweep(
  take self,
  pages: [Size],
  spares: [u8],
  kept: [u8],
  is_torn: Bool,
  start: Size,
  allowance: Size,
) -> WipeReceipt {
  proved require @are_spare(spares) and Int(is_torn) + pages.size + 1 <= allowance
  proved require are_distinct(pages)
  proved require @root.mark is not none or kept.is_empty()
  claim every visit: Visit {
    if @is_unedited_on(visit.before) and is_this_tap(visit) {
      shows_the_same(visit) and if succeeds and result.is_done { visit.after.is_wiped(start) }
    }
  }

  claim keeps_to(allowance, if succeeds { result.writes } else { 0 }, fails :pulled | :unconfirmed)
  claim if succeeds { gets_further(result) }

  @fetch_pages(pages)
  spec opened = self
  moved = @move_pages(pages, spares)

  // A page of zeros that moves to a wiped spare is already there.
  staged = not_yet_stored(moved, @geometry)
  root = @next_root()
  writes = Int(is_torn) + staged.size + 1
  unused = @unused_pages(root, kept)
  (dirty, is_all) = find_dirty(unused, allowance - writes, @geometry)
  proof {
    swept_root_shows_all(opened, self, moved, staged, root, dirty, start)
    sweep_leaves_zeros(self, staged, root, unused, dirty)
    torn_root_shows_none(opened, staged, root)
  }

  store_and_clear(staged, root, is_torn, dirty, @geometry)
  WipeReceipt {
    writes: writes + dirty.size,
    is_done: is_all and stale_pages(root, start, @geometry).is_empty(),
  }
}

// Makes all of a commit's writes, and then writes zeros to the `dirty` pages.
fn store_and_clear(
  staged: [Staged],
  root: Root,
  clears_root: Bool,
  dirty: [u8],
  geometry: Geometry,
) {
  proved require root.map_homes.size == map_pages_for(root.data_pages, geometry.page_size)
  proved require are_sound_homes(homes_of(staged), geometry)
  proved require every page in dirty { page != root.page() }
  claim makes_writes(Int(clears_root) + staged.size + 1 + dirty.size, succeeds)
  claim if fails { fails :pulled | :unconfirmed }
  claim every visit: Visit {
    spec is_stored = has_stored_and_cleared(visit, staged, root, dirty)
    if visit.before.geometry == geometry and visit.fits_writes() {
      if succeeds {
        is_stored and every page in dirty { visit.after.is_zeros(page) }
      } else {
        is_stored or (keeps_the_rest(visit, staged, root) and has_no_new_root(visit, root))
      }
    }
  }

  prove every index, page in staged { homes_of(staged)[index] == page.home }
  store(staged, root, clears_root, geometry)
  for done, page in dirty {
    invariant Chip.write.calls.size == Int(clears_root) + staged.size + 1 + done
    invariant every visit: Visit {
      every other in 0..geometry.page_count {
        if visit.before.geometry == geometry
            and visit.after.has_no_blank_root()
            and visit.page_fits(other, Chip.write.calls) {
          if dirty[..done].has(u8(other)) {
            visit.after.is_zeros(other)
          } else {
            is_committed(visit, other, staged, root)
          }
        }
      }
    }

    write_page(page, blank_page(geometry))
  }
}

fn not_yet_stored(pages: [Staged], geometry: Geometry) -> List<Staged> {
  proved require are_sound_homes(homes_of(pages), geometry)
  claim if succeeds {
    result.size <= pages.size
      and are_sound_homes(homes_of(result), geometry)
      and every page in result { pages.has(page) }
  }

  claim every card: Image {
    if succeeds and chip_holds(card) {
      every page in pages { result.has(page) or card.pages.get(page.home) == page.bytes }
    }
  }

  claim if fails { fails Problem.pulled }

  var missing = List<Staged>()
  for done, page in pages {
    invariant every found in missing { pages[..done].has(found) }

    if read_page(page.home, geometry) != page.bytes { missing.push(page) }
  }

  missing
}

// Returns the pages that a wipe leaves as zeros under this root. The other root comes first, since
// it may be a torn one that names some of the spares.
fn Volume.unused_pages(self, root: Root, kept: [u8]) -> List<u8> {
  claim @are_unused(result, root) and if kept.is_empty() { @are_all_unused(result) }

  [u8(root.next_page())] + spare_pages(@homes + kept, @geometry)
}

// Makes these pages zeros, in order, as far as the allowance goes.
fn sweep(pages: [u8], allowance: Size, geometry: Geometry) -> WipeReceipt {
  proved require every page in pages { page < geometry.page_count }
  claim every visit: Visit {
    if visit.before.geometry == geometry and is_this_tap(visit) {
      only_clears(visit, pages)
        and if succeeds and result.is_done {
          every page in pages { visit.after.is_zeros(page) }
        }
    }
  }

  claim keeps_to(allowance, if succeeds { result.writes } else { 0 }, fails :pulled | :unconfirmed)
  claim if succeeds { gets_further(result) }

  claim if allowance >= 1 { never fails Problem.over_allowance(_) }

  (dirty, is_all) = find_dirty(pages, allowance, geometry)
  if dirty.is_empty() and not is_all {
    fail Problem.over_allowance(Shortage { needed: 1, available: allowance })
  }

  for done, page in dirty {
    invariant Chip.write.calls.size == done
    invariant every visit: Visit {
      every other in 0..geometry.page_count {
        if visit.before.geometry == geometry and visit.page_fits(other, Chip.write.calls) {
          if dirty[..done].has(u8(other)) {
            visit.after.is_zeros(other)
          } else {
            visit.keeps(other)
          }
        }
      }
    }

    write_page(page, blank_page(geometry))
  }

  WipeReceipt { writes: dirty.size, is_done: is_all }
}

// Returns up to `limit` of these pages that aren't zeros, and whether that's all of them.
fn find_dirty(pages: [u8], limit: Size, geometry: Geometry) -> (List<u8>, Bool) {
  proved require every page in pages { page < geometry.page_count }
  claim if succeeds {
    (result.1 or result.0.size == limit)
      and result.0.size <= limit
      and every page in result.0 { pages.has(page) }
  }

  claim every card: Image {
    if succeeds and result.1 and chip_holds(card) {
      every page in pages { result.0.has(page) or card.is_zeros(page) }
    }
  }

  claim if fails { fails Problem.pulled }

  var dirty = List<u8>()
  for done, page in pages {
    invariant dirty.size <= limit and every found in dirty { pages.has(found) }
    invariant every card: Image {
      if chip_holds(card) {
        every earlier in pages[..done] { dirty.has(earlier) or card.is_zeros(earlier) }
      }
    }

    if read_page(page, geometry) == blank_page(geometry) { continue }
    if dirty.size == limit { return (dirty, false) }
    dirty.push(page)
  }

  (dirty, true)
}
