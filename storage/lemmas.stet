// The steps from a volume's helpers to its claims. Nothing here is built.

part of volume

// The drafts are as they were earlier, except that they want these bytes.
spec fn Volume.has_written(self, earlier: Volume, start: Int, bytes: [u8]) -> Bool {
  @geometry == earlier.geometry
    and @root == earlier.root
    and @homes == earlier.homes
    and (every page, _ in earlier.drafts { @drafts.has(page) })
    and every page, draft in @drafts {
      earlier.drafts.get(page) is some(was)
        and draft.stored == was.stored
        and every offset in 0..@geometry.page_size {
          draft.wanted[offset]
            == (bytes.get(page * @geometry.page_size + offset - start) else was.wanted[offset])
        }
    }
}

// If the bytes' pages were all fetched, then writing to the drafts has written to the volume.
proof fn drafts_hold_the_write(
  now: Volume,
  fetched: Volume,
  start: Size,
  bytes: [u8],
  card: Image,
) {
  require now.has_written(fetched, start, bytes), fetched.has_fetched(start, bytes.size)
  claim now.contents(card) == overwritten(fetched.contents(card), start, bytes)
}

// Fetching a page changes none of the volume's bytes.
proof fn fetching_keeps_bytes(now: Volume, earlier: Volume, card: Image) {
  require now.only_fetched_since(earlier), now.has_read_from(card)

  about now.only_fetched_since(earlier), now.has_read_from(card)
  claim every page in 0..now.homes.size {
    every offset in 0..now.geometry.page_size {
      now.byte(card, page, offset) == earlier.byte(card, page, offset)
    }
  }

  claim now.contents(card) == earlier.contents(card)
  claim if earlier.is_open_on(card) { now.is_open_on(card) }
}

// These patches are for the first `pages` pages, and give those pages' bytes when they're laid over
// their homes.
spec fn Volume.is_described_by(self, patches: [Patch], pages: Int) -> Bool {
  (every patch in patches { patch.page < pages and patch.offset < @geometry.page_size })
    and every page in 0..pages {
      every offset in 0..@geometry.page_size {
        if @drafts.get(page) is some(draft) {
          patched(patches, page, offset, draft.stored[offset]) == draft.wanted[offset]
        } else {
          every stored: u8 {
            patched(patches, page, offset, stored) == patched(@root.patches, page, offset, stored)
          }
        }
      }
    }
}

// The only new patches are for the first `size` bytes of this page.
spec fn adds_patches_for(page: Int, size: Int, before: [Patch], after: [Patch]) -> Bool {
  (every patch in after {
    if patch.page == page { patch.offset < size } else { before.has(patch) }
  })
    and every other in 0..page {
      every offset in 0..256 {
        every stored: u8 {
          patched(after, other, offset, stored) == patched(before, other, offset, stored)
        }
      }
    }
}

// Only the pages' homes matter to a volume.
proof fn only_homes_matter(volume: Volume, card: Image, other: Image) {
  require volume.is_stored_in(card), other.agrees_with(card, volume.homes)
  claim volume.is_stored_in(other) and volume.contents(other) == volume.contents(card)
}

// A root with the volume's map homes and patches makes the card show the volume's bytes.
proof fn root_shows_volume(volume: Volume, root: Root, card: Image) {
  require volume.is_stored_in(card), card.root() == root
  require root.data_pages == volume.root.data_pages, root.map_homes == volume.root.map_homes
  require volume.is_described_by(root.patches, volume.homes.size)
  claim card.shown() == volume.contents(card) and card.homes(root) == volume.homes

  prove every page in 0..volume.homes.size { card.home(root, page) == volume.homes[page] }
  prove card.contents(root) == volume.contents(card)
}

spec fn holds_staged(card: Image, staged: [Staged]) -> Bool {
  every page in staged { card.pages.get(page.home) == page.bytes }
}

// Once the staged pages are on the card, the volume has the bytes that it had earlier.
spec fn Volume.has_moved(self, earlier: Volume, staged: [Staged]) -> Bool {
  @geometry == earlier.geometry
    and @root.generation == earlier.root.generation
    and every card: Image {
      if earlier.is_stored_in(card) and holds_staged(card, staged) {
        @is_stored_in(card) and @contents(card) == earlier.contents(card)
      }
    }
}

// A page that's been staged holds its new bytes. Any other is as it was, unless it's a cleared
// root.
spec fn is_as_staged(visit: Visit, page: Int, staged: [Staged], root_page: Int) -> Bool {
  (every written in staged {
    written.home != page or visit.after.pages.get(page) == written.bytes
  })
    and (visit.keeps(page)
      or (any written in staged { written.home == page })
      or (page == root_page and 0 <= page < root_pages and visit.after.root_in(page) is none))
}

// Every page is as it was, apart from the staged ones and the new root's.
spec fn keeps_the_rest(visit: Visit, staged: [Staged], root: Root) -> Bool {
  every page in 0..visit.before.pages.size {
    page == root.page() or visit.keeps(page) or any written in staged { written.home == page }
  }
}

spec fn has_stored(visit: Visit, staged: [Staged], root: Root) -> Bool {
  holds_staged(visit.after, staged) and visit.after.root_in(root.page()) == root
}

spec fn has_no_new_root(visit: Visit, root: Root) -> Bool {
  visit.keeps(root.page()) or visit.after.root_in(root.page()) is none
}

// The staged pages go to spares, and the root is the next in turn.
spec fn Volume.may_store(self, staged: [Staged], root: Root) -> Bool {
  root.generation == (@root.generation + 1) % 256
    and every page in staged { page.home >= root_pages and not @homes.has(page.home) }
}

// The volume's next root would follow this card's, whose own homes are none of these pages.
spec fn Volume.may_write_on(self, card: Image, pages: [u8]) -> Bool {
  @is_stored_in(card)
    and card.root() is some(current)
    and current.generation == @root.generation
    and are_sound_homes(card.homes(current), @geometry)
    and every page in pages { not card.homes(current).has(page) }
}

spec fn homes_of(staged: [Staged]) -> [u8] { staged.map(page => page.home) }

// Each of these pages is on the card, is listed once, and is neither a root nor a home.
spec fn Volume.are_spare(self, pages: [u8]) -> Bool {
  are_sound_homes(pages, @geometry) and every page in pages { not @homes.has(page) }
}

// The load's pages are all spare, and it has each only once.
spec fn Volume.can_lend_to(self, load: Load) -> Bool {
  @are_spare(load.plan_homes)
    and @are_spare(load.plan.borrowed)
    and every home in load.plan_homes { not load.plan.borrowed.has(home) }
}

proof fn whole_root_shows_all(opened: Volume, moved: Volume, staged: [Staged], root: Root) {
  require opened.may_store(staged, root), moved.has_moved(opened, staged)
  require root.data_pages == moved.root.data_pages, root.map_homes == moved.root.map_homes
  require moved.is_described_by(root.patches, moved.homes.size)
  claim every visit: Visit {
    if opened.may_write_on(visit.before, homes_of(staged))
        and keeps_the_rest(visit, staged, root)
        and has_stored(visit, staged, root) {
      visit.after.shown() == opened.contents(visit.before)
    }
  } by {
    only_homes_matter(opened, visit.before, visit.after)

    // The old root is still whole, and the new one follows it.
    prove visit.after.root() == root
    root_shows_volume(moved, root, visit.after)
  }
}

proof fn torn_root_shows_none(opened: Volume, staged: [Staged], root: Root) {
  require opened.may_store(staged, root)
  claim every visit: Visit {
    if opened.may_write_on(visit.before, homes_of(staged))
        and keeps_the_rest(visit, staged, root)
        and has_no_new_root(visit, root) {
      shows_the_same(visit)
    }
  } by {
    // The other page has no root, or still has the one before, so the old root is current.
    prove visit.after.root() == visit.before.root()
    if visit.before.root() is some(current) {
      prove every index, page in staged { homes_of(staged)[index] == page.home }
      image.only_the_root_and_homes_matter(visit.before, visit.after, current)
    }
  }
}

proof fn nothing_to_commit(volume: Volume) {
  require volume.is_described_by(volume.root.patches, volume.homes.size)
  claim every visit: Visit {
    if volume.is_open_on(visit.before)
        and every page in 0..visit.before.pages.size { visit.keeps(page) } {
      visit.after.shown() == volume.contents(visit.before)
    }
  } by {
    root_shows_volume(volume, volume.root, visit.before)
  }
}

proof fn page_is_in_contents(volume: Volume, page: Int) {
  require 0 <= page < volume.root.data_pages

  spec size = volume.geometry.page_size
  claim page * size + size <= volume.size()
  claim every card: Image {
    every at in page * size..page * size + size {
      volume.contents(card)[at] == volume.byte(card, page, at - page * size)
    }
  }
}

// Each draft is one of the first `count` map pages, with the root's patches laid over it.
spec fn are_map_drafts(
  drafts: Map<Size, Draft>,
  root: Root,
  count: Int,
  geometry: Geometry,
) -> Bool {
  every page, draft in drafts {
    root.data_pages <= page < root.data_pages + count
      and draft.stored.size == geometry.page_size
      and draft.wanted.size == geometry.page_size
      and every offset in 0..geometry.page_size {
        draft.wanted[offset] == patched(root.patches, page, offset, draft.stored[offset])
      }
  }
}

spec fn were_read_from(drafts: Map<Size, Draft>, root: Root, card: Image) -> Bool {
  every page, draft in drafts {
    root.map_homes.get(page - root.data_pages) is some(home)
      and card.pages.get(home) == draft.stored
  }
}

proof fn begins_as_shown(volume: Volume) {
  spec root = volume.root

  require are_map_drafts(volume.drafts, root, root.map_homes.size, volume.geometry)

  claim every card: Image {
    if card.geometry == volume.geometry
        and card.root() == root
        and card.homes(root) == volume.homes
        and were_read_from(volume.drafts, root, card) {
      volume.is_open_on(card) and card.shown() == volume.contents(card)
    }
  } by {
    prove volume.has_read_from(card)
    prove every page in 0..volume.homes.size {
      every offset in 0..volume.geometry.page_size {
        volume.byte(card, page, offset)
          == patched(root.patches, page, offset, card.byte(volume.homes[page], offset))
      }
    }

    prove every page in 0..root.data_pages { volume.homes[page] == card.home(root, page) }
    prove every page in 0..root.data_pages {
      page / volume.geometry.page_size < root.map_homes.size
    }

    prove volume.is_stored_in(card)
    prove card.contents(root) == volume.contents(card)
  }
}

// Every page is as it was, apart from these, and none of these has become a root.
spec fn only_clears(visit: Visit, pages: [u8]) -> Bool {
  every page in 0..visit.before.pages.size {
    visit.keeps(page)
      or (pages.has(u8(page)) and (page >= root_pages or visit.after.root_in(page) is none))
  }
}

// The first of these pages is the other root's, and none is this root's or a home.
spec fn Volume.are_unused(self, pages: [u8], root: Root) -> Bool {
  pages.has(u8(root.next_page())) and every page in pages {
    page < @geometry.page_count and page != root.page() and not @homes.has(page)
  }
}

spec fn Volume.are_all_unused(self, pages: [u8]) -> Bool {
  every page in root_pages..@geometry.page_count { pages.has(u8(page)) or @homes.has(u8(page)) }
}

spec fn patches_only_before(start: Int, root: Root, patches: [Patch], geometry: Geometry) -> Bool {
  every patch in patches {
    patch.page >= root.data_pages or patch.page * geometry.page_size + patch.offset < start
  }
}

proof fn unpatched_bytes_hide_nothing(card: Image, root: Root, start: Int) {
  require patches_only_before(start, root, root.patches, card.geometry)
  claim card.hides_nothing(root, start)
}

proof fn sweeping_shows_the_same(volume: Volume, unused: [u8], start: Int) {
  require volume.are_unused(unused, volume.root)
  claim every visit: Visit {
    if volume.is_open_on(visit.before) and only_clears(visit, unused) {
      shows_the_same(visit)
        and visit.after.root() == volume.root
        and visit.after.homes(volume.root) == volume.homes
        and if patches_only_before(start, volume.root, volume.root.patches, volume.geometry) {
          visit.after.hides_nothing(volume.root, start)
        }
    }
  } by {
    image.only_the_root_and_homes_matter(visit.before, visit.after, volume.root)
    if patches_only_before(start, volume.root, volume.root.patches, volume.geometry) {
      unpatched_bytes_hide_nothing(visit.after, volume.root, start)
    }
  }
}

spec fn are_distinct(pages: [Size]) -> Bool {
  every later in 0..pages.size {
    every earlier in 0..later { pages[earlier] != pages[later] }
  }
}

// The page is as a whole commit leaves it.
spec fn is_committed(visit: Visit, page: Int, staged: [Staged], root: Root) -> Bool {
  if page == root.page() { return visit.after.root_in(page) == root }
  is_as_staged(visit, page, staged, root.page())
}

// The commit is whole, though any of the `dirty` pages may have been cleared or torn since.
spec fn has_stored_and_cleared(visit: Visit, staged: [Staged], root: Root, dirty: [u8]) -> Bool {
  every page in 0..visit.before.pages.size {
    is_committed(visit, page, staged, root)
      or (dirty.has(u8(page)) and (page >= root_pages or visit.after.root_in(page) is none))
  }
}

// A commit has written those of the `moved` pages that weren't there yet, which are the `staged`
// ones. Whatever then becomes of the unused pages, the card shows the volume.
proof fn swept_root_shows_all(
  opened: Volume,
  volume: Volume,
  moved: [Staged],
  staged: [Staged],
  root: Root,
  dirty: [u8],
  start: Int,
) {
  require opened.may_store(moved, root), volume.has_moved(opened, moved)
  require root.data_pages == volume.root.data_pages, root.map_homes == volume.root.map_homes
  require volume.is_described_by(root.patches, volume.homes.size)
  require every page in moved { volume.homes.has(page.home) }
  require every page in staged { moved.has(page) }
  require every page in dirty { page != root.page() and not volume.homes.has(page) }
  require are_sound_homes(homes_of(moved), volume.geometry)
  claim every visit: Visit {
    if opened.is_open_on(visit.before)
        and (every page in moved {
          staged.has(page) or visit.before.pages.get(page.home) == page.bytes
        })
        and has_stored_and_cleared(visit, staged, root, dirty) {
      visit.after.shown() == opened.contents(visit.before)
        and visit.after.root() == root
        and visit.after.homes(root) == volume.homes
        and if patches_only_before(start, root, root.patches, volume.geometry) {
          visit.after.hides_nothing(root, start)
        }
    }
  } by {
    // This is the card before the sweep, when it had both the old homes and the new.
    spec between = visit.before.with_pages_of(visit.after, homes_of(moved))
    prove every index, page in moved { homes_of(moved)[index] == page.home }
    prove every page in moved { is_committed(visit, page.home, staged, root) }
    prove holds_staged(visit.after, moved)
    prove holds_staged(between, moved)
    prove between.agrees_with(visit.before, opened.homes)
    only_homes_matter(opened, visit.before, between)
    prove every home in volume.homes { is_committed(visit, home, staged, root) }
    prove visit.after.agrees_with(between, volume.homes)
    only_homes_matter(volume, between, visit.after)
    prove is_committed(visit, root.page(), staged, root)
    prove visit.after.root_in(root.next_page()) is none or visit.keeps(root.next_page())
    prove visit.after.root() == root
    root_shows_volume(volume, root, visit.after)
    if patches_only_before(start, root, root.patches, volume.geometry) {
      unpatched_bytes_hide_nothing(visit.after, root, start)
    }
  }
}

// An unused page that was zeros already is still zeros, since no staged page goes there.
proof fn sweep_leaves_zeros(
  volume: Volume,
  staged: [Staged],
  root: Root,
  unused: [u8],
  dirty: [u8],
) {
  require volume.are_unused(unused, root), every page in staged { volume.homes.has(page.home) }
  claim every visit: Visit {
    if visit.before.geometry == volume.geometry
        and has_stored_and_cleared(visit, staged, root, dirty)
        and (every page in dirty { visit.after.is_zeros(page) })
        and every page in unused { dirty.has(page) or visit.before.is_zeros(page) } {
      visit.after.is_zeros(root.next_page())
        and if volume.are_all_unused(unused) and visit.after.homes(root) == volume.homes {
          visit.after.has_blank_spares(root)
        }
    }
  } by {
    prove every page in unused { visit.after.is_zeros(page) }
  }
}
