// The steps that prove that a commit is all or none (commit.stet). A load's taps and a wipe's moves
// are commits too. Nothing here is built.
//
// The words come first, in the order of a commit's work: where it may write, what its patches say,
// what moving pages keeps, and what its writes leave. The lemmas then lead to its three endings:
//
//   whole_root_shows_all   The new root was stored, so the card shows the volume.
//   torn_root_shows_none   It wasn't, so the card shows what it did before.
//   nothing_to_commit      No root was needed, since the card shows the volume already.

part of volume

spec fn are_distinct(pages: [Size]) -> Bool {
  every later in 0..pages.size {
    every earlier in 0..later { pages[earlier] != pages[later] }
  }
}

spec fn homes_of(staged: [Staged]) -> [u8] { staged.map(page => page.home) }

// Each of these pages is on the card, is listed once, and is neither a root nor a home.
spec fn Volume.are_spare(self, pages: [u8]) -> Bool {
  are_sound_homes(pages, @geometry) and every page in pages { not @homes.has(page) }
}

// The load's pages are all spare, and it has each only once.
spec fn Volume.can_lend_to(self, load: Load) -> Bool {
  @are_spare(load.plan_homes)
    and @are_spare(load.plan.borrowed)
    and every home in load.plan_homes { not load.plan.borrowed.has(home) }
}

// The volume's next root would follow this card's, whose own homes are none of these pages.
spec fn Volume.may_write_on(self, card: Image, pages: [u8]) -> Bool {
  @is_stored_in(card)
    and card.root() is some(current)
    and current.generation == @root.generation
    and are_sound_homes(card.homes(current), @geometry)
    and every page in pages { not card.homes(current).has(page) }
}

// The staged pages go to spares, and the root is the next in turn.
spec fn Volume.may_store(self, staged: [Staged], root: Root) -> Bool {
  root.generation == (@root.generation + 1) % 256
    and every page in staged { page.home >= root_pages and not @homes.has(page.home) }
}

// These patches are for the first `pages` pages, and give those pages' bytes when they're laid over
// their homes.
spec fn Volume.is_described_by(self, patches: [Patch], pages: Int) -> Bool {
  (every patch in patches { patch.page < pages and patch.offset < @geometry.page_size })
    and every page in 0..pages {
      every offset in 0..@geometry.page_size {
        if @drafts.get(page) is some(draft) {
          patched(patches, page, offset, draft.stored[offset]) == draft.wanted[offset]
        } else {
          every stored: u8 {
            patched(patches, page, offset, stored) == patched(@root.patches, page, offset, stored)
          }
        }
      }
    }
}

// The only new patches are for the first `size` bytes of this page.
spec fn adds_patches_for(page: Int, size: Int, before: [Patch], after: [Patch]) -> Bool {
  (every patch in after {
    if patch.page == page { patch.offset < size } else { before.has(patch) }
  })
    and every other in 0..page {
      every offset in 0..256 {
        every stored: u8 {
          patched(after, other, offset, stored) == patched(before, other, offset, stored)
        }
      }
    }
}

// Each staged page is in its new home on this card.
spec fn holds_staged(card: Image, staged: [Staged]) -> Bool {
  every page in staged { card.pages.get(page.home) == page.bytes }
}

// Once the staged pages are on the card, the volume has the bytes that it had earlier.
spec fn Volume.has_moved(self, earlier: Volume, staged: [Staged]) -> Bool {
  @geometry == earlier.geometry
    and @root.generation == earlier.root.generation
    and every card: Image {
      if earlier.is_stored_in(card) and holds_staged(card, staged) {
        @is_stored_in(card) and @contents(card) == earlier.contents(card)
      }
    }
}

// A page that's been staged holds its new bytes. Any other is as it was, unless it's a cleared
// root.
spec fn is_as_staged(visit: Visit, page: Int, staged: [Staged], root_page: Int) -> Bool {
  (every written in staged {
    written.home != page or visit.after.pages.get(page) == written.bytes
  })
    and (visit.keeps(page)
      or (any written in staged { written.home == page })
      or (page == root_page and 0 <= page < root_pages and visit.after.root_in(page) is none))
}

// The page is as a whole commit leaves it.
spec fn is_committed(visit: Visit, page: Int, staged: [Staged], root: Root) -> Bool {
  if page == root.page() { return visit.after.root_in(page) == root }
  is_as_staged(visit, page, staged, root.page())
}

// Every page is as it was, apart from the staged ones and the new root's.
spec fn keeps_the_rest(visit: Visit, staged: [Staged], root: Root) -> Bool {
  every page in 0..visit.before.pages.size {
    page == root.page() or visit.keeps(page) or any written in staged { written.home == page }
  }
}

// The staged pages and the new root are all on the card.
spec fn has_stored(visit: Visit, staged: [Staged], root: Root) -> Bool {
  holds_staged(visit.after, staged) and visit.after.root_in(root.page()) == root
}

// The new root's page is as it was, or holds no root at all.
spec fn has_no_new_root(visit: Visit, root: Root) -> Bool {
  visit.keeps(root.page()) or visit.after.root_in(root.page()) is none
}

// Only the pages' homes matter to a volume.
proof fn only_homes_matter(volume: Volume, card: Image, other: Image) {
  require volume.is_stored_in(card), other.agrees_with(card, volume.homes)
  claim volume.is_stored_in(other) and volume.contents(other) == volume.contents(card)
}

// A root with the volume's map homes and patches makes the card show the volume's bytes.
proof fn root_shows_volume(volume: Volume, root: Root, card: Image) {
  require volume.is_stored_in(card), card.root() == root
  require root.data_pages == volume.root.data_pages, root.map_homes == volume.root.map_homes
  require volume.is_described_by(root.patches, volume.homes.size)
  claim card.shown() == volume.contents(card) and card.homes(root) == volume.homes

  prove every page in 0..volume.homes.size { card.home(root, page) == volume.homes[page] }
  prove card.contents(root) == volume.contents(card)
}

// Once the staged pages and the new root are stored, the card shows the volume.
proof fn whole_root_shows_all(opened: Volume, moved: Volume, staged: [Staged], root: Root) {
  require opened.may_store(staged, root), moved.has_moved(opened, staged)
  require root.data_pages == moved.root.data_pages, root.map_homes == moved.root.map_homes
  require moved.is_described_by(root.patches, moved.homes.size)
  claim every visit: Visit {
    if opened.may_write_on(visit.before, homes_of(staged))
        and keeps_the_rest(visit, staged, root)
        and has_stored(visit, staged, root) {
      visit.after.shown() == opened.contents(visit.before)
    }
  } by {
    only_homes_matter(opened, visit.before, visit.after)

    // The old root is still whole, and the new one follows it.
    prove visit.after.root() == root
    root_shows_volume(moved, root, visit.after)
  }
}

// Until the new root is whole, writes to spare pages change nothing that the card shows.
proof fn torn_root_shows_none(opened: Volume, staged: [Staged], root: Root) {
  require opened.may_store(staged, root)
  claim every visit: Visit {
    if opened.may_write_on(visit.before, homes_of(staged))
        and keeps_the_rest(visit, staged, root)
        and has_no_new_root(visit, root) {
      shows_the_same(visit)
    }
  } by {
    // The other page has no root, or still has the one before, so the old root is current.
    prove visit.after.root() == visit.before.root()
    if visit.before.root() is some(current) {
      prove every index, page in staged { homes_of(staged)[index] == page.home }
      image.only_the_root_and_homes_matter(visit.before, visit.after, current)
    }
  }
}

// If the current root's patches already describe the volume, the card shows it with no write.
proof fn nothing_to_commit(volume: Volume) {
  require volume.is_described_by(volume.root.patches, volume.homes.size)
  claim every visit: Visit {
    if volume.is_open_on(visit.before)
        and every page in 0..visit.before.pages.size { visit.keeps(page) } {
      visit.after.shown() == volume.contents(visit.before)
    }
  } by {
    root_shows_volume(volume, volume.root, visit.before)
  }
}
