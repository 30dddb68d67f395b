// The steps that prove that a wipe changes no file and leaves no old record (wipes.stet). They
// build on those for a commit. Nothing here is built.
//
//   A tap that only writes zeros   sweeping_shows_the_same
//   A tap that moves pages first   swept_root_shows_all for the files, and sweep_leaves_zeros for
//                                  the unused pages

part of volume

// These pages include the other root's, and none is this root's or a home.
spec fn Volume.are_unused(self, pages: [u8], root: Root) -> Bool {
  pages.has(u8(root.next_page())) and every page in pages {
    page < @geometry.page_count and page != root.page() and not @homes.has(page)
  }
}

// These pages include every one that's neither a root nor a home.
spec fn Volume.are_all_unused(self, pages: [u8]) -> Bool {
  every page in root_pages..@geometry.page_count { pages.has(u8(page)) or @homes.has(u8(page)) }
}

// No patch covers a byte of the volume at `start` or later.
spec fn patches_only_before(start: Int, root: Root, patches: [Patch], geometry: Geometry) -> Bool {
  every patch in patches {
    patch.page >= root.data_pages or patch.page * geometry.page_size + patch.offset < start
  }
}

// Only a patch can hide an old byte in a home.
proof fn unpatched_bytes_hide_nothing(card: Image, root: Root, start: Int) {
  require patches_only_before(start, root, root.patches, card.geometry)
  claim card.hides_nothing(root, start)
}

// Every page is as it was, apart from these, and none of these has become a root.
spec fn only_clears(visit: Visit, pages: [u8]) -> Bool {
  every page in 0..visit.before.pages.size {
    visit.keeps(page)
      or (pages.has(u8(page)) and (page >= root_pages or visit.after.root_in(page) is none))
  }
}

// Clearing unused pages changes nothing that the card shows, even if a write tears.
proof fn sweeping_shows_the_same(volume: Volume, unused: [u8], start: Int) {
  require volume.are_unused(unused, volume.root)
  claim every visit: Visit {
    if volume.is_open_on(visit.before) and only_clears(visit, unused) {
      shows_the_same(visit)
        and visit.after.root() == volume.root
        and visit.after.homes(volume.root) == volume.homes
        and if patches_only_before(start, volume.root, volume.root.patches, volume.geometry) {
          visit.after.hides_nothing(volume.root, start)
        }
    }
  } by {
    image.only_the_root_and_homes_matter(visit.before, visit.after, volume.root)
    if patches_only_before(start, volume.root, volume.root.patches, volume.geometry) {
      unpatched_bytes_hide_nothing(visit.after, volume.root, start)
    }
  }
}

// The commit is whole, though any of the `dirty` pages may have been cleared or torn since.
spec fn has_stored_and_cleared(visit: Visit, staged: [Staged], root: Root, dirty: [u8]) -> Bool {
  every page in 0..visit.before.pages.size {
    is_committed(visit, page, staged, root)
      or (dirty.has(u8(page)) and (page >= root_pages or visit.after.root_in(page) is none))
  }
}

// A commit has written those of the `moved` pages that weren't there yet, which are the `staged`
// ones. Whatever then becomes of the unused pages, the card shows the volume.
proof fn swept_root_shows_all(
  opened: Volume,
  volume: Volume,
  moved: [Staged],
  staged: [Staged],
  root: Root,
  dirty: [u8],
  start: Int,
) {
  require opened.may_store(moved, root), volume.has_moved(opened, moved)
  require root.data_pages == volume.root.data_pages, root.map_homes == volume.root.map_homes
  require volume.is_described_by(root.patches, volume.homes.size)
  require every page in moved { volume.homes.has(page.home) }
  require every page in staged { moved.has(page) }
  require every page in dirty { page != root.page() and not volume.homes.has(page) }
  require are_sound_homes(homes_of(moved), volume.geometry)
  claim every visit: Visit {
    if opened.is_open_on(visit.before)
        and (every page in moved {
          staged.has(page) or visit.before.pages.get(page.home) == page.bytes
        })
        and has_stored_and_cleared(visit, staged, root, dirty) {
      visit.after.shown() == opened.contents(visit.before)
        and visit.after.root() == root
        and visit.after.homes(root) == volume.homes
        and if patches_only_before(start, root, root.patches, volume.geometry) {
          visit.after.hides_nothing(root, start)
        }
    }
  } by {
    // This is the card before the sweep, when it had both the old homes and the new.
    spec between = visit.before.with_pages_of(visit.after, homes_of(moved))
    prove every index, page in moved { homes_of(moved)[index] == page.home }
    prove every page in moved { is_committed(visit, page.home, staged, root) }
    prove holds_staged(visit.after, moved)
    prove holds_staged(between, moved)
    prove between.agrees_with(visit.before, opened.homes)
    only_homes_matter(opened, visit.before, between)
    prove every home in volume.homes { is_committed(visit, home, staged, root) }
    prove visit.after.agrees_with(between, volume.homes)
    only_homes_matter(volume, between, visit.after)
    prove is_committed(visit, root.page(), staged, root)
    prove visit.after.root_in(root.next_page()) is none or visit.keeps(root.next_page())
    prove visit.after.root() == root
    root_shows_volume(volume, root, visit.after)
    if patches_only_before(start, root, root.patches, volume.geometry) {
      unpatched_bytes_hide_nothing(visit.after, root, start)
    }
  }
}

// An unused page that was zeros already is still zeros, since no staged page goes there.
proof fn sweep_leaves_zeros(
  volume: Volume,
  staged: [Staged],
  root: Root,
  unused: [u8],
  dirty: [u8],
) {
  require volume.are_unused(unused, root), every page in staged { volume.homes.has(page.home) }
  claim every visit: Visit {
    if visit.before.geometry == volume.geometry
        and has_stored_and_cleared(visit, staged, root, dirty)
        and (every page in dirty { visit.after.is_zeros(page) })
        and every page in unused { dirty.has(page) or visit.before.is_zeros(page) } {
      visit.after.is_zeros(root.next_page())
        and if volume.are_all_unused(unused) and visit.after.homes(root) == volume.homes {
          visit.after.has_blank_spares(root)
        }
    }
  } by {
    prove every page in unused { visit.after.is_zeros(page) }
  }
}
