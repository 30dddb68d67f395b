// Chooses how to stage each page that differs from its home.
//
// A page's new bytes can ride in the root as patches, which takes no write of its own, but the root
// only has room for a few. Or the page can be copied to a spare, which takes a write and changes
// its byte in the map. That byte is then a patch too, unless its map page is copied as well, or it
// goes back to the home that its map page still names.

pub data DataPage {
  number: Size,
  patches: Size,
  is_map_byte_patched: Bool,
  old_home: u8? = none,   // The home that its map page names beneath that patch, if it's spare.
  is_idle: Bool = false,  // Earlier taps left its patches, and this one hasn't written to it.
}

// A map page, and those of its data pages that differ from their homes.
pub data Group { map_page: Size, map_patches: Size, pages: List<DataPage> }

// The pages to copy, and the number of patches that are then left for the root.
type Choice { copied: List<Size>, patches: Int }

// How many patches fewer there are if this data page is copied.
type Saving { page: Size, patches: Int }

// Returns the fewest pages to copy that leave no more than `room` patches. Of equally few, it picks
// those that leave the fewest patches.
pub fn cheapest(groups: [Group], room: Size) -> List<Size> {
  if groups.sum(group => group.patches()) <= room { return [] }

  // A card has at most nine map pages, so every set of them can be tried.
  changed = groups.filter(group => group.patches() > 0)
  all = (1 << changed.size) - 1
  var best = cheapest_with(changed, all, room) else panic("copying all leaves none")
  for map_set in reverse 0..all {
    if u64(map_set).count_ones() > best.copied.size { continue }
    choice = cheapest_with(changed, map_set, room) else continue
    if (choice.copied.size, choice.patches) < (best.copied.size, best.patches) { best = choice }
  }

  best.copied.sorted()
}

// Returns the cheapest choice that copies just the map pages whose groups have a bit in `map_set`,
// if any fits. With those settled, the data pages that save the most patches are the best to copy.
fn cheapest_with(groups: [Group], map_set: Int, room: Size) -> Choice? {
  var choice = Choice { copied: [], patches: groups.sum(group => group.patches()) }
  var savings = List<Saving>(), unmapped = List<DataPage>()
  for index, group in groups {
    if (map_set >> index) & 1 == 1 {
      choice.copied.push(group.map_page)
      choice.patches -= group.map_patches
      for page in group.pages {
        savings.push(Saving { page: page.number, patches: page.patches })
      }
    } else {
      unmapped.extend(group.pages)
    }
  }

  // Pages can share an old home. It's counted for the one that would be copied first.
  unmapped.sort_by(page => -page.patches)
  var is_taken = [false; 256]
  for page in unmapped {
    goes_back = page.old_home is some(home) and not replace(edit is_taken[home], true)
    savings.push(Saving { page: page.number, patches: page.saving() + Int(goes_back) })
  }

  savings.sort_by(saving => -saving.patches)
  for saving in savings {
    if choice.patches <= room { break }
    choice.copied.push(saving.page)
    choice.patches -= saving.patches
  }

  if choice.patches <= room { choice } else { none }
}

// Orders the spares so that each copied page's new home is at that page's index. An old home goes
// to a page that saves a patch by it. If there are several, the last gets it, and saves just as
// much.
pub fn assign_spares(groups: [Group], copied: [Size], edit spares: [u8]) {
  claim is_permutation(spares, old spares)

  for group in groups {
    if copied.has(group.map_page) { continue }
    for page in group.pages {
      if page.old_home is some(home) and copied.find(page.number) is some(index) {
        spares.swap(index, spares.find(home) else panic("an old home is spare"))
      }
    }
  }
}

// If every tap took only the cheapest way, idle patches would stay for good and crowd out the busy
// ones. So this adds idle pages to those that are `needed`, up to `limit` pages in all: one if they
// have cost this tap a write, and then as many as it takes to hold them to half of the room.
pub fn tidied(groups: [Group], room: Size, needed: [Size], limit: Int) -> List<Size> {
  var copied = copy needed
  while copied.size < limit {
    idle = idle_pages(groups, copied)
    worst = idle.max_by(page => page.patches) else break
    idle_patches = idle.sum(page => page.patches)
    is_worthwhile = idle_patches > room / 2
      or (copied.size == needed.size and cheapest(groups, room + idle_patches).size < needed.size)

    if not is_worthwhile { break }
    copied.push(worst.number)
  }

  copied
}

data IdlePage { number: Size, patches: Size }

// Returns the idle pages that still have patches once `copied` have moved.
fn idle_pages(groups: [Group], copied: [Size]) -> List<IdlePage> {
  var idle = List<IdlePage>()
  for group in groups {
    var map_patches: Int = group.map_patches
    for page in group.pages {
      if copied.has(page.number) {
        map_patches += Int(not page.is_map_byte_patched) - Int(page.old_home is not none)
      } else if page.is_idle {
        idle.push(IdlePage { number: page.number, patches: page.patches })
      }
    }

    if map_patches > 0
        and not copied.has(group.map_page)
        and group.pages.all(page => page.is_idle) {
      idle.push(IdlePage { number: group.map_page, patches: map_patches })
    }
  }

  idle
}

fn Group.patches(self) -> Int { @map_patches + @pages.sum(page => page.patches) }

// The patches that copying this page to any spare saves, if its map page isn't copied.
fn DataPage.saving(self) -> Int {
  if @is_map_byte_patched { @patches } else { @patches - 1 }
}
