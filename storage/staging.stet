// Chooses how to stage each page that differs from its home.
//
// A page's new bytes can ride in the root as patches, which takes no write of its own, but the root
// only has room for a few. Or the page can be copied to a spare, which takes a write and changes
// its byte in the map. That byte is then a patch too, unless its map page is copied as well.

// A page is idle if earlier taps left its patches, and this one hasn't written to it.
pub data DataPage { number: Size, patches: Size, is_map_byte_patched: Bool, is_idle: Bool = false }

// A map page, and those of its data pages that differ from their homes.
pub data Group { map_page: Size, map_patches: Size, pages: List<DataPage> }

// The pages to copy, and the number of patches that are then left for the root.
type Choice { copied: List<Size>, patches: Int }

// Returns the fewest pages to copy that leave no more than `room` patches. Of equally few, it picks
// those that leave the fewest patches.
pub fn cheapest(groups: [Group], room: Size) -> List<Size> {
  if groups.sum(group => group.patches()) <= room { return [] }

  // Item n is the best way to copy exactly n pages of the groups so far.
  var best: List<Choice> = [Choice { copied: [], patches: 0 }]
  for group in groups {
    if group.patches() > 0 { best = combined(best, group.choices()) }
  }

  choice = best.first_where(each => each.patches <= room) else panic("copying all leaves none")
  choice.copied
}

// If every tap took only the cheapest way, idle patches would stay for good and crowd out the busy
// ones. So this adds idle pages to those that are `needed`, up to `limit` pages in all: one if they
// have cost this tap a write, and then as many as it takes to hold them to half of the room.
pub fn tidied(groups: [Group], room: Size, needed: [Size], limit: Int) -> List<Size> {
  var copied = copy needed
  while copied.size < limit {
    idle = idle_pages(groups, copied)
    worst = idle.max_by(page => page.patches) else break
    idle_patches = idle.sum(page => page.patches)
    is_worthwhile = idle_patches > room / 2
      or (copied.size == needed.size and cheapest(groups, room + idle_patches).size < needed.size)

    if not is_worthwhile { break }
    copied.push(worst.number)
  }

  copied
}

data IdlePage { number: Size, patches: Size }

// Returns the idle pages that still have patches once `copied` have moved.
fn idle_pages(groups: [Group], copied: [Size]) -> List<IdlePage> {
  var idle = List<IdlePage>()
  for group in groups {
    var map_patches = group.map_patches
    for page in group.pages {
      if copied.has(page.number) {
        map_patches += Int(not page.is_map_byte_patched)
      } else if page.is_idle {
        idle.push(IdlePage { number: page.number, patches: page.patches })
      }
    }

    if map_patches > 0
        and not copied.has(group.map_page)
        and group.pages.all(page => page.is_idle) {
      idle.push(IdlePage { number: group.map_page, patches: map_patches })
    }
  }

  idle
}

fn Group.patches(self) -> Int { @map_patches + @pages.sum(page => page.patches) }

// The patches that copying this page saves, if its map page isn't copied.
fn DataPage.saving(self) -> Int {
  if @is_map_byte_patched { @patches } else { @patches - 1 }
}

// Returns the best way to copy each number of this group's pages. Once it's settled whether the map
// page is one of them, no page's saving depends on another's, so the largest savings are best.
fn Group.choices(self) -> List<Choice> {
  by_saving = @pages.sorted_by(page => -page.saving())
  by_patches = @pages.sorted_by(page => -page.patches)
  var without_map = @patches(), with_map = @patches() - @map_patches
  var choices: List<Choice> = [Choice { copied: [], patches: without_map }]
  for count in 0..@pages.size {
    without_map -= by_saving[count].saving()
    choices.push(
      if without_map < with_map {
        Choice { copied: numbers(by_saving[..count + 1]), patches: without_map }
      } else {
        Choice { copied: numbers(by_patches[..count]) + [@map_page], patches: with_map }
      }
    )

    with_map -= by_patches[count].patches
  }

  choices.push(Choice { copied: numbers(@pages) + [@map_page], patches: 0 })
  choices
}

fn numbers(pages: [DataPage]) -> List<Size> { pages.map(page => page.number) }

// Returns the best way to copy each number of pages from two separate sets.
fn combined(left: [Choice], right: [Choice]) -> List<Choice> {
  List.filled_by(left.size + right.size - 1, count => {
    var split = max(0, count - (right.size - 1))
    for other in split + 1..=min(count, left.size - 1) {
      patches = left[other].patches + right[count - other].patches
      if patches < left[split].patches + right[count - split].patches { split = other }
    }

    Choice {
      copied: left[split].copied + right[count - split].copied,
      patches: left[split].patches + right[count - split].patches,
    }
  })
}
