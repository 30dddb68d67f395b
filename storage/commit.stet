// Makes a volume's changes current.

part of volume

// What a commit did. `copied` has the data and map pages that were given new homes.
pub data Outcome { writes: Size, copied: List<Size> }

// A page's new contents, and the spare page that they go to.
type Staged { home: u8, bytes: List<u8> }

pub fn Volume.commit(take self, allowance: Size) -> Outcome {
  // The card is left showing all of the volume's bytes if it succeeds, and what it showed before if
  // it fails. Only after :unconfirmed may it be either.
  claim every visit: Visit {
    spec has_all = visit.after.shown() == @contents(visit.before)
    if @is_open_on(visit.before) and is_this_tap(visit) {
      is_all_or_none(visit, has_all, succeeds, fails Problem.unconfirmed)
    }
  }

  // It doesn't blame a pull, or another tap, unless there was one.
  claim if fails Problem.pulled or fails Problem.unconfirmed {
    Chip.read failed _ or Chip.write failed _
  }

  claim every card: Image {
    if @is_open_on(card) and chip_holds(card) { never fails Problem.card_changed }
  }

  // It reads nothing once it has begun to write, so its reads are all of the card as it came.
  claim before Chip.read(_, _) { Chip.write never called }

  claim keeps_to(allowance, if succeeds { result.writes } else { 0 }, fails :pulled | :unconfirmed)

  // Each write is a whole page of the card.
  claim before Chip.write(page, bytes) {
    page < (old @geometry).page_count and bytes.size == (old @geometry).page_size
  }

  // It never writes over the current root, or any page that the card now shows.
  claim before Chip.write(page, _) {
    page != (old @root).page() and every home in old @homes { home != page }
  }

  // The new root is the last thing that it writes.
  claim before Chip.write(_, _) { write_root never called }
  claim if succeeds and result.writes > 0 { write_root returned _ }
  claim if fails Problem.pulled { write_root never called }

  // This comes first, since a tap that seems to change nothing may have compared with stale bytes.
  is_torn = @check_before_writing().is_torn

  patches = @differences()
  if patches == @root.patches {
    proof nothing_to_commit(self)
    return Outcome { writes: 0, copied: [] }
  }

  spares = @free_pages(@read_load())
  @stage(patches, spares, is_torn, allowance)
}

// Commits these differences in the cheapest way, or refuses them.
fn Volume.stage(
  take self,
  patches: [Patch],
  take spares: List<u8>,
  is_torn: Bool,
  allowance: Size,
) -> Outcome {
  proved require @are_spare(spares)
  claim every visit: Visit {
    spec has_all = visit.after.shown() == @contents(visit.before)
    if @may_write_on(visit.before, spares) and is_this_tap(visit) {
      is_all_or_none(visit, has_all, succeeds, fails Problem.unconfirmed)
    }
  }

  claim keeps_to(allowance, if succeeds { result.writes } else { 0 }, fails :pulled | :unconfirmed)

  claim if fails {
    fails Problem.over_allowance(_)
      or fails Problem.too_few_spare_pages(_)
      or ((fails Problem.pulled or fails Problem.unconfirmed)
        and (Chip.read failed _ or Chip.write failed _))
  }

  groups = @groups(patches, spares)
  copied = @choose_copies(groups, is_torn, allowance, spares.size)
  staging.assign_spares(groups, copied, edit spares)
  @fetch_pages(copied)
  @replace_pages(copied, spares, [], is_torn and not copied.is_empty())
  Outcome { writes: writes_for(copied.size, is_torn), copied }
}

// A long tap is the one that gets pulled, so tidying adds at most this many writes to any one.
const max_tidying_writes = 2

// Returns the pages to copy, or refuses an update that doesn't fit.
fn Volume.choose_copies(
  self,
  groups: [Group],
  is_torn: Bool,
  allowance: Size,
  spares: Size,
) -> List<Size> {
  claim if succeeds { writes_for(result.size, is_torn) <= allowance }
  claim if fails {
    fails Problem.over_allowance(_) or fails Problem.too_few_spare_pages(_)
  }

  room = @root.room(@geometry.page_size) else panic("the root was decoded")
  needed = staging.cheapest(groups, room)
  fewest_writes = writes_for(needed.size, is_torn)
  if fewest_writes > allowance {
    fail Problem.over_allowance(Shortage { needed: fewest_writes, available: allowance })
  }

  if needed.size > spares {
    fail Problem.too_few_spare_pages(Shortage { needed: needed.size, available: spares })
  }

  most_writes = min(allowance, fewest_writes + max_tidying_writes)
  limit = min(spares, most_writes - 1 - Int(is_torn))

  // Sorting puts each map page after the data pages whose new homes it holds.
  staging.tidied(groups, room, needed, limit).sorted()
}

fn Volume.fetch_pages(edit self, pages: [Size]) {
  claim @only_fetched_from_chip(old self)
  claim if fails { fails Problem.pulled and Chip.read failed _ }

  for page in pages { @fetch_page(page) }
}

// Copies these fetched pages to spares, writes those that a load sets `aside`, and then writes the
// next root.
fn Volume.replace_pages(
  take self,
  pages: [Size],
  spares: [u8],
  aside: [Staged],
  clears_root: Bool,
) {
  proved require @are_spare(spares) and @are_spare(homes_of(aside))
  proved require every page in aside { not spares.has(page.home) }
  claim makes_writes(Int(clears_root) + pages.size + aside.size + 1, succeeds)
  claim if fails { fails :pulled | :unconfirmed }
  claim every visit: Visit {
    spec has_all = visit.after.shown() == @contents(visit.before)
    if @may_write_on(visit.before, spares + homes_of(aside)) and visit.fits_writes() {
      is_all_or_none(visit, has_all, succeeds, fails Problem.unconfirmed)
    }
  }

  spec opened = self
  var staged = @move_pages(pages, spares)
  staged.extend(aside)
  root = @next_root()
  proof {
    whole_root_shows_all(opened, self, staged, root)
    torn_root_shows_none(opened, staged, root)
  }

  store(staged, root, clears_root, @geometry)
}

fn Volume.next_root(self) -> Root {
  Root { ..@root, generation: @root.generation +% 1, patches: @differences() }
}

// Makes all of a commit's writes.
fn store(staged: [Staged], root: Root, clears_root: Bool, geometry: Geometry) {
  proved require root.map_homes.size == map_pages_for(root.data_pages, geometry.page_size)
  proved require every page in staged { root_pages <= page.home < geometry.page_count }
  proved require every later, page in staged {
    every earlier in staged[..later] { earlier.home != page.home }
  }

  claim makes_writes(Int(clears_root) + staged.size + 1, succeeds)
  claim if fails { fails :pulled | :unconfirmed }
  claim if fails Problem.pulled { write_root never called }
  claim every visit: Visit {
    spec is_stored = has_stored(visit, staged, root)
    if visit.before.geometry == geometry and visit.fits_writes() {
      keeps_the_rest(visit, staged, root)
        and if succeeds {
          is_stored
        } else {
          has_no_new_root(visit, root) or (fails Problem.unconfirmed and is_stored)
        }
    }
  } by {
    prove visit.page_fits(root.page(), Chip.write.calls)
    prove has_no_new_root(visit, root) or visit.after.pages[root.page()] == root.encode(geometry)
  }

  // This says the same of each page alone, for a caller that goes on to write others.
  claim every visit: Visit {
    every page in 0..geometry.page_count {
      if succeeds
          and visit.before.geometry == geometry
          and visit.after.has_no_blank_root()
          and visit.page_fits(page, Chip.write.calls) {
        is_committed(visit, page, staged, root)
      }
    }
  }

  root_bytes = root.encode(geometry)
  if clears_root { write_page(root.page(), blank_page(geometry)) }
  for done, page in staged {
    invariant Chip.write.calls.size == Int(clears_root) + done
    invariant every visit: Visit {
      every other in 0..geometry.page_count {
        if visit.before.geometry == geometry
            and visit.after.has_no_blank_root()
            and visit.page_fits(other, Chip.write.calls) {
          is_as_staged(visit, other, staged[..done], root.page())
        }
      }
    }

    write_page(page.home, page.bytes)
  }

  prove every card: Image {
    if card.geometry == geometry and card.pages[root.page()] == root_bytes {
      card.root_in(root.page()) == root
    }
  }

  prove every visit: Visit {
    if visit.before.geometry == geometry
        and visit.after.has_no_blank_root()
        and every other in root_pages..geometry.page_count {
          visit.page_fits(other, Chip.write.calls)
        } {
      holds_staged(visit.after, staged)
    }
  }

  write_root(root.page(), root_bytes)
}

fn writes_for(copies: Size, is_torn: Bool) -> Int { Int(is_torn and copies > 0) + copies + 1 }

// Returns a patch for each byte that differs from what its page's home holds, in order.
fn Volume.differences(self) -> List<Patch> {
  claim @is_described_by(result, @homes.size)

  var may_differ = [false; 256]
  for patch in @root.patches { may_differ[patch.page] = true }
  for page, _ in @drafts { may_differ[page] = true }
  prove every patch in @root.patches { may_differ[patch.page] }
  prove every page, _ in @drafts { may_differ[page] }

  var patches = List<Patch>()
  for page in 0..@homes.size {
    invariant @is_described_by(patches, page)

    if not may_differ[page] { continue }
    if @drafts.get(page) is some(draft) {
      draft.add_patches(u8(page), edit patches)
    } else {
      @keep_patches(u8(page), edit patches)
    }
  }

  patches
}

fn Draft.add_patches(self, page: u8, edit patches: List<Patch>) {
  proved require @wanted.size == @stored.size
  proved require every patch in patches { patch.page < page }
  claim adds_patches_for(page, @wanted.size, old patches, patches)
  claim every offset in 0..@wanted.size {
    patched(patches, page, offset, @stored[offset]) == @wanted[offset]
  }

  if @wanted == @stored { return }
  for offset, value in @wanted {
    invariant adds_patches_for(page, offset, old patches, patches)

    if value != @stored[offset] { patches.push(Patch { page, offset: u8(offset), value }) }
  }
}

fn Volume.keep_patches(self, page: u8, edit patches: List<Patch>) {
  proved require every patch in patches { patch.page < page }
  claim adds_patches_for(page, @geometry.page_size, old patches, patches)
  claim every offset in 0..256 {
    every stored: u8 {
      patched(patches, page, offset, stored) == patched(@root.patches, page, offset, stored)
    }
  }

  for done, patch in @root.patches {
    invariant every offset in 0..256 {
      every stored: u8 {
        patched(patches, page, offset, stored)
          == patched(@root.patches[..done], page, offset, stored)
      }
    }

    if patch.page == page { patches.push(patch) }
  }
}

fn Volume.groups(self, patches: [Patch], spares: [u8]) -> List<Group> {
  data_pages = Int(@root.data_pages)
  var groups = List.filled_by(@root.map_homes.size, index => {
    Group { map_page: data_pages + index, map_patches: 0, pages: [] }
  })

  for run in patches.chunks_by(patch => patch.page) {
    number = Int(run[0].page)
    if number >= data_pages {
      groups[number - data_pages].map_patches = run.size
    } else {
      edit group = groups[number / @geometry.page_size]
      stored_home = @draft(group.map_page).stored[number % @geometry.page_size]
      group.pages.push(DataPage {
        number,
        patches: run.size,
        is_map_byte_patched: stored_home != @homes[number],
        old_home: if spares.has(stored_home) { stored_home } else { none },
        is_idle: not @drafts.has(number),
      })
    }
  }

  groups
}

// Gives each of these fetched pages a spare for its home, in memory only.
fn Volume.move_pages(edit self, pages: [Size], spares: [u8]) -> List<Staged> {
  proved require @are_spare(spares)
  claim result.size == pages.size <= spares.size
  claim every index, page in result {
    page.home == spares[index] and page.bytes.size == @geometry.page_size
  }

  claim @has_moved(old self, result)
  claim @root.mark == old @root.mark
  claim if are_distinct(pages) {
    every page in result { @homes.has(page.home) }
  }

  var staged = List<Staged>()
  for index, page in pages {
    invariant staged.size == index <= spares.size
    invariant every spare in spares[index..] { not @homes.has(spare) }

    invariant if are_distinct(pages) {
      every earlier in 0..index { @homes.get(pages[earlier]) == spares[earlier] }
    }

    // Moving a page changes where its bytes are, and never what they are.
    invariant @has_moved(old self, staged)

    staged.push(Staged { home: spares[index], bytes: @move_page(page, spares[index]) })
  }

  staged
}

// Notes a page's new home in the map or in the root, and returns the bytes to write there.
fn Volume.move_page(edit self, page: Size, home: u8) -> List<u8> {
  proved require root_pages <= home < @geometry.page_count and not @homes.has(home)
  claim (old @drafts).get(page)?.wanted == result
  claim @geometry == old @geometry and @root.generation == old @root.generation
  claim @root.mark == old @root.mark
  claim page < @homes.size and @homes == (old @homes).with_item_at(page, home)
  claim every card: Image {
    if (old self).is_stored_in(card) and card.pages.get(home) == result {
      @is_stored_in(card) and @contents(card) == (old self).contents(card)
    }
  }

  data_pages = Int(@root.data_pages)
  if page >= data_pages {
    @root.map_homes[page - data_pages] = home
  } else {
    @draft(data_pages + page / @geometry.page_size).wanted[page % @geometry.page_size] = home
  }

  @homes[page] = home
  edit draft = @draft(page)
  draft.stored.copy_from(draft.wanted)
  draft.wanted
}

// Returns the spares that a commit may use, which are those that no load has taken.
fn Volume.free_pages(self, load: Load?) -> List<u8> {
  under_way = load else return spare_pages(@homes, @geometry)
  spare_pages(@homes + under_way.pages(), @geometry)
}

fn spare_pages(homes: [u8], geometry: Geometry) -> List<u8> {
  claim are_sound_homes(result, geometry) and every spare in result { not homes.has(spare) }
  claim every page in root_pages..geometry.page_count {
    result.has(u8(page)) or homes.has(u8(page))
  }

  var is_home = [false; 256]
  for done, home in homes {
    invariant every page in 0..256 { is_home[page] == homes[..done].has(u8(page)) }

    is_home[home] = true
  }

  var spares = List<u8>()
  for page in root_pages..geometry.page_count {
    invariant are_sound_homes(spares, geometry)
      and every spare in spares { spare < page and not homes.has(spare) }

    if not is_home[page] { spares.push(u8(page)) }
  }

  spares
}
