// A run of bytes on the card, whose changes become current all at once.
//
// The bytes are cut into data pages, numbered from 0, and the map's pages are numbered after those.
// Each is kept in some page of the card, called its home. The map holds the home of each data page,
// and the root holds the home of each map page. Any card page that's neither a home nor a root is
// spare.
//
// A commit copies changed pages to spare ones, and then writes a root that makes those their homes.
// The old homes are spare from then on, so nothing ever has to be copied back. A few changed bytes
// can skip the copy and stay in the root, as patches that are laid over a page when it's read.

part checks, commit, loads, shared_pages, view, wipes
part lemmas/committing, lemmas/reading, lemmas/wiping

import ../chip { Chip, Geometry }
import ../problem { Problem, Shortage }
import ./image { Image, Visit, are_sound_homes, chip_holds, has_sound_patches }
import ./plan as plans { Label, Plan }
import ./promises { is_all_or_none, is_this_tap, keeps_to, makes_writes, shows_the_same }
import ./root as roots { LoadMark, Patch, Root, map_pages_for, patch_room, patched, root_pages }
import ./staging { DataPage, Group }

// A page in memory, as its home holds it and as this tap wants it.
type Draft { stored: List<u8>, wanted: List<u8> }

pub type Volume {
  pub readonly geometry: Geometry,
  root: Root,
  homes: List<u8>,
  drafts: Map<Size, Draft>,
}
  claim @homes.size == @root.data_pages + @root.map_homes.size
  claim @homes[@root.data_pages..] == @root.map_homes
  claim @root.map_homes.size == map_pages_for(@root.data_pages, @geometry.page_size)
  claim are_sound_homes(@homes, @geometry) and has_sound_patches(@root, @geometry)
  claim every page, draft in @drafts {
    page < @homes.size
      and draft.stored.size == @geometry.page_size
      and draft.wanted.size == @geometry.page_size
  }

// Fills a blank card with `contents`, which are whole pages. The root is written last, so a card
// that's pulled early is still blank.
pub fn format(contents: [u8]) {
  geometry = Chip.describe()
  page_size = geometry.page_size
  data_pages = contents.size / page_size
  _ = count_spares(geometry, data_pages, 0)
  if not read_slots(geometry).is_unformatted() { fail Problem.already_formatted }
  for page in 0..root_pages { write_page(page, blank_page(geometry)) }

  map_pages = map_pages_for(data_pages, page_size)
  homes = List.filled_by(data_pages + map_pages, page => u8(root_pages + page))
  var pages = concat([contents, homes[..data_pages]])
  pages.grow_to(homes.size * page_size, 0)
  for page, home in homes {
    write_page(home, pages[page * page_size..(page + 1) * page_size])
  }

  map_homes = copy homes[data_pages..]
  root = Root { generation: 0, data_pages: u8(data_pages), map_homes, patches: [] }
  write_root(root.page(), root.encode(geometry))
}

// Returns how many pages a volume would leave spare, and fails unless it fits with `min_spares`.
pub fn count_spares(geometry: Geometry, data_pages: Size, min_spares: Size) -> Size {
  map_pages = map_pages_for(data_pages, geometry.page_size)
  in_use = root_pages + map_pages + data_pages
  needed = in_use + min_spares
  if needed > geometry.page_count {
    fail Problem.card_too_small(Shortage { needed, available: geometry.page_count })
  }

  if patch_room(map_pages, geometry.page_size) is none { fail Problem.pages_too_small }
  geometry.page_count - in_use
}

// Makes the card blank. The current root goes last, or a pull could bring back the one before it.
pub fn erase() {
  geometry = Chip.describe()
  last_page = read_slots(geometry).current()?.page() else 0
  write_page(1 - last_page, blank_page(geometry))
  write_root(last_page, blank_page(geometry))
}

// Reads the root and the map. Data pages are only read when they're needed.
pub fn open() -> Volume {
  // It finds just what the card shows, and only a pull stops it if the card shows anything.
  claim every card: Image {
    if succeeds and chip_holds(card) {
      result.is_open_on(card) and card.shown() == result.contents(card)
    }
  }

  claim every card: Image {
    if fails and chip_holds(card) { Chip.read failed _ or card.shown() is none }
  }

  // What a card shows depends only on its roots and its homes.
  claim if succeeds {
    every Chip.read(page, _) returned _ {
      page < root_pages or any home in result.homes { home == page }
    }
  }

  geometry = Chip.describe()
  slots = read_slots(geometry)
  if slots.is_unformatted() { fail Problem.not_formatted }
  root = slots.current() else fail Problem.damaged
  prove every card: Image {
    if chip_holds(card) {
      card.root() == root and card.homes(root)[root.data_pages..] == root.map_homes
    }
  }

  prove every card: Image {
    if chip_holds(card) and are_sound_homes(card.homes(root), geometry) {
      are_sound_homes(root.map_homes, geometry)
    }
  }

  check_homes(root.map_homes, geometry)
  pages = Int(root.data_pages) + root.map_homes.size
  if root.patches.any(patch => patch.page >= pages or patch.offset >= geometry.page_size) {
    fail Problem.damaged
  }

  (homes, drafts) = read_map(root, geometry)

  // So the map's pages, which are all that's been read since the roots, are among the homes.
  prove every index, home in root.map_homes { homes[root.data_pages + index] == home }
  check_homes(homes, geometry)
  volume = Volume { geometry, root, homes, drafts }
  proof begins_as_shown(volume)
  volume
}

// Returns every page's home, and the map's own pages.
fn read_map(root: Root, geometry: Geometry) -> (List<u8>, Map<Size, Draft>) {
  proved require root.map_homes.size == map_pages_for(root.data_pages, geometry.page_size)
  proved require are_sound_homes(root.map_homes, geometry)
  claim if fails { Chip.read failed _ }
  claim every Chip.read(page, _) returned _ {
    any home in root.map_homes { home == page }
  }

  claim if succeeds {
    result.0.size == root.data_pages + root.map_homes.size
      and result.0[root.data_pages..] == root.map_homes
  }

  claim if succeeds {
    are_map_drafts(result.1, root, root.map_homes.size, geometry)
  }

  claim every card: Image {
    if succeeds and chip_holds(card) and card.geometry == geometry {
      result.0 == card.homes(root) and were_read_from(result.1, root, card)
    }
  }

  var homes = List<u8>(), drafts = Map<Size, Draft>()
  for index, home in root.map_homes {
    invariant every Chip.read(page, _) returned _ {
      any map_home in root.map_homes { map_home == page }
    }

    invariant homes.size == index * geometry.page_size
    invariant are_map_drafts(drafts, root, index, geometry)
    invariant every card: Image {
      if chip_holds(card) and card.geometry == geometry {
        were_read_from(drafts, root, card) and every page in 0..min(homes.size, root.data_pages) {
          homes[page] == card.home(root, page)
        }
      }
    }

    page = Int(root.data_pages) + index
    draft = read_draft(page, home, root, geometry)
    homes.extend(draft.wanted)
    drafts[page] = draft
  }

  prove homes.size >= root.data_pages
  homes.truncate(root.data_pages)
  homes.extend(root.map_homes)
  (homes, drafts)
}

// What the two root pages hold.
type Slot = blank | torn | whole(Root)
type Slots { pages: [Slot; root_pages] }

fn read_slots(geometry: Geometry) -> Slots {
  claim every Chip.read(page, _) returned _ { page < root_pages }
  claim if fails { fails Problem.pulled and Chip.read failed _ }
  claim if succeeds and result.current() is some(root) {
    root.map_homes.size == map_pages_for(root.data_pages, geometry.page_size)
  }

  claim every card: Image {
    if succeeds and chip_holds(card) and card.geometry == geometry {
      result.current() == card.root() and if result.is_erased() { card.is_erased() }
    }
  }

  Slots { pages: [read_slot(0, geometry), read_slot(1, geometry)] }
}

fn read_slot(page: Size, geometry: Geometry) -> Slot {
  proved require page < root_pages

  bytes = read_page(page, geometry)
  if roots.decode(bytes, geometry) is some(root) and root.page() == page { return :whole(root) }
  if bytes.all(byte => byte == 0) { :blank } else { :torn }
}

fn Slots.is_unformatted(self) -> Bool { not @pages.any(slot => slot is :whole(_)) }

fn Slots.is_erased(self) -> Bool { @pages.all(slot => slot is :blank) }

// Returns none if there's no root, or there are two and neither follows the other.
fn Slots.current(self) -> Root? {
  match (@pages[0], @pages[1]) {
    (:whole(a), :whole(b)) => if a.follows(b) { a } else if b.follows(a) { b } else { none }
    (:whole(root), _) | (_, :whole(root)) => root
    else => none
  }
}

fn check_homes(homes: [u8], geometry: Geometry) {
  claim succeeds == are_sound_homes(homes, geometry)
  claim if fails { fails Problem.damaged }

  var is_taken = [false; 256]
  for done, home in homes {
    invariant are_sound_homes(homes[..done], geometry)
    invariant every page in 0..256 {
      is_taken[page] == any earlier in 0..done { homes[earlier] == page }
    }

    if home < root_pages or home >= geometry.page_count or is_taken[home] { fail Problem.damaged }
    is_taken[home] = true
  }
}

pub fn Volume.size(self) -> Size { Int(@root.data_pages) * @geometry.page_size }

// Returns the bytes as they'll be if this tap is committed.
pub fn Volume.read(self, start: Size, size: Size) -> List<u8> {
  require start + size <= @size()
  claim if succeeds { result.size == size }
  claim every card: Image {
    if succeeds and chip_holds(card) { result == @contents(card)[start..start + size] }
  }

  claim if fails { fails Problem.pulled and Chip.read failed _ }
  claim if fails { not @has_fetched(start, size) }

  claim before Chip.read(page, _) {
    any home in @homes { home == page }
  }

  var bytes = List<u8>()
  bytes.reserve(size)
  for page in @first_page(start)..@end_page(start, size) {
    invariant bytes.size == max(0, min(size, page * @geometry.page_size - start))
    invariant every card: Image {
      if chip_holds(card) { bytes == @contents(card)[start..start + bytes.size] }
    }

    offset = start + bytes.size - page * @geometry.page_size
    proof page_is_in_contents(self, page)
    if @drafts.get(page) is some(draft) {
      bytes.extend(draft.wanted[offset..].first_items(size - bytes.size))
    } else {
      var current = read_page(@homes[page], @geometry)
      @root.patch(page, edit current)
      bytes.extend(current[offset..].first_items(size - bytes.size))
    }
  }

  bytes
}

// Brings these bytes into memory, after which reading or writing them can't fail.
pub fn Volume.fetch(edit self, start: Size, size: Size) {
  claim @only_fetched_from_chip(old self)
  claim if succeeds { @has_fetched(start, size) }
  claim if fails { not (old self).has_fetched(start, size) }
  claim every card: Image {
    if fails and chip_holds(card) and card.geometry == @geometry {
      fails Problem.pulled and Chip.read failed _
    }
  }

  first_page = @first_page(start)
  end_page = @end_page(start, size)
  prove @has_fetched(start, size) == every page in first_page..end_page { @drafts.has(page) }
  for page in first_page..end_page {
    invariant @only_fetched_from_chip(old self)
    invariant every earlier in first_page..page { @drafts.has(earlier) }

    prove if (old @drafts).has(page) { @drafts.has(page) }
    prove if (old self).has_fetched(start, size) { (old @drafts).has(page) }
    if not @drafts.has(page) { @check_geometry() }
    @fetch_page(page)
  }
}

// Changes bytes in memory only. If it fails, it has changed none.
pub fn Volume.write(edit self, start: Size, bytes: [u8]) {
  require start + bytes.size <= @size()
  claim @geometry == old @geometry and @size() == (old self).size()
  claim every card: Image {
    if chip_holds(card) and (old self).is_open_on(card) {
      @contents(card)
        == if succeeds {
          overwritten((old self).contents(card), start, bytes)
        } else {
          (old self).contents(card)
        }
    }
  }

  claim every card: Image {
    if chip_holds(card) and (old self).is_open_on(card) { @is_open_on(card) }
  }

  claim every page, _ in old @drafts { @drafts.has(page) }
  claim if fails { not (old self).has_fetched(start, bytes.size) }
  claim every card: Image {
    if fails and chip_holds(card) and card.geometry == @geometry {
      fails Problem.pulled and Chip.read failed _
    }
  }

  @fetch(start, bytes.size)
  spec fetched = self
  var done = 0
  for page in @first_page(start)..@end_page(start, bytes.size) {
    invariant done == max(0, min(bytes.size, page * @geometry.page_size - start))
    invariant @has_written(fetched, start, bytes[..done])

    offset = start + done - page * @geometry.page_size
    part = bytes[done..].first_items(@geometry.page_size - offset)
    @draft(page).wanted[offset..offset + part.size].copy_from(part)
    done += part.size
  }

  prove every card: Image {
    @contents(card) == overwritten(fetched.contents(card), start, bytes)
  } by {
    drafts_hold_the_write(self, fetched, start, bytes, card)
  }
}

fn Volume.first_page(self, start: Size) -> Size { start / @geometry.page_size }

fn Volume.end_page(self, start: Size, size: Size) -> Size {
  require start + size <= @size()

  if size == 0 { @first_page(start) } else { (start + size).ceil_div(@geometry.page_size) }
}

fn Volume.fetch_page(edit self, page: Size) {
  claim @only_fetched_from_chip(old self)
  claim if succeeds { @drafts.has(page) }
  claim if fails {
    fails Problem.pulled and Chip.read failed _ and not (old @drafts).has(page)
  }

  claim before Chip.read(home, _) { home == (old @homes)[page] }

  if not @drafts.has(page) {
    @drafts[page] = read_draft(page, @homes[page], @root, @geometry)
  }
}

fn Volume.draft(self, page: Size) -> edit Draft {
  @drafts.get(page) else panic("the page was fetched")
}

fn read_draft(page: Size, home: u8, root: Root, geometry: Geometry) -> Draft {
  proved require home < geometry.page_count
  claim every Chip.read(at, _) returned _ { at == home }
  claim if fails { fails Problem.pulled and Chip.read failed _ }
  claim if succeeds {
    result.stored.size == geometry.page_size and result.wanted.size == geometry.page_size
  }

  claim if succeeds {
    every offset in 0..geometry.page_size {
      result.wanted[offset] == patched(root.patches, page, offset, result.stored[offset])
    }
  }

  claim every card: Image {
    if succeeds and chip_holds(card) { card.pages.get(home) == result.stored }
  }

  stored = read_page(home, geometry)
  var wanted = copy stored
  root.patch(page, edit wanted)
  Draft { stored, wanted }
}

fn blank_page(geometry: Geometry) -> List<u8> { List.filled(geometry.page_size, u8(0)) }

fn read_page(page: Size, geometry: Geometry) -> List<u8> {
  proved require page < geometry.page_count
  claim every Chip.read(at, _) returned _ { at == page }
  claim if succeeds {
    result.size == geometry.page_size
  } else {
    fails Problem.pulled and Chip.read failed _
  }

  claim every card: Image {
    if succeeds and chip_holds(card) { card.pages.get(page) == result }
  }

  var bytes = blank_page(geometry)
  Chip.read(page, edit bytes) catch _ { fail Problem.pulled }
  bytes
}

fn write_page(page: Size, bytes: [u8]) {
  Chip.write(page, bytes) catch _ { fail Problem.pulled }
}

// This is the one write that changes what the card shows.
fn write_root(page: Size, bytes: [u8]) {
  Chip.write(page, bytes) catch _ { fail Problem.unconfirmed }
}
