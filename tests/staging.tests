// Checks the writes that a tap asks for on real cards, whatever earlier taps have left on them.

import random { Rng }

import ../chip { Chip, Geometry }
import ../simulated { Card }
import ../storage/root { Root }
import ../storage/volume
import ./cards { page_of }

// A card, and what its volume should hold.
type VolumeTrial { card: Card, contents: List<u8>, generation: u8 = 0, is_torn: Bool = false }

fn VolumeTrial.new(page_size: Size, data_pages: Size, spares: Size) -> VolumeTrial {
  page_count = 2 + data_pages + data_pages.ceil_div(page_size) + spares
  var card = Card.new(Geometry { page_size, page_count })
  contents = List.filled(data_pages * page_size, u8(0))
  with Chip = edit card { volume.format(contents) }
  VolumeTrial { card, contents }
}

// Returns the contents with changes to that many pages. Most are of a few bytes, and half are in
// the first few pages, so that pages are changed again while their last move is still a patch.
fn VolumeTrial.random_contents(self, edit rng: Rng, pages: Size) -> List<u8> {
  size = @card.geometry.page_size
  data_pages = @contents.size / size
  var wanted = copy @contents
  for _ in 0..pages {
    page = rng.below(if rng.chance(0.5) { min(3, data_pages) } else { data_pages })
    for _ in 0..if rng.chance(0.75) { 1 + rng.below(4) } else { size } {
      wanted[page * size + rng.below(size)] = u8(rng.below(256))
    }
  }

  wanted
}

// Writes just the pages that differ, and returns how many writes that took.
fn VolumeTrial.tap(edit self, wanted: List<u8>, allowance: Size) -> Size {
  size = @card.geometry.page_size
  outcome = with Chip = edit @card {
    var opened = volume.open()
    for start in 0..wanted.size by size {
      page = wanted[start..start + size]
      if page != @contents[start..start + size] { opened.write(start, page) }
    }

    opened.commit(allowance)
  }

  if outcome.writes > 0 {
    @contents = wanted
    @generation +%= 1
    @is_torn = false
  }

  outcome.writes
}

// Leaves the next commit record's page as a pulled tap might.
fn VolumeTrial.tear(edit self) {
  noise = List.filled(@card.geometry.page_size, u8(7))
  with Chip = edit @card { Chip.write(1 - Int(@generation) % 2, noise) }
  @is_torn = true
}

fn VolumeTrial.root(self) -> Root {
  root.decode(page_of(@card, Int(@generation) % 2), @card.geometry) else panic("it's whole")
}

// What's on the card, read without the volume's help.
type Survey {
  page_size: Size,
  data_pages: Size,
  stale: Map<Size, Int>,  // How many of each data page's bytes differ from its home's.
  moved: List<Size>,      // The data pages whose homes are only in a patch.
  stored_map: List<u8>,
  spares: List<u8>,
}

fn VolumeTrial.survey(self, wanted: [u8]) -> Survey {
  size = @card.geometry.page_size
  current = @root()
  data_pages = Int(current.data_pages)
  stored_map = current.map_homes.flat_map(home => page_of(@card, home))
  var homes = copy stored_map
  for patch in current.patches {
    if patch.page >= data_pages {
      homes[(patch.page - data_pages) * size + patch.offset] = patch.value
    }
  }

  var stale = Map<Size, Int>(), moved = List<Size>()
  for page in 0..data_pages {
    if homes[page] != stored_map[page] { moved.push(page) }
    for offset, byte in page_of(@card, homes[page]) {
      if byte != wanted[page * size + offset] { stale.increment(page) }
    }
  }

  spares = List.filled_by(@card.geometry.page_count, page => u8(page)).filter(page => {
    page >= 2 and not homes[..data_pages].has(page) and not current.map_homes.has(page)
  })

  Survey { page_size: size, data_pages, stale, moved, stored_map, spares }
}

fn Survey.map_page(self, page: Size) -> Size { @data_pages + page / @page_size }

// Says whether the commit record can hold what's left if just these pages are copied.
fn Survey.fits(self, room: Size, copied: [Size]) -> Bool {
  var patches = @moved.count(page => not copied.has(page) and not copied.has(@map_page(page)))
  for page, bytes in @stale {
    if not copied.has(page) { patches += bytes }
  }

  unmapped = copied.filter(page => page < @data_pages and not copied.has(@map_page(page)))
  @can_place(room - patches, unmapped, @spares)
}

// Tries every spare for each page. One that ends up where the map doesn't say takes a patch.
fn Survey.can_place(self, room: Int, pages: [Size], spares: [u8]) -> Bool {
  if room < 0 { return false }
  page = pages.first() else return true
  spares.any(home => {
    others = spares.filter(spare => spare != home)
    @can_place(room - Int(home != @stored_map[page]), pages[1..], others)
  })
}

// Tries every way to copy `count` more of the candidates.
fn Survey.can_fit(self, room: Size, copied: List<Size>, candidates: [Size], count: Size) -> Bool {
  if count == 0 { return @fits(room, copied) }
  for index, page in candidates {
    if @can_fit(room, copied + [page], candidates[index + 1..], count - 1) { return true }
  }

  false
}

fn VolumeTrial.fewest_writes(self, wanted: [u8]) -> Size {
  survey = @survey(wanted)
  room = (survey.page_size - 7 - @root().map_homes.size) / 3
  map_pages = Set.of((survey.stale.keys() + survey.moved).map(page => survey.map_page(page)))
  candidates = survey.stale.keys() + map_pages.keys()
  var copies = 0
  while not survey.can_fit(room, [], candidates, copies) { copies += 1 }
  Int(@is_torn and copies > 0) + copies + 1
}

test "a tap needs just the writes of its cheapest set of pages, and makes at most 2 more" (
  seed: u64,
) {
  set_time_limit(120s)
  var rng = random.new(seed)

  // The first is a card of 4 KB. They have room for 7, 2, 0 and 18 patches.
  (page_size, data_pages) = [(32, 114), (16, 20), (16, 100), (64, 6)][rng.below(4)]
  var trial = VolumeTrial.new(page_size, data_pages, 8)
  for _ in 0..30 {
    wanted = trial.random_contents(edit rng, 1 + rng.below(3))
    if wanted == trial.contents { continue }
    if rng.chance(0.2) { trial.tear() }
    fewest = trial.fewest_writes(wanted)
    expect trial.tap(wanted, fewest - 1) fails :over_allowance(short) and short.needed == fewest

    // A tap only tidies if it has allowance left, and never with more than 2 writes.
    allowance = fewest + if rng.chance(0.7) { 0 } else { [1, 2, 3, 99][rng.below(4)] }
    expect fewest <= trial.tap(wanted, allowance) <= min(allowance, fewest + 2)
  }
}

test "n pages fit in 2n + 2 writes and 2n spares, on any card and after a torn record" (seed: u64) {
  set_time_limit(120s)
  var rng = random.new(seed)
  pages = 1 + rng.below(5)
  page_size = 16 << rng.below(5)
  most_data_pages = if page_size == 16 { 144 } else { 236 }
  data_pages = [1 + rng.below(12), 1 + rng.below(most_data_pages), most_data_pages][rng.below(3)]
  var trial = VolumeTrial.new(page_size, data_pages, 2 * pages)
  for _ in 0..30 {
    if rng.chance(0.3) { trial.tear() }
    count = 1 + rng.below(pages)
    expect trial.tap(trial.random_contents(edit rng, count), 2 * count + 2) succeeds
  }

  shown = with Chip = copy trial.card { volume.open().read(0, trial.contents.size) }
  expect shown == trial.contents
}

// With no room for patches, each of the two pages takes its own map page along.
test "the bound of 2n + 2 writes and 2n spares can't be any lower" {
  var trial = VolumeTrial.new(16, 100, 4), wanted = copy trial.contents
  wanted[0] = 1
  wanted[1599] = 1
  trial.tear()
  expect trial.tap(wanted, 5) fails :over_allowance(_)
  expect trial.tap(wanted, 6) == 6

  var short_of_spares = VolumeTrial.new(16, 100, 3)
  expect short_of_spares.tap(wanted, 99) fails :too_few_spare_pages(_)
}
