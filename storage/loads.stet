// Makes changes that are too large for one tap, over several.
//
// A load borrows a spare for each data page that it changes, and lists them in a plan. Each tap
// writes the next few pages to theirs, and then a root whose mark counts those that are left. The
// map doesn't name any of them until the last tap, so until then the volume is as it was.
//
// A wipe may clear some of the borrowed pages meanwhile, which shared_pages.stet explains.

part of volume

// A load that's under way, or about to begin.
pub data Load { plan: Plan, plan_homes: List<u8>, pages_left: Size }

// What a tap of a load did. `pages_left` is none once it has finished.
pub data Step { writes: Size, pages_left: Size? }

// The card pages that no other tap may use.
fn Load.pages(self) -> List<u8> { @plan_homes + @plan.borrowed }

fn Load.pages_done(self) -> Size { @plan.borrowed.size - @pages_left }

// Reads the plan of the load that's under way, if there is one.
pub fn Volume.read_load(self) -> Load? {
  claim if succeeds and result is some(load) { @can_lend_to(load) }
  claim if succeeds { (result is none) == (@root.mark is none) }
  claim if fails {
    fails Problem.damaged or (fails Problem.pulled and Chip.read failed _)
  }

  mark = try @root.mark
  var plan_homes = List<u8>(), pages = List<List<u8>>(), next: u8? = mark.plan_home
  while next is some(home) {
    decreases @geometry.page_count - plan_homes.size

    if home >= @geometry.page_count or plan_homes.size >= @geometry.page_count {
      fail Problem.damaged
    }

    page = read_page(home, @geometry)
    next = plans.next_home(page)
    plan_homes.push(home)
    pages.push(page)
  }

  plan = plans.decode(pages, @geometry) else fail Problem.damaged
  if mark.pages_left > plan.borrowed.size { fail Problem.damaged }
  load = Load { plan, plan_homes, pages_left: mark.pages_left }
  in_use = @homes + load.pages()
  check_homes(in_use, @geometry)
  prove every index, home in load.plan_homes { in_use[@homes.size + index] == home }
  load
}

// Makes one tap of a load. `wanted` is a copy of this volume, with all of the load written to it.
// If the load begins in this tap, it has to leave other taps that many spares.
pub fn Volume.tap_load(
  take self,
  take wanted: Volume,
  label: Label,
  file_pages: [FilePage],
  leave_spares: Size,
  allowance: Size,
) -> Step {
  proved require wanted.geometry == @geometry and wanted.homes == @homes
  claim every visit: Visit {
    spec has_all = visit.after.shown() == wanted.contents(visit.before)
    spec is_done = succeeds and result.pages_left is none
    if @is_unedited_on(visit.before) and wanted.is_open_on(visit.before) and is_this_tap(visit) {
      is_all_or_none(visit, has_all, is_done, is_unconfirmed: fails Problem.unconfirmed)
    }
  }

  claim keeps_to(allowance, if succeeds { result.writes } else { 0 }, fails :pulled | :unconfirmed)

  // No other tap can change the load's own bytes, so these are the same pages on each of its taps.
  changed = wanted.changed_pages()
  contents = changed.map(page => wanted.draft(page).wanted)
  under_way = @read_load()
  if under_way is some(load)
      and (load.plan.label != label or load.plan.borrowed.size != changed.size) {
    fail Problem.another_load(load.plan.label.id)
  }

  refusal = match wanted.try_to_finish(under_way, changed, allowance) {
    :finished(writes) => return Step { writes, pages_left: none }
    :refused(problem) => problem
  }

  load = under_way else @plan_load(label, changed, file_pages, leave_spares)

  // A load that has its spares only ever lacks the writes to finish.
  :over_allowance(to_finish) = refusal else fail refusal
  due: List<Size> = if load.pages_left > 0 {
    List.filled_by(load.pages_left, later => load.pages_done() + later)
  } else {
    @pages_to_refill(load, changed, contents, file_pages)
  }

  @advance_load(load, contents, due, allowance, to_finish.needed)
}

type Attempt = finished(Size) | refused(Problem)

// Returns the writes that finished the load, or else why that doesn't fit in this tap.
fn Volume.try_to_finish(take self, under_way: Load?, changed: [Size], allowance: Size) -> Attempt {
  proved require if under_way is some(load) { @can_lend_to(load) }

  outcome = @finish_load(under_way, changed, allowance) catch problem {
    if problem is :over_allowance(_) | :too_few_spare_pages(_) { return :refused(problem) }
    fail problem
  }

  :finished(outcome.writes)
}

// Returns the data pages that this tap has made differ from what the card shows, in order.
fn Volume.changed_pages(self) -> List<Size> {
  var changed = List<Size>()
  for page, draft in @drafts {
    var shown = copy draft.stored
    @root.patch(page, edit shown)
    if draft.wanted != shown { changed.push(page) }
  }

  changed.sorted()
}

// Chooses the spares for a new load, or refuses it.
fn Volume.plan_load(
  self,
  label: Label,
  changed: [Size],
  file_pages: [FilePage],
  leave_spares: Size,
) -> Load {
  claim if succeeds { @can_lend_to(result) }

  if patch_room(@root.map_homes.size, @geometry.page_size, has_mark: true) is none {
    fail Problem.cannot_track_load
  }

  // The last tap may have to copy each map page that lists a changed page. It can use the spares
  // that were left for other taps, so those needn't be borrowed.
  map_pages = Set.of(changed.map(page => page / @geometry.page_size)).size
  needed = label.plan_pages(@geometry) + changed.size + max(leave_spares, map_pages)
  spares = @free_pages(none)
  if needed > spares.size {
    fail Problem.too_few_spare_pages(Shortage { needed, available: spares.size })
  }

  skips = skips_shared_pages(changed, file_pages)
  (plan, plan_homes) = plans.place(label, changed.size, skips, spares, @geometry)
  Load { plan, plan_homes, pages_left: changed.size }
}

// Writes the changed pages' `contents` that are `due`, by their indexes, as far as the allowance
// goes. If it can write none, it says what one would take, or finishing would if that's less.
fn Volume.advance_load(
  take self,
  load: Load,
  contents: [List<u8>],
  due: [Size],
  allowance: Size,
  writes_to_finish: Int,
) -> Step {
  proved require @can_lend_to(load) and are_distinct(due)
  claim if succeeds {
    result.pages_left is some(pages) and (pages < load.pages_left or pages == 0 == load.pages_left)
  }

  claim every visit: Visit {
    if @is_unedited_on(visit.before) and is_this_tap(visit) { shows_the_same(visit) }
  }

  claim keeps_to(allowance, if succeeds { result.writes } else { 0 }, fails :pulled | :unconfirmed)

  spec opened = self
  is_torn = @check_before_writing().is_torn
  plan_pages = if @root.mark is none { load.plan.encode(load.plan_homes, @geometry) } else { [] }

  // A new mark can take a patch's room in the root, and then a page or two have to be copied.
  room = patch_room(@root.map_homes.size, @geometry.page_size, has_mark: true)
    else panic("the load was planned")
  var spares = @free_pages(load)
  groups = @groups(@root.patches, spares)
  copied = staging.cheapest(groups, room)
  overhead = Int(is_torn) + copied.size + plan_pages.size + 1
  count = min(due.size, allowance - overhead)
  if count < 1 {
    needed = if due.is_empty() { writes_to_finish } else { min(overhead + 1, writes_to_finish) }
    fail Problem.over_allowance(Shortage { needed, available: allowance })
  }

  homes = load.plan_homes[..plan_pages.size] + due[..count].map(index => load.plan.borrowed[index])
  pages = plan_pages + due[..count].map(index => contents[index])
  aside = List.filled_by(homes.size, index => Staged { home: homes[index], bytes: pages[index] })
  prove homes_of(aside) == homes
  prove @are_spare(homes)

  // Pages that are written again after a wipe were counted the first time.
  pages_left = if load.pages_left > 0 { load.pages_left - count } else { 0 }
  @root.mark = LoadMark { plan_home: load.plan_homes[0], pages_left: u8(pages_left) }
  staging.assign_spares(groups, copied, edit spares)
  @fetch_pages(copied)

  // The card can take this commit, which changes none of the volume's bytes.
  prove every card: Image {
    if opened.is_unedited_on(card) and chip_holds(card) {
      @may_write_on(card, spares + homes_of(aside)) and card.shown() == @contents(card)
    }
  }

  @replace_pages(copied, spares, aside, is_torn)
  Step { writes: overhead + count, pages_left }
}

// Commits the load. A page that an earlier tap wrote only needs its new home put in the map, and
// any other is staged as it would be in an update.
fn Volume.finish_load(take self, under_way: Load?, changed: [Size], allowance: Size) -> Outcome {
  proved require if under_way is some(load) { @can_lend_to(load) }
  claim every visit: Visit {
    spec has_all = visit.after.shown() == @contents(visit.before)
    if @is_open_on(visit.before) and is_this_tap(visit) {
      is_all_or_none(visit, has_all, succeeds, fails Problem.unconfirmed)
    }
  }

  claim keeps_to(allowance, if succeeds { result.writes } else { 0 }, fails :pulled | :unconfirmed)

  load = under_way else return @commit(allowance)
  is_torn = @check_before_writing().is_torn
  spec opened = self
  var in_use = @homes + load.plan_homes
  for index, page in changed[..load.pages_done()] {
    invariant every home in opened.homes { in_use.has(home) }
    invariant every home in @homes { in_use.has(home) }
    invariant every home in load.plan.borrowed[index..] { not @homes.has(home) }
    invariant every card: Image {
      if chip_holds(card) and opened.is_stored_in(card) {
        @is_stored_in(card) and @contents(card) == opened.contents(card)
      }
    }

    // If the page is shared with another file, a tap may have changed that part since.
    home = load.plan.borrowed[index]
    if read_page(home, @geometry) == @draft(page).wanted {
      _ = @move_page(page, home)
      in_use.push(home)
    }
  }

  @root.mark = none
  patches = @differences()
  spares = spare_pages(in_use, @geometry)
  @stage(patches, spares, is_torn, allowance)
}

// Ends any load, and returns how many writes that took. Without the mark, its pages are spare
// again, so this works even if its plan is damaged.
pub fn Volume.cancel_load(take self, allowance: Size) -> Size {
  claim every visit: Visit {
    if @is_unedited_on(visit.before) and visit.fits_writes() { shows_the_same(visit) }
  }

  claim Chip.write.calls.size <= min(1, allowance)

  if @root.mark is none { return 0 }
  if allowance < 1 {
    fail Problem.over_allowance(Shortage { needed: 1, available: allowance })
  }

  @root.mark = none
  @replace_pages([], [], [], false)
  1
}
