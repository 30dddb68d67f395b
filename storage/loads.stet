// Makes changes that are too large for one tap, over several.
//
// A load borrows a spare for each data page that it changes, and lists them in a plan. Each tap
// writes the next few pages to theirs, and then a root whose mark counts those that are left. The
// map doesn't name any of them until the last tap, so until then the volume is as it was.

part of volume

// A load that's under way, or about to begin.
pub data Load { plan: Plan, plan_homes: List<u8>, pages_left: Size }

// What a tap of a load did. `pages_left` is none once it has finished.
pub data Step { writes: Size, pages_left: Size? }

// The card pages that no other tap may use.
fn Load.pages(self) -> List<u8> { @plan_homes + @plan.borrowed }

fn Load.pages_done(self) -> Size { @plan.borrowed.size - @pages_left }

// Reads the plan of the load that's under way, if there is one.
pub fn Volume.read_load(self) -> Load? {
  mark = try @root.mark
  var plan_homes = List<u8>(), pages = List<List<u8>>(), next: u8? = mark.plan_home
  while next is some(home) {
    decreases @geometry.page_count - plan_homes.size

    if home >= @geometry.page_count or plan_homes.size >= @geometry.page_count {
      fail Problem.damaged
    }

    page = read_page(home, @geometry)
    next = plans.next_home(page)
    plan_homes.push(home)
    pages.push(page)
  }

  plan = plans.decode(pages, @geometry) else fail Problem.damaged
  if mark.pages_left > plan.borrowed.size { fail Problem.damaged }
  load = Load { plan, plan_homes, pages_left: mark.pages_left }
  check_homes(@homes + load.pages(), @geometry)
  load
}

// Makes one tap of a load. `wanted` is a copy of this volume, with all of the load written to it.
// If the load begins in this tap, it has to leave other taps that many spares.
pub fn Volume.tap_load(
  take self,
  take wanted: Volume,
  label: Label,
  leave_spares: Size,
  allowance: Size,
) -> Step {
  // No other tap can change the load's own bytes, so these are the same pages on each of its taps.
  changed = wanted.changed_pages()
  contents = changed.map(page => wanted.draft(page).wanted)
  under_way = @read_load()
  if under_way is some(load)
      and (load.plan.label != label or load.plan.borrowed.size != changed.size) {
    fail Problem.another_load(load.plan.label.id)
  }

  outcome = wanted.finish_load(under_way, changed, allowance) catch problem {
    if problem is not :over_allowance(_) | :too_few_spare_pages(_) { fail problem }
    load = under_way else @plan_load(label, changed, leave_spares)

    // A load that has its spares only ever lacks the writes to finish.
    :over_allowance(to_finish) = problem else fail problem
    return @advance_load(load, contents, allowance, to_finish.needed)
  }

  Step { writes: outcome.writes, pages_left: none }
}

// Returns the data pages that this tap has made differ from what the card shows, in order.
fn Volume.changed_pages(self) -> List<Size> {
  var changed = List<Size>()
  for page, draft in @drafts {
    var shown = copy draft.stored
    @root.patch(page, edit shown)
    if draft.wanted != shown { changed.push(page) }
  }

  changed.sorted()
}

// Chooses the spares for a new load, or refuses it.
fn Volume.plan_load(self, label: Label, changed: [Size], leave_spares: Size) -> Load {
  if patch_room(@root.map_homes.size, @geometry.page_size, has_mark: true) is none {
    fail Problem.cannot_track_load
  }

  // The last tap may have to copy each map page that lists a changed page. It can use the spares
  // that were left for other taps, so those needn't be borrowed.
  map_pages = Set.of(changed.map(page => page / @geometry.page_size)).size
  plan_pages = label.plan_pages(@geometry)
  needed = plan_pages + changed.size + max(leave_spares, map_pages)
  spares = spare_pages(@homes, @geometry)
  if needed > spares.size {
    fail Problem.too_few_spare_pages(Shortage { needed, available: spares.size })
  }

  Load {
    plan: Plan { label, borrowed: copy spares[plan_pages..plan_pages + changed.size] },
    plan_homes: copy spares[..plan_pages],
    pages_left: changed.size,
  }
}

// Writes as many more of the changed pages' `contents` as the allowance has room for. If that's
// none, it says what this would take, or finishing would if that's less.
fn Volume.advance_load(
  take self,
  load: Load,
  contents: [List<u8>],
  allowance: Size,
  writes_to_finish: Int,
) -> Step {
  is_torn = @reread_slots().is_torn_after(@root)
  plan_pages = if @root.mark is none { load.plan.encode(load.plan_homes, @geometry) } else { [] }

  // A new mark can take a patch's room in the root, and then a page or two have to be copied.
  room = patch_room(@root.map_homes.size, @geometry.page_size, has_mark: true)
    else panic("the load was planned")
  var spares = spare_pages(@homes + load.pages(), @geometry)
  groups = @groups(@root.patches, spares)
  copied = staging.cheapest(groups, room)
  overhead = Int(is_torn) + copied.size + plan_pages.size + 1
  count = min(load.pages_left, allowance - overhead)
  if count < 1 {
    needed = if load.pages_left > 0 {
      min(overhead + 1, writes_to_finish)
    } else {
      writes_to_finish
    }

    fail Problem.over_allowance(Shortage { needed, available: allowance })
  }

  var aside = List<Staged>()
  for index, bytes in take plan_pages { aside.push(Staged { home: load.plan_homes[index], bytes }) }
  for index in load.pages_done()..load.pages_done() + count {
    aside.push(Staged { home: load.plan.borrowed[index], bytes: contents[index] })
  }

  pages_left = load.pages_left - count
  @root.mark = LoadMark { plan_home: load.plan_homes[0], pages_left: u8(pages_left) }
  staging.assign_spares(groups, copied, edit spares)
  @load_pages(copied)
  @replace_pages(copied, spares, aside, is_torn)
  Step { writes: overhead + count, pages_left }
}

// Commits the load. A page that an earlier tap wrote only needs its new home put in the map, and
// any other is staged as it would be in an update.
fn Volume.finish_load(take self, under_way: Load?, changed: [Size], allowance: Size) -> Outcome {
  load = under_way else return @commit(allowance)
  is_torn = @reread_slots().is_torn_after(@root)
  var in_use = @homes + load.plan_homes
  for index, page in changed[..load.pages_done()] {
    // If the page is shared with another file, a tap may have changed that part since.
    home = load.plan.borrowed[index]
    if read_page(home, @geometry) == @draft(page).wanted {
      _ = @move_page(page, home)
      in_use.push(home)
    }
  }

  @root.mark = none
  patches = @differences()
  spares = spare_pages(in_use, @geometry)
  @stage(patches, spares, is_torn, allowance)
}

// Ends any load, and returns how many writes that took. Without the mark, its pages are spare
// again, so this works even if its plan is damaged.
pub fn Volume.cancel_load(take self, allowance: Size) -> Size {
  if @root.mark is none { return 0 }
  if allowance < 1 {
    fail Problem.over_allowance(Shortage { needed: 1, available: allowance })
  }

  @root.mark = none
  @replace_pages([], [], [], false)
  1
}
