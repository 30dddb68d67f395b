// Decides which of a load's borrowed pages a wipe clears, and which the load then writes again.
//
// A page is shared if it holds some of a load's files and something else too. The load's copy of
// one has a neighbor's records, which may be replaced before the load ends, so a wipe has to clear
// it. Comparing it with the neighbor wouldn't do, since a last tap that finds it out of date may
// reuse it for anything and then be pulled.
//
// But a wipe doesn't have the load's records, and the plan doesn't say which data page each
// borrowed one is for. So a filled page is one of three kinds, as far as the card can tell:
//
//   Kind     A wipe                                   The load
//   own      keeps it                                 has nothing to do
//   shared   clears it                                writes it again in its last tap
//   unsure   clears it, but is refused if the load    writes it again once it has 0 pages left, or
//            has 0 pages left and it isn't zeros      in its last tap if it really is shared
//
// The usual allowance lets the last tap write every shared page. It needn't cover the unsure ones,
// so without that refusal, wipes could clear them as fast as the load wrote them.
//
// A load that changes no shared page says so in its plan, and a wipe then keeps all that it filled.

part of volume

// A data page that holds some of a load's files.
pub data FilePage { number: Size, is_shared: Bool }

type Sharing = own | shared | unsure

// Returns the kind of the borrowed page at this index. They're in the order of their data pages,
// but any of the pages that the load leaves as they are may have come earlier.
fn Load.sharing(self, index: Size, file_pages: [FilePage]) -> Sharing {
  unchanged = file_pages.size - @plan.borrowed.size
  candidates = file_pages[index..=index + unchanged]
  if not candidates.any(page => page.is_shared) { return :own }
  if candidates.all(page => page.is_shared) { :shared } else { :unsure }
}

// Returns whether a new load's plan is to say that it changes no shared page. If its files have
// none, a wipe can see that for itself.
fn skips_shared_pages(changed: [Size], file_pages: [FilePage]) -> Bool {
  shared = file_pages.filter(page => page.is_shared)
  not shared.is_empty() and not shared.any(page => changed.has(page.number))
}

// Returns the load's pages that a wipe keeps, or refuses the wipe. The borrowed pages that aren't
// filled yet hold whatever they did as spares, so those never stay.
fn Volume.pages_to_keep(self, load: Load, file_pages: [FilePage]) -> List<u8> {
  proved require @can_lend_to(load)

  if file_pages.size < load.plan.borrowed.size { fail Problem.damaged }
  filled = load.plan.borrowed[..load.pages_done()]
  if load.plan.skips_shared_pages(load.plan_homes) { return load.plan_homes + filled }

  var kept = copy load.plan_homes
  for index, home in filled {
    match load.sharing(index, file_pages) {
      :own => kept.push(home)
      :shared => {}
      :unsure => if load.pages_left == 0 and read_page(home, @geometry) != blank_page(@geometry) {
        fail Problem.load_finishing(load.plan.label.id)
      }
    }
  }

  kept
}

// Returns the indexes of the load's own pages that a wipe was unsure of, and has cleared. It looks
// even if the plan says that no shared page changes, since an earlier version's wipe ignores that.
fn Volume.pages_to_refill(
  self,
  load: Load,
  changed: [Size],
  contents: [List<u8>],
  file_pages: [FilePage],
) -> List<Size> {
  proved require @can_lend_to(load)
  claim if succeeds { are_distinct(result) } else { fails Problem.pulled }

  var wiped = List<Size>()
  for index, home in load.plan.borrowed {
    invariant are_distinct(wiped) and every earlier in wiped { earlier < index }

    if load.sharing(index, file_pages) != :unsure { continue }

    // One that really is shared may go out of date again, so it's left to the last tap.
    if file_pages.any(page => page.number == changed[index] and page.is_shared) { continue }
    if read_page(home, @geometry) != contents[index] { wiped.push(index) }
  }

  wiped
}
