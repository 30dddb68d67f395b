// Notices that the card at the reader is no longer the one that a volume was opened on.
//
// A caller's closure can bring that about in two ways. It can commit another tap, which changes the
// root, and may reuse the volume's homes. Or it can make a call under another card's `with Chip`,
// and that card may even have the same root. Each check fails with :card_changed. A new call needs
// the one for each of these things that it does:
//
//   It's about to                               It needs               Which reads again
//   fetch a page to edit                        check_geometry         the geometry
//   report what it has read, even as a refusal  check_is_current       the geometry and the roots
//   commit a closure's edits, or blame them     check_drafts           each page that they fetched
//   write, or find that it needn't              check_before_writing   the roots
//
// `fetch` makes the first itself, and `commit` the last. An edit that succeeds reports nothing, so
// it needs only the first. `cancel_load` needs none, as it runs no closure and uses no spare page.

part of volume

// A card of another size can't even be asked for this one's pages.
fn Volume.check_geometry(self) {
  if Chip.describe() != @geometry { fail Problem.card_changed }
}

// Fails unless the card has this volume's geometry and root, so that its homes can be trusted.
pub fn Volume.check_is_current(self) {
  claim every card: Image {
    if chip_holds(card) and card.geometry == @geometry {
      if succeeds { card.root() == @root } else { Chip.read failed _ or card.root() != @root }
    }
  }

  @check_geometry()
  _ = @check_before_writing()
}

// Fails unless each data page in memory is as its home holds it on this card. The roots can't show
// that, since the card that an edit read may have gone again, or have the same ones.
pub fn Volume.check_drafts(self) {
  claim every card: Image {
    spec are_from_card = every page, draft in @drafts {
      page >= @root.data_pages or card.pages.get(@homes[page]) == draft.stored
    }

    if chip_holds(card) {
      if succeeds { are_from_card } else { Chip.read failed _ or not are_from_card }
    }
  }

  for page, draft in @drafts {
    if page < @root.data_pages and read_page(@homes[page], @geometry) != draft.stored {
      fail Problem.card_changed
    }
  }
}

// The page that the next root goes to. A torn root there may be only a bit short of whole, and
// another torn write could finish it. So it's cleared before the spares that it names are reused.
type NextSlot { is_torn: Bool }

// Fails if the card has another root by now, since that one's homes would pass for spare pages.
fn Volume.check_before_writing(self) -> NextSlot {
  slots = read_slots(@geometry)
  if slots.current() != @root { fail Problem.card_changed }
  NextSlot { is_torn: slots.pages[@root.next_page()] is :torn }
}
