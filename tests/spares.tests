// Checks that a card which `format` accepts has the spare pages to go on working.

import tapcard { File, Folder, counter, cyclic }

import ../chip { Chip, Geometry, PageSize }
import ../simulated { Card }

fn crew(take files: List<File>) -> List<Folder> { [Folder { name: "crew", files }] }

fn checks_and_trips(records: tapcard.RecordCount, size: tapcard.RecordSize) -> List<Folder> {
  crew([cyclic("checks", records, size), counter("trips")])
}

// Returns the smallest card that `format` accepts.
fn smallest_card(folders: [Folder], page_size: PageSize, spare_pages: Size) -> Card {
  var page_count = 4
  loop {
    var card = Card.new(Geometry { page_size, page_count })
    _ = with Chip = edit card { tapcard.format(folders, spare_pages) } catch problem {
      :card_too_small(pages) = problem else fail problem
      page_count = pages.needed
      continue
    }

    return card
  }
}

fn log_check(number: Int, size: Size) {
  _ = tapcard.update(
    99,
    (edit tap) => tap.append("crew/checks", List.filled(size, u8.wrap(number))),
  )
}

test "a card that's formatted with two spare pages doesn't stop taking checks"
    with Chip = smallest_card(checks_and_trips(150, 20), 32, 2) {
  for number in 1..=200 { expect log_check(number, 20) succeeds }
}
