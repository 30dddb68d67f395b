// A read that fails once, after which the same card answers again.

import tapcard { Folder, Tap, counter, cyclic, fixed }

import ../chip { Chip, Geometry, PageSize, Pulled }
import ../simulated { Card }

// A card that fails one of its reads, which are counted from 1.
type Glitch { geometry: Geometry, pages: List<List<u8>>, failing_read: Size, reads: Size = 0 }

fn Glitch.new(card: Card, failing_read: Size) -> Glitch {
  pages = card.memory.chunks(card.geometry.page_size).map(page => copy page)
  Glitch { geometry: card.geometry, pages, failing_read }
}

Glitch is Chip {
  fn describe(self) -> Geometry { @geometry }

  fn read(edit self, page: Size, edit into: [u8]) {
    @reads += 1
    if @reads == @failing_read { fail Pulled {} }
    into.copy_from(@pages[page])
  }

  fn write(edit self, page: Size, bytes: [u8]) {
    expect bytes.size == @geometry.page_size
    @pages[page] = copy bytes
  }
}

// Each record lies across several pages. More counters move the history's position to a later page.
fn card_with_counters(counters: Size, page_size: PageSize) -> Card {
  files = [fixed("stops", 2, 70), cyclic("checks", 2, 70)]
    + List.filled_by(counters, index => counter("{index}"))

  var card = Card.new(Geometry { page_size, page_count: 64 })
  with Chip = edit card {
    _ = tapcard.format([Folder { name: "crew", files }], 16)
    _ = tapcard.update(99, (edit tap) => {
      tap.write("crew/stops", 1, List.filled(70, u8(1)))
      for byte in 2..5 { tap.append("crew/checks", List.filled(70, u8(byte))) }
      tap.add("crew/0", 255)
    })
  }

  card
}

type Change = write | append | add

fn Change.make(self, edit tap: Tap) {
  match self {
    :write => tap.write("crew/stops", 1, List.filled(70, u8(9)))
    :append => tap.append("crew/checks", List.filled(70, u8(9)))
    :add => tap.add("crew/0", 1)
  }
}

fn contents(tap: Tap) -> (List<List<u8>>, List<List<u8>>, Int) {
  (tap.records("crew/stops"), tap.records("crew/checks"), tap.count("crew/0"))
}

data Abandoned {}

// Returns how many reads it takes to begin a tap and make these calls.
fn reads_for(card: Card, calls: [Change]) -> Size {
  var used = copy card
  _ = with Chip = edit used {
    tapcard.update(0, (edit tap) => {
      for call in calls { call.make(edit tap) }
      fail Abandoned {}
    })
  } catch Abandoned(_) {}

  used.reads - card.reads
}

test "a call whose read fails has changed nothing, and can be left out or tried again" {
  card = card_with_counters(each(1, 9), each(16, 32))
  call = each(Change.all)
  is_tried_again = each(false, true)
  expected = with Chip = copy card {
    if is_tried_again { _ = tapcard.update(99, (edit tap) => call.make(edit tap)) }

    tapcard.inspect(tap => contents(tap))
  }

  before = with Chip = copy card { tapcard.inspect(tap => contents(tap)) }
  expect reads_for(card, [call]) > reads_for(card, [])
  for failing_read in reads_for(card, []) + 1..=reads_for(card, [call]) {
    with Chip = Glitch.new(card, failing_read) {
      receipt = tapcard.update(99, (edit tap) => {
        expect call.make(edit tap) fails :pulled
        expect contents(tap) == before
        if is_tried_again { call.make(edit tap) }
      })

      expect is_tried_again or (receipt.writes == 0 and receipt.staging.is_empty())
      expect tapcard.inspect(tap => contents(tap)) == expected
    }
  }
}
