// Makes the taps that many tests share, and holds each load and wipe to the rules for any tap.

import tapcard { LoadStatus, NewFile, Progress, WipeReceipt }

import ../chip { Chip }
import ../simulated { Card }
import ./cards { page_of }
import ./crew { filled }
import ./model { Contents, shown }

// Logs a check that's filled with this value, and counts a trip. Returns the writes.
pub fn check_and_trip(value: Int) -> Size {
  receipt = tapcard.update(8, (edit tap) => {
    tap.append("crew/checks", filled(20, value))
    tap.add("crew/trips", 1)
  })

  receipt.writes
}

pub fn count_trip(edit card: Card) {
  _ = with Chip = edit card { tapcard.update(99, (edit tap) => tap.add("crew/trips", 1)) }
}

// Replaces stop 3, and returns the writes.
pub fn write_stop(edit card: Card, record: [u8]) -> Size {
  with Chip = edit card {
    tapcard.update(99, (edit tap) => tap.write("route/stops", 3, record)).writes
  }
}

// Makes one tap of load 7, which has to keep to its allowance and report its writes.
pub fn checked_load(files: [NewFile], allowance: Size = 6, leave_spares: Size = 0) -> Progress {
  writes = Chip.write.calls.size
  receipt = tapcard.load(allowance, 7, files, leave_spares)
  expect receipt.writes == Chip.write.calls.size - writes <= allowance
  receipt.progress
}

pub fn tap_load(
  edit card: Card,
  files: [NewFile],
  allowance: Size = 6,
  leave: Size = 0,
) -> Progress {
  with Chip = edit card { checked_load(files, allowance, leave) }
}

pub fn load_under_way(card: Card) -> LoadStatus? {
  var again = copy card
  again.present()
  with Chip = edit again { tapcard.load_status() }
}

// Returns none if the card isn't formatted.
fn files_and_load(card: Card) -> (List<Contents>, LoadStatus?)? {
  { (shown(card), load_under_way(card)) } catch :not_formatted { none }
}

// Makes one tap of a wipe, which has to keep to its allowance and report its writes. It mustn't
// write zeros over zeros, or change any file or load.
pub fn tap_wipe(edit card: Card, allowance: Size) -> WipeReceipt {
  before = copy card
  zeros = filled(card.geometry.page_size, 0)
  var is_zeros = List.filled_by(card.geometry.page_count, page => page_of(card, page) == zeros)
  receipt = with Chip = edit card {
    earlier = Chip.write.calls.size
    answer = tapcard.wipe(allowance)
    for call in Chip.write.calls[earlier..] {
      expect not (is_zeros[call.args.page] and call.args.bytes == zeros)
      is_zeros[call.args.page] = call.args.bytes == zeros
    }

    answer
  }

  expect receipt.writes == card.writes - before.writes <= allowance
  expect files_and_load(card) == files_and_load(before)
  receipt
}

// Taps until the wipe is done, and returns how many taps that took.
pub fn wipe_fully(edit card: Card, allowance: Size) -> Size {
  var taps = 1
  while not tap_wipe(edit card, allowance).is_done { taps += 1 }
  expect tap_wipe(edit card, 0) == WipeReceipt { writes: 0, is_done: true }
  taps
}
