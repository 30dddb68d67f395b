// This file is only here for its proofs, and the package's users can't import it.

import ./chip { Chip }
import ./files/contents { Contents, file_on }
import ./storage/image { Image, Visit, chip_holds }
import ./storage/promises { is_all_or_none, is_this_tap }
import ./tapcard { Problem, Tap }

// The claims of a function that takes a closure are only proved if something calls it.
pub fn any_update(allowance: Size, path: Str, index: Int, record: [u8], amount: Int) {
  _ = tapcard.update(allowance, (edit tap) => {
    tap.write(path, index, record) catch _ {}
    tap.append(path, record) catch _ {}
    tap.add(path, amount)
  })
}

pub type Step = write(Int, List<u8>) | append(List<u8>) | add(Int)
pub data Call { path: Text, step: Step }

// What these calls should make of the file at this path.
spec fn file_after(card: Image, calls: [Call], path: Str) -> Contents? {
  last = calls.last() else return file_on(card, path)
  earlier = try file_after(card, calls[..calls.size - 1], path)
  if last.path != path { return earlier }
  match last.step {
    :write(index, record) => earlier.after_write(index, record)
    :append(record) => earlier.after_append(record)
    :add(amount) => earlier.after_add(amount)
  }
}

// The reader's side of `all_or_none`: `inspect` finds just what `file_on` says, and writes nothing.
pub fn inspect_records(path: Str) -> List<List<u8>> {
  claim Chip.write never called
  claim every card: Image {
    spec records = file_on(card, path)?.records()
    if chip_holds(card) {
      if succeeds { records == result } else { records is none or Chip.read failed _ }
    }
  }

  tapcard.inspect(tap => tap.records(path))
}

// One tap of any calls, on any card, which may be pulled during any read or write.
pub fn all_or_none(allowance: Size, calls: [Call]) {
  claim every visit: Visit {
    spec has_all = every path: Text {
      file_on(visit.after, path) == file_after(visit.before, calls, path)
    }

    if is_this_tap(visit) {
      is_all_or_none(visit, has_all, is_done: succeeds, is_unconfirmed: fails Problem.unconfirmed)
    }
  }

  // Its reads come first, so that `is_this_tap` is true of a real card.
  claim before Chip.read(_, _) { Chip.write never called }

  _ = tapcard.update(allowance, (edit tap) => perform(edit tap, calls))
}

fn perform(edit tap: Tap, calls: [Call]) {
  claim Chip.write never called
  claim every card: Image {
    if succeeds and (old tap).is_on(card) and card.shown() == (old tap).bytes(card) {
      tap.is_on(card) and every path: Text { tap.file(card, path) == file_after(card, calls, path) }
    }
  }

  for done, call in calls {
    invariant every card: Image {
      if (old tap).is_on(card) and card.shown() == (old tap).bytes(card) {
        tap.is_on(card) and every path: Text {
          tap.file(card, path) == file_after(card, calls[..done], path)
        }
      }
    }

    match call.step {
      :write(index, record) => tap.write(call.path, index, record)
      :append(record) => tap.append(call.path, record)
      :add(amount) => tap.add(call.path, amount)
    }
  }
}
