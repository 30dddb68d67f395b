// This file is only here for its proofs, and the package's users can't import it.

import ./tapcard

// The claims of a function that takes a closure are only proved if something calls it.
pub fn any_update(allowance: Size, path: Str, index: Int, record: [u8], amount: Int) {
  _ = tapcard.update(allowance, (edit tap) => {
    tap.write(path, index, record) catch _ {}
    tap.append(path, record) catch _ {}
    tap.add(path, amount)
  })
}
