// Wipes random cards, and reads their pages byte for byte to see what's left.

import random { Rng }

import tapcard { Problem, WipeReceipt }

import ../chip { Chip }
import ../simulated { Card }
import ../storage/root as roots { Root }
import ../storage/volume
import ./cards { page_of }
import ./crew { filled }
import ./model { random_card, random_file, random_taps, shown }
import ./pulls { pull_at_random, rehearse }
import ./taps { tap_wipe }

fn current_root(card: Card) -> Root {
  whole = [0, 1].filter_map(page => roots.decode(page_of(card, page), card.geometry))
  whole.first_where(root => not whole.any(other => other.follows(root)))
    else panic("the card is formatted")
}

fn data_homes(card: Card, root: Root) -> List<u8> {
  var homes = List<u8>()
  for index, home in root.map_homes {
    var map = page_of(card, home)
    root.patch(root.data_pages + index, edit map)
    homes.extend(map)
  }

  copy homes[..root.data_pages]
}

// What a card holds that it doesn't show. `stale` counts the data pages whose homes differ from
// what's shown, apart from counts and positions. `stray` has each other page that isn't zeros,
// apart from the current root, the map and a load's plan.
data Leftovers { stale: Size, stray: List<List<u8>> }

fn leftovers(card: Card) -> Leftovers {
  size = card.geometry.page_size
  root = current_root(card)
  homes = data_homes(card, root)
  bytes = with Chip = copy card { volume.open().read(0, homes.size * size) }
  var stale = Set<Size>()
  for at in Int(bytes.load_le16(0))..bytes.size {
    if card.memory[Int(homes[at / size]) * size + at % size] != bytes[at] {
      _ = stale.add(at / size)
    }
  }

  var in_use = [u8(root.page())] + homes + root.map_homes
  var plan_home = root.mark?.plan_home else 0
  while plan_home != 0 {
    in_use.push(plan_home)
    plan_home = page_of(card, plan_home)[0]
  }

  others =
    List.filled_by(card.geometry.page_count, page => u8(page)).filter(page => not in_use.has(page))
  stray = others.map(page => page_of(card, page)).filter(page => page != filled(size, 0))
  Leftovers { stale: stale.size, stray }
}

fn pull_next_wipe(edit card: Card, edit rng: Rng, allowance: Size) {
  calls = rehearse(card, (edit same) => {
    _ = with Chip = edit same { tapcard.wipe(allowance) }
  })

  pull_at_random(edit card, edit rng, calls)
}

// Makes one tap of a wipe, which may be pulled or refused. Returns whether it's done, or has to
// wait for a load that `shares_pages`. Once it's done, only pages of new records that a load has
// `prepared` may be left.
pub fn wipe_once(
  edit card: Card,
  edit rng: Rng,
  prepared: [List<u8>] = [],
  shares_pages: Bool = false,
) -> Bool {
  before = copy card
  allowance = [0, 1, 2, 3, 4, 4, 4, 9, 99][rng.below(9)]
  if rng.chance(0.3) { pull_next_wipe(edit card, edit rng, allowance) }
  receipt = tap_wipe(edit card, allowance) catch Problem(problem) {
    card.present()
    expect shown(card) == shown(before) and current_root(card).mark == current_root(before).mark
    if problem is :load_finishing(_) {
      expect card.writes == before.writes
      expect shares_pages and current_root(card).mark?.pages_left == 0
      return true
    }

    if problem is :over_allowance(short) {
      expect card.writes == before.writes and short.available == allowance < short.needed <= 2
      var again = copy before
      expect tap_wipe(edit again, short.needed - 1) fails Problem.over_allowance(_)
      expect tap_wipe(edit again, short.needed) succeeds
    } else {
      expect problem is :pulled | :unconfirmed
    }

    return false
  }

  card.present()
  expect current_root(card).mark == current_root(before).mark
  (was, now) = (leftovers(before), leftovers(card))
  if receipt.is_done {
    expect now.stale == 0 and now.stray.all(page => prepared.has(page))
    expect tap_wipe(edit card, 0) == WipeReceipt { writes: 0, is_done: true }
  } else {
    expect (now.stale, now.stray.size) < (was.stale, was.stray.size)
  }

  receipt.is_done
}

test "a wipe leaves only what the files show, whatever came before and wherever it's pulled" (
  seed: u64,
) {
  set_time_limit(120s)
  var rng = random.new(seed)
  files = List.filled_by(1 + rng.below(6), index => random_file(edit rng, "{index}"))
  var card = random_card(edit rng, files)
  for _ in 0..8 {
    _ = random_taps(edit card, edit rng, files)

    // Other taps often come before the wipe is done.
    while not wipe_once(edit card, edit rng) and rng.chance(0.9) {}
  }
}

test "a pull while an erased card is wiped doesn't bring its files back" (seed: u64) {
  var rng = random.new(seed)
  files = [random_file(edit rng, "0")]
  var card = random_card(edit rng, files)
  _ = random_taps(edit card, edit rng, files)
  with Chip = edit card { tapcard.erase() }
  loop {
    if rng.chance(0.5) { pull_next_wipe(edit card, edit rng, 4) }
    is_done = tap_wipe(edit card, 4).is_done catch Problem.pulled { false }
    card.present()
    expect shown(card) fails :not_formatted
    expect card.memory.all(byte => byte == 0) or not is_done
    if is_done { break }
  }
}
