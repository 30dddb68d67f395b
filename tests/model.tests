// Runs random taps on random layouts, and compares the card with plain lists and numbers.

import codec
import random { Rng }

import tapcard { File, Folder, Problem, Receipt, Tap }

import ../chip { Chip }
import ../simulated { Card }
import ../storage/volume
import ./cards { with_memory }
import ./earlier { earlier_card }
import ./pulls { pull_at_random, random_tear, rehearse }

pub type Contents = records(List<List<u8>>) | count(Int)
pub type Step = write(Int, List<u8>) | append(List<u8>) | add(Int)
pub data Edit { file: Int, step: Step }

const max_count = 4_294_967_295

// The model has one of these for each file.
pub fn first_contents(file: File) -> Contents {
  match file.kind {
    :fixed(records) => :records(List.filled(records.count, List.filled(records.size, u8(0))))
    :cyclic(_) => :records([])
    :counter => :count(0)
  }
}

pub fn after_step(contents: Contents, file: File, step: Step) -> Contents {
  match (contents, file.kind, step) {
    (:count(count), _, :add(amount)) =>
      :count(if 0 <= count + amount <= max_count { count + amount } else { count })
    (:records(before), _, :write(index, record)) =>
      :records(concat_three(before[..index], record, before[index + 1..]))
    (:records(before), :cyclic(limit), :append(record)) =>
      :records(concat_three(before[if before.size == limit.count { 1 } else { 0 }..], record, []))
    else => panic("a step suits its file")
  }
}

fn concat_three(first: [List<u8>], middle: List<u8>, last: [List<u8>]) -> List<List<u8>> {
  var all = copy first
  all.push(middle)
  all.extend(last)
  all
}

pub fn perform(edit tap: Tap, change: Edit) {
  path = "crew/{change.file}"
  match change.step {
    :write(index, record) => tap.write(path, index, record)
    :append(record) => tap.append(path, record)
    :add(amount) => tap.add(path, amount)
  }
}

// A count that would leave its range is refused, and the tap goes on.
pub fn perform_all(edit tap: Tap, edits: [Edit]) {
  for change in edits {
    perform(edit tap, change) catch :count_out_of_range(_) {}
  }
}

pub fn tap_edits(edit card: Card, edits: [Edit], allowance: Size) -> Receipt {
  with Chip = edit card {
    tapcard.update(allowance, (edit tap) => perform_all(edit tap, edits))
  }
}

pub fn contents_of(tap: Tap) -> List<Contents> {
  tap.folders.flat_map(folder => folder.files.map(file => {
    path = "{folder.name}/{file.name}"
    if file.kind is :counter {
      Contents.count(tap.count(path))
    } else {
      :records(tap.records(path))
    }
  }))
}

pub fn shown(card: Card) -> List<Contents> {
  var again = copy card
  again.present()
  with Chip = edit again { tapcard.inspect(tap => contents_of(tap)) }
}

pub fn volume_pages() -> List<List<u8>> {
  opened = volume.open()
  opened.read(0, opened.size()).chunks(opened.geometry.page_size).map(page => copy page)
}

pub fn random_file(edit rng: Rng, name: Str) -> File {
  match rng.below(3) {
    0 => tapcard.fixed(name, 1 + rng.below(8), 1 + rng.below(40))
    1 => tapcard.cyclic(name, 1 + rng.below(5), 1 + rng.below(40))
    else => tapcard.counter(name)
  }
}

// Half of these are nearly all zeros, so that small changes are as common as large ones.
pub fn random_record(edit rng: Rng, size: Size) -> List<u8> {
  if rng.chance(0.5) { return rng.bytes(size) }
  var record = List.filled(size, u8(0))
  record[rng.below(size)] = u8(rng.below(3))
  record
}

// These go up and down, carry into each of a counter's bytes, and reach both ends of its range.
fn random_amount(edit rng: Rng) -> Int {
  size = match rng.below(4) {
    0 => rng.below(300)
    1 => (1 << (8 * rng.below(5))) - rng.below(2)
    2 => rng.below(max_count + 1)
    else => max_count
  }

  if rng.chance(0.4) { -size } else { size }
}

pub fn random_edit(edit rng: Rng, files: [File]) -> Edit {
  file = rng.below(files.size)
  step: Step = match files[file].kind {
    :fixed(records) => :write(rng.below(records.count), random_record(edit rng, records.size))
    :cyclic(records) => :append(random_record(edit rng, records.size))
    :counter => :add(random_amount(edit rng))
  }

  Edit { file, step }
}

// Returns the smallest card that holds the files and a few spare pages. If those are too few for
// `format`, it's a card from before they were refused.
pub fn random_card(edit rng: Rng, files: List<File>) -> Card {
  page_size = 16 << [0, 0, 1, 1, 2, 2, 3, 4][rng.below(8)]
  folders: List<Folder> = [Folder { name: "crew", files }]
  spare_pages = 2 + rng.below(8)
  earlier = earlier_card(folders, page_size, spare_pages)
  var card = Card.new(earlier.geometry)
  _ = with Chip = edit card { tapcard.format(folders, spare_pages) } catch :card_too_small(_) {
    return earlier
  }

  card
}

// Runs one tap, checks what the card then shows, and returns its problem if it had one.
fn check_tap(
  edit card: Card,
  edits: [Edit],
  allowance: Size,
  before: List<Contents>,
  after: List<Contents>,
) -> Problem? {
  writes_before = card.writes
  receipt = tap_edits(edit card, edits, allowance) catch problem {
    expect card.writes - writes_before <= allowance
    match problem {
      :pulled => expect shown(card) == before
      :unconfirmed => expect shown(card) == before or shown(card) == after
      :over_allowance(short) | :too_few_spare_pages(short) => {
        expect card.writes == writes_before and short.needed > short.available
      }
      else => fail problem
    }

    return problem
  }

  expect receipt.writes == card.writes - writes_before <= allowance
  expect shown(card) == after
  none
}

test "a card agrees with the model, wherever it's pulled" (seed: u64) {
  set_time_limit(120s)
  var rng = random.new(seed)
  files = List.filled_by(1 + rng.below(6), index => random_file(edit rng, "{index}"))
  var card = random_card(edit rng, files), model = files.map(first_contents)
  for _ in 0..20 {
    edits = List.filled_by(1 + rng.below(4), _ => random_edit(edit rng, files))
    allowance = rng.below(10)
    var after = copy model
    for each in edits {
      after[each.file] = after_step(after[each.file], files[each.file], each.step)
    }

    // The tap is pulled during each of its calls in turn, until it gets to the end.
    var outcomes = List<Card>()
    loop {
      var pulled = copy card
      pulled.pull_after(outcomes.size, random_tear(edit rng))
      problem = check_tap(edit pulled, edits, allowance, model, after)
      pulled.present()
      outcomes.push(pulled)
      if problem is not some(:pulled | :unconfirmed) { break }
    }

    // The next tap often starts from a torn card.
    back = if rng.chance(0.5) { 1 } else { 2 + rng.below(2) }
    card = outcomes[outcomes.size - back]
    model = shown(card)
  }
}

test "a tap reads its own changes to one file, and no change to any other" (seed: u64) {
  set_time_limit(120s)
  var rng = random.new(seed)
  files = List.filled_by(1 + rng.below(6), index => random_file(edit rng, "{index}"))
  var model = files.map(first_contents)
  with Chip = random_card(edit rng, files) {
    for _ in 0..10 {
      var after = copy model
      _ = tapcard.update(99, (edit tap) => {
        for _ in 0..=rng.below(4) {
          each = random_edit(edit rng, files)
          perform_all(edit tap, [each])
          after[each.file] = after_step(after[each.file], files[each.file], each.step)
          expect contents_of(tap) == after
          if after[each.file] is :records(records) {
            path = "crew/{each.file}"
            expect List.filled_by(tap.record_count(path), at => tap.record(path, at)) == records
          }
        }
      }) catch :too_few_spare_pages(_) {
        continue
      }

      model = after
    }
  }
}

// Makes a few taps, some of which are pulled or refused. Returns how many writes each pulled one
// had begun.
pub fn random_taps(edit card: Card, edit rng: Rng, files: [File]) -> List<Size> {
  var writes_begun = List<Size>()
  for _ in 0..rng.below(6) {
    edits = List.filled_by(1 + rng.below(4), _ => random_edit(edit rng, files))
    is_pulled = rng.chance(0.3)
    if is_pulled {
      calls = rehearse(card, (edit same) => { _ = tap_edits(edit same, edits, 99) })
      pull_at_random(edit card, edit rng, calls)
    }

    writes = card.writes
    _ = tap_edits(edit card, edits, 99) catch problem {
      expect problem is :pulled | :unconfirmed | :too_few_spare_pages(_)
    }

    if is_pulled { writes_begun.push(card.writes - writes) }
    card.present()
  }

  writes_begun
}

test "most of the random taps' pulls land in a write, and some in a read" {
  var rng = random.new(1), writes_begun = List<Size>()
  for _ in 0..300 {
    files = List.filled_by(1 + rng.below(6), index => random_file(edit rng, "{index}"))
    var card = random_card(edit rng, files)
    writes_begun.extend(random_taps(edit card, edit rng, files))
  }

  percent_in_a_write = 100 * writes_begun.count(writes => writes > 0) / writes_begun.size
  expect 50 <= percent_in_a_write <= 90
}

type Call = record_count | record(Int) | records | count | change(Edit)

// Returns what a call gives, or the problem that it fails with.
fn answer(edit tap: Tap, path: Str, call: Call) -> Text {
  {
    match call {
      :record_count => return "{tap.record_count(path)}"
      :record(index) => return codec.hex(tap.record(path, index))
      :records => return "{tap.records(path).map(record => codec.hex(record))}"
      :count => return "{tap.count(path)}"
      :change(change) => perform(edit tap, change)
    }

    "done"
  } catch problem {
    "{problem}"
  }
}

data Answered { text: Text }

// Begins a tap on one card, and makes the call once that has become the other.
fn answer_across(earlier: Card, later: Card, path: Str, call: Call) -> Text {
  _ = with Chip = copy earlier {
    tapcard.update(0, (edit tap) => {
      fail Answered { text: with Chip = copy later { answer(edit tap, path, call) } }
    })
  } catch Answered(answered) {
    return answered.text
  }

  panic("the closure fails")
}

test "whatever happens to the card during a tap, a call is right or says so" (seed: u64) {
  set_time_limit(120s)
  var rng = random.new(seed)
  files = List.filled_by(1 + rng.below(6), index => random_file(edit rng, "{index}"))
  var card = random_card(edit rng, files)
  for _ in 0..10 {
    earlier = copy card
    _ = random_taps(edit card, edit rng, files)
    each = random_edit(edit rng, files)
    path = "crew/{each.file}"
    for call in [Call.record_count, :record(rng.below(3)), :records, :count, :change(each)] {
      given = answer_across(earlier, card, path, call)
      if given == "{Problem.card_changed}" {
        roots = 2 * card.geometry.page_size
        expect card.memory[..roots] != earlier.memory[..roots]
      } else if given != "done" {
        // An edit that's taken is left for the commit to refuse.
        expect given == answer_across(card, card, path, call)
      }
    }
  }
}

test "a card with damaged bytes never causes a panic" (seed: u64) {
  var rng = random.new(seed)
  files = List.filled_by(4, index => random_file(edit rng, "{index}"))
  card = random_card(edit rng, files)
  for _ in 0..40 {
    // The header and the directory come right after the roots, and the map is near the end.
    var memory = copy card.memory
    at = if rng.chance(0.5) {
      2 * card.geometry.page_size + rng.below(32)
    } else {
      rng.below(memory.size)
    }

    memory[at] = u8(if rng.chance(0.5) { rng.below(8) } else { rng.below(256) })
    edits = List.filled_by(3, _ => random_edit(edit rng, files))

    var damaged = with_memory(card, memory)
    _ = with Chip = copy damaged { tapcard.wipe(9) } catch _ {}
    _ = with Chip = edit damaged {
      tapcard.update(9, (edit tap) => {
        if not tap.folders.is_empty() { _ = contents_of(tap) }
        perform_all(edit tap, edits)
      })
    } catch _ {
      expect damaged.writes == 0
      continue
    }
  }
}
