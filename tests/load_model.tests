// Runs random loads among random taps, and holds them to the plain model and to README.md's rules.

import random { Rng }

import tapcard { File, Folder, NewFile, Problem, Shortage }

import ../chip { Chip, PageSize }
import ../files/directory
import ../files/layout { Layout }
import ../simulated { Card }
import ./earlier { earlier_card }
import ./model {
  Contents, Edit, after_step, first_contents, perform_all, random_edit, random_file, random_record,
  shown, tap_edits, volume_pages,
}
import ./pulls { pull_at_random, rehearse }
import ./taps { load_under_way, tap_load }
import ./wipe_model { wipe_once }

// A card, and what each of its files should hold.
type Trial {
  files: List<File>,
  layout: Layout,
  card: Card,
  model: List<Contents>,
  refills: Size = 0,  // How many more taps the load may spend on pages that a wipe cleared.
}

// A load, and what README.md says that it takes.
data Job {
  files: List<NewFile>,
  leave: Size,
  changed: Size,
  shared: Size,
  spares: Size,
  allowance: Size,
}

// The first file is fixed, and often reaches over several pages of the map. Some cards have so many
// fixed files that a plan takes another page.
fn Trial.new(edit rng: Rng) -> Trial {
  page_size: PageSize = 16 << [0, 0, 1, 1, 1, 2, 3, 4][rng.below(8)]
  size = 1 + rng.below(2 * page_size)
  var files: List<File> = [tapcard.fixed("0", 1 + rng.below(min(60, 50 * page_size / size)), size)]
  for _ in 0..rng.below(4) { files.push(random_file(edit rng, "{files.size}")) }
  if page_size == 32 and rng.chance(0.2) {
    for _ in 0..60 {
      files.push(tapcard.fixed("{files.size}", 1, 1 + rng.below(8)))
    }
  }

  Trial.of(files, page_size)
}

// Each file has several pages, and usually shares one with the next.
fn Trial.with_neighbors(edit rng: Rng) -> Trial {
  page_size: PageSize = 16 << rng.below(5)
  files = List.filled_by(2 + rng.below(4), index => {
    tapcard.fixed("{index}", 1 + rng.below(20), page_size - rng.below(page_size / 2))
  })

  Trial.of(files, page_size)
}

fn Trial.of(take files: List<File>, page_size: PageSize) -> Trial {
  folders = [Folder { name: "crew", files }]
  places = layout.arrange(folders, directory.encode(folders).size, page_size)
  card = earlier_card(folders, page_size, places.pages + 24)
  Trial { files, layout: places, card, model: files.map(first_contents) }
}

fn Trial.least_spares(self) -> Size {
  layout.least_spares(@layout.places, @card.geometry.page_size)
}

fn Trial.spares(self) -> Size { @layout.pages + 24 }

// Chooses some fixed files, and new records that leave a part of them as they are.
fn Trial.random_job(self, edit rng: Rng) -> Job {
  geometry = @card.geometry
  var files = List<NewFile>(), changed = Set<Size>(), bytes_in_page = Map<Size, Int>()
  var fixed_files = 0, last_file = 0
  chance_of_change = [0.2, 0.9, 1.0][rng.below(3)]
  for number, file in @files {
    :fixed(area) = @layout.places["crew/{number}"] else continue
    fixed_files += 1
    if not files.is_empty() and rng.chance(0.5) { continue }
    last_file = fixed_files
    :records(before) = @model[number] else panic("a fixed file has records")
    records = before.map(record => {
      if rng.chance(chance_of_change) { random_record(edit rng, record.size) } else { record }
    })

    for index, record in records {
      for offset, byte in record {
        page = (area.start + index * record.size + offset) / geometry.page_size
        bytes_in_page.increment(page)
        if byte != before[index][offset] { _ = changed.add(page) }
      }
    }

    files.push(NewFile { path: "crew/{file.name}", records })
  }

  plan_bytes = 8 + geometry.page_count.ceil_div(8) + last_file.ceil_div(8)
  plan = plan_bytes.ceil_div(geometry.page_size - 1)
  map_pages = Set.of(changed.map(page => page / geometry.page_size)).size
  shared = changed.count(page => bytes_in_page[page] < geometry.page_size)
  expect shared <= 2 * files.size

  // It often leaves all that it can, and now and then one more.
  most = @spares() - changed.size - plan
  leave = if rng.chance(0.2) { most + rng.below(2) } else { 0 }
  Job {
    files,
    leave,
    changed: changed.size,
    shared,
    spares: changed.size + plan + max(max(@least_spares(), leave), map_pages),
    allowance: max(plan + 5, shared + map_pages + 2),
  }
}

fn Trial.after(self, job: Job) -> List<Contents> {
  List.filled_by(@files.size, number => {
    file = job.files.first_where(file => file.path == "crew/{number}") else return @model[number]
    Contents.records(file.records)
  })
}

fn pages_left(card: Card) -> Size? { load_under_way(card)?.pages_left }

fn is_accepted_as_update(card: Card, job: Job, allowance: Size) -> Bool {
  _ = with Chip = copy card {
    tapcard.update(allowance, (edit tap) => {
      for file in job.files {
        for index, record in file.records { tap.write(file.path, index, record) }
      }
    })
  } catch _ {
    return false
  }

  true
}

// Makes one tap of the load, which may be pulled or refused. Returns whether to go on with it.
fn Trial.load_once(edit self, edit rng: Rng, job: Job) -> Bool {
  before = copy @card
  left = pages_left(before)
  allowance = if rng.chance(0.3) { job.allowance } else { rng.below(12) }
  if rng.chance(0.3) {
    calls =
      rehearse(@card, (edit same) => { _ = tap_load(edit same, job.files, allowance, job.leave) })

    pull_at_random(edit @card, edit rng, calls)
  }

  progress = tap_load(edit @card, job.files, allowance, job.leave) catch Problem(problem) {
    @card.present()
    if problem == :unconfirmed and pages_left(@card) is none and shown(@card) == @after(job) {
      @model = @after(job)
      return false
    }

    expect shown(@card) == @model
    match problem {
      :pulled => expect pages_left(@card) == left
      :unconfirmed => expect (pages_left(@card) else job.changed) <= (left else job.changed)
      :over_allowance(short) => {
        expect @card.writes == before.writes and short.available == allowance
        expect allowance < short.needed <= job.allowance
        var again = copy before
        expect tap_load(
          edit again,
          job.files,
          short.needed - 1,
          job.leave,
        ) fails Problem.over_allowance(_)
        expect tap_load(edit again, job.files, short.needed, job.leave) succeeds
      }
      :too_few_spare_pages(short) => {
        expect @card.writes == before.writes and left is none and job.spares > @spares()
        expect short == Shortage { needed: job.spares, available: @spares() }
        expect not is_accepted_as_update(before, job, allowance)
        return false
      }
      else => fail problem
    }

    return true
  }

  @card.present()
  if progress is :pages_left(pages) {
    if left == 0 and @refills > 0 {
      expect pages == 0
      @refills -= 1
    } else {
      expect pages < (left else job.changed)
    }

    expect pages_left(@card) == pages
    expect job.spares <= @spares() and shown(@card) == @model
    expect not is_accepted_as_update(before, job, allowance)
    return true
  }

  @model = @after(job)
  expect shown(@card) == @model and pages_left(@card) is none
  false
}

fn pages_changed_by(card: Card, change: Edit) -> Size {
  with Chip = copy card {
    before = volume_pages()
    _ = tapcard.update(99, (edit tap) => perform_all(edit tap, [change]))
    after = volume_pages()
    List.filled_by(before.size, page => Int(before[page] != after[page])).sum()
  }
}

// Makes a tap of one call, which may be pulled. Only a file that's being loaded may refuse it.
fn Trial.other_tap(edit self, edit rng: Rng, job: Job) {
  change = random_edit(edit rng, @files)
  path = "crew/{change.file}"
  is_loading = pages_left(@card) is not none
  is_in_job = job.files.any(file => file.path == path)
  if is_in_job and not is_loading { return }

  var after = copy @model
  after[change.file] = after_step(after[change.file], @files[change.file], change.step)
  allowance = if is_in_job { 99 } else { 2 * pages_changed_by(@card, change) + 2 }
  if rng.chance(0.2) {
    calls = rehearse(@card, (edit same) => { _ = tap_edits(edit same, [change], allowance) })
    pull_at_random(edit @card, edit rng, calls)
  }

  _ = tap_edits(edit @card, [change], allowance) catch problem {
    @card.present()
    expect problem is :pulled | :unconfirmed or (is_in_job and problem == :being_loaded(path))
    if problem == :unconfirmed and shown(@card) == after { @model = after }
    expect shown(@card) == @model
    return
  }

  @card.present()
  @model = after
  expect not is_in_job and shown(@card) == @model
}

test "loads agree with the model, and take the spares and the writes that README.md says" (
  seed: u64,
) {
  set_time_limit(120s)
  var rng = random.new(seed)
  var trial = Trial.new(edit rng)
  for _ in 0..3 {
    // These leave patches in the commit record, some of them for the load's own pages.
    for _ in 0..rng.below(8) {
      trial.other_tap(edit rng, Job {
        files: [],
        leave: 0,
        changed: 0,
        shared: 0,
        spares: 0,
        allowance: 0,
      })
    }

    job = trial.random_job(edit rng)
    while trial.load_once(edit rng, job) {
      for _ in 0..rng.below(3) { trial.other_tap(edit rng, job) }
      if rng.chance(0.02) {
        _ = with Chip = edit trial.card { tapcard.cancel_load(1) }
        expect pages_left(trial.card) is none and shown(trial.card) == trial.model
      }
    }
  }
}

// Returns the pages that will hold the load's new records and nothing else.
fn Trial.own_pages(self, job: Job) -> List<List<u8>> {
  var own: List<u8?> = List.filled(@layout.pages * @card.geometry.page_size, none)
  for file in job.files {
    :fixed(area) = @layout.places[file.path] else panic("a load's files are fixed")
    for at, byte in file.records.join([]) { own[area.start + at] = byte }
  }

  pages = own.chunks(@card.geometry.page_size).map(page => page.filter_map(byte => byte))
  pages.filter(page => page.size == @card.geometry.page_size)
}

test "a wipe during a load leaves only the load's own records, and the load still finishes" (
  seed: u64,
) {
  set_time_limit(120s)
  var rng = random.new(seed)
  var trial = Trial.new(edit rng)
  for _ in 0..2 {
    job = trial.random_job(edit rng)
    own_pages = trial.own_pages(job)
    while trial.load_once(edit rng, job) {
      for _ in 0..rng.below(3) { trial.other_tap(edit rng, job) }
      if rng.chance(0.2) {
        prepared = if pages_left(trial.card) is none { [] } else { own_pages }
        while not wipe_once(edit trial.card, edit rng, prepared, job.shared > 0)
          and rng.chance(0.95) {}
        trial.refills = job.changed
      }
    }
  }
}

test "a load with its usual allowance finishes, whatever wipes come between its taps" (seed: u64) {
  set_time_limit(120s)
  var rng = random.new(seed)
  var trial = if rng.chance(0.8) { Trial.with_neighbors(edit rng) } else { Trial.new(edit rng) }
  job = trial.random_job(edit rng)
  if job.spares > trial.spares() { return }
  own_pages = trial.own_pages(job)
  persistence = [0.5, 1.0, 1.0][rng.below(3)]
  var taps = 0
  while tap_load(edit trial.card, job.files, job.allowance, job.leave) != :done {
    // Each tap writes at least one of the load's pages, and none has to be written a third time.
    taps += 1
    expect taps <= 2 * job.changed
    if rng.chance(0.3) { trial.other_tap(edit rng, job) }
    while not wipe_once(edit trial.card, edit rng, own_pages, job.shared > 0)
      and rng.chance(persistence) {}
  }

  expect shown(trial.card) == trial.after(job)
}
