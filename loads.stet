// Replaces whole fixed files over several taps. They all become current in the last one.

part of tapcard

// Every record that a fixed file is to have.
pub data NewFile { path: Text, records: List<List<u8>> }

pub type Progress = done | pages_left(Size)
pub data LoadReceipt { writes: Size, progress: Progress }

// Makes one tap of a load, in at most `allowance` page writes. Call it with the same id and files
// until it's done. A load that begins in this tap leaves other taps the layout's least number of
// spare pages, or `leave_spares` if that's more.
pub fn load(allowance: Size, id: u32, files: [NewFile], leave_spares: Size = 0) -> LoadReceipt
    fails Problem uses Chip {
  // The card shows what it did before until the load is done, wherever it's pulled. Then each of
  // the load's files has just its new records, and every other file is as this tap found it.
  claim every visit: Visit {
    spec has_all = (every file in files {
      file_on(visit.after, file.path) == Contents.fixed(file.records)
    })
      and every path: Text {
        names(files, path) or file_on(visit.after, path) == file_on(visit.before, path)
      }

    spec is_done = succeeds and result.progress is :done
    if is_this_tap(visit) {
      is_all_or_none(visit, has_all, is_done, is_unconfirmed: fails Problem.unconfirmed)
    }
  }

  // Its reads come first, so that `is_this_tap` is true of a real card.
  claim before Chip.read(_, _) { Chip.write never called }

  // It never goes over the allowance, it reports what it wrote, and a refusal writes nothing.
  claim Chip.write.calls.size <= allowance
  claim if succeeds { result.writes == Chip.write.calls.size }
  claim if fails problem { refusal_wrote_nothing(problem) }

  var tap = begin()
  opened = copy tap.volume
  tap.replace_files(files)
  label = label_for(id, files, tap.folders)
  min_spares = max(leave_spares, layout.least_spares(tap.places, opened.geometry.page_size))
  file_pages = tap.pages_of(files.map(file => file.path))
  step = opened.tap_load(take tap.volume, label, file_pages, min_spares, allowance)
  LoadReceipt {
    writes: step.writes,
    progress: if step.pages_left is some(pages) { :pages_left(pages) } else { :done },
  }
}

spec fn names(files: [NewFile], path: Str) -> Bool {
  any file in files { file.path == path }
}

// Ends the load that's under way, and leaves its files with their old contents. Returns the page
// writes that it made: 1, or 0 if there was no load.
pub fn cancel_load(allowance: Size) -> Size fails Problem uses Chip {
  claim every visit: Visit {
    if is_this_tap(visit) { shows_the_same(visit) }
  }

  claim before Chip.read(_, _) { Chip.write never called }
  claim Chip.write.calls.size <= min(1, allowance)
  claim never fails Problem.too_few_spare_pages(_)

  volumes.open().cancel_load(allowance)
}

// `files` has the paths of the load's files, in the card's order.
pub data LoadStatus { id: u32, files: List<Text>, pages_left: Size }

// Returns the load that's under way, if there is one.
pub fn load_status() -> LoadStatus? fails Problem uses Chip {
  claim Chip.write never called

  begin().load_status()
}

fn Tap.load_status(self) -> LoadStatus? {
  claim if fails { fails Problem.damaged or fails Problem.pulled }

  under_way = try @volume.read_load()
  label = under_way.plan.label
  paths = fixed_paths(@folders)
  if label.files.any(number => number >= paths.size) { fail Problem.damaged }
  files = label.files.map(number => paths[number])
  LoadStatus { id: label.id, files, pages_left: under_way.pages_left }
}

// The files are taken in the card's order, so the order that a reader gives doesn't matter.
fn label_for(id: u32, files: [NewFile], folders: [Folder]) -> Label {
  positions = Map.of_pairs(List.filled_by(files.size, index => (files[index].path, index)))
  var numbers = List<Size>(), bytes = List<u8>()
  for number, path in fixed_paths(folders) {
    index = positions.get(path) else continue
    numbers.push(number)
    for record in files[index].records { bytes.extend(record) }
  }

  // A CRC wouldn't do. It's the same for all records that end in their own CRC.
  Label { id, checksum: fnv.hash_32(bytes), files: numbers }
}

// The card knows a load's files by their positions in this list.
fn fixed_paths(folders: [Folder]) -> List<Text> {
  folders.flat_map(folder => {
    folder.files.filter(file => file.kind is :fixed(_)).map(file => "{folder.name}/{file.name}")
  })
}

// Returns the data pages that hold any of these fixed files, in order.
fn Tap.pages_of(self, paths: [Text]) -> List<FilePage> {
  page_size = @volume.geometry.page_size
  var own_bytes = List.filled(@volume.size() / page_size, 0)
  for path in paths {
    :fixed(area) = @places[path] else panic("a load's files are fixed")
    end = area.start + area.records.total_size()
    for page in area.start / page_size..end.ceil_div(page_size) {
      own_bytes[page] += min(end, (page + 1) * page_size) - max(area.start, page * page_size)
    }
  }

  var pages = List<FilePage>()
  for number, bytes in own_bytes {
    if bytes > 0 {
      pages.push(FilePage { number, is_shared: bytes < page_size })
    }
  }

  pages
}

// These files have their new records, and no other has changed.
spec fn Tap.has_replaced(self, earlier: Tap, card: Image, files: [NewFile]) -> Bool {
  @is_on(card)
    and (every file in files { @file(card, file.path) == Contents.fixed(file.records) })
    and every path: Text {
      names(files, path) or @file(card, path) == earlier.file(card, path)
    }
}

fn Tap.replace_files(edit self, files: [NewFile]) {
  claim every card: Image {
    if succeeds and (old self).is_on(card) { @has_replaced(old self, card, files) }
  }

  if files.is_empty() { fail Problem.nothing_to_load }
  var paths = Set<Text>()
  for done, file in files {
    invariant every earlier in files[..done] { paths.has(earlier.path) }
    invariant every card: Image {
      if (old self).is_on(card) { @has_replaced(old self, card, files[..done]) }
    }

    if not paths.add(file.path) { fail Problem.repeated_file(file.path) }
    @replace_file(file)
  }
}

fn Tap.replace_file(edit self, file: NewFile) {
  claim every card: Image {
    if succeeds and (old self).is_on(card) {
      @follows(old self, card, file.path, Contents.fixed(file.records), false)
    }
  }

  :fixed(area) = @place(file.path) else fail Problem.wrong_kind(file.path)
  if file.records.size != area.records.count {
    fail Problem.wrong_record_count(file.path, area.records.count)
  }

  for index, record in file.records {
    invariant every card: Image {
      spec rest = slots_in((old self).bytes(card), area)[index..]
      if (old self).is_on(card) {
        @follows(old self, card, file.path, Contents.fixed(file.records[..index] + rest), false)
      }
    }

    @write(file.path, index, record)
  }
}
