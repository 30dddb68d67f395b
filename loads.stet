// Replaces whole fixed files over several taps. They all become current in the last one.

part of tapcard

// Every record that a fixed file is to have.
pub data NewFile { path: Text, records: List<List<u8>> }

pub type Progress = done | pages_left(Size)
pub data LoadReceipt { writes: Size, progress: Progress }

// Makes one tap of a load, in at most `allowance` page writes. Call it with the same id and files
// until it's done. A load that begins in this tap leaves other taps the layout's least number of
// spare pages, or `leave_spares` if that's more.
pub fn load(allowance: Size, id: u32, files: [NewFile], leave_spares: Size = 0) -> LoadReceipt
    fails Problem uses Chip {
  var tap = begin()
  opened = copy tap.volume
  tap.replace_files(files)
  label = label_for(id, files, tap.folders)
  min_spares = max(leave_spares, layout.least_spares(tap.places, opened.geometry.page_size))
  step = opened.tap_load(take tap.volume, label, min_spares, allowance)
  LoadReceipt {
    writes: step.writes,
    progress: if step.pages_left is some(pages) { :pages_left(pages) } else { :done },
  }
}

// Ends the load that's under way, and leaves its files with their old contents. Returns the page
// writes that it made: 1, or 0 if there was no load.
pub fn cancel_load(allowance: Size) -> Size fails Problem uses Chip {
  volumes.open().cancel_load(allowance)
}

// `files` has the paths of the load's files, in the card's order.
pub data LoadStatus { id: u32, files: List<Text>, pages_left: Size }

// Returns the load that's under way, if there is one. This never writes to the card.
pub fn load_status() -> LoadStatus? fails Problem uses Chip { begin().load_status() }

fn Tap.load_status(self) -> LoadStatus? {
  under_way = try @volume.read_load()
  label = under_way.plan.label
  paths = fixed_paths(@folders)
  if label.files.any(number => number >= paths.size) { fail Problem.damaged }
  files = label.files.map(number => paths[number])
  LoadStatus { id: label.id, files, pages_left: under_way.pages_left }
}

// The files are taken in the card's order, so the order that a reader gives doesn't matter.
fn label_for(id: u32, files: [NewFile], folders: [Folder]) -> Label {
  positions = Map.of_pairs(List.filled_by(files.size, index => (files[index].path, index)))
  var numbers = List<Size>(), bytes = List<u8>()
  for number, path in fixed_paths(folders) {
    index = positions.get(path) else continue
    numbers.push(number)
    for record in files[index].records { bytes.extend(record) }
  }

  // A CRC wouldn't do. It's the same for all records that end in their own CRC.
  Label { id, checksum: fnv.hash_32(bytes), files: numbers }
}

// The card knows a load's files by their positions in this list.
fn fixed_paths(folders: [Folder]) -> List<Text> {
  folders.flat_map(folder => {
    folder.files.filter(file => file.kind is :fixed(_)).map(file => "{folder.name}/{file.name}")
  })
}

fn Tap.replace_files(edit self, files: [NewFile]) {
  if files.is_empty() { fail Problem.nothing_to_load }
  var paths = Set<Text>()
  for file in files {
    if not paths.add(file.path) { fail Problem.repeated_file(file.path) }
    @replace_file(file)
  }
}

fn Tap.replace_file(edit self, file: NewFile) {
  :fixed(area) = @place(file.path) else fail Problem.wrong_kind(file.path)
  if file.records.size != area.records.count {
    fail Problem.wrong_record_count(file.path, area.records.count)
  }

  for index, record in file.records { @write(file.path, index, record) }
}
