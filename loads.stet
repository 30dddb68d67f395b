// Replaces whole fixed files over several taps. They all become current in the last one.

part of tapcard

// Every record that a fixed file is to have.
pub data NewFile { path: Text, records: List<List<u8>> }

pub type Progress = done | pages_left(Size)
pub data LoadReceipt { writes: Size, progress: Progress }

// Makes one tap of a load, in at most `allowance` page writes.
pub fn load(allowance: Size, files: [NewFile]) -> LoadReceipt fails Problem uses Chip {
  var tap = begin()
  tap.replace_files(files)
  LoadReceipt { writes: (take tap.volume).commit(allowance).writes, progress: :done }
}

fn Tap.replace_files(edit self, files: [NewFile]) {
  if files.is_empty() { fail Problem.nothing_to_load }
  var paths = Set<Text>()
  for file in files {
    if not paths.add(file.path) { fail Problem.repeated_file(file.path) }
    @replace_file(file)
  }
}

fn Tap.replace_file(edit self, file: NewFile) {
  :fixed(area) = @place(file.path) else fail Problem.wrong_kind(file.path)
  if file.records.size != area.records.count {
    fail Problem.wrong_record_count(file.path, area.records.count)
  }

  for index, record in file.records { @write(file.path, index, record) }
}
