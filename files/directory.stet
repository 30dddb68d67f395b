// The list of a card's folders and files, and its bytes on the card.
//
//   a folder   its name, how many files it has, and then those files
//   a file     its name, a byte for its kind, and any records' size and count
//
// Numbers are in LEB128, and a name is its size followed by its UTF-8.

import cursor { Cursor }
import leb128

import ../problem { Problem }

// No card has more bytes than this.
pub type RecordSize = Int where 1 <= it <= 65_536

// A cyclic file's position goes up to twice its count, and has to fit in two bytes.
pub type RecordCount = Int where 1 <= it <= 32_768

pub data Records { size: RecordSize, count: RecordCount }
pub type Kind = fixed(Records) | cyclic(Records) | counter
pub data File { name: Text, kind: Kind }
pub data Folder { name: Text, files: List<File> }

const fixed_tag: u8 = 1
const cyclic_tag: u8 = 2
const counter_tag: u8 = 3

pub fn Records.total_size(self) -> Size { @size * @count }

pub fn encode(folders: [Folder]) -> List<u8> {
  var bytes = List<u8>()
  for folder in folders {
    cursor.put_length_prefixed(edit bytes, folder.name)
    leb128.put(edit bytes, u64(folder.files.size))
    for file in folder.files {
      cursor.put_length_prefixed(edit bytes, file.name)
      match file.kind {
        :fixed(records) => put_records(edit bytes, fixed_tag, records)
        :cyclic(records) => put_records(edit bytes, cyclic_tag, records)
        :counter => bytes.push(counter_tag)
      }
    }
  }

  bytes
}

fn put_records(edit bytes: List<u8>, tag: u8, records: Records) {
  bytes.push(tag)
  leb128.put(edit bytes, u64(records.size))
  leb128.put(edit bytes, u64(records.count))
}

pub fn decode(bytes: [u8]) -> List<Folder> {
  var input = cursor.new(bytes), folders = List<Folder>()
  while not input.is_at_end() {
    folders.push(read_folder(edit input) catch cursor.Error(_) { fail Problem.damaged })
  }

  folders
}

fn read_folder(edit input: Cursor) -> Folder {
  var folder = Folder { name: read_name(edit input), files: [] }
  for _ in 0..input.varint_size() {
    name = read_name(edit input)
    folder.files.push(File { name, kind: read_kind(edit input) })
  }

  folder
}

fn read_name(edit input: Cursor) -> Text {
  input.length_prefixed().utf8() else fail Problem.damaged
}

fn read_kind(edit input: Cursor) -> Kind {
  tag = input.u8()
  if tag == counter_tag { return :counter }
  size = RecordSize.of(input.varint_size()) else fail Problem.damaged
  count = RecordCount.of(input.varint_size()) else fail Problem.damaged
  if tag == fixed_tag { return :fixed(Records { size, count }) }
  if tag == cyclic_tag { return :cyclic(Records { size, count }) }
  fail Problem.damaged
}
