// The crew's card and its routes, which the tests of loads and of wipes share.

import tapcard { Folder, NewFile, counter, cyclic, fixed }

import ../chip { Chip, Geometry }
import ../simulated { Card, Tear }

pub fn filled(size: Size, value: Int) -> List<u8> { List.filled(size, u8.wrap(value)) }

pub fn route(version: Int) -> List<NewFile> {
  [
    NewFile { path: "route/name", records: [filled(32, version)] },
    NewFile {
      path: "route/stops",
      records: List.filled_by(60, stop => filled(16, version + stop)),
    },
  ]
}

pub fn crew_folders() -> List<Folder> {
  [
    Folder { name: "route", files: [fixed("name", 1, 32), fixed("stops", 60, 16)] },
    Folder {
      name: "crew",
      files: [cyclic("checks", 30, 20), cyclic("log", 80, 8), counter("trips")],
    },
  ]
}

pub fn formatted(folders: [Folder], page_count: Size, page_size: Size = 32) -> Card {
  var card = Card.new(Geometry { page_size, page_count })
  _ = with Chip = edit card { tapcard.format(folders, 0) }
  card
}

// Writes the files in one ordinary update.
pub fn update_to(files: [NewFile]) -> Size {
  receipt = tapcard.update(99, (edit tap) => {
    for file in files {
      for index, record in file.records { tap.write(file.path, index, record) }
    }
  })

  receipt.writes
}

pub fn crew_card() -> Card {
  var card = formatted(crew_folders(), 128)
  _ = with Chip = edit card { update_to(route(1)) }
  card
}

pub const tears: List<Tear> = [
  :old_bytes,
  :new_bytes,
  :first_bytes(9),
  :erased,
  :mixed_bits(1),
  :noise(1),
]
