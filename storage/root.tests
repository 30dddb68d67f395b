const small = Geometry { page_size: 16, page_count: 64 }

fn sample() -> Root {
  patch = Patch { page: 3, offset: 15, value: 200 }
  Root { generation: 7, data_pages: 20, map_homes: [9, 4], patches: [patch] }
}

// Cards in use depend on these bytes. The checksum was worked out with zlib.
test "the format, worked by hand" {
  bytes = sample().encode(small)
  expect bytes[..12] == [7, 20, 1, 9, 4, 3, 15, 200, 0, 0, 0, 0]
  expect bytes[12..] == [0x28, 0x9a, 0xbe, 0x59]
}

test "a load's mark comes after the patches" {
  bytes = Root { ..sample(), mark: LoadMark { plan_home: 30, pages_left: 12 } }.encode(small)
  expect bytes[..12] == [7, 20, 1, 9, 4, 3, 15, 200, 30, 12, 0, 0]
  expect bytes[12..] == [0xe0, 0x43, 0x62, 0xe0]
}

test "a full root reads back, with a mark or without, for every size of map" (mark: LoadMark?) {
  geometry = Geometry { page_size: each(16, 32, 64, 128, 256), page_count: 256 }
  for data_pages in 1..254 {
    map_homes = List.filled(map_pages_for(data_pages, geometry.page_size), u8(9))
    var root = Root { generation: 0, data_pages: u8(data_pages), map_homes, patches: [], mark }
    room = root.room(geometry.page_size) else {
      expect geometry.page_size == 16 and data_pages > if mark is none { 144 } else { 112 }
      continue
    }

    root.patches = List.filled(room, Patch { page: 1, offset: 2, value: 3 })
    expect decode(root.encode(geometry), geometry) == root
  }
}

test "a root reads back as it was written" (generation: u8, data_pages: u8, patches: List<Patch>) {
  geometry = Geometry { page_size: each(32, 64, 256), page_count: 256 }
  map_pages = map_pages_for(data_pages, geometry.page_size)
  room = patch_room(map_pages, geometry.page_size) else panic("any map fits these pages")
  map_homes = List.filled_by(map_pages, i => u8(200 + i))
  root = Root { generation, data_pages, map_homes, patches: copy patches.first_items(room) }
  expect decode(root.encode(geometry), geometry) == root
}

test "a root with any bit wrong is rejected" {
  for bit in 0..128 {
    var bytes = sample().encode(small)
    bytes[bit / 8] ^= u8(1) << (bit % 8)
    expect decode(bytes, small) is none
  }
}

test "a blank page isn't a root, and nor is one from another size of card" {
  expect decode(List.filled(16, each(u8(0), u8(0xff))), small) is none
  expect decode(sample().encode(small), Geometry { ..small, page_count: 65 }) is none
}

// The proof of all or none relies on this.
test "a page of zeros isn't a root on any size of card" {
  for page_size in [16, 32, 64, 128, 256] {
    for page_count in 4..=256 {
      expect decode(List.filled(page_size, u8(0)), Geometry { page_size, page_count }) is none
    }
  }
}

test "a root whose counts don't fit its page is rejected, even with a good checksum" {
  var bytes: List<u8> = [0, each(u8(20), u8(255)), 3]
  bytes.grow_to(12, 0)
  bytes.put_le32(checksum(bytes, small))
  expect decode(bytes, small) is none
}

test "each generation follows the one before in the other page, even where they wrap" {
  for generation in 0..256 {
    earlier = Root { ..sample(), generation: u8(generation) }
    later = Root { ..sample(), generation: u8((generation + 1) % 256) }
    expect later.follows(earlier) and not earlier.follows(later)
    expect later.page() == earlier.next_page() and later.page() != earlier.page()
  }
}

test patch_room {
  4, 32  => 7
  9, 16  => 0
  10, 16 => none
}
