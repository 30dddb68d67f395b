const small = Geometry { page_size: 16, page_count: 60 }

fn sample() -> Plan {
  label = Label { id: 0x0403_0201, checksum: 0x0807_0605, files: [0, 9] }
  Plan { label, borrowed: [2, 8, 59] }
}

// Cards with a load under way depend on these bytes.
test "the format, worked by hand" {
  expect sample().encode([40, 41], small) == [
    [41, 1, 2, 3, 4, 5, 6, 7, 8, 4, 1, 0, 0, 0, 0, 0],
    [0, 8, 1, 2, 0, 0, 0, 0, 0, 0, 0, 0, 0, 0, 0, 0],
  ]
}

test "a plan's position says whether its load skips the shared pages" {
  (skips, borrowed, homes) =
    each((false, [u8(7), 8, 9], [u8(4), 5]), (true, [u8(4), 5, 7], [u8(8), 9]))
  (plan, own) = place(sample().label, 3, skips, [4, 5, 7, 8, 9, 11], small)
  expect plan.borrowed == borrowed and own == homes and plan.skips_shared_pages(own) == skips
}

test "a plan reads back as it was written" (
  id: u32,
  checksum: u32,
  files: Set<u8>,
  pages: Set<u8>,
) {
  geometry = Geometry { page_size: each(16, 32, 256), page_count: each(9, 128, 256) }
  label = Label { id, checksum, files: files.map(file => Size(file)).sorted() }
  plan = Plan { label, borrowed: pages.keys().filter(page => page < geometry.page_count).sorted() }
  homes = List.filled_by(label.plan_pages(geometry), index => u8(255 - index))
  written = plan.encode(homes, geometry)
  expect decode(written, geometry) == plan
  expect written.filter_map(page => next_home(page)) == homes[1..]
}

test "a plan that's cut short is rejected" {
  expect decode(sample().encode([40, 41], small)[..1], small) is none
}

test "on a card of 4 KB, one page is enough for any of the first 56 fixed files" {
  geometry = Geometry { page_size: 32, page_count: 128 }
  expect Label { id: 0, checksum: 0, files: [0, 55] }.plan_pages(geometry) == 1
  expect Label { id: 0, checksum: 0, files: [56] }.plan_pages(geometry) == 2
}
