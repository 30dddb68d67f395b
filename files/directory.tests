test "the format, worked by hand" {
  files: List<File> = [
    File { name: "r", kind: :fixed(Records { size: 12, count: 200 }) },
    File { name: "c", kind: :cyclic(Records { size: 16, count: 3 }) },
    File { name: "t", kind: :counter },
  ]

  expect encode([Folder { name: "ab", files }])
    == [2, 'a', 'b', 3, 1, 'r', 1, 12, 0xc8, 1, 1, 'c', 2, 16, 3, 1, 't', 3]
}

test "a directory reads back as it was written" (folders: List<Folder>) {
  expect decode(encode(folders)) == folders
}

test "a directory that's cut short or has an impossible field is damaged" {
  expect decode([1, 'a', 2, 1, 't', 3]) fails :damaged
  expect decode([1, 0xff, 0]) fails :damaged
  expect decode([1, 'a', 1, 1, 'r', 4, 1, 1]) fails :damaged
  expect decode([1, 'a', 1, 1, 'r', 1, 0, 1]) fails :damaged
  expect decode([1, 'a', 1, 1, 'r', 1, 1, 0]) fails :damaged
}
