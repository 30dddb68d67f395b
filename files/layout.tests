import ./directory { File }

fn folder(name: Str, files: List<File> = []) -> Folder { Folder { name, files } }

fn counter(name: Str) -> File { File { name, kind: :counter } }

test "a layout, worked by hand" {
  route = Records { size: 6, count: 3 }
  checks = Records { size: 8, count: 2 }
  files: List<File> = [
    File { name: "route", kind: :fixed(route) },
    File { name: "checks", kind: :cyclic(checks) },
    counter("trips"),
  ]

  layout = arrange([folder("a", files)], 3, 16)
  expect layout.pages == 3 and layout.file_bytes == 38
  expect layout.places.get("a/trips") == :counter(4)
  expect layout.places.get("a/checks") == :cyclic(Area { start: 32, records: checks }, 8)
  expect layout.places.get("a/route") == :fixed(Area { start: 14, records: route })
  expect layout.first_contents([7, 8, 9], 16)[..14] == [10, 0, 3, 0, 0, 0, 0, 0, 0, 0, 7, 8, 9, 0]
}

test "files are aligned, never overlap, and waste less than a page" (kinds: List<Kind>, size: u8) {
  page_size: PageSize = each(16, 32, 256)
  files = List.filled_by(kinds.size, i => File { name: "{i}", kind: kinds[i] })
  layout = arrange([folder("a", files)], size, page_size)
  expect layout.places.size == kinds.size

  var spans: List<(Int, Int)> = [(0, 4), (layout.directory_start, Int(size))]
  for _, place in layout.places {
    if place is :counter(at) { spans.push((at, 4)) }
    if place is :cyclic(_, at) { spans.push((at, 2)) }
    if place is :fixed(area) | :cyclic(area, _) {
      spans.push((area.start, area.records.size * area.records.count))
      expect area.start % area.records.size.gcd(page_size) == 0
    }
  }

  var end = 0
  for (start, span_size) in spans.sorted() {
    expect start >= end
    end = start + span_size
  }

  expect end <= layout.pages * page_size < spans.sum(span => span.1) + page_size
}

test "names that would make a path unclear are refused" {
  expect arrange([folder("")], 0, 16) fails :bad_name("")
  expect arrange([folder("a", [counter("b/c")])], 0, 16) fails :bad_name("b/c")
  expect arrange([folder("a"), folder("a")], 0, 16) fails :duplicate_name("a")
  expect arrange([folder("a", [counter("b"), counter("b")])], 0, 16) fails :duplicate_name("a/b")
  expect arrange([folder("a", [counter("b")]), folder("b", [counter("b")])], 0, 16) succeeds
}
