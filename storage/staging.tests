import random

fn page(number: Size, patches: Size, is_map_byte_patched: Bool = false) -> DataPage {
  DataPage { number, patches, is_map_byte_patched }
}

fn one_group(map_patches: Size, pages: List<DataPage>) -> List<Group> {
  [Group { map_page: 99, map_patches, pages }]
}

test "changes that fit in the root copy nothing" {
  expect cheapest(one_group(2, [page(0, 3), page(1, 2)]), 7) == []
}

test "a large change is copied, and a small one beside it is patched" {
  expect cheapest(one_group(0, [page(0, 2), page(1, 16)]), 7) == [1]
}

test "a map page is copied when its patches fill the root" {
  expect cheapest(one_group(7, [page(0, 16)]), 7) == [0, 99]
  expect cheapest(one_group(7, [page(0, 1)]), 7) == [99]
}

test "with no room at all, each page is copied along with its map page" {
  expect cheapest(one_group(0, [page(0, 1), page(1, 1)]), 0) == [0, 1, 99]
}

// This counts the patches one page at a time, from the description at the top of staging.stet.
fn patches_left(groups: [Group], copied: [Size]) -> Int {
  var patches = 0, regained_homes = Set<u8>()
  for group in groups {
    is_map_copied = copied.has(group.map_page)
    if not is_map_copied { patches += group.map_patches }
    for each in group.pages {
      if not copied.has(each.number) {
        patches += each.patches
      } else if not is_map_copied and not each.is_map_byte_patched {
        patches += 1
      } else if not is_map_copied and each.old_home is some(home) {
        if regained_homes.add(home) { patches -= 1 }
      }
    }
  }

  patches
}

// There are three map pages, numbered 0 to 2, and up to six data pages.
fn random_groups(edit rng: random.Rng) -> List<Group> {
  var groups = List.filled_by(3, map_page => Group { map_page, map_patches: 0, pages: [] })
  for edit group in groups { group.map_patches = rng.below(3) }
  for number in 3..3 + rng.below(7) {
    edit group = groups[rng.below(3)]
    is_map_byte_patched = rng.chance(0.4)
    if is_map_byte_patched { group.map_patches += 1 }
    var added = page(number, 1 + rng.below(5), is_map_byte_patched)
    if is_map_byte_patched and rng.chance(0.6) { added.old_home = u8(rng.below(3)) }
    group.pages.push(added)
  }

  groups
}

test "no other set of pages is cheaper" (seed: u64) {
  var rng = random.new(seed)
  groups = random_groups(edit rng)
  costs = List.filled_by(1 << 9, set => {
    copied = List<Size>.filled_by(9, number => number).filter(number => (set >> number) & 1 == 1)
    (copied.size, patches_left(groups, copied))
  })

  for room in 0..20 {
    copied = cheapest(groups, room)
    expect Set.of(copied).size == copied.size
    expect (copied.size, patches_left(groups, copied)) == costs.filter(cost => cost.1 <= room).min()
  }
}

test "the spares are given out as the choice counted on" (seed: u64) {
  var rng = random.new(seed)
  groups = random_groups(edit rng)
  for room in 0..20 {
    copied = cheapest(groups, room)
    var spares = List.filled_by(9, home => u8(8 - home)), patches = 0
    assign_spares(groups, copied, edit spares)
    for group in groups {
      patches += group.pages.filter(each => not copied.has(each.number)).sum(each => each.patches)
      if copied.has(group.map_page) { continue }
      patches += group.map_patches
      for each in group.pages {
        index = copied.find(each.number) else continue
        patches += Int(each.old_home != spares[index]) - Int(each.is_map_byte_patched)
      }
    }

    expect patches == patches_left(groups, copied)
  }
}

fn idle(number: Size, patches: Size) -> DataPage {
  DataPage { ..page(number, patches), is_idle: true }
}

test "a few idle patches are tidied only when they have cost a write" {
  expect tidied(one_group(0, [idle(0, 2), page(1, 6)]), 7, [1], 9) == [1, 0]
  expect tidied(one_group(0, [idle(0, 2), page(1, 16)]), 7, [1], 9) == [1]
  expect tidied(one_group(0, [page(0, 2), page(1, 6)]), 7, [1], 9) == [1]
}

test "idle patches are held to half of the room, as far as the limit allows" {
  groups = one_group(0, [idle(0, 2), idle(1, 3), idle(2, 2)])
  expect tidied(groups, 7, [], 9) == [1, 0, 2]
  expect tidied(groups, 7, [], 1) == [1]
}

test "a map page isn't tidied once its last patch has gone" {
  going_back = DataPage { ..idle(0, 1), is_map_byte_patched: true, old_home: 5 }
  groups = one_group(2, [going_back, DataPage { ..going_back, number: 1, old_home: 6 }])
  expect tidied(groups, 2, [0, 1], 9) == [0, 1]
}

test "tidying leaves the patches within their room" (seed: u64) {
  var rng = random.new(seed)
  var groups = random_groups(edit rng)
  for edit group in groups {
    for edit each in group.pages { each.is_idle = rng.chance(0.5) }
  }

  for room in 0..20 {
    needed = cheapest(groups, room)
    limit = rng.below(9)
    copied = tidied(groups, room, needed, limit)
    expect copied[..needed.size] == needed and copied.size <= max(limit, needed.size)
    expect Set.of(copied).size == copied.size and patches_left(groups, copied) <= room
  }
}
