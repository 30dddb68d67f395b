test "a ring holds the latest records in order, over several laps" {
  capacity: RecordCount = each(1, 2, 3, 7)
  var ring = Ring { capacity, position: 0 }, slots = List.filled(capacity, u8(0))
  var appended = List<List<u8>>()
  for record in 1..=30 {
    slots[ring.next_slot()] = u8(record)
    ring = ring.after_append()
    appended.push([u8(record)])
    expect ring.in_order(slots, 1) == appended.last_items(capacity)
  }
}

test "the largest ring's position stays within two bytes" {
  ring = Ring { capacity: 32_768, position: 65_535 }
  expect ring.next_slot() == 32_767 and ring.after_append().position == 32_768
}
