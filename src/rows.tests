test "a packed row unpacks to the same totals" (firsts: List<u32>, changes: List<i16>, count: u8) {
  var row = GridRow { firsts: firsts + [unreachable], rises: [1, 2, 3] }
  for change in changes.map(each => Int(each)) + [-32_768, -32_767, 32_767, 32_768] {
    row.firsts.push(u32(Int(row.firsts[row.firsts.size - 1]) + change))
  }

  expect PackedRow.of(row).unpack(row.firsts.size) == row
  expect PackedRow.of(row).unpack(min(count, row.firsts.size)).firsts
    == row.firsts.first_items(count)
}

test "totals at the two ends of 32 bits are kept apart" {
  row = GridRow { firsts: [u32.max_value(), 0, u32.max_value()], rises: [] }
  expect PackedRow.of(row).unpack(3) == row
}
