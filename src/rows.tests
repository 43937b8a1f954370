// No total comes near 2^32.
type Total = u32 where it < 3 << 30

test "a packed row unpacks to the same totals" (
  firsts: List<Total>,
  changes: List<i16>,
  count: u8,
) {
  var row = Row { firsts: firsts.map(total => u32(total)) + [unreachable], rises: [1, 2, 3] }
  for change in changes.map(each => Int(each)) + [-32_768, -32_767, 32_767, 32_768] {
    row.firsts.push(u32(Int(row.firsts[row.firsts.size - 1]) + change))
  }

  expect PackedRow.of(row).unpack(row.firsts.size) == row
  expect PackedRow.of(row).unpack(min(count, row.firsts.size)).firsts
    == row.firsts.first_items(count)
}
