test "a slot keeps its key and number, from the smallest index to the largest" (hash: u64) {
  count = each(1, 1000, 1 << 20, 1 << 28, 1 << 30)
  table = Layout(Counts {
    systems: count,
    buckets_per_shard: 3,
    cells: count,
    long_name_bytes: 0,
    record_bytes: 0,
    largest_record: 0,
  }).table

  for (key, number) in [(1, count - 1), (count * keys_per_cell - 1, 0)] {
    slot = table.slot(hash, key, u32(number), 63)
    expect table.key_in(slot) == key and table.number_in(slot) == number
    expect (slot ^ hash) & table.tag_mask() == 0
  }
}

test "a column of any width reads back" (values: List<u64>) {
  column = Column { width: each(1, 7, 8, 23, 33, 56) }
  fitted = values.map(value => Size(value.rotate_right(3) >> (64 - column.width)))
  bytes = column.pack(fitted.size, i => fitted[i])
  expect List.filled_by(fitted.size, i => column.value(i, bytes[column.position(i)..])) == fitted
}
