test "it counts and gives up what a plain list does" (
  bytes: List<u8>,
  stretches: List<(u8, u8)>,
  extra_size: u8,
) {
  var plain = Set.of(bytes.map(byte => u32(byte))).keys().sorted()
  var parted = Remaining(plain, 1 + extra_size % 4)
  for (first, size) in stretches + [(0, 255), (255, 1)] {
    (low, high) = (u32(first), u32(first) + size)
    (start, end) = (parted.count_below(low), parted.count_below(high))
    expect (start, end) == (plain.count(n => n < low), plain.count(n => n < high))

    var taken: List<u32> = [1000]
    parted.take_out(start, end, edit taken)
    expect taken == [1000] + plain[start..end]
    plain.remove_range(start, end)
  }

  expect parted.count_below(1000) == 0
}
