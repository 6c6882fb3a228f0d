import ./writer { pack }

fn packed_bytes(ranges: [Range]) -> List<u8> {
  // This is the condition under which a search is proved to find what's there.
  tested claim Packed(result).has_true_signposts()

  var bytes = List<u8>()
  pack(ranges, edit bytes)
  bytes
}

fn unpacked(bytes: [u8]) -> List<Range> {
  var ranges = List<Range>()
  Packed(bytes).each(range => ranges.push(range))
  ranges
}

// Makes rising ranges from pairs of a gap and a size, each less one.
fn spaced(steps: [(u16, u8)]) -> List<Range> {
  var ranges = List<Range>(), end = u32(0)
  for (gap, size) in steps {
    start = end + u32(gap) + 1
    end = start + u32(size) + 1
    ranges.push(Range { start, end })
  }

  ranges
}

test "the format, worked by hand" {
  expect packed_bytes([]) == [0]
  expect packed_bytes([Range { start: 3, end: 5 }, Range { start: 305, end: 306 }])
    == [0, 3, 2, 0xac, 0x02, 1]

  // The 17th range follows the number 32, and 32 bytes of gaps.
  expect packed_bytes(spaced([(0, 0); 17]))[..11] == [1, 32, 0, 0, 0, 32, 0, 0, 0, 1, 1]
}

test "unpacking undoes packing" (steps: List<(u16, u8)>) {
  expect unpacked(packed_bytes(spaced(steps))) == spaced(steps)
}

test "a search finds the range of each number, at the edges of blocks too" {
  ranges = spaced(List.filled_by(each(0, 1, 15, 16, 17, 32, 33, 200), i => (u16(i % 3), u8(i % 4))))
  bytes = packed_bytes(ranges)
  for number in u32(0)..1000 {
    expected: Range? = ranges.first_where(range => range.start <= number < range.end)
    expect Packed(bytes).find(number) == expected
  }
}

test "has_all agrees with looking at each number" (sizes: List<u8>, numbers: List<u8>) {
  ranges = spaced(sizes.map(size => (u16(0), size % 32)))
  bytes = packed_bytes(ranges)
  rising = numbers.map(number => u32(number)).sorted()
  held = rising.filter(number => ranges.any(range => range.start <= number < range.end))
  expect Packed(bytes).has_all(held)
  expect Packed(bytes).has_all(rising) == (held == rising)
}

test "the largest number survives" {
  ranges = [Range { start: 0, end: 1 }, Range { start: 0xffff_fffe, end: 0xffff_ffff }]
  expect unpacked(packed_bytes(ranges)) == ranges
}

test "bytes that stop early or run past the largest number are refused" {
  expect unpacked([]) fails Malformed {}
  expect unpacked([1, 0, 0]) fails Malformed {}
  expect unpacked([0, 3]) fails Malformed {}
  expect unpacked([0, 0xff, 0xff, 0xff, 0xff, 0x0f, 1]) fails Malformed {}
}
