fn packed_bytes(ranges: [Range]) -> List<u8> {
  var bytes = List<u8>()
  pack(ranges.flat_map(range => [range.start, range.end]), edit bytes)
  bytes
}

data Label { count: Size, signposts: List<u8>, blocks: List<u8> }

fn Label.of(ranges: [Range]) -> Label {
  bytes = packed_bytes(ranges) + List.filled(padding, u8(0xff))
  var at = 0
  count = Size(leb128.read(bytes, edit at) else panic("no count"))
  Label {
    count,
    signposts: bytes[at..][..signpost_bytes(count)],
    blocks: bytes[at + signpost_bytes(count)..],
  }
}

fn Label.unpacked(self) -> List<Range> {
  var ranges = List<Range>()
  for n in 0..block_count(@signposts) {
    block = nth_block(@count, @signposts, n)
    block.each(@blocks[block.at..], range => ranges.push(range))
  }

  ranges
}

// Makes rising ranges from pairs of a gap and a size, each less one.
fn spaced(steps: [(u16, u8)]) -> List<Range> {
  var ranges = List<Range>(), end = u32(0)
  for (gap, size) in steps {
    start = end + u32(gap) + 1
    end = start + u32(size) + 1
    ranges.push(Range { start, end })
  }

  ranges
}

test "the format, worked by hand" {
  expect packed_bytes([Range { start: 3, end: 5 }, Range { start: 11, end: 12 }])
    == [2, 3, 1, 0b0_110_1_011]

  // The 33rd range follows the number 64, and a block of 6 bytes.
  expect packed_bytes(spaced([(0, 0); 33]))
    == [33, 64, 0, 0, 0, 6, 0, 0, 0, 1, 0, 0xff, 0xff, 0xff, 0xff, 1, 0, 1]
}

test "unpacking undoes packing" (first: (u16, u8), steps: List<(u16, u8)>) {
  ranges = spaced([first] + steps)
  expect Label.of(ranges).unpacked() == ranges
}

test "a search finds the range of each number, at the edges of blocks too" {
  ranges = spaced(List.filled_by(each(1, 31, 32, 33, 64, 65, 200), i => (u16(i % 3), u8(i % 4))))
  label = Label.of(ranges)
  for number in u32(0)..1000 {
    expected: Range? = ranges.first_where(range => range.start <= number < range.end)
    block = block_for(label.count, label.signposts, number)
    expect block.find(label.blocks[block.at..], number) == expected
  }
}

test "the widest gaps and sizes survive, and the largest number" {
  gap = u32(1) << each(20..32)
  ranges = [
    Range { start: 0, end: 1 },
    Range { start: 2, end: 4 },
    Range { start: 4 + gap, end: 0xffff_ffff },
  ]
  expect Label.of(ranges).unpacked() == ranges
}

test "a block that stops early, is too wide or runs past the largest number is refused" {
  block = Block { count: 1 }
  expect block.find([], 0) fails Malformed {}
  expect block.find([3, 1, 0], 0) fails Malformed {}
  expect block.find([33, 0, 0, 0, 0, 0, 0, 0, 0, 0], 0) fails Malformed {}
  expect block.find([32, 0, 0xff, 0xff, 0xff, 0xff, 0, 0, 0, 0], 0) fails Malformed {}
}
