const limit = 300

// Marks each number, and then reads off the runs.
fn plain_union(ranges: [Range]) -> List<Range> {
  var is_held = List.filled(limit + 1, false)
  for range in ranges { is_held[range.start..range.end].fill(true) }

  var runs = List<Range>(), start = 0
  for number, held in is_held {
    if held { continue }
    if start < number { runs.push(Range { start: u32(start), end: u32(number) }) }
    start = number + 1
  }

  runs
}

test "ranges that touch, overlap or nest become one" {
  var union = Union(limit), merged = List<Range>()
  for (start, end) in [(299, 300), (64, 70), (60, 64), (60, 61), (65, 66), (69, 130), (0, 1)] {
    union.add(Range { start: u32(start), end: u32(end) })
  }

  union.drain(edit merged)
  expect merged.map(range => (range.start, range.end)) == [(0, 1), (60, 130), (299, 300)]
}

test "a reused union agrees with marking each number" (rounds: List<List<(u8, u8)>>) {
  var union = Union(limit), merged = List<Range>()
  for round in rounds {
    ranges = round.map(((start, size)) => Range { start, end: u32(start) + size % 40 + 1 })
    for range in ranges { union.add(range) }
    union.drain(edit merged)
    expect merged == plain_union(ranges)
  }
}
