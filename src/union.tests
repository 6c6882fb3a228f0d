import random

const limit = 300

// Marks each number, and then reads off the runs.
fn plain_union(ranges: [Range]) -> List<Range> {
  var is_held = List.filled(limit + 1, false)
  for range in ranges { is_held[range.start..range.end].fill(true) }

  var runs = List<Range>(), start = 0
  for number, held in is_held {
    if held { continue }
    if start < number { runs.push(Range { start: u32(start), end: u32(number) }) }
    start = number + 1
  }

  runs
}

fn Union.drained(edit self) -> List<Range> {
  count = @drain()
  @bounds[..count].chunks(2).map(pair => Range { start: pair[0], end: pair[1] })
}

test "ranges that touch, overlap or nest become one" {
  var union = Union(limit)
  for (start, end) in [(299, 300), (64, 70), (60, 64), (60, 61), (65, 66), (69, 130), (0, 1)] {
    union.add(Range { start: u32(start), end: u32(end) })
  }

  merged = union.drained()
  expect merged.map(range => (range.start, range.end)) == [(0, 1), (60, 130), (299, 300)]
}

test "a reused union agrees with marking each number" (rounds: List<List<(u8, u8)>>) {
  var union = Union(limit)
  for round in rounds {
    ranges = round.map(((start, size)) => Range { start, end: u32(start) + size % 40 + 1 })
    for range in ranges { union.add(range) }
    merged = union.drained()
    expect merged == plain_union(ranges)
  }
}

test "enough ranges to be painted agree too, short or long" (seed: u64) {
  var rng = random.new(seed), union = Union(limit)
  for _ in 0..4 {
    choices = List.filled_by(1 + rng.below(30), _ => {
      start = rng.below(limit)
      size = 1 + rng.below(if rng.below(8) == 0 { 200 } else { 6 })
      Range { start: u32(start), end: u32(min(start + size, limit)) }
    })

    for range in choices.repeat(20) { union.add(range) }
    expect union.drained() == plain_union(choices)
  }
}

test "every other number makes the most ranges" {
  var union = Union(limit)
  ranges = List.filled_by(limit / 2, i => Range { start: u32(2 * i + 1), end: u32(2 * i + 2) })
  for range in ranges { union.add(range) }
  expect union.drained() == ranges
}
