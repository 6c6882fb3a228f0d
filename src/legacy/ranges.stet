// Reads a label in the first version of the format:
//
//   varint         how many signposts follow
//   8 bytes each   a signpost for each block of 16 ranges but the first: the end of the range before
//                  the block, and where the block begins among the gaps (both little-endian u32s)
//   the rest       two varints for each range: the gap since the previous range's end, and its size
//
// A search bisects the signposts, so it unpacks one block however many ranges there are.
import cursor
import leb128
import ../ranges as current { Malformed, Range, rises }
import ../records { count_at, count_end }

const signpost_size = 8

// Packed ranges, which are read where they lie.
pub type Packed { signposts: [u8], gaps: [u8] }

pub fn Packed.new(bytes: [u8]) -> Packed fails Malformed {
  claim never panics

  var input = cursor.new(bytes)
  signposts = input.bytes(input.varint_size() * signpost_size) catch _ { fail Malformed {} }
  Packed { signposts, gaps: input.rest }
}

// Calls `visit` with each range, in rising order.
pub inline fn Packed.each<E>(self, visit: fn(Range) fails E | Malformed) fails E | Malformed {
  var at = 0, previous_end = u32(0)
  while at < @gaps.size {
    range = @unpack(edit at, previous_end)
    visit(range)
    previous_end = range.end
  }
}

// Returns the range that holds the number, if there is one.
pub fn Packed.find(self, number: u32) -> Range? fails Malformed {
  claim never panics
  claim if succeeds and result is some(range) { range.start <= number < range.end }
  claim if succeeds and @has_true_signposts() {
    if result is some(range) {
      every other in range.start..range.end { @has(other) }
    } else {
      not @has(number)
    }
  }

  var at = 0, previous_end = u32(0)
  var low = 0, high = @signposts.size / signpost_size
  while low < high {
    // A signpost only skips ranges that end before the number.
    invariant previous_end <= number
      and (not @has_true_signposts() or @comes_to(0, 0, at, previous_end))

    middle = (low + high) / 2
    end = @signposts.load_le32(middle * signpost_size)
    if end <= number {
      previous_end = end
      at = @signposts.load_le32(middle * signpost_size + 4)
      low = middle + 1
    } else {
      high = middle
    }
  }

  while at < @gaps.size {
    spec was_at = at
    range = @unpack(edit at, previous_end)
    proof if @has_true_signposts() {
      comes_one_further(self, 0, 0, was_at, previous_end)
      skipping_loses_nothing(self, 0, 0, was_at, previous_end, number)
      prove every other in range.start..range.end { @has(other) } by {
        skipping_loses_nothing(self, 0, 0, was_at, previous_end, other)
      }
    }

    if number < range.start { return none }
    if number < range.end { return range }
    previous_end = range.end
  }

  proof if @has_true_signposts() { skipping_loses_nothing(self, 0, 0, at, previous_end, number) }
  none
}

// Whether the set has every one of the numbers, which have to be in rising order. It searches once
// for each range that holds some of them, and not once for each number.
pub fn Packed.has_all(self, numbers: [u32]) -> Bool fails Malformed {
  claim never panics
  claim if succeeds and @has_true_signposts() and rises(numbers) { result == @has_each(numbers) }

  var rest = numbers
  while rest.first() is some(first) {
    range = @find(first) else return false
    rest = rest[1..]
    skipped = rest.partition_point(number => number < range.end)
    rest = rest[skipped..]
  }

  true
}

inline fn Packed.unpack(self, edit at: Int, previous_end: u32) -> Range fails Malformed {
  claim if succeeds {
    @has_range(old at)
      and at == @after_range(old at)
      and result.start == previous_end + count_at(@gaps, old at)
      and result.end == previous_end + @span(old at)
  }

  gap = leb128.read(@gaps, edit at) else fail Malformed {}
  size = leb128.read(@gaps, edit at) else fail Malformed {}
  room = u64(u32.max_value() - previous_end)
  if gap > room or size > room - gap { fail Malformed {} }

  start = previous_end + u32(gap)
  Range { start, end: start + u32(size) }
}

// What the gaps mean, read from the start with no signposts.

spec fn Packed.has_range(self, at: Int) -> Bool {
  at < count_end(@gaps, at) < @after_range(at) <= @gaps.size
}

spec fn Packed.after_range(self, at: Int) -> Int { count_end(@gaps, count_end(@gaps, at)) }

// A range's gap and its size together.
spec fn Packed.span(self, at: Int) -> Int {
  count_at(@gaps, at) + count_at(@gaps, count_end(@gaps, at))
}

spec fn Packed.has_from(self, at: Int, previous_end: Int, number: Int) -> Bool {
  decreases @gaps.size - at

  if not @has_range(at) or number < previous_end + count_at(@gaps, at) { return false }
  number < previous_end + @span(at) or @has_from(@after_range(at), previous_end + @span(at), number)
}

pub spec fn Packed.has(self, number: Int) -> Bool { @has_from(0, 0, number) }

pub spec fn Packed.has_each(self, numbers: [u32]) -> Bool {
  every number in numbers { @has(number) }
}

// Whether reading on from one range comes to another, at `goal`, which follows `goal_end`.
spec fn Packed.comes_to(self, at: Int, previous_end: Int, goal: Int, goal_end: Int) -> Bool {
  decreases @gaps.size - at
  claim not result or previous_end <= goal_end

  if at == goal { return previous_end == goal_end }
  at < goal
    and @has_range(at)
    and @comes_to(@after_range(at), previous_end + @span(at), goal, goal_end)
}

spec fn Packed.is_true_signpost(self, n: Int) -> Bool {
  require 0 <= n < @signposts.size / signpost_size

  @comes_to(
    0,
    0,
    @signposts.load_le32(n * signpost_size + 4),
    @signposts.load_le32(n * signpost_size),
  )
}

pub spec fn Packed.has_true_signposts(self) -> Bool {
  every n in 0..@signposts.size / signpost_size { @is_true_signpost(n) }
}

proof fn comes_one_further(packed: Packed, at: Int, previous_end: Int, goal: Int, goal_end: Int) {
  require packed.comes_to(at, previous_end, goal, goal_end), packed.has_range(goal)
  decreases packed.gaps.size - at
  claim packed.comes_to(at, previous_end, packed.after_range(goal), goal_end + packed.span(goal))

  if at != goal {
    comes_one_further(
      packed,
      packed.after_range(at),
      previous_end + packed.span(at),
      goal,
      goal_end,
    )
  }
}

proof fn skipping_loses_nothing(
  packed: Packed,
  at: Int,
  previous_end: Int,
  goal: Int,
  goal_end: Int,
  number: Int,
) {
  require packed.comes_to(at, previous_end, goal, goal_end), goal_end <= number
  decreases packed.gaps.size - at
  claim packed.has_from(at, previous_end, number) == packed.has_from(goal, goal_end, number)

  if at != goal {
    skipping_loses_nothing(
      packed,
      packed.after_range(at),
      previous_end + packed.span(at),
      goal,
      goal_end,
      number,
    )
  }
}
