// Reads a label in the first version of the format:
//
//   varint         how many signposts follow
//   8 bytes each   a signpost for each block of 16 ranges but the first: the end of the range before
//                  the block, and where the block begins among the gaps (both little-endian u32s)
//   the rest       two varints for each range: the gap since the previous range's end, and its size
//
// A search bisects the signposts, so it unpacks one block however many ranges there are.
import cursor
import leb128
import ../ranges as current { Malformed, Range }

const signpost_size = 8

// Packed ranges, which are read where they lie.
pub type Packed { signposts: [u8], gaps: [u8] }

pub fn Packed.new(bytes: [u8]) -> Packed fails Malformed {
  claim never panics

  var input = cursor.new(bytes)
  signposts = input.bytes(input.varint_size() * signpost_size) catch _ { fail Malformed {} }
  Packed { signposts, gaps: input.rest }
}

// Calls `visit` with each range, in rising order.
pub inline fn Packed.each<E>(self, visit: fn(Range) fails E | Malformed) fails E | Malformed {
  var at = 0, previous_end = u32(0)
  while at < @gaps.size {
    range = @unpack(edit at, previous_end)
    visit(range)
    previous_end = range.end
  }
}

// Returns the range that holds the number, if there is one.
pub fn Packed.find(self, number: u32) -> Range? fails Malformed {
  claim never panics
  claim if succeeds and result is some(range) { range.start <= number < range.end }

  var at = 0, previous_end = u32(0)
  var low = 0, high = @signposts.size / signpost_size
  while low < high {
    middle = (low + high) / 2
    end = @signposts.load_le32(middle * signpost_size)
    if end <= number {
      previous_end = end
      at = @signposts.load_le32(middle * signpost_size + 4)
      low = middle + 1
    } else {
      high = middle
    }
  }

  while at < @gaps.size {
    range = @unpack(edit at, previous_end)
    if number < range.start { break }
    if number < range.end { return range }
    previous_end = range.end
  }

  none
}

// Whether the set has every one of the numbers, which have to be in rising order. It searches once
// for each range that holds some of them, and not once for each number.
pub fn Packed.has_all(self, numbers: [u32]) -> Bool fails Malformed {
  claim never panics

  var rest = numbers
  while rest.first() is some(first) {
    range = @find(first) else return false
    rest = rest[1..]
    rest = rest[rest.partition_point(number => number < range.end)..]
  }

  true
}

inline fn Packed.unpack(self, edit at: Int, previous_end: u32) -> Range fails Malformed {
  gap = leb128.read(@gaps, edit at) else fail Malformed {}
  size = leb128.read(@gaps, edit at) else fail Malformed {}
  room = u64(u32.max_value() - previous_end)
  if gap > room or size > room - gap { fail Malformed {} }

  start = previous_end + u32(gap)
  Range { start, end: start + u32(size) }
}
