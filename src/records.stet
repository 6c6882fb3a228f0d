// A group's record, which has all that a question needs to know about the group:
//
//   varint     twice the count of its suppliers, plus 1 if it's a circle
//   varint     its reach: how many numbers its label has
//   numbers    for a circle only, its first number and its count of members
//   numbers    the first number of each supplier
//   the rest   its label, as `ranges.pack` wrote it
//
// Each number is little-endian, and has as many bytes as the count of systems needs.
import leb128
import ./ranges { Malformed, Range }

// The most bytes that a record's first two varints take.
pub const max_head_bytes = 10

pub fn number_size(system_count: Size) -> Size { u64(system_count).bit_width().ceil_div(8) }

pub inline fn put(
  edit out: List<u8>,
  size: Size,
  members: Range,
  suppliers: [u32],
  reach: u32,
  bounds: [u32],
) {
  is_circle = members.end - members.start > 1
  leb128.put(edit out, u64(2 * suppliers.size + Int(is_circle)))
  leb128.put(edit out, reach)
  if is_circle {
    put_numbers(edit out, size, [members.start, members.end - members.start])
  }

  put_numbers(edit out, size, suppliers)
  ranges.pack(bounds, edit out)
}

inline fn put_numbers(edit out: List<u8>, size: Size, numbers: [u32]) {
  for number in numbers {
    out.put_le32(number)
    out.truncate(out.size - 4 + size)
  }
}

// Reads the ith number. At least three bytes have to follow it.
pub inline fn number_at(numbers: [u8], size: Size, i: Size) -> u32 {
  u32(numbers.load_le32(i * size) & ((u64(1) << (8 * size)) - 1))
}

// The positions count from the start of the record.
pub data Head { is_circle: Bool, reach: u32, numbers_at: Size, label_at: Size }

pub inline fn Head.new(record: [u8], size: Size) -> Head fails Malformed {
  var at = 0
  shape = read_count(record, edit at)
  reach = read_count(record, edit at)
  number_count = Int(shape / 2 + 2 * (shape % 2))
  Head { is_circle: shape % 2 == 1, reach, numbers_at: at, label_at: at + size * number_count }
}

pub inline fn read_count(bytes: [u8], edit at: Int) -> u32 fails Malformed {
  // Sizes are hard to predict, so a varint of up to four bytes is read without a loop.
  if bytes.le32(at) is some(word) and ~word & 0x8080_8080 != 0 {
    last_bits = ~word & 0x8080_8080
    own = word & (last_bits ^ (last_bits - 1))
    at += last_bits.trailing_zeros() / 8 + 1
    pairs = (own & 0x007f_007f) | ((own & 0x7f00_7f00) >> 1)
    return (pairs & 0x3fff) | ((pairs & 0x3fff_0000) >> 2)
  }

  u32.of(leb128.read(bytes, edit at) else fail Malformed {}) else fail Malformed {}
}

// A label that's wholly in memory.
pub data Label { count: u32, signposts: [u8], blocks: [u8] }

pub inline fn Label.new(record: [u8], size: Size) -> Label fails Malformed {
  var at: Int = Head(record, size).label_at
  count = read_count(record, edit at)
  signposts = record.slice(at, at + ranges.signpost_bytes(count)) else fail Malformed {}
  Label { count, signposts, blocks: record[at + signposts.size..] }
}

// Calls `visit` with each block and its bytes, in rising order.
pub inline fn Label.each_block(self, visit: fn(ranges.Block, [u8]) fails Malformed)
    fails Malformed {
  for n in 0..ranges.block_count(@signposts) {
    block = ranges.nth_block(@count, @signposts, n)
    visit(block, @bytes_of(block))
  }
}

pub inline fn Label.bytes_of(self, block: ranges.Block) -> [u8] fails Malformed {
  @blocks.slice(block.at, @blocks.size) else fail Malformed {}
}

test "a count of any size reads back, whatever follows it" (n: u32, shift: u8, later: List<u8>) {
  var bytes = List<u8>(), at = 0
  leb128.put(edit bytes, n >> (shift % 32))
  expect read_count(bytes + later, edit at) == n >> (shift % 32)
  expect at == bytes.size
}
