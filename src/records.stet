// A group's record, which has all that a question needs to know about the group:
//
//   varint     twice the count of its suppliers, plus 1 if it's a circle
//   varint     its reach: how many numbers its label has
//   numbers    for a circle only, its first number and its count of members
//   numbers    the first number of each supplier
//   the rest   its label, as `ranges.pack` wrote it
//
// Each number is little-endian, and has as many bytes as the count of systems needs.
part proofs/records

import leb128
import ./ranges { Malformed, Range }

// The most bytes that a record's first two varints take.
pub const max_head_bytes = 10

pub fn number_size(system_count: Size) -> Size { u64(system_count).bit_width().ceil_div(8) }

pub inline fn put(
  edit out: List<u8>,
  size: Size,
  members: Range,
  suppliers: [u32],
  reach: u32,
  bounds: [u32],
) {
  claim (old out).is_prefix_of(out)
  claim if bounds.size > 0 and bounds.size % 2 == 0 and size <= 4 and suppliers.size <= 1 << 30 {
    is_record_of(out[old out.size..], size, reach, bounds)
  }

  is_circle = members.end - members.start > 1
  shape = u64(2 * suppliers.size + Int(is_circle))
  leb128.put(edit out, shape)
  leb128.put(edit out, reach)
  if is_circle {
    put_numbers(edit out, size, [members.start, members.end - members.start])
  }

  put_numbers(edit out, size, suppliers)
  ranges.pack(bounds, edit out)
}

inline fn put_numbers(edit out: List<u8>, size: Size, numbers: [u32]) {
  claim (old out).is_prefix_of(out)
  claim if size <= 4 { out.size == old out.size + size * numbers.size }

  for number in numbers {
    out.put_le32(number)
    out.truncate(out.size - 4 + size)
  }
}

// Reads the ith number. At least three bytes have to follow it.
pub inline fn number_at(numbers: [u8], size: Size, i: Size) -> u32 {
  u32(numbers.load_le32(i * size) & ((u64(1) << (8 * size)) - 1))
}

// The positions count from the start of the record.
pub data Head { is_circle: Bool, reach: u32, numbers_at: Size, label_at: Size }

pub inline fn Head.new(record: [u8], size: Size) -> Head fails Malformed {
  claim succeeds == has_head(record)
  claim if succeeds { result.label_at == label_at(record, size) }

  var at = 0
  shape = read_count(record, edit at)
  reach = read_count(record, edit at)
  number_count = Int(shape / 2 + 2 * (shape % 2))
  Head { is_circle: shape % 2 == 1, reach, numbers_at: at, label_at: at + size * number_count }
}

pub inline fn read_count(bytes: [u8], edit at: Int) -> u32 fails Malformed {
  claim succeeds == has_count(bytes, old at)
  claim if succeeds {
    result == count_at(bytes, old at) and at == count_end(bytes, old at)
  }

  // Sizes are hard to predict, so a varint of up to four bytes is read without a loop.
  if bytes.le32(at) is some(word) and ~word & 0x8080_8080 != 0 {
    proof short_count_is_in_word(bytes[at..], word)
    last_bits = ~word & 0x8080_8080
    own = word & (last_bits ^ (last_bits - 1))
    at += last_bits.trailing_zeros() / 8 + 1
    pairs = (own & 0x007f_007f) | ((own & 0x7f00_7f00) >> 1)
    return (pairs & 0x3fff) | ((pairs & 0x3fff_0000) >> 2)
  }

  u32.of(leb128.read(bytes, edit at) else fail Malformed {}) else fail Malformed {}
}

// A label that's wholly in memory.
pub data Label { count: u32, signposts: [u8], blocks: [u8] }

pub inline fn Label.new(record: [u8], size: Size) -> Label fails Malformed {
  claim succeeds == has_label(record, size)
  claim if succeeds { result.is_in(record, size) }

  var at: Int = Head(record, size).label_at
  count = read_count(record, edit at)
  signposts = record.slice(at, at + ranges.signpost_bytes(count)) else fail Malformed {}
  Label { count, signposts, blocks: record[at + signposts.size..] }
}

// Calls `visit` with each block's position, the block and its bytes, in rising order.
pub inline fn Label.each_block(self, visit: fn(Int, ranges.Block, [u8]) fails Malformed)
    fails Malformed {
  for n in 0..ranges.block_count(@signposts) {
    block = ranges.nth_block(@count, @signposts, n)
    visit(n, block, @bytes_of(block))
  }
}

// Returns the range that holds the number, or else the first one after it.
pub fn Label.find_next(self, number: u32) -> Range? fails Malformed {
  claim if @is_whole() { succeeds and @is_next(number, result) }

  block = ranges.block_for(@count, @signposts, number)
  block.find_next(@bytes_of(block), number)
}

pub inline fn Label.bytes_of(self, block: ranges.Block) -> [u8] fails Malformed {
  @blocks.slice(block.at, @blocks.size) else fail Malformed {}
}

// What a record's bytes mean, with its varints read as the library reads them.

pub spec fn count_at(bytes: [u8], at: Int) -> Int {
  if 0 <= at <= bytes.size { leb128.first(bytes[at..]) } else { 0 }
}

pub spec fn count_end(bytes: [u8], at: Int) -> Int {
  if 0 <= at <= bytes.size { at + leb128.end(bytes[at..], 0) } else { at }
}

pub spec fn has_count(bytes: [u8], at: Int) -> Bool {
  count_end(bytes, at) > at and count_at(bytes, at) <= u32.max_value()
}

pub spec fn has_head(record: [u8]) -> Bool {
  has_count(record, 0) and has_count(record, count_end(record, 0))
}

pub spec fn label_at(record: [u8], size: Int) -> Int {
  count_end(record, count_end(record, 0)) + size * numbers_in(count_at(record, 0))
}

spec fn numbers_in(shape: Int) -> Int { shape / 2 + 2 * (shape % 2) }

pub spec fn blocks_at(record: [u8], size: Int) -> Int {
  at = label_at(record, size)
  count_end(record, at) + ranges.signposts_size(count_at(record, at))
}

pub spec fn has_label(record: [u8], size: Int) -> Bool {
  has_head(record)
    and has_count(record, label_at(record, size))
    and blocks_at(record, size) <= record.size
}

pub spec fn signposts_in(record: [u8], size: Int) -> [u8] {
  if not has_label(record, size) { return [] }
  record[count_end(record, label_at(record, size))..blocks_at(record, size)]
}

pub spec fn blocks_in(record: [u8], size: Int) -> [u8] {
  if has_label(record, size) { record[blocks_at(record, size)..] } else { [] }
}

pub spec fn Label.is_in(self, record: [u8], size: Int) -> Bool {
  has_label(record, size)
    and @count == count_at(record, label_at(record, size))
    and @signposts == signposts_in(record, size)
    and @blocks == blocks_in(record, size)
}

pub spec fn Label.is_whole(self) -> Bool { ranges.is_whole_label(@count, @signposts, @blocks) }

pub spec fn Label.has(self, number: Int) -> Bool {
  ranges.label_has(@count, @signposts, @blocks, number)
}

pub spec fn Label.has_all(self, range: Range) -> Bool {
  every number in range.start..range.end { @has(number) }
}

// Whether this is a range of the label's numbers that ends after the number, with none of them
// between the two. It's none just if the label has none from the number on.
pub spec fn Label.is_next(self, number: u32, found: Range?) -> Bool {
  range = found else return every other: u32 { other < number or not @has(other) }
  max(number, range.start) < range.end
    and @has_all(range)
    and every other in number..range.start { not @has(other) }
}

// Whether the verdict says if the number is held by any whole record that begins with these bytes.
pub spec fn is_verdict(start: [u8], size: Int, number: Int, verdict: Bool) -> Bool {
  every record: List<u8> {
    if start.is_prefix_of(record) and is_whole(record, size) {
      verdict == holds(record, size, number)
    }
  }
}

// Whether the record's label can be read to its end.
pub spec fn is_whole(record: [u8], size: Int) -> Bool {
  count = count_at(record, label_at(record, size))
  has_label(record, size)
    and ranges.is_whole_label(count, signposts_in(record, size), blocks_in(record, size))
}

// Whether the record's label has the number.
pub spec fn holds(record: [u8], size: Int, number: Int) -> Bool {
  count = count_at(record, label_at(record, size))
  ranges.label_has(count, signposts_in(record, size), blocks_in(record, size), number)
}

// Whether the bytes begin with a record that has this reach and these ranges.
pub spec fn is_record_of(bytes: [u8], size: Int, reach: Int, bounds: [u32]) -> Bool {
  shape = count_at(bytes, 0)
  if not (0 <= reach <= u32.max_value() and shape <= u32.max_value() and size >= 0) { return false }
  head = leb128.encoding(shape) + leb128.encoding(reach)
  at = head.size + size * numbers_in(shape)
  at <= bytes.size and head.is_prefix_of(bytes) and ranges.is_packed(bytes[at..], bounds)
}

test "a count of any size reads back, whatever follows it" (n: u32, shift: u8, later: List<u8>) {
  var bytes = List<u8>(), at = 0
  leb128.put(edit bytes, n >> (shift % 32))
  expect read_count(bytes + later, edit at) == n >> (shift % 32)
  expect at == bytes.size
}
