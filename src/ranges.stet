// A set of system numbers, kept as sorted ranges and packed as gaps:
//
//   varint         how many ranges there are
//   8 bytes each   a signpost for each block of 32 ranges but the first: the end of the range before
//                  the block, and where it begins among the blocks (both little-endian u32s)
//   the rest       the blocks
//
// A block begins with two bytes, which say how many bits its gaps and its sizes take. Then each
// range has the gap since the previous range's end, and its size less one, from the lowest bit up.
// So unpacking takes no branches, and a search unpacks one block however many ranges there are.
part proofs/packing, proofs/searching

import leb128
import cursor/low_bits { number_at }

const block_size = 32
const signpost_size = 8

// Bits are read eight bytes at a time, so this many bytes of any kind have to follow a label.
pub const padding = 8
pub const max_block_bytes = 2 + 8 * block_size + padding

// The numbers from `start` up to, but not including, `end`.
pub data Range { start: u32, end: u32 }

// The bytes weren't written by `pack`.
pub data Malformed {}

type Width = Int where 0 <= it <= 32

// Appends the packed form of some ranges to `out`. `bounds` has the start and the end of each.
pub fn pack(bounds: [u32], edit out: List<u8>) {
  claim (old out).is_prefix_of(out)
  claim if bounds.size > 0 and bounds.size % 2 == 0 { is_packed(out[old out.size..], bounds) }

  count = bounds.size / 2
  leb128.put(edit out, u64(count))
  spec head = out
  signposts_at = out.size
  out.grow_by(signpost_bytes(count), 0)

  blocks_at = out.size
  for n in 0..bounds.size.ceil_div(2 * block_size) {
    invariant blocks_at <= out.size and out[..signposts_at] == head
    invariant n > 0 or out.size == blocks_at
    invariant if bounds.size % 2 == 0 {
      has_first_blocks(out[signposts_at..blocks_at], out[blocks_at..], bounds, n)
    }

    spec before = out
    first = 2 * block_size * n
    var previous_end = u32(0)
    if first > 0 {
      previous_end = bounds[first - 1]
      at = signposts_at + signpost_bytes(first / 2)
      out.store_le32(at, previous_end)
      out.store_le32(at + 4, u32(out.size - blocks_at))
    }

    pack_block(previous_end, bounds[first..].first_items(2 * block_size), edit out)
    proof if bounds.size % 2 == 0 {
      prove out[blocks_at..] == before[blocks_at..] + out[before.size..]
      prove bounds[first..].first_items(2 * block_size) == bounds_in(bounds, n)
      one_more_block(
        before[signposts_at..blocks_at],
        out[signposts_at..blocks_at],
        before[blocks_at..],
        out[before.size..],
        bounds,
        n,
      )
    }
  }
}

inline fn pack_block(previous_end: u32, bounds: [u32], edit out: List<u8>) {
  claim (old out).is_prefix_of(out) and is_block_of(out[old out.size..], previous_end, bounds)

  if bounds.size == 2 * block_size { return pack_full_block(previous_end, bounds, edit out) }
  pack_fields(bounds.size / 2, edit out, i => {
    before = if i == 0 { previous_end } else { bounds[2 * i - 1] }
    (bounds[2 * i] - before, bounds[2 * i + 1] - bounds[2 * i] - 1)
  })
}

// Most ranges are in full blocks, whose fixed count lets the compiler use vectors.
simd fn pack_full_block(previous_end: u32, bounds: [u32], edit out: List<u8>) {
  require bounds.size == 2 * block_size
  claim (old out).is_prefix_of(out) and is_block_of(out[old out.size..], previous_end, bounds)

  var before = [previous_end; 2 * block_size], steps = [u32(0); 2 * block_size]
  before[1..].copy_from(bounds[..2 * block_size - 1])
  for k in 0..2 * block_size { steps[k] = bounds[k] - before[k] - u32(k % 2) }

  pack_fields(block_size, edit out, i => (steps[2 * i], steps[2 * i + 1]))
}

// `fields` gives each range's gap, and its size less one.
inline fn pack_fields(count: Size, edit out: List<u8>, fields: fn(Int) -> (u32, u32)) {
  claim (old out).is_prefix_of(out) and has_room(out[old out.size..], count)
  claim every i in 0..count {
    gap_in(out[old out.size..], i) == fields(i).0
      and size_in(out[old out.size..], i) == fields(i).1 + 1
  }

  var all_gaps = u32(0), all_sizes = u32(0)
  spec var gaps = List<u32>()
  spec var sizes = List<u32>()
  for i in 0..count {
    invariant gaps.size == i and sizes.size == i
    invariant every j in 0..i { gaps[j] == fields(j).0 and sizes[j] == fields(j).1 }
    invariant every j in 0..i { gaps[j] <= all_gaps and sizes[j] <= all_sizes }

    (gap, size) = fields(i)
    all_gaps |= gap
    all_sizes |= size
    spec gaps = gaps + [gap]
    spec sizes = sizes + [size]
  }

  gap_width = Width(u64(all_gaps).bit_width())
  size_width = Width(u64(all_sizes).bit_width())
  width = range_width(gap_width, size_width)
  out.put_le16(u16(gap_width + 256 * size_width))
  start = out.size
  end = start + (count * width + 7) / 8
  spec head = out
  while out.size < end + padding {
    invariant head.is_prefix_of(out)

    out.extend([u8(0); 32])
  }

  proof width_is_enough(all_gaps)
  proof width_is_enough(all_sizes)
  prove fit(gaps, gap_width) and fit(sizes, size_width)

  edit bytes = out[start..]
  var pending = u64(0)
  if count % 2 == 0 and width <= 28 {
    for i in 0..count / 2 {
      invariant is_pending(bytes, pending, i * (2 * width))
      invariant has_fields(bytes, gap_width, size_width, gaps, sizes, 2 * i)

      spec before = bytes
      both = joined(fields(2 * i), gap_width) | (joined(fields(2 * i + 1), gap_width) << width)
      proof pair_fits(gap_width, size_width, gaps, sizes, 2 * i)
      prove both == pair_at(gap_width, size_width, gaps, sizes, 2 * i)
      prove fits(both, 2 * width)
      put_bits(edit bytes, edit pending, i, 2 * width, both)
      proof two_more_ranges(before, bytes, gap_width, size_width, gaps, sizes, i)
    }
  } else {
    for i in 0..count {
      invariant is_pending(bytes, pending, i * width)
      invariant has_fields(bytes, gap_width, size_width, gaps, sizes, i)

      spec before = bytes
      proof range_fits(gap_width, size_width, gaps[i], sizes[i])
      put_bits(edit bytes, edit pending, i, width, joined(fields(i), gap_width))
      proof one_more_range(before, bytes, gap_width, size_width, gaps, sizes, i)
    }
  }

  spec written = out[start..]
  prove has_fields(written, gap_width, size_width, gaps, sizes, count)
  out.truncate(end)
  prove out[old out.size..][2..] == written[..end - start]
  prove out[old out.size..][0] == gap_width and out[old out.size..][1] == size_width
  proof fields_make_block(written, out[old out.size..], gap_width, size_width, gaps, sizes)
}

inline fn joined(fields: (u32, u32), gap_width: Width) -> u64 {
  u64(fields.0) | (u64(fields.1) << gap_width)
}

// Writes the ith of a series of values. `pending` has the bits of a byte that they've only begun.
pub inline fn put_bits(edit bytes: [u8], edit pending: u64, i: Size, width: Size, value: u64) {
  claim if is_pending(old bytes, old pending, i * width) and fits(value, width) {
    is_pending(bytes, pending, (i + 1) * width)
      and have_same_bits(bytes, old bytes, i * width)
      and low_bits.word_matches(value, bytes, i * width, 0, width)
  }

  bit = i * width
  pending |= value << (bit % 8)
  bytes.store_le64(bit / 8, pending)
  proof if is_pending(old bytes, old pending, bit) and fits(value, width) {
    storing_adds_bits(old bytes, bytes, old pending, bit, width, value)
  }

  pending = if width <= 56 { pending >> ((bit % 8 + width) & ~7) } else { 0 }
}

// A range that one load might not cover takes eight whole bytes.
inline fn range_width(gap_width: Width, size_width: Width) -> Int {
  if gap_width + size_width <= 56 { gap_width + size_width } else { 64 }
}

pub inline fn signpost_bytes(count: Size) -> Size { max(count - 1, 0) / block_size * signpost_size }

// Where a block is among its label's blocks, and what's needed to unpack it.
pub data Block { at: u32 = 0, previous_end: u32 = 0, count: u8 = 0 }

pub fn block_count(signposts: [u8]) -> Size { signposts.size / signpost_size + 1 }

// Takes the label's count of ranges, and its signposts.
pub inline fn nth_block(count: Size, signposts: [u8], n: Size) -> Block {
  require n * signpost_size <= signposts.size
  claim result == block_of(count, signposts, n)

  held = u8((count - n * block_size).clamp(0, block_size))
  if n == 0 { return Block { count: held } }
  at = (n - 1) * signpost_size
  Block { at: signposts.load_le32(at + 4), previous_end: signposts.load_le32(at), count: held }
}

// Returns the only block that could hold the number.
pub inline fn block_for(count: Size, signposts: [u8], number: u32) -> Block {
  claim never panics
  claim result.is_for(count, signposts, number)
  claim every blocks: List<u8> {
    if is_whole_label(count, signposts, blocks) {
      result.leads_on(count, signposts, blocks, number)
    }
  }

  var low: Size = 0, choices = block_count(signposts)
  while choices > 1 {
    invariant choices >= 1 and low + choices <= block_count(signposts)
    invariant block_of(count, signposts, low).previous_end <= number
    invariant if signposts_rise(count, signposts) and low + choices < block_count(signposts) {
      number < block_of(count, signposts, low + choices).previous_end
    }

    half = choices / 2
    low += half * Int(signposts.load_le32((low + half - 1) * signpost_size) <= number)
    choices -= half
  }

  prove every blocks: List<u8> {
    if is_whole_label(count, signposts, blocks) {
      block_has(count, signposts, blocks, low, number)
          == label_has(count, signposts, blocks, number)
        and block_of(count, signposts, low).leads_on(count, signposts, blocks, number)
    }
  } by {
    whole_labels_rise(count, signposts, blocks)
    only_one_block_has(count, signposts, blocks, low, number)
    block_leads_on(count, signposts, blocks, low, number)
  }

  nth_block(count, signposts, low)
}

// Returns the range that holds the number, if there is one. `bytes` begins with the block.
pub inline fn Block.find(self, bytes: [u8], number: u32) -> Range? fails Malformed {
  claim never panics
  claim if succeeds and result is some(range) { range.start <= number < range.end }
  claim if @is_whole(bytes) { succeeds }

  // The answer is the block's, even if `bytes` has only the start of it.
  claim every whole: List<u8> {
    if succeeds and bytes.is_prefix_of(whole) { @is_found(whole, number, result) }
  }

  range = try @find_next(bytes, number)
  if range.start <= number { range } else { none }
}

// Returns the range that holds the number, or else the first one after it.
pub inline fn Block.find_next(self, bytes: [u8], number: u32) -> Range? fails Malformed {
  claim never panics
  claim if succeeds and result is some(range) { number < range.end }
  claim if @is_whole(bytes) { succeeds }
  claim every whole: List<u8> {
    if succeeds and bytes.is_prefix_of(whole) { @is_next(whole, number, result) }
  }

  fields = Fields(bytes)
  var previous_end = @previous_end
  for i in 0..@count {
    invariant every whole: List<u8> {
      if bytes.is_prefix_of(whole) { previous_end == @end_after(whole, i) }
    }

    invariant i == 0 or previous_end <= number

    proof whole_block_has_range(self, bytes, i)
    range = fields.unpack(i, previous_end)
    prove every whole: List<u8> {
      if bytes.is_prefix_of(whole) {
        range.end == @end_after(whole, i + 1)
          and (number >= range.end or @is_next(whole, number, range))
      }
    } by {
      range_ignores_what_follows(bytes, whole, i)
      first_to_pass_decides(self, whole, i, range, number)
    }

    if number < range.end { return range }
    previous_end = range.end
  }

  none
}

// Calls `visit` with each range, in rising order. `bytes` begins with the block.
pub inline fn Block.each<E>(self, bytes: [u8], visit: fn(Range) fails E | Malformed)
    fails E | Malformed {
  @each_nth(bytes, (_, range) => visit(range))
}

// The same, with how many ranges came before each.
pub inline fn Block.each_nth<E>(self, bytes: [u8], visit: fn(Int, Range) fails E | Malformed)
    fails E | Malformed {
  fields = Fields(bytes)
  var previous_end = @previous_end
  for i in 0..@count {
    invariant previous_end == @end_after(bytes, i)

    proof whole_block_has_range(self, bytes, i)
    range = fields.unpack(i, previous_end)
    visit(i, range)
    previous_end = range.end
  }
}

type Fields { gap_width: Width, size_width: Width, bits: [u8] }

inline fn Fields.new(block: [u8]) -> Fields fails Malformed {
  if block.size < 2 or block[0] > 32 or block[1] > 32 { fail Malformed {} }
  Fields { gap_width: block[0], size_width: block[1], bits: block[2..] }
}

inline fn Fields.unpack(self, i: u8, previous_end: u32) -> Range fails Malformed {
  spec at = Int(i) * range_width(@gap_width, @size_width)
  spec first = previous_end + number_at(@bits, at, @gap_width)
  spec last = first + number_at(@bits, at + @gap_width, @size_width)
  claim succeeds == (at / 8 + 8 <= @bits.size and last < u32.max_value())
  claim if succeeds { result.start == first and result.end == last + 1 }

  bit = Int(i) * range_width(@gap_width, @size_width)
  both = (@bits.le64(bit / 8) else fail Malformed {}) >> (bit % 8)
  proof load_has_fields(@bits, i, @gap_width, @size_width)
  start = u64(previous_end) + lowest_bits(both, @gap_width)
  end = u32.of(start + lowest_bits(both >> @gap_width, @size_width) + 1) else fail Malformed {}
  Range { start: u32(start), end }
}

inline fn lowest_bits(bits: u64, width: Width) -> u32 { u32.wrap(bits & ((u64(1) << width) - 1)) }

// What packed bytes mean, read a bit at a time. The claims above are in these terms.

// The gap before a block's ith range, and that range's size.
pub spec fn gap_in(block: [u8], i: Int) -> Int {
  claim result >= 0

  if block.size < 2 { 0 } else { number_at(block[2..], i * width_in(block), block[0]) }
}

pub spec fn size_in(block: [u8], i: Int) -> Int {
  claim result >= 1

  if block.size < 2 {
    1
  } else {
    number_at(block[2..], i * width_in(block) + block[0], block[1]) + 1
  }
}

pub spec fn width_in(block: [u8]) -> Int {
  require block.size >= 2

  if Int(block[0]) + block[1] <= 56 { Int(block[0]) + block[1] } else { 64 }
}

// Where the last of the block's first few ranges ends.
pub spec fn Block.end_after(self, bytes: [u8], few: Int) -> Int {
  decreases few

  if few <= 0 { return @previous_end }
  @end_after(bytes, few - 1) + gap_in(bytes, few - 1) + size_in(bytes, few - 1)
}

pub spec fn Block.range_has(self, bytes: [u8], i: Int, number: Int) -> Bool {
  @end_after(bytes, i) + gap_in(bytes, i) <= number < @end_after(bytes, i + 1)
}

pub spec fn Block.first_have(self, bytes: [u8], few: Int, number: Int) -> Bool {
  any i in 0..few { @range_has(bytes, i, number) }
}

pub spec fn Block.has(self, bytes: [u8], number: Int) -> Bool { @first_have(bytes, @count, number) }

// Whether this is none just if the block lacks the number, and otherwise a range of the block's
// numbers that has it.
pub spec fn Block.is_found(self, bytes: [u8], number: Int, found: Range?) -> Bool {
  range = found else return not @has(bytes, number)
  range.start <= number < range.end and every other in range.start..range.end { @has(bytes, other) }
}

// Whether this is a range of the block's numbers that ends after the number, with none of them
// between the two. It's none just if all of the block's ranges end sooner.
pub spec fn Block.is_next(self, bytes: [u8], number: Int, found: Range?) -> Bool {
  range = found else return @count == 0 or @end_after(bytes, @count) <= number
  max(number, range.start) < range.end <= @end_after(bytes, @count)
    and (every other in range.start..range.end { @has(bytes, other) })
    and every other in number..range.start { not @has(bytes, other) }
}

// Whether the block can be read to its end.
pub spec fn Block.is_whole(self, bytes: [u8]) -> Bool {
  bytes.size >= 2
    and bytes[0] <= 32
    and bytes[1] <= 32
    and 2 + @count * width_in(bytes) / 8 + padding <= bytes.size
    and @end_after(bytes, @count) <= u32.max_value()
}

pub spec fn block_of(count: Int, signposts: [u8], n: Int) -> Block {
  held = u8(min(max(count - n * block_size, 0), block_size))
  if not 1 <= n <= signposts.size / signpost_size { return Block { count: held } }
  at = (n - 1) * signpost_size
  Block { at: signposts.load_le32(at + 4), previous_end: signposts.load_le32(at), count: held }
}

// Whether it's a block of any whole label with these signposts, and has the number if that label
// does.
pub spec fn Block.is_for(self, count: Int, signposts: [u8], number: Int) -> Bool {
  (any n in 0..signposts.size / signpost_size + 1 { self == block_of(count, signposts, n) })
    and every blocks: List<u8> {
      if is_whole_label(count, signposts, blocks) {
        @at <= blocks.size
          and @is_whole(blocks[@at..])
          and @has(blocks[@at..], number) == label_has(count, signposts, blocks, number)
      }
    }
}

// Whether each of the label's numbers from this one on is in the block, unless the block ends
// between the two.
pub spec fn Block.leads_on(self, count: Int, signposts: [u8], blocks: [u8], number: Int) -> Bool {
  @at <= blocks.size and every other: Int {
    if other >= number and label_has(count, signposts, blocks, other) {
      @has(blocks[@at..], other)
        or (@count > 0 and number < @end_after(blocks[@at..], @count) <= other)
    }
  }
}

pub spec fn block_has(count: Int, signposts: [u8], blocks: [u8], n: Int, number: Int) -> Bool {
  block = block_of(count, signposts, n)
  block.at <= blocks.size and block.has(blocks[block.at..], number)
}

// A label has the numbers of all its blocks, whatever a search would make of its signposts.
pub spec fn label_has(count: Int, signposts: [u8], blocks: [u8], number: Int) -> Bool {
  any n in 0..signposts.size / signpost_size + 1 { block_has(count, signposts, blocks, n, number) }
}

// Whether the nth block can be read, and the next one carries on from its end.
pub spec fn is_whole_block(count: Int, signposts: [u8], blocks: [u8], n: Int) -> Bool {
  block = block_of(count, signposts, n)
  block.at <= blocks.size
    and block.is_whole(blocks[block.at..])
    and (n == signposts.size / signpost_size
      or block.end_after(blocks[block.at..], block.count)
        == block_of(count, signposts, n + 1).previous_end)
}

pub spec fn is_whole_label(count: Int, signposts: [u8], blocks: [u8]) -> Bool {
  every n in 0..signposts.size / signpost_size + 1 { is_whole_block(count, signposts, blocks, n) }
}

pub spec fn rises(numbers: [u32]) -> Bool {
  every j in 0..numbers.size {
    every i in 0..j { numbers[i] < numbers[j] }
  }
}

// Whether the number is in one of the ranges whose starts and ends these are.
pub spec fn covers(bounds: [u32], number: Int) -> Bool {
  any i in 0..bounds.size / 2 { bounds[2 * i] <= number < bounds[2 * i + 1] }
}

pub spec fn signposts_size(count: Int) -> Int { max(count - 1, 0) / block_size * signpost_size }

// Whether the bytes begin with the packed form of these ranges.
pub spec fn is_packed(bytes: [u8], bounds: [u32]) -> Bool {
  count = bounds.size / 2
  signposts_at = leb128.encoding(count).size
  blocks_at = signposts_at + signposts_size(count)
  count > 0
    and bounds.size % 2 == 0
    and blocks_at <= bytes.size
    and bytes[..signposts_at] == leb128.encoding(count)
    and has_first_blocks(
      bytes[signposts_at..blocks_at],
      bytes[blocks_at..],
      bounds,
      (count - 1) / block_size + 1,
    )
}
