// A set of system numbers, kept as sorted ranges and packed as gaps:
//
//   varint         how many ranges there are
//   8 bytes each   a signpost for each block of 32 ranges but the first: the end of the range before
//                  the block, and where it begins among the blocks (both little-endian u32s)
//   the rest       the blocks
//
// A block begins with two bytes, which say how many bits its gaps and its sizes take. Then each
// range has the gap since the previous range's end, and its size less one, from the lowest bit up.
// So unpacking takes no branches, and a search unpacks one block however many ranges there are.
import leb128

const block_size = 32
const signpost_size = 8

// Bits are read eight bytes at a time, so this many bytes of any kind have to follow a label.
pub const padding = 8
pub const max_block_bytes = 2 + 8 * block_size + padding

// The numbers from `start` up to, but not including, `end`.
pub data Range { start: u32, end: u32 }

// The bytes weren't written by `pack`.
pub data Malformed {}

type Width = Int where 0 <= it <= 32

// Appends the packed form of some ranges to `out`. `bounds` has the start and the end of each.
pub fn pack(bounds: [u32], edit out: List<u8>) {
  count = bounds.size / 2
  leb128.put(edit out, u64(count))
  signposts_at = out.size
  out.grow_by(signpost_bytes(count), 0)

  blocks_at = out.size
  for first in 0..bounds.size by 2 * block_size {
    var previous_end = u32(0)
    if first > 0 {
      previous_end = bounds[first - 1]
      at = signposts_at + signpost_bytes(first / 2)
      out.store_le32(at, previous_end)
      out.store_le32(at + 4, u32(out.size - blocks_at))
    }

    pack_block(previous_end, bounds[first..].first_items(2 * block_size), edit out)
  }
}

inline fn pack_block(previous_end: u32, bounds: [u32], edit out: List<u8>) {
  count = bounds.size / 2
  var all_gaps = u32(0), all_sizes = u32(0), end = previous_end
  for i in 0..count {
    all_gaps |= bounds[2 * i] - end
    end = bounds[2 * i + 1]
    all_sizes |= end - bounds[2 * i] - 1
  }

  gap_width = u64(all_gaps).bit_width()
  size_width = u64(all_sizes).bit_width()
  width = range_width(gap_width, size_width)
  var at = out.size + 2
  block_end = at + (count * width + 7) / 8
  out.put_le16(u16(gap_width + 256 * size_width))
  while out.size < block_end + padding { out.extend([u8(0); 32]) }

  var pending = u64(0), pending_width = 0
  end = previous_end
  for i in 0..count {
    gap = bounds[2 * i] - end
    end = bounds[2 * i + 1]
    pending |= (u64(gap) | (u64(end - bounds[2 * i] - 1) << gap_width)) << pending_width
    out.store_le64(at, pending)

    whole_bytes = (pending_width + width) / 8
    at += whole_bytes
    pending = if whole_bytes < 8 { pending >> (8 * whole_bytes) } else { 0 }
    pending_width = (pending_width + width) % 8
  }

  out.truncate(block_end)
}

// A range that one load might not cover takes eight whole bytes.
inline fn range_width(gap_width: Width, size_width: Width) -> Int {
  if gap_width + size_width <= 56 { gap_width + size_width } else { 64 }
}

pub inline fn signpost_bytes(count: Size) -> Size { max(count - 1, 0) / block_size * signpost_size }

// Where a block is among its label's blocks, and what's needed to unpack it.
pub data Block { at: u32 = 0, previous_end: u32 = 0, count: u8 = 0 }

pub fn block_count(signposts: [u8]) -> Size { signposts.size / signpost_size + 1 }

// Takes the label's count of ranges, and its signposts.
pub inline fn nth_block(count: Size, signposts: [u8], n: Size) -> Block {
  require n * signpost_size <= signposts.size

  held = u8((count - n * block_size).clamp(0, block_size))
  if n == 0 { return Block { count: held } }
  at = (n - 1) * signpost_size
  Block { at: signposts.load_le32(at + 4), previous_end: signposts.load_le32(at), count: held }
}

// Returns the only block that could hold the number.
pub inline fn block_for(count: Size, signposts: [u8], number: u32) -> Block {
  claim never panics

  var low: Size = 0, choices = block_count(signposts)
  while choices > 1 {
    half = choices / 2
    low += half * Int(signposts.load_le32((low + half - 1) * signpost_size) <= number)
    choices -= half
  }

  nth_block(count, signposts, low)
}

// Returns the range that holds the number, if there is one. `bytes` begins with the block.
pub inline fn Block.find(self, bytes: [u8], number: u32) -> Range? fails Malformed {
  claim never panics
  claim if succeeds and result is some(range) { range.start <= number < range.end }

  fields = Fields(bytes)
  var previous_end = @previous_end
  for i in 0..@count {
    range = fields.unpack(i, previous_end)
    if number < range.end {
      return if range.start <= number { range } else { none }
    }

    previous_end = range.end
  }

  none
}

// Calls `visit` with each range, in rising order. `bytes` begins with the block.
pub inline fn Block.each<E>(self, bytes: [u8], visit: fn(Range) fails E | Malformed)
    fails E | Malformed {
  fields = Fields(bytes)
  var previous_end = @previous_end
  for i in 0..@count {
    range = fields.unpack(i, previous_end)
    visit(range)
    previous_end = range.end
  }
}

type Fields { gap_width: Width, size_width: Width, bits: [u8] }

inline fn Fields.new(block: [u8]) -> Fields fails Malformed {
  if block.size < 2 or block[0] > 32 or block[1] > 32 { fail Malformed {} }
  Fields { gap_width: block[0], size_width: block[1], bits: block[2..] }
}

inline fn Fields.unpack(self, i: u8, previous_end: u32) -> Range fails Malformed {
  bit = Int(i) * range_width(@gap_width, @size_width)
  both = (@bits.le64(bit / 8) else fail Malformed {}) >> (bit % 8)
  start = u64(previous_end) + low_bits(both, @gap_width)
  end = u32.of(start + low_bits(both >> @gap_width, @size_width) + 1) else fail Malformed {}
  Range { start: u32(start), end }
}

inline fn low_bits(bits: u64, width: Width) -> u32 { u32.wrap(bits & ((u64(1) << width) - 1)) }
