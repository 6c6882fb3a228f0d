// Why what's packed reads back: first a value's bits, then a block, and then a whole label.
part of ranges

// `put_bits` takes a width that one store covers, wherever in a byte it begins.
pub spec fn fits(value: u64, width: Int) -> Bool {
  width == 64 or (0 <= width <= 56 and value >> width == 0)
}

// Whether `pending` has just the bits of the byte that `end` is in, up to there.
pub spec fn is_pending(bytes: [u8], pending: u64, end: Int) -> Bool {
  end >= 0
    and pending >> (end % 8) == 0
    and low_bits.word_matches(pending, bytes, end - end % 8, 0, end % 8)
}

pub spec fn have_same_bits(a: [u8], b: [u8], end: Int) -> Bool {
  every k in 0..end { low_bits.bit_at(a, k) == low_bits.bit_at(b, k) }
}

proof fn storing_adds_bits(
  before: [u8],
  after: [u8],
  pending: u64,
  bit: Int,
  width: Int,
  value: u64,
) {
  require is_pending(before, pending, bit), fits(value, width), width != 64 or bit % 8 == 0

  spec used = bit % 8
  spec word = pending | (value <<% used)

  require after.size == before.size, has_le64(after, bit / 8, word)
  require every k in 0..bit / 8 { after[k] == before[k] }

  claim is_pending(after, if width <= 56 { word >> ((used + width) & ~7) } else { 0 }, bit + width)
  claim have_same_bits(after, before, bit)
  claim low_bits.word_matches(value, after, bit, 0, width)

  low_bits.stored_word_matches(word, after, bit / 8)
  word_has_both(pending, value, used, width)
}

proof fn word_has_both(pending: u64, value: u64, used: Int, width: Int) {
  require 0 <= used < 8, pending >> used == 0, fits(value, width), width != 64 or used == 0

  spec word = pending | (value <<% used)
  claim every k in 0..used { has_bit(word, k) == has_bit(pending, k) }
  claim every k in 0..width { has_bit(word, used + k) == has_bit(value, k) }
  claim width == 64 or (word >> ((used + width) & ~7)) >> ((used + width) % 8) == 0
}

proof fn width_is_enough(most: u32) {
  claim u64(most).bit_width() <= 32
  claim every value: u32 { value > most or u64(value) >> u64(most).bit_width() == 0 }
}

spec fn fit(values: [u32], width: Width) -> Bool {
  every value in values { u64(value) >> width == 0 }
}

// Whether the bits have the gaps and the sizes of the first few ranges.
spec fn has_fields(
  bits: [u8],
  gap_width: Width,
  size_width: Width,
  gaps: [u32],
  sizes: [u32],
  few: Int,
) -> Bool {
  width = range_width(gap_width, size_width)
  few <= gaps.size and gaps.size == sizes.size and every i in 0..few {
    number_at(bits, i * width, gap_width) == gaps[i]
      and number_at(bits, i * width + gap_width, size_width) == sizes[i]
  }
}

proof fn range_fits(gap_width: Width, size_width: Width, gap: u32, size: u32) {
  require u64(gap) >> gap_width == 0, u64(size) >> size_width == 0

  spec both = joined((gap, size), gap_width)
  claim fits(both, range_width(gap_width, size_width))
  claim both & low_bits.low_mask(gap_width) == gap
  claim (both >> gap_width) & low_bits.low_mask(size_width) == size
}

proof fn one_more_range(
  before: [u8],
  after: [u8],
  gap_width: Width,
  size_width: Width,
  gaps: [u32],
  sizes: [u32],
  few: Int,
) {
  spec width = range_width(gap_width, size_width)

  require 0 <= few < gaps.size, has_fields(before, gap_width, size_width, gaps, sizes, few)
  require fit(gaps, gap_width), fit(sizes, size_width), have_same_bits(after, before, few * width)

  spec both = joined((gaps[few], sizes[few]), gap_width)

  require low_bits.word_matches(both, after, few * width, 0, width)

  claim has_fields(after, gap_width, size_width, gaps, sizes, few + 1)

  range_fits(gap_width, size_width, gaps[few], sizes[few])
  low_bits.field_is_number(both, after, few * width, 0, gap_width)
  low_bits.field_is_number(both, after, few * width, gap_width, size_width)
}

proof fn halves_of(first: u64, second: u64, width: Int) {
  require 0 <= width <= 28, fits(first, width), fits(second, width)

  spec both = first | (second <<% width)
  claim fits(both, 2 * width)
  claim every k in 0..width { has_bit(both, k) == has_bit(first, k) }
  claim every k in 0..width { has_bit(both, width + k) == has_bit(second, k) }
}

spec fn pair_at(gap_width: Width, size_width: Width, gaps: [u32], sizes: [u32], i: Int) -> u64 {
  require 0 <= i, i + 1 < gaps.size, gaps.size == sizes.size, gap_width + size_width <= 28

  joined((gaps[i], sizes[i]), gap_width)
    | (joined((gaps[i + 1], sizes[i + 1]), gap_width) <<% (gap_width + size_width))
}

proof fn pair_fits(gap_width: Width, size_width: Width, gaps: [u32], sizes: [u32], i: Int) {
  require 0 <= i, i + 1 < gaps.size, gaps.size == sizes.size, gap_width + size_width <= 28
  require fit(gaps, gap_width), fit(sizes, size_width)
  claim fits(pair_at(gap_width, size_width, gaps, sizes, i), 2 * (gap_width + size_width))

  range_fits(gap_width, size_width, gaps[i], sizes[i])
  range_fits(gap_width, size_width, gaps[i + 1], sizes[i + 1])
  halves_of(
    joined((gaps[i], sizes[i]), gap_width),
    joined((gaps[i + 1], sizes[i + 1]), gap_width),
    gap_width + size_width,
  )
}

proof fn two_more_ranges(
  before: [u8],
  after: [u8],
  gap_width: Width,
  size_width: Width,
  gaps: [u32],
  sizes: [u32],
  pairs: Int,
) {
  spec width = range_width(gap_width, size_width)
  spec few = 2 * pairs

  require width <= 28, 0 <= few, few + 1 < gaps.size
  require has_fields(before, gap_width, size_width, gaps, sizes, few)
  require fit(gaps, gap_width),
    fit(sizes, size_width),
    have_same_bits(after, before, pairs * (2 * width))
  require low_bits.word_matches(
    pair_at(gap_width, size_width, gaps, sizes, few),
    after,
    pairs * (2 * width),
    0,
    2 * width,
  )

  claim has_fields(after, gap_width, size_width, gaps, sizes, few + 2)

  one_more_range(before, after, gap_width, size_width, gaps, sizes, few)

  one_more_range(after, after, gap_width, size_width, gaps, sizes, few + 1)
}

// Whether the bytes are enough for a block of this many ranges.
spec fn has_room(block: [u8], count: Int) -> Bool {
  block.size >= 2
    and block[0] <= 32
    and block[1] <= 32
    and count * width_in(block) <= 8 * (block.size - 2)
}

proof fn prefix_has_same_bits(short: [u8], long: [u8], end: Int) {
  require short.is_prefix_of(long), end <= 8 * short.size
  claim have_same_bits(short, long, end)
}

proof fn fields_make_block(
  bits: [u8],
  block: [u8],
  gap_width: Width,
  size_width: Width,
  gaps: [u32],
  sizes: [u32],
) {
  require has_fields(bits, gap_width, size_width, gaps, sizes, gaps.size)
  require has_room(block, gaps.size), block[0] == gap_width, block[1] == size_width
  require block[2..].is_prefix_of(bits)
  claim every i in 0..gaps.size {
    gap_in(block, i) == gaps[i] and size_in(block, i) == sizes[i] + 1
  }
}

// Whether the bytes begin with a block of these ranges.
spec fn is_block_of(bytes: [u8], previous_end: Int, bounds: [u32]) -> Bool {
  has_room(bytes, bounds.size / 2) and every i in 0..bounds.size / 2 {
    gap_in(bytes, i) == bounds[2 * i] - (if i == 0 { previous_end } else { Int(bounds[2 * i - 1]) })
      and size_in(bytes, i) == bounds[2 * i + 1] - bounds[2 * i]
  }
}

proof fn block_ignores_what_follows(short: [u8], long: [u8], previous_end: Int, bounds: [u32]) {
  require is_block_of(short, previous_end, bounds), short.is_prefix_of(long)
  claim is_block_of(long, previous_end, bounds)

  prefix_has_same_bits(short[2..], long[2..], bounds.size / 2 * width_in(short))
}

// The bounds of the ranges in the nth block.
spec fn bounds_in(bounds: [u32], n: Int) -> [u32] {
  first = min(2 * block_size * max(n, 0), bounds.size)
  bounds[first..min(first + 2 * block_size, bounds.size)]
}

spec fn has_block(signposts: [u8], blocks: [u8], bounds: [u32], n: Int) -> Bool {
  block = block_of(bounds.size / 2, signposts, n)
  0 <= n
    and 2 * block_size * n < bounds.size
    and (n == 0 or block.previous_end == bounds[2 * block_size * n - 1])
    and block.at <= blocks.size
    and is_block_of(blocks[block.at..], block.previous_end, bounds_in(bounds, n))
}

pub spec fn has_first_blocks(signposts: [u8], blocks: [u8], bounds: [u32], few: Int) -> Bool {
  signposts.size == signposts_size(bounds.size / 2)
    and every n in 0..few { has_block(signposts, blocks, bounds, n) }
}

proof fn blocks_ignore_what_follows(
  signposts: [u8],
  short: [u8],
  long: [u8],
  bounds: [u32],
  few: Int,
) {
  require has_first_blocks(signposts, short, bounds, few), short.is_prefix_of(long)
  claim has_first_blocks(signposts, long, bounds, few)

  prove every n in 0..few { has_block(signposts, long, bounds, n) } by {
    block = block_of(bounds.size / 2, signposts, n)
    block_ignores_what_follows(
      short[block.at..],
      long[block.at..],
      block.previous_end,
      bounds_in(bounds, n),
    )
  }
}

proof fn one_more_block(
  before: [u8],
  after: [u8],
  blocks: [u8],
  block: [u8],
  bounds: [u32],
  n: Int,
) {
  require has_first_blocks(before, blocks, bounds, n), after.size == before.size
  require bounds.size % 2 == 0, 0 <= n, 2 * block_size * n < bounds.size
  require every k in 0..(n - 1) * signpost_size { after[k] == before[k] }

  spec posted = block_of(bounds.size / 2, after, n)

  require posted.at == blocks.size, n == 0 or posted.previous_end == bounds[2 * block_size * n - 1]
  require is_block_of(block, posted.previous_end, bounds_in(bounds, n))

  claim has_first_blocks(after, blocks + block, bounds, n + 1)

  blocks_ignore_what_follows(before, blocks, blocks + block, bounds, n)
}

proof fn block_reads_back(block: Block, bytes: [u8], bounds: [u32], few: Int) {
  require is_block_of(bytes, block.previous_end, bounds), 0 <= few <= bounds.size / 2
  decreases few
  claim few == 0 or block.end_after(bytes, few) == bounds[2 * few - 1]
  claim every i in 0..few {
    block.end_after(bytes, i) + gap_in(bytes, i) == bounds[2 * i]
      and block.end_after(bytes, i + 1) == bounds[2 * i + 1]
  }

  if few > 0 { block_reads_back(block, bytes, bounds, few - 1) }
}

proof fn nth_block_reads_back(signposts: [u8], short: [u8], blocks: [u8], bounds: [u32], n: Int) {
  spec count = bounds.size / 2
  spec block = block_of(count, signposts, n)

  require bounds.size % 2 == 0, 0 <= n < (count - 1) / block_size + 1, count > 0
  require has_first_blocks(signposts, short, bounds, (count - 1) / block_size + 1)
  require short.is_prefix_of(blocks), short.size + padding <= blocks.size

  claim is_whole_block(count, signposts, blocks, n)
  claim every i in 0..block.count {
    block.end_after(blocks[block.at..], i) + gap_in(blocks[block.at..], i)
        == bounds[2 * (block_size * n + i)]
      and block.end_after(blocks[block.at..], i + 1) == bounds[2 * (block_size * n + i) + 1]
  }

  block_ignores_what_follows(
    short[block.at..],
    blocks[block.at..],
    block.previous_end,
    bounds_in(bounds, n),
  )
  block_reads_back(block, blocks[block.at..], bounds_in(bounds, n), block.count)
}

// A packed label is whole, and has just the numbers that were packed, whatever its padding is.
pub proof fn label_reads_back(
  signposts: [u8],
  short: [u8],
  blocks: [u8],
  bounds: [u32],
  number: Int,
) {
  spec count = bounds.size / 2
  spec block_total = (count - 1) / block_size + 1

  require bounds.size % 2 == 0, count > 0, has_first_blocks(signposts, short, bounds, block_total)
  require short.is_prefix_of(blocks), short.size + padding <= blocks.size

  claim is_whole_label(count, signposts, blocks)
  claim label_has(count, signposts, blocks, number) == covers(bounds, number)

  prove every n in 0..block_total { is_whole_block(count, signposts, blocks, n) } by {
    nth_block_reads_back(signposts, short, blocks, bounds, n)
  }

  prove every n in 0..block_total {
    if block_has(count, signposts, blocks, n, number) { covers(bounds, number) }
  } by {
    nth_block_reads_back(signposts, short, blocks, bounds, n)
  }

  prove every i in 0..count {
    if bounds[2 * i] <= number < bounds[2 * i + 1] { label_has(count, signposts, blocks, number) }
  } by {
    nth_block_reads_back(signposts, short, blocks, bounds, i / block_size)
  }
}

pub proof fn packed_ignores_what_follows(short: [u8], long: [u8], bounds: [u32]) {
  require is_packed(short, bounds), short.is_prefix_of(long)
  claim is_packed(long, bounds)

  count = bounds.size / 2
  signposts_at = leb128.encoding(count).size
  blocks_at = signposts_at + (count - 1) / block_size * signpost_size
  blocks_ignore_what_follows(
    short[signposts_at..blocks_at],
    short[blocks_at..],
    long[blocks_at..],
    bounds,
    (count - 1) / block_size + 1,
  )
}
