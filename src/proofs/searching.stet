// Why a search of a label finds a number whenever the label has it.
part of ranges

// One load, a shift and two masks give a range's two fields.
proof fn load_has_fields(bits: [u8], i: Int, gap_width: Width, size_width: Width) {
  spec at = i * range_width(gap_width, size_width)

  require 0 <= i < 256, at / 8 + 8 <= bits.size

  spec both = bits.load_le64(at / 8) >> (at % 8)
  claim lowest_bits(both, gap_width) == number_at(bits, at, gap_width)
  claim lowest_bits(both >> gap_width, size_width) == number_at(bits, at + gap_width, size_width)

  low_bits.shifted_load_matches(bits, at)
  low_bits.field_is_number(both, bits, at, 0, gap_width)
  low_bits.field_is_number(both, bits, at, gap_width, size_width)
}

proof fn ends_rise(block: Block, bytes: [u8], i: Int, j: Int) {
  require 0 <= i <= j
  decreases j
  claim block.end_after(bytes, i) <= block.end_after(bytes, j)

  if i < j { ends_rise(block, bytes, i, j - 1) }
}

pub proof fn ranges_rise(block: Block, bytes: [u8]) {
  claim every j in 0..block.count + 1 {
    every i in 0..j + 1 { block.end_after(bytes, i) <= block.end_after(bytes, j) }
  }
}

proof fn whole_block_has_range(block: Block, bytes: [u8], i: Int) {
  require 0 <= i < block.count
  claim if block.is_whole(bytes) {
    2 + i * width_in(bytes) / 8 + 8 <= bytes.size
      and block.end_after(bytes, i + 1) <= u32.max_value()
  }
}

proof fn range_ignores_what_follows(short: [u8], long: [u8], i: Int) {
  require short.is_prefix_of(long), short.size >= 2, short[0] <= 32, short[1] <= 32
  require 0 <= i, 2 + i * width_in(short) / 8 + 8 <= short.size
  claim gap_in(short, i) == gap_in(long, i) and size_in(short, i) == size_in(long, i)

  prefix_has_same_bits(short[2..], long[2..], (i + 1) * width_in(short))
}

proof fn first_to_pass_decides(block: Block, bytes: [u8], i: Int, range: Range, number: u32) {
  require 0 <= i < block.count, i == 0 or block.end_after(bytes, i) <= number
  require range.start == block.end_after(bytes, i) + gap_in(bytes, i),
    range.end == block.end_after(bytes, i + 1)
  claim if number < range.end { block.is_next(bytes, number, range) }

  ranges_rise(block, bytes)
}

spec fn signposts_rise(count: Int, signposts: [u8]) -> Bool {
  every j in 0..signposts.size / signpost_size + 1 {
    every i in 0..j + 1 {
      block_of(count, signposts, i).previous_end <= block_of(count, signposts, j).previous_end
    }
  }
}

proof fn signpost_is_later(count: Int, signposts: [u8], blocks: [u8], i: Int, j: Int) {
  require is_whole_label(count, signposts, blocks), 0 <= i <= j <= signposts.size / signpost_size
  decreases j
  claim block_of(count, signposts, i).previous_end <= block_of(count, signposts, j).previous_end

  if i < j {
    signpost_is_later(count, signposts, blocks, i, j - 1)
    block = block_of(count, signposts, j - 1)
    ends_rise(block, blocks[block.at..], 0, block.count)
  }
}

proof fn whole_labels_rise(count: Int, signposts: [u8], blocks: [u8]) {
  require is_whole_label(count, signposts, blocks)
  claim signposts_rise(count, signposts)

  prove every j in 0..signposts.size / signpost_size + 1 {
    every i in 0..j + 1 {
      block_of(count, signposts, i).previous_end <= block_of(count, signposts, j).previous_end
    }
  } by {
    signpost_is_later(count, signposts, blocks, i, j)
  }
}

proof fn only_one_block_has(count: Int, signposts: [u8], blocks: [u8], n: Int, number: Int) {
  spec last = signposts.size / signpost_size

  require is_whole_label(count, signposts, blocks), 0 <= n <= last
  require block_of(count, signposts, n).previous_end <= number
  require n == last or number < block_of(count, signposts, n + 1).previous_end

  claim block_has(count, signposts, blocks, n, number)
    == label_has(count, signposts, blocks, number)

  prove every m in 0..last + 1 { m == n or not block_has(count, signposts, blocks, m, number) } by {
    block = block_of(count, signposts, m)
    ranges_rise(block, blocks[block.at..])
    if m < n { signpost_is_later(count, signposts, blocks, m + 1, n) }
    if m > n { signpost_is_later(count, signposts, blocks, n + 1, m) }
  }
}

proof fn block_leads_on(count: Int, signposts: [u8], blocks: [u8], n: Int, number: Int) {
  spec last = signposts.size / signpost_size

  require is_whole_label(count, signposts, blocks), 0 <= n <= last
  require block_of(count, signposts, n).previous_end <= number
  require n == last or number < block_of(count, signposts, n + 1).previous_end

  claim block_of(count, signposts, n).leads_on(count, signposts, blocks, number)

  prove every other: Int {
    if other >= number and (n == last or other < block_of(count, signposts, n + 1).previous_end) {
      block_has(count, signposts, blocks, n, other) == label_has(count, signposts, blocks, other)
    }
  } by {
    only_one_block_has(count, signposts, blocks, n, other)
  }
}

pub proof fn label_has_what_block_does(
  count: Int,
  signposts: [u8],
  blocks: [u8],
  block: Block,
  number: Int,
) {
  require any n in 0..signposts.size / signpost_size + 1 { block == block_of(count, signposts, n) }
  require block.at <= blocks.size, block.has(blocks[block.at..], number)
  claim label_has(count, signposts, blocks, number)

  prove every n in 0..signposts.size / signpost_size + 1 {
    block != block_of(count, signposts, n) or block_has(count, signposts, blocks, n, number)
  }
}
