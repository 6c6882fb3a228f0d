// Why a record's label reads back, whatever follows the record.
part of records

// The shortcut for a varint of up to four bytes agrees with the library's loop.
proof fn short_count_is_in_word(bytes: [u8], word: u32) {
  spec last_bits = ~word & 0x8080_8080

  require bytes.size >= 4, word == bytes.load_le32(0), last_bits != 0

  spec own = word & (last_bits ^ (last_bits -% 1))
  spec pairs = (own & 0x007f_007f) | ((own & 0x7f00_7f00) >> 1)
  claim leb128.end(bytes, 0) == last_bits.trailing_zeros() / 8 + 1
  claim leb128.first(bytes) == (pairs & 0x3fff) | ((pairs & 0x3fff_0000) >> 2)

  prove bytes[0] == u8.wrap(word) and bytes[1] == u8.wrap(word >> 8)
  prove bytes[2] == u8.wrap(word >> 16) and bytes[3] == u8.wrap(word >> 24)
  size = last_bits.trailing_zeros() / 8 + 1
  prove size
    == if bytes[0] < 128 { 1 } else if bytes[1] < 128 { 2 } else if bytes[2] < 128 { 3 } else { 4 }
  prove bytes[size - 1] < 128
  prove leb128.end(bytes, 0) == size by { unfold leb128.end(bytes, 0) 5 }
  prove leb128.value(bytes, 1) == seven_of_each(word, 1)
  prove leb128.value(bytes, 2) == seven_of_each(word, 2)
  prove leb128.value(bytes, 3) == seven_of_each(word, 3)
  prove leb128.value(bytes, 4) == seven_of_each(word, 4)
  prove leb128.first(bytes) == seven_of_each(word, size)
}

// The low seven bits of each of the word's first few bytes, side by side.
spec fn seven_of_each(word: u32, few: Int) -> u32 {
  (word & 0x7f)
    | (if few > 1 { (word & 0x7f00) >> 1 } else { 0 })
    | (if few > 2 { (word & 0x7f_0000) >> 2 } else { 0 })
    | (if few > 3 { (word & 0x7f00_0000) >> 3 } else { 0 })
}

pub proof fn record_ignores_what_follows(
  short: [u8],
  long: [u8],
  size: Int,
  reach: Int,
  bounds: [u32],
) {
  require is_record_of(short, size, reach, bounds), short.is_prefix_of(long)
  claim is_record_of(long, size, reach, bounds)
  claim has_head(long) and label_at(long, size) <= short.size
  claim ranges.is_packed(short[label_at(long, size)..], bounds)

  at = label_at(long, size)
  ranges.packed_ignores_what_follows(short[at..], long[at..], bounds)
}

// A record that `put` wrote is whole, and has just the numbers that it was given, whatever its
// padding is.
pub proof fn record_reads_back(
  short: [u8],
  record: [u8],
  size: Int,
  reach: Int,
  bounds: [u32],
  number: Int,
) {
  require is_record_of(short, size, reach, bounds), bounds.size / 2 <= u32.max_value()
  require short.is_prefix_of(record), short.size + ranges.padding <= record.size
  claim is_whole(record, size) and holds(record, size, number) == ranges.covers(bounds, number)

  record_ignores_what_follows(short, record, size, reach, bounds)
  at = label_at(record, size)
  count_size = leb128.encoding(bounds.size / 2).size
  end = count_size + ranges.signposts_size(bounds.size / 2)
  ranges.label_reads_back(
    signposts_in(record, size),
    short[at..][end..],
    blocks_in(record, size),
    bounds,
    number,
  )
}

proof fn end_ignores_what_follows(short: [u8], long: [u8], i: Int) {
  require short.is_prefix_of(long), leb128.end(short, i) > 0
  decreases 10 - i
  claim leb128.end(long, i) == leb128.end(short, i)

  if 0 <= i < min(10, short.size) and short[i] >= 128 {
    end_ignores_what_follows(short, long, i + 1)
  }
}

proof fn value_ignores_what_follows(short: [u8], long: [u8], size: Int) {
  require short.is_prefix_of(long), size <= short.size
  decreases size
  claim leb128.value(long, size) == leb128.value(short, size)

  if size > 0 { value_ignores_what_follows(short, long, size - 1) }
}

// A count that can be read from a stretch of the bytes is the one that they have there.
pub proof fn count_is_same(whole: [u8], stretch: [u8], start: Int, at: Int) {
  require appears_at(whole, stretch, start), has_count(stretch, at)
  claim has_count(whole, start + at) and count_at(whole, start + at) == count_at(stretch, at)
  claim count_end(whole, start + at) == start + count_end(stretch, at)

  end_ignores_what_follows(stretch[at..], whole[start + at..], 0)
  value_ignores_what_follows(stretch[at..], whole[start + at..], leb128.end(stretch[at..], 0))
}

pub proof fn head_is_same(short: [u8], long: [u8], size: Int) {
  require short.is_prefix_of(long), has_head(short)
  claim has_head(long) and label_at(long, size) == label_at(short, size)

  count_is_same(long, short, 0, count_end(short, 0))
}

pub proof fn label_is_same(short: [u8], long: [u8], size: Int) {
  require short.is_prefix_of(long), has_label(short, size)
  claim count_at(long, label_at(long, size)) == count_at(short, label_at(short, size))
  claim signposts_in(long, size) == signposts_in(short, size)
  claim blocks_in(short, size).is_prefix_of(blocks_in(long, size))

  head_is_same(short, long, size)
  count_is_same(long, short, 0, label_at(short, size))
}

pub proof fn search_decides(
  start: [u8],
  size: Int,
  label: Label,
  block: ranges.Block,
  number: u32,
  found: Range?,
) {
  require label.is_in(start, size),
    block.is_for(label.count, label.signposts, number),
    block.at <= label.blocks.size
  require every whole: List<u8> {
    if label.blocks[block.at..].is_prefix_of(whole) { block.is_found(whole, number, found) }
  }

  claim is_verdict(start, size, number, found is not none)

  prove every record: List<u8> {
    if start.is_prefix_of(record) and is_whole(record, size) {
      (found is not none) == holds(record, size, number)
    }
  } by {
    label_is_same(start, record, size)
    blocks = blocks_in(record, size)
    prove block.has(blocks[block.at..], number) == holds(record, size, number)
  }
}
