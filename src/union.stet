// Merges ranges that come in any order, and may overlap, into the fewest that cover the same
// numbers. A few are sorted. Many are painted on a bitmap, whose runs are then read off.
part proofs/merging

import masks
import sorted/numbers
import ./ranges { Block, Malformed, Range, covers, rises }
import ./set_bits { is_listed, one_more_listed }

pub type Union {
  limit: Size,
  keys: List<u64>,  // The first `count` are ranges that haven't been painted. See `key_of`.
  count: Size = 0,
  painted_count: Size = 0,
  bitmap: List<u64> = [],

  // Ranges that cover many words. They're merged first, so that no word is filled again and again.
  long_keys: List<u64> = [],
  merged_long_count: Size = 0,
  pub readonly bounds: List<u32> = [],
}
  claim @count <= @keys.size and are_ranges(@keys[..@count]) and are_ranges(@long_keys)
  claim @painted_count > 0 or (is_blank(@bitmap) and @long_keys.is_empty())

// Whether the number is in a range that has been added since the union was last drained.
pub spec fn Union.has(self, number: u32) -> Bool {
  keys_have(@keys[..min(@count, @keys.size)], number) or is_painted(@bitmap, @long_keys, number)
}

pub spec fn Union.is_empty(self) -> Bool {
  every number: u32 { not @has(number) }
}

// Whether these are the bounds of ranges that rise, and neither touch nor are empty.
pub spec fn are_apart(bounds: [u32]) -> Bool { bounds.size % 2 == 0 and rises(bounds) }

// Makes an empty union for numbers below `limit`.
pub fn Union.new(limit: Size) -> Union {
  claim result.is_empty()

  // Sorting this many ranges takes about as long as reading an empty bitmap.
  Union { limit, keys: List.filled(max(limit / 2048, 16), 0) }
}

pub inline fn Union.add(edit self, range: Range) {
  require range.start < range.end
  claim every number: u32 {
    @has(number) == ((old self).has(number) or range.start <= number < range.end)
  }

  if @count >= @keys.size { @paint_keys() }
  @keys[@count] = key_of(range.start, range.end)
  @count += 1
}

pub inline fn Union.add_block(edit self, block: Block, bytes: [u8]) fails Malformed {
  claim if block.is_whole(bytes) { succeeds }
  claim if succeeds {
    every number: u32 {
      @has(number) == ((old self).has(number) or block.has(bytes, number))
    }
  }

  if @painted_count > 0 or @count + block.count > @keys.size { return @paint_block(block, bytes) }
  edit keys = @keys[..]
  var count = @count
  spec start = count
  spec earlier = keys[..count]
  block.each(bytes, range => {
    invariant start <= count <= keys.size and keys[..start] == earlier and are_ranges(keys[..count])
    invariant every number: u32 {
      keys_have(keys[..count], number)
        == (keys_have(earlier, number) or block.first_have(bytes, count - start, number))
    }

    keys[count] = key_of(range.start, range.end)
    count += 1
  })

  @count = count
}

// Writes the start and the end of each range of the union to the first of `bounds`, in rising
// order, and returns how many bounds that is. It leaves the union empty for reuse.
pub inline fn Union.drain(edit self) -> Size {
  claim result <= @bounds.size and are_apart(@bounds[..result])
  claim every number: u32 {
    covers(@bounds[..result], number) == (old self).has(number) and not @has(number)
  }

  if @painted_count > 0 { @drain_bitmap() } else { @drain_keys() }
}

// Returns how many numbers there are in the ranges that `drain` wrote.
pub inline fn count_covered(bounds: [u32]) -> Int {
  claim result == total_size(bounds, bounds.size / 2)

  var count = 0
  for n in 0..bounds.size / 2 { count += Int(bounds[2 * n + 1]) - bounds[2 * n] }

  count
}

pub spec fn total_size(bounds: [u32], few: Int) -> Int {
  decreases few

  if not 0 < few <= bounds.size / 2 { return 0 }
  total_size(bounds, few - 1) + bounds[2 * few - 1] - bounds[2 * few - 2]
}

inline fn key_of(start: u32, end: u32) -> u64 {
  claim start_of(result) == start and end_of(result) == end

  (u64(start) << 32) | end
}

inline fn range_of(key: u64) -> Range {
  claim result.start == start_of(key) and result.end == end_of(key)

  Range { start: u32(key >> 32), end: u32.wrap(key) }
}

inline fn Union.drain_keys(edit self) -> Size {
  proved require @painted_count == 0
  claim result <= @bounds.size and are_apart(@bounds[..result])
  claim every number: u32 {
    covers(@bounds[..result], number) == (old self).has(number) and not @has(number)
  }

  count = merge(edit @keys[..@count])
  @count = 0
  @bounds.grow_to(2 * count, 0)
  for i, key in @keys[..count] {
    @bounds[2 * i] = range_of(key).start
    @bounds[2 * i + 1] = range_of(key).end
  }

  proof keys_give_bounds(@keys[..count], @bounds[..2 * count])
  2 * count
}

// Moves the union of the ranges to the start of the list, and returns how many ranges it has.
inline fn merge(edit keys: [u64]) -> Size {
  proved require are_ranges(keys)
  claim result <= keys.size and are_merged(keys[..result])
  claim every number: u32 {
    keys_have(keys[..result], number) == keys_have(old keys, number)
  }

  if keys.size < 2 { return keys.size }
  numbers.sort_u64s(edit keys)
  spec sorted = keys
  proof sorting_keeps_ranges(old keys, sorted)

  // Whether a range joins the last one is hard to predict, so there's no branch on it.
  var last: Size = 0, start = range_of(keys[0]).start, end = range_of(keys[0]).end
  for i in 1..keys.size {
    invariant last < i and keys[i..] == sorted[i..]
    invariant start == start_of(keys[last]) and end == end_of(keys[last])
    invariant is_union_of(keys[..last + 1], sorted, i)

    range = range_of(keys[i])
    is_apart = u32(range.start > end)
    last += is_apart
    start = max(start, range.start * is_apart)
    end = max(end, range.end)
    keys[last] = key_of(start, end)
  }

  last + 1
}

simd fn Union.paint_keys(edit self) {
  claim @count == 0
  claim every number: u32 { @has(number) == (old self).has(number) }

  @prepare_to_paint(@count)
  count = replace(edit @count, 0)
  spec (words, long_keys) = (@bitmap, @long_keys)
  for i, key in @keys[..count] {
    invariant every number: u32 {
      is_painted(@bitmap, @long_keys, number)
        == (is_painted(words, long_keys, number) or keys_have(@keys[..i], number))
    }

    paint(edit @bitmap, edit @long_keys, range_of(key))
  }
}

simd fn Union.paint_block(edit self, block: Block, bytes: [u8]) fails Malformed {
  claim if block.is_whole(bytes) { succeeds }
  claim if succeeds {
    every number: u32 {
      @has(number) == ((old self).has(number) or block.has(bytes, number))
    }
  }

  @prepare_to_paint(block.count)
  spec (earlier, long_keys) = (@bitmap, @long_keys)
  edit words = @bitmap[..]
  block.each_nth(bytes, (_done, range) => {
    invariant every number: u32 {
      is_painted(words, @long_keys, number)
        == (is_painted(earlier, long_keys, number) or block.first_have(bytes, _done, number))
    }

    paint(edit words, edit @long_keys, range)
  })
}

inline fn Union.prepare_to_paint(edit self, count: Size) {
  claim @painted_count >= count and @count == old @count and @keys == old @keys
  claim every number: u32 {
    is_painted(@bitmap, @long_keys, number) == is_painted(old @bitmap, old @long_keys, number)
  }

  if @bitmap.is_empty() { @bitmap = List.filled((@limit / 64 + 2).round_up(64), 0) }
  if @long_keys.size > 2 * @merged_long_count + @keys.size { @merge_long_keys() }
  @painted_count += count
}

inline fn paint(edit words: [u64], edit long_keys: List<u64>, range: Range) {
  proved require range.start < range.end and are_ranges(long_keys)
  claim are_ranges(long_keys)
  claim every number: u32 {
    is_painted(words, long_keys, number)
      == (is_painted(old words, old long_keys, number) or range.start <= number < range.end)
  }

  size = Int(range.end) - range.start
  if not 1 <= size <= 64 { return long_keys.push(key_of(range.start, range.end)) }

  ones = u64.max_value() >> (64 - size)
  low = ones <<% (range.start % 64)
  words[range.start / 64 + 1] |= ones.rotate_left(range.start % 64) ^ low
  words[range.start / 64] |= low
  proof short_range_is_painted(old words, words, range.start, size)
}

fn Union.merge_long_keys(edit self) {
  claim every number: u32 {
    keys_have(@long_keys, number) == keys_have(old @long_keys, number)
  }

  @merged_long_count = merge(edit @long_keys)
  @long_keys.truncate(@merged_long_count)
}

fn Union.drain_bitmap(edit self) -> Size {
  claim result <= @bounds.size and are_apart(@bounds[..result])
  claim every number: u32 {
    covers(@bounds[..result], number) == (old self).has(number) and not @has(number)
  }

  @paint_keys()
  @merge_long_keys()
  spec words = @bitmap
  for i, key in @long_keys {
    invariant every number: u32 {
      is_set(@bitmap, number) == (is_set(words, number) or keys_have(@long_keys[..i], number))
    }

    paint_long(edit @bitmap, range_of(key))
  }

  @long_keys.clear()
  @merged_long_count = 0
  @bounds.grow_to(min(2 * replace(edit @painted_count, 0), @limit) + 8, 0)
  take_runs(edit @bitmap, edit @bounds)
}

// Takes a range that ends in a later word than it starts in.
inline fn paint_long(edit words: [u64], range: Range) {
  claim every number: u32 {
    is_set(words, number) == (is_set(old words, number) or range.start <= number < range.end)
  }

  Range { start, end } = range
  words[start / 64] |= u64.max_value() <<% (start % 64)
  words[start / 64 + 1..end / 64].fill(u64.max_value())
  words[end / 64] |= (u64(1) << (end % 64)) - 1
}

// Writes the bounds of each run of set bits, and clears it. It needs room for a few bounds more.
simd fn take_runs(edit bitmap: [u64], edit bounds: [u32]) -> Size {
  claim is_blank(bitmap) and result <= bounds.size and are_apart(bounds[..result])
  claim every number: u32 {
    covers(bounds[..result], number) == is_set(old bitmap, number)
  }

  var count: Size = 0, open_end = -1
  spec whole = bitmap
  for line in 0..bitmap.size.ceil_div(64) {
    // The words so far have been read off as runs, and the rest are as they were.
    invariant count <= bounds.size and are_runs(bounds[..count], open_end, whole, 64 * line)
    invariant every w in 64 * line..bitmap.size { bitmap[w] == whole[w] }

    spec was = bitmap
    first = 64 * line
    edit words = bitmap[first..first + 64]
    var occupied = masks.bitmask_x64(k => words[k] != 0)
    spec var done = 0
    while occupied != 0 {
      invariant 0 <= done <= 64 and count <= bounds.size
      invariant are_runs(bounds[..count], open_end, whole, first + done)
      invariant every j in 0..64 {
        has_bit(occupied, j) == (j >= done and whole[first + j] != 0)
      }

      invariant every j in 0..64 {
        words[j] == if j < done { 0 } else { whole[first + j] }
      }

      k = masks.first_set_bit(occupied)
      proof blank_words_add_no_runs(bounds[..count], open_end, whole, first + done, first + k)
      occupied = masks.clear_first_set_bit(occupied)
      word = replace(edit words[k], 0)
      spec (before, was_open) = (bounds[..count], open_end)
      add_runs(edit bounds, edit count, edit open_end, u32(64 * (first + k)), word)
      proof one_more_word(before, was_open, bounds[..count], open_end, whole, first + k)
      spec done = k + 1
    }

    proof blank_words_add_no_runs(bounds[..count], open_end, whole, first + done, first + 64)
    prove every w in 0..first { bitmap[w] == was[w] }
  }

  proof runs_cover_bitmap(bounds[..count], open_end, whole)
  count
}

// Adds the runs of one word, whose lowest bit stands for `base`.
inline fn add_runs(edit bounds: [u32], edit count: Size, edit open_end: Int, base: u32, word: u64) {
  proved require count <= bounds.size and (open_end != base or count > 0)
  claim count <= bounds.size and open_end == base + 64 * Int(has_bit(word, 63))
  claim bounds[..count] == with_word((old bounds)[..old count], old open_end == base, base, word)

  // A run that filled the previous word's top bit may go on in this one.
  goes_on = word & u64(open_end == base)
  changes = word ^ (word <<% 1) ^ goes_on
  count -= Int(goes_on)
  put_positions(edit bounds, count, base, changes)
  count += changes.count_ones()

  bounds[count] = base + 64
  count += Int(word >> 63)
  open_end = base + 64 * Int(word >> 63)
}

// Writes where each of the mask's bits is, from `start` on, and may write a few bounds more.
inline fn put_positions(edit bounds: [u32], start: Size, base: u32, mask: u64) {
  spec listed = set_bits.positions(mask, base)
  claim start + listed.size <= bounds.size
  claim bounds[..start + listed.size] == (old bounds)[..start] + listed

  var left = mask, at = start
  loop {
    invariant start <= at and every j in 0..min(start, bounds.size) { bounds[j] == (old bounds)[j] }
    invariant is_listed(bounds, start, at - start, listed, left, base)

    for i in at..at + 4 {
      invariant every j in 0..min(start, bounds.size) { bounds[j] == (old bounds)[j] }
      invariant is_listed(bounds, start, i - start, listed, left, base)

      spec before = bounds
      bounds[i] = base + u32(masks.first_set_bit(left))
      proof one_more_listed(before, bounds, start, i - start, listed, left, base)
      left = masks.clear_first_set_bit(left)
    }

    if left == 0 { break }
    at += 4
  }
}
