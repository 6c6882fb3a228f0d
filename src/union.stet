// Merges ranges that come in any order, and may overlap, into the fewest that cover the same
// numbers. A few are sorted. Many are painted on a bitmap, whose runs are then read off.
import masks
import sorted/numbers
import ./ranges { Block, Malformed, Range }

pub type Union {
  limit: Size,
  keys: List<u64>,  // The first `count` are ranges that haven't been painted. See `key_of`.
  count: Size = 0,
  painted_count: Size = 0,
  bitmap: List<u64> = [],

  // Ranges that cover many words. They're merged first, so that no word is filled again and again.
  long_keys: List<u64> = [],
  merged_long_count: Size = 0,
  bounds: List<u32> = [],
}

// Makes an empty union for numbers below `limit`.
pub fn Union.new(limit: Size) -> Union {
  // Sorting this many ranges takes about as long as reading an empty bitmap.
  Union { limit, keys: List.filled(max(limit / 2048, 16), 0) }
}

pub inline fn Union.add(edit self, range: Range) {
  if @count >= @keys.size { @paint_keys() }
  @keys[@count] = key_of(range.start, range.end)
  @count += 1
}

pub inline fn Union.add_block(edit self, block: Block, bytes: [u8]) fails Malformed {
  if @painted_count > 0 or @count + block.count > @keys.size { return @paint_block(block, bytes) }
  edit keys = @keys[..]
  var count = @count
  block.each(bytes, range => {
    keys[count] = key_of(range.start, range.end)
    count += 1
  })

  @count = count
}

// Returns the start and the end of each range of the union, in rising order, and leaves it empty
// for reuse.
pub inline fn Union.drain(edit self) -> edit [u32] {
  size = if @painted_count > 0 { @drain_bitmap() } else { @drain_keys() }
  @bounds[..size]
}

inline fn key_of(start: u32, end: u32) -> u64 { (u64(start) << 32) | end }

inline fn range_of(key: u64) -> Range { Range { start: u32(key >> 32), end: u32.wrap(key) } }

// This and `drain_bitmap` return how many bounds they wrote.
inline fn Union.drain_keys(edit self) -> Size {
  count = merge(edit @keys[..@count])
  @count = 0
  @bounds.grow_to(2 * count, 0)
  for i, key in @keys[..count] {
    @bounds[2 * i] = range_of(key).start
    @bounds[2 * i + 1] = range_of(key).end
  }

  2 * count
}

// Moves the union of the ranges to the start of the list, and returns how many ranges it has.
inline fn merge(edit keys: [u64]) -> Size {
  if keys.size < 2 { return keys.size }
  numbers.sort_u64s(edit keys)

  // Whether a range joins the last one is hard to predict, so there's no branch on it.
  var last: Size = 0, start = range_of(keys[0]).start, end = range_of(keys[0]).end
  for i in 1..keys.size {
    range = range_of(keys[i])
    is_apart = u32(range.start > end)
    last += is_apart
    start = max(start, range.start * is_apart)
    end = max(end, range.end)
    keys[last] = key_of(start, end)
  }

  last + 1
}

simd fn Union.paint_keys(edit self) {
  count = replace(edit @count, 0)
  @prepare_to_paint(count)
  for key in @keys[..count] { paint(edit @bitmap, edit @long_keys, range_of(key)) }
}

simd fn Union.paint_block(edit self, block: Block, bytes: [u8]) fails Malformed {
  @prepare_to_paint(block.count)
  edit words = @bitmap[..]
  block.each(bytes, range => paint(edit words, edit @long_keys, range))
}

inline fn Union.prepare_to_paint(edit self, count: Size) {
  if @bitmap.is_empty() { @bitmap = List.filled((@limit / 64 + 2).round_up(64), 0) }
  if @long_keys.size > 2 * @merged_long_count + @keys.size { @merge_long_keys() }
  @painted_count += count
}

inline fn paint(edit words: [u64], edit long_keys: List<u64>, range: Range) {
  size = Int(range.end) - range.start
  if not 1 <= size <= 64 { return long_keys.push(key_of(range.start, range.end)) }

  ones = u64.max_value() >> (64 - size)
  low = ones <<% (range.start % 64)
  words[range.start / 64 + 1] |= ones.rotate_left(range.start % 64) ^ low
  words[range.start / 64] |= low
}

fn Union.merge_long_keys(edit self) {
  @merged_long_count = merge(edit @long_keys)
  @long_keys.truncate(@merged_long_count)
}

fn Union.drain_bitmap(edit self) -> Size {
  @paint_keys()
  @merge_long_keys()
  for key in @long_keys {
    Range { start, end } = range_of(key)
    @bitmap[start / 64] |= u64.max_value() <<% (start % 64)
    @bitmap[start / 64 + 1..end / 64].fill(u64.max_value())
    @bitmap[end / 64] |= (u64(1) << (end % 64)) - 1
  }

  @long_keys.clear()
  @merged_long_count = 0
  @bounds.grow_to(min(2 * replace(edit @painted_count, 0), @limit) + 8, 0)
  take_runs(edit @bitmap, edit @bounds)
}

// Writes the bounds of each run of set bits, and clears it. It needs room for a few bounds more.
simd fn take_runs(edit bitmap: [u64], edit bounds: [u32]) -> Size {
  var count: Size = 0, open_end = -1
  for first in 0..bitmap.size by 64 {
    edit words = bitmap[first..first + 64]
    var occupied = masks.bitmask_x64(k => words[k] != 0)
    while occupied != 0 {
      k = masks.first_set_bit(occupied)
      occupied = masks.clear_first_set_bit(occupied)
      word = replace(edit words[k], 0)
      base = u32(64 * (first + k))

      // A run that filled the previous word's top bit may go on in this one.
      goes_on = word & u64(open_end == base)
      var changes = word ^ (word <<% 1) ^ goes_on, at = count - Int(goes_on)
      count = at + changes.count_ones()
      loop {
        for edit bound in bounds[at..at + 4] {
          bound = base + u32(masks.first_set_bit(changes))
          changes = masks.clear_first_set_bit(changes)
        }

        if changes == 0 { break }
        at += 4
      }

      bounds[count] = base + 64
      count += Int(word >> 63)
      open_end = base + 64 * Int(word >> 63)
    }
  }

  count
}
