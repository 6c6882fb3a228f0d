// Why a union's ranges are right, whether they're sorted or painted.
part of union

spec fn start_of(key: u64) -> Int { key / (1 << 32) }

spec fn end_of(key: u64) -> Int { key % (1 << 32) }

spec fn are_ranges(keys: [u64]) -> Bool {
  every key in keys { start_of(key) < end_of(key) }
}

spec fn keys_have(keys: [u64], number: Int) -> Bool {
  any key in keys { start_of(key) <= number < end_of(key) }
}

// Sorting

spec fn are_merged(keys: [u64]) -> Bool {
  are_ranges(keys) and every j in 0..keys.size {
    every i in 0..j { end_of(keys[i]) < start_of(keys[j]) }
  }
}

spec fn are_in_order(keys: [u64]) -> Bool {
  are_ranges(keys) and every i in 1..keys.size { start_of(keys[i - 1]) <= start_of(keys[i]) }
}

proof fn sorting_keeps_ranges(before: [u64], after: [u64]) {
  require are_ranges(before), is_permutation(after, before)
  require every i in 1..after.size { after[i - 1] <= after[i] }
  claim are_in_order(after)
  claim every number: u32 { keys_have(after, number) == keys_have(before, number) }
}

// Whether `merged` is the union of the first few of the sorted keys.
spec fn is_union_of(merged: [u64], sorted: [u64], few: Int) -> Bool {
  0 < few <= sorted.size
    and merged.size > 0
    and are_merged(merged)
    and start_of(merged[merged.size - 1]) <= start_of(sorted[few - 1])
    and every number: u32 {
      keys_have(merged, number) == keys_have(sorted[..few], number)
    }
}

proof fn keys_give_bounds(keys: [u64], bounds: [u32]) {
  require are_merged(keys), bounds.size == 2 * keys.size
  require every j in 0..keys.size {
    bounds[2 * j] == start_of(keys[j]) and bounds[2 * j + 1] == end_of(keys[j])
  }

  claim are_apart(bounds)
  claim every number: u32 { covers(bounds, number) == keys_have(keys, number) }
}

// Painting

spec fn is_set(words: [u64], number: Int) -> Bool {
  0 <= number < 64 * words.size and has_bit(words[number / 64], number % 64)
}

spec fn is_blank(words: [u64]) -> Bool {
  every word in words { word == 0 }
}

spec fn is_painted(words: [u64], long_keys: [u64], number: Int) -> Bool {
  is_set(words, number) or keys_have(long_keys, number)
}

proof fn short_range_has_bits(shift: Int, size: Int, k: Int) {
  require 0 <= shift < 64, 1 <= size <= 64, 0 <= k < 64

  spec ones = u64.max_value() >> (64 - size)
  claim has_bit(ones <<% shift, k) == (shift <= k < shift + size)
  claim has_bit(ones.rotate_left(shift) ^ (ones <<% shift), k) == (64 + k < shift + size)
}

proof fn short_range_is_painted(before: [u64], after: [u64], start: u32, size: Int) {
  require 1 <= size <= 64, start / 64 + 1 < before.size, after.size == before.size

  spec ones = u64.max_value() >> (64 - size)
  spec low = ones <<% (start % 64)
  spec high = ones.rotate_left(start % 64) ^ low

  require after[start / 64] == before[start / 64] | low,
    after[start / 64 + 1] == before[start / 64 + 1] | high
  require every w in 0..after.size {
    w == start / 64 or w == start / 64 + 1 or after[w] == before[w]
  }

  claim every number: u32 {
    is_set(after, number) == (is_set(before, number) or start <= number < start + size)
  } by {
    short_range_has_bits(start % 64, size, number % 64)
  }
}

// Reading off the runs

// Each bound starts a run or ends one, in turn. The last run may still be open.
spec fn is_inside(bounds: [Int], number: Int) -> Bool {
  last = bounds.last() else return false
  if last <= number { bounds.size % 2 == 1 } else { is_inside(bounds[..bounds.size - 1], number) }
}

spec fn rises_up_to(bounds: [Int], most: Int) -> Bool {
  every j in 0..bounds.size {
    bounds[j] <= most and every i in 0..j { bounds[i] < bounds[j] }
  }
}

spec fn ends_at(bounds: [Int], end: Int) -> Bool {
  bounds.size > 0 and bounds[bounds.size - 1] == end
}

// Whether the bounds trace the bits of the bitmap that come before `end`.
spec fn traces(bounds: [Int], words: [u64], end: Int) -> Bool {
  rises_up_to(bounds, end)
    and every number in 0..end { is_inside(bounds, number) == is_set(words, number) }
}

// Whether these are the runs of the first few words.
spec fn are_runs(bounds: [Int], open_end: Int, words: [u64], few: Int) -> Bool {
  0 <= few <= words.size
    and bounds.size % 2 == 0
    and traces(bounds, words, 64 * few)
    and open_end <= 64 * few
    and (open_end == 64 * few) == ends_at(bounds, 64 * few)
}

spec fn with_word(bounds: [Int], is_open: Bool, base: Int, word: u64) -> [Int] {
  goes_on = word & u64(is_open)
  bounds[..max(bounds.size - Int(goes_on), 0)]
    + set_bits.positions(word ^ (word <<% 1) ^ goes_on, base)
    + if has_bit(word, 63) { [base + 64] } else { [] }
}

proof fn blank_words_add_no_runs(bounds: [Int], open_end: Int, words: [u64], few: Int, more: Int) {
  require are_runs(bounds, open_end, words, few), few <= more <= words.size
  require every w in few..more { words[w] == 0 }
  claim are_runs(bounds, open_end, words, more)
}

proof fn one_more_bound(bounds: [Int], words: [u64], end: Int) {
  require traces(bounds, words, end), not ends_at(bounds, end)
  claim traces(bounds + [end], words, end)
}

proof fn one_more_bit(bounds: [Int], words: [u64], end: Int) {
  require traces(bounds, words, end), (bounds.size % 2 == 1) == is_set(words, end)
  claim traces(bounds, words, end + 1) and not ends_at(bounds, end + 1)
}

// `left` has each bit from the kth on that differs from the one before it.
proof fn changes_trace_word(bounds: [Int], left: u64, words: [u64], w: Int, k: Int) {
  require 0 <= w < words.size, 0 <= k <= 64, traces(bounds, words, 64 * w + k)

  spec is_open = bounds.size % 2 == 1

  require every j in 0..k { not has_bit(left, j) }
  require k == 64 or has_bit(left, k) == (has_bit(words[w], k) != is_open)
  require every j in k + 1..64 {
    has_bit(left, j) == (has_bit(words[w], j) != has_bit(words[w], j - 1))
  }

  require not ends_at(bounds, 64 * w + k) or (k == 0 and not has_bit(left, 0))
  require k < 64 or is_open == has_bit(words[w], 63)
  decreases 64 - k

  spec all = bounds + set_bits.positions(left, 64 * w)
  claim traces(all, words, 64 * w + 64) and not ends_at(all, 64 * w + 64)
  claim (all.size % 2 == 1) == has_bit(words[w], 63)

  if k == 64 {
    prove masks.first_set_bit(left) == 64
  } else {
    if has_bit(left, k) {
      prove masks.first_set_bit(left) == k
      rest = masks.clear_first_set_bit(left)
      one_more_bound(bounds, words, 64 * w + k)
      one_more_bit(bounds + [64 * w + k], words, 64 * w + k)
      changes_trace_word(bounds + [64 * w + k], rest, words, w, k + 1)
    } else {
      changes_trace_word(bounds, left, words, w, k + 1)
    }
  }
}

proof fn changes_have_bits(word: u64, is_open: Bool) {
  spec goes_on = word & u64(is_open)
  spec changes = word ^ (word <<% 1) ^ goes_on
  claim goes_on == Int(is_open and has_bit(word, 0))
  claim has_bit(changes, 0) == (has_bit(word, 0) and not is_open)
  claim every j in 1..64 {
    has_bit(changes, j) == (has_bit(word, j) != has_bit(word, j - 1))
  }
}

proof fn one_more_word(
  before: [Int],
  was_open: Int,
  after: [Int],
  open_end: Int,
  words: [u64],
  w: Int,
) {
  require are_runs(before, was_open, words, w), w < words.size
  require after == with_word(before, was_open == 64 * w, 64 * w, words[w])
  require open_end == 64 * w + 64 * Int(has_bit(words[w], 63))
  claim are_runs(after, open_end, words, w + 1)

  changes_have_bits(words[w], was_open == 64 * w)
  goes_on = words[w] & u64(was_open == 64 * w)
  changes = words[w] ^ (words[w] <<% 1) ^ goes_on
  kept = before[..before.size - Int(goes_on)]
  prove every number in 0..64 * w { is_inside(kept, number) == is_inside(before, number) }

  changes_trace_word(kept, changes, words, w, 0)
  all = kept + set_bits.positions(changes, 64 * w)
  one_more_bound(all, words, 64 * w + 64)
}

proof fn inside_is_covered(bounds: [u32], number: Int) {
  require are_apart(bounds)
  decreases bounds.size
  claim is_inside(bounds, number) == covers(bounds, number)

  if bounds.size > 0 {
    rest = bounds[..bounds.size - 2]
    inside_is_covered(rest, number)
  }
}

proof fn runs_cover_bitmap(bounds: [u32], open_end: Int, words: [u64]) {
  require are_runs(bounds, open_end, words, words.size)
  claim are_apart(bounds)
  claim every number: u32 { covers(bounds, number) == is_set(words, number) } by {
    inside_is_covered(bounds, number)
  }
}
