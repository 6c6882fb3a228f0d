// Says what it is to list a word's set bits, for the claims of loops that write a few positions at
// a time, wanted or not. None of this is built into the program.
import masks

// The position of each set bit, counted from `base`, in rising order.
pub spec fn positions(mask: u64, base: Int) -> [Int] {
  decreases mask
  claim result.size == mask.count_ones()

  if mask == 0 { return [] }
  [base + masks.first_set_bit(mask)] + positions(masks.clear_first_set_bit(mask), base)
}

// What's left to list after the first few.
spec fn after(listed: [Int], few: Int) -> [Int] { listed[min(max(few, 0), listed.size)..] }

// Whether the first few positions are written from `start` on, and `left` has the others.
pub spec fn is_listed(
  written: [Int],
  start: Int,
  few: Int,
  listed: [Int],
  left: u64,
  base: Int,
) -> Bool {
  0 <= start
    and 0 <= few
    and (few == 0 or start + few <= written.size)
    and positions(left, base) == after(listed, few)
    and every j in 0..min(few, listed.size) { written[start + j] == listed[j] }
}

pub proof fn one_more_listed(
  before: [Int],
  after: [Int],
  start: Int,
  few: Int,
  listed: [Int],
  left: u64,
  base: Int,
) {
  require is_listed(before, start, few, listed, left, base),
    start + few < before.size,
    after.size == before.size
  require after[start + few] == base + masks.first_set_bit(left),
    every j in 0..start + few { after[j] == before[j] }
  claim is_listed(after, start, few + 1, listed, masks.clear_first_set_bit(left), base)

  cases left == 0
}
