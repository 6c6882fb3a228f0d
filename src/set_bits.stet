// Lists a word's set bits, a few at a time. Writing a few positions, wanted or not, is quicker than
// guessing how many there are.
import masks

// The position of each set bit, counted from `base`, in rising order.
pub spec fn positions(mask: u64, base: Int) -> [Int] {
  decreases mask
  claim result.size == mask.count_ones()

  if mask == 0 { return [] }
  [base + masks.first_set_bit(mask)] + positions(masks.clear_first_set_bit(mask), base)
}

// What's left to list after the first few.
pub spec fn after(listed: [Int], few: Int) -> [Int] { listed[min(max(few, 0), listed.size)..] }
