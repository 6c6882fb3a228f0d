// Why counts that are out of date, and searches of a sorted list, give the greedy picks.
part of cover

proof fn cut_is_count(numbers: [u32], limit: Int, at: Int) {
  require is_cut(numbers, limit, at)
  claim numbers.count(number => number < limit) == at
}

proof fn one_more_range(set: [Range], i: Int, numbers: [u32], start: Int, end: Int) {
  require is_in_order(set), 0 <= i < set.size
  require is_cut(numbers, set[i].start, start), is_cut(numbers, set[i].end, end)
  claim held(set[..i + 1], numbers).size == held(set[..i], numbers).size + end - start

  cut_is_count(numbers, set[i].start, start)
  cut_is_count(numbers, set[i].end, end)
}

spec fn is_split(numbers: [u32], set: [Range], taken: [u32], left: [u32]) -> Bool {
  rises(taken)
    and rises(left)
    and (every number: u32 {
      taken.has(number) == (numbers.has(number) and holds(set, number))
    })
    and every number: u32 {
      left.has(number) == (numbers.has(number) and not holds(set, number))
    }
}

proof fn one_more_split(
  numbers: [u32],
  set: [Range],
  i: Int,
  taken: [u32],
  left: [u32],
  start: Int,
  end: Int,
) {
  require is_in_order(set), 0 <= i < set.size, is_split(numbers, set[..i], taken, left)
  require is_cut(left, set[i].start, start), is_cut(left, set[i].end, end)
  claim start <= end
  claim is_split(numbers, set[..i + 1], taken + left[start..end], left[..start] + left[end..])
}

pub proof fn filter_rises(numbers: [u32], keeps: fn(u32) -> Bool) {
  require rises(numbers)
  claim rises(numbers.filter(keeps))
}

proof fn same_members(a: [u32], b: [u32]) {
  require rises(a), rises(b), every number: u32 { a.has(number) == b.has(number) }
  claim a == b
}

proof fn split_ends(numbers: [u32], set: [Range], taken: [u32], left: [u32]) {
  require rises(numbers), is_split(numbers, set, taken, left)
  claim taken == held(set, numbers) and left == numbers.filter(number => not holds(set, number))
  claim taken.size + left.size == numbers.size

  same_members(taken, held(set, numbers))
  same_members(left, numbers.filter(number => not holds(set, number)))
}

// Whether each set that has some of the numbers has a bid, and no bid is too low.
spec fn are_high_enough(bids: [Bid], sets: [List<Range>], numbers: [u32]) -> Bool {
  (every bid in bids {
    bid.set < sets.size and held(sets[bid.set], numbers).size <= bid.count
  })
    and every set in 0..sets.size {
      held(sets[set], numbers).size == 0 or any bid in bids { bid.set == set }
    }
}

proof fn counts_fall(sets: [List<Range>], was_left: [u32], picked: Int, left: [u32]) {
  require 0 <= picked < sets.size,
    left == was_left.filter(number => not holds(sets[picked], number))
  claim held(sets[picked], left).size == 0
  claim every set in sets { held(set, left).size <= held(set, was_left).size }
}

proof fn one_more_list(numbers: [u32], lists: [List<u32>], last: List<u32>) {
  claim without(numbers, lists + [last])
    == without(numbers, lists).filter(number => not last.has(number))
}

proof fn one_more_pick(
  sets: [List<Range>],
  numbers: [u32],
  earlier: [Pick],
  was_left: [u32],
  pick: Pick,
  left: [u32],
) {
  require rises(was_left),
    are_greedy(sets, numbers, earlier, was_left),
    is_pick(sets, was_left, pick)
  require left == was_left.filter(number => not holds(sets[pick.set], number))
  claim rises(left) and are_greedy(sets, numbers, earlier + [pick], left)

  set = sets[pick.set]
  were_taken = earlier.map(each_pick => each_pick.taken)
  filter_rises(was_left, number => not holds(set, number))
  filter_same(was_left, number => not holds(set, number), number => not pick.taken.has(number))
  one_more_list(numbers, were_taken, pick.taken)
}
