// Shares numbers out among sets, each time to the set that has the most of those that are left.
// The numbers are in rising order, and so are each set's ranges, which don't overlap.
part proofs/covering

import ./ranges { Range, rises }
import ./remaining { Remaining, count_below, is_cut }

// The position of a set, and the numbers that it took.
pub data Pick { set: Size, taken: List<u32> }

// Picks sets until none has a number that's left. Of those that tie, it picks the first.
pub fn greedy(sets: [List<Range>], edit left: List<u32>) -> List<Pick> {
  spec is_sound = rises(old left) and every set in sets { is_in_order(set) }
  claim every pick in result { pick.set < sets.size }
  claim if is_sound { are_greedy(sets, old left, result, left) }
  claim if is_sound {
    every set in sets { held(set, left).size == 0 }
  }

  // A set's count can only fall, so it's counted again only when its old count is the best.
  var rest = Remaining(left), rest_count = Int(left.size)
  var bids =
    Heap.of(List.filled_by(sets.size, set => Bid { set, count: count_in(sets[set], rest) }), beats)
  var picks = List<Pick>()
  while rest_count > 0 and bids.pop(beats) is some(bid) {
    invariant every pick in picks { pick.set < sets.size }
    invariant is_heap(bids.items(), beats)
    invariant if is_sound { rest.is_sound() and rest_count == rest.numbers().size }
    invariant if is_sound {
      rises(rest.numbers()) and are_greedy(sets, left, picks, rest.numbers())
    }

    invariant if is_sound { are_high_enough(bids.items(), sets, rest.numbers()) }

    count = count_in(sets[bid.set], rest)
    if count == 0 { continue }
    if count < bid.count {
      bids.push(Bid { set: bid.set, count }, beats)
    } else {
      spec (was_left, earlier) = (rest.numbers(), picks)
      prove if is_sound { is_best(sets, was_left, bid.set) }
      pick = Pick { set: bid.set, taken: take_out(sets[bid.set], edit rest) }
      proof if is_sound {
        one_more_pick(sets, left, earlier, was_left, pick, rest.numbers())
        counts_fall(sets, was_left, bid.set, rest.numbers())
      }

      rest_count -= pick.taken.size
      picks.push(pick)
    }
  }

  left.clear()
  rest.take_out(0, rest_count, edit left)
  picks
}

// How many numbers a set had when it was last counted.
data Bid { set: Size, count: Int }

fn beats(a: Bid, b: Bid) -> Bool { a.count > b.count or (a.count == b.count and a.set < b.set) }

// Returns the ranges that have some of the numbers, which are all that a pick needs of a set.
pub fn narrowed(set: [Range], numbers: [u32]) -> List<Range> {
  claim if rises(numbers) and is_in_order(set) { is_narrowing(result, set, numbers) }

  var kept = List<Range>(), passed: Size = 0
  for i, range in set {
    invariant passed <= numbers.size
    invariant if rises(numbers) and is_in_order(set) {
      is_narrowing(kept, set[..i], numbers)
        and (every earlier in kept {
          every j in i..set.size { earlier.end <= set[j].start }
        })
        and every k in 0..passed {
          every j in i..set.size { numbers[k] < set[j].start }
        }
    }

    // A wide failure has far more ranges than there are numbers, so most need no search.
    if passed < numbers.size and numbers[passed] < range.start {
      passed = count_below(numbers, range.start)
    }

    if passed < numbers.size and numbers[passed] < range.end { kept.push(range) }
  }

  kept
}

fn count_in(set: [Range], left: Remaining) -> Int {
  spec is_sound = left.is_sound() and is_in_order(set)
  claim if is_sound { result == held(set, left.numbers()).size }

  var count = 0
  for i, range in set {
    (start, end) = (left.count_below(range.start), left.count_below(range.end))
    proof if is_sound { one_more_range(set, i, left.numbers(), start, end) }
    count += end - start
  }

  count
}

fn take_out(set: [Range], edit left: Remaining) -> List<u32> {
  spec before = (old left).numbers()
  spec is_sound = (old left).is_sound() and rises(before) and is_in_order(set)
  claim if is_sound {
    left.is_sound()
      and result == held(set, before)
      and result.size + left.numbers().size == before.size
      and left.numbers() == before.filter(number => not holds(set, number))
  }

  var taken = List<u32>()
  for i, range in set {
    // The numbers that the ranges so far hold have moved, and both lists still rise.
    invariant if is_sound {
      left.is_sound() and is_split(before, set[..i], taken, left.numbers())
    }

    (start, end) = (left.count_below(range.start), left.count_below(range.end))
    spec (was_taken, was_left) = (taken, left.numbers())
    left.take_out(start, end, edit taken)
    proof if is_sound {
      one_more_split(before, set, i, was_taken, was_left, start, end)
    }
  }

  proof if is_sound { split_ends(before, set, taken, left.numbers()) }
  taken
}

pub spec fn is_in_order(set: [Range]) -> Bool {
  every j in 0..set.size {
    set[j].start <= set[j].end and every i in 0..j { set[i].end <= set[j].start }
  }
}

pub spec fn holds(set: [Range], number: Int) -> Bool {
  any range in set { range.start <= number < range.end }
}

pub spec fn held(set: [Range], numbers: [u32]) -> [u32] {
  numbers.filter(number => holds(set, number))
}

pub spec fn is_narrowing(kept: [Range], set: [Range], numbers: [u32]) -> Bool {
  is_in_order(kept) and every number in numbers { holds(kept, number) == holds(set, number) }
}

// The numbers that are in none of the lists.
pub spec fn without(numbers: [u32], lists: [List<u32>]) -> [u32] {
  numbers.filter(number => not lists.any(list => list.has(number)))
}

// Whether the set has some of the numbers, more than those before it, and as many as any.
pub spec fn is_best(sets: [List<Range>], numbers: [u32], best: Int) -> Bool {
  0 <= best < sets.size and held(sets[best], numbers).size > 0 and every set in 0..sets.size {
    held(sets[set], numbers).size + Int(set < best) <= held(sets[best], numbers).size
  }
}

pub spec fn is_pick(sets: [List<Range>], numbers: [u32], pick: Pick) -> Bool {
  is_best(sets, numbers, pick.set) and pick.taken == held(sets[pick.set], numbers)
}

pub spec fn are_greedy(sets: [List<Range>], numbers: [u32], picks: [Pick], left: [u32]) -> Bool {
  taken = picks.map(pick => pick.taken)
  left == without(numbers, taken)
    and every i, pick in picks { is_pick(sets, without(numbers, taken[..i]), pick) }
}
