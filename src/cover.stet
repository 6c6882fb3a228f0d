// Shares numbers out among sets, each time to the set that has the most of those that are left.
// The numbers are in rising order, and so are each set's ranges, which don't overlap.
import ./ranges { Range }

// The position of a set, and the numbers that it took.
pub data Pick { set: Size, taken: List<u32> }

// Picks sets until none has a number that's left. Of those that tie, it picks the first.
pub fn greedy(sets: [List<Range>], edit left: List<u32>) -> List<Pick> {
  // A set's count can only fall, so it's counted again only when its old count is the best.
  var bids =
    Heap.of(List.filled_by(sets.size, set => Bid { set, count: count_in(sets[set], left) }), beats)
  var picks = List<Pick>()
  while not left.is_empty() and bids.pop(beats) is some(bid) {
    count = count_in(sets[bid.set], left)
    if count == 0 { continue }
    if count < bid.count {
      bids.push(Bid { set: bid.set, count }, beats)
    } else {
      picks.push(Pick { set: bid.set, taken: take_out(sets[bid.set], edit left) })
    }
  }

  picks
}

// How many numbers a set had when it was last counted.
data Bid { set: Size, count: Int }

fn beats(a: Bid, b: Bid) -> Bool { a.count > b.count or (a.count == b.count and a.set < b.set) }

// Returns the ranges that have some of the numbers, which are all that a pick needs of a set.
pub fn narrowed(set: [Range], numbers: [u32]) -> List<Range> {
  var kept = List<Range>(), passed: Size = 0
  for range in set {
    // A wide failure has far more ranges than there are numbers, so most need no search.
    if passed < numbers.size and numbers[passed] < range.start {
      passed = count_below(numbers, range.start)
    }

    if passed < numbers.size and numbers[passed] < range.end { kept.push(range) }
  }

  kept
}

fn count_below(numbers: [u32], limit: u32) -> Int {
  numbers.partition_point(number => number < limit)
}

fn count_in(set: [Range], numbers: [u32]) -> Int {
  set.sum(range => count_below(numbers, range.end) - count_below(numbers, range.start))
}

fn take_out(set: [Range], edit left: List<u32>) -> List<u32> {
  var taken = List<u32>()
  for range in set {
    (start, end) = (count_below(left, range.start), count_below(left, range.end))
    taken.extend(left[start..end])
    left.remove_range(start, end)
  }

  taken
}
