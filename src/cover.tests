// Each bit that's set is a number.
fn numbers_of(bits: u16) -> List<u32> {
  List.filled_by(16, number => u32(number)).filter(number => (bits >> number) & 1 == 1)
}

fn ranges_of(numbers: [u32]) -> List<Range> {
  var set = List<Range>()
  for number in numbers {
    if edit set.last() is some(range) and range.end == number {
      range.end += 1
    } else {
      set.push(Range { start: number, end: number + 1 })
    }
  }

  set
}

fn picked(sets: [List<u32>], take left: List<u32>) -> (List<Pick>, List<u32>) {
  picks = greedy(sets.map(set => narrowed(ranges_of(set), left)), edit left)
  (picks, left)
}

// Counts every set again for each pick.
fn plainly_picked(sets: [List<u32>], take left: List<u32>) -> (List<Pick>, List<u32>) {
  var picks = List<Pick>()
  loop {
    var best = Pick { set: 0, taken: [] }
    for set, members in sets {
      taken = left.filter(number => members.has(number))
      if taken.size > best.taken.size { best = Pick { set, taken } }
    }

    if best.taken.is_empty() { return (picks, left) }
    left.retain(number => not best.taken.has(number))
    picks.push(best)
  }
}

test "a set that has lost numbers ties by its position, and not by what it had" {
  expect picked([[5, 7], [1, 2, 5, 6], [0, 1, 2, 3, 4]], [0, 1, 2, 3, 4, 5, 6, 7, 9])
    == (
      [
        Pick { set: 2, taken: [0, 1, 2, 3, 4] },
        Pick { set: 0, taken: [5, 7] },
        Pick { set: 1, taken: [6] },
      ],
      [9],
    )
}

// Masking one drawn set by another makes small ones, which need more picks.
test "the picks are those of a plain search" (masks: List<(u16, u16)>, missing: u16) {
  sets = masks.map(((a, b)) => numbers_of(a & b))
  numbers = numbers_of(~missing)
  expect picked(sets, numbers) == plainly_picked(sets, numbers)
}
