// Merges labels without unpacking them, where a few ranges cover nearly all the rest. A service's
// label may be scattered through a cluster's one range, and each host that they share needs both.
import ./ranges { Malformed, Range }
import ./records { Label }
import ./union { Union }

// The range that a label has come to.
data Cursor { label: Size, range: Range }

fn starts_first(a: Cursor, b: Cursor) -> Bool { a.range.start < b.range.start }

// Adds the labels' ranges in rising order, and leaps over those that an earlier one covers. If that
// takes too many searches, it returns false, and may have added only some.
pub fn try_to_add(edit union: Union, labels: [Label], max_searches: Int) -> Bool fails Malformed {
  spec are_whole = every label in labels { label.is_whole() }
  claim if are_whole { succeeds and adds_only(old union, union, labels) }
  claim if are_whole and succeeds and result {
    every label in labels {
      every number: u32 { union.has(number) or not label.has(number) }
    }
  }

  starts = List.filled_by(labels.size, label => Cursor { label, range: Range { start: 0, end: 0 } })
  var cursors = Heap.of(starts, starts_first), added_end = u32(0)
  for _ in 0..max_searches {
    invariant is_heap(cursors.items(), starts_first)
    invariant every cursor in cursors.items() { cursor.label < labels.size }
    invariant if are_whole {
      adds_only(old union, union, labels)
        and (every cursor in cursors.items() { labels[cursor.label].has_all(cursor.range) })
        and every label in 0..labels.size {
          every number: u32 {
            union.has(number)
              or not labels[label].has(number)
              or (number >= added_end and is_ahead(cursors.items(), label, number))
          }
        }
    }

    Cursor { label, range } = cursors.pop(starts_first) else break
    if range.end > added_end {
      union.add(range)
      added_end = range.end
    }

    if labels[label].find_next(added_end) is some(next) {
      cursors.push(Cursor { label, range: next }, starts_first)
    }
  }

  cursors.is_empty()
}

// Whether the union has lost nothing, and has gained only numbers that the labels have.
pub spec fn adds_only(before: Union, after: Union, labels: [Label]) -> Bool {
  every number: u32 {
    before.has(number) == after.has(number)
      or (after.has(number) and any label in labels { label.has(number) })
  }
}

// Whether the label's cursor has yet to pass the number.
spec fn is_ahead(cursors: [Cursor], label: Int, number: u32) -> Bool {
  any cursor in cursors { cursor.label == label and cursor.range.start <= number }
}
