const limit = 4096

// A record whose label has the numbers that are marked, of which there has to be one.
fn record_of(is_held: [Bool]) -> List<u8> {
  var bounds = List<u32>(), record = List<u8>()
  for number, held in is_held + [false] {
    if held == (bounds.size % 2 == 0) { bounds.push(u32(number)) }
  }

  records.put(edit record, 2, Range { start: 0, end: 1 }, [], 1, bounds)
  record + List.filled(ranges.padding, u8(0xff))
}

// Returns whether the try succeeded, and which numbers it added.
fn tried(sets: [List<Bool>], max_searches: Int) -> (Bool, List<Bool>) {
  packed = sets.map(record_of)
  var labels = List<Label>(), union = Union(limit), is_held = List.filled(limit, false)
  for record in packed { labels.push(Label(record, 2)) }
  is_done = try_to_add(edit union, labels, max_searches)
  count = union.drain()
  for pair in union.bounds[..count].chunks(2) { is_held[pair[0]..pair[1]].fill(true) }
  (is_done, is_held)
}

// Every `step`th number, and all those of one stretch.
fn striped(step: Int, start: Int, size: Int) -> List<Bool> {
  List.filled_by(limit, number => number % step == step - 1 or 0 <= number - start < size)
}

fn merged(sets: [List<Bool>]) -> List<Bool> {
  List.filled_by(limit, number => sets.any(set => set[number]))
}

test "labels that cover each other's scattered ranges take a few searches" {
  sets = [striped(2, 0, limit / 2), striped(3, limit / 2, limit / 2)]
  expect tried(sets, 6) == (true, List.filled(limit, true))
}

test "a try adds all the numbers, or else says so and adds no others" (
  shapes: [(u8, u8, u8); 4],
  count: u8,
  few_searches: u8,
) {
  sets = shapes[..count % 5].map(((step, start, size)) => {
    striped(Int(step) + 1, 16 * Int(start), 15 * Int(size))
  })

  expected = merged(sets)
  expect tried(sets, 4 * limit) == (true, expected)

  (is_done, added) = tried(sets, few_searches)
  expect if is_done { added == expected } else { merged([added, expected]) == expected }
}
