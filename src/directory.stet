// Sorts the systems' names, and packs them in cells.
import parallel
import sorted/numbers
import ./cells { Cells, keys_per_cell }
import ./names { Names, Stored }

const lookahead = 16

pub data Directory {
  cells: Cells = Cells {},
  keys: List<Size>,  // Of each system's name.
}

// Each core sorts and packs about `part_size` names at a time.
pub fn Directory.new(names: Names, part_size: Size = 1 << 13) -> Directory {
  var order = names.all()
  runs = divide(names, edit order, part_size)
  parts = parallel.map_parts(edit order, [0] + runs.map(run => run.end), (i, edit part) => {
    sort(names, edit part, runs[i].depth)
    pack(names, part)
  })

  var directory = Directory { keys: List.filled(names.count(), 0) }
  directory.cells.bytes.reserve_exact(parts.sum(part => Int(part.cells.bytes.size)))
  for part in take parts {
    first_key = directory.cells.count() * keys_per_cell
    for (system, key) in part.keys { directory.keys[system] = first_key + key }
    directory.cells.append(part.cells)
  }

  directory
}

// Names that are in the right place as a whole, and agree in their first `depth` bytes.
data Run { start: Int, end: Int, depth: Size }

// Sorts just enough to cut the names into runs of at most `part_size`, which it returns in order.
fn divide(names: Names, edit order: [Stored], part_size: Size) -> List<Run> {
  var small = List<Run>(), large: List<Run> = [Run { start: 0, end: order.size, depth: 0 }]
  while not large.is_empty() {
    bounds = large.flat_map(run => [run.start, run.end])
    found = parallel
      .map_parts(edit order, bounds, (i, edit part) => {
        if i % 2 == 0 { cut(names, edit part, large[i / 2], part_size) } else { List<Run>() }
      })
      .flatten()

    small.append(found.filter(run => run.end - run.start <= part_size))
    large = found.filter(run => run.end - run.start > part_size)
  }

  small.sorted_by(run => run.start)
}

// Cuts a run by its next few bytes, but keeps small neighbors together.
fn cut(names: Names, edit part: [Stored], whole: Run, part_size: Size) -> List<Run> {
  var runs = List<Run>(), keys = List<u64>()
  refine(names, edit part, whole.depth, edit keys, run => {
    end = whole.start + run.end
    if edit runs.last() is some(last) and end - last.start <= part_size {
      last = Run { start: last.start, end, depth: whole.depth }
    } else {
      runs.push(Run { start: whole.start + run.start, end, depth: run.depth })
    }
  })

  runs
}

fn sort(names: Names, edit order: [Stored], depth: Size) {
  var waiting = List<Run>(), keys = List<u64>()
  if order.size > 1 { waiting.push(Run { start: 0, end: order.size, depth }) }
  while waiting.pop() is some(whole) {
    refine(names, edit order[whole.start..whole.end], whole.depth, edit keys, run => {
      if run.end - run.start > 1 {
        waiting.push(Run { ..run, start: whole.start + run.start, end: whole.start + run.end })
      }
    })
  }
}

// Sorts the names by as many of their next bytes as fit in a u64 beside an index, and calls `visit`
// with each run that agrees in those too.
inline fn refine(
  names: Names,
  edit order: [Stored],
  depth: Size,
  edit keys: List<u64>,
  visit: fn(Run),
) {
  index_bits = max(u64(order.size).bit_width().round_up(8), 8)
  index_mask = (u64(1) << index_bits) - 1
  keys.clear()
  keys.reserve(order.size)
  for i, stored in order {
    names.prefetch(order[min(i + 2 * lookahead, order.size - 1)], depth)
    keys.push((names.eight_bytes(stored, depth) & ~index_mask) | u64(i))
  }

  if not keys.is_sorted() { numbers.sort_u64s(edit keys) }
  var start = 0
  for end in 1..=keys.size {
    if end == keys.size or (keys[end] ^ keys[end - 1]) > index_mask {
      visit(Run { start, end, depth: depth + 8 - index_bits / 8 })
      start = end
    }
  }

  for edit key in keys { key = order[Int(key & index_mask)] }
  order.copy_from(keys)
}

// Some cells, and each of their systems with its key among them.
data Part { cells: Cells = Cells {}, keys: List<(u32, u32)> = [] }

fn pack(names: Names, order: [Stored]) -> Part {
  var part = Part {}
  part.keys.reserve_exact(order.size)
  spelled = order.map(stored => names.name(stored))
  while part.keys.size < order.size {
    first_key = part.cells.count() * keys_per_cell + 1
    for place in 0..part.cells.add(spelled[part.keys.size..]) {
      part.keys.push((names.id(order[part.keys.size]), u32(first_key + place)))
    }
  }

  part
}
