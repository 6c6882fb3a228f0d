// Keeps names in byte order, in cells of 64 bytes, each of which has its names' common prefix once.
// So a name is read with one fetch from memory, and a sorted list of names needs no sorting.
//
// A cell begins with a byte for where its prefix starts, one for where it ends, and one for where
// the rest of each name ends. The prefix and those rests follow, with no gaps.
//
// A name that's too long for a cell is kept among the long names. It has a cell to itself, which
// has eight zeros, and then where the name starts and where it ends, as little-endian u64s.
import masks
import ./ranges { Malformed }

pub const cell_size = 64

// A name's key is 16 times its cell's number, plus its place in the cell, from 1 to 15. So keys
// are in the order of their names, and none is 0.
pub const keys_per_cell = 16

// Whole vectors are read from a cell, so this many bytes of any kind have to follow it.
pub const padding = 64

pub data Cells { bytes: List<u8> = [], long_names: List<u8> = [] }

pub fn Cells.count(self) -> Size { @bytes.size / cell_size }

// Adds a cell with as many of the sorted names as fit, and returns how many that is.
pub fn Cells.add(edit self, names: [[u8]]) -> Size {
  first = names[0]
  var cell = [u8(0); cell_size], count: Size = 1
  if 3 + first.size > cell_size {
    cell.store_le64(8, u64(@long_names.size))
    @long_names.extend(first)
    cell.store_le64(16, u64(@long_names.size))
    @bytes.extend(cell)
    return 1
  }

  var prefix_size = first.size, total_size = first.size
  for name in names[1..].first_items(keys_per_cell - 2) {
    shared = first[..prefix_size].common_prefix(name).size
    if 3 + count + total_size + name.size - count * shared > cell_size { break }
    (prefix_size, total_size, count) = (shared, total_size + name.size, count + 1)
  }

  var end = 2 + count
  cell[0] = u8(end)
  for place in 0..=count {
    part = if place == 0 { first[..prefix_size] } else { names[place - 1][prefix_size..] }
    cell[end..end + part.size].copy_from(part)
    end += part.size
    cell[place + 1] = u8(end)
  }

  @bytes.extend(cell)
  count
}

pub fn Cells.append(edit self, later: Cells) {
  start = @bytes.size
  @bytes.extend(later.bytes)
  for at in start..@bytes.size by cell_size {
    if not is_long(@bytes[at..]) { continue }
    for field in [at + 8, at + 16] {
      @bytes.store_le64(field, @bytes.load_le64(field) + u64(@long_names.size))
    }
  }

  @long_names.extend(later.long_names)
}

// Returns the cell that has this key, with its padding, as the functions below take it.
pub inline fn holding(all_cells: [u8], key: Size) -> [u8] fails Malformed {
  at = key / keys_per_cell * cell_size
  all_cells.slice(at, at + cell_size + padding) else fail Malformed {}
}

pub inline fn is_long(cell: [u8]) -> Bool { cell[0] == 0 }

pub fn long_bounds(cell: [u8]) -> (Size, Size) fails Malformed {
  start = Size.of(cell.load_le64(8)) else fail Malformed {}
  (start, Size.of(cell.load_le64(16)) else fail Malformed {})
}

data Parts { prefix_at: Size, prefix_size: Size, rest_at: Size, size: Size }

inline fn Parts.new(cell: [u8], key: Size) -> Parts fails Malformed {
  rest_at = Int(cell[key % keys_per_cell])
  rest_end = Int(cell[key % keys_per_cell + 1])
  if not cell[0] <= cell[1] <= rest_at <= rest_end <= cell_size { fail Malformed {} }

  prefix_size = Int(cell[1]) - cell[0]
  Parts { prefix_at: cell[0], prefix_size, rest_at, size: prefix_size + rest_end - rest_at }
}

// How many bytes `spell` may overwrite.
pub const spelling_room = 2 * cell_size

// Copies a name that isn't long to the start of `out`, and returns its size.
pub inline fn spell(cell: [u8], key: Size, edit out: [u8]) -> Size fails Malformed {
  claim if succeeds and cell.size >= cell_size {
    result <= out.size and out[..result] == name_in(cell, key)
  }

  parts = Parts(cell, key)
  out[..32].copy_from(cell[parts.prefix_at..][..32])
  if parts.size > 32 {
    out[32..64].copy_from(cell[parts.prefix_at + 32..][..32])
    out[parts.prefix_size + 32..][..32].copy_from(cell[parts.rest_at + 32..][..32])
  }

  out[parts.prefix_size..][..32].copy_from(cell[parts.rest_at..][..32])
  parts.size
}

// Whether a name that isn't long is the first `size` bytes of the text.
pub inline fn is_spelled(cell: [u8], key: Size, text: [u8], size: Size) -> Bool fails Malformed {
  claim if succeeds and cell.size >= cell_size {
    size <= text.size and result == (name_in(cell, key) == text[..size])
  }

  if size > 32 or text.size < 32 { return is_spelled_plainly(cell, key, text[..size]) }

  parts = Parts(cell, key)
  wanted = text[..32]
  by_prefix = cell[parts.prefix_at..][..32]
  by_rest = cell[parts.rest_at - parts.prefix_size..][..32]
  in_prefix = (u64(1) << parts.prefix_size) - 1
  wrong = (u64(masks.bitmask_x32(k => wanted[k] != by_prefix[k])) & in_prefix)
    | (u64(masks.bitmask_x32(k => wanted[k] != by_rest[k])) & ~in_prefix)

  (parts.size == size) & (masks.first_set_bit(wrong) >= size)
}

fn is_spelled_plainly(cell: [u8], key: Size, name: [u8]) -> Bool fails Malformed {
  claim if succeeds and cell.size >= cell_size { result == (name_in(cell, key) == name) }

  var spelled = [u8(0); spelling_room]
  size = spell(cell, key, edit spelled)
  spelled[..size] == name
}

// The name that has this key, if it isn't long.
pub spec fn name_in(cell: [u8], key: Size) -> [u8] {
  if cell.size < cell_size { return [] }
  (rest_at, rest_end) = (cell[key % keys_per_cell], cell[key % keys_per_cell + 1])
  if not cell[0] <= cell[1] <= rest_at <= rest_end <= cell_size { return [] }
  cell[cell[0]..cell[1]] + cell[rest_at..rest_end]
}
