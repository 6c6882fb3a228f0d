// Cuts a long input into pieces of whole lines, for several cores, and finds their words.
import io
import masks
import ./set_bits { is_listed, one_more_listed }

// A piece, and what's made from it, should stay in a core's cache.
const piece_size = 1 << 18

pub type Pieces { input: io.Reader, size: Size, is_first: Bool = true }

// Each piece waits for `size` bytes, so a slow writer doesn't make a great many small ones.
pub fn Pieces.new(take input: io.Reader, size: Size = piece_size) -> Pieces {
  Pieces { input, size }
}

// A stream's pieces are whatever has arrived, for when its writer may be waiting for an answer.
pub fn Pieces.as_they_arrive(take input: io.Reader, size_in_file: Size) -> Pieces {
  size: Size = if input.size() is none { 1 } else { size_in_file }
  Pieces { input, size }
}

// Every line of a piece ends with a line feed, even if the input's last one doesn't. A byte-order
// mark at the start of the input is left out.
pub fn Pieces.next(edit self) -> List<u8>? {
  size = @read_lines()
  if size == 0 { return none }

  var text = @input.buffered()[..size]
  if replace(edit @is_first, false) { text = text.strip_prefix("\u{feff}") else text }
  var piece = text.list()
  if not piece.ends_with("\n") { piece.push('\n') }
  @input.skip(size)
  piece
}

// Returns how many of the buffered bytes are whole lines.
fn Pieces.read_lines(edit self) -> Int {
  var searched = 0
  loop {
    buffered = @input.fill(max(@size, searched + 1))
    if buffered == searched { return buffered }
    if @input.buffered()[searched..].find_last('\n') is some(at) { return searched + at + 1 }
    searched = buffered
  }
}

// Returns the position of each space, tab, line feed, carriage return and form feed. The words are
// what's between them.
pub simd fn separators(text: [u8]) -> List<Size> {
  claim result == spaces_before(text, text.size)

  var positions = List<Size>(), count: Size = 0, at: Size = 0
  positions.reserve(text.size / 8)
  while at + 64 <= text.size {
    invariant at <= text.size
      and count <= positions.size
      and positions[..count] == spaces_before(text, at)

    if positions.size < count + 64 { positions.grow_by(512, 0) }
    found = masks.bitmask_x64(k => is_separator(text[at + k]))
    proof mask_has_spaces(text, at, found, 0)
    put_positions(edit positions[count..count + 64], at, found)
    count += found.count_ones()
    at += 64
  }

  positions.truncate(count)
  for i in at..text.size {
    invariant positions == spaces_before(text, i)

    if is_separator(text[i]) { positions.push(i) }
  }

  positions
}

// Writing eight positions, wanted or not, is quicker than guessing how many there are.
inline fn put_positions(edit room: [Size], base: Size, mask: u64) {
  spec listed = set_bits.positions(mask, base)
  require room.size == 64
  claim room[..listed.size] == listed

  var left = mask
  for round in 0..8 {
    invariant is_listed(room, 0, 8 * round, listed, left, base)

    for k in 0..8 {
      invariant is_listed(room, 0, 8 * round + k, listed, left, base)

      spec before = room
      room[8 * round + k] = base + masks.first_set_bit(left)
      proof one_more_listed(before, room, 0, 8 * round + k, listed, left, base)
      left = masks.clear_first_set_bit(left)
    }

    if left == 0 { break }
  }
}

inline fn is_separator(byte: u8) -> Bool {
  claim result == byte.is_space()

  (byte == ' ') | ((byte -% '\t' <= 4) & (byte != 11))
}

spec fn spaces_before(text: [u8], end: Int) -> [Int] {
  decreases end

  if not 0 < end <= text.size { return [] }
  spaces_before(text, end - 1) + if text[end - 1].is_space() { [end - 1] } else { [] }
}

// `left` has a bit for each space in the 64 bytes at `at`, from the kth on.
proof fn mask_has_spaces(text: [u8], at: Int, left: u64, k: Int) {
  require 0 <= at, at + 64 <= text.size, 0 <= k <= 64
  require every j in 0..64 { has_bit(left, j) == (j >= k and text[at + j].is_space()) }
  decreases 64 - k
  claim spaces_before(text, at + 64) == spaces_before(text, at + k) + set_bits.positions(left, at)

  if k == 64 {
    prove masks.first_set_bit(left) == 64
  } else if has_bit(left, k) {
    prove masks.first_set_bit(left) == k
    mask_has_spaces(text, at, masks.clear_first_set_bit(left), k + 1)
  } else {
    mask_has_spaces(text, at, left, k + 1)
  }
}
