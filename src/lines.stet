// Cuts a long input into pieces of whole lines, for several cores, and finds their words.
import io
import masks

// A piece, and what's made from it, should stay in a core's cache.
const piece_size = 1 << 18

pub type Pieces { input: io.Reader, size: Size, is_first: Bool = true }

// A stream's pieces are whatever has arrived, since its writer may be waiting for an answer.
pub fn Pieces.new(take input: io.Reader, size_in_file: Size = piece_size) -> Pieces {
  size: Size = if input.size() is none { 1 } else { size_in_file }
  Pieces { input, size }
}

// Every line of a piece ends with a line feed, even if the input's last one doesn't. A byte-order
// mark at the start of the input is left out.
pub fn Pieces.next(edit self) -> List<u8>? {
  size = @read_lines()
  if size == 0 { return none }

  var text = @input.buffered()[..size]
  if replace(edit @is_first, false) { text = text.strip_prefix("\u{feff}") else text }
  var piece = text.list()
  if not piece.ends_with("\n") { piece.push('\n') }
  @input.skip(size)
  piece
}

// Returns how many of the buffered bytes are whole lines.
fn Pieces.read_lines(edit self) -> Int {
  var searched = 0
  loop {
    buffered = @input.fill(max(@size, searched + 1))
    if buffered == searched { return buffered }
    if @input.buffered()[searched..].find_last('\n') is some(at) { return searched + at + 1 }
    searched = buffered
  }
}

// Returns the position of each space, tab, line feed, carriage return and form feed. The words are
// what's between them.
pub simd fn separators(text: [u8]) -> List<Size> {
  var positions = List<Size>(), count: Size = 0, at: Size = 0
  positions.reserve(text.size / 8)
  while at + 64 <= text.size {
    if positions.size < count + 64 { positions.grow_by(512, 0) }
    var found = masks.bitmask_x64(k => is_separator(text[at + k]))
    edit room = positions[count..count + 64]
    count += found.count_ones()

    // Writing eight positions, wanted or not, is quicker than guessing how many there are.
    for first in 0..64 by 8 {
      for k in 0..8 {
        room[first + k] = at + masks.first_set_bit(found)
        found = masks.clear_first_set_bit(found)
      }

      if found == 0 { break }
    }

    at += 64
  }

  positions.truncate(count)
  for i in at..text.size {
    if is_separator(text[i]) { positions.push(i) }
  }

  positions
}

inline fn is_separator(byte: u8) -> Bool { (byte == ' ') | ((byte -% '\t' <= 4) & (byte != 11)) }
