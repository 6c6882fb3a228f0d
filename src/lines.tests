import system { FakeDisk, FakeStdin, Stdin }

with Fs, Disk, FileInfo, FileControl = FakeDisk.new(), Stdin = FakeStdin.new([])

fn pieces_of(text: Str, size: Size) -> List<Text> {
  io.save("input", text)
  var pieces = Pieces(io.open("input").into_reader(), size), found = List<Text>()
  while pieces.next() is some(piece) { found.push(piece.utf8_lossy()) }
  found
}

test "pieces are whole lines, and lose only the first byte-order mark" {
  text = "\u{feff}a b\n".repeat(3000) + "long".repeat(5000) + "\n\nlast"
  pieces = pieces_of(text, each(1, 10_000))
  expect pieces.size > 2 and pieces.all(piece => piece.ends_with("\n"))
  expect "\u{feff}{pieces.join("")}" == "{text}\n"
  expect pieces_of("", 1) == []
}

// Standard input, as a pipe whose writer pauses after each write.
fn slow_pipe(writes: [[u8]]) -> io.Reader {
  for i, bytes in writes { Stdin.after(1ms * i, bytes) }
  io.stdin()
}

fn Pieces.all(take self) -> List<List<u8>> {
  var found = List<List<u8>>()
  while @next() is some(piece) { found.push(piece) }
  found
}

// A build's memory grows with its count of pieces times its count of systems.
test "a slow pipe doesn't make a piece of each line" {
  input = List.filled_by(100, i => "s{i}: s{i / 2}\n")
  expect Pieces(slow_pipe(input.map(line => line.bytes))).all().size == 1
}

test "however a pipe is written, its count of pieces is bounded by its size" (
  writes: List<List<u8>>,
  extra_size: u8,
) {
  // About a quarter of the bytes end a line.
  written = writes.map(bytes => bytes.map(byte => "abc\n".bytes[byte % 4]))
  text = written.flatten()
  size: Size = Int(extra_size) + 1
  pieces = Pieces(slow_pipe(written.map(bytes => bytes[..])), size).all()

  // A piece may be short if a long line follows it.
  expect pieces.size <= 2 * (text.size / size) + 2
  expect pieces.all(piece => piece.ends_with("\n"))
  expect pieces.flatten()
    == if text.is_empty() or text.ends_with("\n") { text } else { concat([text, "\n"]) }
}

test "the separators are the bytes that `words` splits at" (bytes: List<u8>) {
  text = bytes + List.filled_by(256, i => u8(i)) + List.filled(130, u8(' ')) + bytes
  expect separators(text) == List<Size>.filled_by(text.size, i => i).filter(i => text[i].is_space())
}
