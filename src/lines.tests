import system { FakeDisk }

with Fs, Disk, FileInfo, FileControl = FakeDisk.new()

fn pieces_of(text: Str, size: Size) -> List<Text> {
  io.save("input", text)
  var pieces = Pieces(io.open("input").into_reader(), size), found = List<Text>()
  while pieces.next() is some(piece) { found.push(piece.utf8_lossy()) }
  found
}

test "pieces are whole lines, and lose only the first byte-order mark" {
  text = "\u{feff}a b\n".repeat(3000) + "long".repeat(5000) + "\n\nlast"
  pieces = pieces_of(text, each(1, 10_000))
  expect pieces.size > 2 and pieces.all(piece => piece.ends_with("\n"))
  expect "\u{feff}{pieces.join("")}" == "{text}\n"
  expect pieces_of("", 1) == []
}

test "the separators are the bytes that `words` splits at" (bytes: List<u8>) {
  text = bytes + List.filled_by(256, i => u8(i)) + List.filled(130, u8(' ')) + bytes
  expect separators(text) == List<Size>.filled_by(text.size, i => i).filter(i => text[i].is_space())
}
