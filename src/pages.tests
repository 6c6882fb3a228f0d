import sim
import system { FakeDisk }
import ./plain

with Fs, Disk, FileInfo, FileControl = FakeDisk.new()

const page_size = Version.second.page_size
const stored_page_size = page_size + checksum_size

fn sample(size: Size) -> List<u8> { List.filled_by(size, i => u8(i % 251)) }

fn Pages.read(self, start: Int, end: Int) -> List<u8> {
  var window = Window()
  window.move_to(self, start, end)
  window.part(start, end).list()
}

fn read_part(start: Int, end: Int) -> List<u8> { open("index").read(start, end) }

test "a window holds nothing after a read that failed" {
  save("index", [sample(2 * page_size)])
  Fs.files["index"][header_size + stored_page_size] ^= 1
  var window = Window()
  window.move_to(open("index"), 0, 1)
  expect window.move_to(open("index"), page_size, page_size + 1) fails Damaged {}
  expect not window.has(0, 1) and not window.has(page_size, page_size + 1)
}

test "a body reads back, whole or in part, at the edges of pages" {
  body = sample(each(0, 1, page_size - 1, page_size, page_size + 1, 3 * page_size, step_size + 1))
  save("index", [body[..body.size / 3], [], body[body.size / 3..]], each(Version.all))
  expect read_part(0, body.size) == body
  expect read_part(body.size / 3, body.size / 2) == body[body.size / 3..body.size / 2]
  expect read_part(0, body.size + 1) fails Damaged {}
  expect read_part(-1, 0) fails Damaged {}
}

test "a flipped bit anywhere is noticed" {
  save("index", [sample(10)])
  at = each(0..header_size + 10 + checksum_size)
  bit: u8 = each(1, 128)
  Fs.files["index"][at] ^= bit
  if at < Version.second.magic.size {
    expect read_part(0, 1) fails NotAnIndex {}
  } else {
    expect read_part(0, 1) fails Damaged {}
  }
}

test "damage stops only the reads that touch its page" {
  save("index", [sample(2 * page_size)])
  Fs.files["index"][header_size + stored_page_size] ^= 1
  expect read_part(0, page_size) == sample(page_size)
  expect read_part(page_size - 1, page_size + 1) fails Damaged {}
}

test "a file that's cut short or has grown is refused" {
  save("index", [sample(page_size + 10)])
  Fs.files["index"].grow_by(1, 0)
  expect read_part(0, 1) fails Damaged {}
  Fs.files["index"].truncate(header_size + stored_page_size)
  expect read_part(0, 1) fails Damaged {}
  Fs.files["index"].clear()
  expect read_part(0, 1) fails NotAnIndex {}
}

test "a whole page from the wrong place, or from another index, is noticed" {
  save("index", [sample(2 * page_size)])
  save("other", [sample(3 * page_size)])
  (source, page) = each(("index", 1), ("other", 0))
  stranger = copy Fs.files[source][header_size..].chunk(page, stored_page_size)
  Fs.files["index"][header_size..header_size + stored_page_size].copy_from(stranger)
  expect read_part(0, 1) fails Damaged {}
}

test "a reader keeps the body that it opened, though a new one is saved" {
  save("index", [sample(2 * page_size)])
  pages = open("index")
  expect pages.read(0, 3) == [0, 1, 2]
  save("index", [[9]])
  expect pages.read(0, 2 * page_size) == sample(2 * page_size)
}

test "only an index, an empty file or a missing one may be replaced" {
  Fs.files["empty"] = []
  Fs.files["later"] = copy "REACHIX3".bytes
  Fs.files["short"] = copy "a:".bytes
  Fs.files["notes"] = copy "payroll: database".bytes
  save("index", [sample(5)])
  expect is_replaceable("index") and is_replaceable("later")
  expect is_replaceable("empty") and is_replaceable("missing")
  expect not is_replaceable("short") and not is_replaceable("notes")
}

test "a damaged index may be replaced, if it still begins as one" {
  save("index", [sample(2 * page_size)], each(Version.all))
  size = each(16, header_size, page_size)
  Fs.files["index"].truncate(size)
  expect is_replaceable("index")
}

// A comment can hold any bytes, and so can the size in a header.
test "no input may be replaced, however like a header it begins" (comment: List<u8>) {
  name = family + sim.one_of(["", "1", "2", "3", "22", "2#", "2:a", "-a"])
  zeros = List.filled(Sim.below(9), u8(0))
  input = concat([
    name,
    ":",
    sim.one_of([" ", "\n", "\t", " a "]),
    "#",
    zeros,
    comment.filter(byte => byte != '\n'),
  ])

  // An input that's refused just for a carriage return in its comment mustn't be lost either.
  _ = plain.parse(input.replace("\r", " "))

  Fs.files["input"] = input
  expect not is_replaceable("input")
}

test "an index may be replaced, even if its size looks like text" {
  marks = [":", " ", "#", "\n", "\u{0}"]
  size = concat([each(marks), each(marks)]).load_le16(0)
  save("index", [sample(size)], each(Version.all))
  expect is_replaceable("index")
}

test "a file without a version's digit isn't an index" (later: List<u8>) {
  for byte in 0..256 {
    Fs.files["other"] = concat([family, [u8(byte)], u64(later.size).le_bytes(), later])
    expect is_replaceable("other") == u8(byte).is_digit()
  }
}

test "a file that's cut short after it's opened is refused" {
  save("index", [sample(2 * page_size)])
  pages = open("index")
  Fs.files["index"].truncate(header_size + stored_page_size + 1)
  expect pages.read(page_size, page_size + 1) fails Damaged {}
}
