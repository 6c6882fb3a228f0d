import system { FakeDisk }
import ../causes
import ../groups
import ../pages
import ../samples

with Fs, Disk, FileInfo, FileControl = FakeDisk.new()

fn encoded(text: Str) -> List<u8> {
  parsed = samples.parsed(text)
  grouped = groups.collapse(parsed.suppliers)
  encode(parsed.names, grouped, Labels(grouped))
}

fn opened(text: Str) -> Index {
  pages.save("index", [encoded(text)], :first)
  Index(pages.open("index"))
}

test "the format, worked by hand" {
  body = encoded("app: db")
  expect body.load_le32(0) == 2
  expect body[4..20].load_le32s(slot => slot).sorted() == [0, 0, 1, 2]
  expect body[20..44].load_le64s(offset => offset) == [44, 54, 66]
  expect body[44..54] == [2, 'd', 'b', 0, 1, 2, 0, 0, 0, 2]
  expect body[54..] == [3, 'a', 'p', 'p', 0, 1, 1, 1, 0, 0, 1, 1]
}

test "each name is found, and no other" {
  count = each(0, 1, 2, 3, 4, 5, 1024, 1025)
  var index = opened(List.filled_by(count, i => "host{i}:").join("\n"))
  for i in 0..count {
    number = try index.find("host{i}")
    expect index.with_name(number, name => name.utf8_lossy()) == "host{i}"
  }

  for name in ["", "host", "Host0", "host0 ", "host{count}"] { expect index.find(name) is none }
}

test "every member of a circle leads to the same group" {
  var index = opened("a: b power\nb: a\napp: b")
  power = try index.find("power")
  member = try index.find(each("a", "b"))
  index.with_group(member, group => {
    expect group.first_number == 1 and group.member_count == 2 and group.others_affected == 2

    var suppliers = List<u32>()
    group.each_supplier(number => suppliers.push(number))
    expect suppliers == [power]
  })
}

// Checksums stop accidents before they get this far, so this stands for a file made by another
// program.
test "a wrong byte under right checksums causes no panic or endless search" {
  var body = encoded("a: b power\nb: a\napp: b db\ndb: power")
  at = each(0..body.size)
  body[at] = each(0, 1, 5, 0x7f, 0xff)
  pages.save("index", [body], :first)

  var index = Index(pages.open("index"))
  for name in ["a", "b", "power", "app", "db", "tape"] {
    number = (index.find(name) catch _ { none }) else continue
    expect index.with_name(number, stored => stored == name.bytes)
    _ = index.reaches_all(number, [3]) catch _ { false }
    _ = index.others_affected(number) catch _ { [] }
    var reopened = any_version.open("index")
    _ = causes.suspects(edit reopened, [number, 3]) catch _ { [] }
  }
}
