import system { FakeDisk }
import ../causes
import ../outage
import ../pages
import ../triage

with Fs, Disk, FileInfo, FileControl = FakeDisk.new()

// The first version of the program wrote these. One is of the lines `host0:` to `host1024:`, and
// the other of `a: b power`, `b: a`, `app: b db` and `db: power`.
const hosts: [u8] = embed "hosts.index"
const circle: [u8] = embed "circle.index"

fn opened(file: [u8]) -> Index {
  io.save("index", file)
  Index(pages.open("index"))
}

test "each name is found, and no other" {
  count = 1025
  var index = opened(hosts)
  for i in 0..count {
    number = try index.find("host{i}")
    expect index.with_name(number, name => name.utf8_lossy()) == "host{i}"
  }

  for name in ["", "host", "Host0", "host0 ", "host{count}"] { expect index.find(name) is none }
}

test "every member of a circle leads to the same group" {
  var index = opened(circle)
  power = try index.find("power")
  member = try index.find(each("a", "b"))
  index.with_group(member, group => {
    expect group.first_number == 1 and group.member_count == 2 and group.others_affected == 2

    var suppliers = List<u32>()
    group.each_supplier(number => suppliers.push(number))
    expect suppliers == [power]
  })
}

// Checksums stop accidents before they get this far, so this stands for a file made by another
// program.
test "a wrong byte under right checksums causes no panic or endless search" {
  var body = circle[20..circle.size - 4].list()
  at = each(0..body.size)
  body[at] = each(0, 1, 5, 0x7f, 0xff)
  pages.save("index", [body], :first)

  var index = Index(pages.open("index"))
  for name in ["a", "b", "power", "app", "db", "tape"] {
    number = (index.find(name) catch _ { none }) else continue
    expect index.with_name(number, stored => stored == name.bytes)
    _ = index.reaches_all(number, [3]) catch _ { false }
    var reopened = any_version.open("index")
    reopened.print_others_affected(number) catch _ {}
    systems = [number, 3].map(n => any_version.System { number: n })
    _ = causes.suspects(edit reopened, systems, []) catch _ { [] }
    _ = causes.suspects(edit reopened, systems[1..], systems[..1]) catch _ { [] }
    _ = (triage.sort(edit reopened, systems, []).incidents) catch _ { [] }
    _ = outage.count_down(edit reopened, Set.of([number, 3])) catch _ { 0 }
  }
}
