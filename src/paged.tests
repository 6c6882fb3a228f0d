import system { FakeDisk, FakeStdout, Stdout }
import ./building
import ./causes
import ./listing
import ./loaded { Loaded, Word }
import ./samples
import ./triage

with Fs, Disk, FileInfo, FileControl = FakeDisk.new(), Stdout = FakeStdout.new()

fn encoded(text: Str) -> List<u8> { building.build(samples.parsed(text)).body.flatten() }

fn opened(text: Str) -> Paged {
  pages.save("index", [encoded(text)])
  Paged(pages.open("index"))
}

test "the format, worked by hand" {
  body = encoded("app: db")
  expect body[..64].load_le64s(count => count) == [2, 1, 1, 0, 21 + max_block_bytes, 7, 0, 0]
  expect body[64..4160].load_le64s(slot => slot >> 59).filter(top => top != 0).sorted()
    == [0b1_1, 0b10_0]
  expect body[4160..4169] == [4, 4, 7, 9, 'a', 'p', 'p', 'd', 'b']
  expect body[4288] == 0x12 and body[4297] == 0b01_10 and body.load_le32(4305) == 7
  expect body[4315..4328] == [2, 1, 0, 1, 1, 0, 1, 0, 2, 1, 0, 1, 1]
}

test "each name is found, and no other" {
  set_max_claim_steps(20_000_000)
  set_time_limit(120s)
  count = each(0, 1, 2, 3, 4, 5, 1024, 1025)
  var saved = opened(List.filled_by(count, i => "host{i}:").join("\n"))
  for i in 0..count {
    expect saved.name_of(try saved.find("host{i}")?.number) == "host{i}".bytes
  }

  for name in ["", "host", "Host0", "host0 ", "host{count}"] { expect saved.find(name) is none }
}

test "every member of a circle leads to the same group" {
  var saved = opened("a: b power\nb: a\napp: b")
  power = try saved.find("power")?.number
  member = try saved.find(each("a", "b"))?.number
  expect saved.group_of(member) == Group { first_number: 1, member_count: 2, others_affected: 2 }
  expect saved.suppliers_of(member) == [power]
}

// Checksums stop accidents before they get this far, so this stands for a file made by another
// program. Empty slots and padding are all alike, so only a few of their bytes are tried.
test "a wrong byte under right checksums causes no panic or endless search" {
  right = encoded("a: b power\nb: a\napp: b db\ndb: power\n{"long".repeat(16)}: db")
  wrong: u8 = each(0, 1, 5, 0x7f, 0xff)
  for at in 0..right.size {
    if at % 97 != 0 and right[max(at - 8, 0)..].first_items(17).all(byte => byte == 0) { continue }
    pages.save("index", [right[..at], [wrong], right[at + 1..]])
    var saved = index.open("index") catch _ { continue }
    for name in ["a", "b", "power", "app", "db", "tape"] {
      number = (saved.find(name) catch _ { none })?.number else continue
      group_size = (saved.group_of(number).member_count) catch _ { 1 }
      expect 1 <= group_size <= 6
      _ = saved.suppliers_of(number) catch _ { [] }
      _ = saved.reaches_all(number, [3]) catch _ { false }
      _ = saved.count_others_affected(number) catch _ { 0 }
      saved.print_others_affected(number) catch _ {}
      _ = causes.suspects(edit saved, [System { number }, System { number: 3 }], []) catch _ { [] }
      _ = causes.suspects(edit saved, [System { number: 3 }], [System { number }]) catch _ { [] }
      _ = (triage.sort(
        edit saved,
        [System { number }, System { number: 3 }],
        [],
      ).incidents) catch _ {
        []
      }

      if edit saved is :second(paged) { ask_fast_paths(edit paged, name, number) }
    }
  }
}

fn ask_fast_paths(edit saved: Paged, name: Str, number: u32) {
  listing.print_others_affected(edit saved, number) catch _ {}
  _ = (Loaded(saved, :count).find_all(name, [Word { start: 0, end: name.size }])) catch _ { [] }
  _ = (Loaded(saved, :count).count_others_affected([number])) catch _ { [] }
  _ = (Loaded(saved, :check).check_all([number, 3])) catch _ { [] }
}
