import sim
import system { FakeDisk }
import ./model { System }
import ./plain
import ./samples { parsed }

with Fs, Disk, FileInfo, FileControl = FakeDisk.new()

fn by_id(all: Names) -> List<List<u8>> {
  var found = List.filled(all.count(), List<u8>())
  for shard in all.shards {
    shard.each((position, name) => { found[shard.id_at(position)] = name.list() })
  }

  found
}

// Shows each system, in the order of the ids, with what it relies on.
fn described(input: [u8]) -> Text {
  found = parsed(input)
  spelled = by_id(found.names).map(name => name.utf8_lossy())
  shown = List.filled_by(spelled.size, id => {
    "{spelled[id]}({found.suppliers.successors(id).map(supplier => spelled[supplier]).join(" ")})"
  })

  shown.join(" ")
}

test "a system may have several lines, or none of its own" {
  expect described("web: db sso\nprinter:\nweb: dns\nsso: db")
    == "web(db sso dns) db() sso(db) printer() dns()"
  expect described("") == ""
}

test "comments, blank lines, tabs, CR LF and a byte-order mark are passed over" {
  expect described("\u{feff}# systems\r\n\r\n  a:\tb # not: c\r\nb: #\r\n") == "a(b) b()"
}

test "a name may have colons, a # or any letters inside it, and its case matters" {
  expect described("db:5432: c# café Café") == "db:5432(c# café Café) c#() café() Café()"
}

test "a slip is refused, with its line" {
  expect parsed("a: b\n\nc d") fails BadLine { line_number: 3, problem: :no_colon }
  expect parsed(each("a", "a:b", "a : b", ": b", "pay roll: db")) fails BadLine {
    line_number: 1,
    problem: :no_colon,
  }
}

test "a comment that ends a line doesn't join it to the next" {
  expect described("payroll: database #prod\ndatabase: disk\n")
    == "payroll(database) database(disk) disk()"
}

test "a comment doesn't hide a slip on the next line" {
  expect parsed("payroll: database #prod\ndatabase\n") fails BadLine {
    line_number: 2,
    problem: :no_colon,
  }
}

test "line numbers count the comments" {
  expect parsed("#apps\nwiki: disk\n#\npayroll database\n") fails BadLine {
    line_number: 4,
    problem: :no_colon,
  }
}

test "a name that would hide a reliance is refused" {
  expect parsed("a: b c: d") fails BadLine { line_number: 1, problem: :stray_colon }
  expect parsed("a: b\rc: d") fails BadLine { line_number: 1, problem: :stray_colon }
  expect parsed("a:: b") fails BadLine { line_number: 1, problem: :stray_colon }
  expect parsed("a: b, c") fails BadLine { line_number: 1, problem: :comma }
  expect parsed(
    each("a: b\u{a0}c", "a: \u{1b}[2J", "a:\n\u{feff}b: c", "a: b\u{200b}")
  ) fails BadLine { problem: :unprintable, .. }
  expect parsed(['a', 0xff, ':']) fails BadLine { line_number: 1, problem: :unprintable }
}

test "a character that shows nothing doesn't join two names" {
  // The blank braille pattern, an annotation's anchor and a joiner of hieroglyphs.
  blank = each("\u{2800}", "\u{fff9}", "\u{13430}")
  expect parsed("payroll: database{blank}login") fails BadLine {
    line_number: 1,
    problem: :unprintable,
  }
}

test "no name has any of Unicode's controls, formats or separators, and any may have its letters" {
  (category, problem) = each(
    ("Cc", some(Problem.unprintable)),
    ("Cf", some(Problem.unprintable)),
    ("Z", some(Problem.unprintable)),
    ("LC", none),
  )
  bounds = unicode.category_ranges(category) else panic("it's a category")
  for range in bounds.chunks(2) {
    for code in range[0]..=range[1] {
      char = Char.of(u32(code)) else panic("it's no surrogate")
      expect name_problem("a{char}b") == problem
    }
  }
}

test "a line may go on through several reads" {
  suppliers = List.filled_by(each(254, 255, 768, 3000), i => "s{i}")
  found = parsed("a: {suppliers.join(" ")}\nb: a")
  expect found.suppliers.successors(0).size == suppliers.size
  expect found.suppliers.successors(suppliers.size + 1) == [0]
}

fn strays_in(input: [u8]) -> List<Stray> {
  _ = parsed(input, is_strict: true) catch Strays(strays) {
    expect not strays.systems.is_empty()
    return strays.systems
  }

  []
}

test "a system's own line may come before or after it's relied on, and may list nothing" {
  expect strays_in("disk:\npayroll: database disk\ndatabase: database") == []
}

test "each system that lacks a line is named once, in the order of first mentions" {
  expect strays_in("power:\nwiki: tape disk power # login\n#disk: power\n\nmail: disk login tape")
    == [
      Stray { line_number: 2, name: "tape" },
      Stray { line_number: 2, name: "disk" },
      Stray { line_number: 5, name: "login" },
    ]
}

fn expect_plain_reading(input: [u8]) {
  expected = plain.parse(input) catch bad {
    for is_strict in [false, true] {
      _ = parsed(input, is_strict) catch BadLine(found) {
        expect found == bad
        continue
      }

      panic("line {bad.line_number} should be refused")
    }

    return
  }

  found = parsed(input)
  expect by_id(found.names) == expected.names
  expect samples.lists(found.suppliers) == expected.suppliers.to_lists()
  expect strays_in(input) == plain.strays(input)
}

fn any_name() -> Text {
  sim.one_of(["a", "b:c", "é", "d#", "database-"]).repeat(1 + Sim.below(5))
}

test "generated lines are read as the plain build reads them" (size: u8) {
  var input = ""
  for _ in 0..size % 16 {
    input.add("{sim.one_of(["", "", " ", "\n", "#\u{1}, x:\n"])}{any_name()}:")
    for _ in 0..Sim.below(4) {
      input.add("{sim.one_of([" ", "\t", " \r\u{c}"])}{any_name()}")
    }

    if Sim.below(20) == 0 {
      input.add(sim.one_of([":", " :", "\n:", "\nx", ",", "\u{b}", "\u{7f}"]))
    }

    input.add(sim.one_of(["\n", "\r\n", " #é, \n"]))
  }

  trace(input)
  expect_plain_reading(input.bytes[..max(input.size - Sim.below(3), 0)])
}

test "ids and line numbers carry on from piece to piece" {
  input = List.filled_by(1500, i => "system-{i * 7 % 900}: é{i % 50} system-{i}\n").join("")
  expect_plain_reading(input + each("", "one, two\n{input}three"))
}

// What's drawn here follows the format, so the test knows what each line states. A line that states
// nothing is blank, or has just a comment.
data Line { statement: (System, List<System>)?, comment: List<u8>? }

fn any_blanks() -> Text { sim.one_of(["", "", " ", "\t", "\r", " \u{c} "]) }

// Half of the comments are of any bytes, and half of those that mean something outside a comment.
fn Line.spelled(self) -> List<u8> {
  var text = concat([any_blanks(), @bare()])
  if @comment is some(bytes) {
    marks = "a:#, \r".bytes
    body = if Sim.below(2) == 0 { bytes.list() } else { bytes.map(n => marks[n % marks.size]) }
    text.extend(if @statement is none { "#" } else { sim.one_of([" #", "\t#", "\r#"]) })
    text.extend(samples.comment_of(body))
  }

  concat([text, any_blanks(), "\n"])
}

fn Line.bare(self) -> Text {
  (system, suppliers) = @statement else return ""
  "s#{system}:{suppliers.map(supplier => " s#{supplier}").join("")}"
}

// Returns what `described` should say of these lines.
fn stated(drawn: [Line]) -> Text {
  var systems = Map<Int, List<Text>>()
  for line in drawn {
    (system, suppliers) = line.statement else continue
    systems.get_or_insert(system, []).append(suppliers.map(supplier => "s#{supplier}"))
    for supplier in suppliers { _ = systems.get_or_insert(supplier, []) }
  }

  systems.map((system, suppliers) => "s#{system}({suppliers.join(" ")})").join(" ")
}

test "whatever the comments and blank lines, what's read is what's stated" (drawn: List<Line>) {
  input = drawn.flat_map(line => line.spelled())
  expect described(input) == stated(drawn)
  expect described(input.strip_suffix("\n") else input) == stated(drawn)
}

// An editor may show any of these as the end of a line.
test "however its lines end, an input is read as an editor shows it, or else it's refused" (
  drawn: List<Line>,
) {
  var input = List<u8>()
  for line in drawn {
    input.extend(line.spelled().filter(byte => byte != '\n').replace("\r", " "))
    input.extend(sim.one_of(["\n", "\n", "\r\n", "\r"]))
  }

  found = described(input) catch BadLine(_) { return }
  expect found == stated(drawn)
}

test "a strict reading names the systems that lack a line, and giving them one mends the input" (
  drawn: List<Line>,
) {
  input = drawn.flat_map(line => line.spelled())
  strays = strays_in(input)
  expect strays == plain.strays(input)

  mended = concat([input, strays.map(stray => "{stray.name}:\n").join("")])
  (strict, lenient) = (parsed(mended, is_strict: true), parsed(input))
  expect by_id(strict.names) == by_id(lenient.names)
  expect samples.lists(strict.suppliers) == samples.lists(lenient.suppliers)
}

test "whatever surrounds a malformed line, it's refused under its own number" (
  before: List<Line>,
  after: List<Line>,
) {
  (slip, problem) = sim.one_of([
    ("a", Problem.no_colon),
    ("a b", Problem.no_colon),
    ("a:#b", Problem.no_colon),
    ("a: b:", Problem.stray_colon),
    ("a: b,c", Problem.comma),
    ("a: b\u{1}", Problem.unprintable),
    ("a: b #\rc: d", Problem.hidden_text),
    ("# a\r\r\t#", Problem.hidden_text),
    ("a b #\rc: d", Problem.no_colon),
  ])
  input = concat([
    before.flat_map(line => line.spelled()),
    "{slip}{sim.one_of(["", " #", " #note", " # a note"])}\n",
    after.flat_map(line => line.spelled()),
  ])

  _ = parsed(input) catch BadLine(found) {
    expect found == BadLine { line_number: before.size + 1, problem }
    return
  }

  panic("line {before.size + 1} should be refused")
}

// Nobody chose these lines, so they include the ones that nobody thought of.
test "every short line is read as the plain build reads it, and so is the next" {
  parts = ["", "a:", "b", "#", " ", "\r"]
  first = each(parts)
  for second in parts {
    for third in parts {
      for next in ["c: d", "c", ""] {
        expect_plain_reading("{first}{second}{third}\n{next}\n")
        expect_plain_reading("e: {first}{second}{third}\n{next}\n")
      }
    }
  }
}

// The scan passes over plain bytes a run at a time, and finds separators 64 at a time.
test "every byte, anywhere in a line, is read as the plain build reads it" {
  line = each("ab: cd ef\n", "a: #b\r \n").bytes
  at = each(0..line.size)
  lead = each("", "é: #é\n", "{"x".repeat(55)}:\n")
  for byte in 0..256 {
    expect_plain_reading(concat([lead, line[..at], [u8(byte)], line[at..], "g: ab\n"]))
  }
}
