// Shows each system, in the order of the ids, with what it relies on.
fn described(input: [u8]) -> Text {
  parsed = parse(input)
  lines = List.filled_by(parsed.names.count(), id => {
    suppliers =
      parsed.suppliers.successors(id).map(supplier => parsed.names.name(supplier).utf8_lossy())
    "{parsed.names.name(id).utf8_lossy()}({suppliers.join(" ")})"
  })

  lines.join(" ")
}

test "a system may have several lines, or none of its own" {
  expect described("web: db sso\nprinter:\nweb: dns\nsso: db")
    == "web(db sso dns) db() sso(db) printer() dns()"
  expect described("") == ""
}

test "comments, blank lines, tabs, CR LF and a byte-order mark are passed over" {
  expect described("\u{feff}# systems\r\n\r\n  a:\tb # not: c\r\nb: #\r\n") == "a(b) b()"
}

test "a name may have colons, a # or any letters inside it, and its case matters" {
  expect described("db:5432: c# café Café") == "db:5432(c# café Café) c#() café() Café()"
}

test "a slip is refused, with its line" {
  expect parse("a: b\n\nc d") fails BadLine { line_number: 3, problem: :no_colon }
  expect parse(each("a", "a:b", "a : b", ": b", "pay roll: db")) fails BadLine {
    line_number: 1,
    problem: :no_colon,
  }
}

test "a name that would hide a reliance is refused" {
  expect parse("a: b c: d") fails BadLine { line_number: 1, problem: :stray_colon }
  expect parse("a: b\rc: d") fails BadLine { line_number: 1, problem: :stray_colon }
  expect parse("a:: b") fails BadLine { line_number: 1, problem: :stray_colon }
  expect parse("a: b, c") fails BadLine { line_number: 1, problem: :comma }
  expect parse(
    each("a: b\u{a0}c", "a: \u{1b}[2J", "a:\n\u{feff}b: c", "a: b\u{200b}")
  ) fails BadLine { problem: :unprintable, .. }
  expect parse(['a', 0xff, ':']) fails BadLine { line_number: 1, problem: :unprintable }
}

test "a line may go on through several batches" {
  suppliers = List.filled_by(each(batch_size - 2, batch_size - 1, 3 * batch_size), i => "s{i}")
  parsed = parse("a: {suppliers.join(" ")}\nb: a")
  expect parsed.suppliers.successors(0).size == suppliers.size
  expect parsed.suppliers.successors(suppliers.size + 1) == [0]
}
