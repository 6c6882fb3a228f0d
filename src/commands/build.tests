// Tests `reach build`: what it accepts, what `--strict` adds, and which files it leaves alone.
import sim
import tasks
import server/scenarios {
  CommandResult, check_all_or_nothing, read_file, run_command, start_command, write_file,
}
import ../main { answer, office, refusal, with_files, with_office }
import ../samples

test "an input may have a byte-order mark, repeats and no last line feed" with scenarios {
  input = "\u{feff}payroll: database\nwiki: database database\nmail: login\ndatabase: disk power\n"
    + "login: directory\ndirectory: login power\nprinter: printer\npayroll: login"
  with_files([("input", input)], () => {
    expect run_command("build input index")
      == answer("9 systems in 8 groups, labeled with 10 ranges\n")
    expect run_command("check index printer printer") == answer("yes\n")
    expect run_command("causes index", input: "mail payroll\nmail\n")
      == answer("3 directory\n3 login\n6 power\n")
  })
}

test "a one-word comment leaves the next line alone" with scenarios {
  input = "payroll: database\n#storage\ndatabase: disk\n"
  with_files([("input", input)], () => {
    expect run_command("build input index")
      == answer("3 systems in 3 groups, labeled with 3 ranges\n")
    expect run_command("check index disk payroll") == answer("yes\n")
    expect run_command("affected index disk") == answer("database\npayroll\n")
    expect run_command("causes index payroll") == answer("0 payroll\n1 database\n2 disk\n")
  })
}

test "headings, lone marks and comments that end a line are accepted" with scenarios {
  input = """
    ########

    #
    # Office systems
    #
    payroll: c# #prod
    #wiki:disk
    #
      c#: disk #
    disk: power #last
    """
  with_files([], () => {
    expect run_command("build - index", input: input)
      == answer("4 systems in 4 groups, labeled with 4 ranges\n")
    expect run_command("affected index power") == answer("c#\ndisk\npayroll\n")
  })
}

test "carriage returns that hide nothing are accepted" with scenarios {
  input = "power: # mains\r\n#\r\r\ndisk:\rpower # rack 4\r \t\r\n"
    + "payroll: disk #prod\r\nwiki: disk\r# last\r"
  with_files([("input", input)], () => {
    expect run_command("build --strict input index")
      == answer("4 systems in 4 groups, labeled with 4 ranges\n")
    expect run_command("affected index power") == answer("disk\npayroll\nwiki\n")
  })
}

// Runs a build that should be refused, over the office's index and where there's none.
fn expect_refused_build(arguments: Str, input: [u8], expected: CommandResult) {
  before = scenarios.read_file_bytes("index")
  for target in ["index", "new"] {
    expect run_command("build {arguments} {target}", input: input) == expected
  }

  expect scenarios.read_file_bytes("index") == before
  expect scenarios.read_file_bytes("new") is none
}

test "text behind a carriage return in a comment is refused, even if there are no systems"
    with scenarios {
  (input, line_number) = each(
    ("power:\nwiki:\ndisk: power\npayroll: disk # prod\rwiki: disk\r", 4),
    ("disk: power #\r \rwiki: disk\r\nmail: disk\r\n", 1),
    ("disk: power\n\n# one\r# two\nwiki disk\n", 3),
    ("\n# office\rpayroll: database\rdatabase: disk\r", 2),
  )

  message = "a comment has text after a carriage return. Only a line feed ends a line"
  with_office(() => {
    for arguments in ["-", "--strict -"] {
      expect_refused_build(arguments, input, refusal(1, "line {line_number}: {message}"))
    }
  })
}

const no_systems = refusal(1, "the input has no systems")

// The first is what `false | reach build - index` reads. The second has just a comment.
test "an input with no systems doesn't replace a good index" with scenarios {
  input = each("", "\n# office payroll: database\r")
  with_office(() => {
    expect run_command("build - index", input: input) == no_systems
    expect run_command("check index disk payroll") == answer("yes\n")
  })
}

test "whatever its comments and blank lines, an input needs a system, and one is enough" (
  comments: List<List<u8>?>,
) with scenarios {
  var lines = List<List<u8>>()
  for comment in comments {
    var line = sim.one_of(["", " ", "\t\r"]).bytes.list()
    if comment is some(bytes) { line.append(concat(["#", samples.comment_of(bytes)])) }

    lines.push(line)
  }

  mark = sim.one_of(["", "\u{feff}"])
  arguments = sim.one_of(["input", "-", "--strict input", "--strict -"])
  with_office(() => {
    without = concat([mark, lines.join("\n")])
    write_file("input", without)
    expect_refused_build(arguments, without, no_systems)

    lines.insert(Sim.below(lines.size + 1), "printer:".bytes.list())
    with_one = concat([mark, lines.join("\n")])
    write_file("input", with_one)
    expect run_command("build {arguments} index", input: with_one)
      == answer("1 system in 1 group, labeled with 1 range\n")
  })
}

test "a strict build of a complete input gives the same output and the same index" with scenarios {
  input = "payroll: database\ndatabase: disk\ndisk:\n"
  with_files([("input", input)], () => {
    for arguments in ["--strict input strict", "input lenient"] {
      expect run_command("build {arguments}")
        == answer("3 systems in 3 groups, labeled with 3 ranges\n")
    }

    expect scenarios.read_file_bytes("strict") == scenarios.read_file_bytes("lenient")
  })
}

test "a misspelled supplier is refused, but only by a strict build" with scenarios {
  input = "# Office\npayroll: databse\n\ndatabase: disk\nwiki: databse\ndisk:\n"
  with_office(() => {
    expect_refused_build(
      "--strict -",
      input,
      refusal(1, `line 2: "databse" has no line of its own`),
    )
    expect run_command("check index disk payroll") == answer("yes\n")
    expect run_command("build - index", input: input)
      == answer("5 systems in 5 groups, labeled with 5 ranges\n")
  })
}

test "one strict build names all that lack a line, and a comment isn't one" with scenarios {
  stderr = """
    reach: line 2: "disk" has no line of its own
    reach: line 4: "login" has no line of its own

    """
  with_office(() => {
    write_file("input", "power:\nwiki: disk power\n#disk: power\nmail: login disk\n")
    expect_refused_build("--strict input", "", CommandResult { exit_code: 1, stderr })
  })
}

test "a name that lacks a line is given whole, just as it's spelled" with scenarios {
  supplier = each("db:5432", "c#", "café", `"a\b"`, "long".repeat(500))
  with_office(() => {
    expected = refusal(1, "line 1: \"{supplier}\" has no line of its own")
    expect_refused_build("--strict -", "wiki: {supplier}", expected)
  })
}

test "a strict build reports a malformed line alone" with scenarios {
  expected = refusal(1, `line 2: expected a system and a colon, as in "payroll: database login"`)
  with_office(() => {
    expect_refused_build("--strict -", "payroll: databse\ndatabase disk\n", expected)
  })
}

test "a refused build leaves its input and the old index alone" with scenarios {
  with_office(() => {
    for target in ["office", "./office"] {
      expect run_command("build office {target}")
        == refusal(2, "that would overwrite a file that isn't an index")
    }

    expect run_command("build index office").exit_code == 2
    expect run_command("build index index").exit_code == 1
    expect run_command("build - index", input: "a: b\nb: c, d")
      == refusal(1, "line 2: names are separated by spaces, and can't have commas")
    expect read_file("office") == office
    expect run_command("check index disk wiki") == answer("yes\n")
  })
}

test "an input that begins as an index does isn't overwritten" with scenarios {
  input = each("REACHIX:", "REACHIX2: db", "REACHIX2-monitoring: db\n")
  with_files([("input", input)], () => {
    expect run_command("build input input")
      == refusal(2, "that would overwrite a file that isn't an index")
    expect read_file("input") == input
  })
}

test "a zero byte in a comment doesn't make an index of an input" with scenarios {
  input = each("REACHIX: db #\u{0}\nwiki: db\n", "REACHIX2: #\u{0}\nwiki: db\n")
  source = each("input", "office")
  with_files([("input", input), ("office", office)], () => {
    expect run_command("build {source} input")
      == refusal(2, "that would overwrite a file that isn't an index")
    expect read_file("input") == input
  })
}

test "an archive of a folder named REACHIX isn't overwritten" with scenarios {
  archive = "REACHIX/".pad_end(512, '\u{0}')
  with_files([("a.tar", archive), ("office", office)], () => {
    expect run_command("build office a.tar")
      == refusal(2, "that would overwrite a file that isn't an index")
    expect read_file("a.tar") == archive
  })
}

// As in `export | tee office | reach build - office`.
test "an input that's being saved at the index's path isn't overwritten" with scenarios {
  with_files([("office", "")], () => {
    builder = start_command("build - office")
    _ = tasks.sleep(1s)
    write_file("office", office)
    builder.type_text(office)
    builder.close_input()

    expect builder.wait_for_exit(1s) == 2
    expect builder.stderr() == "reach: that would overwrite a file that isn't an index\n"
    expect read_file("office") == office
  })
}

test "whatever fails in a build, the index is the old one or the new one" with scenarios {
  with_office(() => {
    write_file("moved", "disk:\nwiki: cloud")
    check_all_or_nothing("build moved index", reads: ["check index disk wiki"])
  })
}
