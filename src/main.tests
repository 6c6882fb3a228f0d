// Runs the real main on a simulated machine. Each command's own tests are in commands/. Here are
// the helpers that they share, and the tests that span several commands.
import server/scenarios { CommandResult, check_concurrent, run_command, write_file }
import ./model { Organization, System }
import ./plain
import ./samples { name }

// The login service and the directory form a circle, and two chains lead from power to payroll.
pub const office = """
  payroll: database login
  wiki: database
  mail: login
  database: disk power
  login: directory
  directory: login power
  printer:
  """

// Runs a test's commands on a machine that has just these files.
pub fn with_files(files: [(Str, [u8])], scene: fn()) {
  scenarios.run(main, autostart: false, files: files, scene)
}

// The same, on one that has the office's file and its index.
pub fn with_office(scene: fn()) {
  with_files([("office", office)], () => {
    expect run_command("build office index")
      == answer("9 systems in 8 groups, labeled with 10 ranges\n")
    scene()
  })
}

pub fn answer(stdout: Str) -> CommandResult { CommandResult { stdout } }

pub fn refusal(exit_code: u8, message: Str) -> CommandResult {
  CommandResult { exit_code, stderr: "reach: {message}\n" }
}

pub const no_cause = CommandResult { stderr: "reach: no single failure explains every complaint\n" }
pub const damaged = refusal(3, "the index is damaged. Build it again")

// Runs the scene once for each page of the file "index", with a bit flipped in just that page.
pub fn with_each_page_damaged(scene: fn()) {
  whole = scenarios.read_file_bytes("index") else panic("it was built")
  for at in 100..whole.size by 1024 {
    write_file("index", concat([whole[..at], [whole[at] ^ 1], whole[at + 1..]]))
    scene()
  }
}

// An earlier version wrote this, and today's can't.
const empty_index: [u8] = embed "golden/empty.index"

test "an index of no systems knows no name, however long the input" with scenarios {
  command = each("check", "count", "count --total")
  with_files([("index", empty_index)], () => {
    for line_count in [1, 1000] {
      expect run_command("{command} index", input: "disk wiki\n".repeat(line_count))
        == refusal(1, "no system is named \"disk\"")
    }

    expect run_command("count --total index") == answer("down: 0\n")
    expect run_command("build - index", input: "printer:").exit_code == 0
  })
}

test "no working system is passed over" with scenarios {
  command = each("causes", "triage")
  with_office(() => {
    write_file("typo", "mail\nprnter\n")
    write_file("mail", "mail\n")
    expect run_command("{command} --working typo index payroll")
      == refusal(1, "no system is named \"prnter\"")
    expect run_command("{command} --working none index payroll")
      == refusal(2, "\"none\": no such file or folder")
    expect run_command("{command} --working - index", input: "mail\n")
      == refusal(2, "with --working -, the complaints have to be arguments")
    expect run_command("{command} --working typo --working mail index payroll")
      == refusal(2, "--working was given twice (see --help)")
    expect run_command("{command} --working mail index")
      == refusal(1, "there are no complaints to explain")
  })
}

test "a missing, foreign or damaged index is refused" with scenarios {
  with_office(() => {
    expect run_command("check none a b") == refusal(2, "\"none\": no such file or folder")
    for arguments in ["check office a b", "affected office disk"] {
      expect run_command(arguments)
        == refusal(3, "that file isn't an index. Make one with `reach build`")
    }

    var bytes = scenarios.read_file_bytes("index") else panic("it was built")
    bytes[bytes.size - 5] ^= 1
    write_file("index", bytes)
    expect run_command("check index disk wiki") == damaged
  })
}

const first_version_index: [u8] = embed "legacy/office.index"

test "an index that the first version wrote gives the same answers" with scenarios {
  with_office(() => {
    write_file("older", first_version_index)
    write_file("working", "disk")
    for system in ["power", "disk", "login", "directory", "payroll", "printer", "tape"] {
      for (command, more) in [
        ("check", " mail"),
        ("count", ""),
        ("count --total", " mail wiki"),
        ("affected", ""),
        ("causes", " mail"),
        ("causes --working working", " payroll"),
        ("triage", " mail wiki"),
        ("triage --working working", " mail wiki payroll"),
      ] {
        expect run_command("{command} older {system}{more}")
          == run_command("{command} index {system}{more}")
      }
    }

    expect run_command("check older", input: "disk wiki\nwiki disk") == answer("yes\nno\n")
    expect run_command("count older", input: "disk wiki") == answer("3 disk\n0 wiki\n")
    expect run_command("build office older").exit_code == 0
  })
}

table Concurrent | arguments: Str {
  rebuild        | "build office index"
  replace        | "build moved index"
  ask            | "check index disk wiki"
}

test "two commands at once act as if one ran after the other" with scenarios {
  first = each(Concurrent.all)
  second = each(Concurrent.all)
  with_office(() => {
    write_file("moved", "disk:\nwiki: cloud")
    check_concurrent(first.arguments, second.arguments)
  })
}

// Builds the organization's index, and compares each answer with the model's.
fn expect_model_answers(organization: Organization, batches: [List<Int>]) {
  systems = List.filled_by(organization.size, id => id)
  names = systems.map(name)
  down = organization.outages()
  with_files([], () => {
    input = samples.input_of(organization, names)
    expect run_command("build - index", input: input) == answer(plain.summary(input))

    var pairs = "", verdicts = ""
    for failed in systems {
      for other in systems {
        pairs.add("{name(failed)} {name(other)}\n")
        verdicts.add(if down[failed][other] { "yes\n" } else { "no\n" })
      }
    }

    expect run_command("check index", input: pairs) == answer(verdicts)

    var counts = ""
    for failed in systems {
      counts.add("{model.others_affected(down, failed).size} {name(failed)}\n")
      if failed < model.few {
        expect run_command("affected index {name(failed)}")
          == answer(model.listing(down, names, failed))
      }
    }

    expect run_command("count index", input: names.join("\n")) == answer(counts)

    for batch in batches {
      listed = model.causes(down, names, batch, [])
        .map(((others, suspect)) => "{others} {suspect}\n")
        .join("")
      expect run_command("causes index {batch.map(name).join(" ")}")
        == if listed.is_empty() { no_cause } else { answer(listed) }

      lines = batch.map(failed => "{model.total(down, [failed]) - 1} {name(failed)}\n").join("")
      expect run_command("count --total index {batch.map(name).join(" ")}")
        == answer("{lines}down: {model.total(down, batch)}\n")
    }
  })
}

test "small organizations match the model" (
  reliances: List<(System, System)>,
  complaints: [System; 3],
) with scenarios {
  expect_model_answers(
    model.small(reliances),
    List.filled_by(3, i => complaints[..i + 1].map(id => Int(id))),
  )
}

test "a tangled organization matches the model" with scenarios {
  organization = model.tangled(150, 7)

  // Some batches are arbitrary, and others are all that's down in a real outage.
  arbitrary = List.filled_by(20, i => List<Int>.filled_by(2, j => 149 - i - 31 * j))
  outages = List.filled_by(20, failed => {
    is_down = organization.down_with(failed)
    List.filled_by(organization.size, id => id).filter(id => is_down[id] and id != failed)
  })

  expect_model_answers(organization, arbitrary + outages.filter(batch => not batch.is_empty()))
}

test "whichever page is damaged, an answer is right or it's refused" with scenarios {
  set_max_claim_steps(20_000_000)
  set_time_limit(120s)
  input = List.filled_by(300, id => "{name(id)}: {name(id / 2)} {name(id % 7)}\n").join("")
  names = List.filled_by(300, name).join(" ")
  (command, asked) = each(
    ("check index s1 s200", ""),
    ("check index", "s1 s200\ns2 s299\n".repeat(100)),
    ("count index", names),
    ("affected index s0", ""),
    ("affected index s40", ""),
    ("causes index s200 s201", ""),
    ("causes --working - index s200 s201", "s299 s7"),
    ("triage --working - index s200 s201 s90 s150 s3", "s299 s7"),
  )

  with_files([], () => {
    expect run_command("build - index", input: input).exit_code == 0
    right = run_command(command, input: asked)
    var refusal_count = 0
    with_each_page_damaged(() => {
      found = run_command(command, input: asked)
      if found == right { return }
      expect found == CommandResult { ..damaged, stdout: found.stdout }

      expect right.stdout.starts_with(found.stdout)
      refusal_count += 1
    })

    expect right.exit_code == 0 and refusal_count > 1
  })
}
