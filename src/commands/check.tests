// Tests `reach check`, of one pair and of those on standard input.
import tasks
import server/scenarios { CommandResult, run_command, start_command }
import ../main { answer, refusal, with_each_page_damaged, with_office }

test "check follows chains, in one direction" with scenarios {
  with_office(() => {
    expect run_command("check index disk payroll") == answer("yes\n")
    expect run_command("check index payroll disk") == answer("no\n")
    expect run_command("check index disk mail") == answer("no\n")
    expect run_command("check index printer printer") == answer("yes\n")
    expect run_command("check index", input: "login directory\r\n wiki\tmail\ndirectory login")
      == answer("yes\nno\nyes\n")
    expect run_command("check index") == answer("")
  })
}

test "check refuses a question that it can't answer" with scenarios {
  with_office(() => {
    expect run_command("check index Disk wiki") == refusal(1, "no system is named \"Disk\"")
    expect run_command("check index disk wik") == refusal(1, "no system is named \"wik\"")
    expect run_command("check index disk")
      == refusal(2, "check takes two names, or none to read pairs")
    for line in ["", "disk", "disk wiki mail"] {
      expect run_command("check index", input: "disk wiki\n{line}\ndisk wiki\n")
        == CommandResult { ..refusal(1, "line 2: expected two names"), stdout: "yes\n" }
    }
  })
}

test "a short input is answered up to its first unknown name" with scenarios {
  input = "disk wiki\nwiki\tdisk\r\nprinter printer\ndisk tape\ndisk wiki\n"
  with_office(() => {
    expect run_command("check index", input: input)
      == CommandResult { ..refusal(1, "no system is named \"tape\""), stdout: "yes\nno\nyes\n" }
  })
}

test "a long input is answered up to its first mistake" with scenarios {
  with_office(() => {
    pairs = "disk wiki\n wiki\tdisk\r\n".repeat(500)
    verdicts = "yes\nno\n".repeat(500)
    expect run_command("check index", input: "\u{feff}{pairs}") == answer(verdicts)
    expect run_command("check index", input: "{pairs}tape\n{pairs}")
      == CommandResult { ..refusal(1, "line 1001: expected two names"), stdout: verdicts }
    expect run_command(
      "check index",
      input: "{"power mail\nmail power\n".repeat(150)}mail\npower mail\n",
    )
      == CommandResult {
        ..refusal(1, "line 301: expected two names"),
        stdout: "yes\nno\n".repeat(150),
      }

    expect run_command("check index", input: "{pairs}disk tape\ndisk\n{pairs}")
      == CommandResult { ..refusal(1, "no system is named \"tape\""), stdout: verdicts }
  })
}

// The first pair is answered from the file, the next few as the index is loaded, and the rest
// after.
test "a bad line's number counts the lines that were answered in every way" with scenarios {
  with_office(() => {
    checker = start_command("check index")
    for pairs in ["disk wiki\n", "disk wiki\n".repeat(200), "disk wiki\ndisk\n"] {
      checker.type_text(pairs)
      _ = tasks.sleep(1s)
    }

    expect checker.wait_for_exit(1s) == 1
    expect checker.stdout() == "yes\n".repeat(202)
    expect checker.stderr() == "reach: line 203: expected two names\n"
  })
}

test "damage stops a long input only if one of its questions reads that page" with scenarios {
  with_office(() => {
    var exit_codes = Set<Int>()
    with_each_page_damaged(() => {
      once = run_command("check index disk disk")
      exit_codes.add(once.exit_code)
      expect run_command("check index", input: "disk disk\n".repeat(500))
        == CommandResult { ..once, stdout: once.stdout.repeat(500) }
    })

    expect exit_codes == Set.of([0, 3])
  })
}
