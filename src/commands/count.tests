// Tests `reach count`, and then its `--total`.
import tasks
import server/scenarios { CommandResult, run_command, start_command }
import ../main { answer, damaged, refusal, with_each_page_damaged, with_files, with_office }
import ../samples { name }

test "a system is counted once, however many chains lead to it" with scenarios {
  with_office(() => {
    expect run_command("count index power printer") == answer("6 power\n0 printer\n")
    expect run_command("count index", input: "disk wiki\n\ndisk")
      == answer("3 disk\n0 wiki\n3 disk\n")
  })
}

test "a circle doesn't count the system that failed" with scenarios {
  with_office(() => {
    expect run_command("count index login directory") == answer("3 login\n3 directory\n")
  })
}

test "an unknown system isn't said to affect nothing" with scenarios {
  with_office(() => {
    expect run_command("count index tape") == refusal(1, "no system is named \"tape\"")
  })
}

test "a long input is counted up to its first unknown name" with scenarios {
  with_office(() => {
    names = "disk wiki\n wiki\tdisk\r\n".repeat(500)
    expect run_command("count index", input: "{names}\ntape {names}") == CommandResult {
      ..refusal(1, "no system is named \"tape\""),
      stdout: "3 disk\n0 wiki\n0 wiki\n3 disk\n".repeat(500),
    }
  })
}

test "a total takes in the failed systems, and those that they affect" with scenarios {
  with_office(() => {
    expect run_command("count --total index disk printer") == answer("3 disk\n0 printer\ndown: 5\n")
    expect run_command("count --total index database") == answer("2 database\ndown: 3\n")
    expect run_command("count --total index", input: "login\n\nwiki printer\n")
      == answer("3 login\n0 wiki\n0 printer\ndown: 6\n")
    expect run_command("count --total index") == answer("down: 0\n")
    expect run_command("count --total index", input: " \n\n") == answer("down: 0\n")
    expect run_command("count index disk printer") == answer("3 disk\n0 printer\n")
  })
}

test "a total has each system once, however many failures reach it" with scenarios {
  (names, total) = each(
    ("disk disk", 4),
    ("disk login", 7),
    ("login directory", 4),
    ("wiki database power", 7),
    ("printer power disk mail", 9),
  )

  with_office(() => {
    expected = answer("{run_command("count index {names}").stdout}down: {total}\n")
    expect run_command("count --total index {names}") == expected
    expect run_command("count --total index", input: names) == expected
  })
}

test "a total of a long input has its first name and its last" with scenarios {
  with_office(() => {
    expect run_command(
      "count --total index",
      input: "printer\n{"disk login\n".repeat(250)}directory",
    ) == answer("0 printer\n{"3 disk\n3 login\n".repeat(250)}3 directory\ndown: 8\n")
  })
}

test "there's no total unless every name was answered" with scenarios {
  with_office(() => {
    expect run_command("count --total index disk prnter mail")
      == CommandResult { ..refusal(1, "no system is named \"prnter\""), stdout: "3 disk\n" }
    for repeats in [1, 1000] {
      expect run_command("count --total index", input: "{"mail\n".repeat(repeats)}dsk\nwiki\n")
        == CommandResult {
          ..refusal(1, "no system is named \"dsk\""),
          stdout: "0 mail\n".repeat(repeats),
        }
    }
  })
}

// The first name is answered from the file, the second as the index is loaded, and the third after.
test "each count comes as its name arrives, and the total when the input ends" with scenarios {
  (last_name, ending, exit_code) = each(("mail", "0 mail\ndown: 6\n", 0), ("tape", "", 1))
  with_office(() => {
    counter = start_command("count --total index")
    var printed = ""
    for (names, counts) in [
      ("printer\n", "0 printer\n"),
      ("{" ".repeat(2000)}disk\n", "3 disk\n"),
      ("wiki\n", "0 wiki\n"),
    ] {
      counter.type_text(names)
      printed.add(counts)
      _ = tasks.sleep(1s)
      expect counter.stdout() == printed
    }

    counter.type_text(last_name)
    counter.close_input()
    expect counter.wait_for_exit(1s) == exit_code
    expect counter.stdout() == printed + ending
  })
}

test "only count takes --total" with scenarios {
  with_office(() => {
    for arguments in [
      "build office index",
      "check index disk wiki",
      "affected index disk",
      "causes index wiki",
      "triage index wiki",
    ] {
      expect run_command("{arguments} --total") == refusal(2, "unknown option --total (see --help)")
    }
  })
}

test "whichever page is damaged, a total changes no other line, and is right or refused"
    with scenarios {
  set_max_claim_steps(20_000_000)
  set_time_limit(120s)
  input = List.filled_by(300, id => "{name(id)}: {name(id / 2)}\n").join("")
  (arguments, asked, ending) = each(
    ("s200 s3 s75", "", "down: 130\n"),
    ("", "s200 s3\ns75\n", "down: 130\n"),
    ("", "s200 s3\ns75\n".repeat(200), "down: 130\n"),
    ("s200 s3 s75 tape", "", ""),
  )

  with_files([], () => {
    expect run_command("build - index", input: input).exit_code == 0
    var late_refusal_count = 0
    with_each_page_damaged(() => {
      without = run_command("count index {arguments}", input: asked)
      found = run_command("count --total index {arguments}", input: asked)
      if without.exit_code != 0 {
        expect found == without
      } else if found != answer(without.stdout + ending) {
        expect found == CommandResult { ..damaged, stdout: without.stdout }

        late_refusal_count += 1
      }
    })

    expect (late_refusal_count > 0) == not ending.is_empty()
  })
}
