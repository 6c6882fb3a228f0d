// Tests what `reach --help` prints, and the help of each command.
import server/scenarios { run_command }
import ../main { with_files }

test "the overview and a command's own help both tell of its option" with scenarios {
  (command, option) = each(
    ("build", "--strict"),
    ("count", "--total"),
    ("causes", "--working"),
    ("triage", "--working"),
  )

  with_files([], () => {
    expect run_command("--help").stdout.contains(option)
    help = run_command("{command} --help")
    expect help.exit_code == 0 and help.stderr == "" and help.stdout.contains(option)
    if option == "--working" {
      expect help.stdout.contains("which clear all that they rely on (- for standard input)\n")
    }
  })
}

// The only file that's written is the index, which can't be `-`.
test "the help lists the commands, and none offers standard output as a file" with scenarios {
  with_files([], () => {
    overview = run_command("--help").stdout
    listed = overview.lines().filter(line => line.contains(" INDEX"))
    expect listed.size >= 6 and not overview.contains("output")
    expect overview.contains("triage INDEX [COMPLAINTS...]")
    for line in listed {
      command = line.trim().cut(' ').0
      for arguments in ["{command} --help", "{command} -h", "help {command}"] {
        help = run_command(arguments).stdout
        expect help.starts_with("usage: reach {command} ") and not help.contains("output")
      }
    }
  })
}
