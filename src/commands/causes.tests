// Tests `reach causes`, with and without working systems.
import server/scenarios { run_command, write_file }
import ../main { answer, no_cause, refusal, with_office }

test "causes explain every complaint, the narrowest first, and ties go by name" with scenarios {
  with_office(() => {
    expect run_command("causes index payroll wiki") == answer("2 database\n3 disk\n6 power\n")
    expect run_command("causes index mail payroll mail")
      == answer("3 directory\n3 login\n6 power\n")
    expect run_command("causes index", input: "wiki\nmail\n") == answer("6 power\n")
  })
}

test "a system that's complained of may be the cause itself" with scenarios {
  with_office(() => {
    expect run_command("causes index printer") == answer("0 printer\n")
    expect run_command("causes index wiki database") == answer("2 database\n3 disk\n6 power\n")
  })
}

test "no complaint is passed over" with scenarios {
  with_office(() => {
    expect run_command("causes index wiki printer") == no_cause
    expect run_command("causes index wiki tape") == refusal(1, "no system is named \"tape\"")
    expect run_command("causes index", input: "\n")
      == refusal(1, "there are no complaints to explain")
  })
}

test "a working system clears all that it relies on, but not what relies on it" with scenarios {
  with_office(() => {
    expect run_command("causes --working - index payroll wiki", input: "mail\n")
      == answer("2 database\n3 disk\n")
    expect run_command("causes index wiki --working -", input: "database") == answer("0 wiki\n")
    expect run_command("causes --working - index mail", input: "directory") == answer("0 mail\n")
    expect run_command("causes --working - index payroll wiki", input: "wiki") == no_cause
  })
}

test "working systems are written as complaints are, and there may be none" with scenarios {
  (working, listed) = each(
    ("", "0 payroll\n2 database\n3 directory\n3 disk\n3 login\n6 power\n"),
    ("\u{feff}\n disk\tdisk\r\n\nprinter  mail", "0 payroll\n2 database\n"),
  )

  with_office(() => {
    write_file("working", working)
    expect run_command("causes --working working index", input: "payroll") == answer(listed)
    expect run_command("causes --working - index payroll", input: working) == answer(listed)
  })
}
