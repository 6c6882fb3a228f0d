// Tests `reach affected`.
import server/scenarios { run_command }
import ../main { answer, refusal, with_office }

test "a system is listed once, however many chains lead to it" with scenarios {
  with_office(() => {
    expect run_command("affected index power")
      == answer("database\ndirectory\nlogin\nmail\npayroll\nwiki\n")
    expect run_command("affected index printer") == answer("")
  })
}

test "a circle doesn't list the system that failed" with scenarios {
  with_office(() => {
    expect run_command("affected index login") == answer("directory\nmail\npayroll\n")
  })
}

test "an unknown system isn't said to affect nothing" with scenarios {
  with_office(() => {
    expect run_command("affected index tape") == refusal(1, "no system is named \"tape\"")
  })
}
