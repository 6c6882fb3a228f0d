// Tests `reach triage`, on batches worked by hand and then against the model.
import server/scenarios { run_command, write_file }
import ../main { answer, refusal, with_files, with_office }
import ../model { Organization, System }
import ../samples { name }

test "triage takes the failure that reaches the most complaints, and then the rest" with scenarios {
  with_office(() => {
    expect run_command("triage index wiki printer payroll wiki")
      == answer("2 database: payroll wiki\n0 printer: printer\n")
    expect run_command("triage index", input: "printer printer\npayroll mail\n\nwiki\n")
      == answer("6 power: mail payroll wiki\n0 printer: printer\n")
  })
}

// The circle and the database each reach two of the three complaints.
test "a tie goes to the narrower failure, and then to the first name" with scenarios {
  with_office(() => {
    expect run_command("triage --working - index wiki payroll mail", input: "power")
      == answer("2 database: payroll wiki\n0 mail: mail\n")
    expect run_command("triage index mail payroll") == answer("3 directory: mail payroll\n")
    expect run_command("triage index wiki printer") == answer("0 printer: printer\n0 wiki: wiki\n")
  })
}

test "triage blames nothing that's cleared, and a complaint about it is unexplained"
    with scenarios {
  with_office(() => {
    write_file("power", "power\n")
    write_file("wiki", "\nwiki  wiki\n")
    expect run_command("triage --working power index wiki payroll mail login")
      == answer("3 directory: login mail payroll\n0 wiki: wiki\n")
    expect run_command("triage --working wiki index wiki payroll mail database")
      == answer("3 directory: mail payroll\nunexplained: database wiki\n")
    expect run_command("triage --working wiki index", input: "wiki power wiki")
      == answer("unexplained: power wiki\n")
  })
}

test "triage sorts a batch with shared hosts, a circle, repeats and lone systems" with scenarios {
  input = """
    cluster: host0 host1
    storage: host0 host1
    db0: cluster
    db1: cluster
    app0: db0 storage
    app1: db1 storage
    ring0: ring1 box0
    ring1: ring2 box1
    ring2: ring0 box2
    pc2:
    pc10:
    pc1:
    """
  with_files([("working", "ring2 ring0\nring2\n")], () => {
    expect run_command("build - index", input: input)
      == answer("17 systems in 15 groups, labeled with 19 ranges\n")
    expect run_command("triage index", input: "pc2 ring2 ring1 app1 ring2\npc10 app0 ring2 pc1\n")
      == answer(
        "2 ring0: ring1 ring2\n2 storage: app0 app1\n0 pc1: pc1\n0 pc10: pc10\n0 pc2: pc2\n"
      )
    expect run_command("triage --working working index box1 ring1 db0 app1 host0 pc1 pc1")
      == answer("6 host0: app1 db0 host0\n0 pc1: pc1\nunexplained: box1 ring1\n")
  })
}

test "triage passes over no complaint" with scenarios {
  with_office(() => {
    expect run_command("triage index wiki tape") == refusal(1, "no system is named \"tape\"")
    expect run_command("triage index", input: "wiki\ntape")
      == refusal(1, "no system is named \"tape\"")
    expect run_command("triage index", input: "\n")
      == refusal(1, "there are no complaints to explain")
  })
}

// Compares what `triage` prints with the model's answer. Each batch has complaints and working
// systems.
fn expect_model_triage(organization: Organization, batches: [(List<Int>, List<Int>)]) {
  down = organization.outages()
  names = List.filled_by(organization.size, name)
  with_files([], () => {
    expect run_command("build - index", input: samples.input_of(organization, names)).exit_code == 0
    for (complaints, working) in batches {
      expected = model.triage(down, names, complaints, working)
      var lines = expected.incidents.map(((others, cause, listed)) => {
        "{others} {cause}: {listed.join(" ")}\n"
      })

      if not expected.unexplained.is_empty() {
        lines.push("unexplained: {expected.unexplained.join(" ")}\n")
      }

      write_file("working", working.map(name).join("\n"))
      arguments = "--working working index {complaints.map(name).join(" ")}"
      printed = run_command("triage {arguments}")
      expect printed == answer(lines.join(""))

      // The two commands never disagree.
      if run_command("causes {arguments}").stdout.lines().first() is some(narrowest) {
        expect printed.stdout.lines().size == 1 and printed.stdout.starts_with("{narrowest}: ")
      }
    }
  })
}

test "small organizations are triaged as the model says" (
  reliances: List<(System, System)>,
  complaints: [System; 6],
  working: [System; 2],
) with scenarios {
  var batches = List<(List<Int>, List<Int>)>()
  for complaint_count in [2, 6] {
    for working_count in 0..=2 {
      batches.push(
        (
          complaints[..complaint_count].map(id => Int(id)),
          working[..working_count].map(id => Int(id)),
        )
      )
    }
  }

  expect_model_triage(model.small(reliances), batches)
}

test "a tangled organization is triaged as the model says" with scenarios {
  batches = List.filled_by(
    12,
    i => (
      List<Int>.filled_by(2 + 5 * i, j => (149 + 37 * j + i) % 150),
      List<Int>.filled_by(i % 4 * 5, j => (53 * j + i) % 150),
    ),
  )

  expect_model_triage(model.tangled(150, 7), batches)
}
