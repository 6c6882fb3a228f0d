import system { FakeDisk, FakeStdout }
import ./building
import ./pages
import ./samples

with Fs, Disk, FileInfo, FileControl = FakeDisk.new(), Stdout = FakeStdout.new()

test "an outage is listed in byte order, on one core or several" {
  set_max_claim_steps(200_000_000)
  set_time_limit(120s)

  // These names share little, so they take several batches of cells, and some are long.
  spelled = List.filled_by(2600, id => "{id}{"-".repeat(45 + id % 17)}")
  input = List.filled_by(spelled.size, id => {
    "{spelled[id]}: all{id % 1} half{id % 2} third{id % 3} few{id % 700}\n"
  })

  pages.save("index", building.build(samples.parsed(input.join(""))).body)
  var saved = Paged(pages.open("index")), expected = ""
  for (failed, step) in [("all0", 1), ("half0", 2), ("third0", 3), ("few0", 700)] {
    down = List.filled_by(spelled.size.ceil_div(step), i => "{spelled[i * step]}\n")
    for share_from in [0, 10_000] {
      print_others_affected(edit saved, try saved.find(failed)?.number, share_from)
      expected.add(down.sorted().join(""))
    }
  }

  expect Stdout.write.calls.flat_map(call => call.args.data) == expected.bytes
}
