import system { FakeDisk }
import ./building
import ./model
import ./samples

with Fs, Disk, FileInfo, FileControl = FakeDisk.new()

test "a loaded index answers as its file does" {
  set_max_claim_steps(20_000_000)
  set_time_limit(120s)

  // Some names are too long for a vector or a cell, and two labels have several blocks.
  spelled = List.filled_by(400, id => "{"system".repeat(id % 13)}{id}")
  hubs = List.filled_by(390, i => (i + 10, i % 2))
  input = (model.tangled(400, 3).reliances + hubs).map(((a, b)) => "{spelled[a]}: {spelled[b]}\n")
  pages.save("index", building.build(samples.parsed(input.join(""))).body)
  var saved = Paged(pages.open("index")), text = "", words = List<Word>()
  for name in spelled + ["system", "0"] {
    words.push(Word { start: text.size, end: text.size + name.size })
    text.add(name)
  }

  for_counts = Loaded(saved, :count)
  numbers = for_counts.find_all(text, words)
  expect numbers.size == 400 and numbers == spelled.filter_map(name => saved.find(name)?.number)
  expect numbers == spelled.filter_map(name => for_counts.find(name))
  expect for_counts.count_others_affected(numbers)
    == numbers.map(n => saved.count_others_affected(n))

  for_checks = Loaded(saved, :check, least_span_bits: 1)
  expect for_checks.spans.size > 1
  pairs = List.filled_by(
    3000,
    i => List<u32>.filled_by(
      2,
      j => numbers[if j == 1 { i % 397 } else if i < 400 { i } else { i % 10 }],
    ),
  )
  expect for_checks.check_all(pairs.flatten())
    == pairs.map(pair => saved.reaches_all(pair[0], pair[1..]))
}

// The proofs of `paged` and `loaded` have conditions. This checks that real indexes meet them.
fn meet_conditions(body: [u8], saved: Paged, for_checks: Loaded, for_counts: Loaded) {
  tested claim saved.is_of(body)
    and for_checks.has_labels_of(body)
    and for_counts.has_counts_of(body)
  tested claim every failed in 0..saved.layout.counts.systems {
    saved.layout.has_whole_label(body, failed)
  }
}

test "a built index meets the conditions of the proofs" {
  set_max_claim_steps(100_000_000)
  set_time_limit(120s)
  input = model.tangled(each(0, 30, 300), 3).reliances.map(((a, b)) => "s{a}: s{b}\n").join("")
  body = building.build(samples.parsed(input)).body
  pages.save("index", body)
  var saved = Paged(pages.open("index"))
  if saved.find("s0")?.number is some(number) { expect saved.reaches_all(number, [number]) }
  meet_conditions(
    body.flatten(),
    saved,
    Loaded(saved, :check, least_span_bits: 1),
    Loaded(saved, :count),
  )
}
