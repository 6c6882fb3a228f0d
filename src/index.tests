// Puts each question to each path that can answer it, and compares every answer with the model's.
import io
import sim
import system { FakeDisk, FakeStdout, Stdout }
import ./building
import ./causes
import ./legacy/writer
import ./loaded { Loaded, Word }
import ./model { Organization }
import ./layout
import ./names { hash }
import ./outage
import ./samples
import ./triage

with Fs, Disk, FileInfo, FileControl = FakeDisk.new(), Stdout = FakeStdout.new()

// An organization's names and input, and for each failure what the model says is down.
data Case { names: List<Text>, input: Text, down: List<List<Bool>> }

fn Case.new(organization: Organization, take names: List<Text>) -> Case {
  input = samples.input_of(organization, names)
  Case { names, input, down: organization.outages() }
}

fn Case.ids(self) -> List<Int> { List.filled_by(@names.size, id => id) }

fn Case.others_affected(self, failed: Int) -> List<Int> { model.others_affected(@down, failed) }

fn Case.listing(self, failed: Int) -> List<u8> { model.listing(@down, @names, failed).into_bytes() }

fn printed_by(print: fn()) -> List<u8> {
  (line_count, write_count) = (Console.print.calls.size, Stdout.write.calls.size)
  print()
  Console.print.calls[line_count..].flat_map(call => concat([call.args.t, "\n"]))
    + Stdout.write.calls[write_count..].flat_map(call => call.args.data)
}

// Every question is asked about the first few systems' failures, and the rest are only counted.
fn Case.expect_answers_from(self, path: Path, failure_count: Size) {
  var saved = open(path), systems = List<System>()
  for id, name in @names {
    systems.push(saved.find(name) else panic("{name} is missing"))
    expect saved.name_of(systems[id].number) == name.bytes
    expect saved.count_others_affected(systems[id].number) == @others_affected(id).size
    for misspelled in [name[1..].bytes.list(), concat([name, "a"])] {
      expect (saved.find(misspelled) is not none) == @names.any(known => known.bytes == misspelled)
    }
  }

  numbers = systems.map(system => system.number)
  for failed, number in numbers.first_items(failure_count) {
    expect numbers.map(other => saved.reaches_all(number, [other])) == @down[failed]
    expect printed_by(() => saved.print_others_affected(number)) == @listing(failed)
    expect saved.reached(number).flat_map(range => numbers_in(range))
      == (@others_affected(failed) + [failed]).map(id => numbers[id]).sorted()

    last = numbers.size - 1
    for batch in [[last - failed, last / 2].list(), @others_affected(failed) + [failed]] {
      for working in [List<Int>(), [last - failed / 2, last / 3]] {
        found =
          causes.suspects(edit saved, batch.map(id => systems[id]), working.map(id => systems[id]))
        expect found.map(suspect => (Int(suspect.others_affected), suspect.name.utf8_lossy()))
          == model.causes(@down, @names, batch, working)
      }
    }
  }

  for complaints in [@ids(), @ids().filter(id => id % 3 != 0)] {
    for working in [[], @ids().first_items(2).list(), @ids().filter(id => id % 50 == 7)] {
      @expect_triage(edit saved, systems, complaints, working)
    }
  }

  var outages = [[], @ids(), @ids().filter(id => id % 3 == 2)].list()
  for id in @ids().first_items(failure_count) {
    outages.append([[id], [numbers.size - 1 - id, id / 2], @ids()[id..].first_items(4).list()])
  }

  for failures in outages {
    expect outage.count_down(edit saved, Set.of(failures.map(id => numbers[id])))
      == model.total(@down, failures)
  }

  if edit saved is :second(paged) { @expect_fast_answers(edit paged, numbers, failure_count) }
}

fn numbers_in(range: Range) -> List<u32> {
  List.filled_by(range.end - range.start, i => range.start + u32(i))
}

fn Case.expect_triage(
  self,
  edit saved: Index,
  systems: [System],
  complaints: [Int],
  working: [Int],
) {
  found = triage.sort(edit saved, complaints.map(id => systems[id]), working.map(id => systems[id]))
  names = Map.of(@ids(), id => (systems[id].number, @names[id]))
  expect model.triage(@down, @names, complaints, working) == model.Triage {
    incidents: found.incidents.map(
      incident => (
        Int(incident.cause.others_affected),
        incident.cause.name.utf8_lossy(),
        incident.complaints.map(number => names[number]).sorted(),
      )
    ),
    unexplained: found.unexplained.map(number => names[number]).sorted(),
  }
}

// Takes the paths that the command takes only for a long input or a wide outage.
fn Case.expect_fast_answers(self, edit paged: Paged, numbers: [u32], failure_count: Size) {
  var text = "", words = List<Word>()
  for name in @names + ["unknown"] {
    words.push(Word { start: text.size, end: text.size + name.size })
    text.add(name)
  }

  for_counts = Loaded(paged, :count)
  expect for_counts.find_all(text, words) == numbers
  expect for_counts.count_others_affected(numbers)
    == @ids().map(failed => u32(@others_affected(failed).size))

  for_checks = Loaded(paged, :check, least_span_bits: 1)
  for failed, number in numbers.first_items(failure_count) {
    expect for_checks.check_all(numbers.flat_map(other => [number, other])) == @down[failed]
    for share_from in [0, numbers.size] {
      expect printed_by(() => listing.print_others_affected(edit paged, number, share_from))
        == @listing(failed)
    }
  }
}

fn Case.expect_answers(self, failure_count: Size) {
  pages.save("first", [writer.encode(@input)], :first)
  pages.save("second", building.build(samples.parsed(@input)).body)
  @expect_answers_from("first", failure_count)
  @expect_answers_from("second", failure_count)
}

// Names often begin alike, or with each other, and have sizes at the edges of a load or a cell.
fn any_names(count: Size) -> List<Text> {
  var names = List<Text>()
  while names.size < count {
    size = sim.one_of([1, 2, 7, 8, 9, 16, 17, 24, 31, 32, 33, 58, 60, 61, 62, 64, 65, 130])
    at = sim.one_of([0, size / 2, size - 1])
    name = "{"a".repeat(at)}{sim.one_of(["a", "!", "~"])}{"a".repeat(size - at - 1)}"
    names.push(if names.has(name) { "{name}é{names.size}" } else { name })
  }

  names
}

type Few = List<(u8, u8)> where it.size <= 40

test "every path gives the model's answers" (size: u8, reliances: Few) {
  count = 1 + size % 20
  pairs = reliances.map(((a, b)) => (Int(a % count), Int(b % count)))
  Case(Organization { size: count, reliances: pairs }, any_names(count)).expect_answers(count)
}

test "and on no systems at all" {
  Case(Organization { size: 0, reliances: [] }, []).expect_answers(0)
}

// The first few labels have several blocks, there's a circle, and names have every size up to 70.
fn crossed(size: Size) -> Case {
  var reliances: List<(Int, Int)> = []
  for id in 42..size {
    reliances.append([(id, id % 2), (id, 2 + id % 3), (id, 5 + id % 37)])
  }

  reliances.append([(0, 6), (6, 7), (7, 6)])
  Case(Organization { size, reliances }, List.filled_by(size, id => "{id}-".pad_end(id % 71, 'x')))
}

test "and where numbers need a second byte" { crossed(each(255, 256, 257)).expect_answers(8) }

test "and where an outage is just wide enough to be listed from a bitmap" {
  size = each(201, 202)
  star = Organization { size, reliances: List.filled_by(size, id => (id, 0)) }
  Case(star, List.filled_by(size, samples.name)).expect_answers(1)
}

// Earlier versions wrote these, of `crossed(222)`. Never write them again: they stand for the files
// that users have, and so pin each format, with its hash and its checksums.
const first_golden: [u8] = embed "golden/first.index"
const second_golden: [u8] = embed "golden/second.index"

test "the indexes that earlier versions wrote give the model's answers" {
  io.save("index", if each(true, false) { first_golden } else { second_golden })
  crossed(222).expect_answers_from("index", 8)
}

test "the tests' writer of the first format writes what the first version did" {
  io.save("index", first_golden)
  stored = pages.open("index")
  var window = pages.Window()
  expect window.read(stored, 0, stored.body_size, 0) == writer.encode(crossed(222).input)
}

// A bucket that's full overflows into the next, and a shard's last into its first.
test "names that crowd one bucket are all found" {
  top_bits: u64 = each(0, 511)
  var names = List<Text>(), n = 0
  while names.size < 5 * layout.slots_per_bucket {
    if hash("s{n}") >> 55 == top_bits { names.push("s{n}") }

    n += 1
  }

  chain = Organization { size: names.size, reliances: List.filled_by(names.size, i => (i, i / 2)) }
  Case(chain, names).expect_answers(2)
}

// The hash multiplies a name's first two words, each under a mask, so they can trade places.
fn with_same_hash(name: [u8]) -> List<u8> {
  both_masks: u64 = 0xa076_1d64_78bd_64ff ^ 0xe703_7ed1_a0b4_28db
  concat([
    (name.load_le64(8) ^ both_masks).le_bytes(),
    (name.load_le64(0) ^ both_masks).le_bytes(),
    name[16..],
  ])
}

test "a misspelling with the very same hash is still unknown" {
  name = "payroll-database-in-the-basement"
  misspelled = with_same_hash(name)
  expect hash(misspelled) == hash(name)

  pages.save("index", building.build(samples.parsed("{name}:")).body)
  var paged = Paged(pages.open("index"))
  expect paged.find(name)?.number == 0 and paged.find(misspelled) is none

  words = [Word { start: 0, end: 32 }, Word { start: 32, end: 64 }]
  expect Loaded(paged, :count).find_all(concat([name, misspelled]), words) == [0]
}
