// reach: tells which systems an outage can affect, from an index that's built once.
import cli
import cores
import cursor
import io
import system
import ./building
import ./causes
import ./index { Index }
import ./lines { Pieces }
import ./outage
import ./pages
import ./questions { Mistake, Tally, system_named, print_count }
import ./ranges
import ./reliances
import ./triage

// Tells which systems an outage can affect. Build an index, and then ask it questions.
// With --working FILE, causes and triage never blame what a working system relies on.
type Command =
  // index a file (or -) of lines such as "payroll: database login".
  // With --strict, every system needs a line of its own
  | build(reliances: cli.FileOrDash, index: cli.File, BuildOptions)
  // say whether a failure reaches a system, or do so for each pair on standard input
  | check(index: cli.File, failed: Text?, system: Text?)
  // count the other systems that each failure affects, and with --total, all that are down.
  // With no names, read them from standard input
  | count(index: cli.File, failed: List<Text>, CountOptions)
  // list the other systems that a failure affects
  | affected(index: cli.File, failed: Text)
  // list the single failures that would explain all of these complaints, or those on standard input
  | causes(index: cli.File, complaints: List<Text>, Evidence)
  // sort these complaints, or those on standard input, into incidents that each have one cause
  | triage(index: cli.File, complaints: List<Text>, Evidence)

data BuildOptions {
  strict: Bool,  // refuse the input unless every system has a line of its own, such as "disk:"
}

data CountOptions {
  total: Bool,  // end with "down: N": how many are down when all have failed, themselves included
}

data Evidence {
  working: cli.FileOrDash?,  // names of working systems, which clear all that they rely on
}

Command is cli.Cli

type Misuse = overwrites_other_file | half_a_pair | both_on_stdin
data NoSystems {}

// A slip of the arguments mustn't overwrite the input, or any other file of the user's. No command
// changes a file in any other way, and none saves what a malformed input gave.
claim before pages.save(saved, _, _) { pages.is_replaceable(saved) returned true }
claim before pages.save(_, _, _) { reliances.parse returned _ }
claim never uses files except [files.read, pages.save]

// An index of no systems can answer nothing, so it mustn't take a good one's place.
claim before pages.save(_, body, _) {
  any building.build(_) returned built { built.body == body and built.system_count > 0 }
}

fn build(source: Path?, target: Path, is_strict: Bool) {
  // A file may be put there while the input is read or labeled, so the test has to pass after that.
  claim before pages.save(saved, _, _) {
    building.build returned _
      and after building.build returned _ { last pages.is_replaceable(saved) returned true }
  }

  // A strict build saves only what a strict reading has accepted.
  claim before pages.save(_, _, _) { reliances.parse(_, is_strict) returned _ }

  // Each piece is kept until the end, and costs more the more systems there are.
  claim never uses Pieces.as_they_arrive

  // This early test only saves the user a wasted build.
  if not pages.is_replaceable(target) { fail Misuse.overwrites_other_file }

  cores.use_huge_pages()
  built = building.build(reliances.parse(Pieces(io.reader_or_stdin(source)), is_strict))
  if built.system_count == 0 { fail NoSystems {} }
  if not pages.is_replaceable(target) { fail Misuse.overwrites_other_file }
  pages.save(target, built.body)

  systems = built.system_count.with_noun("system", "systems")
  groups = built.group_count.with_noun("group", "groups")
  Console.print(
    "{systems} in {groups}, labeled with {built.range_count.with_noun("range", "ranges")}"
  )
}

fn check(path: Path, failed_name: Str?, other_name: Str?) {
  if failed_name is not none and other_name is none { fail Misuse.half_a_pair }

  var saved = index.open(path)
  if failed_name is some(failed) and other_name is some(other) {
    questions.check(edit saved, failed, other)
  } else {
    questions.check_stdin(edit saved)
  }
}

fn count(path: Path, failed_names: [Text], has_total: Bool) {
  // A total is worked out only if it's asked for, and only if no name has gone unanswered.
  claim if outage.count_down called {
    has_total and questions.count never failed and questions.count_stdin never failed
  }

  var saved = index.open(path), tally = Tally { is_kept: has_total }
  for name in failed_names { questions.count(edit saved, name, edit tally) }
  if failed_names.is_empty() { questions.count_stdin(edit saved, edit tally) }

  // Labels are read last, so that damage to one can't cut short the lines that don't need it.
  if has_total {
    Console.print("down: {outage.count_down(edit saved, tally.systems)}")
  }
}

fn affected(path: Path, failed_name: Str) {
  var saved = index.open(path)
  failed = system_named(edit saved, failed_name).number
  saved.print_others_affected(failed)
}

fn systems_in(edit saved: Index, take input: io.Reader) -> List<index.System> {
  var systems = List<index.System>()
  input.each_line(line => for name in line.words() { systems.push(system_named(edit saved, name)) })
  systems
}

// Returns the index, the complaints and the working systems.
fn open_batch(
  path: Path,
  complaint_names: [Text],
  evidence: Evidence,
) -> (Index, List<index.System>, List<index.System>) {
  if complaint_names.is_empty() and evidence.working is some(file) and file.path() is none {
    fail Misuse.both_on_stdin
  }

  var saved = index.open(path), complaints = List<index.System>(), working = List<index.System>()
  if evidence.working is some(file) {
    working = systems_in(edit saved, io.reader_or_stdin(file.path()))
  }

  for name in complaint_names { complaints.push(system_named(edit saved, name)) }
  if complaint_names.is_empty() { complaints = systems_in(edit saved, io.stdin()) }
  if complaints.is_empty() { fail Mistake.no_complaints }
  (saved, complaints, working)
}

fn list_causes(path: Path, complaint_names: [Text], evidence: Evidence) {
  var (saved, complaints, working) = open_batch(path, complaint_names, evidence)
  suspects = causes.suspects(edit saved, complaints, working)
  for suspect in suspects { print_count(suspect.others_affected, suspect.name) }
  if suspects.is_empty() {
    io.print_error("reach: no single failure explains every complaint")
  }
}

fn list_incidents(path: Path, complaint_names: [Text], evidence: Evidence) {
  var (saved, complaints, working) = open_batch(path, complaint_names, evidence)
  sorted = triage.sort(edit saved, complaints, working)

  // Part of an answer would seem to be whole, so nothing is printed until every name has been read.
  var report = List<Text>()
  for incident in sorted.incidents {
    cause = "{incident.cause.others_affected} {incident.cause.name.utf8_lossy()}"
    report.push("{cause}: {names_in_order(edit saved, incident.complaints)}")
  }

  if not sorted.unexplained.is_empty() {
    report.push("unexplained: {names_in_order(edit saved, sorted.unexplained)}")
  }

  for line in report { Console.print(line) }
}

fn names_in_order(edit saved: Index, systems: [u32]) -> Text {
  systems.map(system => saved.name_of(system)).sorted().join(" ").utf8_lossy()
}

fn run(command: Command) {
  // No command carries on past a name that it looked up by itself and didn't find.
  claim if succeeds { system_named never failed }

  match command {
    :build(source, target, options) => build(source.path(), target.path(), options.strict)
    :check(file, failed, other) => check(file.path(), failed, other)
    :count(file, failed, options) => count(file.path(), failed, options.total)
    :affected(file, failed) => affected(file.path(), failed)
    :causes(file, complaints, evidence) => list_causes(file.path(), complaints, evidence)
    :triage(file, complaints, evidence) => list_incidents(file.path(), complaints, evidence)
  }
}

fn report(exit_code: u8, message: Str) -> u8 {
  io.report(exit_code, "reach: {system.unquoted_line(message)}")
}

// There may be a million of them, and `report` would cut a long name short.
fn report_strays(strays: [reliances.Stray]) -> u8 {
  messages = strays.map(stray => {
    "reach: line {stray.line_number}: \"{stray.name}\" has no line of its own"
  })

  io.print_error(messages.join("\n"))
  1
}

// The library says that any `FileOrDash` may be standard output, but ours are only read.
fn print_help(help: [LogLine]) -> u8 {
  for line in help {
    Console.print("{line}".replace("standard input or output", "standard input"))
  }

  0
}

fn main() -> u8 {
  // To pass over one of two `--working` files could blame a system that it clears.
  command = cli.read<Command>("reach", reject_repeats: true, prints_help: false) catch e {
    return if e.reason is :help { print_help(e.help) } else { cli.report(e) }
  }

  run(command) catch failure {
    return match failure {
      reliances.BadLine(bad) => report(1, "line {bad.line_number}: {bad.problem.message}")
      reliances.Strays(strays) => report_strays(strays.systems)
      NoSystems(_) => report(1, "the input has no systems")
      Mistake(:unknown_system(name)) => report(1, "no system is named \"{name}\"")
      Mistake(:not_a_pair(line_number)) => report(1, "line {line_number}: expected two names")
      Mistake(:no_complaints) => report(1, "there are no complaints to explain")
      Misuse(:overwrites_other_file) => report(2, "that would overwrite a file that isn't an index")
      Misuse(:half_a_pair) => report(2, "check takes two names, or none to read pairs")
      Misuse(:both_on_stdin) => report(2, "with --working -, the complaints have to be arguments")
      io.Error(reason) => report(2, "{reason}")
      pages.NotAnIndex(_) => report(3, "that file isn't an index. Make one with `reach build`")
      pages.Damaged(_) | ranges.Malformed(_) | cursor.Error(_) =>
        report(3, "the index is damaged. Build it again")
    }
  }

  0
}
