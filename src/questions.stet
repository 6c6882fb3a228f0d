// Prints the answers to `check` and `count`. Those on standard input are answered one at a time at
// first. Once there are enough to repay loading the index, they're answered in pieces on all cores.
import cores
import io
import system { Stdout }
import ./index { Index, System }
import ./lines { Pieces }
import ./loaded { Loaded, Question, Word }

// Answering a byte of questions from the file costs as much as loading this many of the index.
const question_byte_cost = 1024

// However small the index is, loading it starts the other cores. It takes more than this many bytes
// of questions to repay that.
const startup_cost = 1024

const piece_size = 1 << 16

// A question that can't be answered as it was asked.
pub type Mistake = unknown_system(Text) | not_a_pair(line_number: Int) | no_complaints

pub fn system_named(edit saved: Index, name: [u8]) -> System {
  saved.find(name) else fail Mistake.unknown_system(name.utf8_lossy())
}

pub fn check(edit saved: Index, failed_name: [u8], other_name: [u8]) {
  failed = system_named(edit saved, failed_name).number
  other = system_named(edit saved, other_name).number
  Console.print(if saved.reaches_all(failed, [other]) { "yes" } else { "no" })
}

pub fn count(edit saved: Index, name: [u8], edit tally: Tally) {
  failed = system_named(edit saved, name).number
  print_count(saved.count_others_affected(failed), name)
  tally.add(failed)
}

pub fn print_count(others: u32, name: [u8]) { Console.print("{others} {name.utf8_lossy()}") }

// The systems that have been counted. They're kept only for a total, since that takes time.
pub data Tally { is_kept: Bool = false, systems: Set<u32> = Set() }

fn Tally.add(edit self, number: u32) {
  if @is_kept { @systems.add(number) }
}

fn Tally.extend(edit self, numbers: [u32]) {
  if @is_kept { @systems.extend(numbers) }
}

pub fn check_stdin(edit saved: Index) {
  var progress = Progress {}
  answer_stdin(edit saved, :check, edit progress)
}

pub fn count_stdin(edit saved: Index, edit tally: Tally) {
  var progress = Progress { tally: replace(edit tally, Tally {}) }
  answer_stdin(edit saved, :count, edit progress)
  tally = take progress.tally
}

// What has been answered so far.
data Progress { line_count: Int = 0, tally: Tally = Tally {} }

// Counts the lines of a piece that has been answered, and refuses the bad line that ended it.
fn Progress.end_piece(edit self, extent: Extent) {
  @line_count += extent.line_count
  if extent.has_bad_line { fail Mistake.not_a_pair(@line_count + 1) }
}

fn answer_stdin(edit saved: Index, question: Question, edit progress: Progress) {
  var input = Pieces.as_they_arrive(io.stdin(), piece_size), loader = Loader {}
  while input.next() is some(text) {
    if loader.load_when_due(saved, question, text.size) is some(ready) {
      return answer_on_all_cores(ready, question, text, input, edit progress)
    }

    answer_from_file(edit saved, question, text, edit progress)
  }
}

// Decides when to load the index, by how many bytes of questions have arrived.
data Loader { byte_count: Int = 0, has_tried: Bool = false }

// It tries just once. If that fails, the questions go on being answered from the file, since damage
// mustn't stop those that don't need its page. An index in the first format is never loaded.
fn Loader.load_when_due(edit self, saved: Index, question: Question, arrived: Size) -> Loaded? {
  @byte_count += arrived
  :second(paged) = saved else return none
  load_cost = startup_cost + paged.pages.body_size / question_byte_cost
  if @has_tried or @byte_count <= load_cost { return none }

  @has_tried = true
  cores.use_huge_pages()
  Loaded(paged, question) catch _ { none }
}

fn answer_from_file(edit saved: Index, question: Question, text: [u8], edit progress: Progress) {
  Asked { words, extent } = split(question, text)
  match question {
    :check => for pair in words.chunks(2) {
      check(edit saved, text[pair[0].start..pair[0].end], text[pair[1].start..pair[1].end])
    }
    :count => for word in words {
      count(edit saved, text[word.start..word.end], edit progress.tally)
    }
  }

  progress.end_piece(extent)
}

// Answers the piece that has been read, and then all the rest of the input.
fn answer_on_all_cores(
  ready: Loaded,
  question: Question,
  first_piece: [u8],
  take rest: Pieces,
  edit progress: Progress,
) {
  print_answers(edit progress, answer_piece(ready, question, first_piece))
  (progress, _) = cores.fold_stream(
    rest,
    Pieces.next,
    :in_order,
    replace(edit progress, Progress {}),
    piece => answer_piece(ready, question, piece),
    print_answers,
  )
}

// The words of a piece. They stop before a bad line, which is one that should be a pair and isn't.
data Asked { words: List<Word>, extent: Extent }

// How many lines those words take, and whether a bad one follows.
data Extent { line_count: Int, has_bad_line: Bool }

fn split(question: Question, text: [u8]) -> Asked {
  separators = lines.separators(text)
  var words = List<Word>(), start: Size = 0, line_count = 0
  words.reserve(separators.size)
  for end in separators {
    if start < end { words.push(Word { start, end }) }
    start = end + 1
    if text[end] != '\n' { continue }
    if question is :check and words.size != 2 * line_count + 2 {
      words.truncate(2 * line_count)
      return Asked { words, extent: Extent { line_count, has_bad_line: true } }
    }

    line_count += 1
  }

  Asked { words, extent: Extent { line_count, has_bad_line: false } }
}

// The answers to a piece, up to its first unknown name or bad line.
data Answers { text: List<u8>, numbers: List<u32>, unknown_name: Text?, extent: Extent }

fn answer_piece(ready: Loaded, question: Question, text: [u8]) -> Answers {
  Asked { words, extent } = split(question, text)
  numbers = ready.find_all(text, words)
  var out = List<u8>()
  match question {
    :check => {
      verdicts = ready.check_all(numbers)
      out.grow_to(4 * verdicts.size, 0)
      var size = 0
      for verdict in verdicts {
        out.store_le32(size, "no\n yes\n".bytes.load_le32(4 * Int(verdict)))
        size += 3 + Int(verdict)
      }

      out.truncate(size)
    }
    :count => for i, others in ready.count_others_affected(numbers) {
      out.extend_number(others, 10)
      out.push(' ')
      out.extend(text[words[i].start..words[i].end])
      out.push('\n')
    }
  }

  unknown_name = words.get(numbers.size).map(word => text[word.start..word.end].utf8_lossy())
  Answers { text: out, numbers, unknown_name, extent }
}

fn print_answers(edit progress: Progress, take answers: Answers) {
  // Another core may be waiting for input already. Output that's lost sets the exit code.
  Stdout.write(answers.text)
  _ = Stdout.flush()

  progress.tally.extend(answers.numbers)
  if answers.unknown_name is some(name) { fail Mistake.unknown_system(name) }
  progress.end_piece(answers.extent)
}
