// Prints the answers to `check` and `count`. Those on standard input are answered one at a time at
// first. Once there are enough to repay loading the index, they're answered in pieces on all cores.
import cores
import io
import system { Stdout }
import ./index { Index, System }
import ./lines { Pieces }
import ./loaded { Loaded, Question, Word }

// Answering a byte of questions from the file costs as much as loading this many of the index.
const question_byte_cost = 1024

const piece_size = 1 << 16

// A question that can't be answered as it was asked.
pub type Mistake = unknown_system(Text) | not_a_pair(line_number: Int) | no_complaints

pub fn system_named(edit saved: Index, name: [u8]) -> System {
  saved.find(name) else fail Mistake.unknown_system(name.utf8_lossy())
}

pub fn check(edit saved: Index, failed_name: [u8], other_name: [u8]) {
  failed = system_named(edit saved, failed_name).number
  other = system_named(edit saved, other_name).number
  Console.print(if saved.reaches_all(failed, [other]) { "yes" } else { "no" })
}

// Returns the system's number.
pub fn count(edit saved: Index, name: [u8]) -> u32 {
  failed = system_named(edit saved, name).number
  print_count(saved.count_others_affected(failed), name)
  failed
}

pub fn print_count(others: u32, name: [u8]) { Console.print("{others} {name.utf8_lossy()}") }

// What has been answered so far. The systems that were counted are kept only for a total.
data Progress { has_total: Bool, line_count: Int = 0, counted: Set<u32> = Set() }

// Returns the systems that were counted, if they're wanted for a total.
pub fn answer_stdin(edit saved: Index, question: Question, has_total: Bool = false) -> Set<u32> {
  var input = Pieces.as_they_arrive(io.stdin(), piece_size)
  var progress = Progress { has_total }, byte_count = 0, may_load = true
  while input.next() is some(text) {
    byte_count += text.size
    if may_load
        and saved is :second(paged)
        and byte_count > 1024 + paged.pages.body_size / question_byte_cost {
      // Damage mustn't stop the questions that don't need its page.
      may_load = false
      cores.use_huge_pages()
      whole: Loaded? = Loaded(paged, question) catch _ { none }
      if whole is some(ready) {
        print_answers(edit progress, answer_piece(ready, question, text))
        (finished, _) = cores.fold_stream(
          input,
          Pieces.next,
          :in_order,
          progress,
          piece => answer_piece(ready, question, piece),
          print_answers,
        )
        return finished.counted
      }
    }

    asked = split(question, text)
    for words in asked.words.chunks(if question is :check { 2 } else { 1 }) {
      name = text[words[0].start..words[0].end]
      match question {
        :check => check(edit saved, name, text[words[1].start..words[1].end])
        :count => {
          failed = count(edit saved, name)
          if has_total { progress.counted.add(failed) }
        }
      }
    }

    progress.line_count += asked.line_count
    if asked.has_bad_line { fail Mistake.not_a_pair(progress.line_count + 1) }
  }

  progress.counted
}

// The words of a piece, and how many lines they take. They stop before a line that should be a pair
// and isn't.
data Asked { words: List<Word>, line_count: Int, has_bad_line: Bool }

fn split(question: Question, text: [u8]) -> Asked {
  separators = lines.separators(text)
  var words = List<Word>(), start: Size = 0, line_count = 0
  words.reserve(separators.size)
  for end in separators {
    if start < end { words.push(Word { start, end }) }
    start = end + 1
    if text[end] != '\n' { continue }
    if question is :check and words.size != 2 * line_count + 2 {
      words.truncate(2 * line_count)
      return Asked { words, line_count, has_bad_line: true }
    }

    line_count += 1
  }

  Asked { words, line_count, has_bad_line: false }
}

// The answers to a piece, up to its first unknown name or bad line.
data Answers {
  text: List<u8>,
  numbers: List<u32>,
  line_count: Int,
  unknown_name: Text?,
  has_bad_line: Bool,
}

fn answer_piece(ready: Loaded, question: Question, text: [u8]) -> Answers {
  Asked { words, line_count, has_bad_line } = split(question, text)
  numbers = ready.find_all(text, words)
  var out = List<u8>()
  match question {
    :check => {
      verdicts = ready.check_all(numbers)
      out.grow_to(4 * verdicts.size, 0)
      var size = 0
      for verdict in verdicts {
        out.store_le32(size, "no\n yes\n".bytes.load_le32(4 * Int(verdict)))
        size += 3 + Int(verdict)
      }

      out.truncate(size)
    }
    :count => for i, others in ready.count_others_affected(numbers) {
      out.extend_number(others, 10)
      out.push(' ')
      out.extend(text[words[i].start..words[i].end])
      out.push('\n')
    }
  }

  unknown_name = words.get(numbers.size).map(word => text[word.start..word.end].utf8_lossy())
  Answers { text: out, numbers, line_count, unknown_name, has_bad_line }
}

fn print_answers(edit progress: Progress, take answers: Answers) {
  // Another core may be waiting for input already. Output that's lost sets the exit code.
  Stdout.write(answers.text)
  _ = Stdout.flush()

  if progress.has_total { progress.counted.extend(answers.numbers) }
  progress.line_count += answers.line_count
  if answers.unknown_name is some(name) { fail Mistake.unknown_system(name) }
  if answers.has_bad_line { fail Mistake.not_a_pair(progress.line_count + 1) }
}
