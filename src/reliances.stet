// Reads what relies on what. Each line has a system, a colon, and the systems that it relies on:
//
//   payroll: database login   # a comment
import unicode
import ./graphs { Edge, Graph }
import ./names { Names }

// The most systems, and the most reliances, that a Graph can hold.
const max_count = 1 << 30
const batch_size = 256
const plain_ascii = ascii_set_where(c => c is '!'..='~' and c != ',')

// A system's id is the same in `names` and in `suppliers`.
pub data Reliances {
  names: Names,
  suppliers: Graph,  // An edge leads from a system to one that it relies on.
}

pub table Problem | message: Str {
  no_colon        | "expected a system and a colon, as in \"payroll: database login\""
  stray_colon     | "only the first name on a line is followed by a colon, and just one"
  comma           | "names are separated by spaces, and can't have commas"
  unprintable     | "a name has to be UTF-8, with no blank, invisible or control characters"
  too_many        | "there are more than 2^30 systems or reliances"
}

pub data BadLine { line_number: Int, problem: Problem }

pub fn parse(input: [u8]) -> Reliances fails BadLine {
  var reader = Reader {}, line_number = 0
  for line in (input.strip_prefix("\u{feff}") else input).split('\n') {
    line_number += 1
    reader.add_line(line) catch problem { fail BadLine { line_number, problem } }
  }

  reader.flush() catch problem { fail BadLine { line_number, problem } }
  batches = reader.edges.chunks(1 << 14).list()
  suppliers = graphs.from_batches(reader.names.count(), batches.size, i => batches[i].list())
  Reliances { names: take reader.names, suppliers }
}

// Names wait in a batch, to be looked up together.
type Reader {
  names: Names = Names(),
  edges: List<Edge> = [],
  batch: List<[u8]> = [],
  starts_line: List<Bool> = [],  // For each name in the batch.
  subject: u32 = 0,              // The id of the latest name to start a line, before the batch.
}

fn Reader.add_line(edit self, take line: [u8]) fails Problem {
  var is_first = true
  for word in line.words() {
    if word.starts_with("#") { break }
    name = if is_first { subject_name(word) else fail Problem.no_colon } else { word }
    if name_problem(name) is some(problem) { fail problem }

    @batch.push(name)
    @starts_line.push(is_first)
    if @batch.size == batch_size { @flush() }
    is_first = false
  }
}

fn Reader.flush(edit self) fails Problem {
  for i, id in @names.add_all(@batch) {
    if @starts_line[i] { @subject = id } else { @edges.push(Edge { source: @subject, target: id }) }
  }

  @batch.clear()
  @starts_line.clear()
  if max(@names.count(), @edges.size) > max_count { fail Problem.too_many }
}

fn subject_name(word: [u8]) -> [u8]? {
  name = try word.strip_suffix(":")
  if name.is_empty() { none } else { name }
}

// Each of these is more likely a slip than a name, and would silently lose a reliance.
fn name_problem(name: [u8]) -> Problem? {
  if name.ends_with(":") { return :stray_colon }
  if name.skip(0, plain_ascii) == name.size { return none }

  text = name.utf8() else return :unprintable
  for char in text.chars {
    if char == ',' { return :comma }
    if char.is_unsafe_to_print() or char.is_space() or unicode.is_default_ignorable(char) {
      return :unprintable
    }
  }

  none
}
