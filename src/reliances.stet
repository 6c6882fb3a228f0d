// Reads what relies on what. Each line has a system, a colon, and the systems that it relies on:
//
//   payroll: database login   # a comment
import graph { Graph }
import unicode

// The most systems, and the most reliances, that a Graph can hold.
const max_count = 1 << 30

// A system's id is its position in `names`, and its node in `suppliers`.
pub data Reliances {
  names: List<[u8]>,
  suppliers: Graph,  // An edge leads from a system to one that it relies on.
}

pub table Problem | message: Str {
  no_colon        | "expected a system and a colon, as in \"payroll: database login\""
  stray_colon     | "only the first name on a line is followed by a colon, and just one"
  comma           | "names are separated by spaces, and can't have commas"
  unprintable     | "a name has to be UTF-8, with no blank, invisible or control characters"
  too_many        | "there are more than 2^30 systems or reliances"
}

pub data BadLine { line_number: Int, problem: Problem }

pub fn parse(input: [u8]) -> Reliances fails BadLine {
  var ids = Map<[u8], Bool>(), edges = List<(Int, Int)>(), line_number = 0
  for line in (input.strip_prefix("\u{feff}") else input).split('\n') {
    line_number += 1
    var subject: Int? = none
    for word in line.words() {
      if word.starts_with("#") { break }
      name = if subject is none {
        subject_name(word) else fail BadLine { line_number, problem: :no_colon }
      } else {
        word
      }

      known_count = ids.size
      id = ids.position_or_insert(name, true)
      if id == known_count and name_problem(name) is some(problem) {
        fail BadLine { line_number, problem }
      }

      if subject is some(dependent) { edges.push((dependent, id)) } else { subject = id }
    }

    if max(ids.size, edges.size) > max_count { fail BadLine { line_number, problem: :too_many } }
  }

  suppliers = Graph.from_edges(ids.size, edges) else panic("the ids and counts were checked")
  Reliances { names: ids.keys(), suppliers }
}

fn subject_name(word: [u8]) -> [u8]? {
  name = try word.strip_suffix(":")
  if name.is_empty() { none } else { name }
}

// Each of these is more likely a slip than a name, and would silently lose a reliance.
fn name_problem(name: [u8]) -> Problem? {
  if name.ends_with(":") { return :stray_colon }
  text = name.utf8() else return :unprintable
  for char in text.chars {
    if char == ',' { return :comma }
    if char.is_unsafe_to_print() or char.is_space() or unicode.is_default_ignorable(char) {
      return :unprintable
    }
  }

  none
}
