// A build as it was before it was tuned: one step after another, with the libraries' Map, Graph and
// sorts. The fast build has to choose the very same tree, since it reports its count of ranges.
import graph { Components, Graph }
import unicode
import ./reliances { BadLine, Problem, Stray }

pub data Parsed { names: List<List<u8>>, suppliers: Graph }

pub fn parse(input: [u8]) -> Parsed fails BadLine {
  var ids = Map<List<u8>, Int>(), edges = List<(Int, Int)>(), line_number = 0
  for line in (input.strip_prefix("\u{feff}") else input).split('\n') {
    line_number += 1
    var subject: Int? = none
    for word in line.words() {
      if word.starts_with("#") { break }
      name = if subject is none { word.strip_suffix(":") else word[..0] } else { word }
      if problem_with(name) is some(problem) { fail BadLine { line_number, problem } }

      if not ids.has(name) { ids.put(name, ids.size) }
      id = ids.get(name) else panic("it was just added")
      if subject is some(dependent) { edges.push((dependent, id)) } else { subject = id }
    }

    if hides_text(line) { fail BadLine { line_number, problem: :hidden_text } }
  }

  Parsed { names: ids.keys(), suppliers: Graph.from_edges(ids.size, edges) else panic("bad id") }
}

// Whether there's a word after the first of the line's carriage returns that's in a comment.
fn hides_text(line: [u8]) -> Bool {
  var is_in_comment = false
  for stretch in line.split('\r') {
    if is_in_comment and stretch.words().count() > 0 { return true }
    if stretch.words().any(word => word.starts_with("#")) { is_in_comment = true }
  }

  false
}

fn problem_with(name: [u8]) -> Problem? {
  if name.is_empty() { return :no_colon }
  if name.ends_with(":") { return :stray_colon }
  text = name.utf8() else return :unprintable
  for char in text.chars {
    if char == ',' { return :comma }
    if char.is_unsafe_to_print() or char.is_space() or unicode.is_default_ignorable(char) {
      return :unprintable
    }

    if unicode.category(char) is :format or char == '\u{2800}' { return :unprintable }
  }

  none
}

// Returns the systems of a well-formed input that have no line of their own.
pub fn strays(input: [u8]) -> List<Stray> {
  var first_mentions = Map<Text, Int>(), subjects = Set<Text>(), line_number = 0
  for line in (input.strip_prefix("\u{feff}") else input).split('\n') {
    line_number += 1
    for word in line.words() {
      if word.starts_with("#") { break }
      name = (word.strip_suffix(":") else word).utf8_lossy()
      if word.ends_with(":") { subjects.add(name) }
      if not first_mentions.has(name) { first_mentions.put(name, line_number) }
    }
  }

  first_mentions
    .map((name, first) => Stray { line_number: first, name })
    .filter(mentioned => not subjects.has(mentioned.name))
}

pub data Group {
  members: List<u32>,
  suppliers: List<Int> = [],
  first_number: Int = 0,
  label: List<(Int, Int)> = [],  // The start and end of each range.
}

pub fn labeled_groups(suppliers: Graph) -> List<Group> {
  var groups = collapse(suppliers, suppliers.strongly_connected_components())
  number_tree(edit groups)
  for id in reverse 0..groups.size {
    label = merged(groups[id].label)
    for supplier in copy groups[id].suppliers { groups[supplier].label.extend(label) }
    groups[id].label = label
  }

  groups
}

fn collapse(suppliers: Graph, components: Components) -> List<Group> {
  List.filled_by(components.count, id => {
    var group = Group { members: components.members(id) }
    for member in components.members(id) {
      for system in suppliers.successors(member) {
        if components.labels[system] != id {
          group.suppliers.push_unique(components.labels[system])
        }
      }
    }

    group
  })
}

// Gives each group its first number, and its subtree as a label.
fn number_tree(edit groups: [Group]) {
  root = groups.size
  var weights = List.filled(root + 1, -1.0), places = List<(Int, Int, Int)>()
  for id, group in groups {
    heaviest = group.suppliers.sorted_by(other => (-weights[other], -other)) + [root, root]
    places.push((heaviest[1], id, heaviest[0]))
    scale = weights[heaviest[0]]
    chains = (-scale).exp() + group.suppliers.sum(other => (weights[other] - scale).exp())
    weights[id] = scale + chains.ln()
  }

  var used = groups.map(group => Int(group.members.size)) + [0]
  var sizes = copy used, starts = List.filled(root + 1, 0)
  for (_, id, parent) in reverse places { sizes[parent] += sizes[id] }
  for (_, id, parent) in places.sorted() {
    starts[id] = used[parent]
    used[parent] += sizes[id]
  }

  for (_, id, parent) in places {
    starts[id] += starts[parent]
    groups[id].first_number = starts[id]
    groups[id].label = [(starts[id], starts[id] + sizes[id])]
  }
}

fn merged(ranges: [(Int, Int)]) -> List<(Int, Int)> {
  var union = List<(Int, Int)>()
  for (start, end) in ranges.sorted() {
    if edit union.last() is some(last) and start <= last.1 {
      last.1 = max(last.1, end)
    } else {
      union.push((start, end))
    }
  }

  union
}

// Returns the line that a build prints.
pub fn summary(input: [u8]) -> Text {
  parsed = parse(input)
  groups = labeled_groups(parsed.suppliers)
  systems = parsed.names.size.with_noun("system", "systems")
  ranges = groups.sum(group => Int(group.label.size)).with_noun("range", "ranges")
  "{systems} in {groups.size.with_noun("group", "groups")}, labeled with {ranges}\n"
}
