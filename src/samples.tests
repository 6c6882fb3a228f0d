// Puts the tests' organizations in the forms that the program's parts take.
import io
import ./graphs { Edge, Graph }
import ./lines { Pieces }
import ./model { Organization }
import ./reliances { Reliances }

pub fn name(id: Int) -> Text { "s{id}" }

// Returns the organization as an input, in which every system has a line of its own.
pub fn input_of(organization: Organization, names: [Text]) -> Text {
  lines = organization.reliances.map(((a, b)) => "{names[a]}: {names[b]}\n")
  (lines + names.map(system => "{system}:\n")).join("")
}

pub fn suppliers(organization: Organization) -> Graph {
  batches = organization.reliances.chunks(1000).list()
  graphs.from_batches(organization.size, batches.size, batch => {
    batches[batch].map(((a, b)) => Edge { source: u32(a), target: u32(b) })
  })
}

pub fn graph_of(successors: [List<u32>]) -> Graph {
  var graph = Graph {}
  for targets in successors {
    graph.targets.extend(targets)
    graph.end_node()
  }

  graph
}

pub fn lists(graph: Graph) -> List<List<Int>> {
  List.filled_by(graph.node_count(), node => graph.successors(node).map(target => Int(target)))
}

// Returns those of the bytes that a comment may have: after a carriage return, just the blanks.
pub fn comment_of(bytes: [u8]) -> List<u8> {
  line = bytes.filter(byte => byte != '\n')
  at = line.find_or_end('\r')
  line[..at] + line[at..].filter(byte => byte.is_space())
}

// Reads the input from the test's disk, in pieces of a few KB.
pub fn parsed(input: [u8], is_strict: Bool = false) -> Reliances {
  io.save("input", input)
  reliances.parse(Pieces(io.open("input").into_reader(), 1), is_strict)
}
