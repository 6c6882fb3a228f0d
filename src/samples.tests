// Puts the tests' organizations in the forms that the program's parts take.
import ./graphs { Edge, Graph }
import ./model { Organization }

pub fn suppliers(organization: Organization) -> Graph {
  batches = organization.reliances.chunks(1000).list()
  graphs.from_batches(organization.size, batches.size, batch => {
    batches[batch].map(((a, b)) => Edge { source: u32(a), target: u32(b) })
  })
}

pub fn graph_of(successors: [List<u32>]) -> Graph {
  var graph = Graph {}
  for targets in successors {
    graph.targets.extend(targets)
    graph.end_node()
  }

  graph
}

pub fn lists(graph: Graph) -> List<List<Int>> {
  List.filled_by(graph.node_count(), node => graph.successors(node).map(target => Int(target)))
}
