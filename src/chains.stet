// Says what a chain of reliance is, for claims. None of this is built into the program.
import ./graphs { Graph }

// Where a node's edges lead.
pub spec fn next_to(graph: Graph, node: Int) -> [u32] {
  if not 0 <= node < graph.offsets.size - 1 { return [] }
  (start, end) = (graph.offsets[node], graph.offsets[node + 1])
  if start <= end <= graph.targets.size { graph.targets[start..end] } else { [] }
}

pub spec data Chain { nodes: List<u32> }

pub spec fn Chain.joins(self, graph: Graph, start: u32, end: u32) -> Bool {
  @nodes.size > 0
    and @nodes[0] == start
    and @nodes[@nodes.size - 1] == end
    and every i in 1..@nodes.size { next_to(graph, @nodes[i - 1]).has(@nodes[i]) }
}

// Whether a chain of edges, which may have none, leads from one node to the other.
pub spec fn leads(graph: Graph, start: u32, end: u32) -> Bool {
  opaque
  any chain: Chain { chain.joins(graph, start, end) }
}

proof fn chain_leads(graph: Graph, chain: Chain, start: u32, end: u32) {
  require chain.joins(graph, start, end)
  claim leads(graph, start, end)
}

pub proof fn leads_to_itself(graph: Graph, node: u32) {
  claim leads(graph, node, node)

  chain_leads(graph, Chain { nodes: [node] }, node, node)
}

pub proof fn leads_on(graph: Graph, start: u32, middle: u32, end: u32) {
  claim if leads(graph, start, middle) and next_to(graph, middle).has(end) {
    leads(graph, start, end)
  }

  unfold leads(graph, start, middle)
  prove every chain: Chain {
    if chain.joins(graph, start, middle) and next_to(graph, middle).has(end) {
      leads(graph, start, end)
    }
  } by {
    chain_leads(graph, Chain { nodes: chain.nodes + [end] }, start, end)
  }
}

pub proof fn chains_join(graph: Graph, start: u32, middle: u32, end: u32) {
  require leads(graph, start, middle), leads(graph, middle, end)
  claim leads(graph, start, end)

  prove every chain: Chain {
    if chain.joins(graph, middle, end) { leads(graph, start, end) }
  } by {
    leads_along(graph, start, chain, chain.nodes.size - 1)
  }
}

proof fn leads_along(graph: Graph, start: u32, chain: Chain, at: Int) {
  require 0 <= at < chain.nodes.size, leads(graph, start, chain.nodes[0])
  require chain.joins(graph, chain.nodes[0], chain.nodes[chain.nodes.size - 1])
  decreases at
  claim leads(graph, start, chain.nodes[at])

  if at > 0 {
    leads_along(graph, start, chain, at - 1)
    leads_on(graph, start, chain.nodes[at - 1], chain.nodes[at])
  }
}

// A chain has no edges, or it has a first one.
pub proof fn first_step(graph: Graph, start: u32, end: u32) {
  claim leads(graph, start, end)
    == (start == end or any next in next_to(graph, start) { leads(graph, next, end) })

  leads_to_itself(graph, start)
  unfold leads(graph, start, end)
  prove every chain: Chain {
    if chain.joins(graph, start, end) and start != end {
      any next in next_to(graph, start) { leads(graph, next, end) }
    }
  } by {
    chain_leads(graph, Chain { nodes: chain.nodes[1..] }, chain.nodes[1], end)
    prove next_to(graph, start).has(chain.nodes[1])
  }

  prove every next in next_to(graph, start) {
    if leads(graph, next, end) { leads(graph, start, end) }
  } by {
    unfold leads(graph, next, end)
    prove every chain: Chain {
      if chain.joins(graph, next, end) { leads(graph, start, end) }
    } by {
      chain_leads(graph, Chain { nodes: [start] + chain.nodes }, start, end)
    }
  }
}

// Whether no edge leaves the set.
pub spec fn is_closed(graph: Graph, nodes: Set<u32>) -> Bool {
  every node: u32 {
    if nodes.has(node) {
      every next in next_to(graph, node) { nodes.has(next) }
    }
  }
}

pub proof fn no_chain_leaves(graph: Graph, nodes: Set<u32>, start: u32, end: u32) {
  require is_closed(graph, nodes), nodes.has(start)
  claim if leads(graph, start, end) { nodes.has(end) }
}
