// A directed graph that's built on all cores, and whose arrays are open, so that a search can
// prefetch from them.
import parallel
import ./chains { next_to }

// Edges are sorted a bucket of sources at a time, which fits in a core's cache.
const bucket_size = 1 << 13
const lookahead = 16

pub data Edge { source: u32, target: u32 }

// The edges of node n lead to `targets[offsets[n]..offsets[n + 1]]`.
pub data Graph { offsets: List<u32> = [0], targets: List<u32> = [] }

pub fn Graph.node_count(self) -> Size { @offsets.size - 1 }

pub inline fn Graph.successors(self, node: Size) -> [u32] {
  claim result == next_to(self, node)

  @targets[@offsets[node]..@offsets[node + 1]]
}

// Adds a node, whose edges are the targets that were pushed since the last one.
pub inline fn Graph.end_node(edit self) { @offsets.push(u32(@targets.size)) }

pub spec fn Graph.is_in_order(self) -> Bool {
  every i in 1..@offsets.size { @offsets[i - 1] <= @offsets[i] <= @targets.size }
}

// Returns a graph whose ith node has the edges of `nodes[i]`.
pub fn Graph.rows(self, nodes: [u32]) -> Graph {
  claim result.is_in_order() and result.offsets.size == nodes.size + 1
  claim every i, node in nodes { next_to(result, i) == next_to(self, node) }

  var rows = Graph {}
  rows.offsets.reserve(nodes.size)
  for i, node in nodes {
    invariant rows.is_in_order()
      and rows.offsets.size == i + 1
      and rows.offsets[i] == rows.targets.size

    @offsets.prefetch(nodes[min(i + 2 * lookahead, nodes.size - 1)])
    @targets.prefetch(@offsets[nodes[min(i + lookahead, nodes.size - 1)]])
    rows.targets.extend(@successors(node))
    rows.end_node()
  }

  rows
}

// Returns the item at each of the positions, which may be far apart.
pub fn gather<T: Plain>(items: [T], positions: [u32]) -> List<T> {
  claim result.size == positions.size
  claim every i, position in positions {
    position < items.size and identical(result[i], items[position])
  }

  List.filled_by(positions.size, i => {
    items.prefetch(positions[min(i + 2 * lookahead, positions.size - 1)])
    items[positions[i]]
  })
}

// Makes a graph from numbered batches of edges. Each node's edges keep their order.
pub fn from_batches(
  node_count: Size,
  batch_count: Size,
  edges_in: pure fn(Int) -> List<Edge>,
) -> Graph {
  bucket_count = node_count.ceil_div(bucket_size)
  batches = parallel.filled_by(batch_count, batch => Bucketed(edges_in(batch), bucket_count))
  bounds =
    List.filled_by(bucket_count + 1, bucket => batches.sum(batch => Int(batch.starts[bucket])))

  var offsets = List.filled(node_count + 1, u32(0))
  var targets = List.filled(bounds[bucket_count], u32(0))
  ends = parallel.map_parts(edit targets, bounds, (bucket, edit part) => {
    sort_bucket(batches, bucket, min(bucket_size, node_count - bucket * bucket_size), edit part)
  })

  offsets[1..].parallel_chunks(bucket_size, (first, edit part) => {
    bucket = first / bucket_size
    for i, end in ends[bucket] { part[i] = u32(bounds[bucket]) + end }
  })

  Graph { offsets, targets }
}

pub fn Graph.reversed(self) -> Graph {
  from_batches(@node_count(), @node_count().ceil_div(bucket_size), batch => {
    first = batch * bucket_size
    end = min(first + bucket_size, @node_count())
    first_edge = @offsets[first]
    targets = @targets[first_edge..@offsets[end]]

    // Counting the nodes that end at each edge saves a hard-to-predict loop for each node.
    var edges = List.filled(targets.size + 1, Edge { source: 0, target: 0 }), node = u32(first)
    for offset in @offsets[first + 1..end] { edges[offset - first_edge].target += 1 }
    for i, target in targets {
      node += edges[i].target
      edges[i] = Edge { source: target, target: node }
    }

    edges.pop()
    edges
  })
}

// Makes a graph with an edge from each key to each position that holds it, in rising order.
pub fn positions_by_key(keys: [u32], key_count: Size) -> Graph {
  var offsets = List.filled(key_count + 1, u32(0)), targets = List.filled(keys.size, u32(0))
  edit next = offsets[1..]
  for key in keys { next[key] += 1 }
  counts_to_starts(edit next)
  for position, key in keys { targets[advance(edit next[key])] = u32(position) }
  Graph { offsets, targets }
}

type Bucketed { edges: List<Edge>, starts: List<u32> }

fn Bucketed.new(unsorted: [Edge], bucket_count: Size) -> Bucketed {
  var edges = List.filled(unsorted.size, Edge { source: 0, target: 0 })
  var starts = List.filled(bucket_count + 1, u32(0))
  edit next = starts[1..]
  for edge in unsorted { next[edge.source / bucket_size] += 1 }
  counts_to_starts(edit next)
  for edge in unsorted { edges[advance(edit next[edge.source / bucket_size])] = edge }
  Bucketed { edges, starts }
}

fn Bucketed.bucket(self, bucket: Int) -> [Edge] { @edges[@starts[bucket]..@starts[bucket + 1]] }

// Fills in a bucket's targets, and returns where those of each of its nodes end.
fn sort_bucket(
  batches: [Bucketed],
  bucket: Int,
  node_count: Size,
  edit targets: [u32],
) -> List<u32> {
  var next = List.filled(node_count, u32(0))
  for batch in batches {
    for edge in batch.bucket(bucket) { next[edge.source % bucket_size] += 1 }
  }

  counts_to_starts(edit next)
  for batch in batches {
    for edge in batch.bucket(bucket) {
      targets[advance(edit next[edge.source % bucket_size])] = edge.target
    }
  }

  next
}

// The two steps of a counting sort. This one replaces each count by the sum of those before it.
pub fn counts_to_starts(edit counts: [u32]) {
  var total = u32(0)
  for edit count in counts { total += replace(edit count, total) }
}

// Returns the position, and moves it on by one.
pub inline fn advance(edit position: u32) -> u32 { replace(edit position, position + 1) }
