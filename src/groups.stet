// Collapses each circle of reliance into one group, whose members all fail together. A system
// that's on no circle is a group by itself.
import parallel
import ./graphs { Graph }

// A system's mark is 0 until the search enters it. While its group is open, the mark is a position
// in `Search.open`, counted from 1. In the end it's the group's id, with this bit set.
const closed: u32 = 1 << 31

// How many edges each stage of prefetching runs ahead of the next.
const lookahead = 16

// Every group has a higher id than those it relies on. Neither `suppliers` nor `dependents` repeats
// an edge, or has one from a group to itself.
pub data Groups {
  members: Graph,  // From each group to its systems.
  suppliers: Graph,
  dependents: Graph,

  // From each level to its groups. A group's dependents are all on lower levels, so the groups of
  // one level can be worked on at the same time. Nothing relies on those of level 0.
  levels: Graph,
}

pub fn Groups.count(self) -> Size { @members.node_count() }

pub fn Groups.system_count(self) -> Size { @members.targets.size }

pub fn collapse(take system_suppliers: Graph) -> Groups {
  (members, suppliers) = find_groups(system_suppliers)
  (dependents, levels) =
    parallel.both_complete(() => suppliers.reversed(), () => by_level(suppliers))
  Groups { members, suppliers, dependents, levels }
}

// Tarjan's search for strongly connected components.
type Search {
  marks: List<u32>,
  latest_dependents: List<u32>,  // For each group, the last one with many suppliers to list it.
  open: List<u32> = [],
  path: List<Visit> = [],
  members: Graph = Graph {},
  suppliers: Graph = Graph {},
}

// `lowest` is the least mark that the system's edges before `edge` lead to.
data Visit { system: u32, edge: u32, lowest: u32 }

fn find_groups(take graph: Graph) -> (Graph, Graph) {
  count = graph.node_count()
  var search = Search { marks: List.filled(count, 0), latest_dependents: List.filled(count, 0) }
  search.members.offsets.reserve_exact(count)
  search.members.targets.reserve_exact(count)
  search.suppliers.offsets.reserve_exact(count)
  search.suppliers.targets.reserve_exact(graph.targets.size)

  var prefetched = 0
  for root in 0..count {
    if search.marks[root] != 0 { continue }
    while prefetched < graph.offsets[root + 1] {
      search.prefetch(graph, prefetched)
      prefetched += lookahead
    }

    search.explore(graph, u32(root))
  }

  (take search.members, take search.suppliers)
}

// Asks for what the search will read first when it follows the edges that come a little later.
inline fn Search.prefetch(self, graph: Graph, first_edge: Int) {
  ahead = graph.targets.slice(first_edge + lookahead, first_edge + 4 * lookahead) else return
  for i in 0..lookahead {
    @marks.prefetch(ahead[i + 2 * lookahead])
    graph.offsets.prefetch(ahead[i + 2 * lookahead])
    graph.targets.prefetch(graph.offsets[ahead[i + lookahead]])
  }
}

inline fn Search.explore(edit self, graph: Graph, root: u32) {
  var visit = @enter(graph, root)
  loop {
    end = graph.offsets[visit.system + 1]
    while visit.edge < end and @marks[graph.targets[visit.edge]] != 0 {
      visit.lowest = min(visit.lowest, @marks[graph.targets[visit.edge]])
      visit.edge += 1
    }

    if visit.edge < end {
      @path.push(visit)
      visit = @enter(graph, graph.targets[visit.edge])
      continue
    }

    if visit.lowest == @marks[visit.system] {
      @close(graph, visit.lowest - 1)
    } else {
      @marks[visit.system] = visit.lowest
    }

    visit = @path.pop() else return
  }
}

inline fn Search.enter(edit self, graph: Graph, system: u32) -> Visit {
  @open.push(system)
  @marks[system] = u32(@open.size)
  Visit { system, edge: graph.offsets[system], lowest: u32(@open.size) }
}

// Makes a group of the open systems from this position on.
inline fn Search.close(edit self, graph: Graph, first: Size) {
  group = u32(@members.node_count())
  reliances = graph.successors(@open[first])
  if first + 1 == @open.size and reliances.size <= 32 {
    @marks[@open[first]] = closed | group
    @members.targets.push(@open[first])
    @add_few_suppliers(group, reliances)
  } else {
    for member in @open[first..] { @marks[member] = closed | group }
    for position in reverse first..@open.size {
      @members.targets.push(@open[position])
      @add_many_suppliers(group, graph.successors(@open[position]))
    }
  }

  @open.truncate(first)
  @members.end_node()
  @suppliers.end_node()
}

// A mask of the ids' low bits shows that most suppliers are new, without a look at memory.
inline fn Search.add_few_suppliers(edit self, group: u32, systems: [u32]) {
  start = @suppliers.targets.size
  var seen = u64(1) << (group % 64)
  for system in systems {
    supplier = @marks[system] & ~closed
    bit = u64(1) << (supplier % 64)
    if seen & bit == 0 or (supplier != group and not @suppliers.targets[start..].has(supplier)) {
      @suppliers.targets.push(supplier)
    }

    seen |= bit
  }
}

fn Search.add_many_suppliers(edit self, group: u32, systems: [u32]) {
  @latest_dependents[group] = group
  for system in systems {
    supplier = @marks[system] & ~closed
    if replace(edit @latest_dependents[supplier], group) != group {
      @suppliers.targets.push(supplier)
    }
  }
}

fn by_level(suppliers: Graph) -> Graph {
  var levels = List.filled(suppliers.node_count(), u32(0)), level_count = u32(0)
  for group in reverse 0..suppliers.node_count() {
    above = levels[group] + 1
    level_count = max(level_count, above)
    for edge in Int(suppliers.offsets[group])..suppliers.offsets[group + 1] {
      levels.prefetch(suppliers.targets[max(edge - 4 * lookahead, 0)])
      edit level = levels[suppliers.targets[edge]]
      level = max(level, above)
    }
  }

  graphs.positions_by_key(levels, level_count)
}
