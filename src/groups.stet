// Collapses each circle of reliance into one group, whose members all fail together. A system
// that's on no circle is a group by itself.
import graph { Components, Graph }

// Every group has a higher id than those it relies on. Neither graph repeats an edge, or has one
// from a group to itself.
pub data Groups { components: Components, suppliers: Graph, dependents: Graph }

pub fn collapse(system_suppliers: Graph) -> Groups {
  components = system_suppliers.strongly_connected_components()

  // For each group, the latest one that was found to rely on it. At first that's itself.
  var latest_dependent = List.filled_by(components.count, group => u32(group))
  suppliers = Graph.filled_by(components.count, (edit edges, group) => {
    for member in components.members(group) {
      for system in system_suppliers.successors(member) {
        supplier = components.labels[system]
        if replace(edit latest_dependent[supplier], u32(group)) != group { edges.add(supplier) }
      }
    }
  })

  dependents = suppliers.reversed()
  Groups { components, suppliers, dependents }
}

pub fn Groups.count(self) -> Size { @components.count }

pub fn Groups.members(self, group: Size) -> [u32] { @components.members(group) }

test "a circle becomes one group, with one edge to each supplier" {
  // 1 and 2 rely on each other and on 0. 3 relies on both of them, and on itself.
  groups = collapse(Graph.of_lists([[], [0, 2], [1, 0], [1, 2, 3]]))
  expect groups.components.labels == [0, 1, 1, 2]
  expect groups.suppliers.to_lists() == [[], [0], [1]]
  expect groups.dependents.to_lists() == [[1], [2], []]
}
