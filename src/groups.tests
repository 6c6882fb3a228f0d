import ./samples { graph_of, lists }

test "a circle becomes one group, with one edge to each supplier" {
  // 1 and 2 rely on each other and on 0. 3 relies on both of them, and on itself.
  groups = collapse(graph_of([[], [0, 2], [1, 0], [1, 2, 3]]))
  expect lists(groups.members) == [[0], [2, 1], [3]]
  expect lists(groups.suppliers) == [[], [0], [1]]
  expect lists(groups.dependents) == [[1], [2], []]
  expect lists(groups.levels) == [[2], [1], [0]]
}

test "a supplier is listed once, among few or many, though ids share their low bits" {
  wanted = List.filled_by(each(3, 50), i => u32(64 * (i % 3) + i / 3))
  last = wanted + [192] + wanted
  groups = collapse(graph_of(List.filled(192, List<u32>()) + [last]))
  expect groups.suppliers.successors(192) == wanted
}
