import graph { Graph }
import ./groups

// Takes what each system relies on, and returns the numbers of each system's subtree.
fn subtrees(suppliers: [List<Int>]) -> List<(u32, u32)> {
  collapsed = groups.collapse(Graph.of_lists(suppliers))
  numbered = number(collapsed)
  collapsed.components.labels.map(group => (numbered[group].start, numbered[group].end))
}

test "a subtree has consecutive numbers, and separate trees follow each other" {
  expect subtrees([[], [0], [], [0], [1]]) == [(0, 4), (1, 3), (4, 5), (3, 4), (2, 3)]
  expect subtrees([]) == []
}

test "a group takes a number for each member" {
  expect subtrees([[1], [2], [0], [1]]) == [(0, 4), (0, 4), (0, 4), (3, 4)]
}

test "a system hangs under the supplier that has more upstream" {
  // 3 relies on 0 and on 2, which relies on 1.
  expect subtrees([[], [], [1], [0, 2]]) == [(0, 1), (1, 4), (2, 4), (3, 4)]
}
