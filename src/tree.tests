import graph
import ./groups
import ./model
import ./plain
import ./samples

// Takes what each system relies on, and returns the numbers of each system's subtree.
fn subtrees(suppliers: [List<u32>]) -> List<(u32, u32)> {
  collapsed = groups.collapse(samples.graph_of(suppliers))
  var by_system = List.filled(suppliers.size, (u32(0), u32(0)))
  for group, range in number(collapsed).subtrees {
    for system in collapsed.members.successors(group) {
      by_system[system] = (range.start, range.end)
    }
  }

  by_system
}

test "a subtree has consecutive numbers, and separate trees follow each other" {
  expect subtrees([[], [0], [], [0], [1]]) == [(0, 4), (1, 3), (4, 5), (3, 4), (2, 3)]
  expect subtrees([]) == []
}

test "a group takes a number for each member" {
  expect subtrees([[1], [2], [0], [1]]) == [(0, 4), (0, 4), (0, 4), (3, 4)]
}

test "a system hangs under the supplier that has more upstream" {
  // 3 relies on 0 and on 2, which relies on 1.
  expect subtrees([[], [], [1], [0, 2]]) == [(0, 1), (1, 4), (2, 4), (3, 4)]
}

fn expect_plain_tree(organization: model.Organization) {
  suppliers = graph.Graph.from_edges(organization.size, organization.reliances) else panic("bad id")
  expected = plain.labeled_groups(suppliers)
  collapsed = groups.collapse(samples.suppliers(organization))
  expect collapsed.members == samples.graph_of(expected.map(group => group.members))
  expect samples.lists(collapsed.suppliers) == expected.map(group => group.suppliers)
  expect number(collapsed).subtrees.map(range => Int(range.start))
    == expected.map(group => group.first_number)
}

test "the groups and the tree are the plain build's" (reliances: List<(u8, u8)>) {
  pairs = reliances.map(((a, b)) => (Int(a % 20), Int(b % 20)))
  expect_plain_tree(model.Organization { size: 20, reliances: pairs })
}

test "they're still the plain build's when a level has several batches" {
  expect_plain_tree(model.tangled(4 * batch_size, 5))
}
