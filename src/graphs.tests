import graph
import ./model { Organization, System }
import ./samples

fn expect_same_as_library(organization: Organization) {
  expected = graph.Graph.from_edges(organization.size, organization.reliances) else panic("bad id")
  built = samples.suppliers(organization)
  expect samples.lists(built) == expected.to_lists()
  expect samples.lists(built.reversed()) == expected.reversed().to_lists()
}

test "a graph and its reverse are the library's" (reliances: List<(System, System)>) {
  expect_same_as_library(model.small(reliances))
}

test "edges keep their order across buckets and batches" {
  expect_same_as_library(model.tangled(each(0, bucket_size, 2 * bucket_size + 1), 1))
}

expect samples.lists(positions_by_key([2, 0, 2, 0], 4)) == [[1, 3], [], [0, 2], []]
