import ./groups
import ./model { Organization, System }
import ./samples

fn collapsed(organization: Organization) -> Groups {
  groups.collapse(samples.suppliers(organization))
}

fn expect_right_labels(organization: Organization) {
  grouped = collapsed(organization)
  labels = Labels(grouped)
  var numbers = List.filled(organization.size, u32(0)), group_of = List.filled(organization.size, 0)
  for group in 0..grouped.count() {
    for position, system in grouped.members.successors(group) {
      numbers[system] = labels.subtrees[group].start + u32(position)
      group_of[system] = group
    }
  }

  expect numbers.sorted() == List.filled_by(organization.size, number => u32(number))
  for failed, group in group_of {
    is_down = organization.down_with(failed)
    (piece, position) = labels.location(group)
    label = Label(labels.pieces[piece][position..], records.number_size(organization.size))
    var is_held = List.filled(organization.size, false)
    label.each_block(
      (_, block, bytes) => block.each(bytes, range => is_held[range.start..range.end].fill(true))
    )
    expect numbers.map(number => is_held[number]) == is_down
    expect labels.reaches[group] == is_down.count(down => down)
  }
}

test "a label has just the systems that a chain leads to" (reliances: List<(System, System)>) {
  expect_right_labels(model.small(reliances))
}

test "labels are right in a tangled organization" {
  expect_right_labels(model.tangled(300, each(1, 2, 3)))
}

test "a tree needs one range for each system, and a circle one in all" {
  tree_like = Organization { size: 100, reliances: List.filled_by(99, i => (i + 1, i / 3)) }
  expect Labels(collapsed(tree_like)).range_count == 100

  circle = Organization { size: 100, reliances: List.filled_by(100, i => (i, (i + 1) % 100)) }
  expect Labels(collapsed(circle)).range_count == 1
}

test "siblings that share a second supplier share a range in its label" {
  // Each of 100 machines relies on the cluster 1, which relies on 0, and on the array 2 or 3.
  machines = List.filled_by(100, i => i + 4)
  reliances = [(1, 0)] + machines.map(id => (id, 1)) + machines.map(id => (id, 2 + id % 2))
  expect Labels(collapsed(Organization { size: 104, reliances })).range_count <= 104 + 2
}

test "a chain with shortcuts needs one range for each system, however many ways lead down it" {
  var reliances = List<(Int, Int)>()
  for id in 1..5000 {
    for supplier in max(id - 3, 0)..id { reliances.push((id, supplier)) }
  }

  expect Labels(collapsed(Organization { size: 5000, reliances })).range_count == 5000
}
