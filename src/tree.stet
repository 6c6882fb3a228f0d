// Hangs each group under one of its suppliers, and numbers the systems down that spanning tree, so
// that a group and everything below it have consecutive numbers.
import ./groups { Groups }
import ./ranges { Range }

// Returns the numbers of each group's subtree. The group's own members have the first of them.
pub fn number(groups: Groups) -> List<Range> {
  parents = choose_parents(groups)

  // One more entry stands for a root above the groups that rely on nothing.
  var subtree_sizes = List.filled(groups.count() + 1, u32(0))
  for group in reverse 0..groups.count() {
    subtree_sizes[group] += u32(groups.members(group).size)
    subtree_sizes[parents[group]] += subtree_sizes[group]
  }

  var next_numbers = List.filled(groups.count() + 1, u32(0))
  List.filled_by(groups.count(), group => {
    start = next_numbers[parents[group]]
    end = start + subtree_sizes[group]
    next_numbers[parents[group]] = end
    next_numbers[group] = start + u32(groups.members(group).size)
    Range { start, end }
  })
}

// Any supplier gives right answers, but whatever is upstream of a group and not of its parent needs
// another range for it. So the best parent has the most upstream, which its depth hints at.
fn choose_parents(groups: Groups) -> List<u32> {
  var depths = List.filled(groups.count(), u32(0))
  List.filled_by(groups.count(), group => {
    parent = groups.suppliers.successors(group).max_by(supplier => depths[supplier])
      else return u32(groups.count())
    depths[group] = depths[parent] + 1
    parent
  })
}
