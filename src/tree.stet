// Hangs each group under one of its suppliers, and numbers the systems down that spanning tree, so
// that a group and everything below it have consecutive numbers.
//
// Any tree gives right answers, in any order of siblings. The choices here only save ranges.
import ./groups { Groups }
import ./ranges { Range }

// A group's two suppliers with the most upstream. Where it lacks one, that's the tree's root, whose
// id follows the last group's.
data Place { group: u32, parent: u32, runner_up: u32 }

// Returns the numbers of each group's subtree. The group's own members have the first of them.
pub fn number(groups: Groups) -> List<Range> {
  places = choose_places(groups)

  // Each subtree's size, and the part of it that has been given out. The last entries are the
  // root's.
  var used = List.filled_by(groups.count(), group => u32(groups.members(group).size)) + [0]
  var sizes = copy used
  for place in reverse places { sizes[place.parent] += sizes[place.group] }

  // Siblings that share another supplier go side by side, where they make one range in its label.
  var starts = List.filled(groups.count() + 1, u32(0)), in_sibling_order = copy places
  in_sibling_order.sort_by_int(place => place.runner_up)
  for place in in_sibling_order {
    starts[place.group] = used[place.parent]
    used[place.parent] += sizes[place.group]
  }

  // Until now, each start has been relative to the parent's.
  for place in places { starts[place.group] += starts[place.parent] }
  List.filled_by(groups.count(), group => Range {
    start: starts[group],
    end: starts[group] + sizes[group],
  })
}

// Whatever is upstream of a group but not of its parent needs another range for it, so the best
// parent has the most upstream. Counting that exactly would cost as much as the labels do, so a
// group's weight counts the chains that lead to it. It's a logarithm, as chains multiply.
fn choose_places(groups: Groups) -> List<Place> {
  root = u32(groups.count())
  var weights = List.filled(groups.count() + 1, -1.0)
  List.filled_by(groups.count(), group => {
    var place = Place { group: u32(group), parent: root, runner_up: root }
    suppliers = groups.suppliers.successors(group)
    for supplier in suppliers {
      if outweighs(weights, supplier, place.parent) {
        place.runner_up = replace(edit place.parent, supplier)
      } else if outweighs(weights, supplier, place.runner_up) {
        place.runner_up = supplier
      }
    }

    // The group alone is one chain. Scaling by the largest weight keeps the sum from overflowing.
    scale = weights[place.parent]
    chains = (-scale).exp() + suppliers.sum(supplier => (weights[supplier] - scale).exp())
    weights[group] = scale + chains.ln()
    place
  })
}

// In a tie, only the group with the higher id can be downstream of the other.
fn outweighs(weights: [F64], a: u32, b: u32) -> Bool {
  weights[a] > weights[b] or (weights[a] == weights[b] and a > b)
}
