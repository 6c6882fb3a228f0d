// Hangs each group under one of its suppliers, and numbers the systems down that spanning tree, so
// that a group and everything below it have consecutive numbers.
//
// Any tree gives right answers, in any order of siblings. The choices here only save ranges.
import parallel
import ./graphs { Graph }
import ./groups { Groups }
import ./ranges { Range }

const lookahead = 16
const batch_size = 2048

// A group's two suppliers with the most upstream. Where it lacks one, that's the tree's root, whose
// id follows the last group's.
data Place { parent: u32 = 0, runner_up: u32 = 0 }

pub data Tree {
  subtrees: List<Range>,  // Each group's numbers. Its own members have the first of them.

  // Roughly how much is upstream of each group, from 0 to `max_depth`. It only guides searches.
  depths: List<u8>,
}

pub const max_depth = 63

pub fn number(groups: Groups) -> Tree {
  (places, depths) = choose_places(groups)
  (sizes, siblings) =
    parallel.both_complete(() => subtree_sizes(groups, places), () => in_sibling_order(places))

  // Each subtree is laid out from its end, so that what's left at its start is for the members.
  var subtrees = sizes.map(size => Range { start: 0, end: size })
  for i, sibling in reverse siblings {
    upcoming = siblings[max(i - lookahead, 0)]
    subtrees.prefetch(upcoming.parent)
    subtrees.prefetch(upcoming.group)
    sizes.prefetch(upcoming.group)

    subtrees[sibling.parent].end -= sizes[sibling.group]
    subtrees[sibling.group].start = subtrees[sibling.parent].end
  }

  // Until now, each start has been relative to the parent's.
  for group, place in places {
    subtrees.prefetch(places[min(group + lookahead, places.size - 1)].parent)
    start = subtrees[group].start + subtrees[place.parent].start
    subtrees[group] = Range { start, end: start + sizes[group] }
  }

  subtrees.pop()
  Tree { subtrees, depths }
}

// The last size is the root's.
fn subtree_sizes(groups: Groups, places: [Place]) -> List<u32> {
  var sizes = List.filled(groups.count() + 1, u32(0))
  for group, place in reverse places {
    sizes[group] += u32(groups.members.successors(group).size)
    sizes[place.parent] += sizes[group]
  }

  sizes
}

data Sibling { group: u32 = 0, parent: u32 = 0 }

// Siblings that share another supplier go side by side, where they make one range in its label.
fn in_sibling_order(places: [Place]) -> List<Sibling> {
  var next = List.filled(places.size + 1, u32(0)), siblings = List.filled(places.size, Sibling {})
  for place in places { next[place.runner_up] += 1 }
  graphs.counts_to_starts(edit next)
  for group, place in places {
    next.prefetch(places[min(group + 2 * lookahead, places.size - 1)].runner_up)
    siblings.prefetch(next[places[min(group + lookahead, places.size - 1)].runner_up])
    at = graphs.advance(edit next[place.runner_up])
    siblings[at] = Sibling { group: u32(group), parent: place.parent }
  }

  siblings
}

data Choice { place: Place = Place {}, weight: F64 = 0.0, depth: u8 = 0 }

// Whatever is upstream of a group but not of its parent needs another range for it, so the best
// parent has the most upstream. Counting that exactly would cost as much as the labels do, so a
// group's weight counts the chains that lead to it. It's a logarithm, as chains multiply.
fn choose_places(groups: Groups) -> (List<Place>, List<u8>) {
  var weights = List.filled(groups.count() + 1, 0.0), places = List.filled(groups.count(), Place {})
  var depths = List.filled(groups.count(), u8(0)), choices = List<Choice>()
  weights[groups.count()] = -1.0
  for level in reverse 0..groups.levels.node_count() {
    for round in groups.levels.successors(level).chunks(32 * batch_size) {
      choices.grow_to(round.size, Choice {})
      choices[..round.size].parallel_chunks(batch_size, (first, edit part) => {
        choose_all(groups.suppliers, weights, round[first..][..part.size], level > 0, edit part)
      })

      for i, group in round {
        places[group] = choices[i].place
        depths[group] = choices[i].depth
        if level > 0 { weights[group] = choices[i].weight }
      }
    }
  }

  (places, depths)
}

fn choose_all(
  graph: Graph,
  weights: [F64],
  batch: [u32],
  needs_weights: Bool,
  edit choices: [Choice],
) {
  for i, group in batch {
    if i + lookahead < batch.size {
      graph.offsets.prefetch(batch[i + lookahead])
      graph.targets.prefetch(graph.offsets[batch[i + lookahead / 2]])
      for supplier in graph.targets[graph.offsets[batch[i + lookahead / 4]]..].first_items(4) {
        weights.prefetch(supplier)
      }
    }

    suppliers = graph.successors(group)
    place = heaviest_two(weights, suppliers)
    choices[i].place = place
    heaviest = weights[place.parent] + weights[place.runner_up] / 2.0
    choices[i].depth = u8((4.0 * heaviest).to_int_clamped(0, max_depth))
    if not needs_weights { continue }

    // The group alone is one chain. Scaling by the largest weight keeps the sum from overflowing.
    scale = weights[place.parent]
    chains = (-scale).exp() + suppliers.sum(supplier => (weights[supplier] - scale).exp())
    choices[i].weight = scale + chains.ln()
  }
}

inline fn heaviest_two(weights: [F64], suppliers: [u32]) -> Place {
  root = u32(weights.size - 1)
  var parent = root, runner_up = root
  for supplier in suppliers {
    is_heaviest = outweighs(weights, supplier, parent)
    other = if is_heaviest { parent } else { supplier }
    parent = if is_heaviest { supplier } else { parent }
    runner_up = if outweighs(weights, other, runner_up) { other } else { runner_up }
  }

  Place { parent, runner_up }
}

// In a tie, only the group with the higher id can be downstream of the other.
inline fn outweighs(weights: [F64], a: u32, b: u32) -> Bool {
  (weights[a] > weights[b]) | ((weights[a] == weights[b]) & (a > b))
}
