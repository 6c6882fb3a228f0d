// Finds the failures that would reach some systems, by following their suppliers.
import ./index { Index, System }

// Returns the first number of each group whose failure reaches at least one of the systems. If
// those are known to be working, then these are the groups that are cleared.
pub fn groups_of(edit index: Index, systems: [System]) -> Set<u32> {
  var found = Set<u32>(), visited_count: Size = 0
  for system in systems { found.add(index.group_of(system.number).first_number) }

  // A set keeps its order, so it's the queue too.
  while visited_count < found.size {
    found.extend(index.group_of(found.key_at(visited_count)).suppliers)
    visited_count += 1
  }

  found
}
