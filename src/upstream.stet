// Finds the failures that would reach some systems, by following their suppliers.
import ./chains { next_to }
import ./index { Index, System }
import ./truths { Truth, is_told }

// Returns the first number of each group whose failure reaches at least one of the systems. If
// those are known to be working, then these are the groups that are cleared.
pub fn groups_of(edit index: Index, systems: [System]) -> Set<u32> {
  claim every truth: Truth {
    if succeeds and truth.is_consistent() and is_told(truth) {
      truth.is_sound(systems) and truth.is_upstream(result, systems)
    }
  }

  var found = Set<u32>(), visited_count: Size = 0
  for i, system in systems {
    invariant every truth: Truth {
      if truth.is_consistent() and is_told(truth) {
        has_started(truth, found, systems[..i]) and are_upstream(truth, found, systems)
      }
    }

    first_number = index.group_of(system.number).first_number
    prove every truth: Truth {
      if truth.is_consistent() and is_told(truth) {
        truth.is_first(first_number) and truth.reaches(first_number, system.number)
      }
    } by {
      chains.leads_to_itself(truth.suppliers, first_number)
    }

    found.add(first_number)
  }

  // A set keeps its order, so it's the queue too.
  while visited_count < found.size {
    invariant visited_count <= found.size
    invariant every truth: Truth {
      if truth.is_consistent() and is_told(truth) {
        has_started(truth, found, systems)
          and are_upstream(truth, found, systems)
          and has_suppliers(truth, found, visited_count)
      }
    }

    group = found.key_at(visited_count)
    suppliers = index.suppliers_of(group)
    prove found.has(group)
    prove every truth: Truth {
      if truth.is_consistent() and is_told(truth) {
        suppliers == next_to(truth.suppliers, group) and every supplier in suppliers {
          truth.is_first(supplier) and truth.reaches_any(supplier, systems)
        }
      }
    } by {
      suppliers_reach_too(truth, group, systems)
    }

    found.extend(suppliers)
    visited_count += 1
  }

  prove every truth: Truth {
    if truth.is_consistent() and is_told(truth) { truth.is_upstream(found, systems) }
  } by {
    search_ends(truth, found, systems)
  }

  found
}

spec fn has_started(truth: Truth, found: Set<u32>, systems: [System]) -> Bool {
  every system in systems {
    system.number < truth.groups.size and found.has(truth.groups[system.number].first_number)
  }
}

spec fn are_upstream(truth: Truth, found: Set<u32>, systems: [System]) -> Bool {
  every group: u32 {
    if found.has(group) { truth.is_first(group) and truth.reaches_any(group, systems) }
  }
}

// Whether the suppliers of the first few groups have been found.
spec fn has_suppliers(truth: Truth, found: Set<u32>, count: Int) -> Bool {
  every i in 0..min(count, found.size) {
    every supplier in next_to(truth.suppliers, found.key_at(i)) { found.has(supplier) }
  }
}

proof fn suppliers_reach_too(truth: Truth, group: u32, systems: [System]) {
  require truth.is_consistent(), truth.is_first(group), truth.reaches_any(group, systems)
  claim every supplier in next_to(truth.suppliers, group) {
    truth.is_first(supplier) and truth.reaches_any(supplier, systems)
  } by {
    if systems.first_where(system => truth.reaches(group, system.number)) is some(system) {
      chains.leads_on(truth.suppliers, truth.groups[system.number].first_number, group, supplier)
    }
  }
}

proof fn search_ends(truth: Truth, found: Set<u32>, systems: [System]) {
  require has_started(truth, found, systems), are_upstream(truth, found, systems)
  require has_suppliers(truth, found, found.size)
  claim truth.is_upstream(found, systems)

  prove every group: u32 {
    if truth.is_first(group) and truth.reaches_any(group, systems) { found.has(group) }
  } by {
    if systems.first_where(system => truth.reaches(group, system.number)) is some(system) {
      chains.no_chain_leaves(
        truth.suppliers,
        found,
        truth.groups[system.number].first_number,
        group,
      )
    }
  }
}
