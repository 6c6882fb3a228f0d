// Why the search upstream of one complaint finds just the causes.
part of causes

spec fn are_others(others: [u32], complaints: [System], left_out: u32) -> Bool {
  rises(others)
    and (every other in others {
      other != left_out and any complaint in complaints { complaint.number == other }
    })
    and every complaint in complaints {
      complaint.number == left_out or others.has(complaint.number)
    }
}

spec fn is_waiting(waiting: [(u32, Bool)], group: u32) -> Bool {
  any entry in waiting { entry.0 == group }
}

spec fn is_visited(seen: Set<u32>, waiting: [(u32, Bool)], group: u32) -> Bool {
  seen.has(group) and not is_waiting(waiting, group)
}

spec fn is_queue(seen: Set<u32>, waiting: [(u32, Bool)]) -> Bool {
  every j in 0..waiting.size {
    seen.has(waiting[j].0) and every i in 0..j { waiting[i].0 != waiting[j].0 }
  }
}

// Whether the suppliers are now seen, and those that weren't are waiting.
spec fn are_added(
  was_seen: Set<u32>,
  were_waiting: [(u32, Bool)],
  seen: Set<u32>,
  waiting: [(u32, Bool)],
  suppliers: [u32],
  is_cause: Bool,
) -> Bool {
  (not is_queue(was_seen, were_waiting) or is_queue(seen, waiting))
    and (every group: u32 {
      seen.has(group) == (was_seen.has(group) or suppliers.has(group))
    })
    and (every group: u32 {
      is_visited(seen, waiting, group) == is_visited(was_seen, were_waiting, group)
    })
    and every entry in waiting {
      were_waiting.has(entry) or (suppliers.has(entry.0) and entry.1 == is_cause)
    }
}

spec fn members_of(first_number: u32, count: u32) -> [u32] {
  claim result.size == count
  claim every i in 0..count { result[i] == min(first_number + i, u32.max_value()) }

  range_list(0, count).map(i => u32(min(max(first_number + i, 0), u32.max_value())))
}

spec fn has_members(truth: Truth, found: [Cause], first_number: u32, group: Group) -> Bool {
  every i, suspect in found {
    suspect.number == first_number + i
      and truth.names.get(first_number + i) == suspect.name
      and suspect.others_affected == group.others_affected
  }
}

spec fn describes(truth: Truth, numbers: [u32], found: [Cause]) -> Bool {
  numbers.size == found.size
    and every i in 0..found.size { is_suspect(truth, found[i], numbers[i]) }
}

// Whether the groups that have been seen are upstream of the origin, and all of a visited one's
// suppliers have been seen.
spec fn is_spreading(truth: Truth, origin: u32, seen: Set<u32>, waiting: [(u32, Bool)]) -> Bool {
  origin < truth.groups.size
    and seen.has(truth.groups[origin].first_number)
    and is_queue(seen, waiting)
    and (every group: u32 {
      if seen.has(group) { truth.is_first(group) and truth.reaches(group, origin) }
    })
    and every group: u32 {
      if is_visited(seen, waiting, group) {
        every supplier in next_to(truth.suppliers, group) { seen.has(supplier) }
      }
    }
}

// Whether the numbers are the causes in the groups that have been visited.
spec fn has_found(
  truth: Truth,
  complaints: [System],
  working: [System],
  seen: Set<u32>,
  waiting: [(u32, Bool)],
  numbers: [u32],
) -> Bool {
  (every j in 0..numbers.size {
    every i in 0..j { numbers[i] != numbers[j] }
  })
    and every system: u32 {
      numbers.has(system)
        == (system < truth.groups.size
          and is_visited(seen, waiting, truth.groups[system].first_number)
          and is_to_blame(truth, complaints, working, system))
    }
}

spec fn is_searching(
  truth: Truth,
  complaints: [System],
  working: [System],
  origin: u32,
  seen: Set<u32>,
  waiting: [(u32, Bool)],
  numbers: [u32],
) -> Bool {
  (any complaint in complaints { complaint.number == origin })
    and is_spreading(truth, origin, seen, waiting)
    and (every entry in waiting { not entry.1 or explains(truth, complaints, entry.0) })
    and has_found(truth, complaints, working, seen, waiting, numbers)
}

proof fn search_starts(
  truth: Truth,
  complaints: [System],
  working: [System],
  origin: u32,
  seen: Set<u32>,
) {
  require truth.is_sound(complaints), origin < truth.groups.size
  require any complaint in complaints { complaint.number == origin }

  spec start = truth.groups[origin].first_number

  require every group: u32 { seen.has(group) == (group == start) }

  claim is_searching(truth, complaints, working, origin, seen, [(start, false)], [])

  chains.leads_to_itself(truth.suppliers, start)
}

// A failure that reaches some different systems has at least that reach.
proof fn reach_is_enough(truth: Truth, failed: Int, systems: [u32]) {
  require truth.reaches_each(failed, systems), systems.all_distinct(system => Int(system))
  claim systems.size <= truth.reach(failed)

  all = range_list(0, truth.groups.size)
  reached = all.filter(other => truth.reaches(failed, other))
  prove every system in systems { reached.has(Int(system)) } by { prove all[system] == system }
  pigeonhole(systems, system => Int(system), reached)
}

// The next group is upstream of the origin, so only the other complaints are in question.
proof fn others_decide(
  truth: Truth,
  complaints: [System],
  working: [System],
  origin: u32,
  others: [u32],
  seen: Set<u32>,
  waiting: [(u32, Bool)],
  numbers: [u32],
) {
  require truth.is_sound(complaints), are_others(others, complaints, origin), waiting.size > 0
  require is_searching(truth, complaints, working, origin, seen, waiting, numbers)

  spec group = waiting[waiting.size - 1].0
  spec is_known = waiting[waiting.size - 1].1
  claim truth.is_first(group) and (not is_known or explains(truth, complaints, group))
  claim explains(truth, complaints, group) == truth.reaches_each(group, others)
  claim if explains(truth, complaints, group) { truth.groups[group].others_affected >= others.size }

  if explains(truth, complaints, group) { reach_is_enough(truth, group, others + [origin]) }
}

proof fn supplier_reaches_too(
  truth: Truth,
  complaints: [System],
  group: u32,
  supplier: u32,
  system: u32,
) {
  require truth.is_sound(complaints),
    truth.is_first(group),
    next_to(truth.suppliers, group).has(supplier)
  claim truth.is_first(supplier)
    and (not truth.reaches(group, system) or truth.reaches(supplier, system))

  if system < truth.groups.size {
    chains.leads_on(truth.suppliers, truth.groups[system].first_number, group, supplier)
  }
}

// Whether the last group to be waiting has now been visited.
spec fn is_step(
  was_seen: Set<u32>,
  were_waiting: [(u32, Bool)],
  seen: Set<u32>,
  waiting: [(u32, Bool)],
) -> Bool {
  were_waiting.size > 0
    and not is_visited(was_seen, were_waiting, were_waiting[were_waiting.size - 1].0)
    and every group: u32 {
      is_visited(seen, waiting, group)
        == (is_visited(was_seen, were_waiting, group)
          or group == were_waiting[were_waiting.size - 1].0)
    }
}

proof fn finds_on(
  truth: Truth,
  complaints: [System],
  working: [System],
  was_seen: Set<u32>,
  were_waiting: [(u32, Bool)],
  earlier: [u32],
  seen: Set<u32>,
  waiting: [(u32, Bool)],
  numbers: [u32],
) {
  require truth.is_sound(complaints),
    has_found(truth, complaints, working, was_seen, were_waiting, earlier)
  require is_step(was_seen, were_waiting, seen, waiting)

  spec visited = were_waiting[were_waiting.size - 1].0

  require truth.is_first(visited)

  spec members = members_of(visited, truth.groups[visited].member_count)

  require numbers
    == if is_to_blame(truth, complaints, working, visited) { earlier + members } else { earlier }

  claim has_found(truth, complaints, working, seen, waiting, numbers)

  members_are_group(truth, complaints, visited)
  prove every member in members { not earlier.has(member) }
}

proof fn members_are_group(truth: Truth, complaints: [System], group: u32) {
  require truth.is_sound(complaints), truth.is_first(group)

  spec members = members_of(group, truth.groups[group].member_count)
  claim every i in 0..members.size { members[i] == group + i }
  claim every system: u32 {
    members.has(system)
      == (system < truth.groups.size and truth.groups[system].first_number == group)
  } by {
    if group <= system < group + members.size { prove members[system - group] == system }
  }
}

proof fn one_more_group(
  truth: Truth,
  complaints: [System],
  working: [System],
  origin: u32,
  was_seen: Set<u32>,
  were_waiting: [(u32, Bool)],
  earlier: [u32],
  seen: Set<u32>,
  waiting: [(u32, Bool)],
  numbers: [u32],
) {
  require truth.is_sound(complaints), were_waiting.size > 0
  require is_searching(truth, complaints, working, origin, was_seen, were_waiting, earlier)

  spec rest = were_waiting[..were_waiting.size - 1]
  spec visited = were_waiting[were_waiting.size - 1].0
  spec is_cause = explains(truth, complaints, visited)

  require truth.is_first(visited)
  require are_added(was_seen, rest, seen, waiting, next_to(truth.suppliers, visited), is_cause)
  require numbers
    == if is_to_blame(truth, complaints, working, visited) {
      earlier + members_of(visited, truth.groups[visited].member_count)
    } else {
      earlier
    }

  claim is_searching(truth, complaints, working, origin, seen, waiting, numbers)

  finds_on(truth, complaints, working, was_seen, were_waiting, earlier, seen, waiting, numbers)
  prove every entry in waiting { not entry.1 or explains(truth, complaints, entry.0) } by {
    if entry.1 and not rest.has(entry) {
      prove every complaint in complaints { truth.reaches(entry.0, complaint.number) } by {
        supplier_reaches_too(truth, complaints, visited, entry.0, complaint.number)
      }
    }
  }
}

proof fn members_are_described(
  truth: Truth,
  earlier: [u32],
  were_found: [Cause],
  found: [Cause],
  first: u32,
) {
  require truth.is_first(first), truth.has_true_group(first), truth.groups.size <= u32.max_value()

  spec group = truth.groups[first]

  require describes(truth, earlier, were_found), were_found.is_prefix_of(found)
  require found.size == were_found.size + group.member_count
  require has_members(truth, found[were_found.size..], first, group)

  spec numbers = earlier + members_of(first, group.member_count)
  claim describes(truth, numbers, found)
}

proof fn search_ends(
  truth: Truth,
  complaints: [System],
  working: [System],
  origin: u32,
  seen: Set<u32>,
  numbers: [u32],
  found: [Cause],
  in_order: [Cause],
) {
  require truth.is_sound(complaints),
    is_searching(truth, complaints, working, origin, seen, [], numbers)
  require describes(truth, numbers, found), is_permutation(in_order, found)
  claim has_causes(truth, complaints, working, in_order)

  prove every system in 0..truth.groups.size {
    if is_to_blame(truth, complaints, working, system) {
      any suspect in found { is_suspect(truth, suspect, system) }
    }
  } by {
    chains.no_chain_leaves(
      truth.suppliers,
      seen,
      truth.groups[origin].first_number,
      truth.groups[system].first_number,
    )
    prove numbers.has(u32(system))
  }
}

// A claim about every sound Truth would say nothing if there were none. Here 1 relies on 0.
pub proof fn some_truth_is_sound() {
  claim example().is_sound([System { number: 1 }])
    and explains(example(), [System { number: 1 }], 0)

  truth = example()
  prove next_to(truth.suppliers, 0) == [] and next_to(truth.suppliers, 1) == [0]
  chains.leads_to_itself(truth.suppliers, 0)
  chains.first_step(truth.suppliers, 0, 1)
}

spec fn example() -> Truth {
  Truth {
    names: [['a'], ['b']],
    groups: [
      Group { first_number: 0, member_count: 1, others_affected: 1 },
      Group { first_number: 1, member_count: 1, others_affected: 0 },
    ],
    suppliers: Graph { offsets: [0, 0, 1], targets: [0] },
  }
}
