// Finds the single failures that would explain a batch of complaints.
part proofs/explaining

import ./chains { next_to }
import ./graphs { Graph }
import ./index { Group, Index, System }
import ./ranges { rises }
import ./truths { Truth, are_names_told, is_told }
import ./upstream

// A system whose failure may be to blame.
pub data Cause { number: u32, others_affected: u32, name: List<u8> }

// Returns every system whose failure reaches all of the complaints and none of the working systems,
// the narrowest first.
pub fn suspects(edit index: Index, complaints: [System], working: [System]) -> List<Cause> {
  require not complaints.is_empty()
  claim if succeeds { is_narrowest_first(result) }

  // If the index's answers are true of an organization, then these are its causes, each once.
  claim every truth: Truth {
    if succeeds and truth.is_sound(complaints) and is_told(truth) {
      has_causes(truth, complaints, working, result)
    }
  }

  cleared = upstream.groups_of(edit index, working)

  // A cause is upstream of every complaint, so it's enough to search upstream of the shallowest.
  shallowest = complaints.min_by(complaint => complaint.depth) else panic("there's a complaint")
  var others = distinct_numbers(complaints)
  others.retain(number => number != shallowest.number)
  prove are_others(others, complaints, shallowest.number)

  start = index.group_of(shallowest.number).first_number
  var seen = Set.of([start]), found = List<Cause>()
  spec var numbers = List<u32>()

  // Each group to visit comes with whether it's known to be upstream of a cause. That makes it a
  // cause too, unless it's cleared, with no need to read its label.
  var waiting: List<(u32, Bool)> = [(start, false)]
  prove every truth: Truth {
    if truth.is_sound(complaints) and is_told(truth) {
      is_searching(truth, complaints, working, shallowest.number, seen, waiting, numbers)
    }
  } by {
    search_starts(truth, complaints, working, shallowest.number, seen)
  }

  while waiting.pop() is some((first_number, supplies_cause)) {
    invariant every truth: Truth {
      if truth.is_sound(complaints) and is_told(truth) {
        is_searching(truth, complaints, working, shallowest.number, seen, waiting, numbers)
          and describes(truth, numbers, found)
      }
    }

    group = index.group_of(first_number)
    is_cause = supplies_cause
      or (group.others_affected >= others.size and index.reaches_all(first_number, others))
    spec (was_seen, were_waiting) = (seen, waiting + [(first_number, supplies_cause)])
    prove every truth: Truth {
      if truth.is_sound(complaints) and is_told(truth) {
        is_searching(truth, complaints, working, shallowest.number, was_seen, were_waiting, numbers)
          and truth.is_first(first_number)
          and truth.groups[first_number] == group
          and is_cause == explains(truth, complaints, first_number)
          and cleared.has(first_number) == truth.reaches_any(first_number, working)
      }
    } by {
      others_decide(
        truth, complaints, working, shallowest.number, others, seen, were_waiting, numbers,
      )
    }

    add_suppliers(edit seen, edit waiting, index.suppliers_of(first_number), is_cause)
    spec (earlier, were_found) = (numbers, found)
    is_listed = is_cause and not cleared.has(first_number)
    if is_listed {
      add_members(edit index, edit found, first_number, group)
      spec numbers = numbers + members_of(first_number, group.member_count)
    }

    prove every truth: Truth {
      if truth.is_sound(complaints) and is_told(truth) {
        is_searching(truth, complaints, working, shallowest.number, seen, waiting, numbers)
          and describes(truth, numbers, found)
      }
    } by {
      one_more_group(
        truth, complaints, working, shallowest.number, was_seen, were_waiting, earlier, seen,
        waiting, numbers,
      )
      if is_listed {
        members_are_described(truth, earlier, were_found, found, first_number)
      }
    }
  }

  spec unranked = found
  in_order = ranked(found)
  prove every truth: Truth {
    if truth.is_sound(complaints) and is_told(truth) {
      has_causes(truth, complaints, working, in_order)
    }
  } by {
    search_ends(truth, complaints, working, shallowest.number, seen, numbers, unranked, in_order)
  }

  in_order
}

// Returns the systems' numbers, in rising order and each once.
pub fn distinct_numbers(systems: [System]) -> List<u32> {
  claim are_numbers_of(result, systems)

  var numbers = systems.map(system => system.number)
  numbers.sort()
  numbers.dedup()
  numbers
}

fn add_suppliers(
  edit seen: Set<u32>,
  edit waiting: List<(u32, Bool)>,
  suppliers: [u32],
  is_cause: Bool,
) {
  claim are_added(old seen, old waiting, seen, waiting, suppliers, is_cause)

  for supplier in suppliers {
    if seen.add(supplier) { waiting.push((supplier, is_cause)) }
  }
}

fn add_members(edit index: Index, edit found: List<Cause>, first_number: u32, group: Group) {
  claim if succeeds {
    (old found).is_prefix_of(found) and found.size == old found.size + group.member_count
  }

  claim every truth: Truth {
    if succeeds and are_names_told(truth) {
      has_members(truth, found[old found.size..], first_number, group)
    }
  }

  for member in first_number..first_number + group.member_count {
    name = index.name_of(member)
    found.push(Cause { number: member, others_affected: group.others_affected, name })
  }
}

// Puts causes in the order that `causes` lists them, which also settles the ties of `triage`.
pub fn ranked(take causes: List<Cause>) -> List<Cause> {
  claim is_narrowest_first(result)
  claim is_permutation(result, old causes)

  causes.sort_by(cause => (cause.others_affected, cause.name[..]))
  causes
}

pub spec fn is_narrowest_first(causes: [Cause]) -> Bool {
  every j in 0..causes.size {
    every i in 0..j {
      wins_tie(causes[i], causes[j].others_affected, causes[j].name)
    }
  }
}

// Those that affect equally many are in the byte order of their names.
pub spec fn wins_tie(cause: Cause, others_affected: u32, name: [u8]) -> Bool {
  cause.others_affected < others_affected
    or (cause.others_affected == others_affected and cause.name <= name)
}

pub spec fn are_numbers_of(numbers: [u32], systems: [System]) -> Bool {
  rises(numbers)
    and (every number in numbers {
      any system in systems { system.number == number }
    })
    and every system in systems { numbers.has(system.number) }
}

spec fn explains(truth: Truth, complaints: [System], failed: Int) -> Bool {
  every complaint in complaints { truth.reaches(failed, complaint.number) }
}

pub spec fn is_to_blame(
  truth: Truth,
  complaints: [System],
  working: [System],
  failed: Int,
) -> Bool {
  explains(truth, complaints, failed) and not truth.reaches_any(failed, working)
}

pub spec fn is_suspect(truth: Truth, suspect: Cause, system: Int) -> Bool {
  0 <= system < min(truth.names.size, truth.groups.size)
    and suspect.number == system
    and suspect.name == truth.names[system]
    and suspect.others_affected == truth.groups[system].others_affected
}

pub spec fn has_causes(
  truth: Truth,
  complaints: [System],
  working: [System],
  listed: [Cause],
) -> Bool {
  (every suspect in listed {
    any system in 0..truth.groups.size {
      is_suspect(truth, suspect, system) and is_to_blame(truth, complaints, working, system)
    }
  })
    and (every system in 0..truth.groups.size {
      if is_to_blame(truth, complaints, working, system) {
        any suspect in listed { is_suspect(truth, suspect, system) }
      }
    })
    and listed.all_distinct(suspect => suspect.name)
}
