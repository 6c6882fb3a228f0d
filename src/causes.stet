// Finds the single failures that would explain a batch of complaints.
part proofs/explaining

import ./chains { leads, next_to }
import ./graphs { Graph }
import ./index { Group, Index, System }
import ./ranges { rises }
import ./upstream

pub data Suspect { others_affected: u32, name: List<u8> }

// Returns every system whose failure reaches all of the complaints and none of the working systems,
// the narrowest first.
pub fn suspects(edit index: Index, complaints: [System], working: [System]) -> List<Suspect> {
  require not complaints.is_empty()
  claim if succeeds { is_narrowest_first(result) }

  // If the index's answers are true of an organization, then these are its causes, each once.
  claim every truth: Truth {
    if succeeds and truth.is_sound(complaints) and is_told(truth) {
      truth.has_causes(complaints, result)
    }
  }

  cleared = upstream.groups_of(edit index, working)

  // A cause is upstream of every complaint, so it's enough to search upstream of the shallowest.
  shallowest = complaints.min_by(complaint => complaint.depth) else panic("there's a complaint")
  others = other_numbers(complaints, shallowest.number)

  start = index.group_of(shallowest.number).first_number
  var seen = Set.of([start]), found = List<Suspect>()
  spec var numbers = List<u32>()

  // Each group to visit comes with whether it's known to be upstream of a cause. That makes it a
  // cause too, with no need to read its label.
  var waiting: List<(u32, Bool)> = [(start, false)]
  prove every truth: Truth {
    if truth.is_sound(complaints) and is_told(truth) {
      truth.is_searching(complaints, shallowest.number, seen, waiting, numbers)
    }
  } by {
    search_starts(truth, complaints, shallowest.number, seen)
  }

  while waiting.pop() is some((first_number, supplies_cause)) {
    invariant every truth: Truth {
      if truth.is_sound(complaints) and is_told(truth) {
        truth.is_searching(complaints, shallowest.number, seen, waiting, numbers)
          and truth.describes(numbers, found)
      }
    }

    group = index.group_of(first_number)
    is_cause = supplies_cause
      or (group.others_affected >= others.size and index.reaches_all(first_number, others))
    spec (was_seen, were_waiting) = (seen, waiting + [(first_number, supplies_cause)])
    prove every truth: Truth {
      if truth.is_sound(complaints) and is_told(truth) {
        truth.is_searching(complaints, shallowest.number, was_seen, were_waiting, numbers)
          and truth.is_first(first_number)
          and truth.groups[first_number] == group
          and is_cause == truth.explains(complaints, first_number)
      }
    } by {
      others_decide(truth, complaints, shallowest.number, others, seen, were_waiting, numbers)
    }

    add_suppliers(edit seen, edit waiting, group.suppliers, is_cause)
    spec (earlier, were_found) = (numbers, found)
    if is_cause and not cleared.has(first_number) {
      add_members(edit index, edit found, first_number, group)
      spec numbers = numbers + members_of(first_number, group.member_count)
    }

    prove every truth: Truth {
      if truth.is_sound(complaints) and is_told(truth) {
        truth.is_searching(complaints, shallowest.number, seen, waiting, numbers)
          and truth.describes(numbers, found)
      }
    } by {
      one_more_group(
        truth, complaints, shallowest.number, was_seen, were_waiting, earlier, seen, waiting,
        numbers,
      )
      if is_cause {
        members_are_described(truth, earlier, were_found, found, first_number)
      }
    }
  }

  spec unranked = found
  in_order = ranked(found)
  prove every truth: Truth {
    if truth.is_sound(complaints) and is_told(truth) { truth.has_causes(complaints, in_order) }
  } by {
    search_ends(truth, complaints, shallowest.number, seen, numbers, unranked, in_order)
  }

  in_order
}

// Returns the complaints' numbers but one, in rising order and each once.
fn other_numbers(complaints: [System], left_out: u32) -> List<u32> {
  claim are_others(result, complaints, left_out)

  var others = complaints.map(complaint => complaint.number)
  others.retain(number => number != left_out)
  others.sort()
  others.dedup()
  others
}

fn add_suppliers(
  edit seen: Set<u32>,
  edit waiting: List<(u32, Bool)>,
  suppliers: [u32],
  is_cause: Bool,
) {
  claim are_added(old seen, old waiting, seen, waiting, suppliers, is_cause)

  for supplier in suppliers {
    if seen.add(supplier) { waiting.push((supplier, is_cause)) }
  }
}

fn add_members(edit index: Index, edit found: List<Suspect>, first_number: u32, group: Group) {
  claim if succeeds {
    (old found).is_prefix_of(found) and found.size == old found.size + group.member_count
  }

  claim every truth: Truth {
    if succeeds and are_names_told(truth) {
      truth.has_members(found[old found.size..], first_number, group)
    }
  }

  for member in first_number..first_number + group.member_count {
    found.push(Suspect { others_affected: group.others_affected, name: index.name_of(member) })
  }
}

// Those that affect equally many are in the byte order of their names.
spec fn is_narrowest_first(suspects: [Suspect]) -> Bool {
  every i in 1..suspects.size {
    suspects[i - 1].others_affected < suspects[i].others_affected
      or (suspects[i - 1].others_affected == suspects[i].others_affected
        and suspects[i - 1].name <= suspects[i].name)
  }
}

fn ranked(take suspects: List<Suspect>) -> List<Suspect> {
  claim is_narrowest_first(result)
  claim is_permutation(result, old suspects)

  suspects.sort_by(suspect => (suspect.others_affected, suspect.name[..]))
  suspects
}

// An organization, whose systems go by their numbers. A group goes by its first.
spec data Truth { names: List<List<u8>>, groups: List<Group>, suppliers: Graph }

// Whether a chain of reliance leads from the failed system's group to the other's.
spec fn Truth.reaches(self, failed: Int, system: Int) -> Bool {
  0 <= failed < @groups.size
    and 0 <= system < @groups.size
    and leads(@suppliers, @groups[system].first_number, @groups[failed].first_number)
}

spec fn Truth.is_first(self, number: u32) -> Bool {
  number < @groups.size and @groups[number].first_number == number
}

// Whether the system's group is what `Group` says that one is.
spec fn Truth.has_true_group(self, system: Int) -> Bool {
  require 0 <= system < @groups.size

  group = @groups[system]
  end = Int(group.first_number) + group.member_count
  group.first_number <= system < end <= @groups.size
    and (every member in Int(group.first_number)..end { @groups[member] == group })
    and group.suppliers == next_to(@suppliers, group.first_number)
    and (every supplier in group.suppliers { @is_first(supplier) })
    and group.others_affected + 1 == @reach(system)
}

spec fn Truth.reach(self, failed: Int) -> Int {
  range_list(0, @groups.size).count(other => @reaches(failed, other))
}

spec fn Truth.is_sound(self, complaints: [System]) -> Bool {
  @names.size == @groups.size
    and @groups.size <= u32.max_value()
    and (every j in 0..@names.size {
      every i in 0..j { @names[i] != @names[j] }
    })
    and (every system in 0..@groups.size { @has_true_group(system) })
    and every complaint in complaints { complaint.number < @groups.size }
}

// Whether all that the index has answered is true.
spec fn is_told(truth: Truth) -> Bool {
  are_names_told(truth)
    and (every Index.group_of(_, system) returned group { truth.groups.get(system) == group })
    and every Index.reaches_all(_, failed, systems) returned answer {
      not rises(systems) or answer == truth.reaches_each(failed, systems)
    }
}

spec fn are_names_told(truth: Truth) -> Bool {
  every Index.name_of(_, system) returned name { truth.names.get(system) == name }
}

spec fn Truth.reaches_each(self, failed: Int, systems: [u32]) -> Bool {
  every system in systems { @reaches(failed, system) }
}

spec fn Truth.explains(self, complaints: [System], failed: Int) -> Bool {
  every complaint in complaints { @reaches(failed, complaint.number) }
}

spec fn Truth.is_suspect(self, suspect: Suspect, system: Int) -> Bool {
  0 <= system < min(@names.size, @groups.size)
    and suspect.name == @names[system]
    and suspect.others_affected == @groups[system].others_affected
}

spec fn Truth.has_causes(self, complaints: [System], listed: [Suspect]) -> Bool {
  (every suspect in listed {
    any system in 0..@groups.size {
      @is_suspect(suspect, system) and @explains(complaints, system)
    }
  })
    and (every system in 0..@groups.size {
      if @explains(complaints, system) {
        any suspect in listed { @is_suspect(suspect, system) }
      }
    })
    and listed.all_distinct(suspect => suspect.name)
}
