// Says what an index's answers mean, for claims. None of this is built into the program.
import ./chains { leads, next_to }
import ./cover
import ./graphs { Graph }
import ./index { Group, Index, System }
import ./ranges { Range, rises }

// An organization, whose systems go by their numbers. A group goes by its first.
pub spec data Truth { names: List<List<u8>>, groups: List<Group>, suppliers: Graph }

// Whether a chain of reliance leads from the failed system's group to the other's.
pub spec fn Truth.reaches(self, failed: Int, system: Int) -> Bool {
  0 <= failed < @groups.size
    and 0 <= system < @groups.size
    and leads(@suppliers, @groups[system].first_number, @groups[failed].first_number)
}

pub spec fn Truth.is_first(self, number: u32) -> Bool {
  number < @groups.size and @groups[number].first_number == number
}

// Whether the system's group is what `Group` says that one is.
pub spec fn Truth.has_true_group(self, system: Int) -> Bool {
  require 0 <= system < @groups.size

  group = @groups[system]
  end = Int(group.first_number) + group.member_count
  group.first_number <= system < end <= @groups.size
    and (every member in Int(group.first_number)..end { @groups[member] == group })
    and (every supplier in next_to(@suppliers, group.first_number) { @is_first(supplier) })
    and group.others_affected + 1 == @reach(system)
}

pub spec fn Truth.reach(self, failed: Int) -> Int {
  range_list(0, @groups.size).count(other => @reaches(failed, other))
}

pub spec fn Truth.is_consistent(self) -> Bool {
  @names.size == @groups.size
    and @groups.size <= u32.max_value()
    and (every j in 0..@names.size {
      every i in 0..j { @names[i] != @names[j] }
    })
    and every system in 0..@groups.size { @has_true_group(system) }
}

pub spec fn Truth.is_sound(self, complaints: [System]) -> Bool {
  @is_consistent() and every complaint in complaints { complaint.number < @groups.size }
}

// Whether all that the index has answered is true.
pub spec fn is_told(truth: Truth) -> Bool {
  are_names_told(truth)
    and (every Index.group_of(_, system) returned group { truth.groups.get(system) == group })
    and (every Index.suppliers_of(_, system) returned suppliers {
      not truth.is_first(system) or suppliers == next_to(truth.suppliers, system)
    })
    and every Index.reaches_all(_, failed, systems) returned answer {
      not rises(systems) or answer == truth.reaches_each(failed, systems)
    }
}

pub spec fn are_names_told(truth: Truth) -> Bool {
  every Index.name_of(_, system) returned name { truth.names.get(system) == name }
}

pub spec fn Truth.reaches_each(self, failed: Int, systems: [u32]) -> Bool {
  every system in systems { @reaches(failed, system) }
}

// If the systems are those known to be working, this is whether the failed one is cleared.
pub spec fn Truth.reaches_any(self, failed: Int, systems: [System]) -> Bool {
  any system in systems { @reaches(failed, system.number) }
}

// Whether the set has just the first numbers of the groups whose failure reaches one of the
// systems.
pub spec fn Truth.is_upstream(self, groups: Set<u32>, systems: [System]) -> Bool {
  every group: u32 {
    groups.has(group) == (@is_first(group) and @reaches_any(group, systems))
  }
}

// Whether each label that the index has given is true.
pub spec fn are_labels_told(truth: Truth) -> Bool {
  every Index.reached(_, failed) returned label { truth.is_label(failed, label) }
}

pub spec fn Truth.is_label(self, failed: Int, label: [Range]) -> Bool {
  cover.is_in_order(label)
    and every system: u32 { cover.holds(label, system) == @reaches(failed, system) }
}
