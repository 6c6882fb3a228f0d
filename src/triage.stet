// Sorts a mixed batch of complaints into incidents, each with one cause.
part proofs/triaging

import ./causes {
  Cause, are_numbers_of, distinct_numbers, has_causes, is_narrowest_first, is_suspect, is_to_blame,
  ranked, wins_tie,
}
import ./cover { without }
import ./index { Index, System }
import ./ranges { Range, rises }
import ./truths { Truth, are_labels_told, are_names_told, is_told }
import ./upstream

// Complaints go by their numbers, in rising order.
pub data Incident { cause: Cause, complaints: List<u32> }
pub data Triage { incidents: List<Incident>, unexplained: List<u32> }

pub fn sort(edit index: Index, complaints: [System], working: [System]) -> Triage {
  // If the index's answers are true of an organization, then these are its incidents.
  claim every truth: Truth {
    if succeeds and is_believed(truth) {
      is_triage(truth, distinct_numbers(complaints), working, result)
    }
  }

  // Nobody's complaint is lost, repeated or made up, and nobody is sent to the wrong system.
  claim every truth: Truth {
    if succeeds and is_believed(truth) {
      has_each_once(distinct_numbers(complaints), result) and blames_fairly(truth, working, result)
    }
  }

  var left = distinct_numbers(complaints)
  spec numbers = left
  causes = possible_causes(edit index, complaints, working)
  var reached = List<List<Range>>()
  for i, cause in causes {
    invariant reached.size == i

    // A narrowed label still says which complaints its cause reaches.
    invariant every truth: Truth {
      if are_labels_told(truth) { are_reached(truth, causes[..i], numbers, reached) }
    }

    reached.push(cover.narrowed(index.reached(cause.number), left))
  }

  picks = cover.greedy(reached, edit left)
  sorted = Triage {
    incidents: picks.map(pick => Incident { cause: causes[pick.set], complaints: pick.taken }),
    unexplained: left,
  }

  prove every truth: Truth {
    if is_believed(truth) {
      is_triage(truth, numbers, working, sorted)
        and has_each_once(numbers, sorted)
        and blames_fairly(truth, working, sorted)
    }
  } by {
    picks_are_incidents(truth, complaints, working, numbers, causes, reached, picks, sorted)
    does_no_harm(truth, numbers, working, sorted)
  }

  sorted
}

// Whenever `causes` lists something, there's one incident, and its cause is the first one listed.
// It requires just what `causes.suspects`, `distinct_numbers` and `sort` claim of their results.
pub proof fn agrees_with_causes(
  truth: Truth,
  complaints: [System],
  working: [System],
  listed: [Cause],
  numbers: [u32],
  sorted: Triage,
) {
  require truth.is_sound(complaints), complaints.size > 0, listed.size > 0
  require has_causes(truth, complaints, working, listed), is_narrowest_first(listed)
  require are_numbers_of(numbers, complaints), is_triage(truth, numbers, working, sorted)
  claim sorted.incidents.size == 1 and sorted.unexplained.size == 0
  claim sorted.incidents[0].complaints == numbers
  claim sorted.incidents[0].cause.name == listed[0].name
  claim sorted.incidents[0].cause.others_affected == listed[0].others_affected

  prove every system in 0..truth.groups.size {
    if is_suspect(truth, listed[0], system) and is_to_blame(truth, complaints, working, system) {
      is_one_incident(numbers, sorted)
        and wins_tie(sorted.incidents[0].cause, listed[0].others_affected, listed[0].name)
    }
  } by {
    one_cause_is_enough(truth, working, numbers, sorted, system)
  }
}

// Returns a cause for each group that isn't cleared and whose failure reaches a complaint, in the
// order that settles ties.
fn possible_causes(edit index: Index, complaints: [System], working: [System]) -> List<Cause> {
  claim if succeeds { is_narrowest_first(result) }
  claim every truth: Truth {
    if succeeds and truth.is_consistent() and is_told(truth) {
      are_possible(truth, complaints, working, result)
    }
  }

  cleared = upstream.groups_of(edit index, working)
  groups = upstream.groups_of(edit index, complaints)
  var causes = List<Cause>()
  for first_number in groups {
    invariant every truth: Truth {
      if truth.is_consistent() and is_told(truth) {
        (every cause in causes { may_be_blamed(truth, working, cause) }) and every group: u32 {
          if groups.has(group) and not _rest.has(group) and not cleared.has(group) {
            any cause in causes { is_first_by_name(truth, group, cause) }
          }
        }
      }
    }

    if not cleared.has(first_number) { causes.push(first_by_name(edit index, first_number)) }
  }

  spec unranked = causes
  causes = ranked(causes)
  prove every truth: Truth {
    if truth.is_consistent() and is_told(truth) { are_possible(truth, complaints, working, causes) }
  } by {
    groups_have_all(truth, complaints, working, groups, cleared, unranked, causes)
  }

  causes
}

// The members of a group tie in all but their names.
fn first_by_name(edit index: Index, first_number: u32) -> Cause {
  claim every truth: Truth {
    if succeeds and truth.is_consistent() and is_told(truth) and truth.is_first(first_number) {
      is_first_by_name(truth, first_number, result)
    }
  }

  group = index.group_of(first_number)
  var number = first_number, name = index.name_of(first_number)
  for member in first_number + 1..first_number + group.member_count {
    invariant first_number <= number < member
    invariant every truth: Truth {
      if are_names_told(truth) {
        member <= truth.names.size
          and name == truth.names[number]
          and every earlier in Int(first_number)..Int(member) { name <= truth.names[earlier] }
      }
    }

    member_name = index.name_of(member)
    if member_name < name { (number, name) = (member, member_name) }
  }

  Cause { number, others_affected: group.others_affected, name }
}

spec fn is_believed(truth: Truth) -> Bool {
  truth.is_consistent() and is_told(truth) and are_labels_told(truth)
}

// Whether the cause has its system's own name and count, and isn't cleared.
spec fn may_be_blamed(truth: Truth, working: [System], cause: Cause) -> Bool {
  cause.number < min(truth.names.size, truth.groups.size)
    and cause.name == truth.names[cause.number]
    and cause.others_affected == truth.groups[cause.number].others_affected
    and not truth.reaches_any(cause.number, working)
}

spec fn reached_by(truth: Truth, failed: Int, complaints: [u32]) -> [u32] {
  complaints.filter(complaint => truth.reaches(failed, complaint))
}

// Whether the other system reaches fewer of the complaints than the incident has, or as many and
// doesn't win the tie.
spec fn is_no_better(truth: Truth, other: Int, left: [u32], incident: Incident) -> Bool {
  if not 0 <= other < min(truth.names.size, truth.groups.size) { return false }
  count = reached_by(truth, other, left).size
  count < incident.complaints.size
    or (count == incident.complaints.size
      and wins_tie(incident.cause, truth.groups[other].others_affected, truth.names[other]))
}

spec fn is_next(truth: Truth, left: [u32], working: [System], incident: Incident) -> Bool {
  may_be_blamed(truth, working, incident.cause)
    and incident.complaints == reached_by(truth, incident.cause.number, left)
    and incident.complaints.size > 0
    and every other in 0..truth.groups.size {
      truth.reaches_any(other, working) or is_no_better(truth, other, left, incident)
    }
}

spec fn is_triage(truth: Truth, complaints: [u32], working: [System], sorted: Triage) -> Bool {
  explained = sorted.incidents.map(incident => incident.complaints)
  (every i, incident in sorted.incidents {
    is_next(truth, without(complaints, explained[..i]), working, incident)
  })
    and sorted.unexplained == without(complaints, explained)
    and every complaint in sorted.unexplained { truth.reaches_any(complaint, working) }
}

spec fn has_each_once(complaints: [u32], sorted: Triage) -> Bool {
  every number: u32 {
    sorted.incidents.sum(incident => incident.complaints.count_of(number))
        + sorted.unexplained.count_of(number)
      == Int(complaints.has(number))
  }
}

// No cause would reach a working system, each reaches its complaints, and just the complaints
// about cleared systems are unexplained.
spec fn blames_fairly(truth: Truth, working: [System], sorted: Triage) -> Bool {
  (every incident in sorted.incidents {
    may_be_blamed(truth, working, incident.cause) and every complaint in incident.complaints {
      truth.reaches(incident.cause.number, complaint) and not truth.reaches_any(complaint, working)
    }
  }) and every complaint in sorted.unexplained { truth.reaches_any(complaint, working) }
}
