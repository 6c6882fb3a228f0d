// Why the greedy picks among one cause for each group are the incidents of all the systems.
part of triage

import ../chains

// Whether the cause is in the system's group, and its name doesn't come after the system's.
spec fn stands_for(truth: Truth, cause: Cause, system: Int) -> Bool {
  0 <= system < min(truth.names.size, truth.groups.size)
    and cause.number < truth.groups.size
    and truth.groups[cause.number] == truth.groups[system]
    and cause.name <= truth.names[system]
}

spec fn is_first_by_name(truth: Truth, group: u32, cause: Cause) -> Bool {
  may_be_blamed(truth, [], cause)
    and truth.groups[cause.number].first_number == group
    and every system in 0..truth.groups.size {
      if truth.groups[system].first_number == group { stands_for(truth, cause, system) }
    }
}

spec fn are_possible(
  truth: Truth,
  complaints: [System],
  working: [System],
  causes: [Cause],
) -> Bool {
  (every cause in causes { may_be_blamed(truth, working, cause) })
    and (every complaint in complaints { complaint.number < truth.groups.size })
    and every system in 0..truth.groups.size {
      if truth.reaches_any(system, complaints) and not truth.reaches_any(system, working) {
        any cause in causes { stands_for(truth, cause, system) }
      }
    }
}

proof fn groups_have_all(
  truth: Truth,
  complaints: [System],
  working: [System],
  groups: Set<u32>,
  cleared: Set<u32>,
  unranked: [Cause],
  causes: [Cause],
) {
  require truth.is_sound(complaints), is_permutation(causes, unranked)
  require truth.is_upstream(groups, complaints), truth.is_upstream(cleared, working)
  require every cause in unranked { may_be_blamed(truth, working, cause) }
  require every group: u32 {
    if groups.has(group) and not cleared.has(group) {
      any cause in unranked { is_first_by_name(truth, group, cause) }
    }
  }

  claim are_possible(truth, complaints, working, causes)

  prove every system in 0..truth.groups.size {
    if truth.reaches_any(system, complaints) and not truth.reaches_any(system, working) {
      any cause in unranked { stands_for(truth, cause, system) }
    }
  } by {
    group = truth.groups[system].first_number
    prove groups.has(group) and not cleared.has(group)
  }
}

// Whether each set has the complaints that its cause reaches.
spec fn are_reached(truth: Truth, causes: [Cause], numbers: [u32], sets: [List<Range>]) -> Bool {
  sets.size == causes.size and every i, set in sets {
    cover.is_in_order(set) and every number in numbers {
      cover.holds(set, number) == truth.reaches(causes[i].number, number)
    }
  }
}

proof fn held_are_reached(truth: Truth, set: [Range], failed: Int, left: [u32]) {
  require every number in left { cover.holds(set, number) == truth.reaches(failed, number) }
  claim cover.held(set, left) == reached_by(truth, failed, left)
}

// What's known of the possible causes and their sets, whichever complaints are left.
spec fn can_choose(
  truth: Truth,
  working: [System],
  causes: [Cause],
  sets: [List<Range>],
  left: [u32],
) -> Bool {
  truth.names.size == truth.groups.size
    and is_narrowest_first(causes)
    and are_reached(truth, causes, left, sets)
    and (every cause in causes { may_be_blamed(truth, working, cause) })
    and every system in 0..truth.groups.size {
      if reached_by(truth, system, left).size > 0 and not truth.reaches_any(system, working) {
        any cause in causes { stands_for(truth, cause, system) }
      }
    }
}

proof fn can_choose_among_rest(
  truth: Truth,
  complaints: [System],
  working: [System],
  numbers: [u32],
  causes: [Cause],
  sets: [List<Range>],
  left: [u32],
) {
  require truth.names.size == truth.groups.size,
    are_numbers_of(numbers, complaints),
    is_narrowest_first(causes)
  require are_possible(truth, complaints, working, causes),
    are_reached(truth, causes, numbers, sets)
  require every number in left { numbers.has(number) }
  claim can_choose(truth, working, causes, sets, left)
}

proof fn pick_is_next(
  truth: Truth,
  working: [System],
  causes: [Cause],
  sets: [List<Range>],
  left: [u32],
  pick: cover.Pick,
  incident: Incident,
) {
  require can_choose(truth, working, causes, sets, left), cover.is_pick(sets, left, pick)
  require incident.cause == causes[pick.set], incident.complaints == pick.taken
  claim is_next(truth, left, working, incident)

  prove every other in 0..truth.groups.size {
    if not truth.reaches_any(other, working) { is_no_better(truth, other, left, incident) }
  } by {
    if causes.find_where(cause => stands_for(truth, cause, other)) is some(at) {
      held_are_reached(truth, sets[at], other, left)
    }
  }
}

// A complaint that isn't cleared could have been its own cause.
proof fn rest_are_cleared(
  truth: Truth,
  working: [System],
  causes: [Cause],
  sets: [List<Range>],
  left: [u32],
) {
  require can_choose(truth, working, causes, sets, left),
    every set in sets { cover.held(set, left).size == 0 }
  require every number in left { number < truth.groups.size }
  claim every number in left { truth.reaches_any(number, working) } by {
    chains.leads_to_itself(truth.suppliers, truth.groups[number].first_number)
  }
}

proof fn picks_are_incidents(
  truth: Truth,
  complaints: [System],
  working: [System],
  numbers: [u32],
  causes: [Cause],
  sets: [List<Range>],
  picks: [cover.Pick],
  sorted: Triage,
) {
  require truth.names.size == truth.groups.size,
    are_numbers_of(numbers, complaints),
    is_narrowest_first(causes)
  require are_possible(truth, complaints, working, causes),
    are_reached(truth, causes, numbers, sets)
  require cover.are_greedy(sets, numbers, picks, sorted.unexplained)
  require every set in sets { cover.held(set, sorted.unexplained).size == 0 }
  require sorted.incidents.size == picks.size
  require every i, pick in picks {
    pick.set < causes.size
      and sorted.incidents[i].cause == causes[pick.set]
      and sorted.incidents[i].complaints == pick.taken
  }

  claim is_triage(truth, numbers, working, sorted)

  explained = sorted.incidents.map(incident => incident.complaints)
  prove every i, incident in sorted.incidents {
    is_next(truth, without(numbers, explained[..i]), working, incident)
  } by {
    left = without(numbers, explained[..i])
    can_choose_among_rest(truth, complaints, working, numbers, causes, sets, left)
    pick_is_next(truth, working, causes, sets, left, picks[i], incident)
  }

  rest_are_cleared(truth, working, causes, sets, sorted.unexplained)
}

proof fn is_counted_once(numbers: [u32], number: u32) {
  require rises(numbers)
  claim numbers.count_of(number) == Int(numbers.has(number))
}

spec fn is_share(numbers: [u32], share: [u32]) -> Bool {
  rises(share) and every number in share { numbers.has(number) }
}

proof fn reached_are_share(truth: Truth, numbers: [u32], earlier: [List<u32>], failed: Int) {
  require rises(numbers)

  spec left = without(numbers, earlier)
  claim is_share(left, reached_by(truth, failed, left))

  cover.filter_rises(numbers, number => not earlier.any(list => list.has(number)))
}

// Whether each incident has some of the numbers that the earlier ones left, each once.
spec fn are_shares(numbers: [u32], incidents: [Incident]) -> Bool {
  explained = incidents.map(incident => incident.complaints)
  every i, incident in incidents {
    is_share(without(numbers, explained[..i]), incident.complaints)
  }
}

proof fn shares_add_up(numbers: [u32], incidents: [Incident], count: Int, number: u32) {
  require are_shares(numbers, incidents), 0 <= count <= incidents.size
  decreases count

  spec explained = incidents.map(incident => incident.complaints)
  claim incidents[..count].sum(incident => incident.complaints.count_of(number))
      + Int(without(numbers, explained[..count]).has(number))
    == Int(numbers.has(number))

  if count > 0 { shares_add_up(numbers, incidents, count - 1, number) }
}

proof fn does_no_harm(truth: Truth, numbers: [u32], working: [System], sorted: Triage) {
  require rises(numbers), is_triage(truth, numbers, working, sorted)
  claim has_each_once(numbers, sorted) and blames_fairly(truth, working, sorted)

  explained = sorted.incidents.map(incident => incident.complaints)
  prove every i, incident in sorted.incidents {
    is_share(without(numbers, explained[..i]), incident.complaints)
  } by {
    reached_are_share(truth, numbers, explained[..i], incident.cause.number)
  }

  prove every number: u32 {
    sorted.incidents.sum(incident => incident.complaints.count_of(number))
        + sorted.unexplained.count_of(number)
      == Int(numbers.has(number))
  } by {
    shares_add_up(numbers, sorted.incidents, sorted.incidents.size, number)
    is_counted_once(sorted.unexplained, number)
  }

  prove every incident in sorted.incidents {
    every complaint in incident.complaints { not truth.reaches_any(complaint, working) }
  } by {
    cleared_spreads(truth, working, incident.cause.number, complaint)
  }
}

proof fn cleared_spreads(truth: Truth, working: [System], failed: Int, system: Int) {
  claim if truth.reaches(failed, system) and truth.reaches_any(system, working) {
    truth.reaches_any(failed, working)
  }

  if truth.reaches(failed, system)
      and working.first_where(known => truth.reaches(system, known.number)) is some(known) {
    chains.chains_join(
      truth.suppliers,
      truth.groups[known.number].first_number,
      truth.groups[system].first_number,
      truth.groups[failed].first_number,
    )
  }
}

spec fn is_one_incident(numbers: [u32], sorted: Triage) -> Bool {
  sorted.incidents.size == 1
    and sorted.incidents[0].complaints == numbers
    and sorted.unexplained.size == 0
}

// If a system that isn't cleared reaches every complaint, then so does the first incident's cause.
proof fn one_cause_is_enough(
  truth: Truth,
  working: [System],
  numbers: [u32],
  sorted: Triage,
  system: Int,
) {
  require is_triage(truth, numbers, working, sorted), numbers.size > 0
  require truth.reaches_each(system, numbers), not truth.reaches_any(system, working)
  claim is_one_incident(numbers, sorted)
    and is_no_better(truth, system, numbers, sorted.incidents[0])
  claim reached_by(truth, system, numbers) == numbers
    and truth.reaches_each(sorted.incidents[0].cause.number, numbers)

  explained = sorted.incidents.map(incident => incident.complaints)
  cleared_spreads(truth, working, system, numbers[0])
  prove without(numbers, explained[..0]) == numbers
  prove reached_by(truth, system, numbers) == numbers
  first = sorted.incidents[0]
  prove first.complaints == numbers
  prove without(numbers, explained[..1]).size == 0
  if sorted.incidents.size > 1 {
    prove is_next(truth, without(numbers, explained[..1]), working, sorted.incidents[1])
  }
}
