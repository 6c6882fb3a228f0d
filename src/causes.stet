// Finds the single failures that would explain a batch of complaints.
import ./index { Index, System }

pub data Suspect { others_affected: u32, name: List<u8> }

// Returns every system whose failure reaches all of the complaints, the narrowest first.
pub fn suspects(edit index: Index, complaints: [System]) -> List<Suspect> {
  require not complaints.is_empty()
  claim if succeeds { is_narrowest_first(result) }

  // A cause is upstream of every complaint, so it's enough to search upstream of the shallowest.
  shallowest = complaints.min_by(complaint => complaint.depth) else panic("there's a complaint")
  var others = complaints.map(complaint => complaint.number).sorted()
  others.dedup()
  others.retain(number => number != shallowest.number)

  start = index.group_of(shallowest.number).first_number
  var seen = Set.of([start]), found = List<Suspect>()

  // Each group to visit comes with whether it's known to be upstream of a cause. That makes it a
  // cause too, with no need to read its label.
  var waiting: List<(u32, Bool)> = [(start, false)]
  while waiting.pop() is some((first_number, supplies_cause)) {
    group = index.group_of(first_number)
    is_cause = supplies_cause
      or (group.others_affected >= others.size and index.reaches_all(first_number, others))
    for supplier in group.suppliers {
      if seen.add(supplier) { waiting.push((supplier, is_cause)) }
    }

    if not is_cause { continue }
    for member in first_number..first_number + group.member_count {
      found.push(Suspect { others_affected: group.others_affected, name: index.name_of(member) })
    }
  }

  ranked(found)
}

// Those that affect equally many are in the byte order of their names.
spec fn is_narrowest_first(suspects: [Suspect]) -> Bool {
  every i in 1..suspects.size {
    suspects[i - 1].others_affected < suspects[i].others_affected
      or (suspects[i - 1].others_affected == suspects[i].others_affected
        and suspects[i - 1].name <= suspects[i].name)
  }
}

fn ranked(take suspects: List<Suspect>) -> List<Suspect> {
  claim is_narrowest_first(result)
  claim is_permutation(result, old suspects)

  suspects.sort_by(suspect => (suspect.others_affected, suspect.name[..]))
  suspects
}
