// Finds the single failures that would explain a batch of complaints.
import bitset { BitSet }
import ./index { Index }

pub data Suspect { others_affected: u32, name: List<u8> }

// Returns every system whose failure reaches all of the complaints, the narrowest first.
pub fn suspects(edit index: Index, take complaints: List<u32>) -> List<Suspect> {
  require not complaints.is_empty()
  claim if succeeds { is_narrowest_first(result) }

  complaints.sort()

  // A cause is upstream of every complaint, so it's enough to search upstream of one.
  start = index.with_group(complaints[0], group => group.first_number)
  var seen = BitSet.of([Size(start)]), found = List<Suspect>()

  // Each group to visit comes with whether it's known to be upstream of a cause. That makes it a
  // cause too, with no need to read its label.
  var waiting: List<(u32, Bool)> = [(start, false)]
  while waiting.pop() is some((first_number, supplies_cause)) {
    (is_cause, member_count, others_affected) = index.with_group(first_number, group => {
      explains_all = supplies_cause or group.label.has_all(complaints)
      group.each_supplier(supplier => {
        if seen.add(supplier) { waiting.push((supplier, explains_all)) }
      })

      (explains_all, group.member_count, group.others_affected)
    })

    if not is_cause { continue }
    for member in first_number..first_number + member_count {
      found.push(Suspect { others_affected, name: index.with_name(member, name => name.list()) })
    }
  }

  ranked(found)
}

spec fn is_narrowest_first(suspects: [Suspect]) -> Bool {
  every i in 1..suspects.size {
    suspects[i - 1].others_affected <= suspects[i].others_affected
  }
}

fn ranked(take suspects: List<Suspect>) -> List<Suspect> {
  claim is_narrowest_first(result)
  claim is_permutation(result, old suspects)

  suspects.sort_by(suspect => (suspect.others_affected, suspect.name[..]))
  suspects
}
