// Sorts a mixed batch of complaints into incidents, each with one cause.
import ./cover
import ./index { Index, System }
import ./ranges { Range }
import ./upstream

pub data Cause { number: u32, others_affected: u32, name: List<u8> }

// Complaints go by their numbers, in rising order.
pub data Incident { cause: Cause, complaints: List<u32> }
pub data Triage { incidents: List<Incident>, unexplained: List<u32> }

pub fn sort(edit index: Index, complaints: [System], working: [System]) -> Triage {
  var left = complaints.map(complaint => complaint.number)
  left.sort()
  left.dedup()

  causes = possible_causes(edit index, complaints, working)
  var reached = List<List<Range>>()
  for cause in causes {
    reached.push(cover.narrowed(index.reached(cause.number), left))
  }

  picks = cover.greedy(reached, edit left)
  Triage {
    incidents: picks.map(pick => Incident { cause: causes[pick.set], complaints: pick.taken }),
    unexplained: left,
  }
}

// Returns a cause for each group that isn't cleared and whose failure reaches a complaint, in the
// order that settles ties.
fn possible_causes(edit index: Index, complaints: [System], working: [System]) -> List<Cause> {
  cleared = upstream.groups_of(edit index, working)
  var causes = List<Cause>()
  for first_number in upstream.groups_of(edit index, complaints) {
    if not cleared.has(first_number) { causes.push(first_by_name(edit index, first_number)) }
  }

  causes.sort_by(cause => (cause.others_affected, cause.name[..]))
  causes
}

// The members of a group tie in all but their names.
fn first_by_name(edit index: Index, first_number: u32) -> Cause {
  group = index.group_of(first_number)
  var number = first_number, name = index.name_of(first_number)
  for member in first_number + 1..first_number + group.member_count {
    member_name = index.name_of(member)
    if member_name < name { (number, name) = (member, member_name) }
  }

  Cause { number, others_affected: group.others_affected, name }
}
