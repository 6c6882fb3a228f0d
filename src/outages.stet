// The questions that an index answers. Systems are given by their numbers.
import ./index { Index }
import ./ranges { Range }

// Whether the system is down when the other fails. A failure reaches the system that failed.
pub fn reaches(edit index: Index, failed: u32, system: u32) -> Bool {
  index.with_group(failed, group => group.label.find(system) is not none)
}

pub fn count_others_affected(edit index: Index, failed: u32) -> u32 {
  index.with_group(failed, group => group.others_affected)
}

// Returns the names of the other systems that a failure reaches, in byte order.
pub fn others_affected(edit index: Index, failed: u32) -> List<List<u8>> {
  var reached = List<Range>()
  index.with_group(failed, group => group.label.each(range => reached.push(range)))

  var names = List<List<u8>>()
  for range in reached {
    for system in range.start..range.end {
      if system != failed { names.push(index.with_name(system, name => name.list())) }
    }
  }

  names.sorted()
}
