// The questions that an index answers. Systems are given by their numbers.
import ./index { Index }

// Whether the system is down when the other fails. A failure reaches the system that failed.
pub fn reaches(edit index: Index, failed: u32, system: u32) -> Bool {
  index.with_group(failed, group => group.label.find(system) is not none)
}
