// Counts the systems that are down when several have failed together.
import ./index { Index }
import ./pages { Damaged }
import ./union { Union }

// That takes in the failed systems, as well as those that they affect.
pub fn count_down(edit index: Index, failed: Set<u32>) -> Int {
  system_count = index.system_count()
  var down = Union(system_count), known_end = u32(0)
  for system in failed.keys().sorted() {
    // One that an earlier failure reaches adds nothing. So a circle's label is read only once.
    if system < known_end { continue }
    for range in index.reached(system) {
      if not range.start < range.end <= system_count { fail Damaged {} }
      if range.start <= system < range.end { known_end = range.end }
      down.add(range)
    }
  }

  bound_count = down.drain()
  union.count_covered(down.bounds[..bound_count])
}
