// Counts the systems that are down when several have failed together.
import ./chains
import ./cover
import ./index { Index }
import ./pages { Damaged }
import ./ranges { covers }
import ./truths { Truth, are_labels_told }
import ./union { Union, are_apart, total_size }

// That takes in the failed systems, as well as those that they affect.
pub fn count_down(edit index: Index, failed: Set<u32>) -> Int {
  // Each system that one of the failures reaches is counted once, and no other is.
  claim every truth: Truth {
    if succeeds and truth.is_consistent() and are_labels_told(truth) {
      result == down_below(truth, failed.keys(), truth.groups.size)
    }
  }

  // The figure never makes an outage smaller than one failure alone, or larger than the
  // organization.
  claim every truth: Truth {
    if succeeds and truth.is_consistent() and are_labels_told(truth) {
      is_plausible(truth, failed.keys(), result)
    }
  } by {
    count_is_plausible(truth, failed.keys())
  }

  system_count = index.system_count()
  systems = failed.keys().sorted()
  var down = Union(system_count), known_end = u32(0)
  for i, system in systems {
    invariant every truth: Truth {
      if are_labels_told(truth) {
        (every number: u32 { down.has(number) == is_down(truth, systems[..i], number) })
          and every j in i..systems.size { systems[j] >= known_end or down.has(systems[j]) }
      }
    }

    // One that an earlier failure reaches adds nothing. So a circle's label is read only once.
    if system < known_end {
      prove every truth: Truth {
        every number: u32 {
          if is_down(truth, systems[..i], system) and truth.reaches(system, number) {
            is_down(truth, systems[..i], number)
          }
        }
      } by {
        outage_spreads(truth, systems[..i], system, number)
      }

      continue
    }

    label = index.reached(system)
    spec before = down
    for k, range in label {
      invariant every number: u32 {
        down.has(number) == (before.has(number) or cover.holds(label[..k], number))
      }

      invariant every number in system..known_end { down.has(number) }

      if not range.start < range.end <= system_count { fail Damaged {} }
      if range.start <= system < range.end { known_end = range.end }
      down.add(range)
    }
  }

  bound_count = down.drain()
  bounds = down.bounds[..bound_count]
  prove every truth: Truth {
    if truth.is_consistent() and are_labels_told(truth) {
      total_size(bounds, bounds.size / 2) == down_below(truth, failed.keys(), truth.groups.size)
    }
  } by {
    sizes_add_up(truth, failed.keys(), bounds, bounds.size / 2)
  }

  union.count_covered(bounds)
}

spec fn is_down(truth: Truth, failed: [u32], system: Int) -> Bool {
  any failure in failed { truth.reaches(failure, system) }
}

spec fn down_below(truth: Truth, failed: [u32], end: Int) -> Int {
  range_list(0, end).count(system => is_down(truth, failed, system))
}

spec fn is_plausible(truth: Truth, failed: [u32], total: Int) -> Bool {
  total <= truth.groups.size and every failure in failed {
    failure >= truth.groups.size or truth.groups[failure].others_affected < total
  }
}

proof fn count_is_plausible(truth: Truth, failed: [u32]) {
  require truth.is_consistent()
  claim is_plausible(truth, failed, down_below(truth, failed, truth.groups.size))
}

proof fn outage_spreads(truth: Truth, failed: [u32], system: Int, other: Int) {
  claim if is_down(truth, failed, system) and truth.reaches(system, other) {
    is_down(truth, failed, other)
  }

  if truth.reaches(system, other)
      and failed.first_where(failure => truth.reaches(failure, system)) is some(failure) {
    chains.chains_join(
      truth.suppliers,
      truth.groups[other].first_number,
      truth.groups[system].first_number,
      truth.groups[failure].first_number,
    )
  }
}

proof fn stretch_is_counted(truth: Truth, failed: [u32], start: Int, end: Int, are_down: Bool) {
  require 0 <= start <= end
  require every system in start..end { is_down(truth, failed, system) == are_down }
  decreases end
  claim down_below(truth, failed, end)
    == down_below(truth, failed, start) + if are_down { end - start } else { 0 }

  if start < end { stretch_is_counted(truth, failed, start, end - 1, are_down) }
}

proof fn sizes_add_up(truth: Truth, failed: [u32], bounds: [u32], few: Int) {
  require are_apart(bounds), 0 <= few <= bounds.size / 2
  require every number: u32 { covers(bounds, number) == is_down(truth, failed, number) }
  decreases few

  spec next_start = if 2 * few < bounds.size { Int(bounds[2 * few]) } else { 1 << 32 }
  claim total_size(bounds, few) == down_below(truth, failed, next_start)

  end = if few == 0 { 0 } else { Int(bounds[2 * few - 1]) }
  stretch_is_counted(truth, failed, end, next_start, false)
  if few > 0 {
    sizes_add_up(truth, failed, bounds, few - 1)
    stretch_is_counted(truth, failed, bounds[2 * few - 2], end, true)
  }
}
