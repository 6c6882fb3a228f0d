// Labels each group with the numbers of all the systems that its failure reaches, its own included.
// A label is the group's subtree, merged with the labels of the groups that rely on it.
import ./groups { Groups }
import ./ranges { Packed, Range }
import ./tree
import ./union { Union }

const lookahead = 8

pub data Label {
  first_number: u32,  // The group's members have consecutive numbers from this one.
  reach: u32,         // How many numbers are in the ranges.
  packed_start: Size,
  packed_end: Size,
}

pub type Labels {
  pub readonly by_group: List<Label>,
  pub readonly range_count: Int,
  packed: List<u8>,
}

pub fn Labels.new(groups: Groups) -> Labels {
  subtrees = tree.number(groups)
  blank = Label { first_number: 0, reach: 0, packed_start: 0, packed_end: 0 }
  var labels = Labels { by_group: List.filled(groups.count(), blank), range_count: 0, packed: [] }
  var union = Union(groups.system_count()), merged = List<Range>()

  // Dependents have higher ids, so their labels are ready first.
  for group in reverse 0..groups.count() {
    union.add(subtrees[group])
    first_edge = Int(groups.dependents.offsets[group])
    for i, dependent in reverse groups.dependents.successors(group) {
      labels.prefetch(groups.dependents.targets[..first_edge + i])
      Packed(labels.packed_ranges(dependent)).each(range => union.add(range)) catch _ {
        panic("`pack` wrote this label")
      }
    }

    union.drain(edit merged)
    labels.set(group, subtrees[group].start, merged)
  }

  labels
}

// Returns the group's ranges, as `ranges.pack` wrote them.
pub fn Labels.packed_ranges(self, group: Size) -> [u8] {
  @packed[@by_group[group].packed_start..@by_group[group].packed_end]
}

// Asks early for the labels that will be read soon, which are those at the end of `upcoming`. Most
// are short and far apart, so waiting for them would take longer than merging them.
fn Labels.prefetch(self, upcoming: [u32]) {
  if upcoming.size < 2 * lookahead { return }
  @by_group.prefetch(upcoming[upcoming.size - 2 * lookahead])
  @packed.prefetch(@by_group[upcoming[upcoming.size - lookahead]].packed_start)
}

fn Labels.set(edit self, group: Size, first_number: u32, merged: [Range]) {
  packed_start = @packed.size
  ranges.pack(merged, edit @packed)
  reach = u32(merged.sum(range => range.end - range.start))
  @by_group[group] = Label { first_number, reach, packed_start, packed_end: @packed.size }
  @range_count += merged.size
}
