// Labels each group with the numbers of all the systems that its failure reaches, its own included.
// A label is the group's subtree, merged with the labels of the groups that rely on it. Each is
// packed straight into the record that the index will hold.
part proofs/labeling

import parallel
import ./chains { leads, next_to }
import ./graphs { Graph }
import ./groups { Groups }
import ./leaps
import ./ranges { Range }
import ./records { Label }
import ./tree
import ./union { Union, are_apart, count_covered, total_size }

const lookahead = 12
const max_batch_size = 4096

// With one search for this many ranges, a try at leaping adds little to unpacking them all.
const ranges_per_search = 256

// A location has the number of a piece, above a position in it.
const position_bits = 40

pub type Labels {
  pub readonly subtrees: List<Range>,  // A group's members have the first of its subtree's numbers.
  pub readonly depths: List<u8>,
  pub readonly reaches: List<u32>,
  pub readonly range_count: Int = 0,
  pub readonly largest_record: Size = 0,
  pub readonly pieces: List<List<u8>> = [[]],  // Each has whole records, and then padding.
  pub readonly locations: List<u64>,
}

pub fn Labels.new(groups: Groups) -> Labels {
  claim result.subtrees == tree.number(groups).subtrees

  // Each label has just the members of the groups that a chain of reliance leads to, and its reach
  // is how many those are.
  claim if result.plan(groups).is_sound() {
    every group in 0..groups.count() { result.is_right(result.plan(groups), u32(group)) }
  }

  tree.Tree { subtrees, depths } = tree.number(groups)
  var labels = Labels {
    subtrees,
    depths,
    reaches: List.filled(groups.count(), 0),
    locations: List.filled(groups.count(), 0),
  }

  spec plan = labels.plan(groups)
  var union = Union(groups.system_count()), ranges_below = 0
  for level in 0..groups.levels.node_count() {
    invariant union.is_empty() and labels.plan(groups) == plan
    invariant if plan.is_sound() { labels.has_levels(plan, level) }

    proof if plan.is_sound() { level_is_ready(labels, plan, level) }
    peers = groups.levels.successors(level)
    range_count = labels.range_count

    // A long chain has a great many levels, each with too little work to share.
    if peers.size == 1 or peers.size + ranges_below < 256 {
      labeled = labels.label_all(groups, peers, edit union)
      labels.keep(peers, labeled, proof_only(plan))
    } else {
      labels.label_on_all_cores(groups, peers)
    }

    ranges_below = labels.range_count - range_count
  }

  prove if plan.is_sound() {
    every group in 0..groups.count() { labels.is_right(plan, u32(group)) }
  } by {
    prove every group in 0..groups.count() { labels.is_right(plan, u32(group)) } by {
      labeled_is_right(labels, plan, u32(group))
    }
  }

  labels
}

fn Labels.label_on_all_cores(edit self, groups: Groups, peers: [u32]) {
  spec plan = (old self).plan(groups)
  claim @subtrees == old @subtrees
  claim if (old self).is_ready(plan, peers) { @adds_to(old self, plan, peers) }

  batches = peers.chunks(min(peers.size.ceil_div(64), max_batch_size)).list()
  proof batches_have_peers(self, plan, batches, peers)
  results = parallel.map(batches, batch => @label_apart(groups, batch))

  for i, labeled in take results {
    invariant if (old self).is_ready(plan, peers) {
      @adds_to(old self, plan, batches[..i].flat_map(batch => batch))
    }

    @keep(batches[i], labeled, proof_only(plan))
  }
}

fn Labels.label_apart(self, groups: Groups, batch: [u32]) -> Labeled {
  claim if @is_ready(@plan(groups), batch) { result.is_of(@plan(groups), batch) }

  var union = Union(groups.system_count())
  @label_all(groups, batch, edit union)
}

pub fn Labels.into_pieces(take self) -> List<List<u8>> { take @pieces }

// Returns which piece has the group's record, and where.
pub inline fn Labels.location(self, group: Size) -> (Size, Size) { split(@locations[group]) }

inline fn locate(piece: Size, position: Size) -> u64 {
  require position < 1 << position_bits
  claim split(result) == (piece, position)

  (u64(piece) << position_bits) | u64(position)
}

inline fn split(location: u64) -> (Size, Size) {
  (Size(location >> position_bits), Size(location % (1 << position_bits)))
}

// The records of a batch of groups, with the size and the reach of each.
data Labeled { records: List<u8> = [], facts: List<(Size, u32)> = [], range_count: Int = 0 }

simd fn Labels.label_all(self, groups: Groups, batch: [u32], edit union: Union) -> Labeled {
  spec plan = @plan(groups)
  proved require union.is_empty()
  claim union.is_empty()
  claim if @is_ready(plan, batch) { result.is_of(plan, batch) }

  // Most of what a group needs is short and far apart, so it's fetched for the whole batch first.
  dependents = groups.dependents.rows(batch)
  suppliers = groups.suppliers.rows(batch)
  sources = graphs.gather(@locations, dependents.targets)
  supplier_numbers = graphs.gather(@subtrees, suppliers.targets).map(subtree => subtree.start)
  size = records.number_size(groups.system_count())

  var labeled = Labeled {}
  labeled.facts.reserve(batch.size)
  for i, group in batch {
    invariant union.is_empty()
    invariant if @is_ready(plan, batch) {
      plan.has_records(labeled.records, labeled.facts, batch[..i])
    }

    upcoming = batch[min(i + lookahead, batch.size - 1)]
    @subtrees.prefetch(upcoming)
    groups.members.offsets.prefetch(upcoming)

    subtree = @subtrees[group]
    union.add(subtree)
    (first, end) = (dependents.offsets[i], dependents.offsets[i + 1])
    @add_labels(edit union, sources, first, end, size) catch _ {
      panic("`records.put` wrote these labels")
    }

    proof if @is_ready(plan, batch) {
      prove next_to(dependents, i) == next_to(groups.dependents, group)
      union_is_label(self, plan, group, sources[first..end], union)
    }

    bound_count = union.drain()
    bounds = union.bounds[..bound_count]
    reach = count_covered(bounds)

    spec before = labeled
    start = labeled.records.size
    members = Range { ..subtree, end: subtree.start + u32(groups.members.successors(group).size) }
    relied_on = supplier_numbers[suppliers.offsets[i]..suppliers.offsets[i + 1]]
    records.put(edit labeled.records, size, members, relied_on, u32(reach), bounds)
    labeled.facts.push((labeled.records.size - start, u32(reach)))
    labeled.range_count += bounds.size / 2
    proof if @is_ready(plan, batch) {
      record_is_label(plan, group, labeled.records[start..], reach, bounds)
      one_more_record(
        plan,
        before.records,
        labeled.records[start..],
        before.facts,
        labeled.facts,
        batch[..i],
        group,
      )
    }
  }

  labeled.records.grow_by(ranges.padding, 0)
  labeled.records.shrink_to_fit()
  labeled
}

// Adds the labels that are at `sources[first..end]`, by unpacking each in turn. If there are
// several, it tries leaping over them all instead, just once, as soon as it has seen enough ranges
// to pay for a search in each. To count the ranges beforehand would slow a usual build.
// Inlined in `label_all`, it takes a tenth longer to unpack long labels.
simd fn Labels.add_labels(
  self,
  edit union: Union,
  sources: [u64],
  first: Size,
  end: Size,
  size: Size,
) fails ranges.Malformed {
  claim if first <= end <= sources.size and @are_whole(sources[first..end], size) {
    succeeds and every number: u32 {
      union.has(number)
        == ((old union).has(number) or @any_holds(sources[first..end], size, number))
    }
  }

  var range_count = 0, may_leap = end - first > 1
  for edge in first..end {
    invariant if first <= edge <= end <= sources.size and @are_whole(sources[first..end], size) {
      every number: u32 {
        if union.has(number) {
          (old union).has(number) or @any_holds(sources[first..end], size, number)
        } else {
          not (old union).has(number) and not @any_holds(sources[first..edge], size, number)
        }
      }
    }

    @prefetch(sources[min(edge + lookahead, sources.size - 1)])
    label = @label_at(sources[edge], size)
    range_count += label.count
    if range_count > ranges_per_search * (end - first) and may_leap {
      if @try_leaping(edit union, sources[first..end], size) { return }
      may_leap = false
    }

    add_label(edit union, label)
  }
}

// Adds the labels by leaping over the ranges that others cover, with one search allowed for every
// `ranges_per_search` ranges. If that isn't enough, it returns false, and may have added only some.
simd fn Labels.try_leaping(self, edit union: Union, sources: [u64], size: Size) -> Bool
    fails ranges.Malformed {
  claim if @are_whole(sources, size) {
    succeeds and every number: u32 {
      if union.has(number) {
        (old union).has(number) or @any_holds(sources, size, number)
      } else {
        not (old union).has(number) and not (result and @any_holds(sources, size, number))
      }
    }
  }

  labels = sources.map(source => @label_at(source, size))
  leaps.try_to_add(edit union, labels, labels.sum(label => Int(label.count)) / ranges_per_search)
}

inline fn Labels.label_at(self, location: u64, size: Size) -> Label fails ranges.Malformed {
  claim if records.is_whole(@record_at(location), size) { succeeds }
  claim if succeeds { result.is_in(@record_at(location), size) }

  (piece, position) = split(location)
  Label(@pieces[piece][position..], size)
}

inline fn add_label(edit union: Union, label: Label) fails ranges.Malformed {
  claim if label.is_whole() { succeeds }
  claim if succeeds {
    every number: u32 {
      union.has(number) == ((old union).has(number) or label.has(number))
    }
  }

  label.each_block((_n, block, bytes) => {
    invariant every number: u32 {
      union.has(number)
        == ((old union).has(number) or any n in 0.._n {
          ranges.block_has(label.count, label.signposts, label.blocks, n, number)
        })
    }

    union.add_block(block, bytes)
  })
}

inline fn Labels.prefetch(self, location: u64) {
  (piece, position) = split(location)
  @pieces[piece].prefetch(position)
  @pieces[piece].prefetch(position + 48)
}

fn Labels.keep(edit self, batch: [u32], take labeled: Labeled, plan: ProofOnly<Plan>) {
  claim @subtrees == old @subtrees
  claim if labeled.is_of(plan, batch) { @adds_to(old self, plan, batch) }

  // Tiny batches share a piece, as each would otherwise cost more than its records.
  spec (was_of, added, facts) = (labeled.is_of(plan, batch), labeled.records, labeled.facts)
  var position = max(@pieces[@pieces.size - 1].size - ranges.padding, 0)
  if position + labeled.records.size < 4096 {
    @pieces[@pieces.size - 1].truncate(position)
    @pieces[@pieces.size - 1].extend(labeled.records)
  } else {
    position = 0
    @pieces.push(take labeled.records)
  }

  spec first = position
  proof if was_of { longer_pieces_keep_labels(old self, self, plan) }
  for i, (size, reach) in labeled.facts {
    invariant position == first + bytes_before(facts, i)
    invariant if was_of { @adds_to(old self, plan, batch[..i]) }

    @locations[batch[i]] = locate(@pieces.size - 1, position)
    @reaches[batch[i]] = reach
    @largest_record = max(@largest_record, size)

    position += size
  }

  @range_count += labeled.range_count
}

// What labels are made from.
pub spec data Plan { groups: Groups, subtrees: List<Range> }

pub spec fn Labels.plan(self, groups: Groups) -> Plan { Plan { groups, subtrees: @subtrees } }

pub spec fn Plan.count(self) -> Int { @groups.members.offsets.size - 1 }

pub spec fn Plan.subtree_has(self, group: Int, number: Int) -> Bool {
  0 <= group < @subtrees.size and @subtrees[group].start <= number < @subtrees[group].end
}

// Whether one of the group's members has this number.
pub spec fn Plan.is_member(self, group: Int, number: Int) -> Bool {
  0 <= group < @subtrees.size
    and 0 <= number - @subtrees[group].start < next_to(@groups.members, group).size
}

// Whether a chain of reliance leads from the failed group to the system with this number.
pub spec fn Plan.is_down(self, failed: u32, number: Int) -> Bool {
  any group: u32 {
    leads(@groups.dependents, failed, group) and @is_member(group, number)
  }
}

pub spec fn Plan.reach(self, failed: u32) -> Int {
  range_list(0, 1 << 32).count(number => @is_down(failed, number))
}

// What labeling takes for granted about the groups and the tree.
pub spec fn Plan.is_sound(self) -> Bool {
  @count() == @subtrees.size
    and @count() <= 1 << 30
    and @groups.members.targets.size <= 1 << 30
    and (every group in 0..@count() {
      @has_sound_group(group) and @groups.levels.targets.has(u32(group))
    })
    and @groups.levels.is_in_order()
    and @groups.levels.offsets.first() == 0
    and @groups.levels.offsets.last() == @groups.levels.targets.size
    and every level in 0..@groups.levels.offsets.size - 1 { @has_sound_level(level) }
}

// Its dependents have higher ids, and its subtree has its members and some of their subtrees.
spec fn Plan.has_sound_group(self, group: Int) -> Bool {
  require 0 <= group < @subtrees.size

  Range { start, end } = @subtrees[group]
  dependents = next_to(@groups.dependents, group)
  members_end = start + next_to(@groups.members, group).size
  start < members_end <= end
    and next_to(@groups.suppliers, group).size <= 1 << 30
    and (every dependent in dependents { group < dependent < @count() })
    and every number in members_end..end {
      any dependent in dependents { @subtree_has(dependent, number) }
    }
}

// Its groups' dependents are all on lower levels.
spec fn Plan.has_sound_level(self, level: Int) -> Bool {
  every group in next_to(@groups.levels, level) {
    group < @count()
      and every dependent in next_to(@groups.dependents, group) { @below(level).has(dependent) }
  }
}

spec fn Plan.below(self, level: Int) -> [u32] {
  end = @groups.levels.offsets.get(level) else 0
  @groups.levels.targets[..min(end, @groups.levels.targets.size)]
}

spec fn Plan.number_size(self) -> Int {
  u64(min(@groups.members.targets.size, 1 << 30)).bit_width().ceil_div(8)
}

// The bytes from a location to the end of its piece.
spec fn Labels.record_at(self, location: u64) -> [u8] {
  (piece, position) = split(location)
  if piece < @pieces.size and position <= @pieces[piece].size {
    @pieces[piece][position..]
  } else {
    []
  }
}

pub spec fn Labels.is_right(self, plan: Plan, group: u32) -> Bool {
  group < @locations.size
    and @reaches.get(group) is some(reach)
    and reach == plan.reach(group)
    and plan.is_label(@record_at(@locations[group]), group)
}

spec fn Plan.is_label(self, record: [u8], group: u32) -> Bool {
  records.is_whole(record, @number_size()) and every number: u32 {
    records.holds(record, @number_size(), number) == @is_down(group, number)
  }
}
