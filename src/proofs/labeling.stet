// Why merging a group's subtree with its dependents' labels, a level at a time, gives its own
// label.
part of labels

// What's down

proof fn down_by_first_step(plan: Plan, group: u32, number: Int) {
  spec graph = plan.groups.dependents
  claim plan.is_down(group, number)
    == (plan.is_member(group, number)
      or any dependent in next_to(graph, group) { plan.is_down(dependent, number) })

  prove every end: u32 {
    leads(graph, group, end)
      == (group == end or any next in next_to(graph, group) { leads(graph, next, end) })
  } by {
    chains.first_step(graph, group, end)
  }
}

proof fn subtree_is_down(plan: Plan, group: u32, number: Int) {
  require plan.is_sound(), group < plan.count()
  decreases plan.count() - group
  claim if plan.subtree_has(group, number) { plan.is_down(group, number) }

  down_by_first_step(plan, group, number)
  prove every dependent in next_to(plan.groups.dependents, group) {
    if plan.subtree_has(dependent, number) { plan.is_down(dependent, number) }
  } by {
    subtree_is_down(plan, dependent, number)
  }
}

// Counting

spec fn Plan.down_below(self, group: u32, end: Int) -> Int {
  range_list(0, end).count(number => @is_down(group, number))
}

proof fn stretch_is_counted(plan: Plan, group: u32, start: Int, end: Int, is_down: Bool) {
  require 0 <= start <= end, every number in start..end { plan.is_down(group, number) == is_down }
  decreases end
  claim plan.down_below(group, end)
    == plan.down_below(group, start) + if is_down { end - start } else { 0 }

  if start < end { stretch_is_counted(plan, group, start, end - 1, is_down) }
}

spec fn Plan.are_bounds_of(self, bounds: [u32], group: u32) -> Bool {
  are_apart(bounds)
    and every number in 0..1 << 32 { ranges.covers(bounds, number) == @is_down(group, number) }
}

// Each number is counted once, since the ranges don't overlap.
proof fn sizes_add_up(plan: Plan, group: u32, bounds: [u32], few: Int) {
  require plan.are_bounds_of(bounds, group), 0 <= few <= bounds.size / 2
  decreases few

  spec next_start = if 2 * few < bounds.size { Int(bounds[2 * few]) } else { 1 << 32 }
  claim total_size(bounds, few) == plan.down_below(group, next_start)

  end = if few == 0 { 0 } else { Int(bounds[2 * few - 1]) }
  stretch_is_counted(plan, group, end, next_start, false)
  if few > 0 {
    sizes_add_up(plan, group, bounds, few - 1)

    stretch_is_counted(plan, group, bounds[2 * few - 2], end, true)
  }
}

proof fn bounds_are_few(bounds: [u32], i: Int) {
  require are_apart(bounds), 0 <= i < bounds.size
  decreases i
  claim bounds[i] >= i

  if i > 0 { bounds_are_few(bounds, i - 1) }
}

// One record

// Whether the bytes begin with the group's label, whatever padding follows them.
spec fn Plan.begins_label(self, bytes: [u8], group: u32) -> Bool {
  opaque
  every record: List<u8> {
    if bytes.is_prefix_of(record) and bytes.size + ranges.padding <= record.size {
      @is_label(record, group)
    }
  }
}

proof fn record_is_label(plan: Plan, group: u32, bytes: [u8], reach: Int, bounds: [u32]) {
  require plan.is_sound(), group < plan.count(), plan.are_bounds_of(bounds, group)
  require reach == total_size(bounds, bounds.size / 2)
  require bounds.size == 0 or records.is_record_of(bytes, plan.number_size(), reach, bounds)
  claim plan.begins_label(bytes, group) and reach == plan.reach(group)

  subtree_is_down(plan, group, plan.subtrees[group].start)
  bounds_are_few(bounds, bounds.size - 1)
  sizes_add_up(plan, group, bounds, bounds.size / 2)
  prove every record: List<u8> {
    if bytes.is_prefix_of(record) and bytes.size + ranges.padding <= record.size {
      plan.is_label(record, group)
    }
  } by {
    records.record_reads_back(bytes, record, plan.number_size(), reach, bounds, 0)
    prove every number: u32 {
      records.holds(record, plan.number_size(), number) == plan.is_down(group, number)
    } by {
      records.record_reads_back(bytes, record, plan.number_size(), reach, bounds, number)
    }
  }
}

// A batch of records

spec fn without_padding(bytes: [u8]) -> [u8] { bytes[..max(bytes.size - ranges.padding, 0)] }

spec fn bytes_before(facts: [(Size, u32)], i: Int) -> Int {
  decreases i
  claim result >= 0

  if 0 < i <= facts.size { bytes_before(facts, i - 1) + facts[i - 1].0 } else { 0 }
}

spec fn Plan.has_record(self, bytes: [u8], at: Int, reach: u32, group: u32) -> Bool {
  0 <= at <= bytes.size and @begins_label(bytes[at..], group) and reach == @reach(group)
}

spec fn Plan.has_records(self, bytes: [u8], facts: [(Size, u32)], batch: [u32]) -> Bool {
  facts.size == batch.size
    and bytes.size == bytes_before(facts, facts.size)
    and every i in 0..batch.size {
      @has_record(bytes, bytes_before(facts, i), facts[i].1, batch[i])
    }
}

spec fn Labeled.is_of(self, plan: Plan, batch: [u32]) -> Bool {
  @records.size >= ranges.padding and plan.has_records(without_padding(@records), @facts, batch)
}

proof fn one_more_record(
  plan: Plan,
  bytes: [u8],
  record: [u8],
  facts: [(Size, u32)],
  more: [(Size, u32)],
  batch: [u32],
  group: u32,
) {
  require plan.has_records(bytes, facts, batch), plan.begins_label(record, group)
  require facts.is_prefix_of(more), more.size == facts.size + 1
  require more[facts.size].0 == record.size, more[facts.size].1 == plan.reach(group)
  claim plan.has_records(bytes + record, more, batch + [group])
}

// Keeping records

spec fn Labels.is_labeled(self, plan: Plan, group: u32) -> Bool {
  if group >= min(@locations.size, @reaches.size) { return false }
  (piece, position) = split(@locations[group])
  piece < @pieces.size
    and @pieces[piece].size >= ranges.padding
    and plan.has_record(without_padding(@pieces[piece]), position, @reaches[group], group)
}

// Whether the batch is now labeled, and so is each group that was.
spec fn Labels.adds_to(self, before: Labels, plan: Plan, batch: [u32]) -> Bool {
  every group: u32 {
    if before.is_labeled(plan, group) or batch.has(group) { @is_labeled(plan, group) }
  }
}

proof fn longer_pieces_keep_labels(before: Labels, after: Labels, plan: Plan) {
  require after.locations == before.locations, after.reaches == before.reaches
  require after.pieces.size >= before.pieces.size
  require every piece in 0..before.pieces.size {
    after.pieces[piece].size >= before.pieces[piece].size
      and without_padding(before.pieces[piece]).is_prefix_of(after.pieces[piece])
  }

  claim after.adds_to(before, plan, [])
}

proof fn labeled_is_right(labels: Labels, plan: Plan, group: u32) {
  require labels.is_labeled(plan, group)
  claim labels.is_right(plan, group)
}

// Merging labels

// Whether all that the batch's labels are made from is labeled.
spec fn Labels.is_ready(self, plan: Plan, batch: [u32]) -> Bool {
  plan.is_sound() and every group in batch {
    group < plan.count()
      and every dependent in next_to(plan.groups.dependents, group) { @is_labeled(plan, dependent) }
  }
}

spec fn Labels.any_holds(self, sources: [u64], size: Int, number: u32) -> Bool {
  any source in sources { records.holds(@record_at(source), size, number) }
}

spec fn Labels.are_whole(self, sources: [u64], size: Int) -> Bool {
  every source in sources { records.is_whole(@record_at(source), size) }
}

spec fn Labels.are_located(self, sources: [u64], groups: [u32]) -> Bool {
  sources.size == groups.size and every i, group in groups { @locations.get(group) == sources[i] }
}

proof fn union_is_label(labels: Labels, plan: Plan, group: u32, sources: [u64], union: Union) {
  spec dependents = next_to(plan.groups.dependents, group)

  require plan.is_sound(), group < plan.count(), labels.are_located(sources, dependents)
  require every dependent in dependents { labels.is_labeled(plan, dependent) }
  require if labels.are_whole(sources, plan.number_size()) {
    every number: u32 {
      union.has(number)
        == (plan.subtree_has(group, number)
          or labels.any_holds(sources, plan.number_size(), number))
    }
  }

  claim every number: u32 { union.has(number) == plan.is_down(group, number) } by {
    prove every i in 0..sources.size {
      records.is_whole(labels.record_at(sources[i]), plan.number_size())
        and records.holds(labels.record_at(sources[i]), plan.number_size(), number)
          == plan.is_down(dependents[i], number)
    } by {
      labeled_is_right(labels, plan, dependents[i])
    }

    down_by_first_step(plan, group, number)
    subtree_is_down(plan, group, number)
  }
}

// Levels

spec fn Labels.has_levels(self, plan: Plan, few: Int) -> Bool {
  every group in plan.below(few) { @is_labeled(plan, group) }
}

proof fn level_is_ready(labels: Labels, plan: Plan, level: Int) {
  require plan.is_sound(),
    labels.has_levels(plan, level),
    0 <= level < plan.groups.levels.offsets.size - 1
  claim labels.is_ready(plan, next_to(plan.groups.levels, level))
}

proof fn batches_have_peers(labels: Labels, plan: Plan, batches: [[u32]], peers: [u32]) {
  require batches.flat_map(batch => batch) == peers
  claim if labels.is_ready(plan, peers) {
    every batch in batches { labels.is_ready(plan, batch) }
  }
}
