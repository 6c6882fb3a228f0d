// Why the few stretches that a question reads give the answer that the whole body does.
part of paged

spec fn is_head_in(format: Layout, body: [u8], system: u32, at: Int, head: Head) -> Bool {
  record = format.record_in(body, system)
  0 <= at <= format.part_of(body, :records).size
    and record == format.part_of(body, :records)[at..]
    and records.has_head(record)
    and head.label_at == records.label_at(record, records.number_size(format.counts.systems))
}

spec fn Label.is_in(self, format: Layout, body: [u8], system: u32) -> Bool {
  (record, size) = (format.record_in(body, system), records.number_size(format.counts.systems))
  @count == records.count_at(record, records.label_at(record, size))
    and @signposts == records.signposts_in(record, size)
    and @blocks_at <= format.part_of(body, :records).size
    and format.part_of(body, :records)[@blocks_at..] == records.blocks_in(record, size)
}

proof fn pieces_make_label(
  format: Layout,
  body: [u8],
  system: u32,
  at: Int,
  head: Head,
  count_bytes: [u8],
  label: Label,
) {
  spec all = format.part_of(body, :records)
  spec signposts_at = at + head.label_at + records.count_end(count_bytes, 0)

  require is_head_in(format, body, system, at, head),
    appears_at(all, count_bytes, at + head.label_at)
  require records.has_count(count_bytes, 0), label.count == records.count_at(count_bytes, 0)
  require label.signposts.size == ranges.signposts_size(label.count),
    appears_at(all, label.signposts, signposts_at)
  require label.blocks_at == signposts_at + label.signposts.size

  claim label.is_in(format, body, system)

  record = format.record_in(body, system)
  records.count_is_same(record, count_bytes, head.label_at, 0)
}

spec fn is_found_in(format: Layout, body: [u8], failed: u32, number: u32, found: Range?) -> Bool {
  range = found else return not format.is_affected(body, failed, number)
  range.start <= number < range.end
    and every other in range.start..range.end { format.is_affected(body, failed, other) }
}

proof fn block_decides(
  format: Layout,
  body: [u8],
  failed: u32,
  label: Label,
  block: ranges.Block,
  bytes: [u8],
  number: u32,
  found: Range?,
) {
  require label.is_in(format, body, failed), format.has_whole_label(body, failed)
  require block.is_for(label.count, label.signposts, number)
  require appears_at(format.part_of(body, :records), bytes, label.blocks_at + block.at)
  require every whole: List<u8> {
    if bytes.is_prefix_of(whole) { block.is_found(whole, number, found) }
  }

  require body.size <= 1 << 48
  claim is_found_in(format, body, failed, number, found)

  blocks = format.part_of(body, :records)[label.blocks_at..]

  // The rest of the blocks are short enough to be a List, so what's required of each `whole`
  // applies.
  prove blocks.size <= body.size by { unfold format.part_of(body, :records) }
  prove bytes.is_prefix_of(blocks[block.at..]) and block.is_found(blocks[block.at..], number, found)
  if found is some(range) {
    prove every other in range.start..range.end { format.is_affected(body, failed, other) } by {
      ranges.label_has_what_block_does(label.count, label.signposts, blocks, block, other)
    }
  }
}

proof fn range_is_skipped(
  format: Layout,
  body: [u8],
  failed: u32,
  systems: [u32],
  range: Range,
  skipped: Int,
) {
  require rises(systems),
    0 <= skipped < systems.size,
    is_found_in(format, body, failed, systems[0], range)
  require systems[skipped] < range.end
  claim format.are_affected(body, failed, systems[1..][skipped..])
    == format.are_affected(body, failed, systems)
}
