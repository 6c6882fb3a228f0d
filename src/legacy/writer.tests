// Writes the first format, as the first version of `build` did, so that its reader can be tried on
// any organization. It goes by the plain build, and uses none of the program's code.
import cursor
import leb128
import xxh
import ../plain
import ../ranges { Range }

const block_size = 16
const signpost_size = 8

// Appends the packed form of the ranges to `out`.
pub fn pack(ranges: [Range], edit out: List<u8>) {
  signpost_count = max(ranges.size - 1, 0) / block_size
  leb128.put(edit out, u64(signpost_count))
  signposts_at = out.size
  out.grow_by(signpost_count * signpost_size, 0)

  gaps_at = out.size
  var previous_end = u32(0)
  for i, range in ranges {
    if i > 0 and i % block_size == 0 {
      at = signposts_at + (i / block_size - 1) * signpost_size
      out.store_le32(at, previous_end)
      out.store_le32(at + 4, u32(out.size - gaps_at))
    }

    leb128.put(edit out, range.start - previous_end)
    leb128.put(edit out, range.end - range.start)
    previous_end = range.end
  }
}

// Returns the body of the input's index.
pub fn encode(input: [u8]) -> List<u8> {
  parsed = plain.parse(input)
  groups = plain.labeled_groups(parsed.suppliers)
  count = parsed.names.size
  slot_count = 1 << u64(max(2 * count - 1, 0)).bit_width()
  offsets_at = 4 + 4 * slot_count

  var body = List.filled(offsets_at + 8 * (count + 1), u8(0))
  body.store_le32(0, u32(count))
  for group in groups.sorted_by(each_group => each_group.first_number) {
    for position, member in group.members {
      number = group.first_number + position
      var slot = Int(xxh.xxh64(parsed.names[member]) % u64(slot_count))
      while body.load_le32(4 + 4 * slot) != 0 { slot = (slot + 1) % slot_count }
      body.store_le32(4 + 4 * slot, u32(number + 1))

      body.store_le64(offsets_at + 8 * number, u64(body.size))
      cursor.put_length_prefixed(edit body, parsed.names[member])
      leb128.put(edit body, u64(position))
      if position == 0 { put_group(edit body, group, groups) }
    }
  }

  body.store_le64(offsets_at + 8 * count, u64(body.size))
  body
}

fn put_group(edit body: List<u8>, group: plain.Group, groups: [plain.Group]) {
  var suppliers = List<u8>()
  for supplier in group.suppliers {
    leb128.put(edit suppliers, u64(groups[supplier].first_number))
  }

  leb128.put(edit body, u64(group.members.size))
  leb128.put(edit body, u64(group.label.sum(((start, end)) => end - start)))
  cursor.put_length_prefixed(edit body, suppliers)
  pack(group.label.map(((start, end)) => Range { start: u32(start), end: u32(end) }), edit body)
}
