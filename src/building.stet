// Turns reliances into the body of an index, as `layout` describes it.
import parallel
import sorted/numbers as sorting
import ./cells
import ./directory { Directory }
import ./graphs { Graph }
import ./groups { Groups }
import ./labels { Labels }
import ./layout { Counts, Layout, Table, bucket_size, slots_per_bucket }
import ./names { Names, Shard }
import ./ranges
import ./reliances { Reliances }

const lookahead = 32

pub data Built { body: List<List<u8>>, system_count: Size, group_count: Size, range_count: Int }

pub fn build(take parsed: Reliances) -> Built {
  var spellings = take parsed.names, suppliers = take parsed.suppliers

  // Finding the groups keeps only one core busy, so the others sort the names meanwhile.
  ((members, labeled), (listed, hashed)) = parallel.both_complete(
    () => label(replace(edit suppliers, Graph {})),
    () => list_names(replace(edit spellings, Names { shards: [] })),
  )

  Built {
    system_count: members.targets.size,
    group_count: members.node_count(),
    range_count: labeled.range_count,
    body: encode(members, labeled, listed, hashed),
  }
}

fn label(take suppliers: Graph) -> (Graph, Labels) {
  (grouped, labeled) = group_and_label(suppliers)
  (take grouped.members, labeled)
}

fn group_and_label(take suppliers: Graph) -> (Groups, Labels) {
  // This is the condition under which the labels are proved right.
  tested claim result.1.plan(result.0).is_sound()

  grouped = groups.collapse(suppliers)
  labeled = Labels(grouped)
  (grouped, labeled)
}

// A shard's systems, and the hash of each one's name.
data Hashed { systems: List<u32> = [], hashes: List<u64> = [] }

fn list_names(take spellings: Names) -> (Directory, List<Hashed>) {
  (Directory(spellings), parallel.map(spellings.shards, hash_all))
}

// A shard's own order depends on which core came first. Sorting keeps that out of the index.
fn hash_all(shard: Shard) -> Hashed {
  var order = List<u64>(), hashes = List<u64>()
  shard.each((position, name) => {
    order.push((u64(shard.id_at(position)) << 32) | u64(hashes.size))
    hashes.push(names.hash(name))
  })

  sorting.sort_u64s(edit order)
  Hashed {
    systems: order.map(key => u32(key >> 32)),
    hashes: order.map(key => hashes[u32.wrap(key)]),
  }
}

fn encode(
  members: Graph,
  take labeled: Labels,
  take listed: Directory,
  hashed: [Hashed],
) -> List<List<u8>> {
  var piece_starts = List<Size>(), records_end: Size = 0
  for piece in labeled.pieces {
    piece_starts.push(replace(edit records_end, records_end + piece.size))
  }

  // Even in the largest shard, a quarter of the slots stay empty.
  most_names = hashed.map(shard => shard.systems.size).max() else 0
  count = members.targets.size
  format = Layout(Counts {
    systems: count,
    buckets_per_shard: most_names * 4 / (3 * slots_per_bucket) + 1,
    cells: listed.cells.count(),
    long_name_bytes: listed.cells.long_names.size,
    record_bytes: records_end + ranges.max_block_bytes,
    largest_record: labeled.largest_record,
  })

  (numbers, by_number) = parallel.both_complete(
    () => number_systems(members, labeled),
    () => list_by_number(members, labeled),
  )

  (buckets, columns) = parallel.both_complete(
    () => parallel.filled_by(
      hashed.size,
      i => fill_buckets(format.table, i, hashed[i], listed.keys, numbers),
    ),
    () => parallel.filled_by(3, column => match column {
      0 => format.keys.pack(count, number => {
        listed.keys.prefetch(upcoming(by_number, number).system)
        listed.keys[by_number[number].system]
      })
      1 => format.reaches.pack(count, number => {
        labeled.reaches.prefetch(upcoming(by_number, number).group)
        labeled.reaches[by_number[number].group]
      })
      else => format.positions.pack(count, number => {
        labeled.locations.prefetch(upcoming(by_number, number).group)
        (piece, position) = labeled.location(by_number[number].group)
        piece_starts[piece] + position
      })
    }),
  )

  var body: List<List<u8>> = [format.counts.header()]
  body.append(buckets)
  body.append([
    take listed.cells.bytes,
    List.filled(cells.padding, 0),
    take listed.cells.long_names,
  ])
  body.append(columns)
  body.append(labeled.into_pieces())
  body.push(List.filled(ranges.max_block_bytes, 0))
  body
}

data Numbered { number: u32 = 0, depth: u8 = 0 }

fn number_systems(members: Graph, labeled: Labels) -> List<Numbered> {
  var numbers = List.filled(members.targets.size, Numbered {})
  for group, subtree in labeled.subtrees {
    numbers.prefetch(
      members.targets[members.offsets[min(group + lookahead, labeled.subtrees.size - 1)]]
    )
    for place, system in members.successors(group) {
      numbers[system] = Numbered {
        number: subtree.start + u32(place),
        depth: labeled.depths[group],
      }
    }
  }

  numbers
}

data Member { system: u32 = 0, group: u32 = 0 }

fn list_by_number(members: Graph, labeled: Labels) -> List<Member> {
  var by_number = List.filled(members.targets.size, Member {})
  for group, subtree in labeled.subtrees {
    by_number.prefetch(labeled.subtrees[min(group + lookahead, labeled.subtrees.size - 1)].start)
    for place, system in members.successors(group) {
      by_number[subtree.start + place] = Member { system, group: u32(group) }
    }
  }

  by_number
}

inline fn upcoming(by_number: [Member], number: Int) -> Member {
  by_number[min(number + lookahead, by_number.size - 1)]
}

fn fill_buckets(
  table: Table,
  shard: Int,
  hashed: Hashed,
  keys: [Size],
  numbers: [Numbered],
) -> List<u8> {
  own_keys = graphs.gather(keys, hashed.systems)
  own_numbers = graphs.gather(numbers, hashed.systems)
  first = shard * table.buckets_per_shard
  var bytes = List.filled(table.buckets_per_shard * bucket_size, u8(0))
  var used = List.filled(table.buckets_per_shard, u32(0))
  for i, hash in hashed.hashes {
    var bucket = table.first_bucket(hash)
    while used[bucket - first] == slots_per_bucket { bucket = table.bucket_after(bucket) }
    at = (bucket - first) * bucket_size + 8 * graphs.advance(edit used[bucket - first])
    bytes.store_le64(at, table.slot(hash, own_keys[i], own_numbers[i].number, own_numbers[i].depth))
  }

  bytes
}
