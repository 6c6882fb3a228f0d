// Labels each group with the numbers of all the systems that its failure reaches, its own included.
// A label is the group's subtree, merged with the labels of the groups that rely on it. Each is
// packed straight into the record that the index will hold.
import parallel
import ./graphs { Graph }
import ./groups { Groups }
import ./ranges { Range }
import ./records { Label }
import ./tree
import ./union { Union }

const lookahead = 12
const max_batch_size = 4096

// A location has the number of a piece, above a position in it.
const position_bits = 40

pub type Labels {
  pub readonly subtrees: List<Range>,  // A group's members have the first of its subtree's numbers.
  pub readonly depths: List<u8>,
  pub readonly reaches: List<u32>,
  pub readonly range_count: Int = 0,
  pub readonly largest_record: Size = 0,
  pub readonly pieces: List<List<u8>> = [[]],  // Each has whole records, and then padding.
  pub readonly locations: List<u64>,
}

pub fn Labels.new(groups: Groups) -> Labels {
  tree.Tree { subtrees, depths } = tree.number(groups)
  var labels = Labels {
    subtrees,
    depths,
    reaches: List.filled(groups.count(), 0),
    locations: List.filled(groups.count(), 0),
  }

  var union = Union(groups.system_count()), ranges_below = 0
  for level in 0..groups.levels.node_count() {
    peers = groups.levels.successors(level)
    range_count = labels.range_count

    // A long chain has a great many levels, each with too little work to share.
    if peers.size == 1 or peers.size + ranges_below < 256 {
      labels.keep(peers, labels.label_all(groups, peers, edit union))
    } else {
      batches = peers.chunks(min(peers.size.ceil_div(64), max_batch_size)).list()
      results = parallel.map(batches, batch => {
        var own_union = Union(groups.system_count())
        labels.label_all(groups, batch, edit own_union)
      })

      for i, labeled in take results { labels.keep(batches[i], labeled) }
    }

    ranges_below = labels.range_count - range_count
  }

  labels
}

pub fn Labels.into_pieces(take self) -> List<List<u8>> { take @pieces }

// Returns which piece has the group's record, and where.
pub inline fn Labels.location(self, group: Size) -> (Size, Size) { split(@locations[group]) }

inline fn split(location: u64) -> (Size, Size) {
  (Size(location >> position_bits), Size(location % (1 << position_bits)))
}

// The records of a batch of groups, with the size and the reach of each.
data Labeled { records: List<u8> = [], facts: List<(Size, u32)> = [], range_count: Int = 0 }

simd fn Labels.label_all(self, groups: Groups, batch: [u32], edit union: Union) -> Labeled {
  // Most of what a group needs is short and far apart, so it's fetched for the whole batch first.
  dependents = groups.dependents.rows(batch)
  suppliers = groups.suppliers.rows(batch)
  sources = graphs.gather(@locations, dependents.targets)
  supplier_numbers = graphs.gather(@subtrees, suppliers.targets).map(subtree => subtree.start)
  size = records.number_size(groups.system_count())

  var labeled = Labeled {}
  labeled.facts.reserve(batch.size)
  for i, group in batch {
    upcoming = batch[min(i + lookahead, batch.size - 1)]
    @subtrees.prefetch(upcoming)
    groups.members.offsets.prefetch(upcoming)

    subtree = @subtrees[group]
    union.add(subtree)
    for edge in Int(dependents.offsets[i])..dependents.offsets[i + 1] {
      @prefetch(sources[min(edge + lookahead, sources.size - 1)])
      (piece, position) = split(sources[edge])
      Label(@pieces[piece][position..], size)
          .each_block((block, bytes) => union.add_block(block, bytes)) catch _ {
        panic("`records.put` wrote this label")
      }
    }

    bound_count = union.drain()
    bounds = union.bounds[..bound_count]
    var reach = 0
    for n in 0..bounds.size / 2 { reach += Int(bounds[2 * n + 1]) - bounds[2 * n] }

    start = labeled.records.size
    members = Range { ..subtree, end: subtree.start + u32(groups.members.successors(group).size) }
    relied_on = supplier_numbers[suppliers.offsets[i]..suppliers.offsets[i + 1]]
    records.put(edit labeled.records, size, members, relied_on, u32(reach), bounds)
    labeled.facts.push((labeled.records.size - start, u32(reach)))
    labeled.range_count += bounds.size / 2
  }

  labeled.records.grow_by(ranges.padding, 0)
  labeled.records.shrink_to_fit()
  labeled
}

inline fn Labels.prefetch(self, location: u64) {
  (piece, position) = split(location)
  @pieces[piece].prefetch(position)
  @pieces[piece].prefetch(position + 48)
}

fn Labels.keep(edit self, batch: [u32], take labeled: Labeled) {
  // Tiny batches share a piece, as each would otherwise cost more than its records.
  var position = max(@pieces[@pieces.size - 1].size - ranges.padding, 0)
  if position + labeled.records.size < 4096 {
    @pieces[@pieces.size - 1].truncate(position)
    @pieces[@pieces.size - 1].extend(labeled.records)
  } else {
    position = 0
    @pieces.push(take labeled.records)
  }

  for i, (size, reach) in labeled.facts {
    @locations[batch[i]] = (u64(@pieces.size - 1) << position_bits) | u64(position)
    @reaches[batch[i]] = reach
    @largest_record = max(@largest_record, size)
    position += size
  }

  @range_count += labeled.range_count
}
