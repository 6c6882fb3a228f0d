// Keeps each different name once. The names are divided among shards by their hashes, so that
// several cores can add to them at a time.
//
// A Map would do, but with a million names it spends most of its time waiting for memory. A shard
// takes names in batches, and asks for each one's memory well before it's needed.
import parallel
import xxh

pub const shard_count = 64
const lookahead = 12

// A slot holds part of a name's hash, its tag, above the name's position. An empty one is 0.
const position_bits = 40
const tag_bits = 24

// Saved indexes depend on this function. Up to 32 bytes take four loads, which may overlap, so that
// there's no branch on the size of a usual name.
pub inline fn hash(name: [u8]) -> u64 {
  if not 8 <= name.size <= 32 { return xxh.xxh64(name) }
  last = name.size - 8
  a = name.load_le64(0) ^ 0xa076_1d64_78bd_64ff
  b = name.load_le64(min(8, last)) ^ 0xe703_7ed1_a0b4_28db
  c = name.load_le64(max(last - 8, 0)) ^ 0x8ebc_6af0_9c88_c6e3
  d = name.load_le64(last) ^ 0x5899_65cc_7537_4cc3
  mix(mix(a, b) +% mix(c, d) +% u64(name.size), 0x9e37_79b9_7f4a_7c15)
}

inline fn mix(a: u64, b: u64) -> u64 { (a *% b) ^ a.mul_high(b) }

pub inline fn shard_of(name_hash: u64) -> Size { Size(name_hash >> 58) }

// Where a name is in some text, and which of that text's names it is.
pub data Mention { hash: u64 = 0, start: Size = 0, end: Size = 0, ordinal: Size = 0 }

// Each name is stored after its 4-byte id, and before a line feed. That's less than any byte of a
// name, so names can be put in order without knowing their sizes.
pub type Shard {
  pub readonly count: Size = 0,
  pub readonly entries: List<u8> = [],
  positions: List<Size> = [4],  // Of each name, and of the next one to come.
  slots: List<u64> = [],  // At most three quarters are used, and their count is a power of two.
}

pub fn Shard.new() -> Shard { Shard {} }

// Adds the names that are new, with ids that count up, and puts each name's id at its ordinal.
pub fn Shard.add_all(edit self, text: [u8], batch: [Mention], edit ids: [u32]) {
  for i in 0..batch.size + 2 * lookahead {
    if 4 * @count >= 3 * @slots.size { @grow() }
    if i < batch.size { @slots.prefetch(@first_slot(batch[i].hash)) }
    if batch.get(i - lookahead) is some(mention) {
      position = position_in(@slots[@probe(mention.hash, @first_slot(mention.hash))])
      @entries.prefetch(position - 4)
      @entries.prefetch(position + mention.end - mention.start)
    }

    if batch.get(i - 2 * lookahead) is some(mention) {
      ids[mention.ordinal] = @add(text[mention.start..mention.end], mention.hash)
    }
  }
}

inline fn Shard.add(edit self, name: [u8], name_hash: u64) -> u32 {
  var at = @probe(name_hash, @first_slot(name_hash))
  while @slots[at] != 0 {
    position = position_in(@slots[at])
    if begins_with_line(@entries[position..], name) { return @id_at(position) }
    at = @probe(name_hash, (at + 1) & (@slots.size - 1))
  }

  id = u32(@count)
  @count += 1
  @entries.put_le32(id)
  @slots[at] = (tag_of(name_hash) << position_bits) | u64(@entries.size)
  @entries.extend(name)
  @entries.push('\n')
  @positions.push(@entries.size + 4)
  id
}

inline fn begins_with_line(text: [u8], name: [u8]) -> Bool {
  claim result == (text.size > name.size and text[name.size] == '\n' and appears_at(text, name, 0))

  if text.size <= name.size or text[name.size] != '\n' { return false }
  if not 8 <= name.size <= 32 { return text.starts_with(name) }

  last = name.size - 8
  front = difference(text, name, 0) | difference(text, name, min(8, last))
  back = difference(text, name, max(last - 8, 0)) | difference(text, name, last)
  (front | back) == 0
}

inline fn difference(a: [u8], b: [u8], at: Int) -> u64 {
  claim (result == 0) == every k in at..at + 8 { a[k] == b[k] }

  a.load_le64(at) ^ b.load_le64(at)
}

inline fn tag_of(name_hash: u64) -> u64 { name_hash % (1 << tag_bits) }

inline fn position_in(slot: u64) -> Size { Size(slot % (1 << position_bits)) }

inline fn Shard.first_slot(self, name_hash: u64) -> Int {
  Int((tag_of(name_hash) << position_bits).mul_high(u64(@slots.size)))
}

// Returns the first slot from `start` on that's empty, or has this hash's tag.
inline fn Shard.probe(self, name_hash: u64, start: Int) -> Int {
  var at = start
  while (@slots[at] != 0) & (@slots[at] >> position_bits != tag_of(name_hash)) {
    at = (at + 1) & (@slots.size - 1)
  }

  at
}

fn Shard.grow(edit self) {
  size = max(2 * @slots.size, 4)
  for slot in replace(edit @slots, List.filled(size, u64(0))) {
    if slot == 0 { continue }
    var at = @first_slot(slot >> position_bits)
    while @slots[at] != 0 { at = (at + 1) & (size - 1) }
    @slots[at] = slot
  }
}

pub inline fn Shard.id_at(self, position: Size) -> u32 { @entries.load_le32(position - 4) }

pub inline fn Shard.name_at(self, position: Size) -> [u8] {
  rest = @entries[position..]
  rest[..rest.find_or_end('\n')]
}

// Calls `visit` with the position of each name, and the name.
pub inline fn Shard.each(self, visit: fn(Size, [u8])) {
  for i in 0..@count {
    visit(@positions[i], @entries[@positions[i]..@positions[i + 1] - 5])
  }
}

// Replaces each id by `new_ids[id]`. No names can be added after that.
pub fn Shard.finish(edit self, new_ids: [u32]) {
  @slots = []
  for i, id in new_ids[..@count] { @entries.store_le32(@positions[i] - 4, id) }
  @entries.grow_by(8, 0)  // For `eight_bytes`.
}

pub data Names { shards: List<Shard> }

pub fn Names.count(self) -> Size { @shards.sum(shard => Int(shard.count)) }

// Where a name is: its shard, above its position there.
pub type Stored = u64

pub fn Names.all(self) -> List<Stored> {
  var all = List.filled(@count(), Stored(0)), bounds: List<Int> = [0]
  for i, shard in @shards { bounds.push(bounds[i] + shard.count) }
  parallel.parts(edit all, bounds, (i, edit part) => {
    var at = 0
    @shards[i].each((position, _) => {
      part[at] = (u64(i) << position_bits) | u64(position)
      at += 1
    })
  })

  all
}

inline fn Names.shard(self, stored: Stored) -> read Shard { @shards[Int(stored >> position_bits)] }

pub inline fn Names.id(self, stored: Stored) -> u32 { @shard(stored).id_at(position_in(stored)) }

pub inline fn Names.name(self, stored: Stored) -> [u8] {
  @shard(stored).name_at(position_in(stored))
}

// Returns part of a name, as a number that sorts as its bytes do. What follows the name's line feed
// doesn't matter, as different names differ by then.
pub inline fn Names.eight_bytes(self, stored: Stored, depth: Size) -> u64 {
  @shard(stored).entries.load_be64(position_in(stored) + depth)
}

pub inline fn Names.prefetch(self, stored: Stored, depth: Size) {
  @shard(stored).entries.prefetch(position_in(stored) + depth)
}
