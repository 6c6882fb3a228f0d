// Gives each different name the next id.
//
// A Map would do, but with a million names it spends most of its time waiting for memory. This
// table takes names in batches, and asks for the memory of a whole batch before it needs any.
import xxh

// The hash is 0 only in an empty slot.
data Slot { hash: u32, id: u32 }

pub type Names {
  bytes: List<u8> = [],
  starts: List<Size> = [0],  // Where each name begins, and then where the last one ends.
  slots: List<Slot> = [],    // At most half are used, and their count is a power of two.
}

pub fn Names.new() -> Names { Names {} }

pub fn Names.count(self) -> Size { @starts.size - 1 }

pub fn Names.name(self, id: Size) -> [u8] { @bytes[@starts[id]..@starts[id + 1]] }

// Adds the names that are new, and returns the id of each name in the batch.
pub fn Names.add_all(edit self, batch: [[u8]]) -> List<u32> {
  while @slots.size < 2 * (@count() + batch.size) { @double() }
  mask = @slots.size - 1

  hashes = batch.map(name => max(u32.wrap(xxh.xxh64(name)), 1))
  for hash in hashes { @slots.prefetch(hash & mask) }
  for hash in hashes { @starts.prefetch(@slots[hash & mask].id) }
  for hash in hashes { @bytes.prefetch(@starts[@slots[hash & mask].id]) }

  List.filled_by(batch.size, i => @add(batch[i], hashes[i]))
}

fn Names.add(edit self, name: [u8], hash: u32) -> u32 {
  mask = @slots.size - 1
  var at = hash & mask
  while @slots[at].hash != 0 {
    if @slots[at].hash == hash and @name(@slots[at].id) == name { return @slots[at].id }
    at = (at + 1) & mask
  }

  id = u32(@count())
  @slots[at] = Slot { hash, id }
  @bytes.extend(name)
  @starts.push(@bytes.size)
  id
}

fn Names.double(edit self) {
  size = max(2 * @slots.size, 16)
  for slot in replace(edit @slots, List.filled(size, Slot { hash: 0, id: 0 })) {
    if slot.hash == 0 { continue }
    var at = slot.hash & (size - 1)
    while @slots[at].hash != 0 { at = (at + 1) & (size - 1) }
    @slots[at] = slot
  }
}
