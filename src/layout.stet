// The format of an index's body, which `pages` stores. It's searched where it lies, so opening one
// costs the same whatever its size. Its parts are, in order:
//
//   the header    the six numbers of `Counts`, in 64 bytes
//   buckets       a hash table that gives each name's key, and its system's number
//   cells         the names, in byte order (see `cells`)
//   long names    those that don't fit in a cell
//   keys          a column with the key of each system's name
//   reaches       a column with how many systems each one's failure reaches, itself included
//   positions     a column with where each system's group has its record
//   records       one for each group (see `records`), and padding
//
// A column is in the order of the systems' numbers, and its values are packed in as few bits as the
// largest could need. All else is in little-endian u64s.
import cursor/low_bits { number_at }
import ./cells { cell_size, keys_per_cell }
import ./names { shard_count }
import ./pages { Damaged }
import ./ranges
import ./records

pub const header_size = 64
pub const slots_per_bucket = 8
pub const bucket_size = 8 * slots_per_bucket

// With these bounds, a slot has room for a key and a number.
type Count = Int where 0 <= it <= 1 << 30
type ByteCount = Int where 0 <= it < 1 << 54

pub data Counts {
  systems: Count,
  buckets_per_shard: Count,
  cells: Count,
  long_name_bytes: ByteCount,
  record_bytes: ByteCount,
  largest_record: ByteCount,
}

pub fn Counts.header(self) -> List<u8> {
  var header = List<u8>()
  for count in [
    Int(@systems),
    @buckets_per_shard,
    @cells,
    @long_name_bytes,
    @record_bytes,
    @largest_record,
  ] {
    header.put_le64(u64(count))
  }

  header.grow_to(header_size, 0)
  header
}

pub fn Counts.from_header(header: [u8]) -> Counts? {
  Counts {
    systems: try Count.of(header.load_le64(0)),
    buckets_per_shard: try Count.of(header.load_le64(8)),
    cells: try Count.of(header.load_le64(16)),
    long_name_bytes: try ByteCount.of(header.load_le64(24)),
    record_bytes: try ByteCount.of(header.load_le64(32)),
    largest_record: try ByteCount.of(header.load_le64(40)),
  }
}

pub type Part = buckets | cells | long_names | keys | reaches | positions | records

pub type Layout {
  pub readonly counts: Counts,
  pub readonly table: Table,
  pub readonly keys: Column,
  pub readonly reaches: Column,
  pub readonly positions: Column,
}

pub fn Layout.new(counts: Counts) -> Layout {
  key_width = width_below(counts.cells * keys_per_cell)
  Layout {
    counts,
    table: Table {
      buckets_per_shard: counts.buckets_per_shard,
      key_width,
      number_width: width_below(counts.systems),
    },
    keys: Column { width: key_width },
    reaches: Column { width: width_below(counts.systems + 1) },
    positions: Column { width: width_below(counts.record_bytes) },
  }
}

fn width_below(limit: Size) -> Width { u64(max(limit - 1, 1)).bit_width() }

pub fn Layout.size(self, part: Part) -> Size {
  match part {
    :buckets => shard_count * @counts.buckets_per_shard * bucket_size
    :cells => @counts.cells * cell_size + cells.padding
    :long_names => @counts.long_name_bytes
    :keys => @keys.size(@counts.systems)
    :reaches => @reaches.size(@counts.systems)
    :positions => @positions.size(@counts.systems)
    :records => @counts.record_bytes
  }
}

pub fn Layout.start(self, part: Part) -> Int {
  header_size + Part.all[..Int(part)].sum(earlier => Int(@size(earlier)))
}

type Width = Int where 1 <= it <= 56

pub type Column { width: Width }

// A value is in the eight bytes from here.
pub inline fn Column.position(self, i: Size) -> Size { i * @width / 8 }

pub fn Column.size(self, count: Size) -> Size { @position(count) + 8 }

// Takes the bytes from the value's position on.
pub inline fn Column.value(self, i: Size, bytes: [u8]) -> Size {
  claim every whole: List<u8> {
    if appears_at(whole, bytes, i * @width / 8) { result == @value_in(whole, i) }
  }

  prove every whole: List<u8> {
    if bytes.size >= 8 and appears_at(whole, bytes, i * @width / 8) {
      @value_in(whole, i) == (bytes.load_le64(0) >> (i * @width % 8)) & low_bits.low_mask(@width)
    }
  } by {
    low_bits.shifted_load_matches(whole, i * @width)
    low_bits.field_is_number(bytes.load_le64(0) >> (i * @width % 8), whole, i * @width, 0, @width)
  }

  Size((bytes.load_le64(0) >> (i * @width % 8)) & ((u64(1) << @width) - 1))
}

pub inline fn Column.pack(self, count: Size, value: fn(Int) -> Size) -> List<u8> {
  var bytes = List.filled(@size(count), u8(0)), pending = u64(0)
  for i in 0..count {
    ranges.put_bits(edit bytes, edit pending, i, @width, u64(value(i)))
  }

  bytes
}

// The hash table has equally many buckets for each shard of names. A bucket fills from its first
// slot, and what doesn't fit goes in the shard's next one. From the top, a slot has a name's key,
// its system's number and depth, and as many of its hash's low bits as are left. An empty slot
// is 0.
pub type Table { pub readonly buckets_per_shard: Count, key_width: Width, number_width: Width }

pub inline fn Table.first_bucket(self, hash: u64) -> Size {
  in_shard = (hash *% shard_count).mul_high(u64(@buckets_per_shard))
  names.shard_of(hash) * @buckets_per_shard + Size(in_shard)
}

pub fn Table.bucket_after(self, bucket: Size) -> Size {
  if (bucket + 1) % @buckets_per_shard == 0 { bucket + 1 - @buckets_per_shard } else { bucket + 1 }
}

const depth_width = 6

inline fn Table.spare_width(self) -> Int { 64 - @key_width - @number_width }

// In the very largest index there's no room for a tag, and the depth loses its low bits.
inline fn Table.tag_width(self) -> Int { max(@spare_width() - depth_width, 0) }

pub inline fn Table.tag_mask(self) -> u64 { (u64(1) << @tag_width()) - 1 }

pub inline fn Table.slot(self, hash: u64, key: Size, number: u32, depth: u8) -> u64 {
  depth_bits = ((u64(depth) << (64 - depth_width)) >> @key_width) >> @number_width
  (((u64(key) << @number_width) | number) << @spare_width()) | depth_bits | (hash & @tag_mask())
}

pub inline fn Table.key_in(self, slot: u64) -> Size { Size(slot >> (64 - @key_width)) }

pub inline fn Table.number_in(self, slot: u64) -> u32 {
  u32((slot <<% @key_width) >> (64 - @number_width))
}

pub fn Table.depth_in(self, slot: u64) -> u8 {
  u8(((slot <<% @key_width) <<% @number_width) >> (64 - depth_width))
}

// Returns the slots that could be the name's with this hash. Nearly always there's one at most.
pub fn Table.candidates<E>(self, hash: u64, slot_at: fn(Size) -> u64 fails E | Damaged) -> List<u64>
    fails E | Damaged {
  var found = List<u64>(), bucket = @first_bucket(hash)
  for _ in 0..@buckets_per_shard {
    for at in 0..bucket_size by 8 {
      slot = slot_at(bucket * bucket_size + at)
      if slot == 0 { return found }
      if (slot ^ hash) & @tag_mask() == 0 { found.push(slot) }
    }

    bucket = @bucket_after(bucket)
  }

  fail Damaged {}
}

// What an index's body says. Each path that answers a question is proved to give these answers.

pub spec fn Column.value_in(self, bytes: [u8], i: Int) -> Int {
  claim result >= 0

  number_at(bytes, i * @width, @width)
}

pub spec fn Layout.part_of(self, body: [u8], part: Part) -> [u8] {
  opaque
  (start, end) = (@start(part), @start(part) + @size(part))
  if 0 <= start <= end <= body.size { body[start..end] } else { [] }
}

// The bytes from the record of the system's group on.
pub spec fn Layout.record_in(self, body: [u8], system: Int) -> [u8] {
  all = @part_of(body, :records)
  all[min(@positions.value_in(@part_of(body, :positions), system), all.size)..]
}

pub spec fn Layout.has_whole_label(self, body: [u8], failed: Int) -> Bool {
  records.is_whole(@record_in(body, failed), records.number_size(@counts.systems))
}

pub spec fn Layout.is_affected(self, body: [u8], failed: Int, system: Int) -> Bool {
  records.holds(@record_in(body, failed), records.number_size(@counts.systems), system)
}

pub spec fn Layout.others_affected(self, body: [u8], failed: Int) -> Int {
  @reaches.value_in(@part_of(body, :reaches), failed) - 1
}

pub spec fn Layout.are_affected(self, body: [u8], failed: Int, systems: [u32]) -> Bool {
  every system in systems { @is_affected(body, failed, system) }
}
