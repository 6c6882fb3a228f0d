// Reads an index in the first version of the format, which `build` no longer writes.
// Its body, which `pages` stores, has these parts, with fixed-width numbers in little-endian order:
//
//   4 bytes           how many systems there are
//   4 bytes a slot    a hash table of names, with linear probing: a system's number plus 1, or 0
//   8 bytes a system  where its record begins, in order of number, and then where the last one ends
//   the rest          the records
//
// A record has the system's name, after its size, and the system's position in its group. The first
// member's record goes on with the number of members, the label's reach, the first numbers of the
// group's suppliers, after their size in bytes, and the label. All of those numbers are varints.
import cursor
import io
import xxh
import ../index as any_version
import ../pages { Damaged, Pages, Window }
import ./ranges as varints { Packed }
import ../ranges { Range }

const page_size = pages.Version.first.page_size
const slots_at = 4

// At most half of the slots are used, and their count is a power of two.
fn slot_count(system_count: Size) -> Size { 1 << u64(max(2 * system_count - 1, 0)).bit_width() }

fn offsets_at(system_count: Size) -> Size { slots_at + 4 * slot_count(system_count) }

fn first_slot(name: [u8], slots: Size) -> Int { Int(xxh.xxh64(name) & u64(slots - 1)) }

pub type Index {
  pages: Pages,
  pub readonly system_count: u32 = 0,
  body: List<u8>,  // The system gives this memory only where a page is loaded.
  is_loaded: List<Bool>,
  window: Window = Window(),
}

// A group as it's stored, borrowed from the index.
type Group {
  first_number: u32,
  member_count: u32,
  others_affected: u32,  // By the failure of any one member.
  label: Packed,
  suppliers: [u8],
}

pub fn Index.new(take stored: Pages) -> Index {
  body = List.filled(stored.body_size, u8(0))
  is_loaded = List.filled(body.size.ceil_div(page_size), false)
  var index = Index { pages: stored, body, is_loaded }
  index.system_count = index.read(0, slots_at).load_le32(0)
  index
}

pub fn Index.name_of(edit self, system: u32) -> List<u8> { @with_name(system, name => name.list()) }

pub fn Index.group_of(edit self, system: u32) -> any_version.Group {
  @with_group(system, group => any_version.Group {
    first_number: group.first_number,
    member_count: group.member_count,
    others_affected: group.others_affected,
  })
}

pub fn Index.suppliers_of(edit self, system: u32) -> List<u32> {
  var suppliers = List<u32>()
  @with_group(system, group => group.each_supplier(supplier => suppliers.push(supplier)))
  suppliers
}

pub fn Index.count_others_affected(edit self, failed: u32) -> u32 {
  @with_group(failed, group => group.others_affected)
}

pub fn Index.reaches_all(edit self, failed: u32, systems: [u32]) -> Bool {
  @with_group(failed, group => group.label.has_all(systems))
}

pub fn Index.reached(edit self, failed: u32) -> List<Range> {
  var found = List<Range>()
  @with_group(failed, group => group.label.each(range => found.push(range)))
  found
}

// Returns the number of the system with exactly this name.
pub fn Index.find(edit self, name: [u8]) -> u32? {
  slots = slot_count(@system_count)
  first = first_slot(name, slots)
  for step in 0..slots {
    at = slots_at + 4 * ((first + step) & (slots - 1))
    entry = @read(at, at + 4).load_le32(0)
    if entry == 0 { return none }
    if @with_name(entry - 1, stored => stored == name) { return entry - 1 }
  }

  fail Damaged {}
}

fn Index.with_name<T: Owned>(edit self, number: u32, f: fn([u8]) -> T) -> T {
  var record = cursor.new(@record(number))
  f(record.length_prefixed())
}

// Calls `f` with the group that the system is in.
fn Index.with_group<T: Owned, E>(edit self, number: u32, f: fn(Group) -> T fails E) -> T {
  first_number = u32.of(number - @position_in_group(number)) else fail Damaged {}
  system_count = @system_count
  var record = cursor.new(@record(first_number))
  _ = record.length_prefixed()
  position = record.varint_size()
  member_count = record.varint_size()
  reach = record.varint_size()
  suppliers = record.length_prefixed()
  if position != 0 or not 1 <= member_count <= reach <= system_count { fail Damaged {} }
  if first_number + member_count > system_count { fail Damaged {} }

  f(Group {
    first_number,
    member_count: u32(member_count),
    others_affected: u32(reach - 1),
    label: Packed(record.rest),
    suppliers,
  })
}

// Calls `visit` with the first number of each group that this one relies on directly.
fn Group.each_supplier<E>(self, visit: fn(u32) fails E) {
  var input = cursor.new(@suppliers)
  while not input.is_at_end() { visit(u32.of(input.varint()) else fail Damaged {}) }
}

fn Index.position_in_group(edit self, number: u32) -> Size {
  var record = cursor.new(@record(number))
  _ = record.length_prefixed()
  record.varint_size()
}

fn Index.record(edit self, number: u32) -> edit [u8] fails Damaged | io.Error {
  if number >= @system_count { fail Damaged {} }
  at = offsets_at(@system_count) + 8 * Int(number)
  bounds = @read(at, at + 16)
  start = Size.of(bounds.load_le64(0)) else fail Damaged {}
  end = Size.of(bounds.load_le64(8)) else fail Damaged {}
  @read(start, end)
}

// Returns part of the body, having checked it. The bounds may come from the file itself.
fn Index.read(edit self, start: Int, end: Int) -> edit [u8] fails Damaged | io.Error {
  if not 0 <= start <= end <= @body.size { fail Damaged {} }
  for page in start / page_size..end.ceil_div(page_size) {
    if not @is_loaded[page] { @load(page) }
  }

  @body[start..end]
}

fn Index.load(edit self, page: Size) {
  start = page * page_size
  end = min(start + page_size, @body.size)
  @window.move_to(@pages, start, end)
  @body[start..end].copy_from(@window.part(start, end))
  @is_loaded[page] = true
}
