// Answers one question at a time, from just the pages of an index that it needs.
part proofs/paging

import io
import ./cells { cell_size, keys_per_cell }
import ./index { Group, System }
import ./layout { Column, Counts, Layout, Part }
import ./names
import ./pages { Damaged, Pages, Window, are_reads_of }
import ./ranges { Range, max_block_bytes, rises }
import ./records { Head }

// A small read takes about as long as loading this many bytes of a whole part.
const read_cost = 2048

pub type Paged { pub readonly pages: Pages, pub readonly layout: Layout, views: List<View> }

// What has been read of one part.
type View { start: Int, end: Int, window: Window = Window(), read_count: Int = 0 }

pub fn Paged.new(take stored: Pages) -> Paged {
  claim every body: List<u8> {
    if succeeds and body.size == stored.body_size { result.is_of(body) }
  }

  var window = Window()
  window.move_to(stored, 0, layout.header_size)
  format = Layout(Counts.from_header(window.part(0, layout.header_size)) else fail Damaged {})
  if format.start(:records) + format.size(:records) != stored.body_size { fail Damaged {} }

  views = Part.all.map(part => View {
    start: format.start(part),
    end: format.start(part) + format.size(part),
  })

  Paged { pages: stored, layout: format, views }
}

// The position and the size may come from the file itself.
inline fn Paged.read(edit self, part: Part, at: Size, size: Int) -> edit [u8]
    fails Damaged | io.Error {
  start = @bring(part, at, size)
  @views[Int(part)].window.part(start, start + size)
}

// Makes sure that the part's window has these bytes, and returns where they are in the body.
fn Paged.bring(edit self, part: Part, at: Size, size: Int) -> Int fails Damaged | io.Error {
  claim @layout == old @layout and @views.size == old @views.size
  claim every body: List<u8> {
    if succeeds and (old self).is_of(body) and are_reads_of(body) {
      @is_of(body)
        and (not @views[Int(part)].window.has(result, result + size)
          or appears_at(
            @layout.part_of(body, part),
            @views[Int(part)].window.shown(result, result + size),
            at,
          ))
    }
  }

  edit view = @views[Int(part)]
  start = view.start + at
  if not 0 <= size <= view.end - start { fail Damaged {} }
  if not view.window.has(start, start + size) { view.fetch(@pages, start, start + size) }

  start
}

// Once small reads have cost as much as the whole part would, it's read whole. If it's damaged
// somewhere, small reads go on, so that only the questions that need that page fail.
fn View.fetch(edit self, stored: Pages, start: Int, end: Int) fails Damaged | io.Error {
  claim @start == old @start and @end == old @end
  claim every body: List<u8> {
    if (old @window).shows(body) and are_reads_of(body) { @window.shows(body) }
  }

  @read_count += 1
  if @read_count == (@end - @start) / read_cost {
    @window.move_to(stored, @start, @end) catch _ {}
    if @window.has(start, end) { return }
  }

  @window.move_to(stored, start, end)
}

fn Paged.value(edit self, part: Part, column: Column, system: u32) -> Size {
  claim @layout == old @layout
  claim every body: List<u8> {
    if succeeds and (old self).is_of(body) and are_reads_of(body) {
      @is_of(body) and result == column.value_in(@layout.part_of(body, part), system)
    }
  }

  if system >= @layout.counts.systems { fail Damaged {} }
  column.value(system, @read(part, column.position(system), 8))
}

pub fn Paged.find(edit self, name: [u8]) -> System? {
  table = @layout.table
  for slot in table.candidates(names.hash(name), at => @read(:buckets, at, 8).load_le64(0)) {
    if @spell(table.key_in(slot)) == name {
      return System { number: table.number_in(slot), depth: table.depth_in(slot) }
    }
  }

  none
}

pub fn Paged.key_of(edit self, system: u32) -> Size { @value(:keys, @layout.keys, system) }

pub fn Paged.name_of(edit self, system: u32) -> List<u8> { @spell(@key_of(system)) }

fn Paged.spell(edit self, key: Size) -> List<u8> {
  cell = @read(:cells, key / keys_per_cell * cell_size, cell_size + cells.padding)
  if cells.is_long(cell) {
    (start, end) = cells.long_bounds(cell)
    return @read(:long_names, start, end - start).list()
  }

  var spelled = [u8(0); cells.spelling_room]
  size = cells.spell(cell, key, edit spelled)
  spelled[..size].list()
}

pub fn Paged.count_others_affected(edit self, failed: u32) -> u32 {
  claim @layout == old @layout
  claim every body: List<u8> {
    if succeeds and (old self).is_of(body) and are_reads_of(body) {
      @is_of(body) and result == @layout.others_affected(body, failed)
    }
  }

  u32.of(@value(:reaches, @layout.reaches, failed) - 1) else fail Damaged {}
}

fn Paged.number_size(self) -> Size { records.number_size(@layout.counts.systems) }

// Returns where the record of the system's group is, and its head.
fn Paged.head(edit self, system: u32) -> (Size, Head) {
  claim @layout == old @layout
  claim every body: List<u8> {
    if succeeds and (old self).is_of(body) and are_reads_of(body) {
      @is_of(body) and is_head_in(@layout, body, system, result.0, result.1)
    }
  }

  at = @value(:positions, @layout.positions, system)
  spec format = @layout
  size = @number_size()
  stored = @read(:records, at, records.max_head_bytes)
  head = Head(stored, size)
  prove every body: List<u8> {
    if at == format.positions.value_in(format.part_of(body, :positions), system)
        and appears_at(format.part_of(body, :records), stored, at) {
      is_head_in(format, body, system, at, head)
    }
  } by {
    records.head_is_same(stored, format.record_in(body, system), size)
  }

  (at, head)
}

pub fn Paged.group_of(edit self, system: u32) -> Group {
  (at, head) = @head(system)
  (first_number, member_count) = if head.is_circle {
    size = @number_size()
    stored = @read(:records, at + head.numbers_at, 2 * size + 3)
    (records.number_at(stored, size, 0), records.number_at(stored, size, 1))
  } else {
    (system, u32(1))
  }

  if not 1 <= member_count <= head.reach <= @layout.counts.systems { fail Damaged {} }
  if Int(first_number) + member_count > @layout.counts.systems { fail Damaged {} }
  Group { first_number, member_count, others_affected: head.reach - 1 }
}

pub fn Paged.suppliers_of(edit self, system: u32) -> List<u32> {
  (at, head) = @head(system)
  size = @number_size()
  start = head.numbers_at + if head.is_circle { 2 * size } else { 0 }
  byte_count = head.label_at - start
  stored = @read(:records, at + start, byte_count + 3)
  List.filled_by(byte_count / size, i => records.number_at(stored, size, i))
}

// A label whose blocks are still in the file.
pub data Label { count: u32, signposts: List<u8>, blocks_at: Size }

pub inline fn Label.block(self, n: Size) -> ranges.Block { ranges.nth_block(@count, @signposts, n) }

pub fn Paged.label(edit self, system: u32) -> Label {
  claim @layout == old @layout
  claim every body: List<u8> {
    if succeeds and (old self).is_of(body) and are_reads_of(body) {
      @is_of(body) and result.is_in(@layout, body, system)
    }
  }

  (at, head) = @head(system)
  var count_size = 0
  stored = @read(:records, at + head.label_at, 5)
  spec count_bytes = stored
  count = records.read_count(stored, edit count_size)
  signposts_at = at + head.label_at + count_size
  size = ranges.signpost_bytes(count)
  label = Label {
    count,
    signposts: @read(:records, signposts_at, size),
    blocks_at: signposts_at + size,
  }

  prove every body: List<u8> {
    if (old self).is_of(body) and are_reads_of(body) { label.is_in(@layout, body, system) }
  } by {
    pieces_make_label(@layout, body, system, at, head, count_bytes, label)
  }

  label
}

// It searches once for each range that holds some of the systems, and not once for each system.
pub fn Paged.reaches_all(edit self, failed: u32, systems: [u32]) -> Bool {
  claim @layout == old @layout
  claim every body: List<u8> {
    if succeeds and (old self).is_of(body) and are_reads_of(body) {
      @is_of(body)
        and (not @layout.has_whole_label(body, failed)
          or not rises(systems)
          or result == @layout.are_affected(body, failed, systems))
    }
  }

  label = @label(failed)
  var rest = systems
  while rest.first() is some(first) {
    invariant @layout == old @layout and (not rises(systems) or rises(rest))
    invariant every body: List<u8> {
      if (old self).is_of(body) and are_reads_of(body) {
        @is_of(body)
          and label.is_in(@layout, body, failed)
          and (not @layout.has_whole_label(body, failed)
            or not rises(systems)
            or @layout.are_affected(body, failed, rest)
              == @layout.are_affected(body, failed, systems))
      }
    }

    block = ranges.block_for(label.count, label.signposts, first)
    stored = @read(:records, label.blocks_at + block.at, max_block_bytes)
    spec block_bytes = stored
    found = block.find(stored, first)
    prove every body: List<u8> {
      if (old self).is_of(body) and are_reads_of(body) and @layout.has_whole_label(body, failed) {
        is_found_in(@layout, body, failed, first, found)
      }
    } by {
      block_decides(@layout, body, failed, label, block, block_bytes, first, found)
    }

    range = found else return false
    spec before = rest
    rest = rest[1..]
    skipped = rest.partition_point(number => number < range.end)
    rest = rest[skipped..]
    prove every body: List<u8> {
      if rises(systems) and is_found_in(@layout, body, failed, first, found) {
        @layout.are_affected(body, failed, rest) == @layout.are_affected(body, failed, before)
      }
    } by {
      range_is_skipped(@layout, body, failed, before, range, skipped)
    }
  }

  true
}

// Returns the ranges of all the systems that a failure reaches, in rising order.
pub fn Paged.reached(edit self, failed: u32) -> List<Range> {
  label = @label(failed)
  var found = List<Range>()
  found.reserve_exact(label.count)
  for n in 0..ranges.block_count(label.signposts) {
    block = label.block(n)
    block.each(
      @read(:records, label.blocks_at + block.at, max_block_bytes),
      range => found.push(range),
    )
  }

  found
}

// Whether all that has been read so far is the body's.
pub spec fn Paged.is_of(self, body: [u8]) -> Bool {
  @views.size == Part.all.size and every part in Part.all {
    view = @views[Int(part)]
    view.start == @layout.start(part)
      and view.end == view.start + @layout.size(part)
      and 0 <= view.start <= view.end <= body.size
      and view.window.shows(body)
  }
}
