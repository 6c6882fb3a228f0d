// Answers thousands of questions at a time, from parts of an index that are wholly in memory.
// Nearly every step of an answer misses the cache, so each asks for its memory some questions
// ahead.
import cores
import masks
import ./cells { cell_size, keys_per_cell }
import ./layout { Column, Layout, Part, Table, bucket_size }
import ./names
import ./paged { Paged }
import ./pages { Damaged, Window }
import ./ranges { Block }
import ./records { Label }

const lookahead = 16

pub type Question = check | count

// Where a name is in some text.
pub data Word { start: Size, end: Size }

type Stretch { start: Int, end: Int, window: Window = Window() }

inline fn Stretch.bytes(self) -> [u8] {
  claim result == @shown()

  @window.part(@start, @end)
}

spec fn Stretch.shown(self) -> [u8] { @window.shown(@start, @end) }

pub type Loaded {
  layout: Layout,
  buckets: Stretch,
  cells: Stretch,
  long_names: Stretch,
  column: Stretch,  // For checks, where each system's record is. For counts, each system's reach.

  // For checks, the records, in spans that several cores can read. They overlap, so a record lies
  // wholly in the span where it starts.
  spans: List<Stretch>,
  span_bits: Int,
}

pub fn Loaded.new(saved: Paged, question: Question, least_span_bits: Int = 22) -> Loaded {
  format = saved.layout
  column_part: Part = if question is :check { :positions } else { :reaches }
  var wanted = [Part.buckets, Part.cells, Part.long_names, column_part].map(part => Stretch {
    start: format.start(part),
    end: format.start(part) + format.size(part),
  })

  overlap = format.counts.largest_record + ranges.max_block_bytes
  span_bits = max(least_span_bits, u64(overlap).bit_width() + 3)
  if question is :check {
    var start = format.start(:records)
    while start < saved.pages.body_size {
      wanted.push(Stretch {
        start,
        end: min(start + (1 << span_bits) + overlap, saved.pages.body_size),
      })

      start += 1 << span_bits
    }
  }

  // The parts and the spans are read together, so that no core is left waiting.
  var stretches = cores.map(wanted, stretch => {
    var window = Window()
    window.move_to(saved.pages, stretch.start, stretch.end)
    Stretch { start: stretch.start, end: stretch.end, window }
  })

  buckets = stretches.remove(0)
  all_cells = stretches.remove(0)
  long_names = stretches.remove(0)
  column = stretches.remove(0)
  Loaded {
    layout: format,
    buckets,
    cells: all_cells,
    long_names,
    column,
    spans: stretches,
    span_bits,
  }
}

// Returns the numbers of the systems that the words name, up to the first that names none.
pub simd fn Loaded.find_all(self, text: [u8], words: [Word]) -> List<u32> {
  table = @layout.table
  buckets = @buckets.bytes()
  all_cells = @cells.bytes()

  // Each word's entry is first its hash, and then the slot that's likely to be its own.
  var pending = [u64(0); 4 * lookahead], numbers = List.filled(words.size, u32(0))
  for step in 0..words.size + 2 * lookahead {
    if words.get(step) is some(word) {
      hash = names.hash(text[word.start..word.end])
      buckets.prefetch(table.first_bucket(hash) * bucket_size)
      buckets.prefetch(table.first_bucket(hash) * bucket_size + bucket_size - 1)
      pending[step % pending.size] = hash
    }

    if lookahead <= step < words.size + lookahead {
      edit entry = pending[(step - lookahead) % pending.size]
      entry = likely_slot(table, buckets, entry)
      cell_at = table.key_in(entry) / keys_per_cell * cell_size
      all_cells.prefetch(cell_at)
      all_cells.prefetch(cell_at + cell_size)
    }

    if step >= 2 * lookahead {
      i = step - 2 * lookahead
      Word { start, end } = words[i]
      slot = pending[i % pending.size]
      if slot != 0 and has_short_name(all_cells, table.key_in(slot), text[start..], end - start) {
        numbers[i] = table.number_in(slot)
      } else {
        numbers[i] = @find(text[start..end]) else return numbers[..i].list()
      }
    }
  }

  numbers
}

// Whether the name with this key fits in its cell, and is the first `size` bytes of the text.
inline fn has_short_name(all_cells: [u8], key: Size, text: [u8], size: Size) -> Bool {
  cell = cells.holding(all_cells, key)
  not cells.is_long(cell) and cells.is_spelled(cell, key, text, size)
}

// Returns the first slot with the hash's tag in the nearest few buckets, or 0.
inline fn likely_slot(table: Table, buckets: [u8], hash: u64) -> u64 {
  first = table.first_bucket(hash) * bucket_size
  for at in first..min(first + 4 * bucket_size, buckets.size) by bucket_size {
    bucket = buckets[at..at + bucket_size]
    var matches = masks.bitmask_x64(k => bucket[k] == u8.wrap(hash)) & 0x0101_0101_0101_0101
    while matches != 0 {
      slot = bucket.load_le64(masks.first_set_bit(matches))
      if (slot ^ hash) & table.tag_mask() == 0 { return slot }
      matches = masks.clear_first_set_bit(matches)
    }
  }

  0
}

// The whole search, for a name that the quick one missed.
fn Loaded.find(self, name: [u8]) -> u32? {
  table = @layout.table
  for slot in table.candidates(names.hash(name), at => @buckets.bytes().load_le64(at)) {
    cell = cells.holding(@cells.bytes(), table.key_in(slot))
    is_match = if cells.is_long(cell) {
      (start, end) = cells.long_bounds(cell)
      (@long_names.bytes().slice(start, end) else fail Damaged {}) == name
    } else {
      cells.is_spelled(cell, table.key_in(slot), name, name.size)
    }

    if is_match { return table.number_in(slot) }
  }

  none
}

inline fn Loaded.values(self, column: Column, systems: [u32]) -> List<Size> {
  claim if succeeds {
    result.size == systems.size
      and every i, system in systems { result[i] == column.value_in(@column.shown(), system) }
  }

  bytes = @column.bytes()
  List.filled_by(systems.size, i => {
    bytes.prefetch(column.position(systems[min(i + 2 * lookahead, systems.size - 1)]))
    if systems[i] >= @layout.counts.systems { fail Damaged {} }
    column.value(systems[i], bytes[column.position(systems[i])..])
  })
}

// Takes an index that was loaded for counts.
pub simd fn Loaded.count_others_affected(self, failed: [u32]) -> List<u32> {
  claim every body: List<u8> {
    if succeeds and @has_counts_of(body) {
      result.size == failed.size
        and every i, system in failed { result[i] == @layout.others_affected(body, system) }
    }
  }

  @values(@layout.reaches, failed).map(reach => u32.of(reach - 1) else fail Damaged {})
}

// Takes an index that was loaded for checks, and a failed system and another in turn.
pub simd fn Loaded.check_all(self, pairs: [u32]) -> List<Bool> {
  claim if succeeds { result.size == pairs.size / 2 }
  claim every body: List<u8> {
    if succeeds and @has_labels_of(body) {
      every i, verdict in result {
        if @layout.has_whole_label(body, pairs[2 * i]) {
          verdict == @layout.is_affected(body, pairs[2 * i], pairs[2 * i + 1])
        }
      }
    }
  }

  count = pairs.size / 2
  positions = @values(@layout.positions, List.filled_by(count, i => pairs[2 * i]))
  spans = @spans.map(span => span.bytes())
  number_size = records.number_size(@layout.counts.systems)

  var labels = List<Label>(), blocks = List<Block>(), verdicts = List<Bool>()
  labels.reserve(count)
  blocks.reserve(count)
  for step in 0..count + 3 * lookahead {
    invariant labels.size == (step - lookahead).clamp(0, count)
    invariant blocks.size == (step - 2 * lookahead).clamp(0, count)
    invariant verdicts.size == (step - 3 * lookahead).clamp(0, count)
    invariant every i, label in labels { label.is_in(@span_from(positions[i]), number_size) }
    invariant every i, block in blocks {
      block.is_for(labels[i].count, labels[i].signposts, pairs[2 * i + 1])
    }

    invariant every i, verdict in verdicts {
      records.is_verdict(@span_from(positions[i]), number_size, pairs[2 * i + 1], verdict)
    }

    if positions.get(step) is some(position) {
      record = @record_at(spans, position)
      record.prefetch(0)
      record.prefetch(48)
    }

    if positions.get(step - lookahead) is some(position) {
      label = Label(@record_at(spans, position), number_size)
      if label.signposts.size > 0 {
        for eighth in 1..=8 {
          label.signposts.prefetch(label.signposts.size / 8 * eighth - 1)
        }
      }

      labels.push(label)
    }

    if labels.get(step - 2 * lookahead) is some(label) {
      block = ranges.block_for(label.count, label.signposts, pairs[2 * blocks.size + 1])
      label.blocks.prefetch(block.at)
      label.blocks.prefetch(Int(block.at) + 2 * Int(block.count))
      blocks.push(block)
    }

    if step >= 3 * lookahead {
      i = verdicts.size
      found = blocks[i].find(labels[i].bytes_of(blocks[i]), pairs[2 * i + 1])
      proof records.search_decides(
        @span_from(positions[i]),
        number_size,
        labels[i],
        blocks[i],
        pairs[2 * i + 1],
        found,
      )
      verdicts.push(found is not none)
    }
  }

  prove every body: List<u8> {
    if @has_labels_of(body) {
      every i, verdict in verdicts {
        if @layout.has_whole_label(body, pairs[2 * i]) {
          verdict == @layout.is_affected(body, pairs[2 * i], pairs[2 * i + 1])
        }
      }
    }
  } by {
    prove every i in 0..count {
      @span_from(positions[i]).is_prefix_of(@layout.record_in(body, pairs[2 * i]))
    } by {
      span_begins_record(self, body, positions[i], pairs[2 * i])
    }
  }

  verdicts
}

inline fn Loaded.record_at(self, spans: [[u8]], position: Size) -> [u8] fails Damaged {
  from spans
  proved require @are_spans(spans)
  claim if succeeds { result == @span_from(position) }

  span = spans.get(position >> @span_bits) else fail Damaged {}
  span.slice(position & ((1 << @span_bits) - 1), span.size) else fail Damaged {}
}

spec fn Loaded.are_spans(self, spans: [[u8]]) -> Bool {
  spans.size == @spans.size and every n, span in spans { span == @spans[n].shown() }
}

// The rest of the span in which a position among the records lies.
spec fn Loaded.span_from(self, position: Size) -> [u8] {
  if not 0 <= @span_bits < 63 { return [] }
  stretch = @spans.get(position >> @span_bits) else return []
  span = stretch.shown()
  span[min(position & ((1 << @span_bits) - 1), span.size)..]
}

// Whether it was loaded from this body, for counts or for checks.
spec fn Loaded.has_counts_of(self, body: [u8]) -> Bool {
  @column.shown() == @layout.part_of(body, :reaches)
}

spec fn Loaded.has_labels_of(self, body: [u8]) -> Bool {
  @column.shown() == @layout.part_of(body, :positions)
    and 0 <= @span_bits < 63
    and every n in 0..@spans.size {
      appears_at(@layout.part_of(body, :records), @spans[n].shown(), n << @span_bits)
    }
}

proof fn span_begins_record(loaded: Loaded, body: [u8], position: Size, system: u32) {
  require loaded.has_labels_of(body)
  require position == loaded.layout.positions.value_in(loaded.column.shown(), system)
  claim loaded.span_from(position).is_prefix_of(loaded.layout.record_in(body, system))
}
