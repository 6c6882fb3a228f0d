// Prints the systems that a wide outage affects. Keys are in the order of their names, so it marks
// each system's key on a bitmap, and then spells the marked ones as it passes through the cells.
import cores
import masks
import system { Stdout }
import ./cells { cell_size, keys_per_cell }
import ./paged { Label, Paged }
import ./pages { Damaged, Window }
import ./ranges { Range, max_block_bytes }

// An outage of fewer systems than this doesn't repay starting the other cores.
const least_to_share = 1000
const share_count = 4

// A stretch of this many bytes is read whole if it's wanted in more than a few places.
const stretch_size = 1 << 15
const few_places = 5

// How many bytes of cells a word of the bitmap stands for, and how many words are printed at once.
const bytes_per_word = 64 / keys_per_cell * cell_size
const words_per_batch = 4 * stretch_size / bytes_per_word

pub fn print_others_affected(edit saved: Paged, failed: u32, share_from: Size = least_to_share) {
  is_shared = saved.count_others_affected(failed) >= share_from
  label = saved.label(failed)
  system_count = saved.layout.counts.systems
  var marks = if is_shared {
    shares = List.filled_by(share_count, i => Range {
      start: u32(system_count * i / share_count),
      end: u32(system_count * (i + 1) / share_count),
    })

    cores.fold(shares, :any_order, List<u64>(), share => mark(saved, label, share), combine)
  } else {
    mark(saved, label, Range { start: 0, end: u32(system_count) })
  }

  own_key = saved.key_of(failed)
  edit own_word = marks.get(own_key / 64) else fail Damaged {}
  own_word &= ~(u64(1) << (own_key % 64))

  batches = List.filled_by(marks.size.ceil_div(words_per_batch), batch => batch)
  if is_shared {
    _ = cores.fold(
      batches,
      :in_order,
      0,
      batch => spell(saved, marks, batch),
      (edit _total, take text) => Stdout.write(text),
    )
  } else {
    for batch in batches { Stdout.write(spell(saved, marks, batch)) }
  }
}

fn combine(edit marks: List<u64>, take more: List<u64>) {
  for i, word in marks { more[i] |= word }
  marks = more
}

// Returns a bitmap of the keys of the systems that are in both the label and the share.
simd fn mark(saved: Paged, label: Label, share: Range) -> List<u64> {
  column = saved.layout.keys
  keys_at = saved.layout.start(:keys)
  keys_end = keys_at + column.size(share.end)
  blocks_at = saved.layout.start(:records) + label.blocks_at
  block_count = ranges.block_count(label.signposts)
  blocks_end = blocks_at + label.block(block_count - 1).at + max_block_bytes
  is_dense = Int(label.count) * stretch_size > few_places * saved.layout.size(:keys)

  var marks = List.filled((saved.layout.counts.cells * keys_per_cell).ceil_div(64), u64(0))
  var blocks = Window(), keys = Window()
  for n in 0..block_count {
    block = label.block(n)
    if block.previous_end >= share.end { break }
    if n + 1 < block_count and label.block(n + 1).previous_end <= share.start { continue }

    at = blocks_at + block.at
    block.each(
      blocks.read(saved.pages, at, at + max_block_bytes, min(at + stretch_size / 2, blocks_end)),
      range => {
        end = min(range.end, share.end)
        for first in Int(max(range.start, share.start))..end by stretch_size / 8 {
          last = min(first + stretch_size / 8, end) - 1
          start = keys_at + column.position(first)
          ahead = if is_dense { min(start + stretch_size, keys_end) } else { start }
          bytes = keys.read(saved.pages, start, keys_at + column.size(last), ahead)
          for system in first..=last {
            key = column.value(system, bytes[column.position(system) - column.position(first)..])
            edit word = marks.get(key / 64) else fail Damaged {}
            word |= u64(1) << (key % 64)
          }
        }
      },
    )
  }

  marks
}

// Returns a line for each marked name in one batch of the bitmap's words.
simd fn spell(saved: Paged, marks: [u64], batch: Int) -> List<u8> {
  cells_at = saved.layout.start(:cells)
  cells_end = cells_at + saved.layout.size(:cells)
  var window = Window(), long_names = Window(), text = List<u8>(), size = 0
  var start = cells_at + batch * words_per_batch * bytes_per_word
  for words in marks.chunk_up_to(batch, words_per_batch).chunks(stretch_size / bytes_per_word) {
    marked_count = words.sum(word => Int(word.count_ones()))
    ahead = if marked_count > few_places {
      min(start + stretch_size + cells.padding, cells_end)
    } else {
      0
    }

    for i, word in words {
      if word == 0 { continue }
      at = start + i * bytes_per_word
      nearby =
        window.read(saved.pages, at, min(at + bytes_per_word + cells.padding, cells_end), ahead)
      var left = word
      while left != 0 {
        key = masks.first_set_bit(left)
        left = masks.clear_first_set_bit(left)
        if text.size < size + cells.spelling_room { text.grow_to(size + 2048, 0) }

        cell = cells.holding(nearby, key)
        if cells.is_long(cell) {
          text.truncate(size)
          add_long_line(saved, cell, edit long_names, edit text)
          size = text.size
        } else {
          size += cells.spell(cell, key, edit text[size..]) + 1
          text[size - 1] = '\n'
        }
      }
    }

    start += stretch_size
  }

  text.truncate(size)
  text
}

fn add_long_line(saved: Paged, cell: [u8], edit window: Window, edit text: List<u8>) {
  (start, end) = cells.long_bounds(cell)
  at = saved.layout.start(:long_names)
  text.extend(window.read(saved.pages, at + start, at + end, 0))
  text.push('\n')
}
