// Merges ranges that come in any order, and may overlap, into the fewest that cover the same
// numbers.
//
// Each range is filed under its start, and a bitmap remembers the starts. So adding one takes
// constant time, the memory doesn't grow with the number added, and only the bitmap's occupied
// words have to be sorted.
import ./ranges { Range }

pub type Union {
  furthest_ends: List<u32>,  // For each start, or 0 if no range starts there.
  starts: List<u64>,
  occupied_words: List<u32>,
}

// Makes an empty union for numbers below `limit`.
pub fn Union.new(limit: Size) -> Union {
  Union {
    furthest_ends: List.filled(limit, u32(0)),
    starts: List.filled(limit.ceil_div(64), u64(0)),
    occupied_words: [],
  }
}

pub inline fn Union.add(edit self, range: Range) {
  word = range.start / 64
  if @starts[word] == 0 { @occupied_words.push(word) }
  @starts[word] |= u64(1) << (range.start % 64)
  @furthest_ends[range.start] = max(@furthest_ends[range.start], range.end)
}

// Replaces `merged` with the union, in rising order, and leaves this one empty for reuse.
pub fn Union.drain(edit self, edit merged: List<Range>) {
  tested claim every i in 1..merged.size { merged[i - 1].end < merged[i].start }

  merged.clear()
  @occupied_words.sort()
  for word in @occupied_words {
    var bits = replace(edit @starts[word], 0)
    while bits != 0 {
      start = word * 64 + u32(bits.trailing_zeros())
      bits &= bits - 1
      end = replace(edit @furthest_ends[start], 0)
      if edit merged.last() is some(last) and start <= last.end {
        last.end = max(last.end, end)
      } else {
        merged.push(Range { start, end })
      }
    }
  }

  @occupied_words.clear()
}
