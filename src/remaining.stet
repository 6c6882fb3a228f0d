// A list of rising numbers that stretches are taken out of. It's kept in parts, so that closing a
// gap moves only the rest of one part.
import ./ranges { rises }

// The pivot is above all of the low half's numbers, and above none of the high half's.
pub type Remaining =
  | part(List<u32>)
  | halves(pivot: u32, low_count: Size, low: Remaining, high: Remaining)

pub fn Remaining.new(numbers: [u32], max_part_size: Size = 1024) -> Remaining {
  require max_part_size > 0
  claim result.numbers() == numbers
  claim if rises(numbers) { result.is_sound() }

  if numbers.size <= max_part_size { return :part(numbers.list()) }
  middle = numbers.size / 2
  low = Remaining(numbers[..middle], max_part_size)
  high = Remaining(numbers[middle..], max_part_size)
  :halves(numbers[middle], middle, low, high)
}

pub fn Remaining.count_below(self, limit: u32) -> Int {
  claim if @is_sound() { is_cut(@numbers(), limit, result) }

  match self {
    :part(numbers) => count_below(numbers, limit)
    :halves(pivot, low_count, low, high) => if limit <= pivot {
      low.count_below(limit)
    } else {
      low_count + high.count_below(limit)
    }
  }
}

// Moves the numbers at these positions to the end of `taken`.
pub fn Remaining.take_out(edit self, start: Int, end: Int, edit taken: List<u32>) {
  spec before = (old self).numbers()
  claim if (old self).is_sound() and 0 <= start <= end <= before.size {
    @is_sound()
      and @numbers() == before[..start] + before[end..]
      and taken == old taken + before[start..end]
  }

  if start == end { return }
  match edit self {
    :part(numbers) => {
      taken.extend(numbers[start..end])
      numbers.remove_range(start, end)
    }
    :halves(_, low_count, low, high) => {
      (low_start, low_end) = (min(start, low_count), min(end, low_count))
      low.take_out(low_start, low_end, edit taken)
      high.take_out(start - low_start, end - low_end, edit taken)
      low_count -= low_end - low_start
    }
  }
}

pub fn count_below(numbers: [u32], limit: u32) -> Int {
  claim 0 <= result <= numbers.size
  claim if rises(numbers) { is_cut(numbers, limit, result) }

  numbers.partition_point(number => number < limit)
}

pub spec fn Remaining.numbers(self) -> [u32] {
  match self {
    :part(numbers) => numbers
    :halves(_, _, low, high) => low.numbers() + high.numbers()
  }
}

pub spec fn Remaining.is_sound(self) -> Bool {
  match self {
    :part(numbers) => rises(numbers)
    :halves(pivot, low_count, low, high) => low.is_sound()
      and high.is_sound()
      and low_count == low.numbers().size
      and (every number in low.numbers() { number < pivot })
      and every number in high.numbers() { pivot <= number }
  }
}

// Whether just the numbers before this position are below the limit.
pub spec fn is_cut(numbers: [u32], limit: Int, at: Int) -> Bool {
  0 <= at <= numbers.size and every i, number in numbers { (i < at) == (number < limit) }
}
