// A slow and plain reading of the spec, which uses none of the program's code.
import random

// The systems are 0 to `size - 1`. In each reliance, the first system relies on the second.
pub data Organization { size: Size, reliances: List<(Int, Int)> }

// With few systems, generated reliances often form circles and diamonds.
pub const few = 8
pub type System = Int where 0 <= it < few

pub fn small(reliances: [(System, System)]) -> Organization {
  Organization { size: few, reliances: reliances.map(((a, b)) => (Int(a), Int(b))) }
}

// Makes an organization in layers, with a few reliances that go the wrong way and close circles.
// Its first systems have labels of dozens of ranges.
pub fn tangled(size: Size, seed: u64) -> Organization {
  var rng = random.new(seed), reliances = List<(Int, Int)>()
  for system in 10..size {
    for _ in 0..rng.below(4) { reliances.push((system, rng.below(system / 2))) }
    if rng.below(40) == 0 and reliances.last() is some((a, b)) { reliances.push((b, a)) }
  }

  rng.shuffle(edit reliances)
  Organization { size, reliances }
}

// Says for each system whether it's the one that failed, or a chain of reliance leads to it.
pub fn Organization.down_with(self, failed: Int) -> List<Bool> {
  var is_down = List.filled_by(@size, system => system == failed), has_spread = true
  while has_spread {
    has_spread = false
    for (dependent, supplier) in @reliances {
      if is_down[supplier] and not is_down[dependent] {
        is_down[dependent] = true
        has_spread = true
      }
    }
  }

  is_down
}
