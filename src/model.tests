// A slow and plain reading of the spec, which uses none of the program's code.
import random

// The systems are 0 to `size - 1`. In each reliance, the first system relies on the second.
pub data Organization { size: Size, reliances: List<(Int, Int)> }

// With few systems, generated reliances often form circles and diamonds.
pub const few = 8
pub type System = Int where 0 <= it < few

pub fn small(reliances: [(System, System)]) -> Organization {
  Organization { size: few, reliances: reliances.map(((a, b)) => (Int(a), Int(b))) }
}

// Makes an organization in layers, with a few reliances that go the wrong way and close circles.
// Its first systems have labels of dozens of ranges.
pub fn tangled(size: Size, seed: u64) -> Organization {
  var rng = random.new(seed), reliances = List<(Int, Int)>()
  for system in 10..size {
    for _ in 0..rng.below(4) { reliances.push((system, rng.below(system / 2))) }
    if rng.below(40) == 0 and reliances.last() is some((a, b)) { reliances.push((b, a)) }
  }

  rng.shuffle(edit reliances)
  Organization { size, reliances }
}

// Says for each system whether it's the one that failed, or a chain of reliance leads to it.
pub fn Organization.down_with(self, failed: Int) -> List<Bool> {
  var is_down = List.filled_by(@size, system => system == failed), has_spread = true
  while has_spread {
    has_spread = false
    for (dependent, supplier) in @reliances {
      if is_down[supplier] and not is_down[dependent] {
        is_down[dependent] = true
        has_spread = true
      }
    }
  }

  is_down
}

// Returns `down_with` of each system. The functions below take this as `down`.
pub fn Organization.outages(self) -> List<List<Bool>> {
  List.filled_by(@size, failed => @down_with(failed))
}

pub fn others_affected(down: [List<Bool>], failed: Int) -> List<Int> {
  List.filled_by(down.size, id => id).filter(other => other != failed and down[failed][other])
}

// Returns what `affected` prints.
pub fn listing(down: [List<Bool>], names: [Text], failed: Int) -> Text {
  others_affected(down, failed).map(id => names[id]).sorted().map(name => "{name}\n").join("")
}

// How many systems are down when all of these have failed.
pub fn total(down: [List<Bool>], failures: [Int]) -> Int {
  List.filled_by(down.size, id => id).count(id => failures.any(failed => down[failed][id]))
}

// Returns each cause, after the count of others that it affects.
pub fn causes(
  down: [List<Bool>],
  names: [Text],
  complaints: [Int],
  working: [Int],
) -> List<(Int, Text)> {
  explaining = List
    .filled_by(names.size, id => id)
    .filter(failed => complaints.all(complaint => down[failed][complaint]))
    .filter(failed => not working.any(system => down[failed][system]))
  explaining.map(failed => (Int(others_affected(down, failed).size), names[failed])).sorted()
}

// Each incident has the count of others that its cause affects, the cause and its complaints.
pub data Triage { incidents: List<(Int, Text, List<Text>)>, unexplained: List<Text> }

pub fn triage(down: [List<Bool>], names: [Text], complaints: [Int], working: [Int]) -> Triage {
  systems = List.filled_by(names.size, id => id)
  counts = down.map(is_down => is_down.count(it_is => it_is) - 1)
  uncleared = systems.filter(failed => not working.any(system => down[failed][system]))
  var left = systems.filter(id => complaints.has(id)), incidents = List<(Int, Text, List<Text>)>()
  while uncleared.any(failed => left.any(id => down[failed][id])) {
    cause = uncleared.min_by(failed => {
      (-left.count(id => down[failed][id]), counts[failed], names[failed][..])
    }) else panic("one isn't cleared")

    explained = left.filter(id => down[cause][id]).map(id => names[id])
    incidents.push((counts[cause], names[cause], explained.sorted()))
    left.retain(id => not down[cause][id])
  }

  Triage { incidents, unexplained: left.map(id => names[id]).sorted() }
}
