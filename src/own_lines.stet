// Finds the systems that have no line of their own, as a misspelled supplier doesn't.
import ./occurrences { Occurrence }

// For each system that starts no line, this returns the position of its first occurrence.
pub fn find_missing(input: [Occurrence], system_count: Size) -> List<Size> {
  claim every at in result { at < input.size }
  claim every at in 0..input.size {
    result.has(at) == (is_first_mention(input, at) and not has_own_line(input, input[at].system()))
  }

  claim every i in 1..result.size { result[i - 1] < result[i] }

  // No misspelling gets through, however often it's repeated.
  claim result.is_empty() == every occurrence in input { has_own_line(input, occurrence.system()) }

  var is_settled = List.filled(system_count, false), found = List<Size>()
  for occurrence in input {
    if occurrence.starts_line() { is_settled[occurrence.system()] = true }
  }

  for at, occurrence in input {
    invariant every system in 0..system_count {
      is_settled[system]
        == (has_own_line(input, system) or any i in 0..at { input[i].system() == system })
    }

    invariant every earlier in found { earlier < at }

    if is_settled[occurrence.system()] { continue }
    is_settled[occurrence.system()] = true
    found.push(at)
  }

  found
}

spec fn has_own_line(input: [Occurrence], system: Int) -> Bool {
  any occurrence in input { occurrence.system() == system and occurrence.starts_line() }
}

spec fn is_first_mention(input: [Occurrence], at: Int) -> Bool {
  0 <= at < input.size and every earlier in 0..at { input[earlier].system() != input[at].system() }
}
