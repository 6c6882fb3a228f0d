// Finds the systems that have no line of their own, as a misspelled supplier doesn't.

// Each word is twice a system's id, plus 1 if it starts a line. For each system that starts none,
// this returns the position of its first word.
pub fn find_missing(words: [u32], system_count: Size) -> List<Size> {
  claim every at in result { at < words.size }
  claim every at in 0..words.size {
    result.has(at) == (is_first_mention(words, at) and not has_own_line(words, words[at] / 2))
  }

  claim every i in 1..result.size { result[i - 1] < result[i] }

  // No misspelling gets through, however often it's repeated.
  claim result.is_empty() == every word in words { has_own_line(words, word / 2) }

  var is_settled = List.filled(system_count, false), found = List<Size>()
  for word in words {
    if word % 2 == 1 { is_settled[word / 2] = true }
  }

  for at, word in words {
    invariant every system in 0..system_count {
      is_settled[system]
        == (has_own_line(words, system) or any i in 0..at { words[i] / 2 == system })
    }

    invariant every earlier in found { earlier < at }

    if is_settled[word / 2] { continue }
    is_settled[word / 2] = true
    found.push(at)
  }

  found
}

spec fn has_own_line(words: [u32], system: Int) -> Bool {
  any word in words { word == 2 * system + 1 }
}

spec fn is_first_mention(words: [u32], at: Int) -> Bool {
  0 <= at < words.size and every earlier in 0..at { words[earlier] / 2 != words[at] / 2 }
}
