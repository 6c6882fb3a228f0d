// Finds the systems that have no line of their own, as a misspelled supplier doesn't.

// Each word is twice a system's id, plus 1 if it starts a line. For each system that starts none,
// this returns the position of its first word.
pub fn find_missing(words: [u32], system_count: Size) -> List<Size> {
  var is_settled = List.filled(system_count, false), found = List<Size>()
  for word in words {
    if word % 2 == 1 { is_settled[word / 2] = true }
  }

  for at, word in words {
    if is_settled[word / 2] { continue }
    is_settled[word / 2] = true
    found.push(at)
  }

  found
}
