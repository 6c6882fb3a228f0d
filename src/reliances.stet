// Reads what relies on what. Each line has a system, a colon, and the systems that it relies on:
//
//   payroll: database login   # a comment
import cores
import unicode
import ./graphs { Edge, Graph }
import ./lines { Pieces }
import ./names { Mention, Names, Shard, shard_count }
import ./occurrences { Occurrence }
import ./own_lines

// The most systems, and the most reliances, that an input can have.
const max_count = 1 << 30
const lookahead = 32
const plain_ascii = ascii_set_where(c => (c is '!'..='~' and c != ',') or c.is_space())

// A system's id is the same in `names` and in `suppliers`. Ids count up in the order that names
// first appear.
pub data Reliances {
  names: Names,
  suppliers: Graph,  // An edge leads from a system to one that it relies on.
}

pub table Problem | message: Str {
  no_colon        | "expected a system and a colon, as in \"payroll: database login\""
  stray_colon     | "only the first name on a line is followed by a colon, and just one"
  comma           | "names are separated by spaces, and can't have commas"
  unprintable     | "a name has to be UTF-8, with no blank, invisible or control characters"
  hidden_text     | "a comment has text after a carriage return. Only a line feed ends a line"
  too_many        | "there are more than 2^30 systems or reliances"
}

pub data BadLine { line_number: Int, problem: Problem }

// A system that has no line of its own, and the line that first mentions it.
pub data Stray { line_number: Int, name: Text }
pub data Strays { systems: List<Stray> }

// The first argument picks a shard, and the call holds that shard's lock.
port Shards {
  add_all(shard: Int, text: [u8], batch: [Mention], edit ids: [u32]) -> Size
}

locked type LockedShard { shard: Shard = Shard() }

LockedShard is Shards {
  // Returns how many names the shard now has.
  fn add_all(edit self, _shard: Int, text: [u8], batch: [Mention], edit ids: [u32]) -> Size {
    @shard.add_all(text, batch, edit ids)
    @shard.count
  }
}

// Pieces are scanned on all cores, and then joined in order. So the result doesn't depend on which
// core reached a shard first. A strict reading also asks that every system has a line of its own.
pub fn parse(take input: Pieces, is_strict: Bool = false) -> Reliances {
  claim if is_strict and succeeds { Joined.require_own_lines returned _ }
  claim if not is_strict { Joined.require_own_lines never called }

  var locked_shards = List.filled_by(shard_count, _ => LockedShard {})
  (joined, _) = with Shards = edit locked_shards {
    cores.fold_stream(
      input,
      Pieces.next,
      :in_order,
      Joined {},
      text => scan(text, is_strict),
      Joined.add,
    )
  }

  var shards = List<Shard>()
  for each_shard in take locked_shards { shards.push(take each_shard.shard) }
  shards.parallel_each((i, edit shard) => shard.finish(joined.ids[i]))
  spellings = Names { shards }
  if is_strict { joined.require_own_lines(spellings) }

  suppliers =
    graphs.from_batches(joined.system_count, joined.pieces.size, i => edges_in(joined.pieces[i]))
  Reliances { names: spellings, suppliers }
}

// A piece's names, in order.
data Scanned {
  line_count: Int = 0,  // Up to the first bad line.
  problem: Problem? = none,
  marks: List<Mark> = [],
  ids: List<u32> = [],  // Each name's id within its shard.
  line_numbers: List<Int> = [],  // Each name's, within the piece, if the reading is strict.
  shard_sizes: [Size; shard_count] = [0; shard_count],  // Above any of those ids.
}

// Which shard has a name, and whether the name starts a line.
data Mark { shard: u8, starts_line: Bool }

fn scan(text: [u8], is_strict: Bool) -> Scanned {
  var scanned = Scanned {}
  mentions = scanned.find_names(text) catch problem { return Scanned { ..scanned, problem } }
  if is_strict { scanned.line_numbers = line_numbers_of(mentions, text) }

  var ends = [Size(0); shard_count], total: Size = 0
  for mark in scanned.marks { ends[mark.shard] += 1 }
  for edit end in ends { total += replace(edit end, total) }
  starts = ends

  var by_shard = List.filled(mentions.size, Mention {})
  for mention in mentions {
    edit end = ends[names.shard_of(mention.hash)]
    by_shard[end] = mention
    end += 1
  }

  // Each piece takes its own way through the shards, so that cores don't queue behind each other.
  route = Int(u16.wrap(mentions.first()?.hash else 0))
  scanned.ids = List.filled(mentions.size, u32(0))
  for step in 0..shard_count {
    shard = (route / shard_count + step * (route | 1)) % shard_count
    batch = by_shard[starts[shard]..ends[shard]]
    if batch.is_empty() { continue }
    scanned.shard_sizes[shard] = Shards.add_all(shard, text, batch, edit scanned.ids)
  }

  scanned
}

fn Scanned.find_names(edit self, text: [u8]) -> List<Mention> fails Problem {
  separators = lines.separators(text)
  var mentions = List<Mention>(), next_start: Size = 0, starts_line = true
  var plain_end = text.skip(0, plain_ascii)
  mentions.reserve(separators.size)
  for separator in separators {
    // A comment is skipped up to its line feed, which may be this very separator.
    if text[next_start] == '#' { next_start += comment_size(text[next_start..]) }
    if separator < next_start { continue }

    start = replace(edit next_start, separator + 1)
    if start < separator {
      end = separator - Int(starts_line)
      has_colon = text[separator - 1] == ':'
      if plain_end < separator or has_colon != starts_line or end == start or text[end - 1] == ':' {
        check_word(text[start..separator], starts_line)
        plain_end = text.skip(separator, plain_ascii)
      }

      hash = names.hash(text[start..end])
      mentions.push(Mention { hash, start, end, ordinal: mentions.size })
      @marks.push(Mark { shard: u8(names.shard_of(hash)), starts_line })
      starts_line = false
    }

    ends_line = text[separator] == '\n'
    @line_count += Int(ends_line)
    starts_line = starts_line | ends_line
  }

  mentions
}

// An editor may show what follows a carriage return as a line of its own, so it mustn't be skipped.
fn comment_size(text: [u8]) -> Size fails Problem {
  comment = text[..text.find_or_end('\n')]
  if not comment[comment.find_or_end('\r')..].all(byte => byte.is_space()) {
    fail Problem.hidden_text
  }

  comment.size
}

fn line_numbers_of(mentions: [Mention], text: [u8]) -> List<Int> {
  var numbers = List<Int>(), line_number = 1, counted: Size = 0
  for mention in mentions {
    line_number += text[counted..mention.start].count(byte => byte == '\n')
    counted = mention.start
    numbers.push(line_number)
  }

  numbers
}

const unseen = u32.max_value()

type Joined {
  line_count: Int = 0,
  system_count: Size = 0,
  reliance_count: Int = 0,
  ids: List<List<u32>> = List.filled(shard_count, List<u32>()),  // By shard, and id within it.
  pieces: List<List<Occurrence>> = [],
  line_numbers: List<Int> = [],  // Of each name in those pieces, if the reading is strict.
}

fn Joined.add(edit self, take scanned: Scanned) fails BadLine {
  for number in scanned.line_numbers { @line_numbers.push(@line_count + number) }
  @line_count += scanned.line_count
  if scanned.problem is some(problem) { fail BadLine { line_number: @line_count + 1, problem } }
  for shard, size in scanned.shard_sizes { @ids[shard].grow_to(size, unseen) }

  var piece = List.filled(scanned.ids.size, Occurrence(0, false))
  var system_count = @system_count, subject_count = 0
  for i, mark in scanned.marks {
    later = min(i + lookahead, piece.size - 1)
    @ids[scanned.marks[later].shard].prefetch(scanned.ids[later])

    edit id = @ids[mark.shard][scanned.ids[i]]
    id = min(id, u32(system_count))
    system_count += Int(id == system_count)
    if system_count > max_count { break }
    piece[i] = Occurrence(id, mark.starts_line)
    subject_count += Int(mark.starts_line)
  }

  @system_count = system_count
  @reliance_count += piece.size - subject_count
  @pieces.push(piece)
  if max(@system_count, @reliance_count) > max_count {
    fail BadLine { line_number: @line_count, problem: :too_many }
  }
}

fn Joined.require_own_lines(self, spellings: Names) {
  claim succeeds == any own_lines.find_missing(searched, _) returned missing {
    searched == @pieces.flatten() and missing.is_empty()
  }

  input = @pieces.flatten()
  missing = own_lines.find_missing(input, @system_count)
  if missing.is_empty() { return }

  var by_id = List.filled(@system_count, names.Stored(0))
  for stored in spellings.all() { by_id[spellings.id(stored)] = stored }
  fail Strays {
    systems: missing.map(at => Stray {
      line_number: @line_numbers[at],
      name: spellings.name(by_id[input[at].system()]).utf8()
        else panic("the scan accepts only UTF-8"),
    }),
  }
}

fn edges_in(piece: [Occurrence]) -> List<Edge> {
  var edges = List.filled(piece.size, Edge { source: 0, target: 0 }), count = 0, subject_at = 0
  for i, occurrence in piece {
    subject_at = max(subject_at, i * Int(occurrence.starts_line()))
    edges[count] = Edge { source: piece[subject_at].system(), target: occurrence.system() }
    count += Int(not occurrence.starts_line())
  }

  edges.truncate(count)
  edges
}

fn check_word(word: [u8], starts_line: Bool) fails Problem {
  name = if starts_line { subject_name(word) else fail Problem.no_colon } else { word }
  if name_problem(name) is some(problem) { fail problem }
}

fn subject_name(word: [u8]) -> [u8]? {
  name = try word.strip_suffix(":")
  if name.is_empty() { none } else { name }
}

// Each of these is more likely a slip than a name, and would silently lose a reliance.
fn name_problem(name: [u8]) -> Problem? {
  if name.ends_with(":") { return :stray_colon }

  text = name.utf8() else return :unprintable
  for char in text.chars {
    if char == ',' { return :comma }
    if char is not '!'..='~' and is_unprintable(char) { return :unprintable }
  }

  none
}

// Unicode counts it as a symbol, but it looks just like a space.
const blank_braille_pattern = '\u{2800}'

fn is_unprintable(char: Char) -> Bool {
  char.is_unsafe_to_print()
    or char.is_space()
    or char == blank_braille_pattern
    or unicode.is_default_ignorable(char)
    or unicode.category(char) is :format
}
