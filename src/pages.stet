// Keeps a body of bytes in a file, in pages with checksums, so that a question reads and checks
// only the pages that it needs:
//
//   8 bytes    "REACHIX2", whose last byte is the version of the whole format
//   8 bytes    the size of the body
//   4 bytes    the stamp, which is a checksum of all that the body was made from
//   the rest   each page of the body, and then its 4-byte checksum. The last page may be shorter
//
// Numbers are little-endian. A checksum also covers the stamp and the page's position, so a page
// from elsewhere in the file, or from another index, is noticed too.
import crc
import io
import parallel
import system { Disk }

pub table Version | magic: Str | page_size: Size {
  first           | "REACHIX1" | 16_384
  second          | "REACHIX2" | 1024
}

const family = "REACHIX"
const header_size = 20
const checksum_size = 4

// A long read is made in steps that stay in the cache while they're checked.
const step_size = 1 << 17

pub data NotAnIndex {}
pub data Damaged {}

// Whether saving here would lose nothing but an index, of this version or another.
pub fn is_replaceable(path: Path) -> Bool {
  stat = io.stat(path) else return true
  if stat.size == 0 { return true }

  start = io.open(path).read_exact(0, min(stat.size, 16)) else return false
  begins_index(start) or has_sound_first_page(path)
}

// This knows a damaged index too. Its version is followed by the body's size, which has a zero
// byte, unless the file has lost all that follows.
fn begins_index(start: [u8]) -> Bool {
  rest = start.strip_prefix(family) else return false
  if not (rest.first() is some(version) and version.is_digit()) { return false }
  if rest.size == 1 { return true }

  // An input can have a zero byte too, but only after a system's colon and a comment's mark.
  (before_zero, some(_)) = rest.cut(0) else return false
  not (before_zero.has(':') and before_zero.has('#'))
}

fn has_sound_first_page(path: Path) -> Bool {
  var window = Window()
  window.move_to(open(path), 0, 1) catch NotAnIndex(_) | Damaged(_) { return false }
  true
}

// Saves the parts as one body. It replaces the file all at once, so a reader sees the old body or
// the new one.
pub fn save(path: Path, parts: [List<u8>], version: Version = :second) {
  claim before io.save_with(saved, _, _) { saved == path }
  claim never uses files except [io.save_with]

  stamp =
    crc.crc32c(0, parallel.map(parts, part => crc.crc32c(0, part).le_bytes().list()).flatten())
  body_size = parts.sum(part => Int(part.size))
  io.save_with(path, add => {
    add(concat([version.magic, u64(body_size).le_bytes(), stamp.le_bytes()]))
    var written = 0, checksum = first_checksum(stamp, 0)
    for part in parts {
      var rest = part[..]
      while not rest.is_empty() {
        contents = rest.first_items(version.page_size - written % version.page_size)
        rest = rest[contents.size..]
        add(contents)
        checksum = crc.crc32c(checksum, contents)
        written += contents.size
        if written % version.page_size == 0 or written == body_size {
          add(checksum.le_bytes())
          checksum = first_checksum(stamp, written / version.page_size)
        }
      }
    }
  })
}

fn first_checksum(stamp: u32, page: Size) -> u32 { crc.crc32c(stamp, u64(page).le_bytes()) }

pub type Pages {
  pub readonly version: Version,
  pub readonly body_size: Size,
  file: io.File,
  stamp: u32,
}

pub fn open(path: Path) -> Pages {
  file = io.open(path)
  header = file.read_exact(0, header_size) else fail NotAnIndex {}
  version = Version.all.first_where(known => header.starts_with(known.magic))
    else fail NotAnIndex {}

  body_size = Size.of(header.load_le64(8)) else fail Damaged {}
  page_count = body_size.ceil_div(version.page_size)
  if file.size() != header_size + body_size + page_count * checksum_size { fail Damaged {} }
  Pages { version, body_size, file, stamp: header.load_le32(16) }
}

// The pages that were read last, from `start` up to `end` of the body. Reusing its buffer matters,
// since fresh memory costs more than a read does.
pub type Window { start: Int = 0, end: Int = 0, buffer: List<u8> = [] }

pub fn Window.new() -> Window { Window {} }

pub inline fn Window.has(self, start: Int, end: Int) -> Bool { @start <= start <= end <= @end }

pub spec fn Window.shown(self, start: Int, end: Int) -> [u8] {
  if @start <= start <= end <= @start + @buffer.size {
    @buffer[start - @start..end - @start]
  } else {
    []
  }
}

// Whether what the window has is the body's.
pub spec fn Window.shows(self, body: [u8]) -> Bool {
  @start >= @end or (0 <= @start and @end <= body.size and body[@start..@end].is_prefix_of(@buffer))
}

// Whether each read that passed its checksums gave the body's bytes.
pub spec fn are_reads_of(body: [u8]) -> Bool {
  every Window.move_to(window, _, _, _) returned _ { window.shows(body) }
}

pub inline fn Window.part(self, start: Int, end: Int) -> edit [u8] {
  require @has(start, end)

  @buffer[start - @start..end - @start]
}

// Returns part of the body. If that takes a read, it also reads as far as `ahead`.
pub inline fn Window.read(edit self, pages: Pages, start: Int, end: Int, ahead: Int) -> edit [u8]
    fails Damaged | io.Error {
  if not @has(start, end) { @move_to(pages, start, max(end, ahead)) }
  if start > end { fail Damaged {} }
  @part(start, end)
}

// Moves the window over part of the body, having checked it. The bounds may come from the file.
pub fn Window.move_to(edit self, pages: Pages, start: Int, end: Int) fails Damaged | io.Error {
  claim if fails { self == old self or @start == @end }

  if not 0 <= start <= end <= pages.body_size { fail Damaged {} }
  page_size = pages.version.page_size
  @start = start - start % page_size
  @end = @start

  size = min(end.round_up(page_size), pages.body_size) - @start
  room = size + min(size, step_size).ceil_div(page_size) * checksum_size
  if @buffer.size < room {
    @buffer = List.filled(max(room, 2 * min(@buffer.size, step_size)), 0)
  }

  for at in 0..size by step_size {
    pages.read_step(@start + at, min(step_size, size - at), edit @buffer[at..])
  }

  @end = @start + size
}

// Reads whole pages into the buffer, and closes up the gaps that their checksums leave.
fn Pages.read_step(self, start: Size, size: Size, edit buffer: [u8]) fails Damaged | io.Error {
  page_size = @version.page_size
  first_page = start / page_size
  page_count = size.ceil_div(page_size)
  edit stored = buffer[..size + page_count * checksum_size]
  @read_stored(header_size + start + first_page * checksum_size, edit stored)

  for i in 0..page_count {
    at = i * (page_size + checksum_size)
    held = min(page_size, size - i * page_size)
    checksum = crc.crc32c(first_checksum(@stamp, first_page + i), stored[at..at + held])
    if stored.load_le32(at + held) != checksum { fail Damaged {} }
    stored.copy_items(at, i * page_size, held)
  }
}

// Unlike `File.read_at`, this never hands the read to another thread.
fn Pages.read_stored(self, at: Int, edit into: [u8]) fails Damaged | io.Error {
  var filled = 0
  while filled < into.size {
    match Disk.read_at(@file.handle, at + filled, edit into[filled..]) {
      :ok(0) => fail Damaged {}
      :ok(size) => filled += size
      :failed(reason) => fail @file.error(reason)
    }
  }
}
