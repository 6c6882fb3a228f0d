// Keeps a body of bytes in a file, in pages with checksums, so that a question reads and checks
// only the pages that it needs:
//
//   8 bytes    "REACHIX1", whose last byte is the version of the whole format
//   8 bytes    the size of the body
//   4 bytes    the stamp, which is the CRC-32C of the whole body
//   the rest   each 16 KiB of the body, and then its 4-byte checksum. The last page may be shorter
//
// Numbers are little-endian. A checksum also covers the stamp and the page's position, so a page
// from elsewhere in the file, or from another index, is noticed too.
import crc
import io

const magic = "REACHIX1"
const header_size = 20
const page_size = 1 << 14
const checksum_size = 4

pub data NotAnIndex {}
pub data Damaged {}

// Whether saving here would lose nothing but an index, of this version or another.
pub fn is_replaceable(path: Path) -> Bool {
  stat = io.stat(path) else return true
  family = magic.bytes[..magic.size - 1]
  stat.size == 0 or io.open(path).read_exact(0, family.size) is some(start) and start == family
}

// Replaces the file all at once, so a reader sees the old body or the new one.
pub fn save(path: Path, body: [u8]) {
  stamp = crc.crc32c(0, body)
  io.save_with(path, add => {
    add(concat([magic, u64(body.size).le_bytes(), stamp.le_bytes()]))
    for page in 0..body.size.ceil_div(page_size) {
      contents = body.chunk_up_to(page, page_size)
      add(contents)
      add(checksum(stamp, page, contents).le_bytes())
    }
  })
}

pub type Pages {
  file: io.File,
  stamp: u32,
  body: List<u8>,  // The system gives this memory only where a page is loaded.
  is_loaded: List<Bool>,
}

pub fn open(path: Path) -> Pages {
  file = io.open(path)
  header = file.read_exact(0, header_size) else fail NotAnIndex {}
  if not header.starts_with(magic) { fail NotAnIndex {} }

  body_size = Size.of(header.load_le64(8)) else fail Damaged {}
  page_count = body_size.ceil_div(page_size)
  if file.size() != header_size + body_size + page_count * checksum_size { fail Damaged {} }

  Pages {
    file,
    stamp: header.load_le32(16),
    body: List.filled(body_size, u8(0)),
    is_loaded: List.filled(page_count, false),
  }
}

// Returns part of the body, having checked it. The bounds may come from the file itself.
pub fn Pages.read(edit self, start: Int, end: Int) -> edit [u8] fails Damaged | io.Error {
  if not 0 <= start <= end <= @body.size { fail Damaged {} }
  for page in start / page_size..end.ceil_div(page_size) {
    if not @is_loaded[page] { @load(page) }
  }

  @body[start..end]
}

fn Pages.load(edit self, page: Size) {
  start = page * page_size
  size = min(page_size, @body.size - start)
  at = header_size + page * (page_size + checksum_size)
  stored = @file.read_exact(at, size + checksum_size) else fail Damaged {}
  if stored.load_le32(size) != checksum(@stamp, page, stored[..size]) { fail Damaged {} }

  @body[start..start + size].copy_from(stored[..size])
  @is_loaded[page] = true
}

fn checksum(stamp: u32, page: Size, contents: [u8]) -> u32 {
  crc.crc32c(crc.crc32c(stamp, u64(page).le_bytes()), contents)
}
