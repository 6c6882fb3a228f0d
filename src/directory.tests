import sim
import system { FakeDisk }
import ./samples

with Fs, Disk, FileInfo, FileControl = FakeDisk.new()

fn directory_of(distinct: [Text], part_size: Size) -> Directory {
  Directory(samples.parsed(distinct.map(name => "{name}:\n").join("")).names, part_size)
}

fn expect_sorted_and_spelled(distinct: [Text], part_size: Size) {
  directory = directory_of(distinct, part_size)
  by_key = List.filled_by(distinct.size, id => id).sorted_by(id => directory.keys[id])
  expect by_key.map(id => distinct[id]) == distinct.sorted()

  padded = directory.cells.bytes + List.filled(cells.padding, u8(0))
  for id, key in directory.keys {
    cell = padded[key / keys_per_cell * cells.cell_size..]
    if cells.is_long(cell) {
      (start, end) = cells.long_bounds(cell)
      expect directory.cells.long_names[start..end] == distinct[id].bytes
      continue
    }

    for other in distinct.first_items(40).list() + [distinct[id]] {
      expect cells.is_spelled(cell, key, other, other.size) == (other == distinct[id])
      expect cells.is_spelled(cell, key, other.pad_end(99, 'a'), other.size)
        == (other == distinct[id])
    }
  }
}

test "a cell, worked by hand" {
  directory = directory_of(["db2", "db", "db10"], 8)
  expect directory.keys == [3, 1, 2]
  expect directory.cells.bytes[..11] == [5, 7, 7, 9, 10, 'd', 'b', '1', '0', '2', 0]
}

test "names with long shared beginnings are sorted, and read back" (count: u8) {
  var distinct = List<Text>()
  for _ in 0..count % 40 {
    parts =
      List.filled_by(1 + Sim.below(4), _ => sim.one_of(["a", "!", "é", "host-", "long".repeat(7)]))
    distinct.push_unique(parts.join(""))
  }

  expect_sorted_and_spelled(distinct, 1 + Sim.below(20))
}

test "names of every size around a cell's are read back" {
  expect_sorted_and_spelled(List.filled_by(70, i => "a".repeat(70 - i)), each(1, 100))
}

test "hundreds of short names are sorted" {
  expect_sorted_and_spelled(List.filled_by(600, i => "{i * 7 % 600}"), each(50, 1000))
}
