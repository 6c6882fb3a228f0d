// The questions that an index answers, whichever version wrote it. Systems go by their numbers.
import ./legacy/index as legacy
import ./listing
import ./paged { Paged }
import ./pages
import ./ranges { Range }

// `listing` needs no sort, but passes through a bitmap of all the systems, however few are down. So
// up to this many names are read one at a time, and sorted.
const most_to_sort = 200

pub type Index = first(legacy.Index) | second(Paged)

// The depth says roughly how much is upstream, if the index knows.
pub data System { number: u32, depth: u8 = 0 }

pub data Group {
  first_number: u32,
  member_count: u32,
  others_affected: u32,  // By the failure of any one member.
}

pub fn open(path: Path) -> Index {
  stored = pages.open(path)
  match stored.version {
    :first => :first(legacy.Index(stored))
    :second => :second(Paged(stored))
  }
}

pub fn Index.system_count(self) -> Size {
  match self {
    :first(index) => index.system_count
    :second(index) => index.layout.counts.systems
  }
}

// Returns the system with exactly this name.
pub fn Index.find(edit self, name: [u8]) -> System? {
  match edit self {
    :first(index) => System { number: try index.find(name) }
    :second(index) => index.find(name)
  }
}

pub fn Index.name_of(edit self, system: u32) -> List<u8> {
  match edit self {
    :first(index) => index.name_of(system)
    :second(index) => index.name_of(system)
  }
}

pub fn Index.group_of(edit self, system: u32) -> Group {
  match edit self {
    :first(index) => index.group_of(system)
    :second(index) => index.group_of(system)
  }
}

// Returns the first number of each group that the system's relies on directly. There may be a
// million, so a question asks this once for a group, however many of its names it has.
pub fn Index.suppliers_of(edit self, system: u32) -> List<u32> {
  match edit self {
    :first(index) => index.suppliers_of(system)
    :second(index) => index.suppliers_of(system)
  }
}

pub fn Index.count_others_affected(edit self, failed: u32) -> u32 {
  match edit self {
    :first(index) => index.count_others_affected(failed)
    :second(index) => index.count_others_affected(failed)
  }
}

// Whether all of the systems, in rising order, are down when one fails. A failure reaches the
// system that failed.
pub fn Index.reaches_all(edit self, failed: u32, systems: [u32]) -> Bool {
  match edit self {
    :first(index) => index.reaches_all(failed, systems)
    :second(index) => index.reaches_all(failed, systems)
  }
}

// Returns the ranges of all the systems that a failure reaches, in rising order.
pub fn Index.reached(edit self, failed: u32) -> List<Range> {
  match edit self {
    :first(index) => index.reached(failed)
    :second(index) => index.reached(failed)
  }
}

// Prints the names of the other systems that a failure reaches, in byte order.
pub fn Index.print_others_affected(edit self, failed: u32) {
  if edit self is :second(index) and index.count_others_affected(failed) > most_to_sort {
    return listing.print_others_affected(edit index, failed)
  }

  var names = List<List<u8>>()
  for range in @reached(failed) {
    for system in range.start..range.end {
      if system != failed { names.push(@name_of(system)) }
    }
  }

  names.sort()
  for name in names { Console.print(name.utf8_lossy()) }
}
