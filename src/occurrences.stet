// An input, once its names have ids, is a list of occurrences: one for each name on each line.

// Which system is named, and whether it starts its line or is one of that system's suppliers. There
// are millions, so each is packed as twice the system's id, plus 1 if it starts a line.
pub type Occurrence { packed: u32 }

pub inline fn Occurrence.new(system: u32, starts_line: Bool) -> Occurrence {
  require system < 1 << 31
  claim result.system() == system and result.starts_line() == starts_line

  Occurrence { packed: 2 * system + u32(starts_line) }
}

pub inline fn Occurrence.system(self) -> u32 { @packed / 2 }

pub inline fn Occurrence.starts_line(self) -> Bool { @packed % 2 == 1 }
