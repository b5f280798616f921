// A source is all of a workload's lines that have one name. Sources are numbered in the byte order
// of their names, so that a run never has to look at a name.
import ./units { Micros }

pub const max_sources = 1000

// The two causes that aren't sources, (end) and (governor), come first in byte order too.
pub const run_end = 0
pub const own_timer = 1
pub const first_source = 2
pub const cause_count = first_source + max_sources

// What an idle stretch is charged to.
pub type Cause = Int where 0 <= it < cause_count
pub type Source = Int where first_source <= it < cause_count

pub data UnknownSource { name: Text }

pub fn find_source(names: Map<Source, Text>, name: Str) -> Source {
  for source, known in names {
    if known == name { return source }
  }

  fail UnknownSource { name }
}

// Something that could end a stretch, and when.
pub data Due { at: Micros, cause: Cause }

// In a tie, the first in byte order comes first.
pub fn Due.is_before(self, other: Due) -> Bool {
  @at < other.at or (@at == other.at and @cause < other.cause)
}

pub fn Due.or_sooner(self, other: Due) -> Due {
  if other.is_before(self) { other } else { self }
}
