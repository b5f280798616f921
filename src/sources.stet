// A source is all of a workload's lines that have one name. Sources are numbered in the byte order
// of their names, so that a run never has to look at a name.
pub const max_sources = 1000

pub const first_source = 0

pub type Source = Int where first_source <= it < first_source + max_sources
