// Times, powers and energies are whole numbers, so every total is exact. A microwatt for a
// microsecond is a picojoule.

// A year. With a time this small, the predictor's fixed-point sums fit in 64 bits.
pub const max_time = 365 * 24 * 3600 * 1_000_000

pub type Micros = Int where 0 <= it <= max_time
pub type Microwatts = Int where 0 <= it
pub type Picojoules = Int where 0 <= it
