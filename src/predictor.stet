// Predicts the length of an idle stretch from the next timer and the interrupts that came before.
//
// A stretch that a timer ends says only that no interrupt came sooner. Counting it by its length
// would teach a plain histogram to expect short stretches even when the next timer is far away. So
// each bin holds a risk: the share of the stretches that got as far as that bin, and were
// interrupted there. A stretch updates only the bins that it reached.
import ./units { Micros }

const bin_count = 16
const first_bin_bits = 4  // The first bin ends at 16 us, and the ends double. The last has no end.
const certain = 1 << 16   // A risk of 1, in fixed point.
const decay = 8           // Each stretch replaces an eighth of what a bin remembers.

type Risk = Int where 0 <= it <= certain

data Bin {
  risk: Risk = 0,
  length: Micros = 0,  // a decaying mean of the stretches that were interrupted in this bin
}

// Returns how much of the chance that a stretch gets this far is lost to an interrupt here.
fn Bin.share_of(self, still_idle: Risk) -> Int { still_idle * @risk / certain }

// The step is rounded up, so that a value gets all the way to a target that stays put.
fn step_toward(value: Int, target: Int) -> Int {
  if value <= target {
    value + (target - value).ceil_div(decay)
  } else {
    value - (value - target).ceil_div(decay)
  }
}

fn Bin.update(edit self, length: Micros, was_interrupted_here: Bool) {
  // Old history fades out altogether, since no error is too small to shrink.
  claim if was_interrupted_here {
    has_decayed(old @length - length, @length - length)
      and has_decayed(certain - old @risk, certain - @risk)
  } else if old @length < length {
    has_decayed(old @risk, @risk)
  }

  if was_interrupted_here {
    @length = if @risk == 0 { length } else { step_toward(@length, length) }
    @risk = step_toward(@risk, certain)
  } else if @length < length {
    @risk = step_toward(@risk, 0)
  }
}

// Whether an error has lost at least an eighth of its size.
spec fn has_decayed(earlier: Int, later: Int) -> Bool { 8 * later.abs() <= 7 * earlier.abs() }

type Histogram { bins: [Bin; bin_count] = [Bin {}; bin_count] }

spec fn Histogram.has_no_empty_stretch(self) -> Bool {
  every bin in @bins { bin.risk == 0 or bin.length > 0 }
}

fn bin_of(length: Micros) -> Size {
  claim result < 16
  claim result == 0 or length >= 8 << result
  claim result == 15 or length < 16 << result

  min(u64(length >> first_bin_bits).bit_width(), bin_count - 1)
}

fn Histogram.expected_length(self, until_timer: Micros) -> Micros {
  claim result <= until_timer
  claim if @has_no_empty_stretch() and until_timer > 0 { result > 0 }

  var still_idle: Risk = certain, lost = 0
  for bin in @bins {
    invariant 0 <= lost <= (certain - still_idle) * until_timer

    interrupted = bin.share_of(still_idle)
    lost += interrupted * max(until_timer - bin.length, 0)
    still_idle -= interrupted
  }

  until_timer - lost / certain
}

fn Histogram.record(edit self, length: Micros, ending: Ending) {
  last = bin_of(length)
  for index in 0..bin_count {
    @bins[index].update(length, ending == :interrupt and index == last)
  }
}

pub type Ending = timer | interrupt

// There's a histogram for each way that the previous stretch can end. A timer often starts a
// request that's answered soon, while the answer is followed by quiet.
pub type Predictor { histograms: [Histogram; 2] = [Histogram {}; 2], previous: Ending = :timer }

pub fn Predictor.new() -> Predictor { Predictor {} }

pub spec fn Predictor.has_no_empty_stretch(self) -> Bool {
  every histogram in @histograms { histogram.has_no_empty_stretch() }
}

// A state's energy grows in a straight line once its transitions are over, so the mean length is
// enough to choose by.
pub fn Predictor.predict(self, until_timer: Micros) -> Micros {
  claim result <= until_timer
  claim if @has_no_empty_stretch() and until_timer > 0 { result > 0 }

  // It looks at 16 bins, whatever the history. test/steps.stet looks for other work that grows.
  claim Bin.share_of.calls.size == 16
  claim terminates
  claim never allocates
  claim never panics

  @histograms[Int(@previous)].expected_length(until_timer)
}

pub fn Predictor.learn(edit self, length: Micros, ending: Ending) {
  claim if (old self).has_no_empty_stretch() and length > 0 { @has_no_empty_stretch() }
  claim Bin.update.calls.size == 16
  claim terminates
  claim never allocates
  claim never panics

  @histograms[Int(@previous)].record(length, ending)
  @previous = ending
}
