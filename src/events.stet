// A core's timers, or its interrupts, in order of time. A series is expanded only as it's read, so
// a longer run takes no more memory.
import random
import ./units { Micros }

// `work` is how long the event keeps its core busy.
pub data Event { at: Micros, work: Micros }

// An event that repeats before `until`. Each gap is the period, give or take up to `jitter`.
pub data Series {
  first: Event,
  period: Micros,
  until: Micros = units.max_time,
  jitter: Micros = 0,
  seed: Int = 0,
} where jitter < period and first.at < until

// Neither list has to be in order.
pub data Schedule { singles: List<Event> = [], series: List<Series> = [] }

type Cursor { at: Micros, series: Series, rng: random.Rng }

fn is_earlier(a: Cursor, b: Cursor) -> Bool { a.at < b.at }

pub type Feed {
  pub readonly next_at: Micros,  // This is `end` once there are no more events before it.
  pub readonly end: Micros,
  singles: List<Event>,  // latest first
  cursors: Heap<Cursor>,
}
  claim @next_at <= @end

pub fn Feed.new(schedule: Schedule, end: Micros) -> Feed {
  var singles = schedule.singles
  singles.sort_by_int(event => -event.at)
  starts = schedule.series.map(series => {
    Cursor { at: series.first.at, series, rng: random.new(series.seed) }
  })

  var feed = Feed { next_at: end, end, singles, cursors: Heap.of(starts, is_earlier) }
  feed.find_next()
  feed
}

fn Feed.find_next(edit self) {
  @next_at = min(@end, min(@singles.last()?.at else @end, @cursors.peek()?.at else @end))
}

// Removes the events that are due by now, and returns their total work. It's an i128 because a
// workload may ask for far more work than fits in the run.
pub fn Feed.take_due(edit self, now: Micros) -> i128 {
  claim result >= 0
  claim @next_at > now or @next_at == @end

  var work = i128(0)
  while @next_at <= now and @next_at < @end {
    work += @take_next()
    @find_next()
  }

  work
}

fn Feed.take_next(edit self) -> Micros {
  if @singles.last() is some(event) and event.at == @next_at {
    @singles.pop()
    return event.work
  }

  var cursor = @cursors.peek() else panic("the next event is a single or is in a series")
  series = cursor.series
  offset = if series.jitter == 0 { 0 } else { cursor.rng.between(-series.jitter, series.jitter) }
  following = cursor.at + series.period + offset
  if following < series.until {
    cursor.at = following
    @cursors.replace_first(cursor, is_earlier)
  } else {
    @cursors.pop(is_earlier)
  }

  series.first.work
}
