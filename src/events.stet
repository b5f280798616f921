// A core's timers, or its interrupts, in order of time. A series is expanded only as it's read, so
// a longer run takes no more memory.
import random
import ./sources { Due, Source, cause_count, first_source, run_end }
import ./units { Micros }

// `work` is how long the event keeps its core busy.
pub data Event { at: Micros, work: Micros, source: Source = first_source }

fn Event.due(self) -> Due { Due { at: @at, cause: @source } }

// An event that repeats before `until`. Each gap is the period, give or take up to `jitter`.
pub data Series {
  first: Event,
  period: Micros,
  until: Micros = units.max_time,
  jitter: Micros = 0,
  seed: Int = 0,
} where jitter < period and first.at < until

// Neither list has to be in order.
pub data Schedule { singles: List<Event> = [], series: List<Series> = [] }

// A series has its own seed, so those that stay keep their jitter.
pub fn Schedule.leave_out(edit self, sources: Set<Source>) {
  claim @is_rest_of(old self, sources)

  @singles.retain(event => not sources.has(event.source))
  @series.retain(series => not sources.has(series.first.source))
}

// What the schedule means: whether one of its events happens at this time.
pub spec fn Schedule.has_event_at(self, time: Int) -> Bool {
  @singles.any(event => event.at == time) or @series.any(series => Cursor(series).reaches(time))
}

// Whether the source has an event at this time, with this much work.
spec fn Schedule.has_event(self, source: Source, time: Int, work: Int) -> Bool {
  @singles.any(event => event.source == source and event.at == time and event.work == work)
    or @series.any(series => {
      series.first.source == source and series.first.work == work and Cursor(series).reaches(time)
    })
}

// Whether these sources' events are gone from the whole, and every other is just where it was.
pub spec fn Schedule.is_rest_of(self, whole: Schedule, left_out: Set<Source>) -> Bool {
  every source: Source, time: Int, work: Int {
    @has_event(source, time, work)
      == (whole.has_event(source, time, work) and not left_out.has(source))
  }
}

// One event of a series.
type Cursor { at: Micros, series: Series, rng: random.Rng }

fn Cursor.new(series: Series) -> Cursor {
  Cursor { at: series.first.at, series, rng: random.new(series.seed) }
}

// Returns the series' next event, or none after its last.
fn Cursor.following(self) -> Cursor? {
  // `has_event_at` calls this too, so these pin down all but the jitter that's drawn.
  claim if result is some(next) {
    (next.at - @at - @series.period).abs() <= @series.jitter
      and next.at < @series.until
      and next.series == @series
  }

  claim if result is none { @at + @series.period + @series.jitter >= @series.until }

  var rng = @rng
  offset = if @series.jitter == 0 { 0 } else { rng.between(-@series.jitter, @series.jitter) }
  at = @at + @series.period + offset
  if at < @series.until { Cursor { at, series: @series, rng } } else { none }
}

// Whether this event or a later one of its series happens at this time.
spec fn Cursor.reaches(self, time: Int) -> Bool {
  decreases max(time - @at, 0)
  claim if result { time >= @at }

  if time <= @at { return time == @at }
  next = @following() else return false
  next.reaches(time)
}

// Without jitter, a series has an event at each multiple of its period, and at no other time.
pub proof fn steady_series_repeats(series: Series, time: Int) {
  require series.jitter == 0
  claim Schedule { series: [series] }.has_event_at(time)
    == (series.first.at <= time < series.until and (time - series.first.at) % series.period == 0)

  steady_cursor_repeats(Cursor(series), time)
}

proof fn steady_cursor_repeats(cursor: Cursor, time: Int) {
  require cursor.series.jitter == 0, cursor.at < cursor.series.until
  decreases max(time - cursor.at, 0)
  claim cursor.reaches(time)
    == (cursor.at <= time < cursor.series.until and (time - cursor.at) % cursor.series.period == 0)

  if time > cursor.at and cursor.following() is some(next) { steady_cursor_repeats(next, time) }
}

fn Cursor.due(self) -> Due { Due { at: @at, cause: @series.first.source } }

fn is_earlier(a: Cursor, b: Cursor) -> Bool { a.due().is_before(b.due()) }

// The events that haven't been taken yet.
type Pending {
  singles: List<Event>,  // latest first, by `Due.is_before`
  cursors: Heap<Cursor>,
}
  claim every i in 0..@singles.size {
    every j in i..@singles.size { @singles[i].at >= @singles[j].at }
  }
  claim is_heap(@cursors.items(), is_earlier)

spec fn Pending.has_event_at(self, time: Int) -> Bool {
  @singles.any(event => event.at == time)
    or @cursors.items().count(cursor => cursor.reaches(time)) > 0
}

fn Pending.new(schedule: Schedule) -> Pending {
  claim every time: Int { result.has_event_at(time) == schedule.has_event_at(time) }

  var singles = schedule.singles
  singles.sort_by_int(event => -(event.at * cause_count + event.source))
  Pending { singles, cursors: Heap.of(schedule.series.map(series => Cursor(series)), is_earlier) }
}

// Whether the first event is at `at`, or else `at` is `end` and there's no event before it.
spec fn Pending.starts_at(self, at: Int, end: Int) -> Bool {
  (at == end or @has_event_at(at)) and every time: Int {
    if @has_event_at(time) { at <= time }
  }
}

fn Pending.first_before(self, end: Micros) -> Micros {
  claim result <= end and @starts_at(result, end)

  min(end, min(@singles.last()?.at else end, @cursors.peek()?.at else end))
}

// Removes one of the first events, which are due `at` this time, and returns it.
fn Pending.take_first(edit self, at: Micros) -> Event {
  proved require @starts_at(at, at + 1)
  claim every time: Int {
    if time != at { @has_event_at(time) == (old self).has_event_at(time) }
  }

  if @singles.last() is some(event) and event.at == at {
    @singles.pop()
    return event
  }

  cursor = @cursors.peek() else panic("the next event is a single or is in a series")

  // No single is due, so the event that is has to be the one at the top of the heap.
  prove if @singles.last() is some(event) { @has_event_at(event.at) and event.at > at }
  prove @has_event_at(cursor.at)
  prove cursor.at == at

  taken = Event { ..cursor.series.first, at }
  if cursor.following() is some(next) {
    @cursors.replace_first(next, is_earlier)
  } else {
    @cursors.pop(is_earlier)
  }

  taken
}

pub type Feed {
  pub readonly next_at: Micros,  // This is `end` once there are no more events before it.
  pub readonly end: Micros,
  pub readonly schedule: ProofOnly<Schedule>,
  pub readonly taken_until: ProofOnly<Int> = proof_only(-1),
  pending: Pending,
}
  // `next_at` is the schedule's first event after those that have been taken.
  claim @next_at <= @end
  claim @next_at == @end or (@next_at > @taken_until and @schedule.has_event_at(@next_at))
  claim every time: Int {
    if time > @taken_until and @schedule.has_event_at(time) { @next_at <= time }
  }

  claim @pending.starts_at(@next_at, @end)
  claim every time: Int {
    if time > @taken_until { @pending.has_event_at(time) == @schedule.has_event_at(time) }
  }

pub fn Feed.new(schedule: Schedule, end: Micros) -> Feed {
  claim result.schedule == schedule and result.end == end and result.taken_until == -1

  pending = Pending(schedule)
  Feed { next_at: pending.first_before(end), end, schedule: proof_only(schedule), pending }
}

// Returns the first event that hasn't been taken, or else the run's end.
pub fn Feed.next_due(self) -> Due {
  var first = Due { at: @end, cause: run_end }
  if @pending.singles.last() is some(event) { first = first.or_sooner(event.due()) }
  if @pending.cursors.peek() is some(cursor) { first = first.or_sooner(cursor.due()) }
  first
}

// Removes the events that are due by now, passes each to `observe`, and returns their total work.
// It's an i128 because a workload may ask for far more work than fits in the run.
pub fn Feed.take_due(edit self, now: Micros, observe: fn(Event)) -> i128 {
  claim result >= 0
  claim @taken_until == max(old @taken_until, now)
  claim @schedule == old @schedule and @end == old @end

  var work = i128(0)
  while @next_at <= now and @next_at < @end {
    invariant @next_at == @end or @next_at > @taken_until or now > @taken_until
    invariant every time: Int {
      if time > max(@taken_until, now) {
        @pending.has_event_at(time) == @schedule.has_event_at(time)
      }
    }

    event = @pending.take_first(@next_at)
    observe(event)
    work += event.work
    @next_at = @pending.first_before(@end)
  }

  @taken_until = proof_only(max(@taken_until, now))
  work
}
