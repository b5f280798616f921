// Follows the tightest wakeup limit among a core's current tasks.
import ./sources { Due, Source, first_source, run_end }
import ./units { Micros, max_time }

// A task is current from `start` up to, but not including, `until`.
pub data Task {
  limit: Micros,
  start: Micros = 0,
  until: Micros = max_time,
  source: Source = first_source,
}

// A limit, and the time at which it has to be looked up again.
pub data Window { limit: Micros, until: Micros }

// Whether `limit` is tight enough for every task that's current at any time in start..until.
pub spec fn respects(tasks: [Task], limit: Int, start: Int, until: Int) -> Bool {
  every task in tasks {
    if task.start < until and start < task.until { limit <= task.limit }
  }
}

spec fn Task.is_current(self, now: Int) -> Bool { @start <= now < @until }

// Whether this is the least limit among the current tasks, or `max_time` if there are none.
pub spec fn is_limit_at(tasks: [Task], now: Int, limit: Int) -> Bool {
  every task in tasks {
    if task.is_current(now) { limit <= task.limit }
  } and (limit == max_time or tasks.any(task => task.is_current(now) and task.limit == limit))
}

// Whether a task starts at this time, or the last of the current tasks that have this limit ends.
spec fn changes_at(tasks: [Task], now: Int, limit: Int, time: Int) -> Bool {
  time == max_time
    or tasks.any(task => task.start == time)
    or (tasks.any(task => task.is_current(now) and task.limit == limit and task.until == time)
      and every task in tasks {
        if task.is_current(now) and task.limit == limit { task.until <= time }
      })
}

// Whether this is the one window that the tasks give at this time.
pub spec fn Window.is_for(self, tasks: [Task], now: Int) -> Bool {
  opaque
  is_limit_at(tasks, now, @limit)
    and @until > now
    and changes_at(tasks, now, @limit, @until)
    and every time in now + 1..@until { not changes_at(tasks, now, @limit, time) }
}

// `is_for` leaves no choice of window, so a claim that uses it leaves no way for an interrupt to
// sway a core's limit or its next timer. Nothing needs to call this lemma.
pub proof fn window_is_unique(tasks: [Task], now: Int, a: Window, b: Window) {
  require a.is_for(tasks, now), b.is_for(tasks, now)
  claim a == b
}

// Of two equal limits, the one that lasts longer comes first, which saves a wakeup.
fn is_tighter(a: Task, b: Task) -> Bool {
  if a.limit != b.limit { return a.limit < b.limit }
  if a.until != b.until { return a.until > b.until }
  a.source < b.source
}

pub type Limits {
  pub readonly tasks: List<Task>,
  pub readonly now: Micros = 0,
  started: Size = 0,             // how many of the tasks
  current: Heap<Task> = Heap(),  // A task that has ended stays until it comes to the top.
} where started <= tasks.size
  claim every i in 0..@tasks.size {
    every j in i..@tasks.size { @tasks[i].start <= @tasks[j].start }
  }
  claim is_heap(@current.items(), is_tighter)
  claim every task in @tasks[..@started] { task.until <= @now or @current.items().has(task) }
  claim every task in @current.items() { @tasks.has(task) and task.start <= @now }
  claim every task in @tasks[..@started] { task.start <= @now }

pub fn Limits.new(tasks: [Task]) -> Limits {
  claim is_permutation(result.tasks, tasks) and result.now == 0

  Limits { tasks: tasks.sorted_by(task => (task.start, task.source)) }
}

// Returns the limit that's in force now. It holds until a task starts, or the tightest one ends.
pub fn Limits.advance(edit self, now: Micros) -> Window {
  require @now <= now < max_time
  claim respects(@tasks, result.limit, now, result.until)
  claim result.is_for(@tasks, now)
  claim result.until > now and @now == now and @tasks == old @tasks

  @now = now
  while @started < @tasks.size and @tasks[@started].start <= now {
    @current.push(@tasks[@started], is_tighter)
    @started += 1
  }

  while @current.peek() is some(task) and task.until <= now { @current.pop(is_tighter) }

  Window { limit: @current.peek()?.limit else max_time, until: @next_change().at }
}

// Returns what ends the window that `advance` last gave. No run goes on beyond `max_time`.
pub fn Limits.next_change(self) -> Due {
  var first = Due { at: max_time, cause: run_end }
  if @tasks.get(@started) is some(next) {
    first = first.or_sooner(Due { at: next.start, cause: next.source })
  }

  if @current.peek() is some(tightest) {
    first = first.or_sooner(Due { at: tightest.until, cause: tightest.source })
  }

  first
}
