// Reads a workload, whose lines may come in any order. README.md gives the format.
import ./core { Load }
import ./events { Event, Schedule, Series }
import ./limits { Task }
import ./simulation { Workload }
import ./syntax { Line, invalid }
import ./units { Micros, max_time, time }

pub type Reader { loads: List<Load>, length: Micros? = none, series_count: Int = 0 }

pub fn Reader.new(core_count: Size) -> Reader { Reader { loads: List.filled(core_count, Load {}) } }

pub fn Reader.add_line(edit self, bytes: [u8]) {
  var line = Line(bytes)
  if line.is_empty() { return }
  match line.word("a keyword") {
    "interrupt" => {
      index = @read_core(edit line)
      read_events(edit line, edit @loads[index].interrupts, edit @series_count)
    }
    "timer" => {
      index = @read_core(edit line)
      read_events(edit line, edit @loads[index].timers, edit @series_count)
    }
    "task" => {
      index = @read_core(edit line)
      @loads[index].tasks.push(read_task(edit line))
    }
    "run" => @read_length(edit line)
    else => fail invalid("expected run, task, timer or interrupt")
  }

  line.expect_end()
}

fn Reader.read_length(edit self, edit line: Line) {
  if @length is not none { fail invalid("there's already a 'run' line") }
  length = syntax.amount(line.word("the run's length"), time)
  if length == 0 { fail invalid("the run has to last at least 1us") }
  @length = length
}

fn Reader.read_core(self, edit line: Line) -> Size {
  text = line.field("core") else fail invalid("core= is missing")
  syntax.number(text, "core=", 0, @loads.size - 1)
}

fn read_task(edit line: Line) -> Task {
  limit = line.required("limit", time)
  (start, until) = read_span(edit line)
  Task { limit, start, until }
}

// Returns `at` and `until`, which default to the whole run.
fn read_span(edit line: Line) -> (Micros, Micros) {
  at = line.optional("at", time) else 0
  until = line.optional("until", time) else return (at, max_time)
  if until <= at { fail invalid("until= has to be later than at=") }
  (at, until)
}

fn read_events(edit line: Line, edit schedule: Schedule, edit series_count: Int) {
  work = line.required("work", time)
  period = line.optional("every", time) else {
    schedule.singles.push(Event { at: line.required("at", time), work })
    return
  }

  (at, until) = read_span(edit line)
  jitter = line.optional("jitter", time) else 0
  if period == 0 { fail invalid("every= has to be at least 1us") }
  if jitter >= period { fail invalid("jitter= has to be less than every=") }

  // Each series has its own seed, so that two alike don't jitter in step.
  seed = series_count
  series_count += 1
  if at == max_time { return }  // Every run has ended by then.
  schedule.series.push(Series { first: Event { at, work }, period, until, jitter, seed })
}

pub fn Reader.finish(take self) -> Workload {
  length = @length else fail invalid("there's no 'run' line")
  Workload { length, loads: @loads }
}
