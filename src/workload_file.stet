// Reads a workload, whose lines may come in any order. README.md gives the format.
import ./core { Load }
import ./events { Event, Schedule, Series }
import ./limits { Task }
import ./simulation { Workload }
import ./sources { Source, first_source, max_sources }
import ./syntax { FileReader, Line, invalid }
import ./units { Micros, max_time, time }

pub type Reader {
  loads: List<Load>,
  length: Micros? = none,
  series_count: Int = 0,
  sources: Map<Text, Source> = Map(),  // numbered as they come, until `finish`
}

pub Reader is FileReader {
  fn add_line(edit self, edit line: Line) {
    match line.word("a keyword") {
      "interrupt" => {
        (index, source) = (@read_core(edit line), @read_source(edit line, "interrupt"))
        read_events(edit line, source, edit @loads[index].interrupts, edit @series_count)
      }
      "timer" => {
        (index, source) = (@read_core(edit line), @read_source(edit line, "timer"))
        read_events(edit line, source, edit @loads[index].timers, edit @series_count)
      }
      "task" => {
        (index, source) = (@read_core(edit line), @read_source(edit line, "task"))
        @loads[index].tasks.push(read_task(edit line, source))
      }
      "run" => @read_length(edit line)
      else => fail invalid("expected run, task, timer or interrupt")
    }
  }

  fn finish(take self) -> Workload {
    length = @length else fail invalid("there's no 'run' line")
    var names = Map<Source, Text>(), ranks = List.filled(@sources.size, Source(first_source))
    for index, (name, source) in @sources.map((name, source) => (name, source)).sorted() {
      names[first_source + index] = name
      ranks[source - first_source] = first_source + index
    }

    for edit load in @loads { renumber(edit load, source => ranks[source - first_source]) }
    Workload { length, loads: @loads, names }
  }
}

pub fn Reader.new(core_count: Size) -> Reader { Reader { loads: List.filled(core_count, Load {}) } }

fn Reader.read_length(edit self, edit line: Line) {
  if @length is not none { fail invalid("there's already a 'run' line") }
  length = syntax.amount(line.word("the run's length"), time)
  if length == 0 { fail invalid("the run has to last at least 1us") }
  @length = length
}

fn Reader.read_core(self, edit line: Line) -> Size {
  text = line.field("core") else fail invalid("core= is missing")
  syntax.number(text, "core=", 0, @loads.size - 1)
}

fn Reader.read_source(edit self, edit line: Line, keyword: Str) -> Source {
  name = line.field("name") else keyword
  if @sources.get(name) is some(known) { return known }
  if not is_name(name) {
    fail invalid("name= should be a letter and then up to 31 letters, digits, - or _, not '{name}'")
  }

  source = Source.of(first_source + @sources.size) else fail invalid(
    "'{name}' is one too many, since there may be {max_sources.with_commas()} sources"
  )
  @sources[name] = source
  source
}

fn is_name(text: Str) -> Bool {
  1 <= text.size <= 32
    and text[0].is_letter()
    and text.bytes.all(byte => byte.is_letter() or byte.is_digit() or byte is '-' | '_')
}

fn read_task(edit line: Line, source: Source) -> Task {
  limit = line.required("limit", time)
  (start, until) = read_span(edit line)
  Task { limit, start, until, source }
}

// Returns `at` and `until`, which default to the whole run.
fn read_span(edit line: Line) -> (Micros, Micros) {
  at = line.optional("at", time) else 0
  until = line.optional("until", time) else return (at, max_time)
  if until <= at { fail invalid("until= has to be later than at=") }
  (at, until)
}

fn read_events(edit line: Line, source: Source, edit schedule: Schedule, edit series_count: Int) {
  work = line.required("work", time)
  period = line.optional("every", time) else {
    schedule.singles.push(Event { at: line.required("at", time), work, source })
    return
  }

  (at, until) = read_span(edit line)
  jitter = line.optional("jitter", time) else 0
  if period == 0 { fail invalid("every= has to be at least 1us") }
  if jitter >= period { fail invalid("jitter= has to be less than every=") }

  // Each series has its own seed, so that two alike don't jitter in step.
  seed = series_count
  series_count += 1
  if at == max_time { return }  // Every run has ended by then.
  schedule.series.push(Series { first: Event { at, work, source }, period, until, jitter, seed })
}

fn renumber(edit load: Load, rank: fn(Source) -> Source) {
  for edit task in load.tasks { task.source = rank(task.source) }
  renumber_events(edit load.timers, rank)
  renumber_events(edit load.interrupts, rank)
}

fn renumber_events(edit schedule: Schedule, rank: fn(Source) -> Source) {
  for edit event in schedule.singles { event.source = rank(event.source) }
  for edit series in schedule.series { series.first.source = rank(series.first.source) }
}
