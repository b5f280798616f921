// The form that both input files share. A line has some words, then `key=value` fields in any
// order, and then perhaps a comment that begins with #.
import io
import ./units { Quantity }

pub data Invalid { message: Text }

pub fn invalid(take message: Text) -> Invalid { Invalid { message } }

// What gives the lines of one kind of file their meaning.
pub trait FileReader {
  type Contents
  add_line(edit self, edit line: Line) fails Invalid
  finish(take self) -> Self.Contents fails Invalid
}

const max_line_bytes = 4096  // before the newline
const byte_order_mark = "\u{feff}"

// Reads standard input if there's no path. A complaint gains the file's name, and the number of any
// line that it's about.
pub fn read_file<R: FileReader + Owned>(name: Str, path: Path?, take reader: R) -> R.Contents {
  var input = io.reader_or_stdin(path), number = 1
  _ = input.fill(byte_order_mark.size)
  has_mark = input.buffered().starts_with(byte_order_mark)
  too_long = "the line is over {max_line_bytes.with_commas()} bytes"
  input.each_line(max_line_bytes + 1, bytes => {
    // `each_line` leaves room for a newline, which the last line may lack, and drops any mark.
    dropped = if has_mark and number == 1 { byte_order_mark.size } else { 0 }
    if dropped + bytes.size > max_line_bytes { fail invalid(too_long) }
    read_line(edit reader, bytes)
    number += 1
  }) catch e {
    match e {
      Invalid(problem) => fail invalid("{name}:{number}: {problem.message}")
      io.Error { reason: :too_large, .. } => fail invalid("{name}:{number}: {too_long}")
      io.Error(other) => fail other
    }
  }

  reader.finish() catch e { fail invalid("{name}: {e.message}") }
}

// Passes on a line that has any words, and refuses it unless they're all read.
pub fn read_line<R: FileReader + Owned>(edit reader: R, bytes: [u8]) {
  var line = Line(bytes)
  if line.is_empty() { return }
  reader.add_line(edit line)
  line.expect_end()
}

// The words that haven't been read yet.
pub type Line { words: List<Str> }

fn Line.new(bytes: [u8]) -> Line {
  // What follows a carriage return looks like a line of its own, and a comment would hide it.
  if bytes.cut('\r').1 is some(rest) and rest.any(byte => byte != '\r') {
    fail invalid("a carriage return may only come at the end of a line")
  }

  text = bytes.cut('#').0.utf8() else fail invalid("the line isn't UTF-8")
  Line { words: text.words().list() }
}

fn Line.is_empty(self) -> Bool { @words.is_empty() }

pub fn Line.word(edit self, meaning: Str) -> Str {
  from self

  if @is_empty() or @words[0].has('=') { fail invalid("expected {meaning}") }
  @words.remove(0)
}

pub fn Line.field(edit self, key: Str) -> Str? {
  from self

  index = try @words.find_where(word => word.get(key.size) == '=' and word.starts_with(key))
  @words.remove(index)[key.size + 1..]
}

pub fn Line.optional(edit self, key: Str, quantity: Quantity) -> Int? {
  amount(try @field(key), quantity)
}

pub fn Line.required(edit self, key: Str, quantity: Quantity) -> Int {
  @optional(key, quantity) else fail invalid("{key}= is missing")
}

// Refuses whatever wasn't read, such as a field that's misspelled or given twice.
fn Line.expect_end(self) {
  if @words.first() is some(word) { fail invalid("didn't expect '{word}'") }
}

pub fn amount(text: Str, quantity: Quantity) -> Int {
  smallest = quantity.units[0]
  quantity.parse(text) catch problem {
    fail invalid(match problem {
      :malformed => "'{text}' should be a number with a unit ({quantity.units.join(", ")})"
      :too_fine => "'{text}' isn't a whole number of {smallest}"
      :too_large => "'{text}' is more than {quantity.most}{smallest}"
    })
  }
}

pub fn number(text: Str, meaning: Str, low: Int, high: Int) -> Int {
  if text.to_int() is some(value) and low <= value <= high { return value }
  fail invalid("{meaning} should be from {low} to {high}, not '{text}'")
}
