import ./samples { chip_text, sample_chip }

fn parse(text: Str) -> (Chip, Size) {
  var reader = Reader()
  for line in text.lines() { syntax.read_line(edit reader, line) }
  reader.finish()
}

fn refusal(text: Str) -> Text {
  _ = parse(text) catch e { return e.message }
  "accepted"
}

test "a chip is read" { expect parse(chip_text) == (sample_chip(), 2) }

test "a chip that's incomplete, malformed or out of order is refused" {
  expect refusal("") == "there's no 'cores' line"
  expect refusal("cores 1 busy=0 awake=0") == "there's no 'cluster' line"
  expect refusal("cores 1 busy=0") == "awake= is missing"
  expect refusal("cores 0") == "the number of cores should be from 1 to 1024, not '0'"
  expect refusal("core-state nap") == "the 'cores' line has to come first"
  expect refusal("cluster-state down") == "the 'cluster' line has to come first"
  expect refusal("cluster awake=0\ncluster-state a\u{1b}") == "the name can't be printed"
  expect refusal("run 1s") == "expected cores, core-state, cluster or cluster-state"
}

test "a line that clashes with those above is refused" {
  free = "entry=0 exit=0 transition=0"
  expect refusal("{chip_text}\ncores 1") == "there's already a 'cores' line"
  expect refusal("{chip_text}\ncluster") == "there's already a 'cluster' line"
  expect refusal("{chip_text}\ncore-state off power=0 {free}")
    == "there's already a state named 'off'"
  expect refusal("{chip_text}\ncore-state hot power=10uW {free}")
    == "'hot' has to draw less power than the state before it"
  expect refusal("{chip_text}\ncore-state cold power=0 {free} needs=off")
    == "didn't expect 'needs=off'"
  expect refusal("{chip_text}\ncluster-state cold needs=down")
    == "no core state above is named 'down'"
}
