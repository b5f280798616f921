test "fields are found by their whole key, in any order" {
  var line = Line("  task\tatom=1s at=2ms # until=3s")
  expect line.word("a keyword") == "task"
  expect line.required("at", units.time) == 2000
  expect line.required("until", units.time) fails Invalid { message: "until= is missing" }
  expect line.word("a name") fails Invalid { message: "expected a name" }
  expect line.expect_end() fails Invalid { message: "didn't expect 'atom=1s'" }
}

expect Line(each("", " ", "# a comment")).is_empty()
expect Line([0xff]) fails Invalid { message: "the line isn't UTF-8" }
