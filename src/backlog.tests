fn unwritten(edit backlog: Backlog) -> Text { backlog.take_all().utf8_lossy() }

test "a backlog that's just full has lost nothing" {
  var backlog = Backlog.new()
  backlog.add("one\n".repeat(capacity / 4 - 1))
  backlog.add("two\n")
  expect unwritten(edit backlog) == "one\n".repeat(capacity / 4 - 1) + "two\n"
}

test "however often it overflows, one line says so, and the others are whole" {
  var backlog = Backlog.new()
  backlog.add("the rest of a line\n")
  for _ in 0..each(1, 3) { backlog.add("a warning\n".repeat(capacity / 10)) }
  backlog.add("the latest\n")
  expect unwritten(edit backlog)
    == "the rest of a line\n{notice}{"a warning\n".repeat(capacity / 20)}the latest\n"
}

test "the notice gets a line of its own in a flood that has no line breaks" {
  var backlog = Backlog.new()
  for _ in 0..2 { backlog.add("x".repeat(capacity + 1)) }
  expect unwritten(edit backlog)
    == "{"x".repeat(longest_whole_line)}\n{notice}{"x".repeat(capacity / 2)}"
}

test "a reader that's behind is waited for only once, until it takes more" {
  var backlog = Backlog.new()
  for _ in 0..2 {
    backlog.add("x".repeat(capacity - 1))
    expect not backlog.would_start_dropping(1) and backlog.would_start_dropping(2)
    backlog.add("xx")
    expect not backlog.would_start_dropping(capacity)
    _ = backlog.take_all()
  }
}
