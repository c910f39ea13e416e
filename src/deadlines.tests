// Each round is the second at which it starts, and those at which a hold and a kick are then to
// end. A round takes 1 second and a poll 10. Returns the second at which the next round is due.
fn next_after(rounds: [(Int, Int?, Int?)]) -> Int {
  var deadlines = Deadlines.new()
  zero = Clock.monotonic()
  for (start, hold, kick) in rounds {
    started = zero + 1s * start
    (hold_end, kick_end) = (hold.map(at => zero + 1s * at), kick.map(at => zero + 1s * at))
    deadlines.note(Round { started, finished: started + 1s, hold_end, kick_end }, 10s)
  }

  (deadlines.earliest() - zero).seconds()
}

test "the fan is set again a poll after its line ends, or when a hold or a kick ends sooner" {
  expect next_after([(0, none, none)]) == 11 and next_after([(0, 30, 20)]) == 11
  expect next_after([(0, 5, 7)]) == 5 and next_after([(0, 7, 5)]) == 5
}

test "a round that only ends a kick doesn't put off the next poll, but any other does" {
  expect next_after([(0, none, 3), (3, none, none)]) == 11
  expect next_after([(0, none, 11), (11, none, none)]) == 22
  expect next_after([(0, 3, none), (3, none, none)]) == 14
  expect next_after([(0, none, 30), (3, none, 30)]) == 14
}
