const sticky = Fan { set: "fan", quiet_limit: 40, kick_speed: 70 }

// Asks for a speed each second, and shows what's sent. The fan refuses those that are marked "!".
fn sent(dues: Str, fan: Fan = sticky, limit: Percent = 100) -> Text {
  var kicker = Kicker.new(), now = Clock.monotonic(), speeds = List<Text>()
  for word in dues.words() {
    due = Percent(word.trim_suffix("!").to_int() else panic("that's a speed"))
    speed = kicker.speed(fan, due, limit, now)
    if not word.ends_with("!") { kicker.note_taken(fan, speed, now) }
    speeds.push("{speed}")
    now += 1s
  }

  speeds.join(" ")
}

test "a fan is kicked each time that it starts from rest, and only then" {
  expect sent("20 20 20 15 30") == "70 70 20 15 30"
  expect sent("0 0 20 20 20 0 1 1 1") == "0 0 70 70 20 0 70 70 1"
  expect sent("0 20 20", Fan { ..sticky, kick_speed: none }) == "0 20 20"
}

test "a kick runs its time whatever the fan is due, and gives way to a higher speed" {
  expect sent("20 0 0 20") == "70 70 0 70"
  expect sent("20 90 20") == "70 90 20"
  expect sent("90 20 20") == "90 70 20"
}

test "a speed that the fan refused neither starts a kick's time nor leaves it at rest" {
  expect sent("20! 20! 20! 20 20 20") == "70 70 70 70 70 20"
  expect sent("20! 0 0 0") == "70 70 70 0"
  expect sent("20 20! 20! 20") == "70 70 20 20"
  expect sent("20 20 0! 20") == "70 70 0 20"
}

test "a kick stops at the limit" {
  expect sent("20 100 20", limit: 40) == "40 100 20"
  expect sent("100 0 100 100", limit: 0) == "100 0 100 100"
}
