// The kick that starts a fan from rest.
import server/scenarios { HostProcess, becomes_true, wait }
import /src/fake_shelf { FakeShelf, Shelf }
import /src/main { configure, fan_speeds, start_at, stop, with_shelf }

with Shelf = FakeShelf.new()

// The top board then reads this whatever the fan does. At 57 the fan is due a fifth of its limit.
fn set_top(degrees: F64) { Shelf.fix_reading("top", degrees) }

fn start_with_kick(time_of_day: Str, degrees: F64, seconds: Int = 2) -> HostProcess {
  configure("fan.kick_speed", 70)
  configure("fan.kick_seconds", seconds)
  set_top(degrees)
  start_at(time_of_day)
}

test "a fan is kicked at the start and after each rest, and the kick ends between polls"
    with scenarios {
  with_shelf(() => {
    process = start_with_kick("12:00", 57.0)
    wait(1900ms)
    expect Shelf.fan() == 70 and becomes_true(200ms, () => Shelf.fan() == 20)
    for degrees in [59.0, 50.0, 57.0] {
      set_top(degrees)
      wait(25s)
    }

    expect Shelf.fan_history() == [0, 70, 20, 40, 0, 70, 20] and stop(process) == 0
  })
}

test "a small drop is measured from what the fan was due, and not from its kick" with scenarios {
  (first, then, last) = each((61.8, 61.8, 68), (57.0, 56.8, 20))
  with_shelf(() => {
    process = start_with_kick("12:00", first, seconds: 35)
    wait(1s)
    set_top(then)
    wait(1m)
    expect Shelf.fan_history() == [0, 70, last] and stop(process) == 0
  })
}

test "a kick's time runs from when the fan takes it" with scenarios {
  (fault, taken) = each<(fake_shelf.Fault, Duration)>((:refused, 20s), (:lost, 20s), (:slow, 8s))
  with_shelf(() => {
    Shelf.break_line("fan", fault)
    process = start_with_kick("12:00", 57.0, seconds: 5)
    wait(taken - 3s)
    Shelf.mend_line("fan")
    wait(7900ms)
    expect Shelf.fan() == 70 and becomes_true(200ms, () => Shelf.fan() == 20)
    expect stop(process) == 0
  })
}

// Readings come at 8, 26 and 44 seconds, and the fan's polls at 8, 18, 28, 38 and 48.
test "a rise comes no later for a kick, whether that has ended or not" with scenarios {
  seconds = each(5, 10, 17, 25, 60)
  (degrees, speed, time) = each((64.0, 90, 28s), (85.0, 100, 26s))
  with_shelf(() => {
    Shelf.break_line("read top", :slow)
    process = start_with_kick("12:00", 57.0, seconds)
    wait(9s)
    set_top(degrees)
    wait(time - 9s + 100ms)
    expect Shelf.fan() == speed and stop(process) == 0
  })
}

test "in quiet hours a kick stops at the quiet limit, even one that began before them"
    with scenarios {
  (start, speeds) = each(("23:00", "0 40 8"), ("21:59:15", "0 70 40 8"))
  with_shelf(() => {
    process = start_with_kick(start, 57.0, seconds: 60)
    wait(44s)
    expect Shelf.fan() == 40
    wait(20s)
    expect fan_speeds() == speeds and stop(process) == 0
  })
}

test "the exit gives no kick, and doesn't wait for one" with scenarios {
  (degrees, speeds) = each((50.0, "0 40"), (57.0, "0 70 40"))
  with_shelf(() => {
    process = start_with_kick("12:00", degrees, seconds: 60)
    wait(5s)
    process.signal(:term)
    expect process.wait_for_exit(1s) == 0
    expect fan_speeds() == speeds
  })
}
