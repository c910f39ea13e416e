// The fan's speed, by day and by night, and when boards or the fan don't answer.
import server/scenarios { becomes_true, consistently, start_command, wait }
import /src/fake_shelf { FakeShelf, Shelf }
import /src/main { configure, fan_speeds, set_clock, start_at, stop, with_shelf }

with Shelf = FakeShelf.new()

test "the fan rises from its least speed as a board warms, and ignores a small drop"
    with scenarios {
  with_shelf(() => {
    configure("fan.quiet_limit", 80)
    configure("fan.min_speed", 20)
    process = start_at("23:00")
    for degrees in [50.0, 60.0, 59.5, 58.0] {
      Shelf.fix_reading("top", degrees)
      wait(30s)
    }

    expect Shelf.fan_history() == [0, 20, 50, 38] and stop(process) == 0
  })
}

test "by day the fan is enough, and no job loses time" with scenarios {
  with_shelf(() => {
    Shelf.set_base("top", 73)
    process = start_at("12:00")
    wait(5m)
    expect stop(process) == 0 and Shelf.job_history().is_empty()
  })
}

test "the fan is back under its limit before quiet hours begin" with scenarios {
  with_shelf(() => {
    Shelf.set_base("top", 76)
    process = start_at("21:59")
    wait(20s)
    expect Shelf.fan() == 100
    wait(39s)
    expect consistently(1m, () => Shelf.fan() == 40)
    expect stop(process) == 0
  })
}

test "quiet hours are in local time" with scenarios {
  with_shelf(() => {
    Shelf.set_base("top", 76)
    set_clock("12:00")
    process = start_command("TZ=NZST-12 run shelf.json")
    wait(20s)
    expect stop(process) == 0 and Shelf.fan_history() == [0, 40]
  })
}

test "a critical board gets the whole fan at night, for as long as it's critical" with scenarios {
  with_shelf(() => {
    process = start_at("23:00")
    wait(15s)
    Shelf.set_base("low", 95)
    expect becomes_true(7s, () => Shelf.fan() == 100)
    Shelf.set_base("low", 75)
    expect becomes_true(12s, () => Shelf.fan() == 40)
    expect stop(process) == 0 and process.stderr().contains(`"low" is critical`)
  })
}

test "one missed poll doesn't set off the fan, but a silent board does" with scenarios {
  fault = each(fake_shelf.Fault.refused, :hangs)
  with_shelf(() => {
    process = start_at("23:00")
    wait(5s)
    Shelf.break_line("read low", fault)
    wait(10s)
    Shelf.mend_line("read low")
    wait(1m)
    expect Shelf.fan_history() == [0]

    Shelf.break_line("read low", fault)
    expect becomes_true(51s, () => Shelf.fan() == 100)
    Shelf.mend_line("read low")
    expect becomes_true(22s, () => Shelf.fan() == 0)
    expect stop(process) == 0
  })
}

test "at the start, a board that hangs doesn't keep the fan from a critical one" with scenarios {
  with_shelf(() => {
    Shelf.break_line("read low", :hangs)
    Shelf.set_base("top", 120)
    process = start_at("23:00")
    expect becomes_true(1s, () => Shelf.fan() == 100) and stop(process) == 0
  })
}

test "a slow first reading doesn't set off the fan, even if the governor is stopped"
    with scenarios {
  (time, speeds) = each((2s, "0"), (30s, "0 40"))
  with_shelf(() => {
    Shelf.break_line("read low", :slow)
    process = start_at("23:00")
    wait(time)
    expect stop(process) == 0 and fan_speeds() == speeds
  })
}

test "a fan that fails is tried again, and reported once" with scenarios {
  with_shelf(() => {
    Shelf.set_base("top", 72)
    Shelf.break_line("fan", :refused)
    process = start_at("23:00")
    wait(35s)
    Shelf.mend_line("fan")
    expect becomes_true(11s, () => Shelf.fan() == 40)
    expect stop(process) == 0 and process.stderr().count("can't set the fan") == 1
  })
}

test "on exit the fan is left at its quiet limit, unless a board is critical" with scenarios {
  (base, parked) = each((50, 40), (76, 40), (120, 100))
  with_shelf(() => {
    Shelf.set_base("top", base)
    process = start_at("12:00")
    wait(5s)
    expect stop(process) == 0 and Shelf.fan() == parked
  })
}
