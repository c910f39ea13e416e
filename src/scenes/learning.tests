// What's learned from pauses and resumes, and what happens when it's wrong.
import server/scenarios { becomes_true, run_command, wait, write_file }
import /src/fake_shelf { FakeShelf, Shelf }
import /src/main {
  allow, configure, has_stopped, lesson, start_at, start_on_a_hot_night, state_file, stop, teach,
  with_shelf,
}

with Shelf = FakeShelf.new()

test "it learns which job heats a neighbor, and remembers that in its next run" with scenarios {
  with_shelf(() => {
    // The low board's job does far more to the top board than the top's own jobs do.
    Shelf.set_heat("fold", 1, 0)
    Shelf.set_heat("video", 1, 0)
    Shelf.set_heat("sync", 9, 6)
    first = start_on_a_hot_night()
    for _ in 0..2 { wait(10m) }
    expect stop(first) == 0
    expect run_command("learned shelf.json").stdout == """
      °C added by  top  low  lessons
      fold         1.0  0.0        2
      video        1.0  0.0        2
      sync         9.0  6.0        8

      """

    before = Shelf.job_history().size
    second = start_at("23:00")
    wait(3m)
    expect Shelf.job_history()[before..] == ["pause sync"] and stop(second) == 0
  })
}

// These two tests give the file's text, so that a change to its form can't go unnoticed.
test "lessons that were saved with nothing remembered still open" with scenarios {
  with_shelf(() => {
    saved = `{"lessons":[{"paused":["sync"],"resumed":[],"cooling":{"top":1000,"low":5000}}]}`
    write_file(state_file("lessons.json"), saved)
    expect run_command("learned shelf.json").stdout.contains("sync         1.0  5.0        1\n")
  })
}

test "what's remembered settles the warmths of jobs that have only swapped since" with scenarios {
  with_shelf(() => {
    there = `{"paused":["fold"],"resumed":["video"],"cooling":{"top":3000,"low":0}}`
    back = `{"paused":["video"],"resumed":["fold"],"cooling":{"top":-3000,"low":0}}`
    swaps = List.filled(4, "{there},{back}").join(",")
    remembered = `{"fold":{"top":12000,"low":0},"video":{"top":9000,"low":0}}`
    write_file(state_file("lessons.json"), "\{\"lessons\":[{swaps}],\"remembered\":{remembered}}")
    expect run_command("learned shelf.json").stdout == """
      °C added by   top  low  lessons
      fold         12.0  0.0        8
      video         9.0  0.0        8
      sync          1.0  5.0        0

      """
  })
}

test "a job that drives its board to critical isn't resumed into that again" with scenarios {
  with_shelf(() => {
    for job in ["video", "sync"] { Shelf.set_running(job, false) }
    Shelf.set_heat("fold", 35, 0)
    Shelf.set_base("top", 100)
    process = start_at("23:00")
    for _ in 0..3 { wait(10m) }
    expect Shelf.job_history() == ["pause fold", "resume fold", "pause fold"]
    expect Shelf.fan_history() == [0, 100, 40, 100, 40] and stop(process) == 0
  })
}

test "a job that was measured while idle is paused once its neighbor is critical" with scenarios {
  is_spent = each(false, true)
  with_shelf(() => {
    teach([lesson(["sync"], [], 0, low: 0)])
    learned = run_command("learned shelf.json")
    if is_spent { allow("sync", 0s) }
    for job in ["fold", "video"] { Shelf.set_running(job, false) }
    Shelf.set_heat("sync", 24, 20)
    Shelf.set_base("top", 89)
    process = start_at("23:00")
    wait(1s)
    Shelf.set_base("top", 99)  // That's 79 at the quiet limit, with only sync running.
    wait(3m)
    expect Shelf.job_history().is_empty()

    Shelf.set_base("top", 108)  // That's 82 with the whole fan.
    expect has_stopped(11s, "fold sync video") and becomes_true(11s, () => Shelf.fan() == 40)
    expect stop(process) == 0 and run_command("learned shelf.json") == learned
    expect process.stderr().contains("paused sync despite its allowance") == is_spent
  })
}

test "two measured jobs go on swapping, and never set off the fan" with scenarios {
  set_time_limit(120s)
  (are_spent, heat, base) = each((true, 11, 58), (false, 22, 38))
  with_shelf(() => {
    configure("turn_seconds", 60)
    teach([lesson([], ["video"], -heat), lesson(["fold"], [], heat)])
    for job in ["fold", "video"] {
      Shelf.set_heat(job, heat, 0)
      if are_spent { allow(job, 0s) }
    }

    // The fan at its quiet limit, and sync's being stopped, take off 7 degrees.
    Shelf.set_running("sync", false)
    Shelf.set_base("top", base + 2 * heat + 7)
    for _ in 0..2 {
      process = start_at("01:00")
      wait(1m)
      (lines, speeds) = (Shelf.job_history().size, Shelf.fan_history())
      for _ in 0..2 { wait(10m) }
      expect Shelf.fan_history() == speeds and Shelf.job_history().size >= lines + 2 * 15
      expect stop(process) == 0
    }
  })
}
