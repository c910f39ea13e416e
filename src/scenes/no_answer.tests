// Jobs whose lines hang or are broken.
import server/scenarios {
  CommandResult, HostProcess, becomes_true, run_command, set_disk_fault, wait,
}
import /src/fake_shelf { FakeShelf, Shelf }
import /src/main { start_on_a_hot_night, start_overheated, stop, with_shelf }

with Shelf = FakeShelf.new()

fn times_silent(process: HostProcess, job: Str) -> Int {
  process.stderr().lines().count(line => line == "no answer from {job}")
}

test "check tells a job that doesn't answer from one that isn't running" with scenarios {
  with_shelf(() => {
    Shelf.break_line("probe fold", :hangs)
    Shelf.set_running("video", false)
    stdout = """
      board    °C  state
      top    42.0  ok
      low    50.0  ok

      job    board  state
      dns    top    essential
      fold   top    no answer
      video  top    not running
      sync   low    running

      """
    expect run_command("check shelf.json") == CommandResult { exit_code: 1, stdout }
  })
}

test "check fails for a job just when its line runs out of time or is broken" with scenarios {
  job = each("fold", "sync")
  (fault, state) = each(
    (fake_shelf.Fault.hangs, "no answer"),
    (:refused, "no answer"),
    (:lost, "no answer"),
    (:slow, "running"),
  )
  with_shelf(() => {
    Shelf.break_line("probe {job}", fault)
    Shelf.break_line("probe dns", :hangs)  // It's essential, so it isn't asked.
    result = run_command("check shelf.json")
    expect result.exit_code == if fault is :slow { 0 } else { 1 }
    expect result.stdout.lines().any(row => row.starts_with(job) and row.ends_with("  {state}"))
  })
}

test "a job that gives no answer is left alone, and logged once until it has answered"
    with scenarios {
  fault = each(fake_shelf.Fault.refused, :hangs)
  with_shelf(() => {
    Shelf.break_line("probe fold", fault)
    Shelf.set_running("video", false)
    process = start_overheated("23:00")
    wait(2m)
    expect times_silent(process, "fold") == 1 and Shelf.job_history() == ["pause sync"]

    // To say that it isn't running is an answer too.
    Shelf.set_running("fold", false)
    Shelf.mend_line("probe fold")
    wait(1m)
    Shelf.break_line("probe fold", fault)
    wait(1m)
    expect stop(process) == 0 and times_silent(process, "fold") == 2
    expect process.stderr().count("no answer") == 2
  })
}

test "a job that gives no answer just before its pause is logged too, unless it's the exit"
    with scenarios {
  (fault, time, lines) =
    each<(fake_shelf.Fault, Duration, Int)>((:refused, 1m, 1), (:hangs, 1m, 1), (:hangs, 5s, 0))
  with_shelf(() => {
    process = start_on_a_hot_night()
    wait(30s)
    set_disk_fault(:stalled("state"))
    wait(35s)
    Shelf.break_line("probe fold", fault)
    set_disk_fault(:ok)
    wait(time)
    expect stop(process) == 0 and times_silent(process, "fold") == lines
    expect not Shelf.job_history().has("pause fold")
  })
}

test "jobs that hang hold up neither the readings nor the fan" with scenarios {
  with_shelf(() => {
    for line in ["probe video", "pause fold", "resume fold"] { Shelf.break_line(line, :hangs) }
    process = start_on_a_hot_night()
    wait(1s * each(61, 75, 95))
    Shelf.set_base("low", 120)
    expect becomes_true(11s, () => Shelf.fan() == 100)
    expect stop(process) == 1
  })
}
