// How paused jobs take turns to run.
import server/scenarios { becomes_true, consistently, read_file, wait }
import /src/fake_shelf { FakeShelf, Shelf }
import /src/main {
  add_board, allow, configure, configure_board, configure_job, has_stopped, lesson, paused_file,
  reported_losses, start_and_warm_to, start_at, start_on_a_hot_night, stop, teach, with_shelf,
}

with Shelf = FakeShelf.new()

test "jobs take turns, and resume once the shelf is cool" with scenarios {
  with_shelf(() => {
    Shelf.set_running("sync", false)
    Shelf.set_base("top", 76)
    process = start_at("23:00")
    expect has_stopped(80s, "fold sync")
    expect consistently(5m, () => Shelf.stopped() == "fold sync") and has_stopped(2m, "sync video")
    expect has_stopped(3m, "fold sync")
    Shelf.set_base("top", 50)
    expect has_stopped(80s, "sync") and becomes_true(90s, () => Shelf.fan() == 0)
    expect stop(process) == 0
  })
}

test "at a job's turn, the cheapest of the others is paused before it resumes" with scenarios {
  with_shelf(() => {
    for job in ["fold", "video", "sync"] { Shelf.set_heat(job, 5, 0) }
    teach([lesson(["sync"], [], 5, low: 0)])
    Shelf.set_base("top", 71)  // That's 67 at the quiet limit.
    process = start_at("23:00")
    expect has_stopped(80s, "fold") and has_stopped(7m, "sync")
    expect Shelf.job_history() == ["pause fold", "pause sync", "resume fold"] and stop(process) == 0
  })
}

test "no job is resumed if a board went critical while the plan was being made" with scenarios {
  with_shelf(() => {
    configure("poll_seconds", 2)
    process = start_on_a_hot_night()
    expect has_stopped(80s, "fold")
    Shelf.break_line("probe video", :hangs)
    Shelf.set_base("top", 50)
    wait(63s)
    Shelf.set_base("low", 120)
    wait(30s)
    expect Shelf.job_history() == ["pause fold", "pause sync"] and stop(process) == 0
  })
}

test "a turn is put off if a board goes critical while its stand-in is pausing" with scenarios {
  with_shelf(() => {
    configure("poll_seconds", 2)
    Shelf.set_running("sync", false)
    Shelf.set_base("top", 76)
    Shelf.break_line("pause video", :slow)
    process = start_at("23:00")
    expect becomes_true(10m, () => read_file(paused_file)?.contains("video") == true)
    Shelf.set_base("low", 120)
    wait(30s)
    expect Shelf.job_history() == ["pause fold", "pause video"] and stop(process) == 0
  })
}

test "a board that stays hot doesn't keep a harmless neighbor's job paused for good"
    with scenarios {
  set_time_limit(120s)
  with_shelf(() => {
    configure("poll_seconds", 590)
    configure("settle_seconds", 1200)

    // With every job paused and the whole fan, the top board is still a degree over its target.
    Shelf.set_heat("sync", 0, 6)
    Shelf.set_base("top", 92)
    process = start_at("08:00")
    wait(23h)
    expect Shelf.stopped() == "fold sync video"
    wait(5h)
    expect Shelf.stopped() == "fold video" and stop(process) == 0
  })
}

// The two jobs on top can't both run, and the costlier should lose about a third as much.
test "a slow and noisy shelf stays quiet at night, and its jobs share the loss" with scenarios {
  set_time_limit(120s)
  seed = each(1, 2, 3)
  with_shelf(() => {
    Shelf.set_base("top", 75)
    Shelf.add_lag_and_noise(seed, Clock.monotonic())
    process = start_at("01:00")
    for _ in 0..6 { wait(10m) }
    expect stop(process) == 0 and Shelf.stopped() == ""
    expect Shelf.fan_history().all(speed => speed <= 40) and Shelf.peak() < 72.0

    [fold, video, sync] = reported_losses() else panic("three jobs may be paused")
    expect 40m < fold < 48m and 11m < video < 16m and sync < 5m
  })
}

test "spent jobs that can't both run under a ceiling take turns" with scenarios {
  with_shelf(() => {
    Shelf.set_running("sync", false)
    for job in ["fold", "video"] { allow(job, 0s) }
    process = start_and_warm_to(81)  // That's 78 without sync.
    expect has_stopped(80s, "fold sync") and consistently(5m, () => Shelf.stopped() == "fold sync")
    expect has_stopped(2m, "sync video") and has_stopped(3m, "fold sync") and stop(process) == 0
  })
}

test "two costly spent jobs that swap at every settle don't keep a third job paused"
    with scenarios {
  with_shelf(() => {
    for job in ["fold", "video"] {
      configure_job(job, "cost", 20)
      allow(job, 0s)
    }

    configure_board("top", "ceiling", 65)
    Shelf.set_heat("sync", 1, 6)
    Shelf.set_base("low", 73)
    process = start_on_a_hot_night()
    expect has_stopped(80s, "fold sync")
    Shelf.set_base("low", 50)
    expect becomes_true(5m, () => Shelf.job_history().has("resume sync"))
    expect Shelf.job_history()[2..] == ["pause video", "resume fold", "resume sync"]

    // The swaps go on. Since sync warms that board too, it has to stand in before a spent job may.
    expect has_stopped(80s, "fold sync") and stop(process) == 0
  })
}

// The fault keeps anything from being learned, so each spent job seems to fit beside the other.
test "two spent jobs that need no stand-ins don't keep a third from its turn" with scenarios {
  (line, failing_for) = each(("read far", 45s), ("fan", 15s))
  with_shelf(() => {
    add_board("far")
    configure("fan.quiet_limit", 99)
    for job in ["fold", "video"] { allow(job, 0s) }
    configure_board("top", "ceiling", 65)
    Shelf.set_heat("sync", 0, 6)
    Shelf.set_base("far", 50)
    Shelf.set_base("top", 77)  // That's about 67 with the fan, and 59 with one of them paused.
    process = start_at("23:00")
    for _ in 0..8 {
      Shelf.break_line(line, :refused)
      wait(failing_for)
      Shelf.mend_line(line)
      wait(1m - failing_for)
    }

    // Its turn comes after three minutes, and a spent job may have to be paused first.
    expect Shelf.job_history()[..3] == ["pause sync", "pause fold", "resume fold"]
    expect Shelf.job_history().has("resume sync") and stop(process) == 0
  })
}
