// Jobs that have used their allowances.
import server/scenarios { HostProcess, consistently, start_command, wait, write_file }
import /src/fake_shelf { FakeShelf, Shelf }
import /src/main {
  allow, configure, configure_board, has_stopped, set_clock, start_and_warm_to, start_at,
  start_on_a_hot_night, start_overheated, state_file, stop, with_shelf,
}

with Shelf = FakeShelf.new()

fn times_spent(process: HostProcess, job: Str) -> Int {
  process.stderr().lines().count(line => line == "{job} has used its allowance")
}

test "the log says once a day that a paused job has become spent" with scenarios {
  (allowance, by_midnight, in_all) = each((0s, 0, 0), (1s, 1, 2), (1m, 1, 2), (150s, 0, 1))
  with_shelf(() => {
    allow("fold", allowance)
    process = start_overheated("23:57:55")
    wait(2m)
    expect times_spent(process, "fold") == by_midnight
    wait(4m)
    expect times_spent(process, "fold") == in_all and times_spent(process, "video") == 0
    expect stop(process) == 0
  })
}

test "the time lost in earlier runs counts toward an allowance" with scenarios {
  with_shelf(() => {
    allow("fold", 1m)
    for lines in [0, 1, 0] {
      process = start_overheated("12:00")
      wait(45s)
      expect stop(process) == 0 and times_spent(process, "fold") == lines
    }
  })
}

test "a costlier job is paused in place of a spent one" with scenarios {
  with_shelf(() => {
    allow("fold", 0s)
    process = start_and_warm_to(79)
    expect has_stopped(80s, "sync video")
      and consistently(5m, () => Shelf.stopped() == "sync video")
    expect stop(process) == 0
    expect process.stderr().contains("paused video\n")
  })
}

test "the cheapest spent job is paused with the others, if a ceiling calls for it" with scenarios {
  with_shelf(() => {
    for job in ["fold", "video"] { allow(job, 0s) }
    configure_board("top", "ceiling", 73)
    process = start_and_warm_to(79)
    expect consistently(55s, () => Shelf.stopped() == "") and has_stopped(20s, "fold sync")
    expect stop(process) == 0 and process.stderr().count("despite") == 1
    expect process.stderr().contains("paused fold despite its allowance\n")
  })
}

test "a critical board doesn't wait to have spent jobs paused" with scenarios {
  with_shelf(() => {
    for job in ["fold", "video"] { allow(job, 0s) }
    process = start_overheated("23:00")
    expect has_stopped(1s, "fold sync video") and stop(process) == 0 and Shelf.stopped() == ""
  })
}

test "a job that was spent in an earlier run runs at its ceiling, until local midnight"
    with scenarios {
  with_shelf(() => {
    for job in ["video", "sync"] { Shelf.set_running(job, false) }
    allow("fold", 1m)
    write_file(state_file("lost.json"), `{"lost_ms":{"2027-03-01":{"fold":60000}}}`)
    Shelf.set_base("top", 90)  // That's 75 at the quiet limit, with only fold running.
    set_clock("11:55")
    process = start_command("TZ=NZST-12 run shelf.json")
    wait(295s)
    expect Shelf.job_history().is_empty() and has_stopped(20s, "fold sync video")
    expect stop(process) == 0 and not process.stderr().contains("despite")
  })
}

test "a job that becomes spent is resumed once the shelf has settled, and keeps running"
    with scenarios {
  (allowance, paused_for) = each((1s, 1m), (150s, 150s))
  with_shelf(() => {
    for job in ["video", "sync"] { Shelf.set_running(job, false) }
    allow("fold", allowance)
    Shelf.set_base("top", 87)  // That's 72 at the quiet limit, and 64 without fold.
    process = start_at("23:00")
    wait(15m)
    expect Shelf.job_history() == ["pause fold", "resume fold"] and stop(process) == 0
    expect paused_for <= Shelf.time_paused("fold", Clock.monotonic()) <= paused_for + 11s
  })
}

test "once the shelf is cool, a spent job resumes before one that has waited longer"
    with scenarios {
  with_shelf(() => {
    Shelf.set_running("sync", false)
    allow("video", 0s)
    Shelf.fix_reading("top", 69.0)
    process = start_at("23:00")
    expect has_stopped(80s, "fold sync")
    Shelf.fix_reading("top", 85.0)
    expect has_stopped(20s, "fold sync video")
    Shelf.fix_reading("top", 40.0)
    expect has_stopped(80s, "fold sync")
    expect Shelf.job_history() == ["pause fold", "pause video", "resume video"]
    expect stop(process) == 0
  })
}

test "a job counts as spent if it became so while the jobs were being asked" with scenarios {
  with_shelf(() => {
    allow("fold", 65s)
    process = start_on_a_hot_night()
    expect has_stopped(80s, "fold")
    Shelf.break_line("probe sync", :hangs)
    expect has_stopped(75s, "video") and stop(process) == 0
  })
}

test "a costlier job stands in for a spent one, which isn't paused for its turn" with scenarios {
  with_shelf(() => {
    Shelf.set_running("sync", false)
    allow("fold", 1s)
    Shelf.set_base("top", 76)
    process = start_at("23:00")
    wait(15m)
    expect Shelf.job_history()[..4] == ["pause fold", "pause video", "resume fold", "resume video"]
    expect not Shelf.job_history()[1..].has("pause fold") and stop(process) == 0
  })
}

test "a spent job that would take its board over the ceiling goes on waiting" with scenarios {
  with_shelf(() => {
    for job in ["video", "sync"] { Shelf.set_running(job, false) }
    allow("fold", 0s)
    process = start_and_warm_to(89)  // That's 78 with only fold running.
    wait(15m)
    expect Shelf.job_history() == ["pause fold"] and stop(process) == 0
  })
}

test "a spent job's resume doesn't hold up the pauses for a board that was just critical"
    with scenarios {
  with_shelf(() => {
    configure("poll_seconds", 2)
    for job in ["video", "sync"] { Shelf.set_running(job, false) }
    allow("fold", 0s)
    process = start_overheated("23:00")
    expect has_stopped(1s, "fold sync video")
    Shelf.break_line("probe sync", :hangs)
    Shelf.set_running("video", true)
    wait(5s)
    Shelf.set_base("top", 88)  // That's 73 at the quiet limit, with only video running.
    expect has_stopped(10s, "fold sync video") and stop(process) == 0
  })
}

// Without an allowance, fold would lose most of the first night and all of the second.
test "on a warm night a job loses little more than its allowance" with scenarios {
  set_time_limit(120s)
  is_neighbor_hot = each(false, true)
  with_shelf(() => {
    allow("fold", 10m)
    if is_neighbor_hot { Shelf.set_base("low", 76) } else { Shelf.set_base("top", 75) }
    Shelf.set_heat("fold", 8, 2)
    Shelf.set_heat("sync", 3, 4)
    Shelf.add_lag_and_noise(1, Clock.monotonic())
    process = start_at("01:00")
    for _ in 0..6 { wait(10m) }
    expect stop(process) == 0 and Shelf.stopped() == "" and times_spent(process, "fold") == 1
    expect 10m <= Shelf.time_paused("fold", Clock.monotonic()) <= 11m + 10s
    expect Shelf.fan_history().all(speed => speed <= 40) and Shelf.peak() <= 75.0
  })
}
