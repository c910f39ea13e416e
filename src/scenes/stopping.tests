// Stopping the governor, crashes, and the `resume` command.
import unix
import server/scenarios {
  CommandResult, becomes_true, power_loss, read_file, run_command, start_command, wait, write_file,
}
import /src/fake_shelf { FakeShelf, Shelf }
import /src/main { has_stopped, paused_file, start_at, start_on_a_hot_night, stop, with_shelf }

with Shelf = FakeShelf.new()

test "a signal during a slow pause waits for it, and then undoes it" with scenarios {
  with_shelf(() => {
    Shelf.break_line("pause fold", :slow)
    process = start_on_a_hot_night()
    expect becomes_true(80s, () => read_file(paused_file) is not none) and Shelf.stopped() == ""
    expect stop(process) == 0
    wait(30s)
    expect Shelf.job_history() == ["pause fold", "resume fold"]
  })
}

test "a second signal doesn't cut the resumes short" with scenarios {
  (first, second) = (each(unix.SignalKind.int, :term, :hup), each(unix.SignalKind.int, :term))
  with_shelf(() => {
    process = start_on_a_hot_night()
    expect has_stopped(80s, "fold")
    Shelf.break_line("resume fold", :slow)
    process.signal(first)
    for _ in 0..3 {
      wait(300ms)
      process.signal(second)
    }

    expect process.wait_for_exit(1m) == 0 and Shelf.stopped() == ""
  })
}

test "a job that won't resume on exit is reported, and the next run resumes it" with scenarios {
  with_shelf(() => {
    process = start_on_a_hot_night()
    expect has_stopped(80s, "fold")
    Shelf.break_line("resume fold", :hangs)
    expect stop(process) == 1 and process.stderr().contains(`"fold" may still be paused`)

    Shelf.mend_line("resume fold")
    next = start_at("12:00")
    expect has_stopped(1s, "") and stop(next) == 0
  })
}

test "whatever fails, no paused job is forgotten and no other is resumed" with scenarios {
  with_shelf(() => {
    Shelf.set_running("sync", false)
    Shelf.set_base("top", 120)
    simulate(() => {
      process = start_at("23:00")
      wait(3s)
      if stop(process) == 0 { expect Shelf.stopped() == "sync" }
    })

    expect run_command("resume shelf.json").exit_code == 0 and Shelf.stopped() == "sync"
  })
}

test "a power cut after a pause or a change of turns loses no job" with scenarios {
  stopped = each("fold sync", "fold sync video", "sync video")
  with_shelf(() => {
    Shelf.set_running("sync", false)
    Shelf.set_base("top", 76)
    Shelf.break_line("resume fold", :slow)
    process = start_at("23:00")
    expect has_stopped(10m, stopped)
    power_loss()
    expect process.wait_for_exit(1s) is not none and Shelf.stopped() == stopped
    expect run_command("resume shelf.json").exit_code == 0 and Shelf.stopped() == "sync"
  })
}

test "resume resumes the jobs that are on record, and no others" with scenarios {
  with_shelf(() => {
    for job in ["fold", "video", "sync"] { Shelf.set_running(job, false) }
    write_file(paused_file, `{"paused":["fold","sync"]}`)
    expect run_command("resume shelf.json").exit_code == 0 and Shelf.stopped() == "video"

    Shelf.set_running("fold", false)
    expect run_command("resume shelf.json") == CommandResult {} and Shelf.stopped() == "fold video"
  })
}

test "resume logs each job that it resumes, and runs no other job's line" with scenarios {
  with_shelf(() => {
    for job in ["fold", "video"] { Shelf.set_running(job, false) }
    Shelf.break_line("resume video", :lost)
    write_file(paused_file, `{"paused":["fold"]}`)
    expect run_command("resume shelf.json") == CommandResult { stderr: "resumed fold\n" }
    expect Shelf.job_history() == ["resume fold"]
  })
}

test "a job that won't resume stays on record, and the others are resumed" with scenarios {
  fault = each(fake_shelf.Fault.refused, :hangs)
  with_shelf(() => {
    for job in ["fold", "sync"] { Shelf.set_running(job, false) }
    write_file(paused_file, `{"paused":["fold","sync","renamed"]}`)
    Shelf.break_line("resume fold", fault)
    result = run_command("resume shelf.json")
    expect result.exit_code == 1 and Shelf.stopped() == "fold"
    expect result.stderr.contains(`"fold" may still be paused`)
    expect result.stderr.contains(`"renamed" may still be paused`)

    Shelf.mend_line("resume fold")
    expect run_command("resume shelf.json").exit_code == 1 and Shelf.stopped() == ""
  })
}

test "a signal doesn't cut the resume command short" with scenarios {
  signal = each(unix.SignalKind.int, :term, :hup)
  with_shelf(() => {
    Shelf.set_running("fold", false)
    write_file(paused_file, `{"paused":["fold"]}`)
    Shelf.break_line("resume fold", :slow)
    process = start_command("resume shelf.json")
    for _ in 0..2 {
      wait(300ms)
      process.signal(signal)
    }

    expect process.wait_for_exit(1m) == 0 and Shelf.stopped() == ""
  })
}

test "only one governor uses a state folder at a time" with scenarios {
  second = each("run", "resume")
  with_shelf(() => {
    process = start_at("12:00")
    wait(1s)
    expect run_command("{second} shelf.json")
      == CommandResult { exit_code: 2, stderr: "governor: another governor is running\n" }
    expect run_command("--state other resume shelf.json").exit_code == 0
    expect stop(process) == 0
  })
}
