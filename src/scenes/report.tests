// The report of lost time.
import random
import server/scenarios {
  CommandResult, becomes_true, move_clock, run_command, set_disk_fault, wait, write_file,
}
import /src/fake_shelf { FakeShelf, Shelf }
import /src/main {
  allow, has_stopped, reported_losses, start_at, start_on_a_hot_night, state_file, stop, with_shelf,
}

with Shelf = FakeShelf.new()

test "the report shows what each job lost each day, over several runs" with scenarios {
  with_shelf(() => {
    Shelf.set_base("top", 73)
    for (start, paused_for) in [("23:58", 3m), ("01:00", 30s)] {
      process = start_at(start)
      expect becomes_true(80s, () => Shelf.stopped() == "fold")
      wait(paused_for)
      expect stop(process) == 0
    }

    stdout = """
      time lost      fold  video  sync
      2027-02-28        -      -     -
      2027-03-01  0:01:00      -     -
      2027-03-02  0:02:31      -     -
      total       0:03:31      -     -

      """
    expect run_command("report shelf.json --days 3") == CommandResult { stdout }
  })
}

test "the report keeps a job that has left the config" with scenarios {
  with_shelf(() => {
    write_file(state_file("lost.json"), `{"lost_ms":{"2027-03-01":{"old":90061000}}}`)
    lines = run_command("report shelf.json --days 1").stdout.lines().map(line => Text(line))
    expect lines[0] == "time lost   fold  video  sync       old"
    expect lines[1] == "2027-03-01     -      -     -  25:01:01"
  })
}

test "the report shows each allowance, and what's left of it today" with scenarios {
  with_shelf(() => {
    allow("fold", 2h)
    allow("video", 0s)
    write_file(state_file("lost.json"), """
      \{"lost_ms": \{
        "2027-02-28": \{"fold": 60000, "old": 1000},
        "2027-03-01": \{"fold": 5399400, "video": 190000, "sync": 14400000}}}
      """)
    stdout = """
      time lost      fold    video     sync      old
      2027-02-28  0:01:00        -        -  0:00:01
      2027-03-01  1:29:59  0:03:10  4:00:00        -
      total       1:30:59  0:03:10  4:00:00  0:00:01
      allowance   2:00:00  0:00:00     none     none
      left today  0:30:01  0:00:00     none     none

      """
    expect run_command("report shelf.json --days 2") == CommandResult { stdout }
  })
}

test "lost time is saved each minute, and a jump in the date adds none" with scenarios {
  with_shelf(() => {
    Shelf.set_base("top", 73)
    process = start_at("01:00")
    expect has_stopped(80s, "fold")
    move_clock(2h)
    wait(75s)
    expect run_command("report shelf.json").stdout.contains("total       0:01:00")
    expect stop(process) == 0
  })
}

test "a job that's running again loses no time while the disk stalls" with scenarios {
  with_shelf(() => {
    process = start_on_a_hot_night()
    expect has_stopped(80s, "fold")
    wait(75s)
    Shelf.set_base("top", 50)
    set_disk_fault(:stalled("state"))
    expect has_stopped(20s, "")
    wait(10m)
    set_disk_fault(:ok)
    expect stop(process) == 0
    expect run_command("report shelf.json").stdout.contains("total       0:01:30")
  })
}

// A pause may be counted a timeout late, and a resume a timeout early.
test "whatever holds the governor up, the report is close to the truth and never over it"
    with scenarios {
  set_time_limit(120s)
  seed = each(0..8)
  with_shelf(() => {
    var rng = random.new(seed)
    jobs: [Str] = ["fold", "video", "sync"]
    Shelf.set_base("top", 120)
    process = start_at("01:00")
    for _ in 0..12 {
      wait(1s * (10 + rng.below(80)))
      line = "resume {jobs[rng.below(3)]}"
      match rng.below(7) {
        0 => Shelf.set_base("top", 120)
        1 | 2 => Shelf.set_base("top", 50)
        3 => Shelf.break_line(line, if rng.below(2) == 0 { :hangs } else { :slow })
        4 => Shelf.mend_line(line)
        5 => set_disk_fault(:stalled("state"), optional: true)
        else => set_disk_fault(:ok)
      }
    }

    set_disk_fault(:ok)
    expect stop(process) is not none
    now = Clock.monotonic()
    for at, reported in reported_losses() {
      truth = Shelf.time_paused(jobs[at], now)
      pauses = Shelf.job_history().count(line => line == "pause {jobs[at]}")
      expect truth - 20s * pauses <= reported <= truth + 500ms
    }
  })
}
