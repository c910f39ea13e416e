// Disks that are full, failing or stalled.
import random
import unix
import server/scenarios { becomes_true, set_disk_fault, wait }
import /src/fake_shelf { FakeShelf, Shelf }
import /src/main {
  allow, has_stopped, lesson, start_at, start_on_a_hot_night, start_overheated, stop, teach,
  with_shelf,
}
import /src/warmth { Lesson }

with Shelf = FakeShelf.new()

test "with a full disk no job is paused, and the fan still works" with scenarios {
  with_shelf(() => {
    process = start_on_a_hot_night()
    wait(1s)
    set_disk_fault(:full)
    wait(2m)
    expect Shelf.job_history().is_empty() and Shelf.fan() == 40
    set_disk_fault(:ok)
    expect has_stopped(11s, "fold") and stop(process) == 0
  })
}

test "while the state can't be saved, a job on a cold board still resumes" with scenarios {
  is_spent = each(false, true)
  with_shelf(() => {
    if is_spent { allow("fold", 100s) }
    process = start_on_a_hot_night()
    expect has_stopped(80s, "fold")
    wait(75s)  // By now fold is known not to warm the low board.
    set_disk_fault(:full)
    Shelf.set_base("top", 42)
    Shelf.set_base("low", 71)
    expect has_stopped(80s, "") and process.stderr().contains("can't record a pause")
    expect Shelf.job_history() == ["pause fold", "resume fold"]
    set_disk_fault(:ok)
    expect has_stopped(80s, "sync") and stop(process) == 0
  })
}

// Every job adds 6 degrees to its own board, and is known to add nothing to the other.
test "whatever pauses the shelf wants, a failing save holds up just the jobs that need room"
    with scenarios {
  set_time_limit(120s)
  seed = each(0..16)
  with_shelf(() => {
    var rng = random.new(seed), spent = Set<Text>(), lessons = List<Lesson>()
    homes = Map<Text, Text>.of_pairs([("fold", "top"), ("video", "top"), ("sync", "low")])
    bystander = homes.keys()[rng.below(3)]
    for job, home in homes {
      (top, low) = if home == "top" { (6, 0) } else { (0, 6) }
      Shelf.set_heat(job, top, low)
      lessons.push(lesson([job], [], top, low))
      if rng.below(3) == 0 {
        spent.add(job)
        allow(job, 0s)
      }
    }

    // The other two are paused, and then the disk fails, the shelf cools and the bystander starts.
    teach(lessons)
    Shelf.set_running(bystander, false)
    Shelf.set_base("low", 120)
    process = start_overheated("23:00")
    expect has_stopped(1s, "fold sync video")
    set_disk_fault(if rng.below(2) == 0 { :full } else { :error }, checks_next_run: false)
    bases = Map.of(["top", "low"], board => (Text(board), 64 + 2 * rng.below(10)))
    for board, base in bases { Shelf.set_base(board, base) }
    Shelf.set_running(bystander, true)
    for _ in 0..2 { wait(5m) }

    expect Shelf.job_history().count(line => line.starts_with("pause")) == 2
    stopped = Shelf.stopped().words().map(job => Text(job))
    for job, home in homes {
      now = bases[home] - 4 - 6 * stopped.count(other => homes[other] == home)
      most = if spent.has(job) { 75 } else { 65 }
      if stopped.has(job) { expect now + 6 > most }

      // A job that the bystander could have stood in for hasn't taken its board over the limit.
      has_stand_in = job != bystander and homes[bystander] == home and not spent.has(bystander)
      if has_stand_in and not stopped.has(job) { expect now <= most }
    }

    set_disk_fault(:ok)
    expect stop(process) == 0 and Shelf.stopped() == ""
  })
}

test "while the state can't be saved, a job that needs a stand-in waits past its turn"
    with scenarios {
  with_shelf(() => {
    for job in ["fold", "video"] { Shelf.set_heat(job, 10, 0) }
    teach([lesson(["fold"], [], 10), lesson(["video"], [], 10)])
    Shelf.set_base("top", 74)  // That's 70 at the quiet limit.
    process = start_at("23:00")
    expect has_stopped(80s, "fold")
    set_disk_fault(:full)
    wait(10m)
    expect Shelf.job_history() == ["pause fold"]
      and process.stderr().contains("can't record a pause")
    set_disk_fault(:ok)
    expect has_stopped(11s, "video") and stop(process) == 0
  })
}

test "a disk that stalls doesn't hold up the fan" with scenarios {
  with_shelf(() => {
    process = start_on_a_hot_night()
    wait(1s)
    set_disk_fault(:stalled("state"))
    wait(2m)
    Shelf.set_base("top", 120)
    expect becomes_true(11s, () => Shelf.fan() == 100)
    set_disk_fault(:ok)
    expect stop(process) == 0 and Shelf.stopped() == ""
  })
}

test "a disk that stalls on exit doesn't stop a resume from being retried" with scenarios {
  (is_mended, signal) = (each(true, false), each(unix.SignalKind.term, :int))
  with_shelf(() => {
    process = start_on_a_hot_night()
    expect has_stopped(80s, "fold")
    Shelf.set_base("top", 120)
    expect has_stopped(20s, "fold sync video")
    wait(1s)
    set_disk_fault(:stalled("state"))
    Shelf.break_line("resume fold", :refused)
    process.signal(signal)
    expect has_stopped(1s, "fold")
    if is_mended { Shelf.mend_line("resume fold") }
    expect process.wait_for_exit(5m) == 1
    expect Shelf.stopped() == if is_mended { "" } else { "fold" }
    expect process.stderr().contains(`"fold" may still be paused`) != is_mended
  })
}

test "Ctrl-C resumes the jobs even while a save is stuck" with scenarios {
  with_shelf(() => {
    process = start_on_a_hot_night()
    expect has_stopped(80s, "fold")
    set_disk_fault(:stalled("state"))
    wait(3m)
    process.signal(:int)
    expect has_stopped(1s, "") and process.wait_for_exit(1m) == 1
  })
}
