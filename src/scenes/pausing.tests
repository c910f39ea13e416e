// When a job is paused, and when it's left alone.
import unix
import server/scenarios { becomes_true, consistently, read_file, set_disk_fault, wait }
import /src/fake_shelf { FakeShelf, Shelf }
import /src/main {
  configure, has_stopped, paused_file, start_at, start_on_a_hot_night, stop, with_shelf,
}

with Shelf = FakeShelf.new()

test "the fan gets its chance first, and then the cheapest job is paused" with scenarios {
  signal = each(unix.SignalKind.term, :int, :hup)
  with_shelf(() => {
    process = start_on_a_hot_night()
    expect consistently(55s, () => Shelf.stopped() == "") and Shelf.fan() == 40
    expect has_stopped(20s, "fold")
    wait(30s)
    process.signal(signal)
    expect process.wait_for_exit(1s) == 0
    expect Shelf.job_history() == ["pause fold", "resume fold"] and Shelf.fan_history() == [0, 40]
  })
}

test "a critical board doesn't wait, and its essential job still runs" with scenarios {
  with_shelf(() => {
    Shelf.set_base("top", 120)
    process = start_at("23:00")
    expect has_stopped(1s, "fold sync video") and Shelf.fan() == 100
    wait(2m)
    expect stop(process) == 0 and Shelf.stopped() == ""
  })
}

test "a job that its owner stopped is neither paused nor resumed" with scenarios {
  with_shelf(() => {
    Shelf.set_running("fold", false)
    Shelf.set_base("top", 81)
    process = start_at("23:00")
    expect has_stopped(80s, "fold video")
    expect stop(process) == 0 and Shelf.job_history() == ["pause video", "resume video"]
  })
}

test "a job that its owner stops while a plan is held up is left alone too" with scenarios {
  is_disk_stalled = each(true, false)
  with_shelf(() => {
    process = start_on_a_hot_night()
    wait(30s)
    if is_disk_stalled {
      set_disk_fault(:stalled("state"))
    } else {
      Shelf.break_line("probe sync", :hangs)
    }

    wait(35s)
    Shelf.set_running("fold", false)
    if is_disk_stalled { set_disk_fault(:ok) }
    wait(30s)
    expect read_file(paused_file)?.contains("fold") != true
    expect stop(process) == 0 and Shelf.stopped() == "fold" and Shelf.job_history().is_empty()
  })
}

test "a pause that fails is undone in case it worked, and another job is tried" with scenarios {
  fault = each(fake_shelf.Fault.refused, :hangs, :lost)
  with_shelf(() => {
    Shelf.break_line("pause fold", fault)
    process = start_on_a_hot_night()
    expect has_stopped(2m, "video") and Shelf.job_history().has("resume fold")
    expect stop(process) == 0 and Shelf.stopped() == ""
  })
}

test "a pause that works but says that it failed is undone before the next job is paused"
    with scenarios {
  with_shelf(() => {
    Shelf.break_line("pause fold", :lost)
    process = start_on_a_hot_night()
    expect has_stopped(2m, "video")
    expect Shelf.job_history() == ["pause fold", "resume fold", "pause video"]
      and stop(process) == 0
  })
}

test "a paused job that someone else resumes is left running" with scenarios {
  with_shelf(() => {
    process = start_on_a_hot_night()
    expect has_stopped(80s, "fold")
    Shelf.set_running("fold", true)
    expect has_stopped(80s, "video") and stop(process) == 0 and Shelf.stopped() == ""
  })
}

test "no job is paused if the board cooled while the plan was being made" with scenarios {
  with_shelf(() => {
    configure("poll_seconds", 2)
    Shelf.break_line("probe video", :hangs)
    process = start_on_a_hot_night()
    wait(63s)
    Shelf.set_base("top", 50)
    wait(65s)
    expect Shelf.job_history().is_empty() and Shelf.fan() == 0 and stop(process) == 0
  })
}

test "no job is paused if quiet hours ended while the plan was being made" with scenarios {
  with_shelf(() => {
    Shelf.break_line("probe video", :slow)
    Shelf.set_base("top", 73)
    process = start_at("06:58:55")
    wait(2m)
    expect Shelf.job_history().is_empty() and Shelf.fan_history()[..3] == [0, 40, 100]
    expect stop(process) == 0
  })
}

test "the fan gets time to settle even if it sped up while the plan was being made" with scenarios {
  with_shelf(() => {
    configure("poll_seconds", 2)
    Shelf.break_line("probe video", :hangs)
    Shelf.set_base("top", 78)
    process = start_at("06:58:55")
    expect becomes_true(80s, () => Shelf.fan() == 100)
    expect consistently(55s, () => Shelf.stopped() == "") and has_stopped(20s, "fold")
    expect stop(process) == 0
  })
}

test "no job is paused for a critical board until the fan is asked for 100%" with scenarios {
  with_shelf(() => {
    configure("poll_seconds", 2)
    process = start_on_a_hot_night()
    wait(55s)

    // The fan is busy with its next line until 66 seconds in, and is then asked for 100%.
    Shelf.break_line("fan", :hangs)
    wait(2s)
    Shelf.mend_line("fan")
    Shelf.set_base("top", 120)
    expect has_stopped(20s, "fold sync video") and Shelf.fan() == 100 and stop(process) == 0
  })
}
