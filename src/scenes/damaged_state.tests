// State files that are damaged.
import server/scenarios { main_host, read_file, run_command, start_command, wait, write_file }
import /src/fake_shelf { FakeShelf, Shelf }
import /src/main {
  has_stopped, lesson, paused_file, saved_lessons, start_at, start_on_a_hot_night, state_file, stop,
  with_shelf,
}

with Shelf = FakeShelf.new()

test "a damaged record is reported, and left as it is" with scenarios {
  with_shelf(() => {
    write_file(paused_file, `{"paused":["fo`)
    result = run_command("resume shelf.json")
    expect result.exit_code == 2 and result.stderr.contains("paused.json")
    expect read_file(paused_file) == `{"paused":["fo`
  })
}

test "a run that can't start still resumes what the last one left paused" with scenarios {
  (file, denied, setting, reason) = each(
    ("lessons.json", "lessons.json.damaged", "", "lessons.json is damaged"),
    ("lost.json", "lost.json.damaged", "", "lost.json is damaged"),
    ("lost.json", "lost.json", "", "lost.json"),
    ("unused.json", "unused.json", "TZ=Nowhere ", "no such time zone"),
  )
  with_shelf(() => {
    for job in ["fold", "sync"] { Shelf.set_running(job, false) }
    write_file(paused_file, `{"paused":["fold"]}`)
    write_file(state_file(file), `{"l`)
    main_host().edit_disk(disk => { disk.denied = [state_file(denied)] })
    result = run_command("{setting}run shelf.json")
    expect result.exit_code == 2 and result.stderr.contains(reason)
    expect Shelf.stopped() == "sync" and read_file(state_file(file)) == `{"l`
  })
}

test "run sets damaged files aside, and governs" with scenarios {
  with_shelf(() => {
    write_file(state_file("lessons.json"), `{"les`)
    write_file(state_file("lessons.json.damaged"), "older")
    write_file(state_file("lost.json"), "")
    Shelf.set_base("top", 120)
    process = start_at("23:00")
    expect has_stopped(1s, "fold sync video") and Shelf.fan() == 100
    expect stop(process) == 0 and Shelf.stopped() == ""
    expect process.stderr().contains("lessons.json.damaged.2")
    expect read_file(state_file("lessons.json.damaged")) == "older"
    expect read_file(state_file("lessons.json.damaged.2")) == `{"les`
    expect read_file(state_file("lost.json.damaged")) == ""
  })
}

test "whatever the damage, run keeps the file under the first free name and starts it afresh"
    with scenarios {
  (file, other, sound) = each<(Str, Str, Text)>(
    ("lessons.json", "lost.json", `{"lost_ms":{"2020-01-01":{"marker":1}}}`),
    ("lost.json", "lessons.json", saved_lessons([lesson(["marker"], [], 0)])),
  )
  damage = each("", `{"l`, "\0\0\0", "[]", `{"unknown":1}`)
  (taken, free) = each(("", ""), (".damaged .damaged.3", ".2"), (".damaged .damaged.2", ".3"))
  with_shelf(() => {
    write_file(state_file(file), damage)
    write_file(state_file(other), sound)
    for ending in taken.words() { write_file(state_file(file + ending), ending) }
    process = start_on_a_hot_night()
    expect has_stopped(80s, "fold")
    wait(80s)
    expect stop(process) == 0 and process.stderr().contains("{file}.damaged{free}\n")
    expect read_file(state_file("{file}.damaged{free}")) == damage
    for ending in taken.words() { expect read_file(state_file(file + ending)) == ending }
    for name in [file, other] { expect read_file(state_file(name))?.contains("fold") == true }
    expect read_file(state_file(other))?.contains("marker") == true
  })
}

test "a file that's damaged while the governor runs isn't saved over" with scenarios {
  file = each("lessons.json", "lost.json", "paused.json")
  with_shelf(() => {
    process = start_on_a_hot_night()
    wait(1s)
    write_file(state_file(file), `{"l`)
    wait(150s)
    expect read_file(state_file(file))?.contains("fold") == true and stop(process) == 0
    expect read_file(state_file("{file}.damaged")) == `{"l`
  })
}

test "resume neither renames nor saves over a list that's damaged while it works" with scenarios {
  with_shelf(() => {
    write_file(paused_file, `{"paused":["fold"]}`)
    Shelf.break_line("resume fold", :slow)
    process = start_command("resume shelf.json")
    wait(1s)
    write_file(paused_file, `{"p`)
    expect process.wait_for_exit(1m) == 1 and read_file(paused_file) == `{"p`
  })
}

test "a damaged file stays put, and stops just the commands that need it" with scenarios {
  (command, file, exit_code) = each(
    ("run", "paused.json", 2),
    ("report", "lost.json", 2),
    ("report", "lessons.json", 0),
    ("learned", "lessons.json", 2),
    ("learned", "lost.json", 0),
    ("resume", "lost.json", 0),
    ("check", "lessons.json", 0),
  )
  with_shelf(() => {
    write_file(state_file(file), `{"l`)
    result = run_command("{command} shelf.json")
    expect result.exit_code == exit_code and result.stderr.contains(file) == (exit_code == 2)
    expect read_file(state_file(file)) == `{"l`
  })
}

test "whatever fails, what a damaged file held is never lost" with scenarios {
  with_shelf(() => {
    write_file(state_file("lost.json"), `{"l`)
    Shelf.set_base("top", 120)
    simulate(() => {
      process = start_at("23:00")
      wait(3s)
      _ = stop(process)
    })

    expect ["lost.json", "lost.json.damaged"].any(name => read_file(state_file(name)) == `{"l`)
  })
}
