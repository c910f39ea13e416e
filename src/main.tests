// These tests run the real main on a simulated machine, beside a simulated shelf.
import json
import random
import time
import unix
import server/scenarios {
  CommandResult, HostProcess, becomes_true, consistently, main_host, move_clock, power_loss,
  read_file, run_command, set_disk_fault, start_command, wait, write_file,
}
import ./fake_shelf { FakeShelf, Shelf }
import ./temperature { degree }
import ./warmth { Cooling, Lesson }

const shelf_json: [u8] = embed "../test/shelf.json"
const paused_file = "state/shelf-governor/paused.json"

with Shelf = FakeShelf.new()

fn with_shelf(scene: fn()) {
  scenarios.run(
    main,
    autostart: false,
    settings: ["XDG_STATE_HOME=state"],
    files: [("shelf.json", shelf_json)],
    other_programs: _ => fake_shelf.play_shell(),
    scene,
  )
}

fn state_file(name: Str) -> Text { "state/shelf-governor/{name}" }

// Each change starts from the config as the last one left it.
fn edit_config(change: fn(edit json.Tree) -> Bool) {
  text = read_file("shelf.json") else panic("the scenario starts with a config")
  var tree = json.Tree.read_json(text) else panic("the config is JSON")
  expect change(edit tree)
  write_file("shelf.json", tree.json())
}

// Sets a field of the config, such as "poll_seconds" or "fan.kick_speed".
fn configure(path: Str, value: Int) {
  edit_config((edit tree) => tree.put_at(path.split('.').list(), json.from_int(value)))
}

fn configure_item(list: Str, name: Str, field: Str, value: Int) {
  edit_config((edit tree) => {
    items = tree.list_at(list) else return false
    at = items.find_where(item => item.get("name")?.as_text() == name) else return false
    tree.put_at([list, "{at}", field], json.from_int(value))
  })
}

fn configure_board(name: Str, field: Str, value: Int) {
  configure_item("boards", name, field, value)
}

fn configure_job(name: Str, field: Str, value: Int) { configure_item("jobs", name, field, value) }

fn allow(job: Str, allowance: Duration) {
  configure_job(job, "allowance_seconds", allowance.seconds())
}

fn add_board(name: Str) {
  board = json.from_members([
    ("name", json.from_text(name)),
    ("read", json.from_text("read {name}")),
    ("target", json.from_int(65)),
    ("critical", json.from_int(80)),
  ])
  edit_config((edit tree) => tree.push_at(["boards"], board))
}

// The boards cooled by this many degrees. With no `low`, that board wasn't measured.
fn lesson(paused: List<Text>, resumed: List<Text>, top: Int, low: Int? = none) -> Lesson {
  var cooling = Map<Text, Cooling>()
  cooling["top"] = top * degree
  if low is some(degrees) { cooling["low"] = degrees * degree }
  Lesson { paused, resumed, cooling }
}

fn saved_lessons(lessons: List<Lesson>) -> Text { json.encode(History { lessons }) }

fn teach(lessons: List<Lesson>) {
  write_file(state_file("lessons.json"), saved_lessons(lessons))
}

// Each speed that the fan has changed to, as in "0 70 40".
fn fan_speeds() -> Text { Shelf.fan_history().map(speed => "{speed}").join(" ") }

fn set_clock(time_of_day: Str) {
  wanted = time.TimeOfDay.parse(time_of_day) else panic("that's a time")
  move_clock(time.date(Clock.now()).at(wanted) - Clock.now())
}

fn start_at(time_of_day: Str) -> HostProcess {
  set_clock(time_of_day)
  start_command("run shelf.json")
}

fn stop(process: HostProcess) -> Int? {
  process.signal(:term)
  process.wait_for_exit(5m)
}

test "check shows each board's temperature and each job's state" with scenarios {
  with_shelf(() => {
    Shelf.set_base("top", 74)
    Shelf.set_running("video", false)
    stdout = """
      board    °C  state
      top    66.0  hot
      low    50.0  ok

      job    board  state
      dns    top    essential
      fold   top    running
      video  top    not running
      sync   low    running

      """
    expect run_command("check shelf.json") == CommandResult { stdout }
  })
}

test "check says which board can't be read" with scenarios {
  fault = each(fake_shelf.Fault.refused, :hangs, :lost)
  with_shelf(() => {
    Shelf.set_base("top", 80)
    Shelf.break_line("read low", fault)
    result = run_command("check shelf.json")
    expect result.stdout.starts_with(
      "board    °C  state\ntop    80.0  critical\nlow       ?  unknown\n\n"
    )
    expect result.exit_code == 1 and result.stderr.contains("can't read low")
  })
}

test "check tells a job that doesn't answer from one that isn't running" with scenarios {
  with_shelf(() => {
    Shelf.break_line("probe fold", :hangs)
    Shelf.set_running("video", false)
    stdout = """
      board    °C  state
      top    42.0  ok
      low    50.0  ok

      job    board  state
      dns    top    essential
      fold   top    no answer
      video  top    not running
      sync   low    running

      """
    expect run_command("check shelf.json") == CommandResult { exit_code: 1, stdout }
  })
}

test "check fails for a job just when its line runs out of time or is broken" with scenarios {
  job = each("fold", "sync")
  (fault, state) = each(
    (fake_shelf.Fault.hangs, "no answer"),
    (:refused, "no answer"),
    (:lost, "no answer"),
    (:slow, "running"),
  )
  with_shelf(() => {
    Shelf.break_line("probe {job}", fault)
    Shelf.break_line("probe dns", :hangs)  // It's essential, so it isn't asked.
    result = run_command("check shelf.json")
    expect result.exit_code == if fault is :slow { 0 } else { 1 }
    expect result.stdout.lines().any(row => row.starts_with(job) and row.ends_with("  {state}"))
  })
}

test "a config that's missing or wrong is reported" with scenarios {
  with_shelf(() => {
    expect run_command("check other.json").exit_code == 2
    write_file("shelf.json", `{"boards": []}`)
    result = run_command("check shelf.json")
    expect result.exit_code == 2 and result.stderr.contains("fan")
  })
}

test "the fan is back under its limit before quiet hours begin" with scenarios {
  with_shelf(() => {
    Shelf.set_base("top", 76)
    process = start_at("21:59")
    wait(20s)
    expect Shelf.fan() == 100
    wait(39s)
    expect consistently(1m, () => Shelf.fan() == 40)
    expect stop(process) == 0
  })
}

test "quiet hours are in local time" with scenarios {
  with_shelf(() => {
    Shelf.set_base("top", 76)
    set_clock("12:00")
    process = start_command("TZ=NZST-12 run shelf.json")
    wait(20s)
    expect stop(process) == 0 and Shelf.fan_history() == [0, 40]
  })
}

test "a critical board gets the whole fan at night, for as long as it's critical" with scenarios {
  with_shelf(() => {
    process = start_at("23:00")
    wait(15s)
    Shelf.set_base("low", 95)
    expect becomes_true(7s, () => Shelf.fan() == 100)
    Shelf.set_base("low", 75)
    expect becomes_true(12s, () => Shelf.fan() == 40)
    expect stop(process) == 0 and process.stderr().contains(`"low" is critical`)
  })
}

test "one missed poll doesn't set off the fan, but a silent board does" with scenarios {
  fault = each(fake_shelf.Fault.refused, :hangs)
  with_shelf(() => {
    process = start_at("23:00")
    wait(5s)
    Shelf.break_line("read low", fault)
    wait(10s)
    Shelf.mend_line("read low")
    wait(1m)
    expect Shelf.fan_history() == [0]

    Shelf.break_line("read low", fault)
    expect becomes_true(51s, () => Shelf.fan() == 100)
    Shelf.mend_line("read low")
    expect becomes_true(22s, () => Shelf.fan() == 0)
    expect stop(process) == 0
  })
}

test "at the start, a board that hangs doesn't keep the fan from a critical one" with scenarios {
  with_shelf(() => {
    Shelf.break_line("read low", :hangs)
    Shelf.set_base("top", 120)
    process = start_at("23:00")
    expect becomes_true(1s, () => Shelf.fan() == 100) and stop(process) == 0
  })
}

test "a slow first reading doesn't set off the fan, even if the governor is stopped"
    with scenarios {
  (time, speeds) = each((2s, "0"), (30s, "0 40"))
  with_shelf(() => {
    Shelf.break_line("read low", :slow)
    process = start_at("23:00")
    wait(time)
    expect stop(process) == 0 and fan_speeds() == speeds
  })
}

test "a fan that fails is tried again, and reported once" with scenarios {
  with_shelf(() => {
    Shelf.set_base("top", 72)
    Shelf.break_line("fan", :refused)
    process = start_at("23:00")
    wait(35s)
    Shelf.mend_line("fan")
    expect becomes_true(11s, () => Shelf.fan() == 40)
    expect stop(process) == 0 and process.stderr().count("can't set the fan") == 1
  })
}

test "on exit the fan is left at its quiet limit, unless a board is critical" with scenarios {
  (base, parked) = each((50, 40), (76, 40), (120, 100))
  with_shelf(() => {
    Shelf.set_base("top", base)
    process = start_at("12:00")
    wait(5s)
    expect stop(process) == 0 and Shelf.fan() == parked
  })
}

test "resume resumes the jobs that are on record, and no others" with scenarios {
  with_shelf(() => {
    for job in ["fold", "video", "sync"] { Shelf.set_running(job, false) }
    write_file(paused_file, `{"paused":["fold","sync"]}`)
    expect run_command("resume shelf.json").exit_code == 0 and Shelf.stopped() == "video"

    Shelf.set_running("fold", false)
    expect run_command("resume shelf.json") == CommandResult {} and Shelf.stopped() == "fold video"
  })
}

test "a job that won't resume stays on record, and the others are resumed" with scenarios {
  fault = each(fake_shelf.Fault.refused, :hangs)
  with_shelf(() => {
    for job in ["fold", "sync"] { Shelf.set_running(job, false) }
    write_file(paused_file, `{"paused":["fold","sync","renamed"]}`)
    Shelf.break_line("resume fold", fault)
    result = run_command("resume shelf.json")
    expect result.exit_code == 1 and Shelf.stopped() == "fold"
    expect result.stderr.contains(`"fold" may still be paused`)
    expect result.stderr.contains(`"renamed" may still be paused`)

    Shelf.mend_line("resume fold")
    expect run_command("resume shelf.json").exit_code == 1 and Shelf.stopped() == ""
  })
}

test "a damaged record is reported, and left as it is" with scenarios {
  with_shelf(() => {
    write_file(paused_file, `{"paused":["fo`)
    result = run_command("resume shelf.json")
    expect result.exit_code == 2 and result.stderr.contains("paused.json")
    expect read_file(paused_file) == `{"paused":["fo`
  })
}

test "a run that can't start still resumes what the last one left paused" with scenarios {
  (file, denied, setting, reason) = each(
    ("lessons.json", "lessons.json.damaged", "", "lessons.json is damaged"),
    ("lost.json", "lost.json.damaged", "", "lost.json is damaged"),
    ("lost.json", "lost.json", "", "lost.json"),
    ("unused.json", "unused.json", "TZ=Nowhere ", "no such time zone"),
  )
  with_shelf(() => {
    for job in ["fold", "sync"] { Shelf.set_running(job, false) }
    write_file(paused_file, `{"paused":["fold"]}`)
    write_file(state_file(file), `{"l`)
    main_host().edit_disk(disk => { disk.denied = [state_file(denied)] })
    result = run_command("{setting}run shelf.json")
    expect result.exit_code == 2 and result.stderr.contains(reason)
    expect Shelf.stopped() == "sync" and read_file(state_file(file)) == `{"l`
  })
}

test "run sets damaged files aside, and governs" with scenarios {
  with_shelf(() => {
    write_file(state_file("lessons.json"), `{"les`)
    write_file(state_file("lessons.json.damaged"), "older")
    write_file(state_file("lost.json"), "")
    Shelf.set_base("top", 120)
    process = start_at("23:00")
    expect has_stopped(1s, "fold sync video") and Shelf.fan() == 100
    expect stop(process) == 0 and Shelf.stopped() == ""
    expect process.stderr().contains("lessons.json.damaged.2")
    expect read_file(state_file("lessons.json.damaged")) == "older"
    expect read_file(state_file("lessons.json.damaged.2")) == `{"les`
    expect read_file(state_file("lost.json.damaged")) == ""
  })
}

test "whatever the damage, run keeps the file under the first free name and starts it afresh"
    with scenarios {
  (file, other, sound) = each<(Str, Str, Text)>(
    ("lessons.json", "lost.json", `{"lost_ms":{"2020-01-01":{"marker":1}}}`),
    ("lost.json", "lessons.json", saved_lessons([lesson(["marker"], [], 0)])),
  )
  damage = each("", `{"l`, "\0\0\0", "[]", `{"unknown":1}`)
  (taken, free) = each(("", ""), (".damaged .damaged.3", ".2"), (".damaged .damaged.2", ".3"))
  with_shelf(() => {
    write_file(state_file(file), damage)
    write_file(state_file(other), sound)
    for ending in taken.words() { write_file(state_file(file + ending), ending) }
    process = start_on_a_hot_night()
    expect has_stopped(80s, "fold")
    wait(80s)
    expect stop(process) == 0 and process.stderr().contains("{file}.damaged{free}\n")
    expect read_file(state_file("{file}.damaged{free}")) == damage
    for ending in taken.words() { expect read_file(state_file(file + ending)) == ending }
    for name in [file, other] { expect read_file(state_file(name))?.contains("fold") == true }
    expect read_file(state_file(other))?.contains("marker") == true
  })
}

test "a file that's damaged while the governor runs isn't saved over" with scenarios {
  file = each("lessons.json", "lost.json", "paused.json")
  with_shelf(() => {
    process = start_on_a_hot_night()
    wait(1s)
    write_file(state_file(file), `{"l`)
    wait(150s)
    expect read_file(state_file(file))?.contains("fold") == true and stop(process) == 0
    expect read_file(state_file("{file}.damaged")) == `{"l`
  })
}

test "resume neither renames nor saves over a list that's damaged while it works" with scenarios {
  with_shelf(() => {
    write_file(paused_file, `{"paused":["fold"]}`)
    Shelf.break_line("resume fold", :slow)
    process = start_command("resume shelf.json")
    wait(1s)
    write_file(paused_file, `{"p`)
    expect process.wait_for_exit(1m) == 1 and read_file(paused_file) == `{"p`
  })
}

test "a damaged file stays put, and stops just the commands that need it" with scenarios {
  (command, file, exit_code) = each(
    ("run", "paused.json", 2),
    ("report", "lost.json", 2),
    ("report", "lessons.json", 0),
    ("learned", "lessons.json", 2),
    ("learned", "lost.json", 0),
    ("resume", "lost.json", 0),
    ("check", "lessons.json", 0),
  )
  with_shelf(() => {
    write_file(state_file(file), `{"l`)
    result = run_command("{command} shelf.json")
    expect result.exit_code == exit_code and result.stderr.contains(file) == (exit_code == 2)
    expect read_file(state_file(file)) == `{"l`
  })
}

test "whatever fails, what a damaged file held is never lost" with scenarios {
  with_shelf(() => {
    write_file(state_file("lost.json"), `{"l`)
    Shelf.set_base("top", 120)
    simulate(() => {
      process = start_at("23:00")
      wait(3s)
      _ = stop(process)
    })

    expect ["lost.json", "lost.json.damaged"].any(name => read_file(state_file(name)) == `{"l`)
  })
}

test "only one governor uses a state folder at a time" with scenarios {
  second = each("run", "resume")
  with_shelf(() => {
    process = start_at("12:00")
    wait(1s)
    expect run_command("{second} shelf.json")
      == CommandResult { exit_code: 2, stderr: "governor: another governor is running\n" }
    expect run_command("--state other resume shelf.json").exit_code == 0
    expect stop(process) == 0
  })
}

// With the fan at its quiet limit, the top board is 4 degrees over its target.
fn start_on_a_hot_night() -> HostProcess {
  Shelf.set_base("top", 73)
  start_at("23:00")
}

fn has_stopped(time: Duration, jobs: Str) -> Bool {
  becomes_true(time, () => Shelf.stopped() == jobs)
}

test "the fan gets its chance first, and then the cheapest job is paused" with scenarios {
  signal = each(unix.SignalKind.term, :int, :hup)
  with_shelf(() => {
    process = start_on_a_hot_night()
    expect consistently(55s, () => Shelf.stopped() == "") and Shelf.fan() == 40
    expect has_stopped(20s, "fold")
    wait(30s)
    process.signal(signal)
    expect process.wait_for_exit(1s) == 0
    expect Shelf.job_history() == ["pause fold", "resume fold"] and Shelf.fan_history() == [0, 40]
  })
}

test "no job is paused if the board cooled while the plan was being made" with scenarios {
  with_shelf(() => {
    configure("poll_seconds", 2)
    Shelf.break_line("probe video", :hangs)
    process = start_on_a_hot_night()
    wait(63s)
    Shelf.set_base("top", 50)
    wait(65s)
    expect Shelf.job_history().is_empty() and Shelf.fan() == 0 and stop(process) == 0
  })
}

test "no job is paused if quiet hours ended while the plan was being made" with scenarios {
  with_shelf(() => {
    Shelf.break_line("probe video", :slow)
    Shelf.set_base("top", 73)
    process = start_at("06:58:55")
    wait(2m)
    expect Shelf.job_history().is_empty() and Shelf.fan_history()[..3] == [0, 40, 100]
    expect stop(process) == 0
  })
}

test "the fan gets time to settle even if it sped up while the plan was being made" with scenarios {
  with_shelf(() => {
    configure("poll_seconds", 2)
    Shelf.break_line("probe video", :hangs)
    Shelf.set_base("top", 78)
    process = start_at("06:58:55")
    expect becomes_true(80s, () => Shelf.fan() == 100)
    expect consistently(55s, () => Shelf.stopped() == "") and has_stopped(20s, "fold")
    expect stop(process) == 0
  })
}

test "no job is paused for a critical board until the fan is asked for 100%" with scenarios {
  with_shelf(() => {
    configure("poll_seconds", 2)
    process = start_on_a_hot_night()
    wait(55s)

    // The fan is busy with its next line until 66 seconds in, and is then asked for 100%.
    Shelf.break_line("fan", :hangs)
    wait(2s)
    Shelf.mend_line("fan")
    Shelf.set_base("top", 120)
    expect has_stopped(20s, "fold sync video") and Shelf.fan() == 100 and stop(process) == 0
  })
}

test "no job is resumed if a board went critical while the plan was being made" with scenarios {
  with_shelf(() => {
    configure("poll_seconds", 2)
    process = start_on_a_hot_night()
    expect has_stopped(80s, "fold")
    Shelf.break_line("probe video", :hangs)
    Shelf.set_base("top", 50)
    wait(63s)
    Shelf.set_base("low", 120)
    wait(30s)
    expect Shelf.job_history() == ["pause fold", "pause sync"] and stop(process) == 0
  })
}

test "a turn is put off if a board goes critical while its stand-in is pausing" with scenarios {
  with_shelf(() => {
    configure("poll_seconds", 2)
    Shelf.set_running("sync", false)
    Shelf.set_base("top", 76)
    Shelf.break_line("pause video", :slow)
    process = start_at("23:00")
    expect becomes_true(10m, () => read_file(paused_file)?.contains("video") == true)
    Shelf.set_base("low", 120)
    wait(30s)
    expect Shelf.job_history() == ["pause fold", "pause video"] and stop(process) == 0
  })
}

// At the fan's quiet limit, the top board is 7 degrees over its target and then 11 under it.
fn burst(hot_for: Duration, cool_for: Duration) {
  Shelf.set_base("top", 76)
  wait(hot_for)
  Shelf.set_base("top", 58)
  wait(cool_for)
}

test "a board that's hot in bursts has a job paused" with scenarios {
  with_shelf(() => {
    configure("settle_seconds", 180)
    process = start_at("23:00")
    for _ in 0..2 { burst(150s, 30s) }
    expect Shelf.job_history().has("pause fold") and stop(process) == 0
  })
}

// A spell of heat lasts until no board has been hot for the time to settle, which is 6.5 polls.
// Time is counted in polls here. The fan may be one behind the readings.
test "in any pattern of bursts, the fan is held and a job is paused as the spell of heat calls for"
    with scenarios {
  set_time_limit(120s)
  (seed, (start, limit)) = (each(0..12), each(("23:00", 40), ("12:00", 100)))
  with_shelf(() => {
    var rng = random.new(seed), heat = List<Text?>()
    for _ in 0..6 {
      heat.grow_by(1 + rng.below(6), if rng.below(2) == 0 { "top" } else { "low" })
      heat.grow_by(4 + rng.below(6), none)
    }

    configure("settle_seconds", 65)
    process = start_at(start)
    wait(5s)
    var spell = 0, cool = 7
    for hot_board in heat {
      for board in ["top", "low"] {
        Shelf.set_base(board, if hot_board == board { 78 } else { 50 })
      }

      wait(10s)
      spell = if cool >= 7 { 0 } else { spell + 1 }
      cool = if hot_board is none { cool + 1 } else { 0 }
      if not Shelf.job_history().is_empty() {
        expect spell >= 6 and cool <= 1
        break
      }

      expect cool > 0 or spell < 8
      if spell > 0 and cool < 7 { expect Shelf.fan() == limit }
      if cool > 7 { expect Shelf.fan() == 0 }
    }

    expect stop(process) == 0
  })
}

test "on a settled shelf, a hot reading doesn't wait for the next poll" with scenarios {
  with_shelf(() => {
    Shelf.break_line("read top", :slow)  // Its readings come at 8, 26, 44, 62 and 80 seconds.
    process = start_at("23:00")
    burst(50s, 20s)
    Shelf.set_base("top", 73)
    expect consistently(9s, () => Shelf.stopped() == "") and has_stopped(2s, "fold")
    expect stop(process) == 0
  })
}

test "short bursts with longer dips between them pause nothing" with scenarios {
  (hot_for, cool_for) = (each(10s, 50s), each(70s, 2m))
  with_shelf(() => {
    process = start_at("23:00")
    wait(5s)
    for _ in 0..5 { burst(hot_for, cool_for) }
    expect stop(process) == 0 and Shelf.job_history().is_empty()
  })
}

test "a fan that's held through a dip still comes down for quiet hours" with scenarios {
  with_shelf(() => {
    process = start_at("21:59")
    burst(5s, 15s)
    expect Shelf.fan() == 100
    wait(39s)
    expect Shelf.fan() == 40
    wait(20s)
    expect Shelf.fan_history() == [0, 100, 40, 0] and stop(process) == 0
  })
}

test "by day the fan is enough, and no job loses time" with scenarios {
  with_shelf(() => {
    Shelf.set_base("top", 73)
    process = start_at("12:00")
    wait(5m)
    expect stop(process) == 0 and Shelf.job_history().is_empty()
  })
}

test "a critical board doesn't wait, and its essential job still runs" with scenarios {
  with_shelf(() => {
    Shelf.set_base("top", 120)
    process = start_at("23:00")
    expect has_stopped(1s, "fold sync video") and Shelf.fan() == 100
    wait(2m)
    expect stop(process) == 0 and Shelf.stopped() == ""
  })
}

test "a job that its owner stopped is neither paused nor resumed" with scenarios {
  with_shelf(() => {
    Shelf.set_running("fold", false)
    Shelf.set_base("top", 81)
    process = start_at("23:00")
    expect has_stopped(80s, "fold video")
    expect stop(process) == 0 and Shelf.job_history() == ["pause video", "resume video"]
  })
}

test "a job that its owner stops while a plan is held up is left alone too" with scenarios {
  is_disk_stalled = each(true, false)
  with_shelf(() => {
    process = start_on_a_hot_night()
    wait(30s)
    if is_disk_stalled {
      set_disk_fault(:stalled("state"))
    } else {
      Shelf.break_line("probe sync", :hangs)
    }

    wait(35s)
    Shelf.set_running("fold", false)
    if is_disk_stalled { set_disk_fault(:ok) }
    wait(30s)
    expect read_file(paused_file)?.contains("fold") != true
    expect stop(process) == 0 and Shelf.stopped() == "fold" and Shelf.job_history().is_empty()
  })
}

test "jobs take turns, and resume once the shelf is cool" with scenarios {
  with_shelf(() => {
    Shelf.set_running("sync", false)
    Shelf.set_base("top", 76)
    process = start_at("23:00")
    expect has_stopped(80s, "fold sync")
    expect consistently(5m, () => Shelf.stopped() == "fold sync") and has_stopped(2m, "sync video")
    expect has_stopped(3m, "fold sync")
    Shelf.set_base("top", 50)
    expect has_stopped(80s, "sync") and becomes_true(90s, () => Shelf.fan() == 0)
    expect stop(process) == 0
  })
}

test "a pause that fails is undone in case it worked, and another job is tried" with scenarios {
  fault = each(fake_shelf.Fault.refused, :hangs, :lost)
  with_shelf(() => {
    Shelf.break_line("pause fold", fault)
    process = start_on_a_hot_night()
    expect has_stopped(2m, "video") and Shelf.job_history().has("resume fold")
    expect stop(process) == 0 and Shelf.stopped() == ""
  })
}

test "a paused job that someone else resumes is left running" with scenarios {
  with_shelf(() => {
    process = start_on_a_hot_night()
    expect has_stopped(80s, "fold")
    Shelf.set_running("fold", true)
    expect has_stopped(80s, "video") and stop(process) == 0 and Shelf.stopped() == ""
  })
}

test "a signal during a slow pause waits for it, and then undoes it" with scenarios {
  with_shelf(() => {
    Shelf.break_line("pause fold", :slow)
    process = start_on_a_hot_night()
    expect becomes_true(80s, () => read_file(paused_file) is not none) and Shelf.stopped() == ""
    expect stop(process) == 0
    wait(30s)
    expect Shelf.job_history() == ["pause fold", "resume fold"]
  })
}

test "a second signal doesn't cut the resumes short" with scenarios {
  (first, second) = (each(unix.SignalKind.int, :term, :hup), each(unix.SignalKind.int, :term))
  with_shelf(() => {
    process = start_on_a_hot_night()
    expect has_stopped(80s, "fold")
    Shelf.break_line("resume fold", :slow)
    process.signal(first)
    for _ in 0..3 {
      wait(300ms)
      process.signal(second)
    }

    expect process.wait_for_exit(1m) == 0 and Shelf.stopped() == ""
  })
}

test "a signal doesn't cut the resume command short" with scenarios {
  signal = each(unix.SignalKind.int, :term, :hup)
  with_shelf(() => {
    Shelf.set_running("fold", false)
    write_file(paused_file, `{"paused":["fold"]}`)
    Shelf.break_line("resume fold", :slow)
    process = start_command("resume shelf.json")
    for _ in 0..2 {
      wait(300ms)
      process.signal(signal)
    }

    expect process.wait_for_exit(1m) == 0 and Shelf.stopped() == ""
  })
}

test "a job that won't resume on exit is reported, and the next run resumes it" with scenarios {
  with_shelf(() => {
    process = start_on_a_hot_night()
    expect has_stopped(80s, "fold")
    Shelf.break_line("resume fold", :hangs)
    expect stop(process) == 1 and process.stderr().contains(`"fold" may still be paused`)

    Shelf.mend_line("resume fold")
    next = start_at("12:00")
    expect has_stopped(1s, "") and stop(next) == 0
  })
}

test "jobs that hang hold up neither the readings nor the fan" with scenarios {
  with_shelf(() => {
    for line in ["probe video", "pause fold", "resume fold"] { Shelf.break_line(line, :hangs) }
    process = start_on_a_hot_night()
    wait(1s * each(61, 75, 95))
    Shelf.set_base("low", 120)
    expect becomes_true(11s, () => Shelf.fan() == 100)
    expect stop(process) == 1
  })
}

test "with a full disk no job is paused, and the fan still works" with scenarios {
  with_shelf(() => {
    process = start_on_a_hot_night()
    wait(1s)
    set_disk_fault(:full)
    wait(2m)
    expect Shelf.job_history().is_empty() and Shelf.fan() == 40
    set_disk_fault(:ok)
    expect has_stopped(11s, "fold") and stop(process) == 0
  })
}

test "a disk that stalls doesn't hold up the fan" with scenarios {
  with_shelf(() => {
    process = start_on_a_hot_night()
    wait(1s)
    set_disk_fault(:stalled("state"))
    wait(2m)
    Shelf.set_base("top", 120)
    expect becomes_true(11s, () => Shelf.fan() == 100)
    set_disk_fault(:ok)
    expect stop(process) == 0 and Shelf.stopped() == ""
  })
}

test "a disk that stalls on exit doesn't stop a resume from being retried" with scenarios {
  (is_mended, signal) = (each(true, false), each(unix.SignalKind.term, :int))
  with_shelf(() => {
    process = start_on_a_hot_night()
    expect has_stopped(80s, "fold")
    Shelf.set_base("top", 120)
    expect has_stopped(20s, "fold sync video")
    wait(1s)
    set_disk_fault(:stalled("state"))
    Shelf.break_line("resume fold", :refused)
    process.signal(signal)
    expect has_stopped(1s, "fold")
    if is_mended { Shelf.mend_line("resume fold") }
    expect process.wait_for_exit(5m) == 1
    expect Shelf.stopped() == if is_mended { "" } else { "fold" }
    expect process.stderr().contains(`"fold" may still be paused`) != is_mended
  })
}

test "Ctrl-C resumes the jobs even while a save is stuck" with scenarios {
  with_shelf(() => {
    process = start_on_a_hot_night()
    expect has_stopped(80s, "fold")
    set_disk_fault(:stalled("state"))
    wait(3m)
    process.signal(:int)
    expect has_stopped(1s, "") and process.wait_for_exit(1m) == 1
  })
}

test "whatever fails, no paused job is forgotten and no other is resumed" with scenarios {
  with_shelf(() => {
    Shelf.set_running("sync", false)
    Shelf.set_base("top", 120)
    simulate(() => {
      process = start_at("23:00")
      wait(3s)
      if stop(process) == 0 { expect Shelf.stopped() == "sync" }
    })

    expect run_command("resume shelf.json").exit_code == 0 and Shelf.stopped() == "sync"
  })
}

test "a power cut after a pause or a change of turns loses no job" with scenarios {
  stopped = each("fold sync", "fold sync video", "sync video")
  with_shelf(() => {
    Shelf.set_running("sync", false)
    Shelf.set_base("top", 76)
    Shelf.break_line("resume fold", :slow)
    process = start_at("23:00")
    expect has_stopped(10m, stopped)
    power_loss()
    expect process.wait_for_exit(1s) is not none and Shelf.stopped() == stopped
    expect run_command("resume shelf.json").exit_code == 0 and Shelf.stopped() == "sync"
  })
}

test "it learns which job heats a neighbor, and remembers that in its next run" with scenarios {
  with_shelf(() => {
    // The low board's job does far more to the top board than the top's own jobs do.
    Shelf.set_heat("fold", 1, 0)
    Shelf.set_heat("video", 1, 0)
    Shelf.set_heat("sync", 9, 6)
    first = start_on_a_hot_night()
    for _ in 0..2 { wait(10m) }
    expect stop(first) == 0
    expect run_command("learned shelf.json").stdout == """
      °C added by  top  low  lessons
      fold         1.0  0.0        2
      video        1.0  0.0        2
      sync         9.0  6.0        8

      """

    before = Shelf.job_history().size
    second = start_at("23:00")
    wait(3m)
    expect Shelf.job_history()[before..] == ["pause sync"] and stop(second) == 0
  })
}

// This is the file's text, so that a change to its form can't go unnoticed.
test "lessons that were saved with nothing remembered still open" with scenarios {
  with_shelf(() => {
    saved = `{"lessons":[{"paused":["sync"],"resumed":[],"cooling":{"top":1000,"low":5000}}]}`
    write_file(state_file("lessons.json"), saved)
    expect run_command("learned shelf.json").stdout.contains("sync         1.0  5.0        1\n")
  })
}

test "a job that drives its board to critical isn't resumed into that again" with scenarios {
  with_shelf(() => {
    for job in ["video", "sync"] { Shelf.set_running(job, false) }
    Shelf.set_heat("fold", 35, 0)
    Shelf.set_base("top", 100)
    process = start_at("23:00")
    for _ in 0..3 { wait(10m) }
    expect Shelf.job_history() == ["pause fold", "resume fold", "pause fold"]
    expect Shelf.fan_history() == [0, 100, 40, 100, 40] and stop(process) == 0
  })
}

test "a board that stays hot doesn't keep a harmless neighbor's job paused for good"
    with scenarios {
  set_time_limit(120s)
  with_shelf(() => {
    configure("poll_seconds", 590)
    configure("settle_seconds", 1200)

    // With every job paused and the whole fan, the top board is still a degree over its target.
    Shelf.set_heat("sync", 0, 6)
    Shelf.set_base("top", 92)
    process = start_at("08:00")
    wait(23h)
    expect Shelf.stopped() == "fold sync video"
    wait(5h)
    expect Shelf.stopped() == "fold video" and stop(process) == 0
  })
}

test "the report shows what each job lost each day, over several runs" with scenarios {
  with_shelf(() => {
    Shelf.set_base("top", 73)
    for (start, paused_for) in [("23:58", 3m), ("01:00", 30s)] {
      process = start_at(start)
      expect becomes_true(80s, () => Shelf.stopped() == "fold")
      wait(paused_for)
      expect stop(process) == 0
    }

    stdout = """
      time lost      fold  video  sync
      2027-02-28        -      -     -
      2027-03-01  0:01:00      -     -
      2027-03-02  0:02:31      -     -
      total       0:03:31      -     -

      """
    expect run_command("report shelf.json --days 3") == CommandResult { stdout }
  })
}

test "lost time is saved each minute, and a jump in the date adds none" with scenarios {
  with_shelf(() => {
    Shelf.set_base("top", 73)
    process = start_at("01:00")
    expect has_stopped(80s, "fold")
    move_clock(2h)
    wait(75s)
    expect run_command("report shelf.json").stdout.contains("total       0:01:00")
    expect stop(process) == 0
  })
}

test "a job that's running again loses no time while the disk stalls" with scenarios {
  with_shelf(() => {
    process = start_on_a_hot_night()
    expect has_stopped(80s, "fold")
    wait(75s)
    Shelf.set_base("top", 50)
    set_disk_fault(:stalled("state"))
    expect has_stopped(20s, "")
    wait(10m)
    set_disk_fault(:ok)
    expect stop(process) == 0
    expect run_command("report shelf.json").stdout.contains("total       0:01:30")
  })
}

// The report's totals for fold, video and sync.
fn reported_losses() -> List<Duration> {
  printed = run_command("report shelf.json").stdout
  printed.words().list().last_items(3).map(total => {
    var seconds = 0
    if total != "-" {
      for part in total.split(':') {
        seconds = seconds * 60 + (part.to_int() else panic("it's a time"))
      }
    }

    1s * seconds
  })
}

// A pause may be counted a timeout late, and a resume a timeout early.
test "whatever holds the governor up, the report is close to the truth and never over it"
    with scenarios {
  set_time_limit(120s)
  seed = each(0..8)
  with_shelf(() => {
    var rng = random.new(seed)
    jobs: [Str] = ["fold", "video", "sync"]
    Shelf.set_base("top", 120)
    process = start_at("01:00")
    for _ in 0..12 {
      wait(1s * (10 + rng.below(80)))
      line = "resume {jobs[rng.below(3)]}"
      match rng.below(7) {
        0 => Shelf.set_base("top", 120)
        1 | 2 => Shelf.set_base("top", 50)
        3 => Shelf.break_line(line, if rng.below(2) == 0 { :hangs } else { :slow })
        4 => Shelf.mend_line(line)
        5 => set_disk_fault(:stalled("state"), optional: true)
        else => set_disk_fault(:ok)
      }
    }

    set_disk_fault(:ok)
    expect stop(process) is not none
    now = Clock.monotonic()
    for at, reported in reported_losses() {
      truth = Shelf.time_paused(jobs[at], now)
      pauses = Shelf.job_history().count(line => line == "pause {jobs[at]}")
      expect truth - 20s * pauses <= reported <= truth + 500ms
    }
  })
}

test "the report keeps a job that has left the config" with scenarios {
  with_shelf(() => {
    write_file(state_file("lost.json"), `{"lost_ms":{"2027-03-01":{"old":90061000}}}`)
    lines = run_command("report shelf.json --days 1").stdout.lines().map(line => Text(line))
    expect lines[0] == "time lost   fold  video  sync       old"
    expect lines[1] == "2027-03-01     -      -     -  25:01:01"
  })
}

// The two jobs on top can't both run, and the costlier should lose about a third as much.
test "a slow and noisy shelf stays quiet at night, and its jobs share the loss" with scenarios {
  set_time_limit(120s)
  seed = each(1, 2, 3)
  with_shelf(() => {
    Shelf.set_base("top", 75)
    Shelf.add_lag_and_noise(seed, Clock.monotonic())
    process = start_at("01:00")
    for _ in 0..6 { wait(10m) }
    expect stop(process) == 0 and Shelf.stopped() == ""
    expect Shelf.fan_history().all(speed => speed <= 40) and Shelf.peak() < 72.0

    [fold, video, sync] = reported_losses() else panic("three jobs may be paused")
    expect 40m < fold < 48m and 11m < video < 16m and sync < 5m
  })
}

test "an essential job with an allowance is refused" with scenarios {
  with_shelf(() => {
    allow("dns", 1m)
    result = run_command("check shelf.json")
    expect result.exit_code == 2 and result.stdout == "" and result.stderr.contains("essential")
  })
}

test "the report shows each allowance, and what's left of it today" with scenarios {
  with_shelf(() => {
    allow("fold", 2h)
    allow("video", 0s)
    write_file(state_file("lost.json"), """
      \{"lost_ms": \{
        "2027-02-28": \{"fold": 60000, "old": 1000},
        "2027-03-01": \{"fold": 5399400, "video": 190000, "sync": 14400000}}}
      """)
    stdout = """
      time lost      fold    video     sync      old
      2027-02-28  0:01:00        -        -  0:00:01
      2027-03-01  1:29:59  0:03:10  4:00:00        -
      total       1:30:59  0:03:10  4:00:00  0:00:01
      allowance   2:00:00  0:00:00     none     none
      left today  0:30:01  0:00:00     none     none

      """
    expect run_command("report shelf.json --days 2") == CommandResult { stdout }
  })
}

// Even with its jobs paused and the whole fan, the top board is critical.
fn start_overheated(time_of_day: Str) -> HostProcess {
  Shelf.set_base("top", 120)
  start_at(time_of_day)
}

fn times_spent(process: HostProcess, job: Str) -> Int {
  process.stderr().lines().count(line => line == "{job} has used its allowance")
}

test "the log says once a day that a paused job has become spent" with scenarios {
  (allowance, by_midnight, in_all) = each((0s, 0, 0), (1s, 1, 2), (1m, 1, 2), (150s, 0, 1))
  with_shelf(() => {
    allow("fold", allowance)
    process = start_overheated("23:57:55")
    wait(2m)
    expect times_spent(process, "fold") == by_midnight
    wait(4m)
    expect times_spent(process, "fold") == in_all and times_spent(process, "video") == 0
    expect stop(process) == 0
  })
}

test "the time lost in earlier runs counts toward an allowance" with scenarios {
  with_shelf(() => {
    allow("fold", 1m)
    for lines in [0, 1, 0] {
      process = start_overheated("12:00")
      wait(45s)
      expect stop(process) == 0 and times_spent(process, "fold") == lines
    }
  })
}

// Once the fan is at its quiet limit, the top board goes to `degrees` with every job running.
fn start_and_warm_to(degrees: Int) -> HostProcess {
  process = start_on_a_hot_night()
  wait(1s)
  Shelf.set_base("top", degrees + 4)
  process
}

test "a costlier job is paused in place of a spent one" with scenarios {
  with_shelf(() => {
    allow("fold", 0s)
    process = start_and_warm_to(79)
    expect has_stopped(80s, "sync video")
      and consistently(5m, () => Shelf.stopped() == "sync video")
    expect stop(process) == 0
    expect process.stderr().contains("paused video\n")
  })
}

test "the cheapest spent job is paused with the others, if a ceiling calls for it" with scenarios {
  with_shelf(() => {
    for job in ["fold", "video"] { allow(job, 0s) }
    configure_board("top", "ceiling", 73)
    process = start_and_warm_to(79)
    expect consistently(55s, () => Shelf.stopped() == "") and has_stopped(20s, "fold sync")
    expect stop(process) == 0 and process.stderr().count("despite") == 1
    expect process.stderr().contains("paused fold despite its allowance\n")
  })
}

test "a critical board doesn't wait to have spent jobs paused" with scenarios {
  with_shelf(() => {
    for job in ["fold", "video"] { allow(job, 0s) }
    process = start_overheated("23:00")
    expect has_stopped(1s, "fold sync video") and stop(process) == 0 and Shelf.stopped() == ""
  })
}

test "a job that was spent in an earlier run runs at its ceiling, until local midnight"
    with scenarios {
  with_shelf(() => {
    for job in ["video", "sync"] { Shelf.set_running(job, false) }
    allow("fold", 1m)
    write_file(state_file("lost.json"), `{"lost_ms":{"2027-03-01":{"fold":60000}}}`)
    Shelf.set_base("top", 90)  // That's 75 at the quiet limit, with only fold running.
    set_clock("11:55")
    process = start_command("TZ=NZST-12 run shelf.json")
    wait(295s)
    expect Shelf.job_history().is_empty() and has_stopped(20s, "fold sync video")
    expect stop(process) == 0 and not process.stderr().contains("despite")
  })
}

test "a job that becomes spent is resumed once the shelf has settled, and keeps running"
    with scenarios {
  (allowance, paused_for) = each((1s, 1m), (150s, 150s))
  with_shelf(() => {
    for job in ["video", "sync"] { Shelf.set_running(job, false) }
    allow("fold", allowance)
    Shelf.set_base("top", 87)  // That's 72 at the quiet limit, and 64 without fold.
    process = start_at("23:00")
    wait(15m)
    expect Shelf.job_history() == ["pause fold", "resume fold"] and stop(process) == 0
    expect paused_for <= Shelf.time_paused("fold", Clock.monotonic()) <= paused_for + 11s
  })
}

test "a job counts as spent if it became so while the jobs were being asked" with scenarios {
  with_shelf(() => {
    allow("fold", 65s)
    process = start_on_a_hot_night()
    expect has_stopped(80s, "fold")
    Shelf.break_line("probe sync", :hangs)
    expect has_stopped(75s, "video") and stop(process) == 0
  })
}

test "a costlier job stands in for a spent one, which isn't paused for its turn" with scenarios {
  with_shelf(() => {
    Shelf.set_running("sync", false)
    allow("fold", 1s)
    Shelf.set_base("top", 76)
    process = start_at("23:00")
    wait(15m)
    expect Shelf.job_history()[..4] == ["pause fold", "pause video", "resume fold", "resume video"]
    expect not Shelf.job_history()[1..].has("pause fold") and stop(process) == 0
  })
}

test "a spent job that would take its board over the ceiling goes on waiting" with scenarios {
  with_shelf(() => {
    for job in ["video", "sync"] { Shelf.set_running(job, false) }
    allow("fold", 0s)
    process = start_and_warm_to(89)  // That's 78 with only fold running.
    wait(15m)
    expect Shelf.job_history() == ["pause fold"] and stop(process) == 0
  })
}

test "spent jobs that can't both run under a ceiling take turns" with scenarios {
  with_shelf(() => {
    Shelf.set_running("sync", false)
    for job in ["fold", "video"] { allow(job, 0s) }
    process = start_and_warm_to(81)  // That's 78 without sync.
    expect has_stopped(80s, "fold sync") and consistently(5m, () => Shelf.stopped() == "fold sync")
    expect has_stopped(2m, "sync video") and has_stopped(3m, "fold sync") and stop(process) == 0
  })
}

test "a spent job's resume doesn't hold up the pauses for a board that was just critical"
    with scenarios {
  with_shelf(() => {
    configure("poll_seconds", 2)
    for job in ["video", "sync"] { Shelf.set_running(job, false) }
    allow("fold", 0s)
    process = start_overheated("23:00")
    expect has_stopped(1s, "fold sync video")
    Shelf.break_line("probe sync", :hangs)
    Shelf.set_running("video", true)
    wait(5s)
    Shelf.set_base("top", 88)  // That's 73 at the quiet limit, with only video running.
    expect has_stopped(10s, "fold sync video") and stop(process) == 0
  })
}

// Without an allowance, fold would lose most of the first night and all of the second.
test "on a warm night a job loses little more than its allowance" with scenarios {
  set_time_limit(120s)
  is_neighbor_hot = each(false, true)
  with_shelf(() => {
    allow("fold", 10m)
    if is_neighbor_hot { Shelf.set_base("low", 76) } else { Shelf.set_base("top", 75) }
    Shelf.set_heat("fold", 8, 2)
    Shelf.set_heat("sync", 3, 4)
    Shelf.add_lag_and_noise(1, Clock.monotonic())
    process = start_at("01:00")
    for _ in 0..6 { wait(10m) }
    expect stop(process) == 0 and Shelf.stopped() == "" and times_spent(process, "fold") == 1
    expect 10m <= Shelf.time_paused("fold", Clock.monotonic()) <= 11m + 10s
    expect Shelf.fan_history().all(speed => speed <= 40) and Shelf.peak() <= 75.0
  })
}

// The top board then reads this whatever the fan does. At 57 the fan is due a fifth of its limit.
fn set_top(degrees: F64) { Shelf.fix_reading("top", degrees) }

fn start_with_kick(time_of_day: Str, degrees: F64, seconds: Int = 2) -> HostProcess {
  configure("fan.kick_speed", 70)
  configure("fan.kick_seconds", seconds)
  set_top(degrees)
  start_at(time_of_day)
}

test "a fan is kicked at the start and after each rest, and the kick ends between polls"
    with scenarios {
  with_shelf(() => {
    process = start_with_kick("12:00", 57.0)
    wait(1900ms)
    expect Shelf.fan() == 70 and becomes_true(200ms, () => Shelf.fan() == 20)
    for degrees in [59.0, 50.0, 57.0] {
      set_top(degrees)
      wait(25s)
    }

    expect Shelf.fan_history() == [0, 70, 20, 40, 0, 70, 20] and stop(process) == 0
  })
}

test "a small drop is measured from what the fan was due, and not from its kick" with scenarios {
  (first, then, last) = each((61.8, 61.8, 68), (57.0, 56.8, 20))
  with_shelf(() => {
    process = start_with_kick("12:00", first, seconds: 35)
    wait(1s)
    set_top(then)
    wait(1m)
    expect Shelf.fan_history() == [0, 70, last] and stop(process) == 0
  })
}

test "a kick's time runs from when the fan takes it" with scenarios {
  (fault, taken) = each<(fake_shelf.Fault, Duration)>((:refused, 20s), (:lost, 20s), (:slow, 8s))
  with_shelf(() => {
    Shelf.break_line("fan", fault)
    process = start_with_kick("12:00", 57.0, seconds: 5)
    wait(taken - 3s)
    Shelf.mend_line("fan")
    wait(7900ms)
    expect Shelf.fan() == 70 and becomes_true(200ms, () => Shelf.fan() == 20)
    expect stop(process) == 0
  })
}

// Readings come at 8, 26 and 44 seconds, and the fan's polls at 8, 18, 28, 38 and 48.
test "a rise comes no later for a kick, whether that has ended or not" with scenarios {
  seconds = each(5, 10, 17, 25, 60)
  (degrees, speed, time) = each((64.0, 90, 28s), (85.0, 100, 26s))
  with_shelf(() => {
    Shelf.break_line("read top", :slow)
    process = start_with_kick("12:00", 57.0, seconds)
    wait(9s)
    set_top(degrees)
    wait(time - 9s + 100ms)
    expect Shelf.fan() == speed and stop(process) == 0
  })
}

test "in quiet hours a kick stops at the quiet limit, even one that began before them"
    with scenarios {
  (start, speeds) = each(("23:00", "0 40 8"), ("21:59:15", "0 70 40 8"))
  with_shelf(() => {
    process = start_with_kick(start, 57.0, seconds: 60)
    wait(44s)
    expect Shelf.fan() == 40
    wait(20s)
    expect fan_speeds() == speeds and stop(process) == 0
  })
}

test "the exit gives no kick, and doesn't wait for one" with scenarios {
  (degrees, speeds) = each((50.0, "0 40"), (57.0, "0 70 40"))
  with_shelf(() => {
    process = start_with_kick("12:00", degrees, seconds: 60)
    wait(5s)
    process.signal(:term)
    expect process.wait_for_exit(1s) == 0
    expect fan_speeds() == speeds
  })
}

test "two costly spent jobs that swap at every settle don't keep a third job paused"
    with scenarios {
  with_shelf(() => {
    for job in ["fold", "video"] {
      configure_job(job, "cost", 20)
      allow(job, 0s)
    }

    configure_board("top", "ceiling", 65)
    Shelf.set_heat("sync", 1, 6)
    Shelf.set_base("low", 73)
    process = start_on_a_hot_night()
    expect has_stopped(80s, "fold sync")
    Shelf.set_base("low", 50)
    expect becomes_true(5m, () => Shelf.job_history().has("resume sync"))
    expect Shelf.job_history()[2..] == ["pause video", "resume fold", "resume sync"]

    // The swaps go on. Since sync warms that board too, it has to stand in before a spent job may.
    expect has_stopped(80s, "fold sync") and stop(process) == 0
  })
}

test "a job that was measured while idle is paused once its neighbor is critical" with scenarios {
  is_spent = each(false, true)
  with_shelf(() => {
    teach([lesson(["sync"], [], 0, low: 0)])
    learned = run_command("learned shelf.json")
    if is_spent { allow("sync", 0s) }
    for job in ["fold", "video"] { Shelf.set_running(job, false) }
    Shelf.set_heat("sync", 24, 20)
    Shelf.set_base("top", 89)
    process = start_at("23:00")
    wait(1s)
    Shelf.set_base("top", 99)  // That's 79 at the quiet limit, with only sync running.
    wait(3m)
    expect Shelf.job_history().is_empty()

    Shelf.set_base("top", 108)  // That's 82 with the whole fan.
    expect has_stopped(11s, "fold sync video") and becomes_true(11s, () => Shelf.fan() == 40)
    expect stop(process) == 0 and run_command("learned shelf.json") == learned
    expect process.stderr().contains("paused sync despite its allowance") == is_spent
  })
}

test "two measured jobs go on swapping, and never set off the fan" with scenarios {
  set_time_limit(120s)
  (are_spent, heat, base) = each((true, 11, 58), (false, 22, 38))
  with_shelf(() => {
    configure("turn_seconds", 60)
    teach([lesson([], ["video"], -heat), lesson(["fold"], [], heat)])
    for job in ["fold", "video"] {
      Shelf.set_heat(job, heat, 0)
      if are_spent { allow(job, 0s) }
    }

    // The fan at its quiet limit, and sync's being stopped, take off 7 degrees.
    Shelf.set_running("sync", false)
    Shelf.set_base("top", base + 2 * heat + 7)
    for _ in 0..2 {
      process = start_at("01:00")
      wait(1m)
      (lines, speeds) = (Shelf.job_history().size, Shelf.fan_history())
      for _ in 0..2 { wait(10m) }
      expect Shelf.fan_history() == speeds and Shelf.job_history().size >= lines + 2 * 15
      expect stop(process) == 0
    }
  })
}

// The fault keeps anything from being learned, so each spent job seems to fit beside the other.
test "two spent jobs that need no stand-ins don't keep a third from its turn" with scenarios {
  (line, failing_for) = each(("read far", 45s), ("fan", 15s))
  with_shelf(() => {
    add_board("far")
    configure("fan.quiet_limit", 99)
    for job in ["fold", "video"] { allow(job, 0s) }
    configure_board("top", "ceiling", 65)
    Shelf.set_heat("sync", 0, 6)
    Shelf.set_base("far", 50)
    Shelf.set_base("top", 77)  // That's about 67 with the fan, and 59 with one of them paused.
    process = start_at("23:00")
    for _ in 0..8 {
      Shelf.break_line(line, :refused)
      wait(failing_for)
      Shelf.mend_line(line)
      wait(1m - failing_for)
    }

    // Its turn comes after three minutes, and a spent job may have to be paused first.
    expect Shelf.job_history()[..3] == ["pause sync", "pause fold", "resume fold"]
    expect Shelf.job_history().has("resume sync") and stop(process) == 0
  })
}

test "while the state can't be saved, a job on a cold board still resumes" with scenarios {
  is_spent = each(false, true)
  with_shelf(() => {
    if is_spent { allow("fold", 100s) }
    process = start_on_a_hot_night()
    expect has_stopped(80s, "fold")
    wait(75s)  // By now fold is known not to warm the low board.
    set_disk_fault(:full)
    Shelf.set_base("top", 42)
    Shelf.set_base("low", 71)
    expect has_stopped(80s, "") and process.stderr().contains("can't record a pause")
    expect Shelf.job_history() == ["pause fold", "resume fold"]
    set_disk_fault(:ok)
    expect has_stopped(80s, "sync") and stop(process) == 0
  })
}

// Every job adds 6 degrees to its own board, and is known to add nothing to the other.
test "whatever pauses the shelf wants, a failing save holds up just the jobs that need room"
    with scenarios {
  set_time_limit(120s)
  seed = each(0..16)
  with_shelf(() => {
    var rng = random.new(seed), spent = Set<Text>(), lessons = List<Lesson>()
    homes = Map<Text, Text>.of_pairs([("fold", "top"), ("video", "top"), ("sync", "low")])
    bystander = homes.keys()[rng.below(3)]
    for job, home in homes {
      (top, low) = if home == "top" { (6, 0) } else { (0, 6) }
      Shelf.set_heat(job, top, low)
      lessons.push(lesson([job], [], top, low))
      if rng.below(3) == 0 {
        spent.add(job)
        allow(job, 0s)
      }
    }

    // The other two are paused, and then the disk fails, the shelf cools and the bystander starts.
    teach(lessons)
    Shelf.set_running(bystander, false)
    Shelf.set_base("low", 120)
    process = start_overheated("23:00")
    expect has_stopped(1s, "fold sync video")
    set_disk_fault(if rng.below(2) == 0 { :full } else { :error }, checks_next_run: false)
    bases = Map.of(["top", "low"], board => (Text(board), 64 + 2 * rng.below(10)))
    for board, base in bases { Shelf.set_base(board, base) }
    Shelf.set_running(bystander, true)
    for _ in 0..2 { wait(5m) }

    expect Shelf.job_history().count(line => line.starts_with("pause")) == 2
    stopped = Shelf.stopped().words().map(job => Text(job))
    for job, home in homes {
      now = bases[home] - 4 - 6 * stopped.count(other => homes[other] == home)
      most = if spent.has(job) { 75 } else { 65 }
      if stopped.has(job) { expect now + 6 > most }

      // A job that the bystander could have stood in for hasn't taken its board over the limit.
      has_stand_in = job != bystander and homes[bystander] == home and not spent.has(bystander)
      if has_stand_in and not stopped.has(job) { expect now <= most }
    }

    set_disk_fault(:ok)
    expect stop(process) == 0 and Shelf.stopped() == ""
  })
}

fn times_silent(process: HostProcess, job: Str) -> Int {
  process.stderr().lines().count(line => line == "no answer from {job}")
}

test "a job that gives no answer is left alone, and logged once until it has answered"
    with scenarios {
  fault = each(fake_shelf.Fault.refused, :hangs)
  with_shelf(() => {
    Shelf.break_line("probe fold", fault)
    Shelf.set_running("video", false)
    process = start_overheated("23:00")
    wait(2m)
    expect times_silent(process, "fold") == 1 and Shelf.job_history() == ["pause sync"]

    // To say that it isn't running is an answer too.
    Shelf.set_running("fold", false)
    Shelf.mend_line("probe fold")
    wait(1m)
    Shelf.break_line("probe fold", fault)
    wait(1m)
    expect stop(process) == 0 and times_silent(process, "fold") == 2
    expect process.stderr().count("no answer") == 2
  })
}

test "a job that gives no answer just before its pause is logged too, unless it's the exit"
    with scenarios {
  (fault, time, lines) =
    each<(fake_shelf.Fault, Duration, Int)>((:refused, 1m, 1), (:hangs, 1m, 1), (:hangs, 5s, 0))
  with_shelf(() => {
    process = start_on_a_hot_night()
    wait(30s)
    set_disk_fault(:stalled("state"))
    wait(35s)
    Shelf.break_line("probe fold", fault)
    set_disk_fault(:ok)
    wait(time)
    expect stop(process) == 0 and times_silent(process, "fold") == lines
    expect not Shelf.job_history().has("pause fold")
  })
}
