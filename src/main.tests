// What the tests in scenes/ share. They run the real main on a simulated machine, beside a
// simulated shelf.
import json
import time
import server/scenarios {
  HostProcess, becomes_true, move_clock, read_file, run_command, start_command, wait, write_file,
}
import ./fake_shelf { Shelf }
import ./temperature { degree }
import ./warmth { Cooling, Lesson }

const shelf_json: [u8] = embed "../test/shelf.json"
pub const paused_file = "state/shelf-governor/paused.json"

pub fn with_shelf(scene: fn()) {
  scenarios.run(
    main,
    autostart: false,
    settings: ["XDG_STATE_HOME=state"],
    files: [("shelf.json", shelf_json)],
    other_programs: _ => fake_shelf.play_shell(),
    scene,
  )
}

pub fn state_file(name: Str) -> Text { "state/shelf-governor/{name}" }

// Each change starts from the config as the last one left it.
fn edit_config(change: fn(edit json.Tree) -> Bool) {
  text = read_file("shelf.json") else panic("the scenario starts with a config")
  var tree = json.Tree.read_json(text) else panic("the config is JSON")
  expect change(edit tree)
  write_file("shelf.json", tree.json())
}

// Sets a field of the config, such as "poll_seconds" or "fan.kick_speed".
pub fn configure(path: Str, value: Int) {
  edit_config((edit tree) => tree.put_at(path.split('.').list(), json.from_int(value)))
}

fn configure_item(list: Str, name: Str, field: Str, value: Int) {
  edit_config((edit tree) => {
    items = tree.list_at(list) else return false
    at = items.find_where(item => item.get("name")?.as_text() == name) else return false
    tree.put_at([list, "{at}", field], json.from_int(value))
  })
}

pub fn configure_board(name: Str, field: Str, value: Int) {
  configure_item("boards", name, field, value)
}

pub fn configure_job(name: Str, field: Str, value: Int) {
  configure_item("jobs", name, field, value)
}

pub fn allow(job: Str, allowance: Duration) {
  configure_job(job, "allowance_seconds", allowance.seconds())
}

pub fn add_board(name: Str) {
  board = json.from_members([
    ("name", json.from_text(name)),
    ("read", json.from_text("read {name}")),
    ("target", json.from_int(65)),
    ("critical", json.from_int(80)),
  ])
  edit_config((edit tree) => tree.push_at(["boards"], board))
}

// The boards cooled by this many degrees. With no `low`, that board wasn't measured.
pub fn lesson(paused: List<Text>, resumed: List<Text>, top: Int, low: Int? = none) -> Lesson {
  var cooling = Map<Text, Cooling>()
  cooling["top"] = top * degree
  if low is some(degrees) { cooling["low"] = degrees * degree }
  Lesson { paused, resumed, cooling }
}

pub fn saved_lessons(lessons: List<Lesson>) -> Text { json.encode(History { lessons }) }

pub fn teach(lessons: List<Lesson>) {
  write_file(state_file("lessons.json"), saved_lessons(lessons))
}

pub fn set_clock(time_of_day: Str) {
  wanted = time.TimeOfDay.parse(time_of_day) else panic("that's a time")
  move_clock(time.date(Clock.now()).at(wanted) - Clock.now())
}

pub fn start_at(time_of_day: Str) -> HostProcess {
  set_clock(time_of_day)
  start_command("run shelf.json")
}

// With the fan at its quiet limit, the top board is 4 degrees over its target.
pub fn start_on_a_hot_night() -> HostProcess {
  Shelf.set_base("top", 73)
  start_at("23:00")
}

// Once the fan is at its quiet limit, the top board goes to `degrees` with every job running.
pub fn start_and_warm_to(degrees: Int) -> HostProcess {
  process = start_on_a_hot_night()
  wait(1s)
  Shelf.set_base("top", degrees + 4)
  process
}

// Even with its jobs paused and the whole fan, the top board is critical.
pub fn start_overheated(time_of_day: Str) -> HostProcess {
  Shelf.set_base("top", 120)
  start_at(time_of_day)
}

pub fn stop(process: HostProcess) -> Int? {
  process.signal(:term)
  process.wait_for_exit(5m)
}

pub fn has_stopped(time: Duration, jobs: Str) -> Bool {
  becomes_true(time, () => Shelf.stopped() == jobs)
}

// Each speed that the fan has changed to, as in "0 70 40".
pub fn fan_speeds() -> Text { Shelf.fan_history().map(speed => "{speed}").join(" ") }

// The report's totals for fold, video and sync.
pub fn reported_losses() -> List<Duration> {
  printed = run_command("report shelf.json").stdout
  printed.words().list().last_items(3).map(total => {
    var seconds = 0
    if total != "-" {
      for part in total.split(':') {
        seconds = seconds * 60 + (part.to_int() else panic("it's a time"))
      }
    }

    1s * seconds
  })
}
