import ./config { Board }

fn job(name: Str) -> Job { Job { name, board: "top", essential: true } }

fn snapshot(top: Int?, low: Int?, running: [Text], fan_steady_since: MonotonicTime) -> Snapshot {
  readings = [("top", top), ("low", low)].map(((name, degrees)) => Reading {
    board: Board { name, read: "read", target: 65, critical: 80 },
    now: degrees.map(whole => whole * 1000),
  })

  Snapshot { readings, running: Set.of(running), fan_steady_since }
}

// Starts at 62 and 50 degrees, with only job a running and the fan steady for a minute.
fn cooling(plan: Plan, top: Int?, low: Int?, running: [Text], fan_change: Duration = -1m) -> Text {
  started = Clock.monotonic()
  trial = Trial { before: snapshot(62, 50, ["a"], started - 1m), plan, started }
  lesson = trial.lesson(snapshot(top, low, running, started + fan_change), 1m) else return "nothing"
  lesson.cooling.map((board, cooled) => "{board} {cooled / 1000}").join(", ")
}

const pause_a = Plan { pause: [job("a")] }
const resume_b = Plan { resume: job("b") }

test "a trial teaches how much each known board cooled" {
  expect cooling(pause_a, 55, 48, []) == "top 7, low 2"
  expect cooling(resume_b, 66, none, ["b", "a"]) == "top -4"
  expect cooling(pause_a, none, none, []) == "nothing"
}

test "a trial teaches nothing if other jobs or the fan changed" {
  expect cooling(pause_a, 55, 48, ["c"]) == "nothing"
    and cooling(resume_b, 66, 50, ["a"]) == "nothing"
  expect cooling(pause_a, 55, 48, [], fan_change: each(-59s, 30s)) == "nothing"
}

test "a board that goes critical teaches only about a resume, and only for that board" {
  expect cooling(resume_b, 82, 51, ["a", "b"], fan_change: 20s) == "top -20"
  expect cooling(pause_a, 82, 51, []) == "nothing"
}
