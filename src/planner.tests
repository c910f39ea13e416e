import random
import ./config { Board, Fan, JobCommands }

fn board(name: Str) -> Board { Board { name, read: "read", target: 65, critical: 80 } }

// A job on the top board, and how many degrees it warms the top and low boards.
fn heater(name: Str, cost: Int, top: Int, low: Int = 0) -> Heater {
  lines = JobCommands { is_running: "probe", pause: "pause", resume: "resume" }
  job = Job { name, board: "top", essential: name == "dns", cost, commands: lines }
  Heater { job, warms: [top * degree, low * degree] }
}

fn waiter(minutes: Int, paused: Heater) -> Waiter {
  Waiter { heater: paused, waited: 1m * minutes }
}

// Shows the plan as "-paused +resumed". The jobs whose names are in capitals are spent.
fn planned(
  top: Int?,
  low: Int?,
  running: List<Heater>,
  waiting: List<Waiter> = [],
  planner: fn(Config, Situation) -> Plan = plan,
) -> Text {
  readings = [("top", top), ("low", low)].map(((name, degrees)) => {
    Reading { board: board(name), now: degrees.map(whole => whole * degree) }
  })

  shelf = Config {
    fan: Fan { set: "fan", quiet_limit: 40 },
    boards: [board("top"), board("low")],
    jobs: running.map(each => copy each.job) + waiting.map(each => copy each.heater.job),
  }

  spent = Set.of(shelf.jobs.map(job => Text(job.name)).filter(name => name == name.upper_ascii()))
  chosen = planner(shelf, Situation { readings, running, waiting, spent })
  var steps = chosen.pause.map(job => "-{job.name}")
  if chosen.resume is some(job) { steps.push("+{job.name}") }
  steps.join(" ")
}

test "the cheapest jobs that bring a board down to its target are paused" {
  running: List<Heater> = [heater("dns", 1, 30), heater("a", 3, 9), heater("b", 1, 4)]
  (top, expected) = each((65, ""), (69, "-b"), (70, "-a"), (75, "-a -b"), (99, "-a -b"))
  expect planned(top, 50, running) == expected
}

test "a job is paused for a neighbor that it warms" {
  expect planned(50, 68, [heater("a", 1, 9), heater("b", 5, 9, low: 3)]) == "-b"
}

expect planned(none, 50, [heater("a", 1, 9)]) == ""

test "once a critical board has no job left that's thought to warm it, the others are guessed at" {
  idle: List<Heater> = [heater("dns", 1, 9, low: 9), heater("a", 9, 9), heater("B", 1, 9)]
  expect planned(50, 79, idle) == "" and planned(50, 80, idle) == "-a -B"
  expect planned(50, 80, idle + [heater("c", 99, 9, low: 1)]) == "-c"
  expect planned(50, 80, idle + [heater("C", 99, 9, low: 1)]) == "-C"

  // Five jobs at a degree each are enough for the ceiling, so the spent one goes on.
  more = ["c", "d", "e", "f"].map(name => heater(name, 9, 9))
  expect planned(50, 80, idle + more) == "-a -c -d -e -f"
}

test "jobs resume one at a time, longest wait first, when they fit" {
  waiting: List<Waiter> = [waiter(1, heater("a", 1, 3)), waiter(2, heater("b", 1, 8))]
  (top, expected) = each((55, "+b"), (56, "+a"), (60, "+a"), (61, ""))
  expect planned(top, 50, [], waiting) == expected
}

test "after a turn the cheapest other jobs stand in" {
  running: List<Heater> = [heater("dns", 1, 30), heater("b", 9, 8), heater("c", 2, 8)]
  expect planned(62, 50, running, [waiter(14, heater("a", 1, 8))]) == ""
  expect planned(62, 50, running, [waiter(15, heater("a", 1, 8))]) == "-c +a"
}

test "a costlier job's turn comes sooner" {
  expect planned(62, 50, [heater("a", 100, 8)], [waiter(4, heater("b", 300, 8))]) == ""
  expect planned(62, 50, [heater("a", 100, 8)], [waiter(5, heater("b", 300, 8))]) == "-a +b"
}

test "with no stand-in, a job gets its turn unless that would be close to critical" {
  (warmth, minutes, expected) = each((15, 15, "+a"), (16, 15, ""), (16, 1440, "+a"))
  expect planned(60, 50, [heater("b", 1, 1)], [waiter(minutes, heater("a", 1, warmth))]) == expected
}

test "a job waits up to a day while a board that it warms is hot" {
  (minutes, expected) = each((1439, ""), (1440, "+a"))
  expect planned(40, 66, [], [waiter(minutes, heater("a", 1, 5, low: 1))]) == expected
  expect planned(40, 66, [], [waiter(1, heater("a", 1, 5))]) == "+a"
}

test "a job waits while its own board is unknown, or any is critical" {
  overdue: List<Waiter> = [waiter(9999, heater("a", 1, 5, low: 1))]
  expect planned(none, 40, [], overdue) == "" and planned(40, none, [], overdue) == "+a"

  unrelated: List<Waiter> = [waiter(9999, heater("a", 1, 5))]
  expect planned(40, 66, [], unrelated) == "+a" and planned(40, 80, [], unrelated) == ""
}

test "spent jobs are paused after the others, whatever they cost, and only for a ceiling" {
  running: List<Heater> = [heater("A", 2, 6), heater("B", 1, 3), heater("c", 99, 4)]
  (top, expected) =
    each((66, "-c"), (79, "-c"), (80, "-c -B"), (83, "-c -A"), (86, "-c -A -B"), (99, "-c -A -B"))
  expect planned(top, 50, running) == expected
}

test "a spent job isn't paused for a board that it doesn't warm, or that's unknown" {
  expect planned(70, 79, [heater("A", 1, 9), heater("B", 5, 9, low: 1)]) == "-B"
  expect planned(none, 70, [heater("A", 1, 9, low: 9)]) == ""
}

test "a spent job doesn't stand in for one that isn't" {
  waiting: List<Waiter> = [waiter(15, heater("a", 1, 8))]
  expect planned(62, 50, [heater("B", 1, 8), heater("c", 9, 8)], waiting) == "-c +a"
  expect planned(62, 50, [heater("B", 1, 8)], waiting) == "+a"
  expect planned(62, 50, [heater("B", 1, 20)], [waiter(15, heater("a", 1, 20))]) == ""
}

test "a spent job goes first, longest wait first, without its turn or a board at its target" {
  waiting: List<Waiter> = [
    waiter(9, heater("a", 1, 1)),
    waiter(1, heater("B", 1, 3)),
    waiter(2, heater("C", 1, 8)),
  ]
  (top, expected) = each((50, "+C"), (67, "+C"), (68, "+B"), (72, "+B"), (73, ""))
  expect planned(top, 50, [], waiting) == expected
}

test "jobs that aren't spent stand in for a spent one, to keep the target or come near it" {
  running: List<Heater> = [heater("b", 5, 4), heater("c", 2, 2), heater("D", 1, 9)]
  (top, expected) = each(
    (57, "+A"),
    (59, "-c +A"),
    (61, "-b +A"),
    (66, "-b -c +A"),
    (73, "-b -c +A"),
    (74, "-b -c"),
  )
  expect planned(top, 50, running, [waiter(1, heater("A", 1, 8))]) == expected
}

test "a spent job doesn't wait for the pauses that another board needs" {
  running: List<Heater> = [heater("b", 1, 0, low: 1), heater("C", 1, 0, low: 5)]
  (low, expected) = each((66, "-b +A"), (79, "-b -C +A"), (80, "-b -C"))
  expect planned(50, low, running, [waiter(1, heater("A", 1, 8))]) == expected
}

test "at its turn the cheapest spent jobs stand in too, if that keeps the ceilings" {
  running: List<Heater> = [heater("b", 9, 1), heater("C", 3, 6), heater("D", 2, 3)]
  (warmth, minutes, expected) = each(
    (14, 14, ""),
    (14, 15, "-b -D +A"),
    (15, 15, "-b -C +A"),
    (20, 15, "-b -C -D +A"),
    (21, 1439, ""),
    (21, 1440, "-b +A"),
  )
  expect planned(65, 50, running, [waiter(minutes, heater("A", 1, warmth))]) == expected
}

test "a spent job that can't resume holds up no other, until it has waited a day" {
  (minutes, other, expected) = each((1439, "b", "+b"), (1439, "B", "+B"), (1440, "B", "+A"))
  waiting: List<Waiter> = [waiter(1, heater(other, 1, 3)), waiter(minutes, heater("A", 1, 30))]
  expect planned(50, 50, [], waiting) == expected
}

test "a swap of spent jobs doesn't go ahead of a job that has waited longer and can resume" {
  (warmth, minutes, expected) =
    each((1, 14, "-C +A"), (1, 15, "-C +A"), (1, 16, "+b"), (30, 16, "-C +A"))
  waiting: List<Waiter> = [
    waiter(15, heater("A", 1, 8)),
    waiter(minutes, heater("b", 1, 0, low: warmth)),
  ]
  expect planned(70, 50, [heater("C", 1, 8)], waiting) == expected
}

test "a spent job that needs no spent stand-ins goes first, until the other's turn has come" {
  (minutes, with_stand_in, alone) = each((14, "-d +A", "+A"), (15, "-d", "+b"))
  waiting: List<Waiter> = [
    waiter(13, heater("A", 1, 8)),
    waiter(minutes, heater("b", 1, 0, low: 1)),
  ]
  expect planned(70, 50, [heater("C", 1, 8), heater("d", 9, 3)], waiting) == with_stand_in
  expect planned(67, 50, [heater("C", 1, 8)], waiting) == alone
}

test "a job's turn holds up no spent job if it can't resume, or has waited no longer" {
  (minutes, warmth, expected) = each((15, 1, "+b"), (15, 30, "+A"), (16, 1, "+A"))
  other = waiter(16, heater("b", 1, 0, low: warmth))
  expect planned(50, 50, [], [waiter(minutes, heater("A", 1, 8)), other]) == expected
}

test "a spent job doesn't pass one whose turn has come, even if a third goes before both" {
  spent: List<Waiter> = [waiter(1, heater("E", 1, 2)), waiter(5, heater("A", 3, 8))]
  running: List<Heater> = [heater("C", 1, 8)]
  early = waiter(6, heater("b", 1, 0, low: 1))
  expect planned(70, 50, running, spent) == "-C +A"
  expect planned(70, 50, running, spent + [early]) == "+b"
  expect planned(70, 50, running, [spent[0], early, waiter(5, heater("d", 3, 0, low: 1))]) == "+b"
  expect planned(70, 50, running, [spent[0], early]) == "+E"
}

test "a job that has waited longer keeps its place while the shelf needs a pause" {
  waiting: List<Waiter> = [waiter(15, heater("A", 1, 8)), waiter(16, heater("b", 1, 0, low: 1))]
  expect planned(70, 50, [heater("C", 1, 8), heater("d", 1, 1)], waiting) == "-d"
}

test "a turn over a ceiling doesn't go ahead of a job that has waited longer" {
  (minutes, expected) = each((1440, "+A"), (1441, "+b"))
  waiting: List<Waiter> = [waiter(1440, heater("A", 1, 30)), waiter(minutes, heater("b", 1, 1))]
  expect planned(50, 50, [], waiting) == expected
}

test "a spent job waits while its own board is unknown, or any is critical" {
  overdue: List<Waiter> = [waiter(9999, heater("A", 1, 5, low: 1))]
  expect planned(none, 40, [], overdue) == "" and planned(40, 80, [], overdue) == ""
  expect planned(40, none, [], [waiter(1, heater("A", 1, 5, low: 30))]) == "+A"
}

test "if no job can be paused, just those that need stand-ins to make room are held up" {
  running: List<Heater> = [heater("b", 1, 4), heater("C", 1, 9), heater("d", 1, 0, low: 9)]
  (job, top, minutes, expected) = each(
    ("a", 55, 1, "+a"),
    ("a", 57, 14, ""),
    ("a", 57, 15, "+a"),
    ("a", 58, 1439, ""),
    ("a", 58, 1440, "+a"),
    ("a", 62, 15, "+a"),  // Nothing could have stood in for it.
    ("A", 67, 1, "+A"),
    ("A", 68, 1439, ""),
    ("A", 68, 1440, "+A"),
    ("A", 80, 1440, ""),
  )
  expect planned(top, 70, running, [waiter(minutes, heater(job, 1, 8))], plan_without_pauses)
    == expected
}

test "a job that needs a pause which can't be made holds up no other" {
  (first, second) = (each("a", "A"), each("b", "B"))
  waiting: List<Waiter> = [waiter(20, heater(first, 1, 20)), waiter(1, heater(second, 1, 2))]
  expect planned(60, 50, [heater("c", 1, 20)], waiting) == "-c +{first}"
  expect planned(60, 50, [heater("c", 1, 20)], waiting, plan_without_pauses) == "+{second}"
}

test "even if the search stops early, no spent job is paused that the others make needless" {
  var rng = random.new(each(0..4))
  running = List.filled_by(100, at => {
    cooling = List.filled_by(8, _ => Warmth(max(rng.below(1200) - 400, 0)))
    Heater { job: heater("{at}", 1 + rng.below(9), 0).job, warms: cooling }
  })

  over = List.filled_by(8, _ => 500 + rng.below(15_000))
  readings = over.map(by => Reading { board: board("top"), now: 75 * degree + by })
  jobs = running.map(each => copy each.job)
  shelf = Config { fan: Fan { set: "fan", quiet_limit: 40 }, boards: [board("top")], jobs }
  spent = Set.of(jobs.map(job => Text(job.name)))
  chosen = plan(shelf, Situation { readings, running, waiting: [], spent }).pause

  paused = running.filter(each => chosen.has(each.job))
  spare = List.filled_by(8, at => paused.sum(each => Int(each.warms[at])) - over[at])
  expect spare.all(degrees => degrees >= 0)
  for each in paused {
    expect List.filled_by(8, at => each.warms[at] > spare[at]).has(true)
  }
}

// The rest is a slow model of the rules, which tries every set of jobs. It works in whole degrees.
data ModelBoard { target: Int, ceiling: Int, now: Int? }
data ModelJob { name: Text, home: Int, cost: Int, warms: List<Int>, is_spent: Bool, waited: Int? }
type ModelLimit = target | ceiling
data Model { boards: List<ModelBoard>, jobs: List<ModelJob> }

const model_critical = 80

// Each set of jobs has a different cost, so there's one right plan.
fn random_model(edit rng: random.Rng) -> Model {
  boards = List.filled_by(1 + rng.below(3), _ => {
    target = 62 + rng.below(6)
    now = if rng.below(12) == 0 { none } else { some(55 + rng.below(27)) }
    ModelBoard { target, ceiling: target + rng.below(model_critical - target), now }
  })

  jobs = List.filled_by(1 + rng.below(7), at => {
    minutes = [1, 8, 15, 1440][rng.below(4)]
    ModelJob {
      name: "{at}",
      home: rng.below(boards.size),
      cost: 128 * (1 + rng.below(4)) + (1 << at),
      warms: boards.map(_ => max(rng.below(16) - 4, 0)),
      is_spent: rng.below(2) == 0,
      waited: if rng.below(3) == 0 { some(minutes * 60 + at) } else { none },
    }
  })

  Model { boards, jobs }
}

// By how much each board would be over its target or its ceiling, or 0 if it wouldn't.
fn Model.over(self, limit: ModelLimit, paused: [ModelJob], resumed: [ModelJob]) -> List<Int> {
  List.filled_by(@boards.size, at => {
    ModelBoard { target, ceiling, now } = @boards[at]
    known = now else return 0
    expected = known + resumed.sum(job => job.warms[at]) - paused.sum(job => job.warms[at])
    max(expected - if limit is :ceiling { ceiling } else { target }, 0)
  })
}

// Adds the cheapest running jobs of one kind that do as much good as all of that kind would. Spent
// ones are for the ceilings, and the others for the targets.
fn Model.pause_more(
  self,
  limit: ModelLimit,
  paused: [ModelJob],
  resumed: [ModelJob],
) -> List<ModelJob> {
  var sets: List<List<ModelJob>> = [paused]
  for job in @jobs.filter(job => job.waited is none and job.is_spent == (limit is :ceiling)) {
    sets = sets + sets.map(set => set + [job])
  }

  best = @over(limit, sets[sets.size - 1], resumed)
  enough = sets.filter(set => @over(limit, set, resumed) == best)
  enough.min_by(set => set.sum(job => job.cost)) else panic("the last set is enough")
}

fn Model.holds_limits(self, limit: ModelLimit, paused: [ModelJob], job: ModelJob) -> Bool {
  over = @over(limit, paused, [job])
  List.filled_by(over.size, at => job.warms[at] == 0 or over[at] == 0).all(holds => holds)
}

fn Model.stays_under(self, job: ModelJob, most: fn(ModelBoard) -> Int) -> Bool {
  for at, board in @boards {
    if board.now is some(now) and job.warms[at] > 0 and now + job.warms[at] > most(board) {
      return false
    }
  }

  true
}

fn Model.has_turn(self, job: ModelJob, waited: Int) -> Bool {
  @jobs.any(other => waited * job.cost >= 900 * other.cost)
}

fn Model.pauses_to_resume(self, job: ModelJob, waited: Int) -> List<ModelJob>? {
  if @boards[job.home].now is none { return none }
  has_turn = @has_turn(job, waited)
  has_waited_a_day = waited >= 86_400
  stand_ins = @pause_more(:target, [], [job])
  if job.is_spent {
    with_spent = @pause_more(:ceiling, stand_ins, [job])
    if @holds_limits(:ceiling, stand_ins, job) { return with_spent }
    if has_turn and @holds_limits(:ceiling, with_spent, job) { return with_spent }
    if not has_waited_a_day { return none }
    return @pause_more(:ceiling, stand_ins, [])
  }

  over_now = @over(:target, [], [])
  warms_a_hot_board = List.filled_by(over_now.size, at => over_now[at] * job.warms[at]).sum() > 0
  if warms_a_hot_board and not has_waited_a_day { return none }
  if @stays_under(job, board => board.target - 2) { return List<ModelJob>() }
  if not has_turn { return none }
  if @holds_limits(:target, stand_ins, job) { return stand_ins }
  may_run_warm = has_waited_a_day or @stays_under(job, _ => model_critical - 5)
  if may_run_warm { List<ModelJob>() } else { none }
}

// A spent job lets any job go first that has waited longer and can resume. If the others can make
// room for it, then it does so only once that job's turn has come.
fn Model.gives_way(self, job: ModelJob, waited: Int) -> Bool {
  has_room = @holds_limits(:ceiling, @pause_more(:target, [], [job]), job)
  job.is_spent and @jobs.any(other => {
    other.waited is some(longer)
      and longer > waited
      and (not has_room or @has_turn(other, longer))
      and @pauses_to_resume(other, longer) is not none
  })
}

// For a critical board that no running job is thought to warm, the jobs count as never measured.
fn Model.with_guesses(self) -> Model {
  var guessed = copy self
  for at, board in @boards {
    is_warmed = @jobs.any(job => job.waited is none and job.warms[at] > 0)
    if board.now is some(now) and now >= model_critical and not is_warmed {
      for edit job in guessed.jobs {
        job.warms[at] = if job.home == at { 5 } else { 1 }
      }
    }
  }

  guessed
}

fn Model.expected_plan(self) -> (Set<Text>, Text?) {
  relief = @pause_more(:ceiling, @pause_more(:target, [], []), [])
  if not @boards.any(board => board.now is some(now) and now >= model_critical) {
    for job in @jobs.sorted_by(job => (not job.is_spent, -(job.waited else 0))) {
      waited = job.waited else continue
      if not job.is_spent and not relief.is_empty() { break }
      if @gives_way(job, waited) { continue }
      paused = @pauses_to_resume(job, waited) else continue
      return (Set.of(paused.map(each => copy each.name)), job.name)
    }
  }

  (Set.of(relief.map(job => copy job.name)), none)
}

fn Model.actual_plan(self) -> (Set<Text>, Text?) {
  var situation = Situation { readings: [], running: [], waiting: [], spent: Set() }
  for at, ModelBoard { target, ceiling, now } in @boards {
    real = Board { name: "{at}", read: "read", target, critical: model_critical, ceiling }
    situation.readings.push(Reading { board: real, now: now.map(whole => whole * degree) })
  }

  var jobs = List<Job>()
  for each in @jobs {
    job = Job { ..heater(each.name, each.cost, 0).job, board: "{each.home}" }
    jobs.push(job)
    real = Heater { job, warms: each.warms.map(whole => Warmth(whole * degree)) }
    if each.is_spent { situation.spent.add(each.name) }
    if each.waited is some(seconds) {
      situation.waiting.push(Waiter { heater: real, waited: 1s * seconds })
    } else {
      situation.running.push(real)
    }
  }

  boards = situation.readings.map(reading => copy reading.board)
  chosen = plan(Config { fan: Fan { set: "fan", quiet_limit: 40 }, boards, jobs }, situation)
  (Set.of(chosen.pause.map(job => Text(job.name))), chosen.resume.map(job => Text(job.name)))
}

test "every plan is the one that the model gives" (seed: u32) {
  var rng = random.new(seed)
  for _ in 0..20 {
    model = random_model(edit rng)
    expect model.actual_plan() == model.with_guesses().expected_plan()
  }
}

// Carries out the planner's next plan, and lets the shelf settle. `truth` has what each job really
// adds to each board.
fn Model.advance(edit self, truth: Map<Text, List<Int>>, settle_seconds: Int) {
  (paused, resumed) = @actual_plan()
  for edit job in @jobs {
    change = if paused.has(job.name) { -1 } else if resumed == job.name { 1 } else { 0 }
    if change != 0 {
      job.waited = if change < 0 { some(0) } else { none }
    }

    job.waited = job.waited.map(seconds => seconds + settle_seconds)
    for at, edit board in @boards {
      board.now = board.now.map(now => now + change * truth[job.name][at])
    }
  }
}

// This knows nothing of the order of turns. After a day, each of the other jobs may go first once,
// and take a plan to resume and one to be paused again.
test "however the jobs take turns, none stays paused for good" (seed: u32) {
  var rng = random.new(seed)
  var model = random_model(edit rng)
  settle_seconds = 3600 * [1, 6, 24][rng.below(3)]
  are_estimates_right = each(true, false)
  truth = Map.of(model.jobs, job => {
    (copy job.name, job.warms.map(added => if are_estimates_right { added } else { rng.below(12) }))
  })

  // No board is unknown, or critical with every job paused, since that does keep a job waiting.
  for at, edit board in model.boards {
    running = model.jobs.filter(job => job.waited is none)
    board.now = 55 + rng.below(25) + running.sum(job => truth[job.name][at])
  }

  for _ in 0..100 {
    model.advance(truth, settle_seconds)
    longest = 86_400 + settle_seconds * 3 * model.jobs.size
    for job in model.jobs { expect (job.waited else 0) <= longest }
  }
}
