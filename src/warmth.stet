// Learns how much each job warms each board, from what happened after past pauses and resumes.
import json { Json }
import ./config { Board, Config, Job, are_distinct }
import ./store { Store }
import ./temperature { Warmth, degree }

const file_name = "lessons.json"

// Older lessons are dropped, so that the estimates follow a job whose work changes.
const lessons_per_job = 8

// How much an assumed warmth counts in a fit, where a lesson counts 1.
const weight_of_assumption = 0.02

// A smaller effect than this can't be told from a sensor's noise, so no job is paused for it.
const least_warmth = degree

// The fit stops once no estimate moves by this many thousandths of a degree.
const tolerance = 0.01

pub type Cooling = Int where -205_000 <= it <= 205_000

// How much each board cooled after these jobs were paused and resumed together.
pub data Lesson { paused: List<Text>, resumed: List<Text>, cooling: Map<Text, Cooling> }
  where are_distinct(paused + resumed), "a lesson names a job twice"

pub data History {
  lessons: List<Lesson> = [],  // The oldest is first.
  // Warmths by job and then by board, which take the place of the guesses. They keep what dropped
  // lessons showed and the later ones may not, since a swap shows only how its jobs differ.
  remembered: Map<Text, Map<Text, Warmth>> = Map(),
}

pub History is Json { is_saved = true }

pub fn History.load(state: Store) -> History {
  state.load_or_set_aside<History>(file_name) else History {}
}

pub fn History.save(self, state: Store) { state.save(file_name, self) }

pub fn Lesson.is_about(self, job: Text) -> Bool { @paused.has(job) or @resumed.has(job) }

// Whether it measures the same thing as the other, on all of that one's boards.
fn Lesson.repeats(self, other: Lesson) -> Bool {
  sides = (Set.of(other.paused), Set.of(other.resumed))
  (paused, resumed) = (Set.of(@paused), Set.of(@resumed))
  (sides == (paused, resumed) or sides == (resumed, paused))
    and other.cooling.all((board, _) => @cooling.has(board))
}

// A history, and the estimates that were last fitted to it. A fit can take minutes, so the caller
// chooses when and where to make one.
pub type Learner {
  pub readonly history: History,
  pub readonly estimates: Estimates,
  // Whether the history has lessons that the estimates don't take into account.
  pub readonly is_fit_due: Bool,
}

// Its estimates are only guesses until the first fit.
pub fn Learner.new(shelf: Config, take history: History) -> Learner {
  Learner { history, estimates: History {}.estimates(shelf), is_fit_due: true }
}

// `fitted` has to come from the history as it is now.
pub fn Learner.note_fit(edit self, take fitted: Estimates) {
  @estimates = fitted
  @is_fit_due = false
}

// The lesson may push out old ones, and what they showed is then remembered as estimates. So none
// is pushed out until the estimates have been fitted to them all.
pub fn Learner.add(edit self, shelf: Config, lesson: Lesson) {
  @history.lessons.push(lesson)
  if @is_fit_due { return }
  @is_fit_due = true
  dropped = @history.remove_old_lessons()

  // Nothing is lost if the new lesson takes an old one's place. Were each fit built on the last
  // even then, their small errors would add up over endless swaps.
  if not dropped.all(each => lesson.repeats(each)) { @history.remember(shelf, @estimates) }
}

// Removes and returns the lessons whose jobs all have enough newer ones.
fn History.remove_old_lessons(edit self) -> List<Lesson> {
  var kept = List<Lesson>(), removed = List<Lesson>(), newer = Map<Text, Int>()
  while @lessons.pop() is some(each) {
    jobs = each.paused + each.resumed
    is_needed = jobs.any(job => (newer.get(job) else 0) < lessons_per_job)
    for job in jobs { newer.increment(job) }
    if is_needed { kept.push(each) } else { removed.push(each) }
  }

  kept.reverse()
  @lessons = kept
  removed
}

fn History.remember(edit self, shelf: Config, known: Estimates) {
  for job in shelf.jobs {
    for at, board in shelf.boards {
      fitted = known.fitted[job.name][at]
      if fitted != @assumed(job, board) {
        @remembered.get_or_insert(job.name, Map())[board.name] = fitted
      }
    }
  }
}

// What's assumed of a job until it has been seen to stop or start.
pub fn guess(job: Job, board: Board) -> Warmth {
  if job.board == board.name { 5 * degree } else { least_warmth }
}

fn History.assumed(self, job: Job, board: Board) -> Warmth {
  @remembered.get(job.name)?.get(board.name) else guess(job, board)
}

// What the fit found, by the job's name and then in the config's order of boards.
pub type Estimates { fitted: Map<Text, List<Warmth>> }

pub fn History.estimates(self, shelf: Config) -> Estimates {
  var fitted = Map.of(shelf.jobs, job => (Text(job.name), List<Warmth>()))
  for board in shelf.boards {
    warmths = @fit_board(shelf.jobs, board)
    for at, job in shelf.jobs {
      fitted[job.name].push(Warmth(warmths[at].round().to_int_clamped(0, 205_000)))
    }
  }

  Estimates { fitted }
}

// What's remembered has to outweigh a new job's guess, and yet give way to the lessons. So it
// counts as a lesson in a first fit, whose answer settles only what the real lessons leave open.
fn History.fit_board(self, jobs: [Job], board: Board) -> List<F64> {
  equations = @equations(jobs, board)
  assumed = jobs.map(job => F64(@assumed(job, board)))
  var recalled = List<Equation>()
  for at, job in jobs {
    if @remembered.get(job.name)?.has(board.name) == true {
      recalled.push(Equation { signs: [(at, 1.0)], cooling: assumed[at] })
    }
  }

  fit(equations, if recalled.is_empty() { assumed } else { fit(equations + recalled, assumed) })
}

// How much a job counts for on each board, in the config's order.
pub fn Estimates.of(self, shelf: Config, job: Job) -> List<Warmth> {
  List.filled_by(shelf.boards.size, at => {
    learned = @fitted[job.name][at]

    // A job may have been idle when it was measured. It still counts on its own board, so that it's
    // paused for that board and measured again.
    floor = if job.board == shelf.boards[at].name { least_warmth } else { 0 }
    if learned < least_warmth { floor } else { learned }
  })
}

// A lesson for one board: the warmths of the jobs, each times its sign, add up to the cooling.
data Equation { signs: List<(Int, F64)>, cooling: F64 }

fn History.equations(self, jobs: [Job], board: Board) -> List<Equation> {
  positions = Map.of_pairs(List.filled_by(jobs.size, at => (copy jobs[at].name, Int(at))))
  @lessons.filter_map(lesson => {
    var signs = List<(Int, F64)>()

    // A lesson about a job that has left the config says nothing sure about the others.
    for job in lesson.paused { signs.push((try positions.get(job), 1.0)) }
    for job in lesson.resumed { signs.push((try positions.get(job), -1.0)) }
    Equation { signs, cooling: F64(try lesson.cooling.get(board.name)) }
  })
}

// Solves the equations by least squares, with no warmth below 0 and a slight pull toward the
// assumed ones, which settles what the equations leave open. It improves one warmth at a time.
fn fit(equations: [Equation], assumed: [F64]) -> List<F64> {
  var warmths = copy assumed, unexplained = equations.map(equation => equation.cooling)
  var mentions = List.filled(assumed.size, List<(Int, F64)>())
  for row, equation in equations {
    for (job, sign) in equation.signs {
      unexplained[row] -= sign * assumed[job]
      mentions[job].push((row, sign))
    }
  }

  loop {
    var largest_step = 0.0
    for job, rows in mentions {
      var pull = weight_of_assumption * (assumed[job] - warmths[job])
      for (row, sign) in rows { pull += sign * unexplained[row] }
      step = max(pull / (F64(rows.size) + weight_of_assumption), -warmths[job])
      warmths[job] += step
      for (row, sign) in rows { unexplained[row] -= sign * step }
      largest_step = max(largest_step, step.abs())
    }

    if largest_step < tolerance { return warmths }
  }
}
