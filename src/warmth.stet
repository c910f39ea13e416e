// Learns how much each job warms each board, from what happened after past pauses and resumes.
import json { Json }
import ./config { Board, Config, Job, are_distinct }
import ./store { Store }
import ./temperature { Warmth, degree }

const file_name = "lessons.json"

// Older lessons are dropped, so that the estimates follow a job whose work changes.
const lessons_per_job = 8

// How much a guess counts, where a lesson counts 1.
const weight_of_guess = 0.02

// A smaller effect than this can't be told from a sensor's noise, so no job is paused for it.
const least_warmth = degree

// The fit stops once no estimate moves by this many thousandths of a degree.
const tolerance = 0.01

pub type Cooling = Int where -205_000 <= it <= 205_000

// How much each board cooled after these jobs were paused and resumed together.
pub data Lesson { paused: List<Text>, resumed: List<Text>, cooling: Map<Text, Cooling> }
  where are_distinct(paused + resumed), "a lesson names a job twice"

// The oldest lesson is first.
pub data History { lessons: List<Lesson> = [] }

pub History is Json { is_saved = true }

pub fn History.load(state: Store) -> History {
  state.load_or_set_aside<History>(file_name) else History {}
}

pub fn History.save(self, state: Store) { state.save(file_name, self) }

pub fn Lesson.is_about(self, job: Text) -> Bool { @paused.has(job) or @resumed.has(job) }

pub fn History.add(edit self, take lesson: Lesson) {
  @lessons.push(lesson)
  var kept = List<Lesson>(), newer = Map<Text, Int>()
  for each in reverse @lessons {
    jobs = each.paused + each.resumed
    if jobs.any(job => (newer.get(job) else 0) < lessons_per_job) { kept.push(each) }
    for job in jobs { newer.increment(job) }
  }

  @lessons = kept.reversed()
}

// What's assumed of a job until it has been seen to stop or start.
pub fn guess(job: Job, board: Board) -> Warmth {
  if job.board == board.name { 5 * degree } else { least_warmth }
}

// How much each job warms each board, by the job's name and then in the config's order of boards.
pub fn History.estimates(self, shelf: Config) -> Map<Text, List<Warmth>> {
  var by_job = Map.of(shelf.jobs, job => (Text(job.name), List<Warmth>()))
  for board in shelf.boards {
    fitted = fit(@equations(shelf.jobs, board), shelf.jobs.map(job => F64(guess(job, board))))
    for at, job in shelf.jobs {
      learned = Warmth(fitted[at].round().to_int_clamped(0, 205_000))

      // A job may have been idle when it was measured. It still counts on its own board, or it
      // would never be paused, and so never be measured again.
      floor = if job.board == board.name { least_warmth } else { 0 }
      by_job[job.name].push(if learned < least_warmth { floor } else { learned })
    }
  }

  by_job
}

// A lesson for one board: the warmths of the jobs, each times its sign, add up to the cooling.
data Equation { signs: List<(Int, F64)>, cooling: F64 }

fn History.equations(self, jobs: [Job], board: Board) -> List<Equation> {
  positions = Map.of_pairs(List.filled_by(jobs.size, at => (copy jobs[at].name, Int(at))))
  @lessons.filter_map(lesson => {
    var signs = List<(Int, F64)>()

    // A lesson about a job that has left the config says nothing sure about the others.
    for job in lesson.paused { signs.push((try positions.get(job), 1.0)) }
    for job in lesson.resumed { signs.push((try positions.get(job), -1.0)) }
    Equation { signs, cooling: F64(try lesson.cooling.get(board.name)) }
  })
}

// Solves the equations by least squares, with no warmth below 0 and a slight pull toward the
// guesses, which settles what the equations leave open. It improves one warmth at a time.
fn fit(equations: [Equation], guesses: [F64]) -> List<F64> {
  var warmths = copy guesses, unexplained = equations.map(equation => equation.cooling)
  var mentions = List.filled(guesses.size, List<(Int, F64)>())
  for row, equation in equations {
    for (job, sign) in equation.signs {
      unexplained[row] -= sign * guesses[job]
      mentions[job].push((row, sign))
    }
  }

  loop {
    var largest_step = 0.0
    for job, rows in mentions {
      var pull = weight_of_guess * (guesses[job] - warmths[job])
      for (row, sign) in rows { pull += sign * unexplained[row] }
      step = max(pull / (F64(rows.size) + weight_of_guess), -warmths[job])
      warmths[job] += step
      for (row, sign) in rows { unexplained[row] -= sign * step }
      largest_step = max(largest_step, step.abs())
    }

    if largest_step < tolerance { return warmths }
  }
}
