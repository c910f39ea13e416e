// Decides which jobs to pause and which to resume.
part proofs/planner

import ./config { Config, Job }
import ./cover { Offer }
import ./fan { Reading }
import ./temperature { Warmth, degree }

// Before its turn, a job resumes only if it leaves this much room under each target. Otherwise a
// noisy sensor would have it paused again at once.
const resume_margin = 2 * degree

// A turn that no other job can make room for has to stay this far below critical.
const critical_margin = 5 * degree

// An estimate may be wrong, and only running the job can correct it.
const longest_wait_on_an_estimate = 24h

// A job, and how much it warms each board, in the order of the readings.
pub data Heater { job: Job, warms: List<Warmth> }
pub data Waiter { heater: Heater, waited: Duration }

pub data Situation {
  readings: List<Reading>,
  running: List<Heater>,  // Among like jobs, an earlier one is paused first.
  waiting: List<Waiter>,
  spent: Set<Text>,  // The jobs that have used their allowances, by name.
}

// The resume depends on the pauses, which make room for it.
pub data Plan { pause: List<Job> = [], resume: Job? = none }

// The jobs that could be paused: either the spent ones, or the others.
spec fn Situation.candidates(self, are_spent: Bool) -> [Heater] {
  @running.filter(heater => not heater.job.essential and @spent.has(heater.job.name) == are_spent)
}

// How much pausing these jobs would cool a board, by the estimates.
spec fn cooling(heaters: [Heater], jobs: [Job], board: Int) -> Int {
  heaters.sum(heater => if jobs.has(heater.job) { heater.warms.get(board) else 0 } else { 0 })
}

spec fn most_cooling(heaters: [Heater], board: Int) -> Int {
  heaters.sum(heater => heater.warms.get(board) else 0)
}

spec fn over_target(reading: Reading) -> Int {
  if reading.now is some(now) { now - reading.board.target * 1000 } else { 0 }
}

spec fn over_ceiling(reading: Reading) -> Int {
  ceiling = reading.board.ceiling else max(reading.board.critical - 5, reading.board.target)
  if reading.now is some(now) { now - ceiling * 1000 } else { 0 }
}

// The cooling that a board needs from each kind of job. From those that aren't spent it needs to
// get down to its target. From spent ones it needs only what those can't give to reach its ceiling.
spec fn Situation.need(self, of_spent: Bool, board: Int) -> Int {
  reading = @readings.get(board) else return 0
  if of_spent {
    over_ceiling(reading) - most_cooling(@candidates(false), board)
  } else {
    over_target(reading)
  }
}

// Among these jobs, those of one kind give each board its need, or as much as that kind can.
spec fn Situation.is_relieved_by(self, jobs: [Job], are_spent: Bool) -> Bool {
  every board, _ in @readings {
    most = most_cooling(@candidates(are_spent), board)
    cooling(@candidates(are_spent), jobs, board) >= min(@need(are_spent, board), most)
  }
}

spec fn Situation.is_helped_by(self, heater: Heater, is_spent: Bool) -> Bool {
  any board, _ in @readings {
    @need(is_spent, board) > 0 and (heater.warms.get(board) else 0) > 0
  }
}

spec fn makes_room(heaters: [Heater], jobs: [Job], resumed: Heater, readings: [Reading]) -> Bool {
  every board, reading in readings {
    added = resumed.warms.get(board) else 0
    reading.now is none
      or added == 0
      or over_target(reading) + added <= cooling(heaters, jobs, board)
  }
}

// No board is critical, and the job's own board isn't unknown.
spec fn is_safe_to_try(job: Job, readings: [Reading]) -> Bool {
  every reading in readings {
    if reading.now is some(now) {
      now < reading.board.critical * 1000
    } else {
      reading.board.name != job.board
    }
  }
}

pub fn plan(shelf: Config, situation: Situation) -> Plan {
  // It pauses only jobs that are running, and never an essential one.
  claim every job in result.pause {
    not job.essential and any heater in situation.running { heater.job == job }
  }

  // The pauses give the cooling that's needed.
  claim every are_spent: Bool { situation.is_relieved_by(result.pause, are_spent) }

  // Unless they make room for a job's turn, no other jobs of the same kind would give it for less.
  claim every are_spent: Bool, rivals: List<Job> {
    candidates = situation.candidates(are_spent)
    is_searched_in_full =
      candidates.count(heater => situation.is_helped_by(heater, are_spent)) <= 20
    if result.resume is none
        and is_searched_in_full
        and situation.is_relieved_by(rivals, are_spent) {
      result.pause.sum(job => if situation.spent.has(job.name) == are_spent { job.cost } else { 0 })
        <= candidates.sum(heater => if rivals.has(heater.job) { heater.job.cost } else { 0 })
    }
  }

  // Stand-ins for a job that isn't spent keep each board that it warms at its target or below.
  claim if result.resume is some(job) and not situation.spent.has(job.name) {
    result.pause.is_empty() or any waiter in situation.waiting {
      waiter.heater.job == job
        and makes_room(situation.candidates(false), result.pause, waiter.heater, situation.readings)
    }
  }

  // Nothing resumes while a board is critical.
  claim if result.resume is not none {
    every reading in situation.readings {
      if reading.now is some(now) { now < reading.board.critical * 1000 }
    }
  }

  // No estimate keeps the jobs waiting for more than a day, or a turn if that's longer.
  claim every waiter in situation.waiting {
    has_waited_enough = waiter.waited >= 24h and is_due(shelf, waiter)
    if has_waited_enough and is_safe_to_try(waiter.heater.job, situation.readings) {
      result.resume is not none or not result.pause.is_empty()
    }
  }

  readings = situation.readings
  (unspent, spent) = (situation.on_offer(false), situation.on_offer(true))
  is_critical = readings.any(reading => reading.is_critical())

  // Only one job resumes at a time, so that the shelf shows its effect before the next one does.
  queue = if is_critical { [] } else { situation.waiting.sorted_by(waiter => -waiter.waited.ms()) }

  // A spent job doesn't wait for the pauses that the shelf needs, so its plan has those too.
  for waiter in queue.filter(waiter => situation.spent.has(waiter.heater.job.name)) {
    if room_for_spent(waiter, is_due(shelf, waiter), readings, unspent, spent) is some(jobs) {
      return Plan { pause: jobs, resume: waiter.heater.job }
    }
  }

  nothing = no_warmth(readings)
  relief = cheapest_jobs(unspent, target_needs(readings, nothing))
    + cheapest_jobs(spent, ceiling_needs(readings, nothing, unspent), are_spent: true)
  if not relief.is_empty() { return Plan { pause: relief } }

  for waiter in queue.filter(waiter => not situation.spent.has(waiter.heater.job.name)) {
    if room_for(waiter, is_due(shelf, waiter), readings, unspent) is some(stand_ins) {
      return Plan { pause: stand_ins, resume: waiter.heater.job }
    }
  }

  Plan {}
}

fn Situation.on_offer(self, are_spent: Bool) -> List<Heater> {
  @running.filter(heater => not heater.job.essential and @spent.has(heater.job.name) == are_spent)
}

fn no_warmth(readings: [Reading]) -> List<Warmth> { List.filled(readings.size, 0) }

fn total_warmth(heaters: [Heater], board: Int) -> Int {
  heaters.sum(heater => Int(heater.warms[board]))
}

// How far each board would be over its target, with this warmth added.
fn target_needs(readings: [Reading], added: [Warmth]) -> List<Int> {
  List.filled_by(readings.size, at => {
    Reading { board, now } = readings[at]
    known = now else return 0
    board.excess(known) + added[at]
  })
}

// How far each would be over its ceiling, even with all the jobs that aren't spent paused. If the
// cheapest of those leave a board over its target, then the rest wouldn't cool it any further.
fn ceiling_needs(readings: [Reading], added: [Warmth], unspent: [Heater]) -> List<Int> {
  List.filled_by(readings.size, at => {
    Reading { board, now } = readings[at]
    known = now else return 0
    board.excess_over_ceiling(known) + added[at] - total_warmth(unspent, at)
  })
}

fn offers(heaters: [Heater]) -> List<Offer> {
  claim are_offers_of(result, heaters)

  heaters.map(heater => Offer { cost: heater.job.cost, cooling: heater.warms })
}

// A spent job mustn't be paused needlessly, even if the search stops early.
fn cheapest_jobs(heaters: [Heater], needs: [Int], are_spent: Bool = false) -> List<Job> {
  claim every job in result {
    any heater in heaters { heater.job == job }
  }

  claim gives(heaters, result, needs)
  claim every rivals: List<Job> {
    if heaters.count(heater => helps(heater, needs)) <= 20 and gives(heaters, rivals, needs) {
      result.sum(job => job.cost) <= cost_of(heaters, rivals)
    }
  }

  offered = offers(heaters)
  found = cover.cheapest(offered, needs)
  picks = if are_spent { cover.trimmed(offered, found, needs) } else { found }
  jobs = picks.map(at => copy heaters[at].job)
  proof picks_as_jobs(heaters, offered, picks, jobs, needs)
  proof same_helpers(heaters, offered, needs)
  prove every rivals: List<Job> {
    if heaters.count(heater => helps(heater, needs)) <= 20 and gives(heaters, rivals, needs) {
      jobs.sum(job => job.cost) <= cost_of(heaters, rivals)
    }
  } by {
    jobs_as_picks(heaters, offered, rivals, needs)
  }

  jobs
}

// The cheapest job waits a whole turn, and one that costs three times as much waits a third of it.
fn is_due(shelf: Config, waiter: Waiter) -> Bool {
  cost = waiter.heater.job.cost
  costs = shelf.jobs.filter(job => not job.essential).map(job => job.cost)
  waiter.waited * cost >= shelf.turn * (costs.min() else cost)
}

fn is_overdue(waiter: Waiter, has_turn: Bool) -> Bool {
  has_turn and waiter.waited >= longest_wait_on_an_estimate
}

// A neighbor that's unknown may be gone for good, so only a job's own board holds it back.
fn is_board_unknown(job: Job, readings: [Reading]) -> Bool {
  readings.any(reading => reading.now is none and reading.board.name == job.board)
}

// Returns the jobs to pause so that this one can resume, or none if it has to go on waiting.
fn room_for(
  waiter: Waiter,
  has_turn: Bool,
  readings: [Reading],
  candidates: [Heater],
) -> List<Job>? {
  claim if result is some(jobs) {
    every job in jobs {
      any heater in candidates { heater.job == job }
    }
  }

  claim if result is some(jobs) and not jobs.is_empty() {
    makes_room(candidates, jobs, waiter.heater, readings)
  }

  claim if has_turn and waiter.waited >= 24h and is_safe_to_try(waiter.heater.job, readings) {
    result is not none
  }

  Heater { job, warms } = waiter.heater
  if is_board_unknown(job, readings) { return none }
  var needs = List.filled(readings.size, 0), fits = true, is_safe = true
  for at, Reading { board, now } in readings {
    known = now else continue
    if warms[at] == 0 { continue }
    if board.is_hot(known) and not is_overdue(waiter, has_turn) { return none }
    needs[at] = board.excess(known) + warms[at]
    fits = fits and needs[at] <= -resume_margin
    is_safe = is_safe and known + warms[at] <= board.critical * degree - critical_margin
  }

  if fits { return List<Job>() }
  if not has_turn { return none }
  offered = offers(candidates)
  if cover.is_possible(offered, needs) {
    prove every board, need in needs {
      need <= candidates.sum(heater => heater.warms.get(board) else 0)
    }

    return cheapest_jobs(candidates, needs)
  }

  // Nothing can stand in for it, so it runs over the target until the next plan pauses it again.
  if is_safe or is_overdue(waiter, has_turn) { List<Job>() } else { none }
}

// Like `room_for`, for a spent job. The pauses include any that the shelf needs without it.
fn room_for_spent(
  waiter: Waiter,
  has_turn: Bool,
  readings: [Reading],
  unspent: [Heater],
  spent: [Heater],
) -> List<Job>? {
  Heater { job, warms } = waiter.heater
  if is_board_unknown(job, readings) { return none }

  var needs = ceiling_needs(readings, warms, unspent), keeps_ceilings = true
  for at, need in needs {
    spent_can_give = if has_turn { total_warmth(spent, at) } else { 0 }
    if warms[at] > 0 and need > spent_can_give { keeps_ceilings = false }
  }

  if not keeps_ceilings {
    if not is_overdue(waiter, has_turn) { return none }

    // It runs over a ceiling until the next plan, and no spent job stands in for that.
    needs = ceiling_needs(readings, no_warmth(readings), unspent)
  }

  cheapest_jobs(unspent, target_needs(readings, warms))
    + cheapest_jobs(spent, needs, are_spent: true)
}
