// Decides which jobs to pause and which to resume.
import ./config { Config, Job }
import ./cover { Offer }
import ./fan { Reading }
import ./temperature { Warmth, degree }

// Before its turn, a job resumes only if it leaves this much room under each target. Otherwise a
// noisy sensor would have it paused again at once.
const resume_margin = 2 * degree

// A turn that no other job can make room for has to stay this far below critical.
const critical_margin = 5 * degree

// An estimate may be wrong, and only running the job can correct it.
const longest_wait_on_an_estimate = 24h

// A job, and how much it warms each board, in the order of the readings.
pub data Heater { job: Job, warms: List<Warmth> }
pub data Waiter { heater: Heater, waited: Duration }

pub data Situation {
  readings: List<Reading>,
  running: List<Heater>,  // Among like jobs, an earlier one is paused first.
  waiting: List<Waiter>,
}

// The resume depends on the pauses, which make room for it.
pub data Plan { pause: List<Job> = [], resume: Job? = none }

pub fn plan(shelf: Config, situation: Situation) -> Plan {
  // It pauses only jobs that are running, and never an essential one.
  claim every job in result.pause {
    not job.essential and any heater in situation.running { heater.job == job }
  }

  // Nothing resumes while a board is critical.
  claim if result.resume is not none {
    every reading in situation.readings {
      if reading.now is some(now) { now < reading.board.critical * 1000 }
    }
  }

  readings = situation.readings
  candidates = situation.running.filter(heater => not heater.job.essential)
  excesses = readings.map(reading => reading.now.map(now => reading.board.excess(now)) else 0)
  relief = cheapest_jobs(candidates, excesses)
  if not relief.is_empty() { return Plan { pause: relief } }
  if readings.any(reading => reading.is_critical()) { return Plan {} }

  // Only one job resumes at a time, so that the shelf shows its effect before the next one does.
  for waiter in situation.waiting.sorted_by(waiter => -waiter.waited.ms()) {
    if room_for(waiter, is_due(shelf, waiter), readings, candidates) is some(stand_ins) {
      return Plan { pause: stand_ins, resume: waiter.heater.job }
    }
  }

  Plan {}
}

fn offers(heaters: [Heater]) -> List<Offer> {
  heaters.map(heater => Offer { cost: heater.job.cost, cooling: heater.warms })
}

fn cheapest_jobs(heaters: [Heater], needs: [Int]) -> List<Job> {
  cover.cheapest(offers(heaters), needs).map(at => copy heaters[at].job)
}

// The cheapest job waits a whole turn, and one that costs three times as much waits a third of it.
fn is_due(shelf: Config, waiter: Waiter) -> Bool {
  cost = waiter.heater.job.cost
  costs = shelf.jobs.filter(job => not job.essential).map(job => job.cost)
  waiter.waited * cost >= shelf.turn * (costs.min() else cost)
}

// Returns the jobs to pause so that this one can resume, or none if it has to go on waiting.
fn room_for(
  waiter: Waiter,
  has_turn: Bool,
  readings: [Reading],
  candidates: [Heater],
) -> List<Job>? {
  Heater { job, warms } = waiter.heater
  var needs = List.filled(readings.size, 0), fits = true, is_safe = true
  for at, Reading { board, now } in readings {
    if now is none and board.name == job.board { return none }

    // A neighbor that's unknown may be gone for good, so it doesn't hold the job back.
    known = now else continue
    if warms[at] == 0 { continue }
    if board.is_hot(known) { return none }
    needs[at] = board.excess(known) + warms[at]
    fits = fits and needs[at] <= -resume_margin
    is_safe = is_safe and known + warms[at] <= board.critical * degree - critical_margin
  }

  if fits { return List<Job>() }
  if not has_turn { return none }
  if cover.is_possible(offers(candidates), needs) { return cheapest_jobs(candidates, needs) }

  // Nothing can stand in for it, so it runs over the target until the next plan pauses it again.
  if is_safe or waiter.waited >= longest_wait_on_an_estimate { List<Job>() } else { none }
}
