// Decides which jobs to pause and which to resume.
part planner/needs, planner/turns, planner/rules, proofs/planner

import ./config { Board, Config, Job }
import ./cover { Offer }
import ./fan { Reading }
import ./temperature { Warmth, degree }
import ./warmth

// A job, and how much it warms each board, in the order of the readings.
pub data Heater { job: Job, warms: List<Warmth> }
pub data Waiter { heater: Heater, waited: Duration }

pub data Situation {
  readings: List<Reading>,
  running: List<Heater>,  // Among like jobs, an earlier one is paused first.
  waiting: List<Waiter>,
  spent: Set<Text>,  // The jobs that have used their allowances, by name.
}

// The resume depends on the pauses, which make room for it.
pub data Plan { pause: List<Job> = [], resume: Job? = none }

// Whether a job has used its allowance.
type Kind = unspent | spent

fn Situation.kind_of(self, job: Job) -> Kind {
  if @spent.has(job.name) { :spent } else { :unspent }
}

pub fn plan(shelf: Config, situation: Situation) -> Plan {
  // It pauses only jobs that are running, and never an essential one.
  claim every job in result.pause {
    not job.essential and any heater in situation.running { heater.job == job }
  }

  // Whatever the estimates say, a critical board has a job paused for as long as there's one left.
  claim {
    is_critical = any reading in situation.readings {
      reading.now is some(now) and now >= reading.board.critical * 1000
    }

    if is_critical and any heater in situation.running { not heater.job.essential } {
      not result.pause.is_empty()
    }
  }

  // What's claimed of the plan by the estimates goes for this one.
  claim result == plan_by_estimates(shelf, situation.with_guesses())

  guessed = situation.with_guesses()
  prove every board, reading in situation.readings {
    if reading.is_critical() and any heater in situation.running { not heater.job.essential } {
      most_cooling(guessed.candidates(:unspent), board)
          + most_cooling(guessed.candidates(:spent), board)
        > 0
    }
  }

  plan_by_estimates(shelf, guessed)
}

// A job may have been idle when it was measured. So for a critical board that has run out of jobs
// to pause, the running ones count as if they had never been measured.
fn Situation.with_guesses(self) -> Situation {
  claim identical(result, Situation { ..self, running: result.running })
  claim result.running.size == @running.size and every at, heater in result.running {
    heater.job == @running[at].job and every board, reading in @readings {
      if @is_out_of_jobs(board) {
        heater.warms.get(board) == if heater.job.board == reading.board.name { 5000 } else { 1000 }
      } else {
        heater.warms.get(board) == @running[at].warms.get(board)
      }
    }
  }

  needs_guesses = List.filled_by(@readings.size, at => {
    @readings[at].is_critical()
      and @running.all(heater => heater.job.essential or heater.warms[at] == 0)
  })

  running = @running.map(heater => Heater {
    job: heater.job,
    warms: List.filled_by(@readings.size, at => {
      if needs_guesses[at] {
        warmth.guess(heater.job, @readings[at].board)
      } else {
        heater.warms[at]
      }
    }),
  })

  Situation { ..self, running }
}

// With no pauses to be had, this still resumes a job if there's one that needs none.
pub fn plan_without_pauses(shelf: Config, situation: Situation) -> Plan {
  claim result.pause.is_empty()
  claim every waiter in situation.waiting {
    if situation.needs_no_pause(shelf, waiter) { result.resume is not none }
  }

  waiting = situation.waiting.filter(waiter => not situation.awaits_stand_ins(shelf, waiter))
  alone = Situation { ..situation, running: [], waiting }
  prove every waiter in situation.waiting {
    if situation.needs_no_pause(shelf, waiter) {
      alone.waiting.has(waiter) and alone.is_ready(shelf, waiter)
    }
  }

  plan_by_estimates(shelf, alone)
}

fn plan_by_estimates(shelf: Config, situation: Situation) -> Plan {
  // It pauses only jobs that are running, and never an essential one.
  claim every job in result.pause {
    not job.essential and any heater in situation.running { heater.job == job }
  }

  // The pauses give the cooling that's needed.
  claim situation.is_relieved_by(result.pause, :unspent)
  claim situation.is_relieved_by(result.pause, :spent)

  // Unless they make room for a job's turn, no other jobs of the same kind would give it for less.
  claim if result.resume is none {
    situation.costs_least(result.pause, :unspent) and situation.costs_least(result.pause, :spent)
  }

  // Stand-ins for a job that isn't spent keep each board that it warms at its target or below.
  claim if result.resume is some(job) and not situation.spent.has(job.name) {
    result.pause.is_empty() or any waiter in situation.waiting {
      waiter.heater.job == job
        and makes_room(
          situation.candidates(:unspent),
          result.pause,
          waiter.heater,
          situation.readings,
        )
    }
  }

  // A spent job is paused only for a ceiling, and stands in only for another that's spent.
  claim situation.has_cause_to_pause(result.pause, []) or any waiter in situation.waiting {
    result.resume == waiter.heater.job
      and situation.spent.has(waiter.heater.job.name)
      and situation.has_cause_to_pause(result.pause, waiter.heater.warms)
  }

  // Whichever jobs are spent, no board is left over its ceiling while a pause could cool it.
  claim every board, reading in situation.readings {
    most = most_cooling(situation.candidates(:unspent), board)
      + most_cooling(situation.candidates(:spent), board)
    situation.cooled(result.pause, board) >= min(over_ceiling(reading), most)
  }

  // A spent job doesn't resume over a ceiling, until it has waited a day.
  claim if result.resume is some(job) and situation.spent.has(job.name) {
    any waiter in situation.waiting {
      waiter.heater.job == job
        and (waiter.waited >= 24h or situation.keeps_ceilings(result.pause, waiter.heater))
    }
  }

  // If the other jobs can make room for a spent one, then a spent one resumes, unless a job that
  // has waited longer is owed its turn.
  claim every waiter in situation.waiting {
    is_ready = situation.spent.has(waiter.heater.job.name) and situation.has_room_for(waiter.heater)
    if is_ready and is_safe_to_try(waiter.heater.job, situation.readings) {
      (result.resume is some(job) and situation.spent.has(job.name))
        or any other in situation.waiting {
          other.waited > waiter.waited and situation.is_owed_turn(shelf, other)
        }
    }
  }

  // While a job that isn't spent can resume, none that has waited less goes ahead of it, except a
  // spent one that the others make room for.
  claim every other in situation.waiting {
    is_ready = not situation.spent.has(other.heater.job.name)
      and can_resume(
        other,
        is_due(shelf, other),
        situation.readings,
        situation.candidates(:unspent),
      )
    if is_ready and result.resume is some(job) {
      any waiter in situation.waiting {
        waiter.heater.job == job
          and (waiter.waited >= other.waited
            or (situation.spent.has(job.name) and situation.has_room_for(waiter.heater)))
      }
    }
  }

  // Once a job's turn has come and it can resume, no job at all that has waited less goes first.
  claim every other in situation.waiting {
    if situation.is_owed_turn(shelf, other) and result.resume is some(job) {
      any waiter in situation.waiting { waiter.heater.job == job and waiter.waited >= other.waited }
    }
  }

  // Nothing resumes while a board is critical.
  claim if result.resume is not none {
    every reading in situation.readings {
      if reading.now is some(now) { now < reading.board.critical * 1000 }
    }
  }

  // If any job can resume, the plan resumes one, or else has pauses to make first.
  claim every waiter in situation.waiting {
    if situation.is_ready(shelf, waiter) {
      result.resume is not none or not result.pause.is_empty()
    }
  }

  turn = situation.next_turn(shelf)

  // A spent job doesn't wait for the pauses that the shelf needs, so its plan has those too.
  if turn is some(first) and situation.kind_of(first.waiter.heater.job) is :spent {
    return situation.plan_for(first)
  }

  nothing = no_warmth(situation.readings)
  (targets, ceilings) = (situation.target_needs(nothing), situation.ceiling_needs(nothing))
  relief = situation.pauses_for(targets, ceilings)
  proof as_relief(situation, relief, :unspent, targets)
  proof as_relief(situation, relief, :spent, ceilings)
  if not relief.is_empty() { return Plan { pause: relief } }

  situation.plan_for(turn else return Plan {})
}
