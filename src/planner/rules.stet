// The terms that the planner's claims use. They share no code with what they check, but `is_due`.
part of planner

spec fn Situation.is_of_kind(self, job: Job, kind: Kind) -> Bool {
  @spent.has(job.name) == (kind is :spent)
}

// The jobs of one kind that could be paused.
spec fn Situation.candidates(self, kind: Kind) -> [Heater] {
  @running.filter(heater => not heater.job.essential and @is_of_kind(heater.job, kind))
}

// How much pausing these jobs would cool a board, by the estimates.
spec fn cooling(heaters: [Heater], jobs: [Job], board: Int) -> Int {
  heaters.sum(heater => if jobs.has(heater.job) { heater.warms.get(board) else 0 } else { 0 })
}

spec fn most_cooling(heaters: [Heater], board: Int) -> Int {
  heaters.sum(heater => heater.warms.get(board) else 0)
}

spec fn over_target(reading: Reading) -> Int {
  if reading.now is some(now) { now - reading.board.target * 1000 } else { 0 }
}

spec fn over_ceiling(reading: Reading) -> Int {
  ceiling = reading.board.ceiling else max(reading.board.critical - 5, reading.board.target)
  if reading.now is some(now) { now - ceiling * 1000 } else { 0 }
}

// The cooling that a board needs from each kind of job, with `added` warming it too. Those that
// aren't spent should bring it to its target. Spent ones give just what those can't for its
// ceiling.
spec fn Situation.need(self, kind: Kind, added: [Warmth], board: Int) -> Int {
  reading = @readings.get(board) else return 0
  if reading.now is none { return 0 }
  extra = added.get(board) else 0
  if kind is :spent {
    over_ceiling(reading) + extra - most_cooling(@candidates(:unspent), board)
  } else {
    over_target(reading) + extra
  }
}

// Among these jobs, those of one kind give each board its need, or as much as that kind can.
spec fn Situation.is_relieved_by(self, jobs: [Job], kind: Kind) -> Bool {
  every board, _ in @readings {
    most = most_cooling(@candidates(kind), board)
    cooling(@candidates(kind), jobs, board) >= min(@need(kind, [], board), most)
  }
}

spec fn Situation.is_helped_by(self, heater: Heater, kind: Kind, added: [Warmth]) -> Bool {
  any board, _ in @readings {
    @need(kind, added, board) > 0 and (heater.warms.get(board) else 0) > 0
  }
}

spec fn Situation.cost_of_kind(self, jobs: [Job], kind: Kind) -> Int {
  jobs.sum(job => if @is_of_kind(job, kind) { job.cost } else { 0 })
}

// If up to 20 jobs of this kind could help, then no set of them gives that relief for less.
spec fn Situation.costs_least(self, jobs: [Job], kind: Kind) -> Bool {
  candidates = @candidates(kind)
  is_searched_in_full = candidates.count(heater => @is_helped_by(heater, kind, [])) <= 20
  every rivals: List<Job> {
    if is_searched_in_full and @is_relieved_by(rivals, kind) {
      @cost_of_kind(jobs, kind)
        <= candidates.sum(heater => if rivals.has(heater.job) { heater.job.cost } else { 0 })
    }
  }
}

// Each of these jobs that's spent warms a board that would be over its ceiling, with `added`, even
// if every job that isn't spent were paused.
spec fn Situation.has_cause_to_pause(self, jobs: [Job], added: [Warmth]) -> Bool {
  every job in jobs {
    not @spent.has(job.name) or any heater in @candidates(:spent) {
      heater.job == job and @is_helped_by(heater, :spent, added)
    }
  }
}

// With these jobs paused and this one resumed, no board that it warms should be over its ceiling.
spec fn Situation.keeps_ceilings(self, jobs: [Job], resumed: Heater) -> Bool {
  every board, reading in @readings {
    added = resumed.warms.get(board) else 0
    reading.now is none or added == 0 or over_ceiling(reading) + added <= @cooled(jobs, board)
  }
}

spec fn Situation.cooled(self, jobs: [Job], board: Int) -> Int {
  cooling(@candidates(:unspent), jobs, board) + cooling(@candidates(:spent), jobs, board)
}

// The jobs that aren't spent can keep each board that this one warms at its ceiling or below.
spec fn Situation.has_room_for(self, resumed: Heater) -> Bool {
  every board, _ in @readings {
    (resumed.warms.get(board) else 0) == 0 or @need(:spent, resumed.warms, board) <= 0
  }
}

spec fn makes_room(heaters: [Heater], jobs: [Job], resumed: Heater, readings: [Reading]) -> Bool {
  every board, reading in readings {
    added = resumed.warms.get(board) else 0
    reading.now is none
      or added == 0
      or over_target(reading) + added <= cooling(heaters, jobs, board)
  }
}

// No board is critical, and the job's own board isn't unknown.
spec fn is_safe_to_try(job: Job, readings: [Reading]) -> Bool {
  every reading in readings {
    if reading.now is some(now) {
      now < reading.board.critical * 1000
    } else {
      reading.board.name != job.board
    }
  }
}

// With this job running too, each known board that it warms would be at or below `most`.
spec fn stays_under(resumed: Heater, readings: [Reading], most: fn(Int, Board) -> Int) -> Bool {
  every at, reading in readings {
    added = resumed.warms.get(at) else 0
    if reading.now is some(now) and added > 0 { now + added <= most(at, reading.board) }
  }
}

// The rules for a job that isn't spent let it resume, in one way or another.
spec fn can_resume(waiter: Waiter, has_turn: Bool, readings: [Reading], others: [Heater]) -> Bool {
  heater = waiter.heater
  is_cool = every at, reading in readings {
    (heater.warms.get(at) else 0) == 0 or over_target(reading) <= 0
  }

  fits = stays_under(heater, readings, (_, board) => (board.target - 2) * 1000)
  has_stand_ins =
    stays_under(heater, readings, (at, board) => board.target * 1000 + most_cooling(others, at))
  may_run_warm = stays_under(heater, readings, (_, board) => (board.critical - 5) * 1000)
  may_take_turn = waiter.waited >= 24h or (is_cool and (has_stand_ins or may_run_warm))
  is_safe_to_try(heater.job, readings) and (fits or (has_turn and may_take_turn))
}

// The same for a spent job.
spec fn Situation.can_resume_spent(self, waiter: Waiter, has_turn: Bool) -> Bool {
  Heater { job, warms } = waiter.heater
  has_stand_ins = every board, _ in @readings {
    (warms.get(board) else 0) == 0
      or @need(:spent, warms, board) <= most_cooling(@candidates(:spent), board)
  }

  may_take_turn = has_stand_ins or waiter.waited >= 24h
  is_safe_to_try(job, @readings) and (@has_room_for(waiter.heater) or (has_turn and may_take_turn))
}

spec fn Situation.is_ready(self, shelf: Config, waiter: Waiter) -> Bool {
  has_turn = is_due(shelf, waiter)
  if @spent.has(waiter.heater.job.name) { return @can_resume_spent(waiter, has_turn) }
  can_resume(waiter, has_turn, @readings, @candidates(:unspent))
}

spec fn Situation.is_owed_turn(self, shelf: Config, waiter: Waiter) -> Bool {
  is_due(shelf, waiter) and @is_ready(shelf, waiter)
}

// The job can resume with every other left as it is.
spec fn Situation.needs_no_pause(self, shelf: Config, waiter: Waiter) -> Bool {
  (heater, has_turn) = (waiter.heater, is_due(shelf, waiter))
  margin = if has_turn { 0 } else { 2 }
  fits = if @spent.has(heater.job.name) {
    @keeps_ceilings([], heater)
  } else {
    stays_under(heater, @readings, (_, board) => (board.target - margin) * 1000)
  }

  is_safe_to_try(heater.job, @readings) and (fits or (has_turn and waiter.waited >= 24h))
}

// The board is critical, and no job that's thought to warm it is left to pause.
spec fn Situation.is_out_of_jobs(self, board: Int) -> Bool {
  reading = @readings.get(board) else return false
  reading.now is some(now) and now >= reading.board.critical * 1000 and every heater in @running {
    heater.job.essential or (heater.warms.get(board) else 0) == 0
  }
}
