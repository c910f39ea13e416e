// How much cooling each board needs, and the cheapest pauses that give it.
part of planner

fn Situation.on_offer(self, kind: Kind) -> List<Heater> {
  claim result == @candidates(kind)

  @running.filter(heater => not heater.job.essential and @kind_of(heater.job) == kind)
}

fn no_warmth(readings: [Reading]) -> List<Warmth> { List.filled(readings.size, 0) }

fn total_warmth(heaters: [Heater], board: Int) -> Int {
  claim result == most_cooling(heaters, board)

  heaters.sum(heater => Int(heater.warms[board]))
}

// How far each board would be over its target, with this warmth added.
fn Situation.target_needs(self, added: [Warmth]) -> List<Int> {
  claim @are_needs(result, :unspent, added)

  List.filled_by(@readings.size, at => {
    Reading { board, now } = @readings[at]
    known = now else return 0
    board.excess(known) + added[at]
  })
}

// How far each would be over its ceiling, even with all the jobs that aren't spent paused. If the
// cheapest of those leave a board over its target, then the rest wouldn't cool it any further.
fn Situation.ceiling_needs(self, added: [Warmth]) -> List<Int> {
  claim @are_needs(result, :spent, added)

  unspent = @on_offer(:unspent)
  List.filled_by(@readings.size, at => {
    Reading { board, now } = @readings[at]
    known = now else return 0
    board.excess_over_ceiling(known) + added[at] - total_warmth(unspent, at)
  })
}

// Whether each known board that gets any of `warms` would then be at or below its limit.
fn Situation.leaves_under(self, warms: [Warmth], limit: fn(Board) -> Int) -> Bool {
  for at, Reading { board, now } in @readings {
    if now is some(known) and warms[at] > 0 and known + warms[at] > limit(board) { return false }
  }

  true
}

fn Situation.warms_hot_board(self, warms: [Warmth]) -> Bool {
  for at, reading in @readings {
    if warms[at] > 0 and reading.is_hot() { return true }
  }

  false
}

// Whether these heaters can meet the need of each board that gets any of `warms`.
fn are_within_reach(needs: [Int], warms: [Warmth], heaters: [Heater]) -> Bool {
  claim result == every board, need in needs {
    (warms.get(board) else 0) == 0 or need <= most_cooling(heaters, board)
  }

  for at, need in needs {
    if warms[at] > 0 and need > total_warmth(heaters, at) { return false }
  }

  true
}

// The cheapest jobs that aren't spent for the targets, and the cheapest spent ones for the
// ceilings.
fn Situation.pauses_for(self, targets: [Int], ceilings: [Int]) -> List<Job> {
  claim @are_on_offer(result)
  claim @are_cheapest(result, :unspent, targets) and @are_cheapest(result, :spent, ceilings)
  claim every job in result {
    not @spent.has(job.name)
      or any heater in @candidates(:spent) { heater.job == job and helps(heater, ceilings) }
  }

  first = cheapest_jobs(@on_offer(:unspent), :unspent, targets)
  second = cheapest_jobs(@on_offer(:spent), :spent, ceilings)
  proof kinds_apart(self, first, second)
  first + second
}

fn offers(heaters: [Heater]) -> List<Offer> {
  claim are_offers_of(result, heaters)

  heaters.map(heater => Offer { cost: heater.job.cost, cooling: heater.warms })
}

// A spent job mustn't be paused needlessly, even if the search stops early.
fn cheapest_jobs(heaters: [Heater], kind: Kind, needs: [Int]) -> List<Job> {
  claim every job in result {
    any heater in heaters { heater.job == job }
  }

  claim every job in result {
    kind is :unspent or any heater in heaters { heater.job == job and helps(heater, needs) }
  }

  claim gives(heaters, result, needs)
  claim every rivals: List<Job> {
    if heaters.count(heater => helps(heater, needs)) <= 20 and gives(heaters, rivals, needs) {
      result.sum(job => job.cost) <= cost_of(heaters, rivals)
    }
  }

  offered = offers(heaters)
  found = cover.cheapest(offered, needs)
  picks = if kind is :spent { cover.trimmed(offered, found, needs) } else { found }
  jobs = picks.map(at => copy heaters[at].job)
  proof picks_as_jobs(heaters, offered, picks, jobs, needs)
  proof same_helpers(heaters, offered, needs)
  prove every rivals: List<Job> {
    if heaters.count(heater => helps(heater, needs)) <= 20 and gives(heaters, rivals, needs) {
      jobs.sum(job => job.cost) <= cost_of(heaters, rivals)
    }
  } by {
    jobs_as_picks(heaters, offered, rivals, needs)
  }

  jobs
}
