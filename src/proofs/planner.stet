// What the planner's helpers tell each other, and the lemmas that restate the search's claims,
// which are about positions in a list of offers, as claims about jobs.
part of planner

// The jobs of one kind can meet the need of each board that this one warms.
spec fn Situation.can_stand_in(self, kind: Kind, resumed: Heater) -> Bool {
  every board, _ in @readings {
    (resumed.warms.get(board) else 0) == 0
      or @need(kind, resumed.warms, board) <= most_cooling(@candidates(kind), board)
  }
}

spec fn Situation.offers_room(self, waiter: Waiter, room: Room) -> Bool {
  heater = waiter.heater
  is_spent = @spent.has(heater.job.name)
  match room {
    :spare | :over_target => not is_spent
    :stand_ins => not is_spent and @can_stand_in(:unspent, heater)
    :under_ceiling => is_spent and @has_room_for(heater)
    :spent_stand_ins => is_spent and not @has_room_for(heater) and @can_stand_in(:spent, heater)
    :over_ceiling => is_spent and not @has_room_for(heater) and waiter.waited >= 24h
  }
}

spec fn Situation.is_turn(self, shelf: Config, turn: Turn) -> Bool {
  @is_ready(shelf, turn.waiter)
    and @offers_room(turn.waiter, turn.room)
    and turn.is_due == is_due(shelf, turn.waiter)
}

// What `next_turn` knows of the turns that it has found at the front of the queue.
spec fn Situation.are_turns_among(self, shelf: Config, turns: [Turn], front: [Waiter]) -> Bool {
  are_real = every turn in turns { front.has(turn.waiter) and @is_turn(shelf, turn) }
  none_is_missed = every waiter in front {
    if @is_ready(shelf, waiter) {
      turns.size > 0
        and turns[0].waiter.waited >= waiter.waited
        and any turn in turns { turn.waiter == waiter }
    }
  }

  gave_way_for_cause = every turn in turns {
    if turn.room is :under_ceiling {
      any other in @waiting {
        other.waited > turn.waiter.waited and @is_owed_turn(shelf, other)
      }
    }
  }

  are_real and none_is_missed and gave_way_for_cause
}

spec fn are_offers_of(offered: [Offer], heaters: [Heater]) -> Bool {
  offered.size == heaters.size and every at, heater in heaters {
    offered[at].cost == heater.job.cost and offered[at].cooling == heater.warms
  }
}

spec fn gives(heaters: [Heater], jobs: [Job], needs: [Int]) -> Bool {
  every board, need in needs {
    cooling(heaters, jobs, board)
      >= min(need, heaters.sum(heater => heater.warms.get(board) else 0))
  }
}

spec fn helps(heater: Heater, needs: [Int]) -> Bool {
  any board, need in needs { need > 0 and (heater.warms.get(board) else 0) > 0 }
}

spec fn cost_of(heaters: [Heater], jobs: [Job]) -> Int {
  claim result >= 0

  heaters.sum(heater => if jobs.has(heater.job) { heater.job.cost } else { 0 })
}

spec fn positions_of(heaters: [Heater], jobs: [Job]) -> [Int] {
  range_list(0, heaters.size).filter(at => heaters.get(at) is some(heater) and jobs.has(heater.job))
}

spec fn Situation.are_needs(self, needs: [Int], kind: Kind, added: [Warmth]) -> Bool {
  needs.size == @readings.size and every board, need in needs { need == @need(kind, added, board) }
}

spec fn Situation.are_on_offer(self, jobs: [Job]) -> Bool {
  every job in jobs {
    not job.essential and any heater in @running { heater.job == job }
  }
}

spec fn Situation.are_cheapest(self, jobs: [Job], kind: Kind, needs: [Int]) -> Bool {
  heaters = @candidates(kind)
  gives(heaters, jobs, needs) and every rivals: List<Job> {
    if heaters.count(heater => helps(heater, needs)) <= 20 and gives(heaters, rivals, needs) {
      @cost_of_kind(jobs, kind) <= cost_of(heaters, rivals)
    }
  }
}

proof fn as_relief(situation: Situation, jobs: [Job], kind: Kind, needs: [Int]) {
  require situation.are_needs(needs, kind, []), situation.are_cheapest(jobs, kind, needs)
  claim situation.is_relieved_by(jobs, kind) and situation.costs_least(jobs, kind)

  // If no pause is needed, then whatever a turn pauses is enough too.
  claim every others: List<Job> {
    if jobs.is_empty() { situation.is_relieved_by(others, kind) }
  }

  candidates = situation.candidates(kind)
  prove every others: List<Job> {
    if jobs.is_empty() { gives(candidates, others, needs) }
  } by {
    nothing_needed(candidates, jobs, others, needs)
  }
}

proof fn nothing_needed(heaters: [Heater], no_jobs: [Job], jobs: [Job], needs: [Int]) {
  require no_jobs.is_empty(), gives(heaters, no_jobs, needs)
  claim gives(heaters, jobs, needs)
}

// Jobs of one kind add nothing to the other kind's cooling or cost.
proof fn kinds_apart(situation: Situation, unspent: [Job], spent: [Job]) {
  require every job in unspent { not situation.spent.has(job.name) }
  require every job in spent { situation.spent.has(job.name) }
  claim situation.cost_of_kind(unspent + spent, :unspent) == unspent.sum(job => job.cost)
  claim situation.cost_of_kind(unspent + spent, :spent) == spent.sum(job => job.cost)
  claim every board: Int {
    cooling(situation.candidates(:unspent), unspent + spent, board)
      == cooling(situation.candidates(:unspent), unspent, board)
  }

  claim every board: Int {
    cooling(situation.candidates(:spent), unspent + spent, board)
      == cooling(situation.candidates(:spent), spent, board)
  }
}

proof fn same_helpers(heaters: [Heater], offered: [Offer], needs: [Int]) {
  require are_offers_of(offered, heaters)
  claim cover.helpful(offered, needs).size == heaters.count(heater => helps(heater, needs))
}

proof fn same_cooling(heaters: [Heater], offered: [Offer], jobs: [Job], board: Int) {
  require are_offers_of(offered, heaters)
  claim cover.given(offered, positions_of(heaters, jobs), board) == cooling(heaters, jobs, board)
  claim cover.given(offered, range_list(0, offered.size), board)
    == heaters.sum(heater => heater.warms.get(board) else 0)
}

proof fn jobs_as_picks(heaters: [Heater], offered: [Offer], jobs: [Job], needs: [Int]) {
  require are_offers_of(offered, heaters), gives(heaters, jobs, needs)
  claim cover.among(range_list(0, offered.size), positions_of(heaters, jobs))
    == positions_of(heaters, jobs)
  claim cover.cools_enough(offered, positions_of(heaters, jobs), needs)
  claim cover.cost_of(offered, positions_of(heaters, jobs)) == cost_of(heaters, jobs)

  all = range_list(0, heaters.size)
  filter_same(
    all,
    at => positions_of(heaters, jobs).has(at),
    at => heaters.get(at) is some(heater) and jobs.has(heater.job),
  )
  filter_sum(
    all,
    at => heaters.get(at) is some(heater) and jobs.has(heater.job),
    at => cover.cost_at(offered, at),
  )
  prove every board, need in needs {
    cover.given(offered, positions_of(heaters, jobs), board)
      >= min(need, cover.given(offered, all, board))
  } by {
    same_cooling(heaters, offered, jobs, board)
  }
}

proof fn picks_as_jobs(
  heaters: [Heater],
  offered: [Offer],
  picks: [Int],
  jobs: [Job],
  needs: [Int],
) {
  require are_offers_of(offered, heaters),
    cover.is_selection(picks, heaters.size),
    cover.cools_enough(offered, picks, needs)
  require jobs.size == picks.size, every at, pick in picks { jobs[at] == heaters[pick].job }
  claim gives(heaters, jobs, needs) and jobs.sum(job => job.cost) == cover.cost_of(offered, picks)

  prove every at, pick in picks { positions_of(heaters, jobs).has(pick) } by {
    prove range_list(0, heaters.size)[pick] == pick and jobs.has(jobs[at])
  }

  prove every board, need in needs {
    cooling(heaters, jobs, board)
      >= min(need, heaters.sum(heater => heater.warms.get(board) else 0))
  } by {
    same_cooling(heaters, offered, jobs, board)
    part_gives_no_more(offered, picks, positions_of(heaters, jobs), board)
  }
}

proof fn part_gives_no_more(offered: [Offer], some_picks: [Int], picks: [Int], board: Int) {
  require some_picks.all_distinct(at => at), every at in some_picks { picks.has(at) }
  decreases some_picks.size
  claim cover.given(offered, some_picks, board) <= cover.given(offered, picks, board)

  if some_picks.last() is some(pick) and picks.find(pick) is some(at) {
    part_gives_no_more(offered, some_picks[..some_picks.size - 1], picks.without(at), board)
  }
}
