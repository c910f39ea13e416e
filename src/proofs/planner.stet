// The search's claims are about positions in a list of offers. These restate them about jobs.
part of planner

spec fn are_offers_of(offered: [Offer], heaters: [Heater]) -> Bool {
  offered.size == heaters.size and every at, heater in heaters {
    offered[at].cost == heater.job.cost and offered[at].cooling == heater.warms
  }
}

spec fn gives(heaters: [Heater], jobs: [Job], needs: [Int]) -> Bool {
  every board, need in needs {
    cooling(heaters, jobs, board)
      >= min(need, heaters.sum(heater => heater.warms.get(board) else 0))
  }
}

spec fn helps(heater: Heater, needs: [Int]) -> Bool {
  any board, need in needs { need > 0 and (heater.warms.get(board) else 0) > 0 }
}

spec fn cost_of(heaters: [Heater], jobs: [Job]) -> Int {
  claim result >= 0

  heaters.sum(heater => if jobs.has(heater.job) { heater.job.cost } else { 0 })
}

spec fn positions_of(heaters: [Heater], jobs: [Job]) -> [Int] {
  range_list(0, heaters.size).filter(at => heaters.get(at) is some(heater) and jobs.has(heater.job))
}

proof fn same_helpers(heaters: [Heater], offered: [Offer], needs: [Int]) {
  require are_offers_of(offered, heaters)
  claim cover.helpful(offered, needs).size == heaters.count(heater => helps(heater, needs))
}

proof fn same_cooling(heaters: [Heater], offered: [Offer], jobs: [Job], board: Int) {
  require are_offers_of(offered, heaters)
  claim cover.given(offered, positions_of(heaters, jobs), board) == cooling(heaters, jobs, board)
  claim cover.given(offered, range_list(0, offered.size), board)
    == heaters.sum(heater => heater.warms.get(board) else 0)

  filter_sum(
    range_list(0, heaters.size),
    at => heaters.get(at) is some(heater) and jobs.has(heater.job),
    at => cover.cooling_at(offered, at, board),
  )
}

proof fn jobs_as_picks(heaters: [Heater], offered: [Offer], jobs: [Job], needs: [Int]) {
  require are_offers_of(offered, heaters), gives(heaters, jobs, needs)
  claim cover.among(range_list(0, offered.size), positions_of(heaters, jobs))
    == positions_of(heaters, jobs)
  claim cover.cools_enough(offered, positions_of(heaters, jobs), needs)
  claim cover.cost_of(offered, positions_of(heaters, jobs)) == cost_of(heaters, jobs)

  all = range_list(0, heaters.size)
  filter_same(
    all,
    at => positions_of(heaters, jobs).has(at),
    at => heaters.get(at) is some(heater) and jobs.has(heater.job),
  )
  filter_sum(
    all,
    at => heaters.get(at) is some(heater) and jobs.has(heater.job),
    at => cover.cost_at(offered, at),
  )
  prove every board, need in needs {
    cover.given(offered, positions_of(heaters, jobs), board)
      >= min(need, cover.given(offered, all, board))
  } by {
    same_cooling(heaters, offered, jobs, board)
  }
}

proof fn picks_as_jobs(
  heaters: [Heater],
  offered: [Offer],
  picks: [Int],
  jobs: [Job],
  needs: [Int],
) {
  require are_offers_of(offered, heaters),
    cover.is_selection(picks, heaters.size),
    cover.cools_enough(offered, picks, needs)
  require jobs.size == picks.size, every at, pick in picks { jobs[at] == heaters[pick].job }
  claim gives(heaters, jobs, needs) and jobs.sum(job => job.cost) == cover.cost_of(offered, picks)

  prove every at, pick in picks { positions_of(heaters, jobs).has(pick) } by {
    prove range_list(0, heaters.size)[pick] == pick and jobs.has(jobs[at])
  }

  prove every board, need in needs {
    cooling(heaters, jobs, board)
      >= min(need, heaters.sum(heater => heater.warms.get(board) else 0))
  } by {
    same_cooling(heaters, offered, jobs, board)
    part_gives_no_more(offered, picks, positions_of(heaters, jobs), board)
  }
}

proof fn part_gives_no_more(offered: [Offer], some_picks: [Int], picks: [Int], board: Int) {
  require some_picks.all_distinct(at => at), every at in some_picks { picks.has(at) }
  decreases some_picks.size
  claim cover.given(offered, some_picks, board) <= cover.given(offered, picks, board)

  if some_picks.last() is some(pick) and picks.find(pick) is some(at) {
    part_gives_no_more(offered, some_picks[..some_picks.size - 1], picks.without(at), board)
  }
}
