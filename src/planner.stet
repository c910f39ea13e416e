// Decides which jobs to pause and which to resume.
part proofs/planner

import ./config { Board, Config, Job }
import ./cover { Offer }
import ./fan { Reading }
import ./temperature { Warmth, degree }
import ./warmth

// Before its turn, a job resumes only if it leaves this much room under each target. Otherwise a
// noisy sensor would have it paused again at once.
const resume_margin = 2 * degree

// A turn that no other job can make room for has to stay this far below critical.
const critical_margin = 5 * degree

// An estimate may be wrong, and only running the job can correct it.
const longest_wait_on_an_estimate = 24h

// A job, and how much it warms each board, in the order of the readings.
pub data Heater { job: Job, warms: List<Warmth> }
pub data Waiter { heater: Heater, waited: Duration }

pub data Situation {
  readings: List<Reading>,
  running: List<Heater>,  // Among like jobs, an earlier one is paused first.
  waiting: List<Waiter>,
  spent: Set<Text>,  // The jobs that have used their allowances, by name.
}

// The resume depends on the pauses, which make room for it.
pub data Plan { pause: List<Job> = [], resume: Job? = none }

// Whether a job has used its allowance.
type Kind = unspent | spent

// How a waiting job would get the room to resume.
type Room =
  // For a job that isn't spent:
  | spare            // It fits as the shelf is.
  | stand_ins        // Others that aren't spent keep its boards at their targets.
  | over_target      // Nothing can stand in for it, so it runs warm until the next plan.
  // For a spent job:
  | under_ceiling    // Jobs that aren't spent can make any room that it needs.
  | spent_stand_ins  // Spent ones have to stand in too.
  | over_ceiling     // It runs over a ceiling until the next plan.

// A waiting job that could resume now.
data Turn { waiter: Waiter, is_due: Bool, room: Room }

spec fn Situation.is_of_kind(self, job: Job, kind: Kind) -> Bool {
  @spent.has(job.name) == (kind is :spent)
}

// The jobs of one kind that could be paused.
spec fn Situation.candidates(self, kind: Kind) -> [Heater] {
  @running.filter(heater => not heater.job.essential and @is_of_kind(heater.job, kind))
}

// How much pausing these jobs would cool a board, by the estimates.
spec fn cooling(heaters: [Heater], jobs: [Job], board: Int) -> Int {
  heaters.sum(heater => if jobs.has(heater.job) { heater.warms.get(board) else 0 } else { 0 })
}

spec fn most_cooling(heaters: [Heater], board: Int) -> Int {
  heaters.sum(heater => heater.warms.get(board) else 0)
}

spec fn over_target(reading: Reading) -> Int {
  if reading.now is some(now) { now - reading.board.target * 1000 } else { 0 }
}

spec fn over_ceiling(reading: Reading) -> Int {
  ceiling = reading.board.ceiling else max(reading.board.critical - 5, reading.board.target)
  if reading.now is some(now) { now - ceiling * 1000 } else { 0 }
}

// The cooling that a board needs from each kind of job, with `added` warming it too. Those that
// aren't spent should bring it to its target. Spent ones give just what those can't for its
// ceiling.
spec fn Situation.need(self, kind: Kind, added: [Warmth], board: Int) -> Int {
  reading = @readings.get(board) else return 0
  if reading.now is none { return 0 }
  extra = added.get(board) else 0
  if kind is :spent {
    over_ceiling(reading) + extra - most_cooling(@candidates(:unspent), board)
  } else {
    over_target(reading) + extra
  }
}

// Among these jobs, those of one kind give each board its need, or as much as that kind can.
spec fn Situation.is_relieved_by(self, jobs: [Job], kind: Kind) -> Bool {
  every board, _ in @readings {
    most = most_cooling(@candidates(kind), board)
    cooling(@candidates(kind), jobs, board) >= min(@need(kind, [], board), most)
  }
}

spec fn Situation.is_helped_by(self, heater: Heater, kind: Kind, added: [Warmth]) -> Bool {
  any board, _ in @readings {
    @need(kind, added, board) > 0 and (heater.warms.get(board) else 0) > 0
  }
}

spec fn Situation.cost_of_kind(self, jobs: [Job], kind: Kind) -> Int {
  jobs.sum(job => if @is_of_kind(job, kind) { job.cost } else { 0 })
}

// If up to 20 jobs of this kind could help, then no set of them gives that relief for less.
spec fn Situation.costs_least(self, jobs: [Job], kind: Kind) -> Bool {
  candidates = @candidates(kind)
  is_searched_in_full = candidates.count(heater => @is_helped_by(heater, kind, [])) <= 20
  every rivals: List<Job> {
    if is_searched_in_full and @is_relieved_by(rivals, kind) {
      @cost_of_kind(jobs, kind)
        <= candidates.sum(heater => if rivals.has(heater.job) { heater.job.cost } else { 0 })
    }
  }
}

// Each of these jobs that's spent warms a board that would be over its ceiling, with `added`, even
// if every job that isn't spent were paused.
spec fn Situation.has_cause_to_pause(self, jobs: [Job], added: [Warmth]) -> Bool {
  every job in jobs {
    not @spent.has(job.name) or any heater in @candidates(:spent) {
      heater.job == job and @is_helped_by(heater, :spent, added)
    }
  }
}

// With these jobs paused and this one resumed, no board that it warms should be over its ceiling.
spec fn Situation.keeps_ceilings(self, jobs: [Job], resumed: Heater) -> Bool {
  every board, reading in @readings {
    added = resumed.warms.get(board) else 0
    reading.now is none or added == 0 or over_ceiling(reading) + added <= @cooled(jobs, board)
  }
}

spec fn Situation.cooled(self, jobs: [Job], board: Int) -> Int {
  cooling(@candidates(:unspent), jobs, board) + cooling(@candidates(:spent), jobs, board)
}

// The jobs that aren't spent can keep each board that this one warms at its ceiling or below.
spec fn Situation.has_room_for(self, resumed: Heater) -> Bool {
  every board, _ in @readings {
    (resumed.warms.get(board) else 0) == 0 or @need(:spent, resumed.warms, board) <= 0
  }
}

spec fn makes_room(heaters: [Heater], jobs: [Job], resumed: Heater, readings: [Reading]) -> Bool {
  every board, reading in readings {
    added = resumed.warms.get(board) else 0
    reading.now is none
      or added == 0
      or over_target(reading) + added <= cooling(heaters, jobs, board)
  }
}

// No board is critical, and the job's own board isn't unknown.
spec fn is_safe_to_try(job: Job, readings: [Reading]) -> Bool {
  every reading in readings {
    if reading.now is some(now) {
      now < reading.board.critical * 1000
    } else {
      reading.board.name != job.board
    }
  }
}

// With this job running too, each known board that it warms would be at or below `most`.
spec fn stays_under(resumed: Heater, readings: [Reading], most: fn(Int, Board) -> Int) -> Bool {
  every at, reading in readings {
    added = resumed.warms.get(at) else 0
    if reading.now is some(now) and added > 0 { now + added <= most(at, reading.board) }
  }
}

// The rules for a job that isn't spent let it resume, in one way or another.
spec fn can_resume(waiter: Waiter, has_turn: Bool, readings: [Reading], others: [Heater]) -> Bool {
  heater = waiter.heater
  is_cool = every at, reading in readings {
    (heater.warms.get(at) else 0) == 0 or over_target(reading) <= 0
  }

  fits = stays_under(heater, readings, (_, board) => (board.target - 2) * 1000)
  has_stand_ins =
    stays_under(heater, readings, (at, board) => board.target * 1000 + most_cooling(others, at))
  may_run_warm = stays_under(heater, readings, (_, board) => (board.critical - 5) * 1000)
  may_take_turn = waiter.waited >= 24h or (is_cool and (has_stand_ins or may_run_warm))
  is_safe_to_try(heater.job, readings) and (fits or (has_turn and may_take_turn))
}

// The same for a spent job.
spec fn Situation.can_resume_spent(self, waiter: Waiter, has_turn: Bool) -> Bool {
  Heater { job, warms } = waiter.heater
  has_stand_ins = every board, _ in @readings {
    (warms.get(board) else 0) == 0
      or @need(:spent, warms, board) <= most_cooling(@candidates(:spent), board)
  }

  may_take_turn = has_stand_ins or waiter.waited >= 24h
  is_safe_to_try(job, @readings) and (@has_room_for(waiter.heater) or (has_turn and may_take_turn))
}

spec fn Situation.is_ready(self, shelf: Config, waiter: Waiter) -> Bool {
  has_turn = is_due(shelf, waiter)
  if @spent.has(waiter.heater.job.name) { return @can_resume_spent(waiter, has_turn) }
  can_resume(waiter, has_turn, @readings, @candidates(:unspent))
}

spec fn Situation.is_owed_turn(self, shelf: Config, waiter: Waiter) -> Bool {
  is_due(shelf, waiter) and @is_ready(shelf, waiter)
}

// The job can resume with every other left as it is.
spec fn Situation.needs_no_pause(self, shelf: Config, waiter: Waiter) -> Bool {
  (heater, has_turn) = (waiter.heater, is_due(shelf, waiter))
  margin = if has_turn { 0 } else { 2 }
  fits = if @spent.has(heater.job.name) {
    @keeps_ceilings([], heater)
  } else {
    stays_under(heater, @readings, (_, board) => (board.target - margin) * 1000)
  }

  is_safe_to_try(heater.job, @readings) and (fits or (has_turn and waiter.waited >= 24h))
}

pub fn plan(shelf: Config, situation: Situation) -> Plan {
  // It pauses only jobs that are running, and never an essential one.
  claim every job in result.pause {
    not job.essential and any heater in situation.running { heater.job == job }
  }

  // Whatever the estimates say, a critical board has a job paused for as long as there's one left.
  claim {
    is_critical = any reading in situation.readings {
      reading.now is some(now) and now >= reading.board.critical * 1000
    }

    if is_critical and any heater in situation.running { not heater.job.essential } {
      not result.pause.is_empty()
    }
  }

  // What's claimed of the plan by the estimates goes for this one.
  claim result == plan_by_estimates(shelf, situation.with_guesses())

  guessed = situation.with_guesses()
  prove every board, reading in situation.readings {
    if reading.is_critical() and any heater in situation.running { not heater.job.essential } {
      most_cooling(guessed.candidates(:unspent), board)
          + most_cooling(guessed.candidates(:spent), board)
        > 0
    }
  }

  plan_by_estimates(shelf, guessed)
}

// The board is critical, and no job that's thought to warm it is left to pause.
spec fn Situation.is_out_of_jobs(self, board: Int) -> Bool {
  reading = @readings.get(board) else return false
  reading.now is some(now) and now >= reading.board.critical * 1000 and every heater in @running {
    heater.job.essential or (heater.warms.get(board) else 0) == 0
  }
}

// A job may have been idle when it was measured. So for a critical board that has run out of jobs
// to pause, the running ones count as if they had never been measured.
fn Situation.with_guesses(self) -> Situation {
  claim identical(result, Situation { ..self, running: result.running })
  claim result.running.size == @running.size and every at, heater in result.running {
    heater.job == @running[at].job and every board, reading in @readings {
      if @is_out_of_jobs(board) {
        heater.warms.get(board) == if heater.job.board == reading.board.name { 5000 } else { 1000 }
      } else {
        heater.warms.get(board) == @running[at].warms.get(board)
      }
    }
  }

  needs_guesses = List.filled_by(@readings.size, at => {
    @readings[at].is_critical()
      and @running.all(heater => heater.job.essential or heater.warms[at] == 0)
  })

  running = @running.map(heater => Heater {
    job: heater.job,
    warms: List.filled_by(@readings.size, at => {
      if needs_guesses[at] {
        warmth.guess(heater.job, @readings[at].board)
      } else {
        heater.warms[at]
      }
    }),
  })

  Situation { ..self, running }
}

// With no pauses to be had, this still resumes a job if there's one that needs none.
pub fn plan_without_pauses(shelf: Config, situation: Situation) -> Plan {
  claim result.pause.is_empty()
  claim every waiter in situation.waiting {
    if situation.needs_no_pause(shelf, waiter) { result.resume is not none }
  }

  waiting = situation.waiting.filter(waiter => not situation.awaits_stand_ins(shelf, waiter))
  alone = Situation { ..situation, running: [], waiting }
  prove every waiter in situation.waiting {
    if situation.needs_no_pause(shelf, waiter) {
      alone.waiting.has(waiter) and alone.is_ready(shelf, waiter)
    }
  }

  plan_by_estimates(shelf, alone)
}

// A job that would have stand-ins doesn't run over the target in place of that, since no pause
// could end its turn. A spent one needs only room under its ceilings.
fn Situation.awaits_stand_ins(self, shelf: Config, waiter: Waiter) -> Bool {
  claim not (result and @needs_no_pause(shelf, waiter))

  Heater { job, warms } = waiter.heater
  if @kind_of(job) is :spent or is_overdue(waiter, is_due(shelf, waiter)) { return false }
  needs = @target_needs(warms)
  not are_within_reach(needs, warms, []) and are_within_reach(needs, warms, @on_offer(:unspent))
}

fn plan_by_estimates(shelf: Config, situation: Situation) -> Plan {
  // It pauses only jobs that are running, and never an essential one.
  claim every job in result.pause {
    not job.essential and any heater in situation.running { heater.job == job }
  }

  // The pauses give the cooling that's needed.
  claim situation.is_relieved_by(result.pause, :unspent)
  claim situation.is_relieved_by(result.pause, :spent)

  // Unless they make room for a job's turn, no other jobs of the same kind would give it for less.
  claim if result.resume is none {
    situation.costs_least(result.pause, :unspent) and situation.costs_least(result.pause, :spent)
  }

  // Stand-ins for a job that isn't spent keep each board that it warms at its target or below.
  claim if result.resume is some(job) and not situation.spent.has(job.name) {
    result.pause.is_empty() or any waiter in situation.waiting {
      waiter.heater.job == job
        and makes_room(
          situation.candidates(:unspent),
          result.pause,
          waiter.heater,
          situation.readings,
        )
    }
  }

  // A spent job is paused only for a ceiling, and stands in only for another that's spent.
  claim situation.has_cause_to_pause(result.pause, []) or any waiter in situation.waiting {
    result.resume == waiter.heater.job
      and situation.spent.has(waiter.heater.job.name)
      and situation.has_cause_to_pause(result.pause, waiter.heater.warms)
  }

  // Whichever jobs are spent, no board is left over its ceiling while a pause could cool it.
  claim every board, reading in situation.readings {
    most = most_cooling(situation.candidates(:unspent), board)
      + most_cooling(situation.candidates(:spent), board)
    situation.cooled(result.pause, board) >= min(over_ceiling(reading), most)
  }

  // A spent job doesn't resume over a ceiling, until it has waited a day.
  claim if result.resume is some(job) and situation.spent.has(job.name) {
    any waiter in situation.waiting {
      waiter.heater.job == job
        and (waiter.waited >= 24h or situation.keeps_ceilings(result.pause, waiter.heater))
    }
  }

  // If the other jobs can make room for a spent one, then a spent one resumes, unless a job that
  // has waited longer is owed its turn.
  claim every waiter in situation.waiting {
    is_ready = situation.spent.has(waiter.heater.job.name) and situation.has_room_for(waiter.heater)
    if is_ready and is_safe_to_try(waiter.heater.job, situation.readings) {
      (result.resume is some(job) and situation.spent.has(job.name))
        or any other in situation.waiting {
          other.waited > waiter.waited and situation.is_owed_turn(shelf, other)
        }
    }
  }

  // While a job that isn't spent can resume, none that has waited less goes ahead of it, except a
  // spent one that the others make room for.
  claim every other in situation.waiting {
    is_ready = not situation.spent.has(other.heater.job.name)
      and can_resume(
        other,
        is_due(shelf, other),
        situation.readings,
        situation.candidates(:unspent),
      )
    if is_ready and result.resume is some(job) {
      any waiter in situation.waiting {
        waiter.heater.job == job
          and (waiter.waited >= other.waited
            or (situation.spent.has(job.name) and situation.has_room_for(waiter.heater)))
      }
    }
  }

  // Once a job's turn has come and it can resume, no job at all that has waited less goes first.
  claim every other in situation.waiting {
    if situation.is_owed_turn(shelf, other) and result.resume is some(job) {
      any waiter in situation.waiting { waiter.heater.job == job and waiter.waited >= other.waited }
    }
  }

  // Nothing resumes while a board is critical.
  claim if result.resume is not none {
    every reading in situation.readings {
      if reading.now is some(now) { now < reading.board.critical * 1000 }
    }
  }

  // If any job can resume, the plan resumes one, or else has pauses to make first.
  claim every waiter in situation.waiting {
    if situation.is_ready(shelf, waiter) {
      result.resume is not none or not result.pause.is_empty()
    }
  }

  turn = situation.next_turn(shelf)

  // A spent job doesn't wait for the pauses that the shelf needs, so its plan has those too.
  if turn is some(first) and situation.kind_of(first.waiter.heater.job) is :spent {
    return situation.plan_for(first)
  }

  nothing = no_warmth(situation.readings)
  (targets, ceilings) = (situation.target_needs(nothing), situation.ceiling_needs(nothing))
  relief = situation.pauses_for(targets, ceilings)
  proof as_relief(situation, relief, :unspent, targets)
  proof as_relief(situation, relief, :spent, ceilings)
  if not relief.is_empty() { return Plan { pause: relief } }

  situation.plan_for(turn else return Plan {})
}

// The order of turns. Only one job resumes at a time, so that the shelf shows its effect before the
// next one does. It's the first spent job that gives way to no other, or else the one that has
// waited longest.
fn Situation.next_turn(self, shelf: Config) -> Turn? {
  if @readings.any(reading => reading.is_critical()) { return none }

  // Among jobs that have waited equally long, the spent ones come first.
  queue = @waiting.sorted_by(waiter => (-waiter.waited, @kind_of(waiter.heater.job) is :unspent))
  var ahead = List<Turn>()
  for waiter in queue {
    turn = @turn_of(shelf, waiter) else continue
    kind = @kind_of(waiter.heater.job)
    if kind is :spent and not ahead.any(other => turn.gives_way_to(other)) { return turn }
    ahead.push(turn)

    // Any spent job after this one has waited less, and would give way to it.
    if kind is :unspent and turn.is_due { break }
  }

  copy ahead.first()
}

// A spent job may pass one that has waited longer, but only before that job's turn has come, and
// only if jobs that aren't spent can make its room. Otherwise spent jobs that take turns with each
// other could take every plan.
fn Turn.gives_way_to(self, other: Turn) -> Bool {
  other.waiter.waited > @waiter.waited and (other.is_due or @room is not :under_ceiling)
}

// Returns none if the job has to go on waiting.
fn Situation.turn_of(self, shelf: Config, waiter: Waiter) -> Turn? {
  job = waiter.heater.job
  if is_board_unknown(job, @readings) { return none }
  has_turn = is_due(shelf, waiter)
  room = try match @kind_of(job) {
    :unspent => @room_for_unspent(waiter, has_turn)
    :spent => @room_for_spent(waiter, has_turn)
  }

  Turn { waiter, is_due: has_turn, room }
}

fn Situation.room_for_unspent(self, waiter: Waiter, has_turn: Bool) -> Room? {
  warms = waiter.heater.warms
  if @leaves_under(warms, board => board.target * degree - resume_margin) { return :spare }
  if not has_turn { return none }
  if @warms_hot_board(warms) and not is_overdue(waiter, has_turn) { return none }
  if are_within_reach(@target_needs(warms), warms, @on_offer(:unspent)) { return :stand_ins }
  is_safe = @leaves_under(warms, board => board.critical * degree - critical_margin)
  if is_safe or is_overdue(waiter, has_turn) { :over_target } else { none }
}

fn Situation.room_for_spent(self, waiter: Waiter, has_turn: Bool) -> Room? {
  warms = waiter.heater.warms
  needs = @ceiling_needs(warms)
  if are_within_reach(needs, warms, []) { return :under_ceiling }
  if not has_turn { return none }
  if are_within_reach(needs, warms, @on_offer(:spent)) { return :spent_stand_ins }
  if is_overdue(waiter, has_turn) { :over_ceiling } else { none }
}

// Resumes the job, and pauses those that make its room. For a spent job, the pauses include any
// that the shelf needs without it. Any other job has to wait until those have been made.
fn Situation.plan_for(self, turn: Turn) -> Plan {
  Heater { job, warms } = turn.waiter.heater
  targets = @target_needs(warms)
  pause = match turn.room {
    :spare | :over_target => List<Job>()
    :stand_ins => cheapest_jobs(@on_offer(:unspent), :unspent, targets)
    :under_ceiling | :spent_stand_ins => @pauses_for(targets, @ceiling_needs(warms))
    // No spent job stands in for this.
    :over_ceiling => @pauses_for(targets, @ceiling_needs(no_warmth(@readings)))
  }

  Plan { pause, resume: job }
}

fn Situation.kind_of(self, job: Job) -> Kind {
  if @spent.has(job.name) { :spent } else { :unspent }
}

fn Situation.on_offer(self, kind: Kind) -> List<Heater> {
  claim result == @candidates(kind)

  @running.filter(heater => not heater.job.essential and @kind_of(heater.job) == kind)
}

fn no_warmth(readings: [Reading]) -> List<Warmth> { List.filled(readings.size, 0) }

fn total_warmth(heaters: [Heater], board: Int) -> Int {
  claim result == most_cooling(heaters, board)

  heaters.sum(heater => Int(heater.warms[board]))
}

// How far each board would be over its target, with this warmth added.
fn Situation.target_needs(self, added: [Warmth]) -> List<Int> {
  claim @are_needs(result, :unspent, added)

  List.filled_by(@readings.size, at => {
    Reading { board, now } = @readings[at]
    known = now else return 0
    board.excess(known) + added[at]
  })
}

// How far each would be over its ceiling, even with all the jobs that aren't spent paused. If the
// cheapest of those leave a board over its target, then the rest wouldn't cool it any further.
fn Situation.ceiling_needs(self, added: [Warmth]) -> List<Int> {
  claim @are_needs(result, :spent, added)

  unspent = @on_offer(:unspent)
  List.filled_by(@readings.size, at => {
    Reading { board, now } = @readings[at]
    known = now else return 0
    board.excess_over_ceiling(known) + added[at] - total_warmth(unspent, at)
  })
}

// The cheapest jobs that aren't spent for the targets, and the cheapest spent ones for the
// ceilings.
fn Situation.pauses_for(self, targets: [Int], ceilings: [Int]) -> List<Job> {
  claim @are_on_offer(result)
  claim @are_cheapest(result, :unspent, targets) and @are_cheapest(result, :spent, ceilings)
  claim every job in result {
    not @spent.has(job.name)
      or any heater in @candidates(:spent) { heater.job == job and helps(heater, ceilings) }
  }

  first = cheapest_jobs(@on_offer(:unspent), :unspent, targets)
  second = cheapest_jobs(@on_offer(:spent), :spent, ceilings)
  proof kinds_apart(self, first, second)
  first + second
}

fn offers(heaters: [Heater]) -> List<Offer> {
  claim are_offers_of(result, heaters)

  heaters.map(heater => Offer { cost: heater.job.cost, cooling: heater.warms })
}

// A spent job mustn't be paused needlessly, even if the search stops early.
fn cheapest_jobs(heaters: [Heater], kind: Kind, needs: [Int]) -> List<Job> {
  claim every job in result {
    any heater in heaters { heater.job == job }
  }

  claim every job in result {
    kind is :unspent or any heater in heaters { heater.job == job and helps(heater, needs) }
  }

  claim gives(heaters, result, needs)
  claim every rivals: List<Job> {
    if heaters.count(heater => helps(heater, needs)) <= 20 and gives(heaters, rivals, needs) {
      result.sum(job => job.cost) <= cost_of(heaters, rivals)
    }
  }

  offered = offers(heaters)
  found = cover.cheapest(offered, needs)
  picks = if kind is :spent { cover.trimmed(offered, found, needs) } else { found }
  jobs = picks.map(at => copy heaters[at].job)
  proof picks_as_jobs(heaters, offered, picks, jobs, needs)
  proof same_helpers(heaters, offered, needs)
  prove every rivals: List<Job> {
    if heaters.count(heater => helps(heater, needs)) <= 20 and gives(heaters, rivals, needs) {
      jobs.sum(job => job.cost) <= cost_of(heaters, rivals)
    }
  } by {
    jobs_as_picks(heaters, offered, rivals, needs)
  }

  jobs
}

// The cheapest job waits a whole turn, and one that costs three times as much waits a third of it.
fn is_due(shelf: Config, waiter: Waiter) -> Bool {
  cost = waiter.heater.job.cost
  costs = shelf.jobs.filter_map(job => if job.essential { none } else { some(job.cost) })
  waiter.waited * cost >= shelf.turn * (costs.min() else cost)
}

fn is_overdue(waiter: Waiter, has_turn: Bool) -> Bool {
  has_turn and waiter.waited >= longest_wait_on_an_estimate
}

// A neighbor that's unknown may be gone for good, so only a job's own board holds it back.
fn is_board_unknown(job: Job, readings: [Reading]) -> Bool {
  readings.any(reading => reading.now is none and reading.board.name == job.board)
}

// Whether each known board that gets any of `warms` would then be at or below its limit.
fn Situation.leaves_under(self, warms: [Warmth], limit: fn(Board) -> Int) -> Bool {
  for at, Reading { board, now } in @readings {
    if now is some(known) and warms[at] > 0 and known + warms[at] > limit(board) { return false }
  }

  true
}

fn Situation.warms_hot_board(self, warms: [Warmth]) -> Bool {
  for at, reading in @readings {
    if warms[at] > 0 and reading.is_hot() { return true }
  }

  false
}

// Whether these heaters can meet the need of each board that gets any of `warms`.
fn are_within_reach(needs: [Int], warms: [Warmth], heaters: [Heater]) -> Bool {
  claim result == every board, need in needs {
    (warms.get(board) else 0) == 0 or need <= most_cooling(heaters, board)
  }

  for at, need in needs {
    if warms[at] > 0 and need > total_warmth(heaters, at) { return false }
  }

  true
}
