// Which waiting job resumes next, and how it gets the room.
part of planner

// Before its turn, a job resumes only if it leaves this much room under each target. Otherwise a
// noisy sensor would have it paused again at once.
const resume_margin = 2 * degree

// A turn that no other job can make room for has to stay this far below critical.
const critical_margin = 5 * degree

// An estimate may be wrong, and only running the job can correct it.
const longest_wait_on_an_estimate = 24h

// How a waiting job would get the room to resume.
type Room =
  // For a job that isn't spent:
  | spare            // It fits as the shelf is.
  | stand_ins        // Others that aren't spent keep its boards at their targets.
  | over_target      // Nothing can stand in for it, so it runs warm until the next plan.
  // For a spent job:
  | under_ceiling    // Jobs that aren't spent can make any room that it needs.
  | spent_stand_ins  // Spent ones have to stand in too.
  | over_ceiling     // It runs over a ceiling until the next plan.

// A waiting job that could resume now.
data Turn { waiter: Waiter, is_due: Bool, room: Room }

// The order of turns. Only one job resumes at a time, so that the shelf shows its effect before the
// next one does. It's the first spent job that gives way to no other, or else the one that has
// waited longest.
fn Situation.next_turn(self, shelf: Config) -> Turn? {
  claim if result is some(turn) { @waiting.has(turn.waiter) and @is_turn(shelf, turn) }

  // A job that can resume is passed only before its turn, by a spent one that needs no spent help.
  claim every other in @waiting {
    if @is_ready(shelf, other) {
      result is some(turn)
        and (turn.waiter.waited >= other.waited
          or (turn.room is :under_ceiling and not is_due(shelf, other)))
    }
  }

  // Such a spent job is passed only by another, or for a longer wait that's owed its turn.
  claim every waiter in @waiting {
    job = waiter.heater.job
    if @spent.has(job.name) and @has_room_for(waiter.heater) and is_safe_to_try(job, @readings) {
      (result is some(turn) and @spent.has(turn.waiter.heater.job.name))
        or any other in @waiting { other.waited > waiter.waited and @is_owed_turn(shelf, other) }
    }
  }

  if @readings.any(reading => reading.is_critical()) { return none }
  queue = @queue()
  var ahead = List<Turn>()
  for at, waiter in queue {
    invariant @are_turns_among(shelf, ahead, queue[..at])

    turn = @turn_of(shelf, waiter) else continue
    kind = @kind_of(waiter.heater.job)
    if kind is :spent and not ahead.any(other => turn.gives_way_to(other)) { return turn }
    ahead.push(turn)

    // Any spent job after this one has waited less, and would give way to it.
    if kind is :unspent and turn.is_due { break }
  }

  copy ahead.first()
}

// The longest wait is first. Among jobs that have waited equally long, the spent ones come first.
fn Situation.queue(self) -> List<Waiter> {
  claim is_permutation(result, @waiting)
  claim every at, waiter in result {
    every earlier in result[..at] {
      earlier.waited >= waiter.waited
        and (earlier.waited > waiter.waited
          or @spent.has(earlier.heater.job.name)
          or not @spent.has(waiter.heater.job.name))
    }
  }

  @waiting.sorted_by(waiter => (-waiter.waited, @kind_of(waiter.heater.job) is :unspent))
}

// A spent job may pass one that has waited longer, but only before that job's turn has come, and
// only if jobs that aren't spent can make its room. Otherwise spent jobs that take turns with each
// other could take every plan.
fn Turn.gives_way_to(self, other: Turn) -> Bool {
  other.waiter.waited > @waiter.waited and (other.is_due or @room is not :under_ceiling)
}

// Returns none if the job has to go on waiting.
fn Situation.turn_of(self, shelf: Config, waiter: Waiter) -> Turn? {
  proved require every reading in @readings { not reading.is_critical() }
  claim (result is not none) == @is_ready(shelf, waiter)
  claim if result is some(turn) { turn.waiter == waiter and @is_turn(shelf, turn) }

  job = waiter.heater.job
  if is_board_unknown(job, @readings) { return none }
  has_turn = is_due(shelf, waiter)
  room = try match @kind_of(job) {
    :unspent => @room_for_unspent(waiter, has_turn)
    :spent => @room_for_spent(waiter, has_turn)
  }

  Turn { waiter, is_due: has_turn, room }
}

fn Situation.room_for_unspent(self, waiter: Waiter, has_turn: Bool) -> Room? {
  proved require not @spent.has(waiter.heater.job.name)
  proved require is_safe_to_try(waiter.heater.job, @readings)
  claim (result is not none) == can_resume(waiter, has_turn, @readings, @candidates(:unspent))
  claim if result is some(room) { @offers_room(waiter, room) }

  warms = waiter.heater.warms
  if @leaves_under(warms, board => board.target * degree - resume_margin) { return :spare }
  if not has_turn { return none }
  if @warms_hot_board(warms) and not is_overdue(waiter, has_turn) { return none }
  if are_within_reach(@target_needs(warms), warms, @on_offer(:unspent)) { return :stand_ins }
  is_safe = @leaves_under(warms, board => board.critical * degree - critical_margin)
  if is_safe or is_overdue(waiter, has_turn) { :over_target } else { none }
}

fn Situation.room_for_spent(self, waiter: Waiter, has_turn: Bool) -> Room? {
  proved require @spent.has(waiter.heater.job.name) and is_safe_to_try(waiter.heater.job, @readings)
  claim (result is not none) == @can_resume_spent(waiter, has_turn)
  claim if result is some(room) { @offers_room(waiter, room) }

  warms = waiter.heater.warms
  needs = @ceiling_needs(warms)
  if are_within_reach(needs, warms, []) { return :under_ceiling }
  if not has_turn { return none }
  if are_within_reach(needs, warms, @on_offer(:spent)) { return :spent_stand_ins }
  if is_overdue(waiter, has_turn) { :over_ceiling } else { none }
}

// Resumes the job, and pauses those that make its room. For a spent job, the pauses include any
// that the shelf needs without it. Any other job has to wait until those have been made.
fn Situation.plan_for(self, turn: Turn) -> Plan {
  proved require @offers_room(turn.waiter, turn.room)
  claim result.resume == turn.waiter.heater.job and @are_on_offer(result.pause)
  claim {
    (heater, jobs) = (turn.waiter.heater, result.pause)
    if @spent.has(heater.job.name) {
      @is_relieved_by(jobs, :unspent)
        and @is_relieved_by(jobs, :spent)
        and @has_cause_to_pause(jobs, heater.warms)
        and (turn.waiter.waited >= 24h or @keeps_ceilings(jobs, heater))
    } else {
      (every job in jobs { not @spent.has(job.name) })
        and (jobs.is_empty() or makes_room(@candidates(:unspent), jobs, heater, @readings))
    }
  }

  Heater { job, warms } = turn.waiter.heater
  targets = @target_needs(warms)
  pause = match turn.room {
    :spare | :over_target => List<Job>()
    :stand_ins => cheapest_jobs(@on_offer(:unspent), :unspent, targets)
    :under_ceiling | :spent_stand_ins => @pauses_for(targets, @ceiling_needs(warms))
    // No spent job stands in for this.
    :over_ceiling => @pauses_for(targets, @ceiling_needs(no_warmth(@readings)))
  }

  Plan { pause, resume: job }
}

// A job that would have stand-ins doesn't run over the target in place of that, since no pause
// could end its turn. A spent one needs only room under its ceilings.
fn Situation.awaits_stand_ins(self, shelf: Config, waiter: Waiter) -> Bool {
  claim not (result and @needs_no_pause(shelf, waiter))

  Heater { job, warms } = waiter.heater
  if @kind_of(job) is :spent or is_overdue(waiter, is_due(shelf, waiter)) { return false }
  needs = @target_needs(warms)
  not are_within_reach(needs, warms, []) and are_within_reach(needs, warms, @on_offer(:unspent))
}

// The cheapest job waits a whole turn, and one that costs three times as much waits a third of it.
fn is_due(shelf: Config, waiter: Waiter) -> Bool {
  cost = waiter.heater.job.cost
  costs = shelf.jobs.filter_map(job => if job.essential { none } else { some(job.cost) })
  waiter.waited * cost >= shelf.turn * (costs.min() else cost)
}

fn is_overdue(waiter: Waiter, has_turn: Bool) -> Bool {
  has_turn and waiter.waited >= longest_wait_on_an_estimate
}

// A neighbor that's unknown may be gone for good, so only a job's own board holds it back.
fn is_board_unknown(job: Job, readings: [Reading]) -> Bool {
  readings.any(reading => reading.now is none and reading.board.name == job.board)
}
