// The task that pauses and resumes jobs. It decides when to plan, and carries the plans out.
import cores
import tasks
import zone { Zone }
import ./commands { Answers }
import ./config { Config, Job }
import ./fan_control { FanState }
import ./fan { Reading }
import ./ledger { Meter }
import ./pauses { Pauses }
import ./planner { Heater, Plan, Situation, Waiter }
import ./sensors
import ./store { Store, time_to_save_on_exit }
import ./trial { Snapshot, Trial }
import ./warmth { History, Learner, Lesson }

// That's ample on an ordinary shelf. If it isn't, a critical board gets the older estimates.
const time_to_fit_in_emergency = 1s

pub type JobControl {
  pub readonly shelf: Config,
  local: Zone,
  store: Store,
  pub readonly pauses: Pauses,
  meter: Meter,
  learner: Learner,
  // The latest plan, until its result has been seen.
  trial: Trial? = none,
  last_change: MonotonicTime = MonotonicTime.distant_past(),
  // When each job last refused to pause or to stay paused.
  refusals: Map<Text, MonotonicTime> = Map(),
  // The jobs that gave no answer when they were last asked.
  silent: Set<Text> = Set(),
}

// No job that's owed a resume has been forgotten, whether it was paused before or since, and no
// other job has joined them.
pub spec fn keeps_track(earlier: JobControl, now: JobControl) -> Bool {
  now.shelf == earlier.shelf
    and pauses.are_all_owed(now.pauses.holds)
    and (every name, _ in now.pauses.holds { earlier.may_resume(name) })
    and every name, _ in earlier.pauses.holds {
      now.pauses.holds.has(name) or commands.resume(_, name) returned _
    }
}

// The config has the job, not marked essential, and it has said that it's running.
pub spec fn may_pause(shelf: Config, job: Job) -> Bool {
  shelf.jobs.has(job) and not job.essential and commands.expect_running(job, _) returned _
}

spec fn JobControl.may_resume(self, name: Text) -> Bool {
  @pauses.holds.has(name) or pauses.is_ours(name)
}

pub fn JobControl.load(shelf: Config, local: Zone, state: Store) -> JobControl {
  JobControl {
    shelf,
    local,
    store: state,
    meter: Meter.load(state, local, shelf.jobs),
    learner: Learner.new(shelf, History.load(state)),
    // This is last, so that no failure can drop the jobs that it finds.
    pauses: Pauses.load(state),
  }
}

fn has_hot(readings: [Reading]) -> Bool { readings.any(reading => reading.is_hot()) }
fn has_critical(readings: [Reading]) -> Bool { readings.any(reading => reading.is_critical()) }

// Whether a board is critical, and the fan has already been asked for everything.
fn is_emergency(readings: [Reading]) -> Bool {
  has_critical(readings) and FanState.status().asked == 100
}

// Takes a turn at each poll, and as soon as an emergency starts or a settled shelf turns hot, until
// the task is canceled.
pub fn JobControl.keep_governing(edit self) {
  claim before commands.pause(job, _) { may_pause(old @shelf, job) }
  claim before commands.resume(of, name) { of == old @shelf and (old self).may_resume(name) }
  claim keeps_track(old self, self)

  @resume_due()  // What the last run left paused shouldn't wait for the first poll.
  _ = sensors.news.wait_until(forever, () => fan_control.has_started())
  while not tasks.is_canceled() {
    invariant keeps_track(old self, self)

    @resume_due()
    if @learner.is_fit_due { @refit() }
    readings = sensors.readings(@shelf)
    was_emergency = is_emergency(readings)
    if was_emergency or (@has_work(readings) and @is_settled()) { @replan(readings) }
    FanState.hold_for_jobs(@needs_fan_at_limit())
    @count_lost_time()
    if not tasks.is_canceled() { @meter.save_if_due() }

    _ = sensors.news.wait_until(@shelf.poll, () => {
      latest = sensors.readings(@shelf)
      (not was_emergency and is_emergency(latest))
        or (not has_hot(readings) and has_hot(latest) and @is_settled())
    })
  }
}

// Returns whether every job that the governor paused is running again, and its lost time is saved.
pub fn JobControl.finish(edit self) -> Bool {
  claim every name, _ in (old @pauses).holds { pauses.is_dealt_with(name, result) }

  @count_lost_time()
  are_resumed = @pauses.resume_all(@shelf)
  @count_lost_time()
  tasks.limit_waits(time_to_save_on_exit, () => @meter.save()) and are_resumed
}

fn JobControl.is_busy(self) -> Bool { @pauses.has_waiting_jobs() or @trial is not none }

fn JobControl.has_work(self, readings: [Reading]) -> Bool { @is_busy() or has_hot(readings) }

// A pause that failed may still have cooled the shelf for a moment. If the fan followed that dip,
// the next job would have to wait for it to settle again.
fn JobControl.needs_fan_at_limit(self) -> Bool {
  now = Clock.monotonic()
  @is_busy() or @refusals.any((_, refused) => now - refused < @shelf.settle)
}

// Whether the fan at its limit, and the last plan, have both had time to take effect.
fn JobControl.is_settled(self) -> Bool {
  at_limit_since = FanState.status().at_limit_since else return false
  Clock.monotonic() - max(at_limit_since, @last_change) >= @shelf.settle
}

fn JobControl.resume_due(edit self) {
  @count_lost_time()
  paused_before = @pauses.paused().size
  @pauses.resume_due(@shelf)
  if @pauses.paused().size != paused_before { @note_change() }
}

fn JobControl.count_lost_time(edit self) { @meter.count(@pauses.paused()) }

fn JobControl.note_change(edit self) {
  @last_change = Clock.monotonic()
  @count_lost_time()
}

// This is the planner's answer for the latest readings.
spec fn is_up_to_date(plan: Plan, shelf: Config) -> Bool {
  last sensors.readings(of) returned latest
    and of == shelf
    and ((any planner.plan(_, situation) returned chosen {
      chosen == plan and situation.readings == latest
    })
      or any planner.plan_without_pauses(_, situation) returned chosen {
        chosen == plan and situation.readings == latest
      })
}

// The shelf has been found to have settled since those readings came in. Only pauses for a critical
// board don't wait for that.
spec fn has_waited(plan: Plan, cause: [Reading]) -> Bool {
  was_critical = any reading in cause {
    reading.now is some(now) and now >= reading.board.critical * 1000
  }

  (was_critical and plan.resume is none)
    or (last JobControl.is_settled returned true
      and after sensors.readings returned _ { JobControl.is_settled called })
}

// `cause` is the readings that call for a plan. They end any trial, before the fan changes them.
fn JobControl.replan(edit self, cause: [Reading]) {
  claim before JobControl.carry_out(_, plan) {
    is_up_to_date(plan, old @shelf) and has_waited(plan, cause)
  }

  // The readings are looked up after the jobs have answered and any lesson has been learned.
  claim before JobControl.carry_out(_, _) {
    after commands.ask_jobs returned _ { sensors.readings called }
      and after JobControl.learn returned _ { sensors.readings called }
  }

  claim before commands.resume(of, name) { of == old @shelf and (old self).may_resume(name) }
  claim before commands.pause(job, _) { may_pause(old @shelf, job) }

  claim keeps_track(old self, self)

  fan_steady_since = FanState.status().steady_since
  running = @ask_which_run() else return
  snapshot = Snapshot {
    readings: cause,
    running: Set.of(running.map(job => Text(job.name))),
    fan_steady_since,
  }

  @end_trial(snapshot)
  @doubt_pauses(running)
  @plan_with_pauses(running, snapshot) catch e {
    if tasks.is_canceled() { return }
    Log.line("can't record a pause, so no job is paused: {e}")
    @plan_without_pauses(running, snapshot)
  }
}

// Logs the jobs that have stopped answering. Returns none if the exit cut the questions short.
fn JobControl.ask_which_run(edit self) -> List<Job>? {
  Answers { running, silent } = commands.ask_jobs(@shelf)
  if tasks.is_canceled() { return none }
  @silent.retain(name => silent.any(job => job.name == name))
  for job in silent { note_silence(edit @silent, job) }
  running
}

// A question that the exit cut short isn't the job's fault.
fn note_silence(edit silent: Set<Text>, job: Job) {
  if silent.has(job.name) or tasks.is_canceled() { return }
  silent.add(job.name)
  Log.line("no answer from {job.name}")
}

fn JobControl.end_trial(edit self, after: Snapshot) {
  if @trial.take()?.lesson(after, @shelf.settle) is some(lesson) { @learn(lesson) }
}

fn JobControl.learn(edit self, lesson: Lesson) {
  @learner.add(@shelf, lesson)
  @learner.history.save(@store) catch e { Log.line("can't save what was learned: {e}") }
  @refit()
}

// On a large shelf the fit can take minutes. Meanwhile the fan and the readings go on, and it gives
// way to an emergency.
fn JobControl.refit(edit self) {
  (shelf, history) = (@shelf, @learner.history)
  fitted = tasks.cancel_when(
    () => cores.compute(() => history.estimates(shelf)),
    () => {
      _ = sensors.news.wait_until(forever, () => is_emergency(sensors.readings(shelf)))
      _ = tasks.sleep(time_to_fit_in_emergency)
    },
  )

  @learner.note_fit(fitted else return)
}

fn JobControl.doubt_pauses(edit self, running: [Job]) {
  claim every name: Text { @pauses.holds.has(name) == (old @pauses).holds.has(name) }

  for job in running {
    if @pauses.holds.get(job.name) is some(:kept(_)) {
      Log.line("{job.name} is running, though it was paused, so it's left alone for a turn")
      @pauses.doubt(job.name)
      @refusals[job.name] = Clock.monotonic()
    }
  }
}

// If the pauses can't be recorded, it fails and changes no job.
fn JobControl.plan_with_pauses(edit self, running: [Job], cause: Snapshot) {
  claim before JobControl.carry_out(_, plan) {
    is_up_to_date(plan, old @shelf) and has_waited(plan, cause.readings)
  }

  claim before commands.pause(job, _) { running.has(job) and not job.essential }
  claim before commands.resume(of, name) { of == old @shelf and (old self).may_resume(name) }
  claim keeps_track(old self, self)

  situation = @latest_situation(running, cause)

  // The search can be long, and mustn't hold up the fan.
  shelf = @shelf
  plan = cores.compute(() => planner.plan(shelf, situation)) else return
  prove every job in plan.pause { not job.essential }
  prove every job in plan.pause { running.has(job) }
  @try_plan(plan, situation.readings, cause)
}

// A job that needs no pauses may still resume. The failed save took time, so this looks again.
fn JobControl.plan_without_pauses(edit self, running: [Job], cause: Snapshot) {
  claim before JobControl.carry_out(_, plan) {
    is_up_to_date(plan, old @shelf) and has_waited(plan, cause.readings)
  }

  claim before commands.pause(job, _) { running.has(job) and not job.essential }
  claim before commands.resume(of, name) { of == old @shelf and (old self).may_resume(name) }
  claim keeps_track(old self, self)

  situation = @latest_situation(running, cause)
  shelf = @shelf
  plan = cores.compute(() => planner.plan_without_pauses(shelf, situation)) else return
  @try_plan(plan, situation.readings, cause) catch _ { panic("only a pause has to be recorded") }
}

fn JobControl.latest_situation(edit self, running: [Job], cause: Snapshot) -> Situation {
  claim every heater in result.running { running.has(heater.job) }

  @count_lost_time()  // A paused job may have become spent since the last count.
  @situation(sensors.readings(@shelf), running, has_critical(cause.readings))
}

fn JobControl.situation(
  self,
  readings: [Reading],
  running: [Job],
  was_critical: Bool,
) -> Situation {
  claim result.readings == readings and every heater in result.running { running.has(heater.job) }

  now = Clock.monotonic()
  time_off = if has_critical(readings) { @shelf.settle } else { max(@shelf.turn, @shelf.settle) }
  available = running.filter(job => {
    has_just_refused = @refusals.get(job.name) is some(refused) and now - refused < time_off
    not has_just_refused and not @pauses.holds.has(job.name)
  })

  spent = @meter.spent()
  waiting = @shelf.jobs.filter_map(job => {
    some(:kept(since)) = @pauses.holds.get(job.name) else return none

    // Its resume would share a plan with the urgent pauses, and make them wait for a settled shelf.
    if was_critical and spent.has(job.name) { return none }
    Waiter { heater: @heater(job), waited: now - since }
  })

  // Among like jobs, the one that has lost the least today is the next to be paused.
  lost = Map.of(available, job => (copy job.name, @meter.lost_today(job.name)))
  Situation {
    readings,
    running: available.sorted_by(job => lost[job.name]).map(job => @heater(job)),
    waiting,
    spent,
  }
}

fn JobControl.heater(self, job: Job) -> Heater {
  Heater { job, warms: @learner.estimates.of(@shelf, job) }
}

// Carries out a plan that was made for `readings`, unless it has to wait for the shelf to settle.
// A change to a settled shelf starts a trial.
fn JobControl.try_plan(edit self, plan: Plan, readings: [Reading], cause: Snapshot) {
  proved require every job in plan.pause { not job.essential }
  claim before commands.pause(job, _) { plan.pause.has(job) }

  started = Clock.monotonic()
  was_settled = @is_settled()
  is_urgent = has_critical(cause.readings) and plan.resume is none
  if not was_settled and not is_urgent { return }
  @carry_out(plan)
  if was_settled and @last_change >= started {
    @trial = Trial { before: Snapshot { ..cause, readings }, plan, started }
  }
}

// If the pauses can't be recorded, it fails and changes no job.
fn JobControl.carry_out(edit self, plan: Plan) {
  proved require every job in plan.pause { not job.essential }

  claim keeps_track(old self, self)

  claim before commands.pause(job, _) { plan.pause.has(job) }
  claim before commands.resume(of, name) { of == old @shelf and (old self).may_resume(name) }

  // The fan has just been found to be asked for all that it may give, and is held there.
  claim before Pauses.pause(_, _, _, _) {
    last fan_control.is_asked_for_all(shelf, local) returned true
      and shelf == old @shelf
      and identical(local, old @local)
      and last FanState.hold_for_jobs(holds) returned _
      and holds
  }

  // No job's wait ends while a board is critical, however long the plan and its pauses took.
  claim before Pauses.end(_, _) {
    last sensors.readings(of) returned latest
      and of == old @shelf
      and after Pauses.pause returned _ { sensors.readings called }
      and every reading in latest {
        if reading.now is some(now) { now < reading.board.critical * 1000 }
      }
  }

  if not plan.pause.is_empty() {
    // While the plan was being made, the fan may have slowed down or been allowed to give more.
    if not fan_control.is_asked_for_all(@shelf, @local) { return }
    FanState.hold_for_jobs(true)
    outcomes = @pauses.pause(plan.pause, @meter.spent(), @shelf.timeout)
    for at, job in plan.pause {
      match outcomes[at] {
        :refused => @refusals[job.name] = Clock.monotonic()
        :no_answer => note_silence(edit @silent, job)
        :paused | :not_running => {}
      }
    }

    paused = plan.pause.count(job => @pauses.holds.get(job.name) is some(:kept(_)))
    if paused > 0 { @note_change() }
    if paused < plan.pause.size { return }
  }

  if plan.resume is some(job) and not has_critical(sensors.readings(@shelf)) {
    @pauses.end(job.name)
    @resume_due()
  }
}
