// The task that drives the fan.
import tasks
import zone { Zone }
import ./commands
import ./config { Config, Percent }
import ./deadlines { Deadlines, Round }
import ./fan { Conditions, Reading }
import ./kick { Kicker }
import ./sensors { Samples }

// What this task and the one for jobs tell each other.
pub shared port FanState = FanRecord { status, note_asked, note_change, hold_for_jobs }

pub data FanStatus {
  asked: Percent? = none,  // the latest speed, whether or not the fan took it
  at_limit_since: MonotonicTime? = none,
  steady_since: MonotonicTime = MonotonicTime.distant_past(),
  is_held_for_jobs: Bool = false,  // whether the jobs' task wants it kept at its limit
}

pub type FanRecord { latest: FanStatus, limit: Percent = 100 }

pub fn FanRecord.new() -> FanRecord { FanRecord { latest: FanStatus {} } }

fn FanRecord.status(self) -> FanStatus {
  claim result == @latest

  @latest
}

fn FanRecord.hold_for_jobs(edit self, holds: Bool) {
  claim @latest == FanStatus { ..old @latest, is_held_for_jobs: holds }

  @latest.is_held_for_jobs = holds
}

fn FanRecord.note_change(edit self, now: MonotonicTime) {
  claim @latest == FanStatus { ..old @latest, steady_since: now }

  @latest.steady_since = now
}

fn FanRecord.note_asked(edit self, speed: Percent, limit: Percent, now: MonotonicTime) {
  claim @latest.asked == speed and @latest.is_held_for_jobs == old @latest.is_held_for_jobs

  if @latest.asked != speed { @note_change(now) }
  @latest.asked = speed

  // When quiet hours end, the fan gets a new chance before any more jobs are paused.
  if limit > @limit { @latest.at_limit_since = none }
  @limit = limit
  @latest.at_limit_since = if speed >= limit { some(@latest.at_limit_since else now) } else { none }
  sensors.news.wake_all()
}

pub fn has_started() -> Bool { FanState.status().asked is not none }

fn has_alarm(readings: [Reading]) -> Bool { readings.any(reading => reading.is_alarming()) }

spec fn is_quiet_from(shelf: Config, local: Zone, now: Moment) -> Bool {
  fan.is_quiet_during(shelf.fan.quiet_hours, local, now, now + shelf.poll + shelf.timeout * 2)
}

spec fn is_critical_or_unknown(readings: [Reading]) -> Bool {
  any reading in readings {
    not (reading.now is some(now) and now < reading.board.critical * 1000)
  }
}

// All that the fan is allowed to give.
spec fn most_allowed(shelf: Config, readings: [Reading], is_quiet_time: Bool) -> Int {
  if is_quiet_time and not is_critical_or_unknown(readings) { shelf.fan.quiet_limit } else { 100 }
}

// Whether a speed that's chosen now may still be in force during quiet hours. It has to be set,
// last for one poll, and then be replaced.
fn is_quiet(shelf: Config, local: Zone) -> Bool {
  claim last Clock.now returned now and result == is_quiet_from(shelf, local, now)

  now = Clock.now()
  replaced = now + shelf.poll + shelf.timeout * 2
  fan.is_quiet_during(shelf.fan.quiet_hours, local, now, replaced)
}

// Whether the fan has been asked for all that it's allowed to give just now.
pub fn is_asked_for_all(shelf: Config, local: Zone) -> Bool {
  claim last FanState.status returned status
    and if status.asked is some(asked) {
      last sensors.readings(of) returned readings
        and of == shelf
        and last Clock.now returned now
        and result == (asked >= most_allowed(shelf, readings, is_quiet_from(shelf, local, now)))
    } else {
      not result
    }

  asked = FanState.status().asked else return false
  (readings, is_quiet_time) = (sensors.readings(shelf), is_quiet(shelf, local))
  asked >= if has_alarm(readings) { 100 } else { fan.limit(shelf.fan, is_quiet_time) }
}

// Returns whether the fan took the speed. Only a change in that is logged.
fn set(shelf: Config, speed: Percent, was_working: Bool) -> Bool {
  commands.set_fan(shelf.fan, speed, shelf.timeout) catch e {
    if was_working and not tasks.is_canceled() { Log.line("can't set the fan: {e}") }
    return false
  }

  if not was_working {
    Log.line("the fan answers again")
    FanState.note_change(Clock.monotonic())  // It may have been at any speed meanwhile.
  }

  true
}

fn log_alarm(readings: [Reading]) {
  for reading in readings.filter(reading => reading.is_alarming()) {
    state: LogLine = if reading.now is none { "at an unknown temperature" } else { "critical" }
    Log.line("{reading.board.name} is {state}, so the fan goes to full speed")
  }

  if not has_alarm(readings) { Log.line("no board is critical or unknown any more") }
}

spec fn suits(
  shelf: Config,
  speed: Int,
  readings: [Reading],
  is_quiet_time: Bool,
  is_held: Bool,
) -> Bool {
  is_hot = any reading in readings {
    reading.now is some(now) and now > reading.board.target * 1000
  }

  most = most_allowed(shelf, readings, is_quiet_time)
  if is_held or is_hot or is_critical_or_unknown(readings) { speed == most } else { speed <= most }
}

// Sets the fan at each poll, and as soon as an alarm starts or ends or a hold or a kick runs out,
// until the task is canceled. An unchanged speed is sent again, since the board that drives the fan
// may have restarted.
pub fn keep_driving(shelf: Config, local: Zone) {
  // The fan gets what it's due, or more for a kick.
  claim before commands.set_fan(_, sent, _) {
    last fan.speed returned due
      and (sent == due or (shelf.fan.kick_speed is some(kick_speed) and due < sent <= kick_speed))
  }

  // This shelf's fan never gets more than the latest readings and the present hour allow. It gets
  // all of that for a board that's hot, critical or unknown, until no board has been hot for the
  // time to settle, and while the jobs' task asks for it.
  claim before commands.set_fan(target, sent, _) {
    target == shelf.fan
      and last sensors.readings(of) returned readings
      and of == shelf
      and last Clock.now returned now
      and last FanState.status returned status
      and last Samples.last_hot returned last_hot
      and last Clock.monotonic returned instant
      and suits(
        shelf,
        sent,
        readings,
        is_quiet_from(shelf, local, now),
        status.is_held_for_jobs or instant < last_hot + shelf.settle,
      )
  }

  // The readings and the hour are looked up again after every wait.
  claim before commands.set_fan(_, _, _) {
    after wait_for_next_speed returned _ { sensors.readings called and Clock.now called }
      and after set returned _ { sensors.readings called and Clock.now called }
  }

  // The jobs' task is told of just the speeds that are sent.
  claim before commands.set_fan(_, sent, _) {
    last FanState.note_asked(told, _, _) returned _ and told == sent
  }

  claim after FanState.note_asked(told, _, _) returned _ { commands.set_fan(_, told, _) called }

  // No board, job or disk can hold this task up, since it uses none of them.
  claim never uses programs except [commands.set_fan]
  claim never uses files except [commands.set_fan]

  // Otherwise every start would find the boards unknown.
  sensors.wait_for_first_poll(shelf)
  var is_working = true, is_alarmed = false, kicker = Kicker.new(), last_due: Percent? = none
  var next = Deadlines.new()
  while not tasks.is_canceled() {
    readings = sensors.readings(shelf)
    if has_alarm(readings) != is_alarmed { log_alarm(readings) }
    is_alarmed = has_alarm(readings)

    now = Clock.monotonic()
    hold_end = end_of_hold(shelf, now)
    status = FanState.status()
    conditions = Conditions {
      readings,
      is_quiet: is_quiet(shelf, local),
      stays_at_limit: status.is_held_for_jobs or hold_end is not none,
      previous_speed: last_due,
    }

    (due, limit) = (fan.speed(shelf.fan, conditions), fan.limit(shelf.fan, conditions.is_quiet))
    last_due = due
    speed = kicker.speed(shelf.fan, due, limit, now)
    FanState.note_asked(speed, limit, now)
    is_working = set(shelf, speed, is_working)
    finished = Clock.monotonic()
    if is_working { kicker.note_taken(shelf.fan, speed, finished) }

    next.note(Round { started: now, finished, hold_end, kick_end: kicker.end() }, shelf.poll)
    wait_for_next_speed(shelf, next.earliest() - finished, is_alarmed)
  }
}

// If the fan followed a short dip, its time to settle would start again. So it's held at its limit
// until no board has been hot for that long. Returns none if that's so already.
fn end_of_hold(shelf: Config, now: MonotonicTime) -> MonotonicTime? {
  end = Samples.last_hot() + shelf.settle
  if now < end { end } else { none }
}

fn wait_for_next_speed(shelf: Config, longest: Duration, is_alarmed: Bool) {
  _ = sensors.news.wait_until(longest, () => has_alarm(sensors.readings(shelf)) != is_alarmed)
}

// Leaves the fan at a speed that suits every hour, since nothing will change it from here on.
// Returns whether it took that speed.
pub fn park(shelf: Config) -> Bool {
  claim before commands.set_fan(target, sent, _) {
    target == shelf.fan
      and last sensors.readings(of) returned readings
      and of == shelf
      and sent == if is_critical_or_unknown(readings) { 100 } else { shelf.fan.quiet_limit }
  }

  claim commands.set_fan called
  claim result == (commands.set_fan returned _)

  conditions = Conditions {
    readings: sensors.readings(shelf),
    is_quiet: true,
    stays_at_limit: true,
  }

  set(shelf, fan.speed(shelf.fan, conditions), true)
}
