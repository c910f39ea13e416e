// Decides how fast the fan should turn.
import time { TimeOfDay }
import ./config { Board, Fan, Hours, Percent }
import ./temperature { Temperature, degree }

// The fan speeds up over this range below a board's target, and reaches its limit at the target.
const ramp = 10 * degree

// The fan ignores a smaller drop than this, so that a noisy sensor doesn't make it waver.
const least_drop = 5

// What's known of a board. Its temperature is none if it's unknown.
pub data Reading { board: Board, now: Temperature? }

pub fn Reading.is_critical(self) -> Bool { @now is some(now) and @board.is_critical(now) }
pub fn Reading.is_alarming(self) -> Bool { @now is none or @is_critical() }
pub fn Reading.is_hot(self) -> Bool { @now is some(now) and @board.is_hot(now) }

// Whether `at` comes at or after `from` and before `until`, on a clock that wraps at midnight.
fn is_between(at: TimeOfDay, from: TimeOfDay, until: TimeOfDay) -> Bool {
  if from <= until { from <= at and at < until } else { at >= from or at < until }
}

// Whether any of the time from `start` to `end` is quiet. A speed stays until the next one is set,
// so it has to suit all of that time.
pub fn is_quiet(hours: Hours?, start: TimeOfDay, end: TimeOfDay) -> Bool {
  claim if hours is some(quiet) {
    every at: TimeOfDay {
      is_in_span = if start <= end { start <= at and at <= end } else { at >= start or at <= end }
      is_in_hours = if quiet.from < quiet.until {
        quiet.from <= at and at < quiet.until
      } else {
        not (quiet.until <= at and at < quiet.from)
      }

      if is_in_span and is_in_hours { result }
    }
  }

  quiet = hours else return true
  is_between(start, quiet.from, quiet.until)
    or is_between(end, quiet.from, quiet.until)
    or is_between(quiet.from, start, end)
}

// The most that the fan may do while no board is alarming.
pub fn limit(fan: Fan, is_quiet_time: Bool) -> Percent {
  if is_quiet_time { fan.quiet_limit } else { 100 }
}

pub data Conditions {
  readings: List<Reading>,
  is_quiet: Bool,
  // The fan should give all that it may even to a cool shelf, as when jobs are paused.
  holds_at_limit: Bool = false,
  previous_speed: Percent? = none,
}

pub fn speed(fan: Fan, conditions: Conditions) -> Percent {
  // The fan exceeds its quiet limit only when a board is critical or unknown.
  claim if conditions.is_quiet and result > fan.quiet_limit {
    any reading in conditions.readings {
      not (reading.now is some(now) and now < reading.board.critical * 1000)
    }
  }

  // Such a board always gets the whole fan.
  claim every reading in conditions.readings {
    (reading.now is some(now) and now < reading.board.critical * 1000) or result == 100
  }

  // A board that's over its target gets all that the hour allows.
  claim every reading in conditions.readings {
    if reading.now is some(now) and now > reading.board.target * 1000 {
      result >= if conditions.is_quiet { fan.quiet_limit } else { 100 }
    }
  }

  if conditions.readings.any(reading => reading.is_alarming()) { return 100 }
  most = limit(fan, conditions.is_quiet)
  if conditions.holds_at_limit or conditions.readings.any(reading => reading.is_hot()) {
    return most
  }

  wanted = on_ramp(conditions.readings, fan.min_speed, most)
  previous = conditions.previous_speed else return wanted
  is_small_drop = fan.min_speed < wanted < previous and previous - wanted < least_drop
  if is_small_drop and previous <= most { previous } else { wanted }
}

// The speed that the board nearest to its target calls for.
fn on_ramp(readings: [Reading], least: Percent, most: Percent) -> Percent {
  require least <= most
  claim least <= result <= most

  var climbed = 0
  for reading in readings {
    if reading.now is some(now) { climbed = max(climbed, ramp + reading.board.excess(now)) }
  }

  least + (most - least) * min(climbed, ramp) / ramp
}
