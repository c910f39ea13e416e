// Decides how fast the fan should turn.
import time { TimeOfDay }
import zone { OffsetSeconds, Zone }
import ./config { Board, Fan, Hours, Percent }
import ./temperature { Temperature, degree }

// The fan speeds up over this range below a board's target, and reaches its limit at the target.
const ramp = 10 * degree

// The fan ignores a smaller drop than this, so that a noisy sensor doesn't make it waver.
const least_drop = 5

const ms_per_day = 86_400_000

// What's known of a board. Its temperature is none if it's unknown.
pub data Reading { board: Board, now: Temperature? }

pub fn Reading.is_critical(self) -> Bool { @now is some(now) and @board.is_critical(now) }
pub fn Reading.is_alarming(self) -> Bool { @now is none or @is_critical() }
pub fn Reading.is_hot(self) -> Bool { @now is some(now) and @board.is_hot(now) }

// Whether `at` comes at or after `from` and before `until`, on a clock that wraps at midnight.
fn is_between(at: TimeOfDay, from: TimeOfDay, until: TimeOfDay) -> Bool {
  if from <= until { from <= at and at < until } else { at >= from or at < until }
}

pub spec fn is_in_hours(hours: Hours?, at: TimeOfDay) -> Bool {
  quiet = hours else return true
  if quiet.from < quiet.until {
    quiet.from <= at and at < quiet.until
  } else {
    not (quiet.until <= at and at < quiet.from)
  }
}

spec fn is_in_span(at: TimeOfDay, start: TimeOfDay, end: TimeOfDay) -> Bool {
  if start <= end { start <= at and at <= end } else { at >= start or at <= end }
}

// Whether any of the time from `start` to `end` is quiet.
fn is_quiet(hours: Hours?, start: TimeOfDay, end: TimeOfDay) -> Bool {
  claim result == any at: TimeOfDay { is_in_span(at, start, end) and is_in_hours(hours, at) }

  quiet = hours else return true
  is_between(start, quiet.from, quiet.until)
    or is_between(end, quiet.from, quiet.until)
    or is_between(quiet.from, start, end)
}

// Whether quiet hours touch the time from `start` to `end`. A speed stays until the next one is
// set, so it has to suit all of that time. If the clocks change in it, it's read by both of them.
pub fn is_quiet_during(hours: Hours?, local: Zone, start: Moment, end: Moment) -> Bool {
  proved require start <= end

  // No quiet moment is missed, unless the clocks change twice in this time.
  claim every at: Moment {
    offset = local.offset_at(at).seconds
    is_usual = offset == local.offset_at(start).seconds or offset == local.offset_at(end).seconds
    if start <= at <= end and is_usual and is_in_hours(hours, clock_time(at.ms(), offset)) {
      result
    }
  }

  // The fan isn't held back at any other time.
  claim if result {
    any ms in start.ms()..=end.ms() {
      is_in_hours(hours, clock_time(ms, local.offset_at(start).seconds))
        or is_in_hours(hours, clock_time(ms, local.offset_at(end).seconds))
    }
  }

  is_quiet_by_clock(hours, local.offset_at(start).seconds, start.ms(), end.ms())
    or is_quiet_by_clock(hours, local.offset_at(end).seconds, start.ms(), end.ms())
}

// What a clock that's `offset` seconds ahead of UTC shows, `ms` after the start of 1970.
pub spec fn clock_time(ms: SafeInt, offset: OffsetSeconds) -> TimeOfDay {
  TimeOfDay.from_ms_since_midnight(ms + offset * 1000)
}

fn is_quiet_by_clock(hours: Hours?, offset: OffsetSeconds, start: SafeInt, end: SafeInt) -> Bool {
  proved require start <= end
  claim result == any ms in start..=end { is_in_hours(hours, clock_time(ms, offset)) }

  first = TimeOfDay.from_ms_since_midnight(start + offset * 1000)
  last = TimeOfDay.from_ms_since_midnight(end + offset * 1000)

  // Each moment's time of day is in the span, and each time in the span is some moment's.
  prove every ms in start..=end {
    end - start >= ms_per_day or is_in_span(clock_time(ms, offset), first, last)
  }

  prove every at: TimeOfDay {
    if end - start >= ms_per_day or is_in_span(at, first, last) {
      any ms in start..=end { clock_time(ms, offset) == at }
    }
  } by {
    spec ms = start + (at.ms_since_midnight() - first.ms_since_midnight()).floor_mod(ms_per_day)
    prove ms <= end and clock_time(ms, offset) == at
  }

  end - start >= ms_per_day or is_quiet(hours, first, last)
}

// The most that the fan may do while no board is alarming.
pub fn limit(fan: Fan, is_quiet_time: Bool) -> Percent {
  if is_quiet_time { fan.quiet_limit } else { 100 }
}

pub data Conditions {
  readings: List<Reading>,
  is_quiet: Bool,
  // The fan should give all that it may even to a cool shelf, for paused jobs or through a dip.
  stays_at_limit: Bool = false,
  previous_speed: Percent? = none,
}

pub fn speed(fan: Fan, conditions: Conditions) -> Percent {
  // The fan exceeds its quiet limit only when a board is critical or unknown.
  claim if conditions.is_quiet and result > fan.quiet_limit {
    any reading in conditions.readings {
      not (reading.now is some(now) and now < reading.board.critical * 1000)
    }
  }

  // Such a board always gets the whole fan.
  claim every reading in conditions.readings {
    (reading.now is some(now) and now < reading.board.critical * 1000) or result == 100
  }

  // A board that's over its target gets all that the hour allows.
  claim every reading in conditions.readings {
    if reading.now is some(now) and now > reading.board.target * 1000 {
      result >= if conditions.is_quiet { fan.quiet_limit } else { 100 }
    }
  }

  if conditions.readings.any(reading => reading.is_alarming()) { return 100 }
  most = limit(fan, conditions.is_quiet)
  if conditions.stays_at_limit or conditions.readings.any(reading => reading.is_hot()) {
    return most
  }

  wanted = on_ramp(conditions.readings, fan.min_speed, most)
  previous = conditions.previous_speed else return wanted
  is_small_drop = fan.min_speed < wanted < previous and previous - wanted < least_drop
  if is_small_drop and previous <= most { previous } else { wanted }
}

// The speed that the board nearest to its target calls for.
fn on_ramp(readings: [Reading], least: Percent, most: Percent) -> Percent {
  require least <= most
  claim least <= result <= most

  var climbed = 0
  for reading in readings {
    if reading.now is some(now) { climbed = max(climbed, ramp + reading.board.excess(now)) }
  }

  least + (most - least) * min(climbed, ramp) / ramp
}
