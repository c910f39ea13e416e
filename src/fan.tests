const bedroom = Fan { set: "fan", quiet_limit: 40, min_speed: 20 }

fn conditions(degrees: [Int?], is_quiet_time: Bool) -> Conditions {
  board = Board { name: "top", read: "read", target: 65, critical: 80 }
  readings = degrees.map(now => Reading { board, now: now.map(whole => whole * degree) })
  Conditions { readings, is_quiet: is_quiet_time }
}

fn at(text: Str) -> TimeOfDay { TimeOfDay.parse(text) else panic("that's a time") }

test "the fan follows the board that's nearest to its target" {
  (hottest, by_night, by_day) =
    each((30, 20, 20), (55, 20, 20), (60, 30, 60), (65, 40, 100), (79, 40, 100), (80, 100, 100))
  expect speed(bedroom, conditions([30, hottest], true)) == by_night
  expect speed(bedroom, conditions([hottest, 30], false)) == by_day
}

expect speed(bedroom, conditions([30, none], true)) == 100
expect speed(bedroom, Conditions { ..conditions([30], true), stays_at_limit: true }) == 40

test "the fan ignores a small drop, unless that would keep it over its limit or off its rest" {
  (now, previous, expected) =
    each((60, 34, 34), (60, 35, 30), (60, 28, 30), (64, 41, 38), (50, 22, 20))
  expect speed(bedroom, Conditions { ..conditions([now], true), previous_speed: previous })
    == expected
}

test "quiet hours may run past midnight, and count if any of the time is in them" {
  night = Hours { from: at("22:00"), until: at("07:00") }
  (start, end, expected) = each(
    ("21:58", "21:59", false),
    ("21:59", "22:00", true),
    ("23:59", "00:01", true),
    ("06:59", "07:01", true),
    ("07:00", "07:01", false),
    ("21:00", "08:00", true),
  )
  expect is_quiet(night, at(start), at(end)) == expected
}

test "quiet hours may be in the daytime, or all day" {
  nap = Hours { from: at("13:00"), until: at("15:00") }
  expect is_quiet(nap, at("14:00"), at("14:01")) and not is_quiet(nap, at("23:59"), at("00:01"))
  expect is_quiet(none, at("12:00"), at("12:01"))
}

fn moment(text: Str) -> Moment { time.parse(text) else panic("that's a moment") }

test "a speed that lasts a day or more has to suit quiet hours" {
  night = Hours { from: at("22:00"), until: at("07:00") }
  noon = moment("2027-03-01T12:00:00Z")
  (length, expected) = each((9h, false), (10h, true), (24h, true), (25h, true))
  expect is_quiet_during(night, Zone.new_utc(), noon, noon + length) == expected
}

// The clocks go from 01:00 to 02:00 on March 28, and from 02:00 back to 01:00 on October 31.
test "quiet hours are found when the clocks change" {
  london = zone.parse_posix("GMT0BST,M3.5.0/1,M10.5.0") else panic("that's a zone")
  (start, length, from, until, expected) = each(
    ("2027-03-28T00:59:50Z", 30s, "01:30", "07:00", true),
    ("2027-03-28T00:59:50Z", 30s, "13:00", "15:00", false),
    ("2027-10-31T00:59:50Z", 30s, "22:00", "01:30", true),
    ("2027-10-31T00:59:50Z", 30s, "13:00", "15:00", false),
    ("2027-10-30T23:30:00Z", 2h, "01:45", "07:00", true),
  )
  hours = Hours { from: at(from), until: at(until) }
  expect is_quiet_during(hours, london, moment(start), moment(start) + length) == expected
}

test "quiet hours go by the zone's own time, to the millisecond" (seconds: u32) {
  auckland = zone.parse_posix("NZST-12NZDT,M9.5.0,M4.1.0/3") else panic("that's a zone")
  now = Moment.from_seconds(seconds)
  from = auckland.to_local(now).time
  expect is_quiet_during(Hours { from, until: from.plus(1ms) }, auckland, now, now)
  expect not is_quiet_during(Hours { from: from.plus(1ms), until: from }, auckland, now, now)
}
