fn berlin() -> Zone {
  zone.parse_posix("CET-1CEST,M3.5.0,M10.5.0/3") else panic("that's a zone")
}

fn moment(text: Str) -> Moment { time.parse(text) else panic("that's a time") }
fn date(text: Str) -> Date { Date.parse(text) else panic("that's a date") }

test "a pause is split at local midnight, even where a day has 25 hours" {
  var ledger = Ledger {}
  ledger.charge(
    "a",
    moment("2027-10-30T23:50:00+02:00"),
    moment("2027-11-01T00:05:00+01:00"),
    berlin(),
  )
  days: [Str] = ["2027-10-29", "2027-10-30", "2027-10-31", "2027-11-01"]
  expect days.map(day => ledger.lost(date(day), "a")) == [0s, 10m, 25h, 5m]
  expect ledger.lost(date("2027-10-31"), "b") == 0s
}

test "a clock that goes back across midnight loses nothing" {
  st_johns = zone.parse_posix("NST3:30NDT,M3.2.0/0:01,M11.1.0/0:01") else panic("that's a zone")
  var ledger = Ledger {}
  start = moment("2027-11-06T23:30:00-03:30")
  ledger.charge("a", start, start + 10s, st_johns)
  expect ledger.lost(date("2027-11-06"), "a") == 10s
}

test "the days add up to the time that was charged" (spans: List<(u16, u16)>) {
  var ledger = Ledger {}, expected = 0s
  for (offset, length) in spans {
    start = moment("2027-03-01T00:00:00Z") + 1m * offset
    ledger.charge("a", start, start + 3s * length, berlin())
    expected += 3s * length
  }

  var total = 0s
  for day, _ in ledger.lost_ms { total += ledger.lost(day, "a") }
  expect total == expected
}
