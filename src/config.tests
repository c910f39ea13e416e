const example = """
  \{
    "fan": \{"set": "fan", "quiet_limit": 40, "quiet_hours": \{"from": "22:00", "until": "07:00"}},
    "boards": [
      \{"name": "top", "read": "read top", "target": 65, "critical": 80},
      \{"name": "low", "read": "read low", "target": 60, "critical": 75}
    ],
    "jobs": [
      \{"name": "dns", "board": "top", "essential": true},
      \{"name": "backup", "board": "low", "cost": 2,
        "commands": \{"is_running": "a", "pause": "b", "resume": "c"}}
    ],
    "poll_seconds": 0.5
  }
  """

test "a config is read, with defaults for what it leaves out" {
  config = json.decode_strict<Config>(example)
  expect config.poll == 500ms and config.settle == 3m and config.fan.min_speed == 0
  expect config.jobs.map(job => (job.essential, Int(job.cost))) == [(true, 1), (false, 2)]
}

test "an allowance may be anything from nothing to a whole day" {
  (seconds, allowance) = each(("0", 0s), ("1.5", 1500ms), ("86400", 24h))
  config =
    json.decode_strict<Config>(example.replace(`"cost": 2`, "\"allowance_seconds\": {seconds}"))
  expect config.jobs[0].allowance is none and config.jobs[1].allowance == allowance
}

test "a ceiling is the config's, or 5 under critical, or the target if that's higher" {
  (fields, ceiling) = each(
    (`"target": 65, "ceiling": 65`, 65),
    (`"target": 65, "ceiling": 79`, 79),
    (`"target": 65`, 75),
    (`"target": 77`, 77),
  )
  config = json.decode_strict<Config>(example.replace(`"target": 65`, fields))
  expect config.boards[0].excess_over_ceiling(Temperature(ceiling * degree)) == 0
}

test "a kick may be at any speed above 0, and lasts 2 seconds unless the config says otherwise" {
  (fields, speed, kick_time) = each(
    (`"kick_speed": 70`, 70, 2s),
    (`"kick_speed": 1, "kick_seconds": 0.001`, 1, 1ms),
    (`"kick_speed": 100, "kick_seconds": 60`, 100, 1m),
  )
  fan = json.decode_strict<Config>(example.replace(`"set"`, "{fields}, \"set\"")).fan
  expect fan.kick_speed == speed and fan.kick_time_or_default() == kick_time
}

test "a config that makes no sense is refused, with the reason" {
  (before, after, reason) = each(
    (`"name": "low"`, `"name": "top"`, "two boards"),
    (`"name": "dns"`, `"name": "backup"`, "two jobs"),
    (`"board": "top"`, `"board": "side"`, "isn't one of the boards"),
    (`"essential": true`, `"essential": false`, "needs commands"),
    (`"essential": true`, `"esential": true`, "esential"),
    (`"target": 65`, `"target": 80`, "below critical"),
    (`"quiet_limit": 40`, `"quiet_limit": 101`, "0 to 100"),
    (`"quiet_limit": 40`, `"quiet_limit": 40, "min_speed": 41`, "above quiet_limit"),
    (`"set"`, `"kick_speed": 0, "set"`, "kick_speed"),
    (`"set"`, `"kick_speed": 101, "set"`, "kick_speed"),
    (`"set"`, `"kick_speed": 70.5, "set"`, "kick_speed"),
    (`"set"`, `"kick_speed": 70, "kick_seconds": 0, "set"`, "kick_seconds"),
    (`"set"`, `"kick_speed": 70, "kick_seconds": -1, "set"`, "kick_seconds"),
    (`"set"`, `"kick_speed": 70, "kick_seconds": 60.001, "set"`, "at most 60"),
    (`"set"`, `"kick_seconds": 2, "set"`, "kick_seconds needs a kick_speed"),
    (`"07:00"`, `"22:00"`, "are the same"),
    (`"cost": 2`, `"cost": 0`, "cost"),
    (`"cost": 2`, `"allowance_seconds": -1`, "0 to 86400"),
    (`"cost": 2`, `"allowance_seconds": 86400.5`, "0 to 86400"),
    (`"cost": 2`, `"allowance_seconds": 1e30`, "allowance_seconds"),
    (`"essential": true`, `"essential": true, "allowance_seconds": 0`, "an essential job"),
    (`"target": 65`, `"target": 65, "ceiling": 64`, "ceiling has to be"),
    (`"target": 65`, `"target": 65, "ceiling": 80`, "ceiling has to be"),
    (`"target": 65`, `"target": 65, "ceiling": 70.5`, "ceiling"),
    (`"set": "fan"`, `"set": " "`, "blank"),
    ("0.5", "81", "at least 2"),
    ("0.5", "0", "more than 0"),
  )
  var message = ""
  _ = json.decode_strict<Config>(example.replace(before, after)) catch e { message = "{e}" }
  expect message.contains(reason)
}
