#!/bin/sh
# Tries kicks with real processes.
. "$(dirname "$0")/helpers.sh"

# configure_kick KICK_FIELDS [TIMING]
configure_kick() {
  configure "$(fan 'test ! -e unwired && echo $SPEED >> speeds' '"quiet_limit": 80, '"$1")" \
    "$(board top 'echo >> reads; cat top')" "" "${2:-$(timing 0.1 2 4.2)}"
}

# start_at DEGREES KICK_SECONDS. At 57.5 degrees the fan is due 20.
start_at() {
  configure_kick "\"kick_speed\": 70, \"kick_seconds\": $2"
  put top "$1"
  start
}

a_fan_is_kicked_at_the_start() {
  start_at 57.5 0.4
  within 20 fan_took 70 20
  stop
}

a_fan_is_kicked_after_each_rest() {
  start_at 50 0.4
  within 20 fan_took 0
  put top 57.5
  within 20 fan_took 0 70 20
  put top 50
  within 20 fan_took 0 70 20 0
  put top 57.5
  within 20 fan_took 0 70 20 0 70 20
  stop
}

a_small_drop_is_not_measured_from_a_kick() {
  start_at 63.5 0.4
  within 20 fan_took 70 68
  put top 57.5
  within 20 fan_took 70 68 20
  put top 60
  within 20 fan_took 70 68 20 40
  stop
}

a_kick_gives_way_to_a_higher_speed() {
  start_at 57.5 60
  within 20 fan_took 70
  put top 85
  within 20 fan_took 70 100
  put top 57.5
  within 20 fan_took 70 100 80 70
  stop
}

a_kick_ends_between_polls() {
  configure_kick '"kick_speed": 70' "$(timing 60 2 124)"
  put top 57.5
  start
  within 20 fan_took 70 20
  check test "$(wc -l < reads)" -eq 1
  stop
}

a_kick_lasts_until_the_fan_has_taken_it() {
  touch unwired
  start_at 57.5 0.4
  sleep 2
  rm unwired
  within 20 fan_took 70 20
  stop
}

kick_seconds_needs_a_kick_speed() {
  configure_kick '"kick_seconds": 2'
  governor check > printed 2> log && code=0 || code=$?
  check test $code = 2
  check test ! -s printed
  check grep -q kick_seconds log
}

run_cases \
  a_fan_is_kicked_at_the_start \
  a_fan_is_kicked_after_each_rest \
  a_small_drop_is_not_measured_from_a_kick \
  a_kick_gives_way_to_a_higher_speed \
  a_kick_ends_between_polls \
  a_kick_lasts_until_the_fan_has_taken_it \
  kick_seconds_needs_a_kick_speed
