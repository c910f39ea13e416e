#!/bin/sh
# Tries kicks with the built program, $PROGRAM, and real processes. The cases run side by side.
set -eu

# The board reads this from now on. At 57.5 the fan is due 20.
warm_to() { echo "$1" > next && mv next degrees; }

# configure KICK_FIELDS [POLL_SECONDS SETTLE_SECONDS]
configure() {
  cat > shelf.json << END
{
  "fan": { "set": "test ! -e unwired && echo \$SPEED >> speeds", "quiet_limit": 80, $1 },
  "boards": [{ "name": "top", "read": "echo >> reads; cat degrees", "target": 65, "critical": 80 }],
  "poll_seconds": ${2:-0.1}, "timeout_seconds": 2, "settle_seconds": ${3:-4.2}
}
END
}

# start DEGREES KICK_SECONDS
start() {
  configure "\"kick_speed\": 70, \"kick_seconds\": $2"
  launch "$1"
}

launch() {
  warm_to "$1"
  touch speeds reads
  "$PROGRAM" --state state run shelf.json 2>> log &
  governor=$!
  trap 'kill -KILL $governor 2> /dev/null || true' EXIT
}

stop() {
  kill -TERM $governor
  wait $governor
  trap - EXIT
}

# Waits until the fan has taken just these speeds.
wait_for() {
  for _ in $(seq 200); do
    if [ "$(uniq speeds | xargs)" = "$*" ]; then return; fi
    sleep 0.1
  done
  echo "the speeds are $(uniq speeds | xargs), and not $*" >> log
  exit 1
}

a_fan_is_kicked_at_the_start() {
  start 57.5 0.4
  wait_for 70 20
  stop
}

a_fan_is_kicked_after_each_rest() {
  start 50 0.4
  wait_for 0
  warm_to 57.5
  wait_for 0 70 20
  warm_to 50
  wait_for 0 70 20 0
  warm_to 57.5
  wait_for 0 70 20 0 70 20
  stop
}

a_small_drop_is_not_measured_from_a_kick() {
  start 63.5 0.4
  wait_for 70 68
  warm_to 57.5
  wait_for 70 68 20
  warm_to 60
  wait_for 70 68 20 40
  stop
}

a_kick_gives_way_to_a_higher_speed() {
  start 57.5 60
  wait_for 70
  warm_to 85
  wait_for 70 100
  warm_to 57.5
  wait_for 70 100 80 70
  stop
}

a_kick_ends_between_polls() {
  configure '"kick_speed": 70' 60 124
  launch 57.5
  wait_for 70 20
  test "$(wc -l < reads)" -eq 1
  stop
}

a_kick_lasts_until_the_fan_has_taken_it() {
  touch unwired
  start 57.5 0.4
  sleep 2
  rm unwired
  wait_for 70 20
  stop
}

kick_seconds_needs_a_kick_speed() {
  configure '"kick_seconds": 2'
  "$PROGRAM" --state state check shelf.json > printed 2> log && code=0 || code=$?
  test $code = 2
  test ! -s printed
  grep -q kick_seconds log
}

cases=
for name in \
  a_fan_is_kicked_at_the_start \
  a_fan_is_kicked_after_each_rest \
  a_small_drop_is_not_measured_from_a_kick \
  a_kick_gives_way_to_a_higher_speed \
  a_kick_ends_between_polls \
  a_kick_lasts_until_the_fan_has_taken_it \
  kick_seconds_needs_a_kick_speed
do
  mkdir $name
  (cd $name; $name) &
  cases="$cases $name:$!"
done

status=0
for each in $cases; do
  wait "${each#*:}" || { echo "failed: ${each%:*}"; cat "${each%:*}/log"; status=1; }
done
exit $status
