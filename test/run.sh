#!/bin/sh
# Runs the built program, $PROGRAM, against real processes and signals, in an empty folder.
set -eu

# There are three jobs. One is essential, and its owner has stopped another.
sleep 120 & dns=$!
sleep 120 & fold=$!
sleep 120 & mine=$!
governor=
trap 'kill -KILL $dns $fold $mine $governor 2> /dev/null || true' EXIT
kill -STOP $mine

job() {
  cat << END
{ "name": "$1", "board": "top", "essential": $3, "commands": {
  "is_running": "! grep -q '^State:.T' /proc/$2/status",
  "pause": "kill -STOP $2",
  "resume": "kill -CONT $2 && { (sleep 1; touch helper-$1) & }" } }
END
}

cat > shelf.json << END
{
  "fan": { "set": "echo \$SPEED > speed.new && mv speed.new speed", "quiet_limit": 40 },
  "boards": [
    { "name": "top", "read": "cat top", "target": 65, "critical": 80 },
    { "name": "low", "read": "sh low", "target": 65, "critical": 80 }
  ],
  "jobs": [$(job dns $dns true), $(job fold $fold false), $(job mine $mine false)],
  "poll_seconds": 0.1, "timeout_seconds": 2, "settle_seconds": 4.2
}
END

put() { echo "$2" > "$1.new" && mv "$1.new" "$1"; }
is_stopped() { grep -q '^State:.T' "/proc/$1/status"; }
is_running() { ! is_stopped "$1"; }
fan_is() { [ "$(cat speed 2> /dev/null)" = "$1" ]; }

eventually() {
  for _ in $(seq 300); do
    if "$@"; then return; fi
    sleep 0.1
  done
  echo "never true: $*"
  cat log
  exit 1
}

start() {
  "$PROGRAM" --state state run shelf.json 2>> log &
  governor=$!
}

put top 70000
put low "echo \"temp=41.5'C\""
"$PROGRAM" check shelf.json > out
grep -q '^low  *41.5  ok' out
grep -q '^mine .*not running' out

# A hot board gets the quiet limit and then a pause. A board that hangs gets the whole fan.
start
eventually fan_is 40
eventually is_stopped $fold
is_running $dns
put low "sleep 60"
eventually fan_is 100
put low "echo 41"
eventually fan_is 40

# A clean exit resumes only what the governor paused, and spares what the resume line started.
kill -TERM $governor
wait $governor
is_running $fold
is_stopped $mine
eventually test -e helper-fold
"$PROGRAM" --state state report shelf.json | grep -q '^total  *0:00:[0-9][0-9]  *-$'

# After a kill, the record is enough to resume the job.
put top 90000
start
eventually is_stopped $fold
kill -KILL $governor
wait $governor || true
governor=
eventually "$PROGRAM" --state state resume shelf.json
is_running $fold
is_stopped $mine
