#!/bin/sh
# Governs real processes, with real signals.
. "$(dirname "$0")/helpers.sh"

# There are three jobs. One is essential, and its owner has stopped another.
sleep 120 & dns=$!
sleep 120 & fold=$!
sleep 120 & mine=$!
others="$dns $fold $mine"
kill -STOP $mine

# process NAME PID [FIELDS]
process() {
  job "$1" top "${3:-}" "! grep -q '^State:.T' /proc/$2/status" "kill -STOP $2" \
    "kill -CONT $2 && { (sleep 1; touch helper-$1) & }"
}

is_stopped() { grep -q '^State:.T' "/proc/$1/status"; }
is_running() { ! is_stopped "$1"; }

configure "$(fan)" "$(board top 'cat top'), $(board low)" \
  "$(process dns $dns '"essential": true'), $(process fold $fold), $(process mine $mine)" \
  "$(timing 0.1 2 4.2)"

put top 70000
put low.sh "echo \"temp=41.5'C\""
governor check > printed
check grep -q '^low  *41.5  ok' printed
check grep -q '^mine .*not running' printed

# A hot board gets the quiet limit and then a pause. A board that hangs gets the whole fan.
start
eventually fan_is 40
eventually is_stopped $fold
check is_running $dns
put low.sh "sleep 60"
eventually fan_is 100
put low.sh "echo 41"
eventually fan_is 40

# A clean exit resumes only what the governor paused, and spares what the resume line started.
stop
check is_running $fold
check is_stopped $mine
eventually test -e helper-fold
governor report > printed
check grep -q '^total  *0:00:[0-9][0-9]  *-$' printed

# After a kill, the record is enough to resume the job.
put top 90000
start
eventually is_stopped $fold
kill -KILL $pid
wait $pid || true
pid=
eventually governor resume
check is_running $fold
check is_stopped $mine
