#!/bin/sh
# Governs a shelf of 50 hot boards and 200 jobs.
. "$(dirname "$0")/helpers.sh"

numbered_board() { board "b$1" "echo $degrees"; }
numbered_job() { job "j$1" "b$(($1 % 50))" "${fields:+$fields, }\"cost\": $((1 + $1 * $1 % 7))"; }

# start_large DEGREES [JOB_FIELDS]
start_large() {
  degrees=$1 fields=${2:-}
  configure "$(fan)" "$(list numbered_board 50)" "$(list numbered_job 200)" "$(timing 1 5 12)"
  start
}

# The first lesson is saved after a whole plan has been made, carried out and measured.
start_large 75
within 120 test -e state/lessons.json
check test -n "$(ls paused)"
stop
check fan_took 40

# With every job spent and every board critical, the search is for the ceilings.
start_large 120 "$spent"
within 10 is_logged "paused .* despite its allowance"
stop
governor report > printed
check grep -Eq '^left today( +0:00:00){200}$' printed
