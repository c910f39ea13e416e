#!/bin/sh
# Tries wrong estimates and failing lines with the built program, $PROGRAM, and real processes. The
# cases run side by side.
set -eu

# job NAME BOARD FIELDS [IS_RUNNING_LINE]
job() {
  cat << END
{ "name": "$1", "board": "$2", $3, "commands": { "is_running": "${4:-test ! -e paused/$1}",
  "pause": "touch paused/$1", "resume": "rm -f paused/$1" } }
END
}

plain='"cost": 1'
spent='"allowance_seconds": 0'

# board NAME BASE [JOB DEGREES]...
board() {
  file=$1 sum=$2
  shift 2
  while [ $# -gt 0 ]; do
    sum="$sum + \$(test -e paused/$1 && echo 0 || echo $2)"
    shift 2
  done
  echo "echo \$(($sum))" > next && mv next "$file.sh"
}

# configure JOBS [TOP_FIELDS]
configure() {
  mkdir -p paused
  mkdir -m 700 state
  cat > shelf.json << END
{
  "fan": { "set": "test ! -e unwired", "quiet_limit": 40 },
  "boards": [
    { "name": "top", "read": "sh top.sh", "target": 65, "critical": 80 ${2:-} },
    { "name": "low", "read": "sh low.sh", "target": 65, "critical": 80 }
  ],
  "jobs": [$1],
  "poll_seconds": 0.1, "timeout_seconds": 1.5, "settle_seconds": 3.2, "turn_seconds": 3
}
END
}

# lesson PAUSED RESUMED TOP_COOLING
lesson() {
  echo "{ \"paused\": [$1], \"resumed\": [$2], \"cooling\": { \"top\": $3, \"low\": 0 } }"
}

teach() { echo "{ \"lessons\": [$1] }" > state/lessons.json; }

launch() {
  : > log
  "$PROGRAM" --state state run shelf.json 2>> log &
  governor=$!
  trap 'kill -KILL $governor 2> /dev/null || true' EXIT
}

stop() {
  kill -TERM $governor
  wait $governor
  trap - EXIT
  test -z "$(ls paused)"
}

eventually() {
  for _ in $(seq 300); do
    if "$@"; then return; fi
    sleep 0.1
  done
  echo "never true: $*"
  exit 1
}

# is_logged PATTERN [TIMES]
is_logged() { [ "$(grep -cx "$1" log)" -ge "${2:-1}" ]; }

a_job_that_was_idle_is_paused_for_a_critical_neighbor() {
  configure "$(job build low "$plain"), $(job index low "$spent")"
  teach "$(lesson '"build"' '' 0), $(lesson '"index"' '' 0)"
  board top 58 build 12 index 12
  board low 40
  launch
  eventually is_logged "paused build"
  eventually is_logged "paused index despite its allowance"
  stop
}

a_job_that_is_thought_to_help_is_paused_instead() {
  configure "$(job build low "$plain"), $(job video top '"cost": 5')"
  teach "$(lesson '"build"' '' 0)"

  # The board is read again between the pause and the next plan.
  sed -i 's/"poll_seconds": 0.1/"poll_seconds": 2/; s/3\.2/7/' shelf.json
  sed -i 's|touch paused/video|&; sleep 0.7|' shelf.json
  board top 70 video 12
  board low 40
  launch
  eventually is_logged "no board is critical or unknown any more"
  sleep 2
  test "$(ls paused)" = video
  stop
}

measured_jobs_go_on_swapping() {
  configure "$(job backup top "$spent"), $(job video top "$spent")"
  there=$(lesson '"video"' '"backup"' 0) back=$(lesson '"backup"' '"video"' 0)
  teach "$(lesson '' '"video"' -11000), $(lesson '"backup"' '' 11000),
    $there, $back, $there, $back, $there, $back, $there"
  board top 58 backup 11 video 11
  board low 40
  launch
  eventually is_logged "resumed .*" 4
  test "$(grep -c '^paused' log)" -ge 5
  test "$(grep -c 'is critical, so' log)" = 1
  stop
  "$PROGRAM" --state state learned shelf.json > learned
  test "$(grep -Ec '^(backup|video) +1[01]\.[0-9] +0\.0 +8$' learned)" = 2
}

# The fan's line keeps failing for a moment, so nothing is learned.
spent_jobs_do_not_keep_a_third_paused() {
  configure "$(job backup top "$spent"), $(job video top "$spent"), $(job fold low "$plain")" \
    ', "ceiling": 65'
  board top 52 backup 8 video 8
  board low 45 fold 6
  launch
  for _ in $(seq 30); do
    touch unwired && sleep 0.3 && rm unwired && sleep 0.7
    if is_logged "resumed fold"; then break; fi
  done
  is_logged "resumed fold"
  stop
}

a_job_resumes_while_the_state_folder_is_missing() {
  configure "$(job backup top "$plain"), $(job video low "$plain")"
  teach "$(lesson '"backup"' '' 12000)"
  board top 55 backup 12
  board low 55 video 5
  launch
  eventually is_logged "paused backup"
  mv state elsewhere
  board low 62 video 5
  board top 30 backup 12
  eventually is_logged "resumed backup"
  is_logged "can't record a pause.*"
  test -z "$(ls paused)"
  mv elsewhere state
  stop
}

a_broken_line_is_no_answer() {
  configure "$(job backup top "$plain" 'exit 255'), $(job build top "$plain" 'exit 126'),
    $(job fold top "$plain" 'kill -KILL $$'), $(job index top "$plain" 'exit 125'),
    $(job sync top "$plain" 'exit 1')"
  board top 90
  board low 40
  "$PROGRAM" check shelf.json > printed 2> log && code=0 || code=$?
  test $code = 1
  test "$(grep 'no answer$' printed | cut -d ' ' -f 1 | xargs)" = "backup build fold"
  test "$(grep 'not running$' printed | cut -d ' ' -f 1 | xargs)" = "index sync"

  launch
  eventually is_logged "no answer from fold"
  sleep 1
  test -z "$(ls paused)"
  stop
  test "$(sed -n 's/^no answer from //p' log | xargs)" = "backup build fold"
}

cases=
for name in \
  a_job_that_was_idle_is_paused_for_a_critical_neighbor \
  a_job_that_is_thought_to_help_is_paused_instead \
  measured_jobs_go_on_swapping \
  spent_jobs_do_not_keep_a_third_paused \
  a_job_resumes_while_the_state_folder_is_missing \
  a_broken_line_is_no_answer
do
  mkdir $name
  (cd $name; $name) &
  cases="$cases $name:$!"
done

status=0
for each in $cases; do
  wait "${each#*:}" || { echo "failed: ${each%:*}"; cat "${each%:*}/log"; status=1; }
done
exit $status
