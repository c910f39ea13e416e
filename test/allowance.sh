#!/bin/sh
# Tries allowances with the built program, $PROGRAM, and real processes. The cases run side by side.
set -eu

# In this zone it's about noon, so no allowance starts afresh during the test.
export TZ="NOON$(($(date -u +%-H) - 12))"

# job NAME FIELDS [BOARD]
job() {
  cat << END
{ "name": "$1", "board": "${3:-top}", $2, "commands": { "is_running": "test ! -e paused/$1",
  "pause": "touch paused/$1", "resume": "rm -f paused/$1" } }
END
}

# start READ_LINE JOBS [BOARD_FIELDS]
start() {
  cat > shelf.json << END
{
  "fan": { "set": "true", "quiet_limit": 40 },
  "boards": [{ "name": "top", "read": "$1", "target": 65, "critical": 80 ${3:-} }],
  "jobs": [$2],
  "poll_seconds": 0.1, "timeout_seconds": 2, "settle_seconds": 4.2
}
END
  launch
}

launch() {
  mkdir -p paused
  : > log
  "$PROGRAM" --state state run shelf.json 2>> log &
  governor=$!
  trap 'kill -KILL $governor 2> /dev/null || true' EXIT
}

stop() {
  kill -TERM $governor
  wait $governor
  trap - EXIT
  are_paused
}

# A line that reads $2 degrees while the job $1 is paused, and $3 while it runs.
reading() { echo "if [ -e paused/$1 ]; then echo $2; else echo $3; fi"; }

are_paused() { [ "$(ls paused | xargs)" = "$*" ]; }

wait_for_line() {
  for _ in $(seq 300); do
    if grep -qxF "$1" log; then return; fi
    sleep 0.1
  done
  echo "never logged: $1"
  exit 1
}

let_settle() { sleep 5; }

resumes_once_spent_and_stays_spent_in_the_next_run() {
  start "$(reading backup 67 72)" "$(job backup '"allowance_seconds": 1')"
  wait_for_line "resumed backup"
  stop
  test "$(xargs < log)" = "paused backup backup has used its allowance resumed backup"

  start "echo 75" "$(job backup '"allowance_seconds": 1')"
  let_settle
  stop
  test ! -s log
}

a_costlier_job_is_paused_first() {
  start "$(reading video 74 79)" "$(job backup '"allowance_seconds": 0'), $(job video '"cost": 5')"
  wait_for_line "paused video"
  let_settle
  are_paused video
  stop
}

the_cheapest_spent_job_is_paused_too_for_a_ceiling() {
  start "$(reading backup 69 79)" "$(job video '"cost": 3, "allowance_seconds": 0'),
    $(job backup '"cost": 2, "allowance_seconds": 0'), $(job fold '"cost": 9')" ', "ceiling": 72'
  wait_for_line "paused fold"
  wait_for_line "paused backup despite its allowance"
  are_paused backup fold
  stop
}

a_critical_board_has_a_spent_job_paused() {
  start "$(reading backup 78 85)" "$(job backup '"allowance_seconds": 0')"
  wait_for_line "paused backup despite its allowance"
  stop
}

a_spent_job_waits_for_room_under_the_ceiling() {
  start "$(reading backup 72 78)" "$(job backup '"allowance_seconds": 0')"
  wait_for_line "paused backup despite its allowance"
  let_settle
  test "$(cat log)" = "paused backup despite its allowance"
  stop
}

another_job_stands_in_for_a_spent_one() {
  start 'echo $((68 - 5 * $(ls paused | wc -l)))' \
    "$(job backup '"allowance_seconds": 1'), $(job video '"cost": 5')"
  wait_for_line "resumed backup"
  are_paused video
  stop
}

# Only one of backup and video can run under the top's ceiling, and each has a turn at every settle.
swaps_do_not_keep_a_third_job_paused() {
  cat > read.sh << 'END'
heat() { if [ -e paused/$1 ]; then echo 0; else echo $2; fi; }
echo $(($1 + $(heat backup $2) + $(heat video $2) + $(heat fold $3)))
END
  costly='"cost": 5, "allowance_seconds": 0'
  cat > shelf.json << END
{
  "fan": { "set": "true", "quiet_limit": 40 },
  "boards": [
    { "name": "top", "read": "sh read.sh 61 5 1", "target": 70, "ceiling": 70, "critical": 90 },
    { "name": "low", "read": "sh read.sh 57 1 5", "target": 60, "critical": 90 }
  ],
  "jobs": [$(job backup "$costly"), $(job video "$costly"), $(job fold '"cost": 1' low)],
  "poll_seconds": 0.1, "timeout_seconds": 2, "settle_seconds": 4.2, "turn_seconds": 7
}
END
  launch
  wait_for_line "resumed fold"
  grep -q "paused video despite" log
  grep -q "paused backup despite" log
  stop
}

cases=
for name in \
  resumes_once_spent_and_stays_spent_in_the_next_run \
  a_costlier_job_is_paused_first \
  the_cheapest_spent_job_is_paused_too_for_a_ceiling \
  a_critical_board_has_a_spent_job_paused \
  a_spent_job_waits_for_room_under_the_ceiling \
  another_job_stands_in_for_a_spent_one \
  swaps_do_not_keep_a_third_job_paused
do
  mkdir $name
  (cd $name; $name) &
  cases="$cases $name:$!"
done

status=0
for each in $cases; do
  wait "${each#*:}" || { echo "failed: ${each%:*}"; cat "${each%:*}/log"; status=1; }
done
exit $status
