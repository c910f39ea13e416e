#!/bin/sh
# Tries allowances with real processes.
. "$(dirname "$0")/helpers.sh"

# In this zone it's about noon, so no allowance starts afresh during the test.
export TZ="NOON$(($(date -u +%-H) - 12))"

# start_with JOBS [BOARD_FIELDS]
start_with() {
  configure "$(fan)" "$(board top '' "${2:-}")" "$1" "$(timing 0.1 2 4.2)"
  start
}

let_settle() { sleep 5; }

resumes_once_spent_and_stays_spent_in_the_next_run() {
  heat top 67 backup 5
  start_with "$(job backup top '"allowance_seconds": 1')"
  eventually is_logged "resumed backup"
  stop
  check test "$(xargs < log)" = "paused backup backup has used its allowance resumed backup"

  heat top 75
  start
  let_settle
  stop
  check test ! -s log
}

a_costlier_job_is_paused_first() {
  heat top 74 video 5
  start_with "$(job backup top "$spent"), $(job video top '"cost": 5')"
  eventually is_logged "paused video"
  let_settle
  check are_paused video
  stop
}

the_cheapest_spent_job_is_paused_too_for_a_ceiling() {
  heat top 69 backup 10
  start_with "$(job video top "$spent"', "cost": 3'), $(job backup top "$spent"', "cost": 2'),
    $(job fold top '"cost": 9')" '"target": 65, "ceiling": 72, "critical": 80'
  eventually is_logged "paused fold"
  eventually is_logged "paused backup despite its allowance"
  check are_paused backup fold
  stop
}

a_critical_board_has_a_spent_job_paused() {
  heat top 78 backup 7
  start_with "$(job backup top "$spent")"
  eventually is_logged "paused backup despite its allowance"
  stop
}

a_spent_job_waits_for_room_under_the_ceiling() {
  heat top 72 backup 6
  start_with "$(job backup top "$spent")"
  eventually is_logged "paused backup despite its allowance"
  let_settle
  check test "$(cat log)" = "paused backup despite its allowance"
  stop
}

another_job_stands_in_for_a_spent_one() {
  heat top 58 backup 5 video 5
  start_with "$(job backup top '"allowance_seconds": 1'), $(job video top '"cost": 5')"
  eventually is_logged "resumed backup"
  check are_paused video
  stop
}

# Only one of backup and video can run under the top's ceiling, and each has a turn at every settle.
swaps_do_not_keep_a_third_job_paused() {
  heat top 61 backup 5 video 5 fold 1
  heat low 57 backup 1 video 1 fold 5
  costly="$spent"', "cost": 5'
  configure "$(fan)" \
    "$(board top '' '"target": 70, "ceiling": 70, "critical": 90'),
      $(board low '' '"target": 60, "critical": 90')" \
    "$(job backup top "$costly"), $(job video top "$costly"), $(job fold low)" \
    "$(timing 0.1 2 4.2 7)"
  start
  eventually is_logged "resumed fold"
  check is_logged "paused video despite its allowance"
  check is_logged "paused backup despite its allowance"
  stop
}

run_cases \
  resumes_once_spent_and_stays_spent_in_the_next_run \
  a_costlier_job_is_paused_first \
  the_cheapest_spent_job_is_paused_too_for_a_ceiling \
  a_critical_board_has_a_spent_job_paused \
  a_spent_job_waits_for_room_under_the_ceiling \
  another_job_stands_in_for_a_spent_one \
  swaps_do_not_keep_a_third_job_paused
