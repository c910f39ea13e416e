#!/bin/sh
# Tries estimates that are wrong, or could become so, with real processes.
. "$(dirname "$0")/helpers.sh"

# start_with JOBS [TIMING]
start_with() {
  configure "$(fan)" "$(board top), $(board low)" "$1" "${2:-$(timing 0.1 1.5 3.2 3)}"
  heat low 40
  start
}

a_job_that_was_idle_is_paused_for_a_critical_neighbor() {
  teach "$(lesson '"build"' '' 0), $(lesson '"index"' '' 0)"
  heat top 58 build 12 index 12
  start_with "$(job build low), $(job index low "$spent")"
  eventually is_logged "paused build"
  eventually is_logged "paused index despite its allowance"
  stop
}

a_job_that_is_thought_to_help_is_paused_instead() {
  teach "$(lesson '"build"' '' 0)"
  heat top 70 video 12

  # The pause is slow enough that the board is read again before the next plan.
  video=$(job video top '"cost": 5' '' 'touch paused/video; sleep 0.7')
  start_with "$(job build low), $video" "$(timing 2 1.5 7 3)"
  eventually is_logged "no board is critical or unknown any more"
  sleep 2
  check are_paused video
  stop
}

measured_jobs_go_on_swapping() {
  there=$(lesson '"video"' '"backup"' 0) back=$(lesson '"backup"' '"video"' 0)
  teach "$(lesson '' '"video"' -11000), $(lesson '"backup"' '' 11000),
    $there, $back, $there, $back, $there, $back, $there"
  heat top 58 backup 11 video 11
  start_with "$(job backup top "$spent"), $(job video top "$spent")"
  eventually is_logged "resumed .*" 4
  check is_logged "paused .*" 5
  check test "$(grep -c 'is critical, so' log)" = 1
  stop
  governor learned > learned
  check test "$(grep -Ec '^(backup|video) +1[01]\.[0-9] +0\.0 +8$' learned)" = 2
}

run_cases \
  a_job_that_was_idle_is_paused_for_a_critical_neighbor \
  a_job_that_is_thought_to_help_is_paused_instead \
  measured_jobs_go_on_swapping
