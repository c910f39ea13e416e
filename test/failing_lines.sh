#!/bin/sh
# Tries lines and saves that fail, with real processes.
. "$(dirname "$0")/helpers.sh"

# configure_jobs JOBS [TOP_FIELDS]
configure_jobs() {
  configure "$(fan 'test ! -e unwired')" "$(board top '' "${2:-}"), $(board low)" "$1" \
    "$(timing 0.1 1.5 3.2 3)"
}

# The fan's line keeps failing for a moment, so nothing is learned.
spent_jobs_do_not_keep_a_third_paused() {
  configure_jobs "$(job backup top "$spent"), $(job video top "$spent"), $(job fold low)" \
    '"target": 65, "ceiling": 65, "critical": 80'
  heat top 52 backup 8 video 8
  heat low 45 fold 6
  start
  for _ in $(seq 30); do
    touch unwired && sleep 0.3 && rm unwired && sleep 0.7
    if is_logged "resumed fold"; then break; fi
  done
  check is_logged "resumed fold"
  stop
}

a_job_resumes_while_the_state_folder_is_missing() {
  configure_jobs "$(job backup top), $(job video low)"
  teach "$(lesson '"backup"' '' 12000)"
  heat top 55 backup 12
  heat low 55 video 5
  start
  eventually is_logged "paused backup"
  mv state elsewhere
  heat low 62 video 5
  heat top 30 backup 12
  eventually is_logged "resumed backup"
  check is_logged "can't record a pause.*"
  check are_paused
  mv elsewhere state
  stop
}

a_broken_line_is_no_answer() {
  configure_jobs "$(job backup top '' 'exit 255'), $(job build top '' 'exit 126'),
    $(job fold top '' 'kill -KILL $$'), $(job index top '' 'exit 125'), $(job sync top '' 'exit 1')"
  heat top 90
  heat low 40
  governor check > printed 2> log && code=0 || code=$?
  check test $code = 1
  check test "$(grep 'no answer$' printed | cut -d ' ' -f 1 | xargs)" = "backup build fold"
  check test "$(grep 'not running$' printed | cut -d ' ' -f 1 | xargs)" = "index sync"

  start
  eventually is_logged "no answer from fold"
  sleep 1
  check are_paused
  stop
  check test "$(sed -n 's/^no answer from //p' log | xargs)" = "backup build fold"
}

run_cases \
  spent_jobs_do_not_keep_a_third_paused \
  a_job_resumes_while_the_state_folder_is_missing \
  a_broken_line_is_no_answer
