#!/bin/sh
# Whatever becomes of its log, and whatever the config's lines print there, the governor does the
# same things to the fan and the jobs.
. "$(dirname "$0")/helpers.sh"

# Each line first prints $WARNING bytes to standard error, and fails if it can't.
warn='head -c $WARNING /dev/zero >&2 &&'

configure "$(fan "$warn echo \$SPEED >> speeds")" "$(board top "$warn cat top")" \
  "$(job fold top '' "$warn test ! -e paused/fold" \
    "$warn touch paused/fold && echo pause >> jobs" \
    "$warn rm -f paused/fold && echo resume >> jobs")" \
  "$(timing 0.1 20)"
mkfifo pipe
mkdir -m 755 state  # The runtime warns of a folder that isn't private, without the backlog.

has_exited() { ! grep -qs '^State:.[^Z]' "/proc/$pid/status"; }

# Descriptor 3 is the pipe's only reader, and nothing is ever read from it.
launch_with_log() {
  exec 3<> pipe
  dd if=/dev/zero of=pipe bs=4096 oflag=nonblock 2> /dev/null || true
  exec 4> pipe
  case $log in
    working) launch "$1" 2> /dev/null ;;
    stalled) launch "$1" 2>&4 ;;
    closed) exec 3<&-; launch "$1" 2>&4 ;;
    full) launch "$1" 2> /dev/full ;;
  esac
}

for log in working stalled closed full; do
  for WARNING in 0 50 3000000; do
    export WARNING
    trying="with a $log log and $WARNING bytes each"
    : > speeds
    : > jobs
    put top 50
    launch_with_log run
    within 10 fan_is 0
    put top 85
    within 10 are_paused fold
    within 10 fan_is 100
    put top 70
    within 10 fan_is 40
    kill -TERM $pid
    within 10 has_exited
    expect_clean_exit
    check fan_took 0 100 40
    check test "$(xargs < jobs)" = "pause resume"

    leave_paused fold
    launch_with_log resume
    within 10 has_exited
    expect_clean_exit
  done
done
