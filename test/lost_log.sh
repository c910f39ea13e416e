#!/bin/sh
# However the governor has lost its log, it puts the shelf back when it's stopped.
. "$(dirname "$0")/helpers.sh"

configure "$(fan 'echo setting >&2 && echo $SPEED >> speeds')" "$(board top 'cat top')" \
  "$(job fold top '' '' '' 'echo resuming >&2 && rm -f paused/fold')" "$(timing 0.1 5)"
mkfifo pipe

launch_with_loss() {
  case $loss in
    closed) cat pipe > /dev/null & others=$!; launch "$1" 2> pipe ;;
    full) launch "$1" 2> /dev/full ;;
    unwritable) launch "$1" 2< /dev/null ;;  # as a terminal is, once it has hung up
  esac
}

for loss in closed full unwritable; do
  for signal in INT TERM HUP; do
    trying="with a $loss log and $signal"
    put top 90
    : > speeds
    launch_with_loss run
    eventually are_paused fold
    put top 70
    eventually fan_is 40
    end_others
    : > speeds
    stop $signal
    check fan_is 40
  done
done

for loss in full unwritable; do
  trying="with a $loss log and the resume command"
  leave_paused fold
  launch_with_loss resume
  expect_clean_exit
done
