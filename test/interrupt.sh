#!/bin/sh
# Presses Ctrl-C again and again while the governor is resuming a slow job.
. "$(dirname "$0")/helpers.sh"

configure "$(fan)" "$(board top 'echo 90')" \
  "$(job fold top '' '' '' 'echo resuming >&2 && sleep 1 && rm -f paused/fold')"
mkfifo pipe

start_with_reader() {
  cat pipe >> log &
  others=$!
  launch run 2> pipe
  eventually are_paused fold
}

interrupt() {
  kill -INT $pid
  for _ in 1 2; do
    sleep 0.3
    kill -INT $pid 2> /dev/null || true
  done
  expect_clean_exit
}

start_with_reader
interrupt
wait $others

# After `2>&1 | tee log`, Ctrl-C ends the reader too, so the governor and its lines have nowhere
# to write.
start_with_reader
end_others
interrupt
