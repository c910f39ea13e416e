#!/bin/sh
# Gives the built program, $PROGRAM, a history that takes minutes to fit, and checks that neither
# the fan, a critical board nor an exit waits for that, whenever the fit is under way.
set -eu

# The first three boards read their files, and each has one job that may be paused.
awk 'BEGIN {
  printf "{ \"fan\": { \"set\": \"echo $SPEED >> speeds\", \"quiet_limit\": 40 },"
  printf "\"poll_seconds\": 1, \"boards\": ["
  for (board = 0; board < 50; board++) {
    printf "%s{ \"name\": \"b%d\", \"read\": \"%s\", \"target\": 79, \"critical\": 80 }",
      board ? "," : "", board, board < 3 ? "cat b" board : "echo 50"
  }
  printf "], \"jobs\": ["
  for (job = 0; job < 200; job++) {
    printf "{ \"name\": \"j%d\", \"board\": \"b%d\", \"essential\": true },", job, job % 50
  }
  for (job = 0; job < 3; job++) {
    printf "{ \"name\": \"p%d\", \"board\": \"b%d\", \"commands\": {", job, job
    printf "\"is_running\": \"test -e on%d -a ! -e paused%d\",", job, job
    printf "\"pause\": \"touch paused%d\",", job
    printf "\"resume\": \"rm -f paused%d\" } }%s", job, job < 2 ? "," : "] }"
  }
}' > shelf.json

mkdir -m 700 state
awk 'BEGIN {
  printf "{ \"lessons\": ["
  for (lesson = 0; lesson < 200; lesson++) {
    printf "%s{ \"resumed\": [], \"paused\": [", lesson ? "," : ""
    for (at = 0; at < 40; at++) printf "%s\"j%d\"", at ? "," : "", (lesson + at) % 200
    printf "], \"cooling\": {"
    for (board = 0; board < 50; board++) {
      printf "%s\"b%d\": %d", board ? "," : "", board, 120000 + (lesson * 7 + board * 13) % 11 * 100
    }
    printf "} }"
  }
  printf "] }"
}' > state/lessons.json

put() { echo "$2" > "$1.new" && mv "$1.new" "$1"; }
fan_is() { [ "$(tail -n 1 speeds)" = "$1" ]; }

eventually() {
  for _ in $(seq 300); do
    if "$@"; then return; fi
    sleep 0.1
  done
  echo "never true: $*"
  cat log
  exit 1
}

start() {
  : > speeds
  "$PROGRAM" --state state run shelf.json 2>> log &
  governor=$!
}

stop() {
  kill -TERM $governor
  wait $governor
  test ! -e paused0 -a ! -e paused1 -a ! -e paused2
}

governor=
trap 'kill -KILL $governor 2> /dev/null || true' EXIT
for board in b0 b1 b2; do put $board 50; done

# A board is critical from the start.
touch on0
put b0 90
start
eventually test -e paused0
stop

# The fan follows a board that warms up during the fit, and then its job is paused.
put b0 50
start
eventually fan_is 0
put b0 79
eventually fan_is 40
put b0 90
eventually test -e paused0

# A second board goes critical while the first still is.
touch on1
put b1 90
eventually test -e paused1

# A third does once they've cooled, when the fit can begin again.
put b0 50
put b1 50
eventually fan_is 40
sleep 3
touch on2
put b2 90
eventually test -e paused2
stop
