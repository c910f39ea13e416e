#!/bin/sh
# Presses Ctrl-C again and again while the built program, $PROGRAM, is resuming a slow job.
set -eu

cat > shelf.json << END
{
  "fan": { "set": "true", "quiet_limit": 40 },
  "boards": [{ "name": "top", "read": "echo 90", "target": 65, "critical": 80 }],
  "jobs": [{ "name": "fold", "board": "top", "commands": {
    "is_running": "test ! -e paused", "pause": "touch paused",
    "resume": "echo resuming >&2 && sleep 1 && rm -f paused" } }]
}
END

governor= reader=
trap 'kill -KILL $governor $reader 2> /dev/null || true' EXIT
mkfifo pipe

start() {
  cat pipe >> log &
  reader=$!

  # A script's background job would otherwise start with SIGINT ignored.
  env --default-signal=INT,PIPE "$PROGRAM" --state state run shelf.json 2> pipe &
  governor=$!
  for _ in $(seq 300); do
    if [ -e paused ]; then return; fi
    sleep 0.1
  done
  cat log
  exit 1
}

interrupt() {
  kill -INT $governor
  for _ in 1 2; do
    sleep 0.3
    kill -INT $governor 2> /dev/null || true
  done
  wait $governor
  governor=
  test ! -e paused
}

start
interrupt
wait $reader

# After `2>&1 | tee log`, Ctrl-C ends the reader too, so the governor and its lines have nowhere
# to write.
start
kill $reader
wait $reader || true
reader=
interrupt
