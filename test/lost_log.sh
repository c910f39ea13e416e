#!/bin/sh
# However the built program, $PROGRAM, has lost its log, it puts the shelf back when it's stopped.
set -eu

cat > shelf.json << END
{
  "fan": { "set": "echo setting >&2 && echo \$SPEED > speed", "quiet_limit": 40 },
  "boards": [{ "name": "top", "read": "cat top", "target": 65, "critical": 80 }],
  "jobs": [{ "name": "fold", "board": "top", "commands": {
    "is_running": "test ! -e paused", "pause": "touch paused",
    "resume": "echo resuming >&2 && rm -f paused" } }],
  "poll_seconds": 0.1, "timeout_seconds": 5
}
END

governor= reader=
trap 'kill -KILL $governor $reader 2> /dev/null || true' EXIT
mkfifo pipe

put() { echo "$1" > top.new && mv top.new top; }
fan_is() { [ "$(cat speed 2> /dev/null)" = "$1" ]; }
check() { "$@" || { echo "with a $loss log and $ending, this is false: $*"; exit 1; }; }

eventually() {
  for _ in $(seq 300); do
    if "$@"; then return; fi
    sleep 0.1
  done
  false
}

# A script's background job would otherwise start with SIGINT ignored.
governor() { exec env --default-signal=INT,PIPE "$PROGRAM" --state state "$1" shelf.json; }

start() {
  case $loss in
    closed) cat pipe > /dev/null & reader=$!; governor "$1" 2> pipe & ;;
    full) governor "$1" 2> /dev/full & ;;
    unwritable) governor "$1" 2< /dev/null & ;;  # as a terminal is, once it has hung up
  esac
  governor=$!
}

close_log() {
  if [ -n "$reader" ]; then kill $reader && wait $reader 2> /dev/null || true; fi
  reader=
}

for loss in closed full unwritable; do
  for ending in INT TERM HUP; do
    put 90
    start run
    check eventually test -e paused
    put 70
    check eventually fan_is 40
    close_log
    rm speed
    kill -$ending $governor
    check wait $governor
    check test ! -e paused
    check fan_is 40
  done
done

ending="the resume command"
for loss in full unwritable; do
  touch paused
  echo '{ "paused": ["fold"] }' > state/paused.json
  start resume
  check wait $governor
  check test ! -e paused
done
governor=
