#!/bin/sh
# The built program, $PROGRAM, goes on governing while its log is a full pipe.
set -eu

cat > shelf.json << END
{
  "fan": { "set": "echo \$SPEED > new && mv new speed", "quiet_limit": 40 },
  "boards": [{ "name": "top", "read": "cat top", "target": 65, "critical": 80 }],
  "jobs": [{ "name": "fold", "board": "top", "commands": {
    "is_running": "test ! -e paused", "pause": "touch paused", "resume": "rm -f paused" } }],
  "poll_seconds": 0.1, "timeout_seconds": 5
}
END

governor=
trap 'kill -KILL $governor 2> /dev/null || true' EXIT

put() { echo "$1" > top.new && mv top.new top; }
fan_is() { [ "$(cat speed 2> /dev/null)" = "$1" ]; }

eventually() {
  for _ in $(seq 100); do
    if "$@"; then return; fi
    sleep 0.1
  done
  echo "never true: $*"
  exit 1
}

# This script holds the pipe open, and never reads it.
mkfifo pipe
exec 3<> pipe
dd if=/dev/zero of=pipe bs=4096 oflag=nonblock 2> /dev/null || true

put 50
"$PROGRAM" --state state run shelf.json 2> pipe 3<&- &
governor=$!
eventually fan_is 0
put 85
eventually fan_is 100
eventually test -e paused
kill -TERM $governor
wait $governor
test ! -e paused
