#!/bin/sh
# The log of the built program, $PROGRAM, gets all that the config's lines print, or says that it
# didn't. That includes the processes that they leave behind.
set -eu

cat > shelf.json << END
{
  "fan": { "set": "true", "quiet_limit": 40 },
  "boards": [{ "name": "top", "read": "sh read", "target": 65, "critical": 80 }],
  "jobs": [{ "name": "fold", "board": "top", "commands": {
    "is_running": "test ! -e paused", "pause": "touch paused", "resume": "sh resume" } }],
  "poll_seconds": 0.1, "timeout_seconds": 20
}
END

# Given a file named count, the board's line prints the numbers up to that, once.
cat > read << 'END'
if [ -e count ]; then seq "$(cat count)" >&2 && rm count; fi
echo 90
END

# The job's line leaves a process behind, which prints after the governor has gone.
cat > resume << 'END'
echo resuming >&2
rm -f paused
(timeout 60 sh -c 'until [ -e gone ]; do sleep 0.1; done' && echo left behind >&2 && touch alive) &
END

governor= reader=
trap 'touch gone; kill -KILL $governor $reader 2> /dev/null || true' EXIT
mkfifo pipe

check() { "$@" || { echo "if the reader $reading, this is false: $*"; exit 1; }; }

eventually() {
  for _ in $(seq 300); do
    if "$@"; then return; fi
    sleep 0.1
  done
  false
}

print_numbers() {
  echo "$1" > count.new && mv count.new count
  check eventually test ! -e count
}

start() {
  reading=$1
  rm -f gone alive
  cat pipe > log &
  reader=$!
  "$PROGRAM" --state state run shelf.json 2> pipe &
  governor=$!
  check eventually grep -q 'paused fold' log
}

# The reader ends once the governor and all that it left behind have.
stop() {
  kill -TERM $governor
  check wait $governor
  touch gone
  wait $reader
  check test -e alive
  check test "$(tail -n 3 log | paste -s -d ,)" = "resuming,resumed fold,left behind"
}

has_all_numbers() { [ "$(grep '^[0-9]' log | cksum)" = "$(seq "$1" | cksum)" ]; }

start "keeps up"
print_numbers 400000
stop
check has_all_numbers 400000
check test "$(grep -c dropped log)" = 0

start "stops for a while"
kill -STOP $reader
print_numbers 400000
sleep 1
kill -CONT $reader
stop
check has_all_numbers 400000
check test "$(grep -c dropped log)" = 0

# This is 79 MB. The numbers that are kept have to be whole, and only skip where the log says so.
start "stops for too long"
kill -STOP $reader
print_numbers 10000000
kill -CONT $reader
check eventually grep -qx 10000000 log
stop
check test "$(grep -c dropped log)" = 1
check awk '
  /dropped/ { last = "" }
  /^[0-9]/ { if ($1 <= most || last != "" && $1 != last + 1) exit 1; most = last = $1 }' log
governor= reader=
