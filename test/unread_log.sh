#!/bin/sh
# Whatever becomes of its log, and whatever the config's lines print there, the built program,
# $PROGRAM, does the same things to the fan and the jobs.
set -eu

# Each line first prints $WARNING bytes to standard error, and fails if it can't.
line() { echo "\"head -c \$WARNING /dev/zero >&2 && $1\""; }

cat > shelf.json << END
{
  "fan": { "set": $(line 'echo $SPEED >> speeds'), "quiet_limit": 40 },
  "boards": [{ "name": "top", "read": $(line 'cat top'), "target": 65, "critical": 80 }],
  "jobs": [{ "name": "fold", "board": "top", "commands": {
    "is_running": $(line 'test ! -e paused'),
    "pause": $(line 'touch paused && echo pause >> jobs'),
    "resume": $(line 'rm -f paused && echo resume >> jobs') } }],
  "poll_seconds": 0.1, "timeout_seconds": 20
}
END

governor=
trap 'kill -KILL $governor 2> /dev/null || true' EXIT
mkfifo pipe
mkdir -m 755 state  # The runtime warns of a folder that isn't private, without the backlog.

put() { echo "$1" > top.new && mv top.new top; }
fan_is() { [ "$(tail -n 1 speeds)" = "$1" ]; }
has_exited() { ! grep -qs '^State:.[^Z]' "/proc/$governor/status"; }
check() { "$@" || { echo "with a $log log and $WARNING bytes each, this is false: $*"; exit 1; }; }

eventually() {
  for _ in $(seq 100); do
    if "$@"; then return; fi
    sleep 0.1
  done
  false
}

governor() { exec env --default-signal=PIPE "$PROGRAM" --state state "$1" shelf.json 3<&-; }

# Descriptor 3 is the pipe's only reader, and nothing is ever read from it.
start() {
  exec 3<> pipe
  dd if=/dev/zero of=pipe bs=4096 oflag=nonblock 2> /dev/null || true
  exec 4> pipe
  case $log in
    working) governor "$1" 2> /dev/null & ;;
    stalled) governor "$1" 2>&4 & ;;
    closed) exec 3<&-; governor "$1" 2>&4 & ;;
    full) governor "$1" 2> /dev/full & ;;
  esac
  governor=$!
}

expect_clean_exit() {
  check eventually has_exited
  check wait $governor
  check test ! -e paused
}

for log in working stalled closed full; do
  for WARNING in 0 50 3000000; do
    export WARNING
    : > speeds
    : > jobs
    put 50
    start run
    check eventually fan_is 0
    put 85
    check eventually test -e paused
    check eventually fan_is 100
    put 70
    check eventually fan_is 40
    kill -TERM $governor
    expect_clean_exit
    check test "$(uniq speeds | paste -s -d ,)" = 0,100,40
    check test "$(paste -s -d , jobs)" = pause,resume

    touch paused
    echo '{ "paused": ["fold"] }' > state/paused.json
    start resume
    expect_clean_exit
  done
done
governor=
