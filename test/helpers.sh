# What the scripts share. Each of them starts in an empty folder, with the built program in
# $PROGRAM, and reads this file first.
set -eu

## Checking

# A script that tries several things can say in $trying which one it's at.
fail() {
  echo "${trying:+$trying, }$1"
  echo "the fan took: $(uniq speeds | tail -n 20 | xargs)"
  if [ -f log ]; then tail -n 40 log; fi
  exit 1
}

check() { "$@" || fail "this is false: $*"; }

# within SECONDS COMMAND...
within() {
  tries=$(($1 * 10))
  shift
  for _ in $(seq $tries); do
    if "$@"; then return; fi
    sleep 0.1
  done
  fail "this was never true: $*"
}

eventually() { within 30 "$@"; }

# is_logged PATTERN [TIMES]
is_logged() { [ "$(grep -cx "$1" log)" -ge "${2:-1}" ]; }

# Whether just these jobs are paused.
are_paused() { [ "$(ls paused | xargs)" = "$*" ]; }

fan_is() { [ "$(tail -n 1 speeds)" = "$1" ]; }
fan_took() { [ "$(uniq speeds | xargs)" = "$*" ]; }

## The shelf

# put FILE TEXT, so that a line never reads half of it.
put() { echo "$2" > "$1.new" && mv "$1.new" "$1"; }

# heat BOARD BASE [JOB DEGREES]...
# From now on `sh BOARD.sh` prints the base, plus the degrees of each of these jobs that's running.
heat() {
  script=$1.sh sum=$2
  shift 2
  while [ $# -gt 0 ]; do
    sum="$sum + \$(test -e paused/$1 && echo 0 || echo $2)"
    shift 2
  done
  put "$script" "echo \$(($sum))"
}

# Makes it look as if an earlier run had left this job paused.
leave_paused() {
  touch "paused/$1"
  echo "{ \"paused\": [\"$1\"] }" > state/paused.json
}

# The rest print parts of the config. An argument that's empty gets its default.

# fan [LINE [FIELDS]]
fan() { echo "{ \"set\": \"${1:-echo \$SPEED >> speeds}\", ${2:-\"quiet_limit\": 40} }"; }

# board NAME [LINE [FIELDS]]
board() {
  echo "{ \"name\": \"$1\", \"read\": \"${2:-sh $1.sh}\", ${3:-\"target\": 65, \"critical\": 80} }"
}

# job NAME BOARD [FIELDS [IS_RUNNING [PAUSE [RESUME]]]]
job() {
  cat << END
{ "name": "$1", "board": "$2", ${3:+$3,} "commands": { "is_running": "${4:-test ! -e paused/$1}",
  "pause": "${5:-touch paused/$1}", "resume": "${6:-rm -f paused/$1}" } }
END
}

spent='"allowance_seconds": 0'

# list FUNCTION COUNT calls the function with each number from 0, and puts commas between.
list() {
  $1 0
  for number in $(seq $(($2 - 1))); do echo , && $1 "$number"; done
}

# timing POLL TIMEOUT [SETTLE [TURN]]
timing() {
  echo "\"poll_seconds\": $1, \"timeout_seconds\": $2"
  echo "${3:+, \"settle_seconds\": $3} ${4:+, \"turn_seconds\": $4}"
}

# configure FAN BOARDS JOBS [TIMING]
configure() {
  echo "{ \"fan\": $1, \"boards\": [$2], \"jobs\": [$3] ${4:+, $4} }" > shelf.json
}

# lesson PAUSED RESUMED TOP_COOLING
lesson() {
  echo "{ \"paused\": [$1], \"resumed\": [$2], \"cooling\": { \"top\": $3, \"low\": 0 } }"
}

teach() {
  mkdir -p -m 700 state
  echo "{ \"lessons\": [$1] }" > state/lessons.json
}

## The governor

# Runs a command to its end.
governor() { "$PROGRAM" --state state "$1" shelf.json; }

# Starts a command in the background, where it would otherwise have SIGINT ignored. A script
# may hold a pipe open as descriptor 3, which the governor doesn't get.
launch() {
  env --default-signal=INT,PIPE "$PROGRAM" --state state "$1" shelf.json 3<&- &
  pid=$!
}

start() {
  : > log
  launch run 2>> log
}

expect_clean_exit() {
  check wait $pid
  pid=
  check are_paused
}

# stop [SIGNAL]
stop() {
  kill -"${1:-TERM}" $pid
  expect_clean_exit
}

## Setting up

# A script puts any other processes that it starts in $others.
clean_up() { kill -KILL $pid $others 2> /dev/null || true; }

end_others() {
  if [ -n "$others" ]; then kill $others && wait $others 2> /dev/null || true; fi
  others=
}

set_up() {
  pid= others=
  trap clean_up EXIT
  mkdir paused
  touch speeds
}

# Runs these functions side by side, each in a folder of its own.
run_cases() {
  cases=
  for name in "$@"; do
    mkdir "$name"
    (cd "$name"; set_up; "$name") &
    cases="$cases $name:$!"
  done

  status=0
  for each in $cases; do
    wait "${each#*:}" || { echo "failed: ${each%:*}"; status=1; }
  done
  return $status
}

set_up
