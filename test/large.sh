#!/bin/sh
# Governs a shelf of 50 hot boards and 200 jobs with the built program, $PROGRAM.
set -eu

board() { echo "{ \"name\": \"b$1\", \"read\": \"echo 75\", \"target\": 65, \"critical\": 80 }"; }

job() {
  cat << END
{ "name": "j$1", "board": "b$(($1 % 50))", "cost": $((1 + $1 * $1 % 7)), "commands": {
  "is_running": "test ! -e paused/$1", "pause": "touch paused/$1", "resume": "rm -f paused/$1" } }
END
}

list() {
  $1 0
  for number in $(seq $(($2 - 1))); do echo , && $1 "$number"; done
}

mkdir paused
cat > shelf.json << END
{
  "fan": { "set": "echo \$SPEED >> speeds", "quiet_limit": 40 },
  "boards": [$(list board 50)],
  "jobs": [$(list job 200)],
  "poll_seconds": 1, "timeout_seconds": 5, "settle_seconds": 12
}
END

"$PROGRAM" --state state run shelf.json 2> log &
governor=$!
trap 'kill -KILL $governor 2> /dev/null || true' EXIT

# The first lesson is saved after a whole plan has been made, carried out and measured.
for _ in $(seq 120); do
  if [ -e state/lessons.json ]; then break; fi
  sleep 1
done

test -e state/lessons.json
test -n "$(ls paused)"
kill -TERM $governor
wait $governor
test -z "$(ls paused)"
test "$(sort -u speeds)" = 40

# With every job spent and every board critical, the search is for the ceilings.
sed 's/"cost"/"allowance_seconds": 0, "cost"/; s/echo 75/echo 120/' shelf.json > spent.json
"$PROGRAM" --state state run spent.json 2> log &
governor=$!
for _ in $(seq 100); do
  if grep -q 'despite its allowance' log; then break; fi
  sleep 0.1
done

grep -q 'despite its allowance' log
kill -TERM $governor
wait $governor
test -z "$(ls paused)"
"$PROGRAM" --state state report spent.json | grep -Eq '^left today( +0:00:00){200}$'
