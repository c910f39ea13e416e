#!/bin/sh
# Gives the built program, $PROGRAM, a history that takes seconds to fit, and checks that the fan is
# still set on time. There's one fit at the start, and another after the first pause is measured.
set -eu

# Only the first board is hot, and only the jobs "one" and "two" may be paused.
awk 'BEGIN {
  printf "{ \"fan\": { \"set\": \"date +\\\"%%s%%3N $SPEED\\\" >> speeds\", \"quiet_limit\": 40 },"
  printf "\"poll_seconds\": 0.5, \"timeout_seconds\": 3, \"settle_seconds\": 7, \"boards\": ["
  for (board = 0; board < 50; board++) {
    printf "%s{ \"name\": \"b%d\", \"read\": \"echo %d\", \"target\": 65, \"critical\": 80 }",
      board ? "," : "", board, board ? 50 : 66
  }
  printf "], \"jobs\": ["
  for (job = 0; job < 200; job++) {
    printf "{ \"name\": \"j%d\", \"board\": \"b%d\", \"essential\": true },", job, job % 50
  }
  for (cost = 1; cost <= 2; cost++) {
    name = cost == 1 ? "one" : "two"
    printf "{ \"name\": \"%s\", \"board\": \"b0\", \"cost\": %d, \"commands\": {", name, cost
    printf "\"is_running\": \"test ! -e %s\", \"pause\": \"touch %s\",", name, name
    printf "\"resume\": \"rm -f %s\" } }%s", name, cost == 1 ? "," : "] }"
  }
}' > shelf.json

# Each lesson shares all but one of its jobs with the next, which makes them hard to tell apart.
mkdir state
awk 'BEGIN {
  printf "{ \"lessons\": ["
  for (lesson = 0; lesson < 200; lesson++) {
    printf "%s{ \"resumed\": [], \"paused\": [", lesson ? "," : ""
    for (at = 0; at < 17; at++) printf "%s\"j%d\"", at ? "," : "", (lesson + at) % 200
    printf "], \"cooling\": {"
    for (board = 0; board < 50; board++) {
      printf "%s\"b%d\": %d", board ? "," : "", board, 51000 + (lesson * 7 + board * 13) % 11 * 100
    }
    printf "} }"
  }
  printf "] }"
}' > state/lessons.json

now() { date +%s%3N; }

# The limit comes from the time that a fit takes here, so that it suits a slower machine too.
started=$(now)
"$PROGRAM" --state state learned shelf.json > /dev/null
limit=$((($(now) - started) / 2))
if [ $limit -lt 1000 ]; then
  echo "a fit is too quick on this machine to hold anything up" > "$SKIP_FILE"
  exit 0
fi

echo "$(now) 40" > speeds
"$PROGRAM" --state state run shelf.json 2> log &
governor=$!
trap 'kill -KILL $governor 2> /dev/null || true' EXIT

# Pausing "one" does nothing for the board, so the plan after the second fit pauses "two".
for _ in $(seq 1200); do
  if [ -e two ]; then break; fi
  sleep 0.1
done

test -e two
grep -q '"one"' state/lessons.json
kill -TERM $governor
wait $governor

# A speed of 100 would mean that the readings had gone stale.
awk -v limit=$limit '
  NR > 1 && $1 - previous > limit { print "the fan waited", $1 - previous, "ms"; exit 1 }
  $2 != 40 { print "the fan was set to", $2; exit 1 }
  { previous = $1 }' speeds
