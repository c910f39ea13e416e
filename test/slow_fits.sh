#!/bin/sh
# Gives the governor histories that take a long time to fit, on a shelf of 50 boards.
. "$(dirname "$0")/helpers.sh"

essential_job() { echo "{ \"name\": \"j$1\", \"board\": \"b$(($1 % 50))\", \"essential\": true }"; }

# configure_large FAN BOARD_FUNCTION JOBS TIMING. There are 200 essential jobs as well as these.
configure_large() { configure "$1" "$(list "$2" 50)" "$(list essential_job 200), $3" "$4"; }

# Each lesson has this many of the essential jobs, and shares all but one with the next, which makes
# them hard to tell apart.
teach_overlapping() {
  teach "$(awk -v width="$1" 'BEGIN {
    for (lesson = 0; lesson < 200; lesson++) {
      printf "%s{ \"resumed\": [], \"paused\": [", lesson ? "," : ""
      for (at = 0; at < width; at++) printf "%s\"j%d\"", at ? "," : "", (lesson + at) % 200
      printf "], \"cooling\": {"
      for (board = 0; board < 50; board++) {
        cooling = width * 3000 + (lesson * 7 + board * 13) % 11 * 100
        printf "%s\"b%d\": %d", board ? "," : "", board, cooling
      }
      printf "} }"
    }
  }')"
}

# The first three boards read their files. Each has a job that may be paused, once it's switched on.
board_with_file() {
  if [ "$1" -lt 3 ]; then line="cat b$1"; else line="echo 50"; fi
  board "b$1" "$line" '"target": 79, "critical": 80'
}

switched_job() { job "p$1" "b$1" '' "test -e on$1 -a ! -e paused/p$1"; }

# This fit takes minutes. Neither the fan, a critical board nor an exit waits for it.
nothing_urgent_waits_for_a_fit() {
  configure_large "$(fan)" board_with_file "$(list switched_job 3)" "$(timing 1 10)"
  teach_overlapping 40
  for board in b0 b1 b2; do put $board 50; done

  # A board is critical from the start.
  touch on0
  put b0 90
  start
  eventually are_paused p0
  stop

  # The fan follows a board that warms up during the fit, and then its job is paused.
  put b0 50
  : > speeds
  start
  eventually fan_is 0
  put b0 79
  eventually fan_is 40
  put b0 90
  eventually are_paused p0

  # A second board goes critical while the first still is.
  touch on1
  put b1 90
  eventually test -e paused/p1

  # A third does once they've cooled, when the fit can begin again.
  put b0 50
  put b1 50
  eventually fan_is 40
  sleep 3
  touch on2
  put b2 90
  eventually test -e paused/p2
  stop
}

now() { date +%s%3N; }

# Teaches harder and harder histories, until one takes 3 seconds to fit on this machine, and sets
# $fit_ms. The work doesn't rise with the width, so these are in the order that was measured.
teach_for_seconds() {
  for width in 17 19 18 20 25 40; do
    teach_overlapping $width
    started=$(now)
    governor learned > /dev/null
    fit_ms=$(($(now) - started))
    if [ $fit_ms -ge 3000 ]; then return; fi
  done
  fail "no history is slow enough to fit"
}

only_first_is_hot() { board "b$1" "echo $(($1 == 0 ? 66 : 50))"; }

# There's one fit at the start, and another after the first pause is measured.
the_fan_is_set_on_time_during_fits() {
  configure_large "$(fan 'echo $(date +%s%3N) $SPEED >> speeds')" only_first_is_hot \
    "$(job one b0), $(job two b0 '"cost": 2')" "$(timing 0.5 3 7)"
  teach_for_seconds
  echo "$(now) 40" > speeds
  start

  # Pausing "one" does nothing for the board, so the plan after the second fit pauses "two".
  within 120 test -e paused/two
  check grep -q '"one"' state/lessons.json
  stop

  # A speed of 100 would mean that the readings had gone stale.
  awk -v limit=$((fit_ms / 2)) '
    NR > 1 && $1 - previous > limit { print "the fan waited", $1 - previous, "ms"; exit 1 }
    $2 != 40 { print "the fan was set to", $2; exit 1 }
    { previous = $1 }' speeds
}

run_cases nothing_urgent_waits_for_a_fit the_fan_is_set_on_time_during_fits
