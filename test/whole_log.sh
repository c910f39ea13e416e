#!/bin/sh
# The governor's log gets all that the config's lines print, or says that it didn't. That includes
# the processes that they leave behind.
. "$(dirname "$0")/helpers.sh"

configure "$(fan)" "$(board top)" "$(job fold top '' '' '' 'sh resume.sh')" "$(timing 0.1 20)"

# Given a file named count, the board's line prints the numbers up to that, once.
cat > top.sh << 'END'
if [ -e count ]; then seq "$(cat count)" >&2 && rm count; fi
echo 90
END

# The job's line leaves a process behind, which prints after the governor has gone.
cat > resume.sh << 'END'
echo resuming >&2
rm -f paused/fold
(timeout 60 sh -c 'until [ -e gone ]; do sleep 0.1; done' && echo left behind >&2 && touch alive) &
END

trap 'touch gone; clean_up' EXIT
mkfifo pipe

print_numbers() {
  put count "$1"
  eventually test ! -e count
}

start_with_reader() {
  trying="if the reader $1"
  rm -f gone alive
  cat pipe > log &
  reader=$! others=$!
  launch run 2> pipe
  eventually is_logged "paused fold"
}

# The reader ends once the governor and all that it left behind have.
stop_and_read_the_rest() {
  stop
  touch gone
  wait $reader
  others=
  check test -e alive
  check test "$(tail -n 3 log | paste -s -d ,)" = "resuming,resumed fold,left behind"
}

has_all_numbers() { [ "$(grep '^[0-9]' log | cksum)" = "$(seq "$1" | cksum)" ]; }

start_with_reader "keeps up"
print_numbers 400000
stop_and_read_the_rest
check has_all_numbers 400000
check test "$(grep -c dropped log)" = 0

start_with_reader "stops for a while"
kill -STOP $reader
print_numbers 400000
sleep 1
kill -CONT $reader
stop_and_read_the_rest
check has_all_numbers 400000
check test "$(grep -c dropped log)" = 0

# This is 79 MB. The numbers that are kept have to be whole, and only skip where the log says so.
start_with_reader "stops for too long"
kill -STOP $reader
print_numbers 10000000
kill -CONT $reader
eventually is_logged 10000000
stop_and_read_the_rest
check test "$(grep -c dropped log)" = 1
check awk '
  /dropped/ { last = "" }
  /^[0-9]/ { if ($1 <= most || last != "" && $1 != last + 1) exit 1; most = last = $1 }' log
