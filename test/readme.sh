#!/bin/sh
# Runs the first example in README.md as it's shown there, and compares its log.
. "$(dirname "$0")/helpers.sh"

# Prints what's inside the block of this language.
block() { sed -n "/^\`\`\`$1\$/,/^\`\`\`\$/p" "$(dirname "$0")/../README.md" | sed '1d; $d'; }

mkdir out
ln -s "$PROGRAM" out/governor
block sh > example.sh
sh -e example.sh 2> log || fail "the example failed"
check test "$(cat log)" = "$(block text)"
check test "$(cat tmp/demo/speed)" = 40
check test ! -e tmp/demo/paused
