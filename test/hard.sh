#!/bin/sh
# Runs the `hard` searches in bench/load on an optimized build. hard.expected has what the plain
# search returns for them. Each should take five seconds at most, and gets 20, for a busy machine.
set -e
stet build bench/load/main.stet -o tmp/hard
tmp/hard hard > tmp/hard.times
sed -e '/^In all/d' -e 's/  *[0-9.]* ms  /: /' tmp/hard.times | diff test/hard.expected -
! grep -E ' ([2-9][0-9]{4}|[0-9]{6,})\.[0-9] ms  ' tmp/hard.times
