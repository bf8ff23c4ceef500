#!/bin/sh
# Runs the `surveys` and `lower_limit` searches in bench/load on an optimized build.
# time_limits.expected has what they return without a survey or a lower limit. Each should take five
# seconds at most, and gets 20, for a busy machine.
set -e
stet build bench/load/main.stet -o tmp/time_limits
tmp/time_limits surveys > tmp/time_limits.times
tmp/time_limits lower_limit >> tmp/time_limits.times
sed -e '/^In all/d' -e 's/  *[0-9.]* ms  /: /' tmp/time_limits.times | diff test/time_limits.expected -
! grep -E ' ([2-9][0-9]{4}|[0-9]{6,})\.[0-9] ms  ' tmp/time_limits.times
