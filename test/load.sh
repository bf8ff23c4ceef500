#!/bin/sh
# Runs the searches in bench/load on an optimized build. load.expected has the digests of what they
# returned before the package was tuned, when every placement went through the plain search.
# The digests for `partly_seen` and `left_out` are from when those options were added.
set -e
stet build bench/load/main.stet -o tmp/load
tmp/load > tmp/load.times
tmp/load unusual_inputs >> tmp/load.times
sed -n 's/  *[0-9.]* ms  /: /p' tmp/load.times | diff test/load.expected -
