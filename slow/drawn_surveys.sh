#!/bin/sh
# Times some 200 drawn searches with masses of ties or of partly seen placements, and fails if one
# takes ten seconds. Run it from the package's folder, on four idle cores, after changing which way
# a search is run. It takes about five minutes.
set -e
stet build bench/load/main.stet -o tmp/drawn_surveys
timeout 1200 tmp/drawn_surveys drawn_surveys > tmp/drawn_surveys.times
! grep -E ' [0-9]{5,}\.[0-9] ms  ' tmp/drawn_surveys.times
