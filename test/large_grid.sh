#!/bin/sh
# Runs the benchmark on an optimized build, which fails if a search misses what was planted.
set -e
stet build bench/main.stet -o tmp/large_grid
tmp/large_grid 1024
