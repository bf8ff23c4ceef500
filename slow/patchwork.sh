#!/bin/sh
# Compares hunts and surveys with the plain search on large drawn grids. Run it from the package's
# folder after changing a bound, a sweep, the hunt or a survey. It takes about a quarter of an hour.
set -e
stet build bench/patchwork/main.stet -o tmp/patchwork
tmp/patchwork 0 30000
