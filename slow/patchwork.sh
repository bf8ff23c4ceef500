#!/bin/sh
# Compares hunts with the plain search on large drawn grids. Run it from the package's folder after
# changing a bound, a sweep or the hunt. It takes about six minutes.
set -e
stet build bench/patchwork/main.stet -o tmp/patchwork
tmp/patchwork 0 30000
