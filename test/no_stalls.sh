#!/bin/sh
# Runs bench/stalls.stet, which fails if any of its work is slow. It's built here, and not run
# as a script itself, because those aren't optimized.
set -eu
mkdir -p tmp/no_stalls
trap 'rm -r tmp/no_stalls' EXIT

stet build bench/stalls.stet -o tmp/no_stalls/stalls
tmp/no_stalls/stalls
