#!/bin/sh
# Runs every call on a large group in an optimized build. The benchmark checks its own answers. If a
# call visited every member, it would need hours and not seconds, and would meet the time limit.
set -e
stet build bench/main.stet -o tmp/bench
timeout 120 tmp/bench 500000
