#!/bin/sh
# Runs every call on a large group in an optimized build. The benchmark checks its own answers. If a
# call visited every member, it would need hours and not seconds, and would meet the time limit.
# A merge of two large groups can't be repeated that often, so the benchmark times it by itself.
set -e
stet build bench/main.stet -o tmp/bench
timeout 120 tmp/bench 500000
