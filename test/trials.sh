#!/bin/sh
# Makes 200,000 trials of each kind on 1,000,000 members, in an optimized build. The benchmark
# checks its own answers, and needs about a second. If a trial visited every member, it would need
# minutes, and would meet the time limit.
set -e
stet build bench/trials.stet -o tmp/trials
timeout 10 tmp/trials 200000
