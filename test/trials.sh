#!/bin/sh
# Makes 200,000 trials of each kind on 1,000,000 members, in an optimized build. The benchmark
# checks its own answers. The limit is the one that's promised for the first kind alone, and all of
# them need about a tenth of it. If a trial visited every member, it would need minutes.
set -e
stet build bench/trials.stet -o tmp/trials
timeout 10 tmp/trials 200000
