#!/bin/sh
# Moves a third of 1,000,000 members between two groups, and then random ones, in an optimized
# build. The benchmark checks its own answers, and needs about a second. If a move, or undoing one,
# visited every member, it would need minutes, and would meet the time limit.
set -e
stet build bench/moves.stet -o tmp/moves
timeout 10 tmp/moves 200000
