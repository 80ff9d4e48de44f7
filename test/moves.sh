#!/bin/sh
# Moves a third of 1,000,000 members between two groups, and then random ones, in an optimized
# build. The benchmark checks its own answers. The limit is the one that's promised for that third
# alone. If a move, or undoing one, visited every member, it would need minutes.
set -e
stet build bench/moves.stet -o tmp/moves
timeout 10 tmp/moves 200000
