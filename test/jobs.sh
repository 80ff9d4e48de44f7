#!/bin/sh
# Runs each whole job at its full size. The checksums came from the package's first design, which
# had a binary tree for each group, so they don't depend on the present one.
set -e
stet build bench/jobs.stet -o tmp/jobs

check() {
  answer=$(timeout 120 tmp/jobs "$1")
  [ "$answer" = "$2" ] || { echo "$1 gave $answer, and not $2"; exit 1; }
}

check numbers 4023403858688336714
check texts 6955754862532619029
check arborescence 75391948467
check wide 2757624570073844734
check tiny 14293840373201331632
