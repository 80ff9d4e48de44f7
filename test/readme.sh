#!/bin/sh
# Tests README.md's example of a trial, just as it's printed there.
set -e
mkdir -p tmp/readme
{
  echo 'import groups { GroupId, Groups }'
  echo
  sed -n '/^## Trials/,/^## Calls/p' README.md | sed -n '/^```stet/,/^```$/p' | grep -v '^```'
} > tmp/readme/trial.stet

cat > tmp/readme/trial.tests <<'END'
import groups { Mark }

// The example doesn't return its mark, but a copy of the container gives the same one.
fn next_mark(take water: Groups<Text>) -> Mark { water.mark() }

test "a merge of a stale pair leaves no mark open for the trials after it" {
  set_time_limit(120s)
  var water = Groups<Text>.new()
  (a, b, c) = (water.add_group(), water.add_group(), water.add_group())
  water.insert(a, "a", 0)
  water.insert(b, "b", 1)
  water.insert(c, "c", 1000)
  merge_if_close(edit water, a, b)
  refused = next_mark(water)
  expect merge_if_close(edit water, a, b) fails :unknown_group

  for _ in 0..10_000_000 {
    water.adjust_group(a, -1)
    merge_if_close(edit water, a, c)
  }

  expect water.size(a) == 2 and water.total(a) == -19_999_999
  expect water.group_of("c") == c and water.value("c") == 1000
  expect water.keep(refused) fails :unknown_mark
}
END

stet test --optimized tmp/readme/trial.tests
