#!/bin/sh
# Tests README.md's examples, just as they're printed there.
set -e
. test/support/helpers.sh

# The first is a whole program, and README.md shows what it prints.
start_importer first_example
readme_block 'Getting started' stet > src/main.stet
quietly stet build
expect_output tmp/main "$(readme_block 'Getting started' text)"

# The example of a trial is a function, which gets tests of its own.
cd "$package"
mkdir -p tmp/readme
{
  echo 'import groups { GroupId, Groups }'
  echo
  readme_block Trials stet
} > tmp/readme/trial.stet

cat > tmp/readme/trial.tests <<'END'
import groups { Mark }

// The example doesn't return its mark, but a copy of the container gives the same one.
fn next_mark(take water: Groups<Text>) -> Mark { water.mark() }

test "a merge of a stale pair leaves no mark open for the trials after it" {
  set_time_limit(120s)
  var water = Groups<Text>.new()
  (a, b, c) = (water.add_group(), water.add_group(), water.add_group())
  water.insert(a, "a", 0)
  water.insert(b, "b", 1)
  water.insert(c, "c", 1000)
  merge_if_close(edit water, a, b)
  refused = next_mark(water)
  expect merge_if_close(edit water, a, b) fails :unknown_group

  for _ in 0..10_000_000 {
    water.adjust_group(a, -1)
    merge_if_close(edit water, a, c)
  }

  expect water.size(a) == 2 and water.total(a) == -19_999_999
  expect water.group_of("c") == c and water.value("c") == 1000
  expect water.keep(refused) fails :unknown_mark
}

type Fate = kept | merged_away | removed

fn group_with(edit water: Groups<Text>, name: Str, values: [Int], fate: Fate) -> GroupId {
  group = water.add_group()
  for at, value in values { water.insert(group, "{name} {at}", value) }
  match fate {
    :kept => {}
    :merged_away => water.merge(water.add_group(), group)
    :removed => _ = water.remove_group(group)
  }

  group
}

test "however it ends, it closes just its own mark, and passes on any refusal" (
  targets: List<Int>,
  sources: List<Int>,
  fates: [Fate; 2],
  is_one_group: Bool,
  is_nested: Bool,
) {
  var water = Groups<Text>.new()
  target = group_with(edit water, "target", targets, fates[0])
  source = if is_one_group { target } else { group_with(edit water, "source", sources, fates[1]) }
  outer: Mark? = if is_nested { water.mark() } else { none }
  own = next_mark(water)
  if water.has_group(target) and water.has_group(source) {
    expect merge_if_close(edit water, target, source) succeeds
  } else {
    expect merge_if_close(edit water, target, source) fails :unknown_group
  }

  expect water.keep(own) fails :unknown_mark
  if outer is some(mark) { expect water.keep(mark) succeeds }
}
END

stet test --optimized tmp/readme/trial.tests
