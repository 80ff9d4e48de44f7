#!/bin/sh
# Releases programs that have claims of their own, each just after the package was added. Such a
# release proves the package again, without its saved proofs. Run this from the package's folder.
set -e
. test/support/helpers.sh

start_program() {
  echo "$1"
  start_importer "$1"
}

release() {
  quietly stet release
  expect_output out/main "$1"
}

start_program unrelated_claim
readme_block 'Getting started' stet > src/main.stet
cat >> src/main.stet <<'END'

fn double(x: u8) -> Int {
  claim result >= 0

  2 * Int(x)
}
END
release "$(readme_block 'Getting started' text)"

# The arguments are the type of key, two keys, and the total that's claimed.
write_sum() {
  cat > src/main.stet <<END
import local/groups { Groups }

fn add_up(a: Int, b: Int) -> (Size, i128) {
  claim succeeds and result.0 == 2 and result.1 == $4

  var groups = Groups<$1>.new()
  group = groups.add_group()
  groups.insert(group, $2, a)
  groups.insert(group, $3, b)
  (groups.size(group), groups.total(group))
}

fn main() { Console.print("{add_up(3, 4).1}") }
END
}

start_program text_keys
write_sum Text '"a"' '"b"' 'a + b'
release 7

start_program number_keys
write_sum Int 1 2 'a + b'
release 7

start_program false_claim
write_sum Int 1 2 'a + b + 1'
if stet release > "$report" 2>&1; then echo "a false claim was released"; exit 1; fi
grep -q '^release: FAILED: the claim at src/main.stet:4 ' "$report" || { cat "$report"; exit 1; }

# The arguments are the type of key and one key. There's a claim about each of the package's calls.
write_every_call() {
  cat > src/main.stet <<END
import local/groups { GroupId, Groups }

pub data Seat { row: u8, name: Text }

type Name = $1

fn joins(edit groups: Groups<Name>, group: GroupId, key: Name) {
  claim if succeeds { groups.has(key) and groups.value(key) == 12 }

  groups.insert(group, key, 3)
  groups.adjust(key, 4)
  groups.adjust_group(group, 5)
}

fn travels(edit groups: Groups<Name>, home: GroupId, key: Name) -> Bool {
  claim if succeeds { result }

  (before, away) = (groups.value(key), groups.add_group())
  groups.move(key, away)
  groups.merge(home, away)
  groups.group_of(key) == home and groups.value(key) == before
}

fn is_between_the_ends(groups: Groups<Name>, key: Name) -> Bool {
  claim succeeds and result

  group = groups.group_of(key) else return true
  value = groups.value(key) else return false
  groups.has_group(group)
    and groups.min(group) is some(smallest)
    and groups.max(group) is some(largest)
    and smallest.value <= value <= largest.value
    and not groups.members(group).is_empty()
}

fn survives_a_trial(edit groups: Groups<Name>, group: GroupId, key: Name) -> Bool {
  claim if succeeds { result }

  before = (groups.value(key), groups.size(group), groups.total(group))
  mark = groups.mark()
  _ = groups.remove(key)
  groups.insert(group, key, 0)
  _ = groups.pop_min(group)
  _ = groups.pop_max(group)
  _ = groups.remove_group(group)
  groups.roll_back(mark)
  groups.keep(mark)
  before == (groups.value(key), groups.size(group), groups.total(group))
}

fn main() {
  var groups = Groups<Name>.new()
  group = groups.add_group()
  key: Name = $2
  joins(edit groups, group, key)
  _ = travels(edit groups, group, key)
  Console.print("{survives_a_trial(edit groups, group, key) and is_between_the_ends(groups, key)}")
}
END
}

start_program every_call_with_texts
write_every_call Text '"Ada"'
release true

start_program every_call_with_numbers
write_every_call Int 1
release true

start_program every_call_with_records
write_every_call Seat 'Seat { row: 1, name: "Ada" }'
release true
