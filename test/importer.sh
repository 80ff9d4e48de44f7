#!/bin/sh
# Adds the package to a new program that makes every call. That program's check mustn't report any
# of the package's guards, as it would for one in code that's inlined into the caller. Nor must it
# have to prove the package's claims, as it would if a `pub` function had a `proved require`.
set -e
. test/support/helpers.sh
start_importer every_call

cat > src/main.stet <<'END'
import local/groups { GroupId, Groups }

fn add<K: Key + Copy + Owned>(edit groups: Groups<K>, group: GroupId, keys: [K]) {
  for at, key in keys { groups.insert(group, key, at) }
}

fn main() {
  var numbers = Groups<Int>.new(), groups = Groups<Text>.new()
  add(edit numbers, numbers.add_group(), [1, 2])
  (north, south) = (groups.add_group(), groups.add_group())
  groups.insert(north, "Ada", 12)
  add(edit groups, south, ["Chen", "Dara"])
  groups.adjust("Ada", 1)
  groups.adjust_group(north, -4)
  groups.move("Chen", north)
  groups.merge(north, south)
  Console.print("{groups.size(north)} {groups.total(north)} {groups.members(north).size}")
  Console.print("{groups.has("Ada")} {groups.has_group(south)} {groups.group_of("Ada") == north}")
  Console.print("{groups.min(north) == groups.pop_min(north)}")
  Console.print("{groups.max(north) == groups.pop_max(north)}")
  Console.print("{groups.value("Dara") == groups.remove("Dara")}")
  mark = groups.mark()
  Console.print("{groups.remove_group(north).size} {groups.mark() == mark}")
  groups.roll_back(mark)
  groups.keep(mark)
}
END

quietly stet check -v
if grep -E '^deps/.*(unproved|may-not-terminate)' "$report"; then exit 1; fi

quietly stet prove
if grep '^Proved' "$report"; then exit 1; fi
