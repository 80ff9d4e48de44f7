#!/bin/sh
# Releases programs that have claims of their own, each just after the package was added. Such a
# release proves the package again, without its saved proofs. Run this from the package's folder.
set -e
package=$PWD
programs=$(mktemp -d)
trap 'rm -rf "$programs"' EXIT

start_program() {
  echo "$1"
  mkdir "$programs/$1"
  cd "$programs/$1"
  stet new . tool empty > /dev/null
  stet add "$package" local/groups > /dev/null
}

release() {
  stet release > "$programs/report" 2>&1 || { cat "$programs/report"; exit 1; }
  [ "$(out/main)" = "$1" ] || { echo "it printed $(out/main), and not $1"; exit 1; }
}

start_program unrelated_claim
awk '/^```/ { fences++; next } fences == 1' "$package/README.md" > src/main.stet
cat >> src/main.stet <<'END'

fn double(x: u8) -> Int {
  claim result >= 0

  2 * Int(x)
}
END
release "11 in all
Chen has 4
Ada has 7"

# The arguments are the type of key, two keys, and the total that's claimed.
write_sum() {
  cat > src/main.stet <<END
import local/groups { Groups }

fn add_up(a: Int, b: Int) -> (Size, i128) {
  claim succeeds and result.0 == 2 and result.1 == $4

  var groups = Groups<$1>.new()
  group = groups.add_group()
  groups.insert(group, $2, a)
  groups.insert(group, $3, b)
  (groups.size(group), groups.total(group))
}

fn main() { Console.print("{add_up(3, 4).1}") }
END
}

start_program text_keys
write_sum Text '"a"' '"b"' 'a + b'
release 7

start_program number_keys
write_sum Int 1 2 'a + b'
release 7

start_program false_claim
write_sum Int 1 2 'a + b + 1'
if stet release > "$programs/report" 2>&1; then echo "a false claim was released"; exit 1; fi
grep -q '^release: FAILED: the claim at src/main.stet:4 ' "$programs/report" \
  || { cat "$programs/report"; exit 1; }
