// Runs a whole job, as an ordinary caller would write it, and prints a checksum of its answers. The
// argument is the job's name: numbers, texts, arborescence, wide or tiny.

import groups { GroupId, Groups }
import random
import ./harness { Failure }

// Depends on every number that it's given, and on their order.
type Checksum { sum: u64 = 0 }

fn Checksum.add(edit self, number: Int) { @sum = @sum *% 1_000_003 +% u64.wrap(number) }

// Adjusts, reads, moves and merges at random until one group is left, and then empties it. The
// values start at `base` or up to `spread` above it.
fn simulate<K: Key + Copy + Owned>(
  keys: [K],
  group_count: Size,
  base: Int,
  spread: Int,
  number_of: fn(K) -> Int,
  edit rng: random.Rng,
  edit checksum: Checksum,
) {
  var groups = Groups<K>.new()
  var ids = List.filled_by(group_count, _ => groups.add_group())
  for key in keys {
    groups.insert(ids[rng.below(ids.size)], key, base + rng.below(spread))
  }

  while ids.size > 1 {
    for _ in 0..10 {
      group = ids[rng.below(ids.size)]
      groups.adjust_group(group, rng.between(-100, 100))
      if groups.min(group) is some(member) { checksum.add(member.value + number_of(member.key)) }
    }

    for _ in 0..10 {
      groups.adjust(keys[rng.below(keys.size)], rng.between(-100, 100))
    }

    for _ in 0..10 {
      checksum.add(groups.value(keys[rng.below(keys.size)]) else panic("every key is in a group"))
    }

    for turn in 0..4 {
      group = ids[rng.below(ids.size)]
      popped = if turn < 2 { groups.pop_min(group) } else { groups.pop_max(group) }
      if popped is some(member) {
        checksum.add(member.value + number_of(member.key))
        groups.insert(ids[rng.below(ids.size)], member.key, member.value)
      }
    }

    source = ids.swap_remove(rng.below(ids.size))
    groups.merge(ids[rng.below(ids.size)], source)
  }

  checksum.add(Int.wrap(groups.total(ids[0])))
  while groups.pop_min(ids[0]) is some(member) {
    checksum.add(member.value + number_of(member.key))
  }
}

data Arc { from: u32, to: u32, cost: u32 }

// The first arcs make a random tree, so that node 0 reaches every other.
fn random_graph(node_count: Size, arc_count: Size, edit rng: random.Rng) -> List<Arc> {
  List.filled_by(arc_count, i => {
    is_in_tree = i + 1 < node_count
    Arc {
      from: u32(rng.below(if is_in_tree { i + 1 } else { node_count })),
      to: u32(if is_in_tree { i + 1 } else { rng.below(node_count) }),
      cost: u32(rng.below(1_000_000)),
    }
  })
}

// Returns the node that stands for all those that have been contracted with this one.
fn leader(edit leaders: [u32], node: u32) -> u32 {
  var at = node
  while leaders[at] != at {
    leaders[at] = leaders[leaders[at]]
    at = leaders[at]
  }

  at
}

// Returns the cost of the cheapest arborescence from node 0, by Chu-Liu/Edmonds.
fn cheapest_arborescence(node_count: Size, arcs: [Arc]) -> Int {
  var groups = Groups<Int>.new()
  incoming: List<GroupId> = List.filled_by(node_count, _ => groups.add_group())
  for key, arc in arcs { groups.insert(incoming[arc.to], key, arc.cost) }

  var leaders = List.filled_by(node_count, node => u32(node))
  var visited_from = List.filled(node_count, i32(-1)), path = List<u32>(), cost = 0
  visited_from[0] = 0
  for start in 1..node_count {
    var node = leader(edit leaders, u32(start))
    path.clear()
    while visited_from[node] < 0 {
      cheapest = groups.pop_min(incoming[node]) else panic("node 0 reaches every other")
      var next = leader(edit leaders, arcs[cheapest.key].from)
      if next == node { continue }

      cost += cheapest.value
      groups.adjust_group(incoming[node], -cheapest.value)
      visited_from[node] = i32(start)
      path.push(node)
      if visited_from[next] == start {
        while path.pop() is some(other) and other != next {
          groups.merge(incoming[next], incoming[other])
          leaders[other] = next
        }

        visited_from[next] = -1
      }

      node = next
    }
  }

  cost
}

fn main() {
  [job] = Env.args() else fail Failure.usage
  var rng = random.new(1), checksum = Checksum {}
  match job {
    "numbers" | "wide" => {
      // The second is unusual input, with values all over the range of an Int.
      (base, spread) = if job == "wide" { (-(1 << 61), 1 << 62) } else { (0, 1_000_000) }
      keys = List.filled_by(1_000_000, key => key)
      simulate(keys, keys.size / 10, base, spread, key => key, edit rng, edit checksum)
    }
    "texts" | "tiny" => {
      // The second makes many small containers.
      (size, runs) = if job == "tiny" { (20, 50_000) } else { (10_000, 100) }
      keys: List<Text> = List.filled_by(size, i => "m{i}")
      for _ in 0..runs {
        simulate(keys, size / 10, 0, 100, key => key[key.size - 1], edit rng, edit checksum)
      }
    }
    "arborescence" => {
      node_count = 400_000
      arcs = random_graph(node_count, 5 * node_count, edit rng)
      checksum.add(cheapest_arborescence(node_count, arcs))
    }
    else => fail Failure.usage
  }

  Console.print("{checksum.sum}")
}
