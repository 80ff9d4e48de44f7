# Measurements
These were taken on one server with AVX-512. The figures for memory were measured by hand. To take
your own, build a benchmark and run it from the package's folder, as each section shows.

## Single calls
Run `stet build bench/main.stet -o tmp/bench && tmp/bench 1000000`. That peaks at about 310 MB,
because it starts with a group for each member, and even a group of one takes 192 bytes. These are
the nanoseconds per call, with keys in random order.

| Members | `adjust_group` and `min` | `merge` | `insert` | `value` | `adjust` | A pop |
|-|-|-|-|-|-|-|
| 10,000 | 3 | 150 | 45 | 17 | 40 | 80 |
| 1,000,000 | 3 | 560 | 260 | 170 | 300 | 220 |

One group of 1,000,000 Int keys peaks at 65 MB as it's filled. A large group only inserts into its
last bucket, so the gaps in another stay until that bucket is empty. It therefore peaks at about 115
MB if members keep leaving and joining at random, and at 290 MB if each is left in its own bucket.
Moves alone can reach that worst case.

## Moves
Run `stet build bench/moves.stet -o tmp/moves && tmp/moves 200000`. A `move` between two groups of
500,000 takes about 750 ns with keys in random order, and 220 ns with keys in rising order. It
leaves a gap as a removal does, so endless random moves there settle at about 110 MB.

## Trials
Run `stet build bench/trials.stet -o tmp/trials && tmp/trials 200000`, which has two groups of
500,000 members.

| Trial | Time |
|-|-|
| `adjust_group`, `merge`, `pop_min` and `roll_back`, to a mark that stays open | 0.6 µs |
| `mark`, five calls on random members, `roll_back` and `keep` | 1.5 µs |

While a mark is open, each bucket, branch and member that's about to change is first copied to a
journal. A roll back copies those back, and visits nothing else. So undoing a call may cost as much
as making it did.

- A roll back leaves its part of the journals to be used again, and keeping the earliest mark frees
  them. So the first trial above stays at 65 MB, however often it's made.
- An open mark takes about 150 bytes, and its journals grow with what has changed. Popping all
  1,000,000 members in one trial takes about 45 MB more, and 10 ms to roll back.
- Changes that are kept inside an earlier mark stay in the journals until that one is rolled back or
  closed. That's about 150 bytes for each kept `adjust_group`, so close a mark that you no longer
  need.
- A member that leaves under a mark may keep its key's place until no mark is open, so that a roll
  back never has to put a key back. A key that has gone is copied and hashed once more, when a new
  one takes its place, and costs later trials nothing.
- A program that makes no mark pays for them too, with up to 8% of the jobs' times below, 4 bytes
  for each bucket, and about 130 bytes for each container.

## Whole jobs
Run one with `stet build bench/jobs.stet -o tmp/jobs && tmp/jobs numbers`. With only AVX2, the first
two take about a fifth and two fifths longer.

| Job | What it does | Time | Memory |
|-|-|-|-|
| `numbers` | Simulates 1,000,000 members in 100,000 groups, until they've all merged | 1.5 s | 91 MB |
| `texts` | The same for 10,000 members with text keys and many ties, 100 times | 0.4 s | 2 MB |
| `arborescence` | Runs Chu-Liu/Edmonds on 400,000 nodes and 2,000,000 arcs | 0.6 s | 193 MB |

package.counts is a profile of all five jobs in bench/jobs.stet, which saves about 4%. After a large
change, or a change to the busiest functions, take it again:

```sh
stet build bench/jobs.stet -o tmp/jobs --profile --for-package -- \
  sh -c 'for job in numbers texts arborescence wide tiny; do tmp/jobs $job; done'
```
