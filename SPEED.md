# Speed

## What's promised
On four idle cores, **a million stripes take under 30 s and at most about 200 MB.**

- That holds for *ordinary* clusters, which are like those that are timed below, even with a wide code, an unlimited capacity, events in thousands of ticks, a few dozen outages or a spare. Twice the stripes take about twice the time.
- It also holds for a *pool*, whose stripes are kept in a few dozen racks of up to a thousand. It doesn't matter where its racks are declared, or whether the others hold stripes. Twice the stripes take at most about three times as long.

## What stays slower
All the times on this page are for four idle cores with AVX-512, and with the output thrown away. Racks *of three ages* have three sizes of link, such as 20, 50 and 200. README.md explains the other words.

**Some clusters still take half a minute or more.** The planner keeps trying stripes that turn out not to fit, so the time grows with up to the square of the number of stripes. These clusters have so few racks that each stripe is in most of them, or very narrow links, or a very wide code. With a million:

| Scenario | Planned | Time |
|-|-|-|
| 10+4 with a limit of 4, on 9 racks of very unequal links, some of which carry only 1 to 5 | in windows, and may change over | from seconds to 5 minutes |
| 10+4 with a limit of 4, on 14 racks whose links carry 10 | in windows | half a minute to a minute |
| The same, with one very large capacity | a tick at a time | 1 minute |
| 17+3 or 10+4 with a limit of 3, on 12 racks of three ages | a tick at a time | half a minute to a minute |
| 10+4 or 17+3, on 60 to 6,000 racks whose uplinks carry only 2 to 20 | a tick at a time | 15 s to a minute |
| 64+8 with a limit of 2, on 120 racks of three ages | a tick at a time | 35 s, and 220 MB |

Dozens of outages can also take over 30 s, if they all last long enough for much of each rack to be rebuilt.

**In some clusters, twice the stripes can take up to three times as long.** A tick at a time, stripes that couldn't start are passed over until a tick has more left for them than the earlier ones had. That saves less if each tick leaves different links, as among equal racks or with a change of capacity in every tick, and in clusters of a thousand racks or more. `packed`, below, also takes three times as long if it has a spare that's as slow as its other racks.

**These pools in a large cluster are slower too,** and twice the stripes can take up to four times as long. The owner has accepted them.

| Pool | A million stripes |
|-|-|
| Racks of three ages, with a limit of 2 | 5 s |
| Two to four of its racks fail | 7 to 21 s |
| Uplinks that carry only 2 to 5 | 7 to 14 s |
| Many pools, with over 256 racks between them, each lose a rack at different times | 12 s for 17 pools |

## Measured times
`examples/loads.sh` makes scenarios of a million stripes, each of which loses a rack at tick 0:

    examples/loads.sh mixed > tmp/mixed.txt
    tmp/triage tmp/mixed.txt

### In windows
Where it can, the program plans a *window* of ticks at once: each stripe, in order of urgency, gets the first tick that it fits in.

| Scenario | Repairs | Report only | With `--plan` |
|-|-|-|-|
| `wide`: 10+4 on 200 racks, and two more fail | 1.1 million | 0.14 s, 28 MB | 0.16 s, 33 MB |
| `mixed`: 10+4 on 60 racks of three ages | 1.2 million | 0.13 s, 26 MB | 0.15 s, 37 MB |
| `throttled`: the same, with six slow racks | 1.2 million | 0.16 s, 27 MB | 0.17 s, 40 MB |
| `groups`: 8+3 in 4,096 placement groups | 1.4 million | 0.12 s, 26 MB | 0.14 s, 37 MB |
| `packed`: 6+3, three to a rack, on 12 racks | 3 million | 0.18 s, 21 MB | 0.24 s, 26 MB |

One core takes two to three times as long. `examples/generate.sh` makes other clusters.

A stripe takes a byte for each shard (two beyond 255 racks), one more for its count, and 4 between its repairs. With `--plan`, each repair takes about 8 bytes until its window is printed.

### A tick at a time
Some scenarios are planned a tick at a time instead. That gives the same plan, but a million stripes usually take 4 to 20 s, and 50 to 145 MB for codes up to 20 shards wide. They are those with:
- any `offline` event, or a `spare` line
- more than 16 shards in a stripe, or more than 4,095 racks
- a very large capacity, on any one rack or in any event. The most that windows take is 1,048,575 for 255 racks, and 65,535 for 4,095.
- so many events, or so few repairs in each tick, that windows keep looking at the same stripes in vain. The run changes over for good when that happens, typically after some tens of windows. But events don't cause that once no more than 512 ticks with events are left. Each of those can cost a look at every waiting stripe, which is about 25 ms for a million.

With `--plan`:

| Scenario | A million stripes | Two million |
|-|-|-|
| `long`: 17+3 with a limit of 2, on `mixed`'s racks | 8 s, 87 MB | 16 s |
| `throttled`, with one capacity of 4,294,967,295 | 5 s, 68 MB | 11 s |
| `throttled`, with a disk lost in each of 1,000 ticks | 6 s, 68 MB | 12 s |
| `wide`, with one capacity of 4,294,967,295 | 4 s, 85 MB | 11 s |

With a spare whose links carry anything from 20 to 4,294,967,295, each of the six scenarios takes 3 to 8 s and at most 90 MB. In `mixed`, an added empty rack whose links carry 2,000 gets 855 of the 1.2 million rebuilt shards. As the spare it gets 920,910, about four times an average rack's share, for 10% more transfers.

Outages add two bytes for each shard, and time for each stripe that they touch. `examples/outages.sh` makes them. With 36 outages, and the report only:

| Scenario | 10 ticks each, grace 20 | 10 ticks, grace 5 | 100 ticks, no grace | 1,500 ticks, grace 20 | Memory |
|-|-|-|-|-|-|
| 10+4 on 40 equal racks, none of which fails | 2 s | 5 s | 5 s | 18 s | 83 MB |
| `wide` | 6 s | 8 s | 10 s | 11 s | 116 MB |
| `mixed` | 8 s | 10 s | 11 s | 26 s | 98 MB |
| `throttled` | 9 s | 17 s | 14 s | **31 s** | 96 MB |
| `groups` | 10 s | 13 s | 10 s | 19 s | 80 MB |
| `packed` | 13 s | 11 s | 14 s | **54 s** | 73 MB |
| `long` | 12 s | 20 s | 19 s | **42 s** | 125 MB |

In the fourth case, much of each rack is rebuilt while it's away, which makes 4 to 14 million repairs.

Pools take about as long among 256 racks as among a thousand, though each tick still makes a quick pass over the waiting stripes. These have `--plan`, links that carry 40 and one of the pool's racks failing:

| Pool | A million stripes | Two million |
|-|-|-|
| 17+3 in 30 racks | 2.5 s, 100 MB | 6.5 s |
| 10+4 in 24 racks, with a spare or an outage elsewhere | 1.8 s, 90 MB | 5 s |
