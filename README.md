# Shard Rebuild Triage

`triage` orders erasure-code repairs after rack failures. Given placements, link capacities and events, it repairs the stripes that are closest to loss first, and chooses each repair's helpers and destination. Helpers in one rack add up their contributions, so the rack sends one shard's worth however many of them there are. It carries out a sample of the repairs on real bytes, and reports how long stripes were at risk.

    stet build -o tmp/triage
    tmp/triage --plan examples/small.txt

prints

    tick 3 stripe 1 margin 0 shard 0 to d from b:2+3 c:4+5
    tick 4 stripe 0 margin 1 shard 0 to d from d:5 b:1+2 c:3
    tick 5 stripe 1 margin 1 shard 1 to d from d:0 b:2+3 c:4
    stripes: 2, of which 0 lost and 0 stuck
    repairs: 3, the last in tick 5
    transfers: 6, against 10 without combining
    margin  most stripes  ticks at risk  stripe-ticks
         0             1              1             1
         1             2              3             4
       any             2              3             5
    sample rebuilds: 3 of 3 matched, on 4096-byte shards

A stripe's *margin* is how many more shards it can lose, so at 0 the next loss destroys it. `b:2+3` is rack b's sum of shards 2 and 3. The table has a row for each margin at which stripes waited: the most that waited at once, the ticks in which any did, and their total wait. A *lost* stripe has too few shards left. A *stuck* one could be rebuilt, but no rack with room for it can get enough help over the links.

| Option | |
|-|-|
| `--plan` | Print each repair, loss and stuck stripe before the report. |
| `--samples N` | Carry out N of the repairs, chosen at random, with a Reed-Solomon code over GF(256). The default is 100. |
| `--data FILE` | Use this file as the sample stripe's data, in place of random bytes. |

It exits with 0 if every stripe ends up whole, 1 if any is lost or stuck, 2 for bad input, 3 if its output couldn't be written, and 4 if a sample came out wrong.

## Input
The files are read in order as one scenario, or standard input if there are none. `#` starts a comment. The code and the limit come before the stripes, and a rack or a stripe before any line that names it. Stripes, shards and ticks count from 0.

| Line | Meaning |
|-|-|
| `code 4 2` | Each stripe has 4 data shards and 2 parity shards. There can be 256 in all. |
| `limit 2` | A rack may hold 2 shards of a stripe. |
| `rack a up 10 down 20` | Rack a can send 10 shards in a tick, and receive 20. There can be 65,535 racks. |
| `stripe a b b c - d` | The rack of each shard of the next stripe, or `-` if it's already missing. |
| `at 3 fail a` | At the start of tick 3, rack a loses everything and goes out of service. |
| `at 9 join a` | It returns to service, empty. |
| `at 4 link a up 5 down 0` | Its capacities change. |
| `at 7 lose 12 3` | Stripe 12 loses shard 3, as when a disk fails. |

A repair takes one tick, so all of its transfers have to fit in that tick. NOTES.md has the other decisions.

## At full size
This makes a million 10+4 stripes on 8 racks, with a limit of 2 and links that carry 20, and fails a rack:

    examples/generate.sh 1000000 10 4 2 8 20 > tmp/cluster.txt
    echo 'at 0 fail r0' > tmp/events.txt
    tmp/triage tmp/cluster.txt tmp/events.txt

That plans 1.75 million repairs in about 4 seconds. Other million-stripe runs, on 8 to 65,535 racks, took from 1 to 15 seconds. The slowest had many ticks, and stripes that nearly all had different racks, since each tick scans a sketch of every such stripe that's waiting.

A stripe takes 2 bytes for each shard, a bit for each rack up to 256, a few bytes of flags, and an 8-byte key while it waits. A million damaged 10+4 stripes on 1,000 racks peaked at 85 MB.

## What's proved, checked and tested
**Proved**
- A repair never goes to a rack that already holds the limit of that stripe's shards, counting those that are still being rebuilt. Placing the shard leaves that rack within the limit, and overwrites no other shard.
- Sending a repair's transfers charges each one to the uplink and the downlink at its ends, and to no other link.

**Checked on every transfer**
- No link is charged more than its capacity in a tick. The program would stop with a panic first. That the planner never asks for too much, and that the charges are cleared only between ticks, is only tested.

**Checked in every run**
- The sampled repairs give back the lost bytes, from one partial sum for each rack.

**Only tested**
- Least margin goes first, no tick ends while a repair could start, each repair reads only shards that exist and uses the fewest transfers, and the report's numbers are right. A brute-force model replays the printed plans of over a thousand small clusters, and a script checks the links, limits, helpers and order within each tick of a million-stripe plan.
- The shortcuts that skip stripes change no repair, compared with trying every stripe.
- Reading the input, the field arithmetic and the erasure code.

## The code
| In src/ | |
|-|-|
| main, scenario, plan, report | The command, its input and its output |
| triage | The loop over ticks |
| planner | One repair's destination and helpers |
| placement, links, tournament | The state of the cluster |
| backlog, sketch, cohorts | Finding the next stripe that may be able to start |
| samples, erasure, field | Rebuilding real bytes |
