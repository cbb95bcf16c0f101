# Shard Rebuild Triage

`triage` plans the repairs in an erasure-coded storage cluster after racks fail. It puts the data that's closest to being lost first, chooses which racks read and receive each repair, and reports how long the data was at risk.

## The words that it uses
Such a cluster keeps its data in *stripes*. A stripe is a set of equal pieces, called *shards*, that are spread over the racks. With a 4+2 *code*, each stripe has 4 shards of data and 2 of parity, and any 4 of them are enough to rebuild the others. A stripe's *margin* is how many more shards it can lose, so at margin 0 the next loss destroys it.

A *repair* rebuilds one shard in a destination rack, from other shards that are its *helpers*. Helpers in the same rack add up their contributions first, so that rack makes only one *transfer*, the size of a shard.

Time passes in equal steps, called *ticks*. Each rack's links can carry only so many transfers in a tick, and all of a repair's transfers have to fit in one tick.

## An example
In examples/small.txt, two stripes are spread over a small cluster, and then rack a fails:

    code 4 2      # 4 data shards and 2 parity shards
    limit 2       # at most 2 of a stripe's shards in a rack

    rack a up 1 down 2
    rack b up 1 down 2
    rack c up 1 down 2
    rack d up 1 down 2
    rack e up 1 down 2

    stripe a b b c c d
    stripe a a b b c c

    at 3 fail a

Build the program and run it from the top of the project:

    stet build -o tmp/triage
    tmp/triage --plan examples/small.txt

It prints the plan, and then the report:

    tick 3 stripe 1 margin 0 shard 0 to d from b:2+3 c:4+5
    tick 4 stripe 0 margin 1 shard 0 to d from d:5 b:1+2 c:3
    tick 5 stripe 1 margin 1 shard 1 to d from d:0 b:2+3 c:4
    stripes: 2, of which 0 lost and 0 stuck
    repairs: 3, the last in tick 5
    transfers: 6, against 10 without combining
    margin  most stripes  ticks at risk  stripe-ticks
         0             1              1             1
         1             2              3             4
       any             2              3             5
    sample rebuilds: 3 of 3 matched, on 4096-byte shards

Stripes, shards and ticks count from 0. Stripe 1 lost two shards, so it goes first: its shard 0 is rebuilt in rack d, from rack b's sum of shards 2 and 3 and rack c's sum of shards 4 and 5.

A *lost* stripe has too few shards left. A *stuck* one isn't lost, but no rack with room for it can get enough help within a tick, or too many of its shards are in racks that stay offline. The table has a row for each margin at which stripes waited, with the most that waited at once, the ticks in which any did, and their total wait.

## Input
The files that you name are read in order as one scenario, or standard input is if you name none. `#` starts a comment. The code and the limit come before the stripes, and a rack or a stripe comes before any line that names it.

| Line | Meaning |
|-|-|
| `code 4 2` | Each stripe has 4 data shards and 2 parity shards. There can be 256 in all. |
| `limit 2` | A rack may hold 2 shards of a stripe. |
| `rack a up 10 down 20` | Rack a can send 10 shards in a tick, and receive 20. There can be 65,535 racks. |
| `stripe a b b c - d` | The next stripe's shards are in these racks, and `-` is one that's already missing. |
| `at 3 fail a` | At the start of tick 3, rack a loses everything and goes out of service. |
| `at 3 offline a` | It keeps its shards, but neither sends nor receives, as in a reboot or a power cut. |
| `at 9 join a` | It returns to service: empty if it failed, or with the shards that it still holds if it was offline. |
| `at 4 link a up 5 down 0` | Its capacities change. |
| `at 7 lose 12 3` | Stripe 12 loses shard 3, as when a disk fails. |
| `grace 20` | A rack that went offline in tick T is *overdue* from tick T+20. This can be given once, anywhere, and is 0 otherwise. |
| `spare a` | Rack a is the *spare*, which is filled first. This can be given once. |

### Outages
The shards of an offline rack are *away*. They don't count toward a margin, but a stripe is only lost when too few of its shards exist. Below margin 0 it's *unavailable*, and can't be repaired until enough shards return. An away shard is rebuilt once its rack is overdue, or sooner if its stripe is at margin 0. Its line of the plan then ends with the rack whose old copy is to be cleaned up, as in `replacing a`.

If the input has any `offline` event at all, the report also counts the away shards that were rebuilt and the stripes that were ever unavailable.

### A spare rack
An empty rack has no helpers of its own, so it's seldom the cheapest destination. If you name it as the spare, a repair goes to it whenever it's in service, is under the limit and can be reached over the links in that tick, even if another rack would need fewer transfers. At margin 0, though, the spare only wins a tie.

The spare needn't start empty, every event applies to it, and it's still the spare after it rejoins. Whenever there's a spare, the report counts the repairs that went to it, including any that were later destroyed. Nothing bounds how many stripes it gets, so **a fast spare can become the costliest rack to lose.**

## Options, warnings and exit codes
- `--plan` prints each repair, and each lost, unavailable and stuck stripe, before the report.
- `--samples N` carries out N of the repairs on real bytes, with a Reed-Solomon code over GF(256). They're chosen at random, and the default is 100.
- `--data FILE` gives the bytes for those samples, in place of random ones. The file can't be empty or all zeros.

Before it plans, the program warns on standard error if the limit is above the number of parity shards, and then if any stripe is given with more shards in one rack than the limit. Warnings change neither the output nor the exit code.

It exits with 0 if every stripe ends up whole, 1 if any is lost or stuck, 2 for bad input, 3 if its output couldn't be written, and 4 if a sample came out wrong. A closed pipe, as with `| head`, ends it with 141, and a panic with 101.

## Speed
On four idle cores, a million stripes in an ordinary cluster take under 30 seconds and at most about 200 MB. Some clusters take longer, such as those with only about a dozen racks, very narrow links or a very wide code. [SPEED.md](SPEED.md) has the full promise, the slower cases and the measured times.

## What's proved and what's only tested
The program has two planners. One goes a tick at a time, and takes every scenario that has an outage or a spare. The other plans a *window* of many ticks at once, and is used where it can be, since it's far faster.

These rules are **proved of both planners:**
- Among repairs that can start, those with the least margin go first, and no tick ends while one could still start. A repair *can start* if its shard is due to be rebuilt, and any destination and helpers at all would do.
- No link is asked for more than it has left in a tick. Each transfer is charged to the links at its two ends, and to no others.
- No repair goes to a rack that already holds the limit of that stripe's shards, counting those that are being rebuilt, and none overwrites another shard.

These are **proved only a tick at a time:**
- At the same margin the lowest stripe goes first, and each tick starts with idle links.
- A stripe is found lost exactly when too few of its shards exist, counting away ones, and only once.
- No repair reads from or writes to an offline rack. An away shard is rebuilt only if its rack is overdue or its stripe's margin is 0.
- A repair at margin 0 takes the fewest transfers that it could on what the links have left. So does any repair that doesn't go to the spare.
- A repair goes to the spare whenever there's a way for it to, unless it's at margin 0 and needs fewer transfers elsewhere. No repair waits for the spare, though the extra transfers can leave less of a link for later repairs.

It's **proved only in windows** that a repair reads as many shards as the code has data shards, that none of them is missing, and that just the other racks that hold them send.

It's also proved that the stripes that are given over the limit are found and counted correctly.

The proofs start from the cluster as the program holds it, and end once a repair is planned or a loss is found. They assume that the run doesn't panic. So everything else is **only tested,** including:
- Reading the input and applying its events, such as that an outage destroys no shard and that a rack becomes overdue on time.
- The clock, which is how ticks are numbered and skipped, and when a window or a run ends.
- The choice of planner, changing from one to the other, and that they give the same plan.
- Which shard is rebuilt first, how other ties are broken, that no helper is still being rebuilt, and that filling the spare takes no more transfers than it has to.
- The printed plan, the warnings, every number in the report, and the samples with their erasure code.
- Speed, and that a run neither panics nor goes on for ever.

A few things are also **checked in every run.** The program panics if a line that it prints for a window doesn't have the fingerprint of the repair that was planned, or if a repair that's planned a tick at a time goes to a rack that's out of service. The samples have to give back the lost bytes, but they're tried on a whole stripe, so that doesn't show that their helpers still existed.

The tests compare the planners with each other, with a brute force on thousands of small clusters, and with a plain model on clusters of up to a million stripes. To run the proofs and the tests, use `stet prove --thorough` and `stet test --thorough --scripts`.

## Where to read more
[NOTES.md](NOTES.md) has the rules in finer detail, and [CODE.md](CODE.md) is a map of the source and its tests.
