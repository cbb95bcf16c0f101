# Shard Rebuild Triage

`triage` orders erasure-code repairs after rack failures. Given placements, link capacities and events, it repairs the stripes that are closest to loss first, and chooses each repair's helpers and destination. Helpers in one rack add up their contributions, so the rack sends one shard's worth however many of them there are. It carries out a sample of the repairs on real bytes, and reports how long stripes were at risk.

    stet build -o tmp/triage
    tmp/triage --plan examples/small.txt

prints

    tick 3 stripe 1 margin 0 shard 0 to d from b:2+3 c:4+5
    tick 4 stripe 0 margin 1 shard 0 to d from d:5 b:1+2 c:3
    tick 5 stripe 1 margin 1 shard 1 to d from d:0 b:2+3 c:4
    stripes: 2, of which 0 lost and 0 stuck
    repairs: 3, the last in tick 5
    transfers: 6, against 10 without combining
    margin  most stripes  ticks at risk  stripe-ticks
         0             1              1             1
         1             2              3             4
       any             2              3             5
    sample rebuilds: 3 of 3 matched, on 4096-byte shards

A stripe's *margin* is how many more shards it can lose, so at 0 the next loss destroys it. `b:2+3` is rack b's sum of shards 2 and 3. The table has a row for each margin at which stripes waited: the most that waited at once, the ticks in which any did, and their total wait. A *lost* stripe has too few shards left. A *stuck* one isn't lost, but no rack with room for it can get enough help over the links, or too many of its shards are in racks that never come back online.

| Option | |
|-|-|
| `--plan` | Print each repair, and each lost, unavailable and stuck stripe, before the report. |
| `--samples N` | Carry out N of the repairs, chosen at random, with a Reed-Solomon code over GF(256). The default is 100. |
| `--data FILE` | Use this file as the sample stripe's data, in place of random bytes. It can't be empty or all zeros. |

It exits with 0 if every stripe ends up whole, 1 if any is lost or stuck, 2 for bad input, 3 if its output couldn't be written, and 4 if a sample came out wrong. A closed pipe, as with `| head`, ends it with 141, and a panic with 101.

Before it starts planning, it warns on standard error if the limit is above the number of parity shards, and then if any stripe is given with more shards in one rack than the limit:

    triage: warning: limit 2 is above parity 1, so one rack can hold a fatal share of a stripe
    triage: warning: stripes given over the limit: 2, the first is stripe 1 with 3 shards in rack b

Warnings change neither the output nor the exit code.

## Input
The files are read in order as one scenario, or standard input if there are none. `#` starts a comment. The code and the limit come before the stripes, and a rack or a stripe before any line that names it. Stripes, shards and ticks count from 0.

| Line | Meaning |
|-|-|
| `code 4 2` | Each stripe has 4 data shards and 2 parity shards. There can be 256 in all. |
| `limit 2` | A rack may hold 2 shards of a stripe. |
| `rack a up 10 down 20` | Rack a can send 10 shards in a tick, and receive 20. There can be 65,535 racks. |
| `spare a` | Rack a is filled first. This can be given once. |
| `stripe a b b c - d` | The rack of each shard of the next stripe, or `-` if it's already missing. |
| `at 3 fail a` | At the start of tick 3, rack a loses everything and goes out of service. |
| `at 3 offline a` | It keeps its shards, but neither sends nor receives, as in a reboot or a power cut. |
| `at 9 join a` | It returns to service: empty if it failed, or with the shards that it still holds if it was offline. |
| `at 4 link a up 5 down 0` | Its capacities change. |
| `at 7 lose 12 3` | Stripe 12 loses shard 3, as when a disk fails. |
| `grace 20` | A rack that went offline in tick T is *overdue* from tick T+20. This can be given once, anywhere, and is 0 otherwise. |

A repair takes one tick, so all of its transfers have to fit in that tick. NOTES.md has the other decisions.

## Outages
The shards of an offline rack are *away*. They put their stripes at risk and don't count toward a margin, but a stripe is only lost when too few of its shards exist. Below margin 0 it's *unavailable*, and the table has a row for each negative margin. An away shard is rebuilt once its rack is overdue, or sooner if its stripe is at margin 0. The plan then names the rack whose copy is to be cleaned up:

    tick 2 stripe 7 unavailable
    tick 4 stripe 0 margin 1 shard 0 to e from b:1 c:2 replacing a

If the input has any `offline` event, the report has two more lines. The second counts each stripe once.

    away shards rebuilt: 3
    stripes ever unavailable: 1

## A spare rack
An empty rack has no helpers of its own, so it's seldom the cheapest destination. If it's named as the *spare*, a repair goes to it whenever it's in service and the links can still carry the transfers in that tick, even if another rack would need fewer. The exception is a repair at margin 0, which takes the fewest transfers that it can, so there the spare only wins a tie. Any other repair goes where it otherwise would, and none waits for the spare.

In every other way it's an ordinary rack. **It gets no more than the limit of any one stripe.** It needn't start empty, every event applies to it, and it's still the spare after it rejoins. The report has one more line, which counts every repair that went to it, even if that shard was later destroyed:

    rebuilt on the spare: 2

In SPEED.md's `mixed`, an added empty rack whose links carry 2,000 gets 855 of the 1.2 million rebuilt shards. As the spare it gets 920,910, for 10% more transfers.

**A fast spare can become the costliest rack to lose.** The limit holds for each stripe, but nothing bounds how many stripes the spare gets. Those 920,910 shards are about four times an average rack's share.

## Speed
[SPEED.md](SPEED.md) has the times that are promised, those that were measured, and the clusters that are slower.

## What's proved, checked and tested
**Proved, both in windows and a tick at a time**
- Among repairs that can start, those with the least margin go first, and no tick ends while one could still start. A repair *can start* if its shard is missing, in an overdue rack, or away at margin 0, and any destination and senders at all would do, whether or not the planner would choose them.
- The planner never asks a link for more than it has left in that tick. Each transfer that it plans is charged to the uplink and the downlink at its ends, and to no other link.
- A repair never goes to a rack that already holds the limit of that stripe's shards, counting those that are still being rebuilt. Placing the shard leaves that rack within the limit, and overwrites no other shard.

**Proved only in windows**
- A repair reads as many shards as the code has data shards, none of them is missing, and its senders are just the other racks that hold them. Scenarios with an outage or a spare aren't planned in windows, so for them this is only tested.

**Proved only a tick at a time, which is how every scenario with an outage or a spare is planned**
- The lowest stripe goes first among those with the same margin, and each tick starts with idle links.
- A stripe is found lost exactly when too few of its shards exist, counting away ones, and only once.
- No repair reads from or writes to an offline rack.
- An away shard is rebuilt only if its rack is overdue or its stripe's margin is 0. That a rack becomes overdue just when its grace runs out is only tested.
- A repair at margin 0 takes the fewest transfers that any destination and senders could, on what the links have left. So does any repair that doesn't go to the spare.
- A repair goes to the spare whenever the spare is in service, has room under the limit, and any senders at all could bring it enough help on what the links have left. Only at margin 0 may it go elsewhere instead, and then with fewer transfers than any way to the spare.
- No repair waits for the spare: if any destination would do, it starts. But above margin 0, the extra transfers to the spare can leave less of a link for the repairs that come after.

**Proved of the placements as they're given**
- A stripe that's over the limit is found exactly when there is one. Their count, the lowest of them, its first such rack and that rack's shards are right. Putting that into a warning is only tested.

**Where the proofs stop**
- They start from the placements, capacities, outages and spare that the program holds. That these are what the input and its events say is only tested. That includes the rule that going offline or coming back destroys no shard.
- They end once a repair is planned or a loss is found. Printing those, counting them for the report, and picking the samples are only tested.
- They cover each tick or window that's planned, but not the clock. The numbering of the ticks, skipping idle ones, where a window ends, and when a run is over are only tested. So are the choice between windows and a tick at a time, and changing over.
- They're about runs that don't panic. That a run neither panics nor goes on for ever is only tested.

**Checked in every run**

The program stops with a panic if one of the first three fails.
- A window's plan is printed from a journal. A 32-bit fingerprint of each repair is taken as it's planned, and again as its line is written. They're compared a page of the journal at a time, before those lines are printed, and the lines are counted.
- With `--plan`, each of a window's sampled repairs is printed exactly as it's rebuilt, byte for byte.
- A tick at a time, a repair's destination is in service.
- The sampled repairs give back the lost bytes, from one partial sum for each rack. They're tried on a whole stripe, so this doesn't show that their helpers still existed.

**Only tested**
- A repair in a window uses the fewest transfers, and one that goes to the spare above margin 0 uses the fewest that get there. Ties are broken as NOTES.md says.
- No helper is a shard that's still being rebuilt, and in a window, a repair's destination is in service.
- The lists of lost and stuck stripes, and every number in the report.
- Which of a stripe's shards is rebuilt first, the rack that a repair says it's replacing, and when a stripe is reported unavailable.
- Which warnings are written, in what words and order, and that `--data` is refused if it's all zeros.
- Speed. A tick at a time, a stripe takes at most 30 looks on average, on 24 drawn clusters of unequal racks. And 24 drawn pools take at most twice the work among up to a thousand racks that they do alone.
- Reading the input, whether by lines or in pieces, the field arithmetic and the erasure code.

These tests check the whole output, and so also what the proofs leave out:

| | |
|-|-|
| src/tests/audit.tests | A brute force tries every destination with every set of senders, and checks each rule in NOTES.md, ties included. It replays over a thousand clusters of up to 8 racks, as planned both ways and by test/model.stet, a thousand more with outages, and a thousand with a spare. That's a plain model, which shares no code with the program. |
| src/tests/limits.tests | Both ways print what the model does: for every code of up to 17 shards, for up to 4,096 racks, and with events so dense that a run changes over. Some hundreds of ticks with events don't make it do so. Outages are compared too, on up to 300 racks, and spares on up to 256. |
| test/large_plans.stet | The built program prints what the model does, line for line, on seventeen large clusters. All have events, two have outages, three have a spare, and most have unequal links, including one of a million stripes. |
| test/million.sh | A script checks the links, limits, helpers and order within each tick of another million-stripe plan. |
| test/ordinary.sh | The first three scenarios that are timed a tick at a time, above, still have the same checksums, and don't take minutes. |
| test/outages.sh | A power cut in five racks loses none of a million stripes, and just those in all five are unavailable. Two plans with 36 outages still have the same checksums, and don't take minutes. |
| test/spare.sh | Among a million stripes, a spare with unlimited links gets exactly one shard of each damaged stripe if the limit is 1, and most of `mixed`'s. Neither takes minutes. In a third cluster, a spare adds no time at margin 0. |
| test/pool.sh | Pools of a million stripes, among 256 to 1,000 racks, still have the same checksums and take under 30 s. |
| test/windows.sh | Large plans still have the same checksums. slow/against_model.sh, which takes minutes, compares five of those plans with the model. |

## The code
[CODE.md](CODE.md) is a map of the source and its tests.
