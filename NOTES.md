# Notes

## Open questions
None.

## Rules that must always hold
1. Among repairs that can start, those with the least margin go first.
2. No link carries more than its capacity in a tick.
3. A rebuilt shard is never placed where it breaks the limit on shards per rack, even on the spare.
4. A repair only reads shards that exist, and gives back exactly the bytes that were lost.
5. No tick ends while a repair could still start in it.
6. Every stripe that's lost or left unrepaired is reported, and so is every tick that a stripe spends at risk.
7. A warning is written exactly when its condition is true, unless the input is refused.
8. A stripe is reported lost exactly when too few of its shards exist, counting away ones.
9. No repair reads from or writes to an offline rack.
10. An away shard is rebuilt only if its rack is overdue or its stripe's margin is 0.
11. No repair waits for the spare.
12. A repair at margin 0 takes the fewest transfers that it can, with or without a spare.

## Other rules
- Each rack has one uplink and one downlink, and the network between them and inside a rack is never the bottleneck. Machines and disks aren't modeled, and a rack never runs out of space.
- Capacities count whole shards per tick. If no downlink can take in all of a repair's partial sums in one tick, the stripe is reported as stuck, and not repaired over several.
- Only repairs that can start are ranked. No capacity is held back for one that can't, so a repair with more margin may use it.
- Input has no end mark. A file that was cut short is planned as far as it goes, if its last line is still valid.
- Filling the spare comes before saving traffic, except at margin 0. Both come before spreading a stripe out, up to the rack limit, even if that's above the number of parity shards. Nothing bounds how many stripes the spare gets.
- A stripe that's given over the limit is accepted. Its shards aren't moved, and that rack gets no more of them.
- The warning counts each such stripe once, as it's given, before any event. Missing shards are in no rack. It names the lowest such stripe, and the first declared of its racks that are over the limit.
- A run that's refused as bad input writes its error, and no warning.
- Among stripes with the same margin, the lowest number goes first.
- A stripe's next repair rebuilds its lowest missing shard, or else its lowest in an overdue rack, or else, only at margin 0, its lowest away shard. A stripe with none of these holds up no other.
- Away shards don't count toward a margin. A stripe that's below 0 but not lost is unavailable, and can't be repaired until enough shards return.
- Once an away shard's repair starts, its old copy is written off for good, and takes no room when its rack returns.
- A stripe can have several repairs in a tick. One that has started adds 1 to the stripe's margin for ranking the next, but its shard can't be a helper until the next tick.
- The destination is the spare, if it's in service, has room for the shard under the limit, and the links can still carry the transfers to it. For a repair whose line of the plan says margin 0, no other rack that can take it may need fewer transfers. Otherwise it's the rack that needs the fewest transfers, then the one with the most downlink left, then the first declared.
- The senders are the racks with the most readable shards, then the most uplink left, then the first declared. A rack's lowest shards are read first, and the destination's own are used before any sender's.
- Events may come in any order. Those of one tick apply in the order given, before its repairs. Failing a failed rack, joining one that's in service, taking an offline or failed one offline, and losing a missing shard change nothing.
- Each outage has its own grace, even if the rack joined and went offline again within a tick. A rack that joins in the tick when it would be overdue is in time.
- `fail` and `lose` destroy away shards too. An offline rack that fails is an ordinary failed rack.
- A lost stripe is reported once and never repaired. One that's given with too few shards is lost in tick 0.
- A stripe is reported unavailable in each tick in which it is so once the events have applied, and wasn't in the tick before. Those lines come after the tick's losses and before its repairs, lowest stripe first.
- A stripe is at risk in each tick that it has a missing or away shard once that tick's events have applied, at the margin it has then. That includes the tick of its repair, and stops when it's lost.
- A run ends at the first tick with no later event in which nothing can start and every offline rack is overdue, whether or not it holds shards. That tick adds no time at risk, even for stuck stripes.
- Every stripe that's then at risk is stuck. They're listed by margin, from the lowest negative one, and then by number.
- The report's two lines about outages are there if the input has any `offline` event, even one that changes nothing.
- The report's line about the spare is there if the input has a `spare` line, even if the count is 0. It comes after those about outages.
- Every sample is tried on the same stripe of bytes, and the same input always gives the same output. One byte that isn't zero is enough for a `--data` file.
- On ordinary clusters and four idle cores, a million stripes take under 30 s and at most about 200 MB, even with a wide code, an unlimited capacity, events in thousands of ticks, a few dozen outages or a spare. Twice the stripes take about twice the time. Ordinary clusters are like README.md's timed ones, and it lists the exceptions, such as about a dozen racks, uplinks of a few shards, a code like 64+8, or dozens of outages that all last long enough to be rebuilt.
- The same time and memory hold for a pool in a few dozen racks of up to a thousand, wherever its racks are declared and whether or not the others hold stripes. There, twice the stripes take at most about three times as long, apart from the pools that README.md lists as slower.
- A capacity is at most 4,294,967,295, an event's tick and the grace at most 10^18, and the limit at most 256. A rack's name is one word of printable UTF-8 other than `-`.
