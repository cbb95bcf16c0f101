# Notes

## Rules that must always hold
1. Among repairs that can start, those with the least margin go first.
2. No link carries more than its capacity in a tick.
3. A rebuilt shard is never placed where it breaks the limit on shards per rack, even on the spare.
4. A repair only reads shards that exist, never reads from or writes to an offline rack, and gives back exactly the bytes that were lost.
5. No tick ends while a repair could still start in it, so no repair waits for the spare.
6. A stripe is reported lost exactly when too few of its shards exist, counting away ones. Every stripe that's left unrepaired is reported too, and so is every tick that a stripe spends at risk.
7. A warning is written exactly when its condition is true, except that a run that's refused as bad input writes only its error.
8. An away shard is rebuilt only if its rack is overdue or its stripe's margin is 0.
9. A repair at margin 0 takes the fewest transfers that it can.

## Other rules
These add to what SPEC.md and README.md say.

### The cluster and its input
- Each rack has one uplink and one downlink, and the network between them and inside a rack is never the bottleneck. Machines and disks aren't modeled, and a rack never runs out of space.
- A capacity is a whole number up to 4,294,967,295. An event's tick and the grace are at most 10^18, and the limit at most 256. A rack's name is one word of printable UTF-8 other than `-`.
- Input has no end mark. A file that was cut short is planned as far as it goes, if its last line is still valid.
- No shard is moved to bring a stripe within the limit. The warning counts each stripe that's over it once, as it's given, before any event, and missing shards are in no rack. It names the lowest such stripe, and the first declared of its racks that are over the limit.

### Events
- Events may come in any order. Those of one tick apply in the order given, before its repairs. Failing a failed rack, joining one that's in service, taking an offline or failed one offline, and losing a missing shard change nothing.
- Each outage has its own grace, even if the rack joined and went offline again within a tick. A rack that joins in the tick when it would be overdue is in time.
- `fail` and `lose` destroy away shards too, and `fail` ends the rack's outage.

### Repairs
- Only repairs that can start are ranked, and at the same margin the lowest stripe goes first. No capacity is held back for one that can't start, so a repair with more margin may use it.
- A stripe's next repair rebuilds its lowest missing shard, or else its lowest in an overdue rack, or else, at margin 0, its lowest away shard. A stripe with none of these holds up no other.
- Once an away shard's repair starts, its old copy is written off for good, and takes no room when its rack returns.
- A stripe can have several repairs in a tick. One that has started adds 1 to the stripe's margin for the next, but its shard can't be a helper until the next tick.
- Unless the spare gets it, a repair goes to the rack that needs the fewest transfers, then the one with the most downlink left, then the first declared. Only the limit spreads a stripe out, even if it's above the number of parity shards.
- The senders are the racks with the most readable shards, then the most uplink left, then the first declared. A rack's lowest shards are read first, and the destination's own are used before any sender's.

### The plan and the report
- A lost stripe is reported once and never repaired. One that's given with too few shards is lost in tick 0.
- A stripe is reported unavailable in each tick in which it is so once the events have applied, and wasn't in the tick before. Those lines come after the tick's losses and before its repairs, lowest stripe first.
- A stripe is at risk in each tick that it has a missing or away shard once that tick's events have applied, at the margin it has then. That includes the tick of its repair, and stops when it's lost.
- A run ends at the first tick with no later event in which nothing can start and every offline rack is overdue, whether or not it holds shards. That tick adds no time at risk. Every stripe that's then at risk is stuck, and they're listed by margin, from the lowest negative one, and then by number.
- The report's line about the spare comes after those about outages.
- Every sample is tried on the same stripe of bytes, and the same input always gives the same output.

### Speed
- On four idle cores, a million stripes take under 30 s and at most about 200 MB, in an ordinary cluster or in a pool of a large one. Twice the stripes take about twice the time, or at most about three times in a pool. SPEED.md says which clusters and pools these are, and lists the slower ones.
