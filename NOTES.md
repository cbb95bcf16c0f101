# Notes

## Open questions
SPEC.md is a brief, so these were decided here. Each would change the program if the owner meant otherwise.

- **What is a link?** Each rack has one uplink and one downlink, and the network between them and inside a rack is never the bottleneck. Machines and disks aren't modeled, and a rack never runs out of space.
- **How long does a repair take?** One tick. Capacities count whole shards per tick, so a tick should be long enough for a downlink to take in all of one repair's partial sums. If none can, the stripe is reported as stuck, and not repaired over several ticks.
- **May a repair with more margin use links that a more urgent one can't?** Yes. Only repairs that can start are ranked, and no capacity is held back for one that can't.
- **What if a given placement already breaks the rack limit?** It's accepted, since an emergency is no time to refuse it. Its shards aren't moved, and that rack gets no more of that stripe. Nothing in the output mentions it.
- **Is it better to save traffic or to spread a stripe out?** Traffic wins, up to the rack limit. So a limit above the number of parity shards lets repairs gather a fatal share of a stripe in one rack.
- **May a million stripes take minutes?** Yes, on the kinds of cluster that README.md lists. A sharper test of which stripes can start would take more memory for each stripe, and SPEC.md asks for little.
- **Should input have to show that it's complete?** No. It has no end mark, so a file that was cut short is planned as far as it goes, if its last line is still valid.
- **Should `--data` be refused if it's all zeros?** No, though any rebuild matches on such a file.

## Rules that must always hold
1. Among repairs that can start, those with the least margin go first.
2. No link carries more than its capacity in a tick.
3. A rebuilt shard is never placed where it breaks the limit on shards per rack.
4. A repair only reads shards that exist, and gives back exactly the bytes that were lost.
5. No tick ends while a repair could still start in it.
6. Every stripe that's lost or left unrepaired is reported, and so is every tick that a stripe spends at risk.

## Other rules
- Among stripes with the same margin, the lowest number goes first. A stripe's lowest missing shard is rebuilt first.
- A stripe can have several repairs in a tick. One that has started adds 1 to the stripe's margin for ranking the next, but its shard can't be a helper until the next tick.
- The destination is the rack that needs the fewest transfers, then the one with the most spare downlink, then the first declared.
- The senders are the racks with the most readable shards, then the most spare uplink, then the first declared. A rack's lowest shards are read first, and the destination's own are used before any sender's.
- Events may come in any order. Those of one tick apply in the order given, before its repairs. Failing a failed rack, joining one that's in service and losing a missing shard change nothing.
- A lost stripe is reported once and never repaired. One that's given with too few shards is lost in tick 0.
- A stripe is at risk in each tick that it lacks a shard once that tick's events have applied, at the margin it has then. That includes the tick of its repair, and stops when it's lost.
- A run ends at the first tick with no later event in which nothing can start. That tick adds no time at risk, even for stuck stripes.
- Every sample is tried on the same stripe of bytes, and the same input always gives the same output. An empty `--data` file is refused.
- A capacity is at most 4,294,967,295, an event's tick at most 10^18, and the limit at most 256. A rack's name is one word of printable UTF-8 other than `-`.
