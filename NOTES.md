# Notes

## Open questions
SPEC.md is a brief, so these were decided here. Each would change the plans if the owner meant otherwise.

- **What is a link?** Each rack has one uplink and one downlink, and the network between them and inside a rack is never the bottleneck. Machines and disks aren't modeled, and a rack never runs out of space.
- **How long does a repair take?** One tick. Capacities count whole shards per tick, so a tick should be long enough for a downlink to take in all of one repair's partial sums.
- **May a repair with more margin use links that a more urgent one can't?** Yes. Only repairs that can start are ranked, and no capacity is held back for one that can't.
- **What if a given placement already breaks the rack limit?** It's accepted, since an emergency is no time to refuse it. Its shards aren't moved, and that rack gets no more of that stripe.
- **Is it better to save traffic or to spread a stripe out?** Traffic wins, up to the rack limit. So a limit above the number of parity shards lets repairs gather a fatal share of a stripe in one rack.

## Rules that must always hold
1. Among repairs that can start, those with the least margin go first.
2. No link carries more than its capacity in a tick.
3. A rebuilt shard is never placed where it breaks the limit on shards per rack.
4. A repair only reads shards that exist, and gives back exactly the bytes that were lost.
5. No tick ends while a repair could still start in it.
6. Every stripe that's lost or left unrepaired is reported, and so is every tick that a stripe spends at risk.
