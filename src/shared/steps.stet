// What happens in a run, as either planner tells it to the report, the plan and the samples.
import ./cluster { Rack }

pub data Helper { shard: u8, rack: Rack }

pub data Repair {
  stripe: Int,
  shard: u8,
  // The stripe's margin before this repair, counting repairs that have already started.
  margin: Int,
  destination: Rack,
  helpers: List<Helper>,
  senders: List<Rack>,
  // If the shard is away, this is the rack that has its old copy.
  replaces: Rack? = none,
}

pub type Step =
  | repair(tick: Int, Repair)
  // These repairs were planned together, and aren't given one by one.
  | repairs(count: Int, last_tick: Int, transfers: Int, uncombined: Int)
  | loss(tick: Int, stripe: Int)
  // The stripe isn't lost, but too many of its shards have gone away for it to be read.
  | unavailable(tick: Int, stripe: Size)
  // Nothing more will happen, and the stripe still has a missing or away shard.
  | stuck(stripe: Int, margin: Int)
  // Time passed, and each of its ticks began with this many stripes at each margin from the lowest.
  | wait(ticks: Int, lowest_margin: Int, stripes: [Int])
