// Carries out a sample of the plan's repairs on real bytes, a rack at a time, as a cluster would.
import random
import ./cluster { Code, Rack }
import ./erasure
import ./field
import ./steps { Repair }

const default_shard_size = 4096

// The seed is fixed so that a run can be repeated.
const seed = 1

const never_again = Int.max_value()

pub type Sampler {
  wanted: Size,
  to_skip: Int,
  // How likely the next repair is to be kept.
  chance: F64 = 1.0,
  repairs: List<Repair> = [],
  rng: random.Rng = random.new(seed),
}

pub data Verdict { checked: Int, shard_size: Int, wrong: List<Repair> }

pub fn Sampler.new(wanted: Size) -> Sampler {
  Sampler { wanted, to_skip: if wanted == 0 { never_again } else { 0 } }
}

pub fn Sampler.offer(edit self, repair: Repair) {
  if @wants_next() { @keep(repair) }
}

// Counts a repair. If this returns true, the caller has to pass that repair to `keep`.
pub inline fn Sampler.wants_next(edit self) -> Bool {
  @to_skip -= 1
  @to_skip < 0
}

// This is reservoir sampling, so every repair is as likely to be kept. It draws how many to skip,
// by Li's algorithm L, and so needs no random number for those.
pub fn Sampler.keep(edit self, take repair: Repair) {
  if @repairs.size < @wanted {
    @repairs.push(repair)
  } else {
    @repairs[@rng.below(@wanted)] = repair
  }

  @to_skip = 0
  if @repairs.size < @wanted { return }
  @chance *= (1.0 - @rng.float()).pow(1.0 / F64(@wanted))
  skipped = (1.0 - @rng.float()).ln() / (1.0 - @chance).ln()
  @to_skip = skipped.floor().to_int() else never_again
}

pub fn random_contents(code: Code) -> List<u8> {
  var rng = random.new(seed)
  rng.bytes(code.data_shards * default_shard_size)
}

// Encodes the contents as one stripe, and tries each sampled repair on that.
pub fn Sampler.check(self, code: Code, contents: [u8]) -> Verdict {
  shards = erasure.encode(code, contents)
  Verdict {
    checked: @repairs.size,
    shard_size: shards[0].size,
    wrong: @repairs.filter(repair => not rebuilds(repair, shards)),
  }
}

// The destination has only its own helpers, and one partial sum from each sender.
fn rebuilds(repair: Repair, shards: [List<u8>]) -> Bool {
  if repair.helpers.any(helper => helper.shard == repair.shard) { return false }

  var rebuilt = partial_sum(repair, repair.destination, shards)
  for sender in repair.senders {
    field.add_scaled(edit rebuilt, 1, partial_sum(repair, sender, shards))
  }

  rebuilt == shards[repair.shard]
}

fn partial_sum(repair: Repair, rack: Rack, shards: [List<u8>]) -> List<u8> {
  sources = repair.helpers.map(helper => helper.shard)
  var sum = List.filled(shards[0].size, u8(0))
  for helper in repair.helpers {
    if helper.rack != rack { continue }
    weight = erasure.weight(helper.shard, sources, repair.shard)
    field.add_scaled(edit sum, weight, shards[helper.shard])
  }

  sum
}

pub fn Verdict.summary(self) -> Text {
  var text = "sample rebuilds: {@checked - @wrong.size} of {@checked} matched, "
  text.add("on {@shard_size}-byte shards\n")
  for repair in @wrong {
    text.add("mismatch: stripe {repair.stripe} shard {repair.shard}\n")
  }

  text
}
