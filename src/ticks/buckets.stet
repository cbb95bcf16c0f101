// A sketch has a bit for each bucket of racks, which keeps it small in a large cluster. It takes a
// rack to be able to send if any in its bucket can, so a busy rack mustn't share with an idle one.
// Any choice of buckets gives the same plan.
import bitset { BitSet }
import ../shared/cluster { Rack, nowhere }
import ../shared/scenario { Event }
import ./placement { Placement }

pub const max_buckets = 256

// A bit for each bucket.
pub type BucketSet = [u64; max_buckets / 64]

pub const no_buckets: BucketSet = [0; max_buckets / 64]

pub type Buckets { by_rack: List<u8> }

pub fn Buckets.for_run(placement: Placement, events: [Event], rack_count: Size) -> Buckets {
  Buckets(expected_loads(placement, events, rack_count))
}

// Guesses how busy each rack will be, only in order to choose its bucket. It counts the rack's
// shards, leaving out the stripes that are whole and that no rack's failure or outage will touch.
fn expected_loads(placement: Placement, events: [Event], rack_count: Size) -> List<Int> {
  var troubled = BitSet.of([nowhere]), loads = List.filled(rack_count, 0)
  for event in events {
    if event.change is :rack_fails(rack) | :rack_goes_offline(rack) { troubled.add(rack) }
  }

  for stripe in 0..placement.stripe_count {
    racks = placement.online_racks(stripe)
    if not racks.any(rack => troubled.has(rack)) { continue }
    for rack in racks {
      if rack != nowhere { loads[rack] += 1 }
    }
  }

  loads
}

// From the most loaded rack down, each goes into the bucket that has the least so far.
pub fn Buckets.new(loads: [Int]) -> Buckets {
  var by_rack = List.filled(loads.size, u8(0)), totals = [0; max_buckets]
  for rack in List.filled_by(loads.size, rack => rack).sorted_by(rack => -loads[rack]) {
    bucket = totals.find_min_by(total => total) else panic("there are buckets")
    by_rack[rack] = u8(bucket)

    // Racks with no load are spread out too, since they may be given shards later.
    totals[bucket] += loads[rack] + 1
  }

  Buckets { by_rack }
}

// Racks whose loads weren't given take the buckets in turn.
pub fn Buckets.bucket_of(self, rack: Rack) -> Size {
  claim result < max_buckets

  @by_rack.get(rack) else u8.wrap(rack)
}
