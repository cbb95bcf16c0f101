part of stalls

// The links on which the stripe is remembered not to start.
pub spec fn Stalls.links_for(self, stripe: Int) -> Headroom? {
  if 0 <= stripe < @by_chunk.size * chunk_size
      and @by_chunk[stripe / chunk_size] is some(stall)
      and is_in(stall.stripes, stripe % chunk_size) {
    stall.links
  } else {
    none
  }
}

pub spec fn Stalls.are_fair_to(self, placement: Placement) -> Bool {
  every stripe in 0..placement.stripe_count {
    if @links_for(stripe) is some(links) { is_blocked(placement.shards(stripe), links) }
  }
}

// The unknown ones are among the stripes, and the chunk's stall covers the rest on these links.
spec fn Stalls.cover_all_but(
  self,
  unknown: Row,
  chunk: Int,
  stripes: Row,
  headroom: Headroom,
) -> Bool {
  every lane in 0..chunk_size {
    is_in(unknown, lane) == is_in(stripes, lane)
      or is_in(stripes, lane)
        and @by_chunk.get(chunk) is some(some(stall))
        and is_in(stall.stripes, lane)
        and stall.links.covers(headroom)
  }
}

spec fn is_fair(lane: Lane, shards: Shards, buckets: Buckets) -> Bool {
  every supply: Supply {
    not choices.may_start(shards, supply, buckets) or lane.admits(supply)
  }
}

// Each of these is a stripe that could be repaired, and has a sketch that's fair to it.
pub spec fn are_sketched(
  chunk: Int,
  stripes: Row,
  sketches: Chunk,
  placement: Placement,
  buckets: Buckets,
) -> Bool {
  placement.code.parity_shards() > 0 and every lane in 0..chunk_size {
    stripe = chunk * chunk_size + lane
    not is_in(stripes, lane)
      or stripe < placement.stripe_count
        and is_fair(sketches.lane(lane), placement.shards(stripe), buckets)
  }
}

pub spec fn all_blocked(
  chunk: Int,
  stripes: Row,
  placement: Placement,
  headroom: Headroom,
) -> Bool {
  every lane in 0..chunk_size {
    not is_in(stripes, lane) or is_blocked(placement.shards(chunk * chunk_size + lane), headroom)
  }
}
