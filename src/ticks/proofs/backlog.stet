part of backlog

spec fn Leaders.contains(self, stripe: Int) -> Bool {
  0 <= stripe < @rows.size * chunk_size and is_in(@rows[stripe / chunk_size], stripe % chunk_size)
}

spec fn with_item(waiting: [List<u16>?], stripe: Int, racks: List<u16>?) -> List<List<u16>?> {
  opaque

  claim result.size == waiting.size
  claim every other, item in result {
    item == if other == stripe { racks } else { waiting[other] }
  }

  if 0 <= stripe < waiting.size {
    waiting[..stripe] + [racks] + waiting[stripe + 1..]
  } else {
    waiting
  }
}

spec fn Queue.has(self, stripe: Int) -> Bool {
  0 <= stripe < @waiting.size and @waiting[stripe] is not none
}

spec fn Queue.racks(self, stripe: Int) -> List<u16> {
  if 0 <= stripe < @waiting.size and @waiting[stripe] is some(racks) { racks } else { [] }
}

spec fn Queue.key_of(self, stripe: Int) -> u64 { @cohorts.key_of(@racks(stripe), stripe) }

spec fn Queue.is_settled(self, stripe: Int) -> Bool {
  @has(stripe) and @cohorts.has(@key_of(stripe))
}

spec fn Queue.follows(self, stripe: Int, earlier: Int) -> Bool {
  @is_settled(stripe)
    and @is_settled(earlier)
    and @cohorts.are_neighbors(@key_of(earlier), @key_of(stripe))
    and is_permutation(@racks(earlier), @racks(stripe))
}

spec fn Queue.ahead_of(self, stripe: Int) -> Int {
  opaque

  claim if @has(stripe) and not @leaders.contains(stripe) {
    0 <= result < stripe and @follows(stripe, result)
  }

  range_list(0, max(stripe, 0)).find_where(earlier => @follows(stripe, earlier)) else 0
}

spec fn Queue.differs_only_at(self, stripe: Int, before: Queue) -> Bool {
  @waiting.size == before.waiting.size and every other, racks in @waiting {
    other == stripe
      or racks == before.waiting[other] and @is_settled(other) == before.is_settled(other)
  }
}

spec fn Queue.agrees_with(self, placement: Placement) -> Bool {
  @waiting.size == placement.stripe_count and every stripe in 0..placement.stripe_count {
    not @has(stripe) or @racks(stripe) == placement.shards(stripe).online_racks
  }
}

pub spec fn Backlog.has_at(self, margin: Int, stripe: Int) -> Bool {
  0 <= margin < @queues.size and @queues[margin].has(stripe)
}

pub spec fn Backlog.has(self, stripe: Int) -> Bool {
  any queue in @queues { queue.has(stripe) }
}

pub spec fn Backlog.is_settled(self, stripe: Int) -> Bool {
  any queue in @queues { queue.is_settled(stripe) }
}

spec fn Backlog.admits(self, stripe: Int, supply: Supply) -> Bool {
  0 <= stripe < @sketches.size * chunk_size
    and @sketches[stripe / chunk_size].lane(stripe % chunk_size).admits(supply)
}

// It leads its cohort, and its sketch doesn't rule it out.
pub spec fn Backlog.must_try(self, margin: Int, stripe: Int, supply: Supply) -> Bool {
  0 <= margin < @queues.size
    and @queues[margin].leaders.contains(stripe)
    and @admits(stripe, supply)
}

// Each stripe that's waiting is in the queue for its margin, with a sketch that's fair to it.
pub spec fn Backlog.agrees_with(self, placement: Placement) -> Bool {
  @queues.size == placement.code.width - placement.code.data_shards
    and (every queue in @queues { queue.agrees_with(placement) })
    and (every margin, queue in @queues {
      every stripe in 0..placement.stripe_count {
        not queue.has(stripe)
          or placement.shards(stripe).margin() == margin and every supply: Supply {
            not choices.may_start(placement.shards(stripe), supply, @buckets)
              or @admits(stripe, supply)
          }
      }
    })
    and @has_fair_stalls(placement)
}

// A stall only lists stripes that are in its queue, and can't start on its links.
spec fn Backlog.has_fair_stalls(self, placement: Placement) -> Bool {
  every margin, stalls in @stalls {
    stalls.are_fair_to(placement)
      and identical(stalls.buckets, @buckets)
      and every stripe: Int { stalls.links_for(stripe) is none or @has_at(margin, stripe) }
  }
}

pub spec fn Backlog.differs_only_at(self, stripe: Int, before: Backlog) -> Bool {
  @sketches.size == before.sketches.size
    and (every other: Int {
      other == stripe
        or @has(other) == before.has(other) and @is_settled(other) == before.is_settled(other)
    })
    and every other in 0..@sketches.size * chunk_size {
      other == stripe
        or @sketches[other / chunk_size].lane(other % chunk_size)
          == before.sketches[other / chunk_size].lane(other % chunk_size)
    }
}

// The answer that it has kept still holds for the stripes that are ahead of it.
pub spec fn Pass.is_current(self, backlog: Backlog) -> Bool {
  (chunk, supply) = @tested else return true
  every lane in 0..chunk_size {
    stripe = chunk * chunk_size + lane
    stripe < @next_stripe or not backlog.admits(stripe, supply) or is_in(@may_start, lane)
  }
}

// A stripe that may start is only passed over if it follows one that has the same racks.
pub spec fn Backlog.stripe_ahead(
  self,
  placement: Placement,
  margin: Int,
  stripe: Int,
  supply: Supply,
) -> Int {
  opaque

  require @agrees_with(placement), @has_at(margin, stripe), not @must_try(margin, stripe, supply)
  require choices.may_start(placement.shards(stripe), supply, @buckets)
  claim 0 <= result < stripe and @has_at(margin, result) and @is_settled(result)
  claim is_permutation(placement.shards(result).online_racks, placement.shards(stripe).online_racks)

  @queues[margin].ahead_of(stripe)
}
