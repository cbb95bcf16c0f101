part of window

spec fn is_in_order_up_to(repairs: [Started], rules: Rules, margin: Int) -> Bool {
  is_in_order_of_margin(repairs, rules)
    and every repair in repairs { margin_of(repair.racks, rules) <= margin }
}

spec fn Arrivals.items(self) -> [Arrival] {
  @oldest.reversed() + @lists.items().flat_map(list => list.reversed())
}

spec fn Queue.suits(self, timetable: Timetable, stripes: Stripes) -> Bool {
  are_rules_for(@rules, stripes)
    and timetable.rules == @rules
    and is_fewest(timetable.fewest_senders, @rules, stripes.most_held)
    and @latest.size == stripes.layout.stripe_count
}

// The stripes are in order, from `start` on, and all have this margin.
spec fn are_moved(moved: [Size], start: Int, margin: Int, stripes: Stripes) -> Bool {
  (every later in 0..moved.size {
    every earlier in 0..later { moved[earlier] < moved[later] }
  }) and every stripe in moved { stripe >= start and stripes.has_margin(stripe, margin) }
}

spec fn Queue.has_arrivals(self, arrivals: [Arrival]) -> Bool {
  arrivals.size == @moved_here.size + @moved_on.size
    and (every at, stripe in @moved_here { @latest.get(stripe) == arrivals[at] })
    and every at, stripe in @moved_on { @latest.get(stripe) == arrivals[@moved_here.size + at] }
}

spec fn is_marked(moved: [u64], stripe: Int) -> Bool {
  moved.get(stripe / block_size) is some(word) and has_bit(word, stripe % block_size)
}

// The stripes at this margin are recorded up to `recorded`, and chosen up to `chosen`. Any that's
// still to be chosen, at this margin or another, is either marked or has had no repair.
spec fn Queue.are_moves_marked(
  self,
  margin: Int,
  recorded: Int,
  chosen: Int,
  stripes: Stripes,
) -> Bool {
  0 <= recorded <= chosen
    and @latest.size == stripes.layout.stripe_count
    and are_moved(@moved_here, chosen, margin, stripes)
    and are_moved(@moved_on, 0, margin + 1, stripes)
    and (every stripe in @moved_on { stripe < recorded })
    and (every stripe: Size {
      is_marked(@moved, stripe) == (@moved_here.has(stripe) or @moved_on.has(stripe))
    })
    and every stripe, last in @latest {
      own = stripes.margin(stripe)
      is_to_come = own < stripes.layout.code.parity_shards()
        and (own > margin or own == margin and stripe >= chosen)
      not is_to_come or is_marked(@moved, stripe) or last == Arrival {}
    }
}

spec fn Queue.is_lined_up(self, margin: Int, recorded: Int, chosen: Int, stripes: Stripes) -> Bool {
  @are_moves_marked(margin, recorded, chosen, stripes) and @has_arrivals(@arrivals.items())
}

// The timetable has had the last repair of every stripe from `start` on.
spec fn Queue.was_seen_by(self, timetable: Timetable, start: Int) -> Bool {
  every stripe, last in @latest { stripe < start or timetable.has_had(last) }
}

spec fn Queue.is_between_margins(
  self,
  margin: Int,
  timetable: Timetable,
  stripes: Stripes,
) -> Bool {
  @suits(timetable, stripes)
    and timetable.is_ready()
    and @was_seen_by(timetable, 0)
    and @tally.recorded == timetable.started
    and is_in_order_up_to(@tally.recorded, @rules, margin)
    and (timetable.is_spent() or @is_lined_up(margin, 0, 0, stripes))
}

// The stripes with less margin have been served, and so have those at this one before `end`.
spec fn Queue.has_served_up_to(self, end: Int, timetable: Timetable, stripes: Stripes) -> Bool {
  @suits(timetable, stripes)
    and @was_seen_by(timetable, 0)
    and @has_served(@margin, timetable, stripes)
    and is_in_order_up_to(@tally.recorded, @rules, @margin)
    and every stripe, last in @latest {
      stripe >= end
        or stripes.margin(stripe) != @margin
        or timetable.must_wait(stripes.racks_of(stripe), last, no_tick)
    }
}

spec fn Queue.is_mid_window(self, recorded: Int, timetable: Timetable, stripes: Stripes) -> Bool {
  @has_served_up_to(recorded, timetable, stripes)
    and @is_lined_up(@margin, recorded, @next_block * block_size, stripes)
}

spec fn Queue.is_unchanged_from(
  self,
  start: Int,
  stripes: Stripes,
  before: Queue,
  stripes_before: Stripes,
) -> Bool {
  stripes.layout.stripe_count == stripes_before.layout.stripe_count and every stripe: Size {
    stripe < start
      or stripes.racks_of(stripe) == stripes_before.racks_of(stripe)
        and @latest.get(stripe) == before.latest.get(stripe)
  }
}

// These are all the stripes in the range that have the queue's margin, in order.
spec fn Queue.are_chosen(
  self,
  chosen: [(Size, Arrival)],
  stripes: Stripes,
  start: Int,
  end: Int,
) -> Bool {
  0 <= start <= end
    and (every later in 0..chosen.size {
      every earlier in 0..later { chosen[earlier].0 < chosen[later].0 }
    })
    and (every (stripe, last) in chosen {
      start <= stripe < end
        and stripes.has_margin(stripe, @margin)
        and @latest.get(stripe) == last
        and 0 <= @margin < stripes.layout.code.parity_shards()
    })
    and every stripe in start..end {
      not stripes.has_margin(stripe, @margin) or any (other, _) in chosen { other == stripe }
    }
}

spec fn is_request_for(request: Request, stripes: Stripes, entry: (Size, Arrival)) -> Bool {
  request.shape.racks == stripes.racks_of(entry.0) and request.last == entry.1
}

spec fn is_offer(request: Request, tick: u16, timetable: Timetable) -> Bool {
  request.is_sound(timetable.rules, timetable.fewest_senders) and timetable.puts_off(request, tick)
}

spec fn Batch.has_sizes(self) -> Bool {
  @stripes.size <= @requests.size and @stripes.size <= @ticks.size and @stripes.size <= @routes.size
}

spec fn Batch.is_offered(self, timetable: Timetable) -> Bool {
  @has_sizes() and every at in 0..@stripes.size { is_offer(@requests[at], @ticks[at], timetable) }
}

// The batch has a request for each of its stripes, as that stripe is now.
spec fn Queue.is_prepared(self, batch: Batch, timetable: Timetable, stripes: Stripes) -> Bool {
  batch.is_offered(timetable)
    and @are_chosen(batch.stripes, stripes, batch.start, batch.end)
    and every at, entry in batch.stripes { is_request_for(batch.requests[at], stripes, entry) }
}

spec fn Batch.is_fitted(self, timetable: Timetable) -> Bool {
  @has_sizes() and every at in 0..@stripes.size {
    @ticks[at] == no_tick
      or @routes[at].is_sound(timetable.rules, @requests[at].shape.racks)
        and timetable.has_repairs_in(@ticks[at])
  }
}

spec fn Batch.repairs(self) -> [Started] {
  count = @stripes.size
  if @has_sizes() {
    fitted(@requests[..count], @ticks[..count], @routes[..count])
  } else {
    []
  }
}

// Once the entries before this one are recorded, so is every stripe before the result.
spec fn Batch.done_before(self, at: Int) -> Int {
  if @stripes.get(at) is some((stripe, _)) { stripe } else { @end }
}

proof fn batch_has_no_gap(queue: Queue, batch: Batch, stripes: Stripes, at: Int) {
  require queue.are_chosen(batch.stripes, stripes, batch.start, batch.end),
    0 <= at < batch.stripes.size
  claim batch.done_before(at) < batch.done_before(at + 1) <= batch.end
  claim every stripe in batch.done_before(at) + 1..batch.done_before(at + 1) {
    not stripes.has_margin(stripe, queue.margin)
  }
}

proof fn spent_serves_all(queue: Queue, margin: Int, timetable: Timetable, stripes: Stripes) {
  require queue.suits(timetable, stripes),
    queue.was_seen_by(timetable, 0),
    timetable.is_ready(),
    timetable.is_spent()
  require queue.has_served(margin, timetable, stripes)
  claim queue.has_served(margin + 1, timetable, stripes)

  prove every stripe, last in queue.latest {
    timetable.must_wait(stripes.racks_of(stripe), last, no_tick)
  } by {
    timetable.is_spent_for(stripes.most_held, stripes.racks_of(stripe), last)
  }
}

proof fn marking_a_stripe(word: u64, lane: Int) {
  require 0 <= lane < block_size
  claim every k in 0..block_size {
    has_bit(word | (u64(1) <<% lane), k) == (has_bit(word, k) or k == lane)
  }
}

proof fn stripe_has_a_shape(
  stripes: Stripes,
  rules: Rules,
  stripe: Size,
  margin: Int,
  lanes: vectors.Lanes,
) {
  spec no_rack = rules.format.rack_count

  require are_rules_for(rules, stripes),
    stripes.has_margin(stripe, margin),
    margin < rules.width - rules.data_shards
  require every k in 0..lane_count { lanes[k] == stripes.racks_of(stripe)[k] }

  claim margin == counting.count_lanes(k => lanes[k] < no_rack) - rules.data_shards
  claim any k in 0..rules.width { lanes[k] == no_rack }
  claim every k in 0..lane_count {
    lanes[k] <= no_rack and (k < rules.width or lanes[k] == no_rack)
  }

  claim stripes.most_held != 1
    or every k in 0..lane_count { lanes[k] == no_rack or shape.alike(lanes, k) == 1 }

  racks = stripes.racks_of(stripe)
  width = rules.width
  counting.counts_agree(k => lanes[k] < no_rack, k => racks[k] < no_rack)
  if every k in 0..width { lanes[k] != no_rack } {
    counting.counts_agree(k => lanes[k] < no_rack, k => k < width)
    prove counting.count_lanes(k => k < width) == width by { cases width }
  }

  prove every k in 0..lane_count {
    if stripes.most_held == 1 and lanes[k] != no_rack { shape.alike(lanes, k) == 1 }
  } by {
    rack = lanes[k]
    counting.counts_agree(j => lanes[j] == rack, j => racks[j] == rack)
    counting.count_grows_by(k, j => j < k and lanes[j] == rack, j => lanes[j] == rack)
  }
}

proof fn margin_is_served(queue: Queue, timetable: Timetable, stripes: Stripes) {
  spec end = queue.next_block * block_size

  require queue.has_served_up_to(end, timetable, stripes), timetable.is_ready()
  require timetable.is_spent() or end >= stripes.layout.stripe_count

  claim queue.has_served(queue.margin + 1, timetable, stripes)

  if timetable.is_spent() { spent_serves_all(queue, queue.margin, timetable, stripes) }
}

proof fn next_margin_is_lined_up(done: Queue, next: Queue, stripes: Stripes) {
  spec end = done.next_block * block_size

  require done.is_lined_up(done.margin, end, end, stripes), end >= stripes.layout.stripe_count
  require next.moved_here == done.moved_on, next.moved_on.size == 0
  require next.latest == done.latest,
    next.moved == done.moved,
    identical(next.arrivals, done.arrivals)

  claim next.is_lined_up(done.margin + 1, 0, 0, stripes)

  prove done.moved_here.size == 0
}
