part of window

import ../counting

spec fn is_in_order_up_to(repairs: [Started], rules: Rules, margin: Int) -> Bool {
  is_in_order_of_margin(repairs, rules)
    and every repair in repairs { margin_of(repair.racks, rules) <= margin }
}

spec fn is_increasing(chosen: [(Size, Arrival)]) -> Bool {
  every later in 0..chosen.size {
    every earlier in 0..later { chosen[earlier].0 < chosen[later].0 }
  }
}

spec fn are_chosen(
  chosen: [(Size, Arrival)],
  stripes: Stripes,
  margin: Int,
  start: Int,
  end: Int,
) -> Bool {
  is_increasing(chosen) and every (stripe, _) in chosen {
    start <= stripe < end
      and stripes.has_margin(stripe, margin)
      and 0 <= margin < stripes.layout.code.parity_shards()
  }
}

spec fn is_request_for(request: Request, stripes: Stripes, rules: Rules, stripe: Int) -> Bool {
  request.is_sound(rules) and request.shape.racks == stripes.racks_of(stripe)
}

spec fn Batch.has_sizes(self) -> Bool {
  @stripes.size <= @requests.size and @stripes.size <= @ticks.size and @stripes.size <= @routes.size
}

spec fn Batch.has_requests(self, rules: Rules, margin: Int) -> Bool {
  @has_sizes() and every at in 0..@stripes.size {
    @requests[at].is_sound(rules) and margin_of(@requests[at].shape.racks, rules) == margin
  }
}

// Each request is for a different stripe, as that stripe is now.
spec fn Batch.is_prepared(self, stripes: Stripes, rules: Rules, margin: Int) -> Bool {
  @has_requests(rules, margin) and is_increasing(@stripes) and every at, (stripe, _) in @stripes {
    stripe < stripes.layout.stripe_count and @requests[at].shape.racks == stripes.racks_of(stripe)
  }
}

spec fn Batch.is_fitted(self, rules: Rules) -> Bool {
  @has_sizes() and every at in 0..@stripes.size {
    @ticks[at] == no_tick or @routes[at].is_sound(rules, @requests[at].shape.racks)
  }
}

spec fn Batch.is_before(self, end: Int) -> Bool {
  every (stripe, _) in @stripes { stripe < end }
}

spec fn Batch.repairs(self) -> [Started] {
  count = @stripes.size
  if @has_sizes() {
    fitted(@requests[..count], @ticks[..count], @routes[..count])
  } else {
    []
  }
}

proof fn lowest_stripe(left: u64) {
  require left != 0

  spec rest = left & (left -% 1)
  claim has_bit(left, left.trailing_zeros()) and rest.trailing_zeros() > left.trailing_zeros()
  claim every k in 0..block_size { has_bit(left, k) or not has_bit(rest, k) }
}

proof fn stripe_has_a_shape(
  stripes: Stripes,
  rules: Rules,
  stripe: Size,
  margin: Int,
  lanes: frames.Lanes,
) {
  spec no_rack = rules.format.rack_count

  require are_rules_for(rules, stripes),
    stripes.has_margin(stripe, margin),
    margin < rules.width - rules.data_shards
  require every k in 0..lane_count { lanes[k] == stripes.racks_of(stripe)[k] }

  claim margin == counting.count_lanes(k => lanes[k] < no_rack) - rules.data_shards
  claim any k in 0..rules.width { lanes[k] == no_rack }
  claim every k in 0..lane_count {
    lanes[k] <= no_rack and (k < rules.width or lanes[k] == no_rack)
  }

  claim stripes.most_held != 1
    or every k in 0..lane_count { lanes[k] == no_rack or shape.alike(lanes, k) == 1 }

  racks = stripes.racks_of(stripe)
  width = rules.width
  counting.counts_agree(k => lanes[k] < no_rack, k => racks[k] < no_rack)
  if every k in 0..width { lanes[k] != no_rack } {
    counting.counts_agree(k => lanes[k] < no_rack, k => k < width)
    prove counting.count_lanes(k => k < width) == width by { cases width }
  }

  prove every k in 0..lane_count {
    if stripes.most_held == 1 and lanes[k] != no_rack { shape.alike(lanes, k) == 1 }
  } by {
    rack = lanes[k]
    counting.counts_agree(j => lanes[j] == rack, j => racks[j] == rack)
    counting.count_grows_by(k, j => j < k and lanes[j] == rack, j => lanes[j] == rack)
  }
}
