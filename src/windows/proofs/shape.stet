part of shape

proof fn one_less_to_read(before: Shape, after: Shape, shard: Int, rules: Rules) {
  require before.has_places(rules), before.can_read(shard), after.racks == before.racks
  require every k in 0..lane_count {
    is_alike = before.racks[k] == before.racks[shard]
    after.readable[k] == before.readable[k] - Int(is_alike)
      and after.place[k]
        == if k == shard or not before.can_read(k) {
          unreadable
        } else {
          before.place[k] - Int(is_alike and k > shard)
        }
  }

  claim after.has_places(rules)

  prove every k in 0..lane_count {
    is_alike = before.racks[k] == before.racks[shard]
    after.readable_in(after.racks[k]) == before.readable_in(before.racks[k]) - Int(is_alike)
      and after.readable_before(k, after.racks[k])
        == before.readable_before(k, before.racks[k]) - Int(is_alike and shard < k)
  } by {
    rack = before.racks[k]
    counting.count_loses(shard, j => before.reads(j, rack), j => after.reads(j, rack))
  }
}

proof fn places_are_counted(shape: Shape, racks: Lanes, counts: Lanes, rules: Rules) {
  spec no_rack = rules.format.rack_count

  require any k in 0..lane_count { racks[k] == no_rack }
  require every k in 0..lane_count {
    shape.racks[k] == racks[k]
      and shape.readable[k] == counts[k] & 0xFF
      and if racks[k] == no_rack {
        shape.place[k] == unreadable
      } else {
        racks[k] < no_rack and counts[k] == alike(racks, k) and shape.place[k] == counts[k] >> 8
      }
  }

  claim shape.has_places(rules) and shape.is_settled(rules)
  claim every k in 0..lane_count {
    racks[k] == no_rack
      or held_in(shape.racks, racks[k]) == shape.readable[k]
        and (counts[k] <= 0xFF) == (shape.place[k] == 0)
  }

  prove every k in 0..lane_count {
    racks[k] == no_rack
      or held_in(shape.racks, racks[k]) == shape.readable[k] < lane_count
        and shape.can_read(k)
        and (counts[k] <= 0xFF) == (shape.place[k] == 0)
        and shape.place[k] == count_lanes(j => j < k and racks[j] == racks[k])
  } by {
    rack = racks[k]
    prove rack == no_rack or count_lanes(j => racks[j] == rack) < lane_count
  }

  prove every k in 0..lane_count {
    racks[k] == no_rack
      or shape.readable_in(racks[k]) == shape.readable[k]
        and shape.readable_before(k, racks[k]) == shape.place[k]
  } by {
    rack = racks[k]
    if rack != no_rack {
      counting.counts_agree(j => shape.reads(j, rack), j => shape.racks[j] == rack)
    }
  }
}

// A rack's readable shards have the places from 0 up, in order.
pub proof fn Shape.places_count_up(self, rules: Rules) {
  require @has_places(rules)
  claim every k in 0..lane_count { not @can_read(k) or @place[k] < @readable[k] }
  claim every k in 0..lane_count {
    every j in 0..k {
      if @can_read(k) and @reads(j, @racks[k]) { @place[j] < @place[k] }
    }
  }

  prove every k in 0..lane_count {
    if @can_read(k) { @place[k] < @readable[k] }
  } by {
    rack = @racks[k]
    counting.count_grows_by(k, j => j < k and @reads(j, rack), j => @reads(j, rack))
  }
}

pub spec fn Shape.first_lane(self, rack: Int) -> Int {
  range_list(0, lane_count).find_where(k => @reads(k, rack)) else lane_count
}

// A rack with a readable shard has just one in place 0.
pub proof fn Shape.first_is_first(self, rules: Rules, lane: Int) {
  require @has_places(rules), 0 <= lane < lane_count
  require @racks[lane] < rules.format.rack_count, @readable[lane] > 0

  spec first = @first_lane(@racks[lane])
  claim @reads(first, @racks[lane])
  claim every k in 0..lane_count {
    (@racks[k] == @racks[lane] and @place[k] == 0) == (k == first)
  }

  @places_count_up(rules)
}

pub proof fn alike_are_held(lanes: Lanes, racks: Racks, counts: Lanes) {
  require every k in 0..lane_count { lanes[k] == racks[k] and counts[k] == alike(lanes, k) }
  claim every k in 0..lane_count { counts[k] & 0xFF == held_in(racks, racks[k]) }
}

// The lanes that pass the test are all those of some racks.
pub spec fn Shape.picks_racks(self, test: fn(Int) -> Bool) -> Bool {
  every k in 0..lane_count {
    every j in 0..lane_count { @racks[j] != @racks[k] or test(j) == test(k) }
  }
}

pub spec fn Shape.shards_where(self, test: fn(Int) -> Bool) -> Int {
  count_lanes(k => @can_read(k) and test(k))
}

pub spec fn Shape.racks_where(self, test: fn(Int) -> Bool) -> Int {
  count_lanes(k => @place[k] == 0 and test(k))
}

pub proof fn Shape.shards_per_rack(
  self,
  rules: Rules,
  test: fn(Int) -> Bool,
  least: Int,
  most: Int,
) {
  require @has_places(rules), @picks_racks(test)
  require every k in 0..lane_count {
    not (@can_read(k) and test(k)) or least <= @readable[k] <= most
  }

  claim least * @racks_where(test) <= @shards_where(test) <= most * @racks_where(test)

  end = rules.format.rack_count
  @shards_per_rack_below(rules, test, least, most, end)
}

spec fn Shape.shards_below(self, test: fn(Int) -> Bool, end: Int) -> Int {
  count_lanes(k => @can_read(k) and test(k) and @racks[k] < end)
}

spec fn Shape.racks_below(self, test: fn(Int) -> Bool, end: Int) -> Int {
  count_lanes(k => @place[k] == 0 and test(k) and @racks[k] < end)
}

proof fn Shape.shards_per_rack_below(
  self,
  rules: Rules,
  test: fn(Int) -> Bool,
  least: Int,
  most: Int,
  end: Int,
) {
  require @has_places(rules), @picks_racks(test), end >= 0
  require every k in 0..lane_count {
    not (@can_read(k) and test(k)) or least <= @readable[k] <= most
  }

  decreases end
  claim least * @racks_below(test, end)
    <= @shards_below(test, end)
    <= most * @racks_below(test, end)

  if end == 0 { return }
  rack = end - 1
  @shards_per_rack_below(rules, test, least, most, rack)
  if range_list(0, lane_count).find_where(k => @reads(k, rack) and test(k)) is some(lane) {
    @first_is_first(rules, lane)
    counting.counts_add(
      k => @can_read(k) and test(k) and @racks[k] < rack,
      k => @reads(k, rack),
      k => @can_read(k) and test(k) and @racks[k] < end,
    )
    counting.count_loses(
      @first_lane(rack),
      k => @place[k] == 0 and test(k) and @racks[k] < end,
      k => @place[k] == 0 and test(k) and @racks[k] < rack,
    )
  } else {
    counting.counts_agree(
      k => @can_read(k) and test(k) and @racks[k] < rack,
      k => @can_read(k) and test(k) and @racks[k] < end,
    )
  }
}

pub spec fn Shape.is_among(self, lane: Int, racks: [Int]) -> Bool {
  0 <= lane < lane_count and racks.has(@racks[lane])
}

pub proof fn Shape.racks_are_listed(self, rules: Rules, racks: [Int]) {
  require @has_places(rules)
  claim @racks_where(k => @is_among(k, racks)) <= racks.size

  if racks.size == 0 { return }
  rest = racks[1..]
  @racks_are_listed(rules, rest)
  @places_count_up(rules)
  if range_list(0, lane_count)
        .find_where(k => @place[k] == 0 and @is_among(k, racks) and not @is_among(k, rest))
      is some(lane) {
    counting.count_loses(
      lane,
      k => @place[k] == 0 and @is_among(k, racks),
      k => @place[k] == 0 and @is_among(k, rest),
    )
  }
}
