import random

data Tick { can_send: List<Bool>, reach: Reach = Reach {} }

fn Tick.meets(self, needs: Needs) -> Bool {
  shards = needs.racks.count(rack => @can_send[rack])
  is_enough = (shards >= needs.shards and @reach.any_rack >= needs.fewest_senders)
  if needs.fewest_shards == needs.shards { return is_enough }

  for lane, rack in needs.racks {
    if (needs.vital >> lane) & 1 == 1 and not @can_send[rack] { return false }
  }

  is_enough or (shards >= needs.fewest_shards and @reach.silent_rack >= needs.fewest_senders)
}

test "finds the tick that testing one at a time does" {
  set_time_limit(120s)
  rack_count = 12
  var rng = random.new(u64(each(0..3)))
  idle = Tick { can_send: List.filled_by(rack_count, rack => rack != 3) }
  var ticks = List.filled(each(1, 2, 10) * row_size, idle), openings = Openings(idle.can_send)
  openings.extend_to(ticks.size - 1)

  // Long runs of ticks are alike, so that the summary can rule them out.
  var closed = u64(0)
  for at, edit tick in ticks {
    if rng.below(200) == 0 { closed = rng.next() }
    for rack in 0..rack_count {
      if (closed >> rack) & 1 == 0 and rng.below(4) > 0 { continue }
      tick.can_send[rack] = false
      openings.close_uplink(at, rack)
    }

    for _ in 0..2 {
      any_rack = u8(rng.between(tick.reach.any_rack / 2, tick.reach.any_rack))
      reach = Reach { any_rack, silent_rack: u8(rng.below(Int(any_rack) + 1)) }
      openings.change_reach(at, tick.reach, reach)
      tick.reach = reach
    }
  }

  for _ in 0..100 {
    var racks = [u32(3); lane_count]
    for edit rack in racks { rack = u32(rng.below(rack_count)) }
    racks[rng.below(lane_count)] = 3
    shards = rng.between(1, 15)
    needs = Needs {
      racks,
      shards: u32(shards),
      fewest_shards: u32(max(shards - rng.below(3), 0)),
      fewest_senders: u32(rng.below(13)),
      vital: u16(rng.below(2) << rng.below(lane_count)),
    }

    start = rng.below(ticks.size)
    expected = ticks[start..].find_where(tick => tick.meets(needs)).map(ahead => start + ahead)
    expect openings.first_from(start, needs) == (expected else max_ticks)
  }
}
