import random
import ../shared/cluster { Capacity }
import ./frames { Format }

const rack_count = 12
const no_rack = u16(rack_count)
const downlink_at_first = 9

data Tick { can_send: List<Bool>, downlink_left: List<Int>, reach: u8 = 15 }

fn Tick.meets(self, shape: Shape, needs: Needs, data_shards: Int) -> Bool {
  var at_home = 0
  for lane, rack in shape.racks {
    if (shape.vital >> lane) & 1 == 1 and not @can_send[rack] { return false }
    if (shape.with_room >> lane) & 1 == 1 and not @can_send[rack] {
      if @downlink_left[rack] >= needs.fewest_senders {
        at_home = max(at_home, shape.readable[lane])
      }
    }
  }

  shards = shape.racks.count(rack => @can_send[rack])
  if shape.is_forced { return @reach >= needs.fewest_senders }
  @reach >= needs.fewest_senders and shards + at_home >= data_shards
}

test "finds the tick that testing one at a time does" {
  set_time_limit(120s)
  data_shards = each(2, 7, 10, 15)
  var rng = random.new(u64(data_shards))
  format = Format.of(rack_count, 99) else panic("these are small")
  idle = Tick {
    can_send: List.filled_by(rack_count + 1, rack => rack != 3 and rack != no_rack),
    downlink_left: List.filled(rack_count, downlink_at_first) + [-1],
  }

  frame = format.idle_frame(idle.can_send[..rack_count].map(can_send => {
    some(Capacity { up: u32(can_send), down: downlink_at_first })
  }))

  var openings =
    Openings(Rules { data_shards: u32(data_shards), width: 16, rack_limit: 3, format }, 0, frame)
  var ticks = List.filled(each(1, 2, 10) * row_size, idle)
  openings.extend_to(ticks.size - 1)

  // Long runs of ticks are alike, so that the summary can rule them out.
  var closed = u64(0)
  for at, edit tick in ticks {
    if rng.below(200) == 0 { closed = rng.next() }
    for rack in 0..rack_count {
      if (closed >> rack) & 1 == 0 and rng.below(4) > 0 { continue }
      tick.can_send[rack] = false
      openings.close_uplink(at, rack)
      if idle.can_send[rack] { openings.note_silent(at, rack, downlink_at_first) }
      for _ in 0..2 {
        tick.downlink_left[rack] = rng.between(0, tick.downlink_left[rack])
        openings.lower_silent(at, rack, u32(tick.downlink_left[rack]))
      }
    }

    for _ in 0..2 {
      reach = u8(rng.between(tick.reach / 2, tick.reach))
      openings.lower_reach(at, replace(edit tick.reach, reach), reach)
    }
  }

  for _ in 0..100 {
    var racks = [no_rack; lane_count]
    for edit rack in racks { rack = u16(rng.below(rack_count)) }
    racks[rng.below(lane_count)] = no_rack
    most_at_home = u8(rng.between(1, 3))
    var readable = [u8(0); lane_count]
    for edit shards in readable { shards = u8(rng.between(1, most_at_home)) }
    shape = Shape {
      racks,
      readable,
      with_room: u16.wrap(rng.next() & rng.next()) * u16(rng.below(2)),
      vital: u16(rng.below(2) << rng.below(lane_count)),
      is_forced: rng.below(8) == 0,
    }

    needs = Needs { most_at_home, fewest_senders: u8(rng.below(data_shards)) }

    start = rng.below(ticks.size)
    expected = ticks[start..].find_where(tick => tick.meets(shape, needs, data_shards))
    expect openings.first_from(start, shape, needs)
      == (expected.map(ahead => start + ahead) else max_ticks)
  }
}
