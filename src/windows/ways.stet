// What it means for a repair to be able to start in a window, in the words of the rules and not of
// the planner. Nothing here is built into the program.
import ../shared/vectors { Racks }
import ./counting { count_lanes }
import ./frames { Format }
import ./shape { Rules, held_in }

// Any choice of racks for a repair, however wasteful.
pub spec data Way { destination: Int, senders: List<Int> }

pub spec fn Way.has(self, rack: Int) -> Bool { rack == @destination or @senders.has(rack) }

// The destination is in service, and the links can carry a shard from each sender to it.
pub spec fn Way.is_open(self, format: Format, frame: [u32]) -> Bool {
  frame.size == 2 * format.stride
    and 0 <= @destination < format.rack_count
    and frame[format.stride + @destination] != 0
    and @senders.size <= format.headroom(frame[format.stride + @destination])
    and @senders.all_distinct(rack => rack)
    and every rack in @senders {
      0 <= rack < format.rack_count and rack != @destination and format.headroom(frame[rack]) > 0
    }
}

pub spec fn Way.reads(self, racks: Racks, no_rack: Int, arriving: u16, lane: Int) -> Bool {
  racks.get(lane) is some(rack) and rack < no_rack and @has(rack) and not has_bit(arriving, lane)
}

// The destination has room, and the racks have enough shards besides those that are arriving.
pub spec fn Way.suits(self, rules: Rules, racks: Racks, arriving: u16) -> Bool {
  held_in(racks, @destination) < rules.rack_limit
    and count_lanes(k => @reads(racks, rules.format.rack_count, arriving, k)) >= rules.data_shards
}

// No repair of the stripe can start on what the frame's links have left.
pub spec fn is_blocked(rules: Rules, racks: Racks, arriving: u16, frame: [u32]) -> Bool {
  every way: Way {
    not (way.is_open(rules.format, frame) and way.suits(rules, racks, arriving))
  }
}

// No link has more left in `frame` than it has in `ceiling`.
pub spec fn is_under(frame: [u32], ceiling: [u32]) -> Bool {
  frame.size == ceiling.size and every link, key in frame { key <= ceiling[link] }
}

pub proof fn stays_blocked(
  rules: Rules,
  racks: Racks,
  arriving: u16,
  ceiling: [u32],
  frame: [u32],
) {
  require is_blocked(rules, racks, arriving, ceiling), is_under(frame, ceiling)
  claim every way: Way {
    not (way.is_open(rules.format, frame) and way.suits(rules, racks, arriving))
  }
}

pub proof fn arriving_is_no_help(rules: Rules, racks: Racks, arriving: u16, frame: [u32]) {
  require is_blocked(rules, racks, 0, frame)
  claim every way: Way {
    not (way.is_open(rules.format, frame) and way.suits(rules, racks, arriving))
  }
}

proof fn lanes_are_items(racks: Racks, test: fn(u16) -> Bool) {
  claim count_lanes(k => test(racks[k])) == racks.count(test)
}

// Which shard is in which rack makes no difference.
pub proof fn order_is_no_help(rules: Rules, racks: Racks, reordered: Racks, frame: [u32]) {
  require is_permutation(racks, reordered), is_blocked(rules, racks, 0, frame)
  claim every way: Way {
    not (way.is_open(rules.format, frame) and way.suits(rules, reordered, 0))
  } by {
    (home, no_rack) = (way.destination, rules.format.rack_count)
    lanes_are_items(racks, rack => rack == home)
    lanes_are_items(racks, rack => rack < no_rack and way.has(rack))
    counting.counts_agree(
      k => way.reads(racks, no_rack, 0, k),
      k => racks[k] < no_rack and way.has(racks[k]),
    )
    counting.counts_agree(
      k => way.reads(reordered, no_rack, 0, k),
      k => reordered[k] < no_rack and way.has(reordered[k]),
    )
  }
}
