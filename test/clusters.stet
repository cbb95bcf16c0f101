// Writes random scenarios with unequal links, a few slow or dead ones, and every kind of event.
import random

pub data Cluster {
  data_shards: Int,
  parity_shards: Int,
  limit: Int,
  racks: Int,
  stripes: Int,
  // Capacities are drawn up to about this.
  capacity: Int,
  events: Int,
  // The events fall in this many ticks, in no order.
  event_ticks: Int,
  // If this is less than `racks`, then the stripes are given in only so many of them. Those are
  // spread from the first rack to the last, so links are contested even in a huge cluster.
  used_racks: Int = Int.max_value(),
  // These come on top of the other events, and most end within about twice the grace.
  outages: Int = 0,
  grace: Int = 0,
  // The spare is one of the used racks, so it has shards and events like the rest.
  has_spare: Bool = false,
}

pub fn Cluster.input(self, seed: u64) -> Text {
  var rng = random.new(seed), text = "code {@data_shards} {@parity_shards}\nlimit {@limit}\n"
  for rack in 0..@racks { text.add("rack r{rack} {@link(edit rng)}\n") }
  for _ in 0..@stripes { text.add("stripe {@stripe(edit rng).join(" ")}\n") }

  var failed = List<Text>()
  for _ in 0..@events {
    rack = @used_rack(edit rng)
    text.add("at {rng.below(@event_ticks)} ")
    match rng.below(20) {
      0 if failed.size <= @parity_shards => {
        text.add("fail {rack}\n")
        failed.push(rack)
      }
      0..=3 => text.add("join {rng.choice(failed) else rack}\n")
      4..=11 => text.add("link {rack} {@link(edit rng)}\n")
      else => text.add("lose {rng.below(@stripes)} {rng.below(@data_shards + @parity_shards)}\n")
    }
  }

  if @outages > 0 { text.add("grace {@grace}\n") }
  for _ in 0..@outages {
    (rack, start) = (@used_rack(edit rng), rng.below(@event_ticks))
    text.add("at {start} offline {rack}\n")
    if rng.below(10) > 0 {
      text.add("at {start + rng.below(2 * @grace + 4)} join {rack}\n")
    }
  }

  if @has_spare { text.add("spare {@used_rack(edit rng)}\n") }

  text
}

fn Cluster.link(self, edit rng: random.Rng) -> Text {
  slowest = @capacity.ceil_div(10)
  up = if rng.below(20) == 0 { rng.below(2) * slowest } else { rng.between(slowest, @capacity) }
  "up {up} down {rng.between(slowest - 1, @capacity + 2 * @data_shards - 1)}"
}

fn Cluster.used_rack(self, edit rng: random.Rng) -> Text {
  used = min(@used_racks, @racks)
  "r{@racks - 1 - rng.below(used) * (@racks - 1) / max(used - 1, 1)}"
}

// Stripes come at every margin, and now and then one breaks the limit.
fn Cluster.stripe(self, edit rng: random.Rng) -> List<Text> {
  var names = List<Text>()
  while names.size < @data_shards + @parity_shards {
    name = if rng.below(3) == 0 and names.last() is some(last) {
      last
    } else {
      @used_rack(edit rng)
    }

    if names.count(other => other == name) < @limit or rng.below(500) == 0 { names.push(name) }
  }

  for _ in 0..rng.below(2 * @parity_shards) / rng.between(1, 3) {
    names[rng.below(names.size)] = "-"
  }

  names
}
