import random

test "gives back each tick's repairs in order, for any size of entry" {
  data_shards = each(1, 6, 10, 11, 15)
  stripe_count = each(1, 1_000_000, 1 << 56)
  var rng = random.new(1), journal = Journal(u32(data_shards), stripe_count)
  var expected = List.filled(5, List<Entry>())
  for _ in 0..300 {
    var shards = List.filled_by(lane_count, shard => shard), order = [u8(20); lane_count]
    rng.shuffle(edit shards)
    for position, shard in shards[1..] { order[shard] = u8(position) }

    (tick, stripe) = (rng.choice([0, 1, 4]) else 0, rng.below(stripe_count))
    journal.add(tick, stripe, shards[0], order, 0)
    var packed = u64(0)
    for shard in reverse shards[..=data_shards] { packed = (packed << 4) | u64(shard) }
    expected[tick].push(Entry { stripe, shards: packed })
  }

  var found = List.filled(5, List<Entry>())
  for page in journal.pages() {
    tick = journal.tick_of(page)
    for index in 0..min(journal.entries_per_page(), expected[tick].size - found[tick].size) {
      found[tick].push(journal.entry(page, index))
    }
  }

  expect found == expected and journal.pages().is_sorted_by(page => journal.tick_of(page))
}
