import random

const rack_count = 300

fn plain_may_start(sketch: Sketch, supply: Supply, buckets: Buckets) -> Bool {
  used = Set.of(sketch.racks.map(rack => buckets.bucket_of(rack)))
  shared = sketch.racks.size - used.size
  open = used.count(bucket => (supply.open_buckets[bucket / 64] >> (bucket % 64)) & 1 == 1)
  min(sketch.senders, 63) <= supply.most_senders and min(sketch.senders - shared, 63) <= open
}

test "a chunk gives the answers of one sketch at a time" (most_senders: u8, seed: u64) {
  var rng = random.new(seed), chunk = Chunk(rack_count)
  buckets = Buckets(List.filled_by(rack_count, _ => rng.below(100)))
  stripes = List.filled_by(chunk_size, _ => {
    (rng.below(80), List.filled_by(rng.below(200), _ => Rack(rng.below(rack_count))))
  })

  for lane, (senders, racks) in stripes {
    (_, earlier) = stripes[chunk_size - 1 - lane]
    chunk.set(lane, Sketch { senders: 3, racks: earlier }, buckets)
    chunk.clear(lane, earlier.map(rack => u16(rack)), buckets)
    chunk.set(lane, Sketch { senders, racks }, buckets)
  }

  supply = Supply { open_buckets: [rng.next(), rng.next(), rng.next(), rng.next()], most_senders }
  row = chunk.may_start(supply)
  for lane, (senders, racks) in stripes {
    expect bits.has(row, lane) == plain_may_start(Sketch { senders, racks }, supply, buckets)
  }
}

test "a head start changes no answer, as lanes change and steady buckets close" (seed: u64) {
  var rng = random.new(seed), plain = Chunk(rack_count), prepared = Chunk(rack_count)
  var held = List.filled(8, List<u16>())
  buckets = Buckets([])
  for _ in 0..150 {
    if rng.below(4) == 0 {
      (lane, racks) = (rng.below(held.size), List.filled_by(9, _ => Rack(rng.below(rack_count))))
      needs = Sketch { senders: rng.between(6, 9), racks }
      plain.clear(lane, held[lane], buckets)
      plain.set(lane, needs, buckets)
      prepared.clear(lane, held[lane], buckets)
      prepared.set(lane, needs, buckets)
      held[lane] = racks.map(rack => u16(rack))
    }

    seldom_closed = if rng.below(40) == 0 { rng.next() } else { u64.max_value() }
    open_buckets = [rng.next(), seldom_closed, u64.max_value(), rng.next()]
    supply = Supply { open_buckets, most_senders: 8 }
    if rng.below(8) > 0 { _ = prepared.prepare(supply) }
    expect prepared.may_start(supply) == plain.may_start(supply)
  }
}
