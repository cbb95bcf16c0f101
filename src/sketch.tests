import random

fn plain_may_start(sketch: Sketch, supply: Supply) -> Bool {
  min(sketch.fewest_senders, 15) <= supply.most_senders
    and min(sketch.fewest_buckets, 15) <= (sketch.buckets & supply.open_buckets).count_ones()
}

test "a chunk gives the answers of one sketch at a time" (open_buckets: u64, most: u8, seed: u64) {
  var rng = random.new(seed), chunk = Chunk()
  sketches = List.filled_by(chunk_size, _ => {
    Sketch { buckets: rng.next(), fewest_senders: rng.below(20), fewest_buckets: rng.below(20) }
  })

  for lane, sketch in sketches {
    chunk.set(lane, sketches[chunk_size - 1 - lane])
    chunk.set(lane, sketch)
  }

  supply = Supply { open_buckets, most_senders: most }
  row = chunk.may_start(supply)
  for lane, sketch in sketches {
    expect ((row[lane / 64] >> (lane % 64)) & 1 == 1) == plain_may_start(sketch, supply)
  }
}
