import random

test "passes over only hopeless ticks, in few tries, while ticks are added and fill up" (
  seed: u64,
) {
  var rng = random.new(seed), ceilings = Ceilings(2), ticks = List<u32>()
  for _ in 0..60 {
    for _ in 0..rng.below(20) {
      ceilings.note_new_tick(ticks.size / 2)
      ticks.extend([u32(rng.below(1000)), u32(rng.below(1000))])
    }

    count = ticks.size / 2
    if count == 0 { continue }
    changed = rng.below(ticks.size)
    ticks[changed] /= 2
    ceilings.note_change(changed / 2)

    (link, least, start) = (rng.below(2), rng.between(980, 1000), rng.below(count))
    var tries = 0
    found = ceilings.first_from(start, ticks, frame => {
      tries += 1
      frame[link] >= least
    })

    expect found >= start and tries <= 2 * fan_out * top_level
    for tick in start..min(found, count) { expect ticks[2 * tick + link] < least }
    if start % fan_out == 0 and found < count {
      expect ticks[2 * found..].first_items(2 * fan_out).chunks(2).any(keys => keys[link] >= least)
    }
  }
}
