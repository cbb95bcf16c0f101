import random

const format = Format.of(1, 999) else panic("this is small")
const size = format.frame_size()

test "passes over only hopeless ticks, in few tries, while ticks are added and fill up" (
  seed: u64,
) {
  var rng = random.new(seed), ceilings = Ceilings(format), ticks = List<u32>()
  for _ in 0..60 {
    for _ in 0..rng.below(20) {
      ceilings.note_new_tick(ticks.size / size)
      ticks.extend([u32(rng.below(1000)), u32(rng.below(1000))])
      ticks.grow_by(size - 2, 0)
    }

    count = ticks.size / size
    if count == 0 { continue }
    changed = rng.below(count)
    ticks[changed * size + rng.below(2)] /= 2
    ceilings.note_change(changed)

    (link, least, start) = (rng.below(2), rng.between(980, 1000), rng.below(count))
    var tries = 0
    found = ceilings.first_from(start, ticks, frame => {
      tries += 1
      frame[link] >= least
    })

    expect found >= start and tries <= 2 * fan_out * top_level
    for tick in start..min(found, count) { expect ticks[size * tick + link] < least }
    if start % fan_out == 0 and found < count {
      expect ticks[size * found..].first_items(size * fan_out)
        .chunks(size)
        .any(keys => keys[link] >= least)
    }
  }
}
