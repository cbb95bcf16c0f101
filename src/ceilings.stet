// Passes over long runs of ticks in which a stripe can't start, for a reason that the openings
// don't see. A run's *ceiling* is a frame with the most spare that each link has in any of its
// ticks. A repair that can't start on the ceiling can't start in any of them.

// A run of level 1 has this many ticks, and one of each higher level as many runs of the last.
const fan_out = 4
const top_level = 7

// Ceilings are only worked out when they're needed.
type Level { frames: List<u32> = [], is_current: List<Bool> = [] }

pub type Ceilings { frame_size: Int, levels: List<Level> }

pub fn Ceilings.new(frame_size: Int) -> Ceilings {
  Ceilings { frame_size, levels: List.filled(top_level + 1, Level {}) }
}

// A ceiling is only current if all those below it are, so it's enough to look at the lowest.
pub inline fn Ceilings.note_change(edit self, tick: Size) {
  if @levels[1].is_current.get(tick / fan_out) == true { @note_new_tick(tick) }
}

pub fn Ceilings.note_new_tick(edit self, tick: Size) {
  for level in 1..=top_level {
    if edit @levels[level].is_current.get(tick / span(level)) is some(flag) { flag = false }
  }
}

fn span(level: Int) -> Int { 1 << (level * fan_out.trailing_zeros()) }

// Returns the first tick from `start` on that no ceiling rules out. It may be past the last.
pub inline fn Ceilings.first_from(
  edit self,
  start: Size,
  ticks: [u32],
  can_start: fn([u32]) -> Bool,
) -> Size {
  var tick = start, highest = top_level
  loop {
    level = min(tick.trailing_zeros() / fan_out.trailing_zeros(), highest)
    if level == 0 or tick * @frame_size >= ticks.size { return tick }

    run = tick / span(level)
    @update(level, run, ticks)
    if can_start(@levels[level].frames.chunk(run, @frame_size)) {
      highest = level - 1
    } else {
      tick += span(level)
      highest = top_level
    }
  }
}

fn Ceilings.update(edit self, level: Int, run: Int, ticks: [u32]) {
  if @levels[level].is_current.get(run) == true { return }

  first = run * fan_out
  end = min(first + fan_out, (ticks.size / @frame_size).ceil_div(span(level - 1)))
  if level > 1 {
    for part in first..end { @update(level - 1, part, ticks) }
  }

  size = @frame_size
  @levels.edit_two(level - 1, level, (below, this) => {
    this.is_current.grow_to(run + 1, false)
    this.is_current[run] = true
    this.frames.grow_to((run + 1) * size, 0)
    parts = if level == 1 { ticks } else { below.frames[..] }
    take_largest(edit this.frames.chunk(run, size), parts[first * size..end * size])
  })
}

simd fn take_largest(edit ceiling: [u32], frames: [u32]) {
  ceiling.fill(0)
  for at in 0..frames.size by ceiling.size {
    for link, key in frames[at..at + ceiling.size] { ceiling[link] = max(ceiling[link], key) }
  }
}
