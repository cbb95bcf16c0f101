part of ceilings

// This is `span`, for any number.
spec fn ticks_in(level: Int) -> Int {
  opaque

  claim result >= 1

  if 0 <= level <= top_level { 1 << (2 * level) } else { 1 }
}

proof fn spans(level: Int) {
  require 1 <= level <= top_level
  claim span(level) == ticks_in(level) and span(level - 1) == ticks_in(level - 1)
  claim ticks_in(level) == fan_out * ticks_in(level - 1) and ticks_in(0) == 1
}

proof fn run_starts(tick: Size, level: Int) {
  require 1 <= level <= top_level, level <= tick.trailing_zeros() / 2
  claim tick / ticks_in(level) * ticks_in(level) == tick
}

// The ceiling is a frame, and no tick of the run has more left on any link.
spec fn is_ceiling(format: Format, ceiling: [u32], ticks: [u32], level: Int, run: Int) -> Bool {
  format.is_frame(ceiling) and every tick in 0..format.count(ticks) {
    tick / ticks_in(level) != run or is_under(format.frame(ticks, tick), ceiling)
  }
}

spec fn Level.is_sound(self, format: Format, ticks: [u32], level: Int) -> Bool {
  every run, is_current in @is_current {
    not is_current
      or run < format.count(@frames)
        and is_ceiling(format, format.frame(@frames, run), ticks, level, run)
  }
}

// Each of the parts that's needed is the ceiling of its own run, or at level 0, is its tick.
spec fn are_parts(
  format: Format,
  parts: [u32],
  ticks: [u32],
  level: Int,
  first: Int,
  end: Int,
) -> Bool {
  every part in first..end {
    is_ceiling(format, format.frame(parts, part), ticks, level, part)
  }
}

proof fn parts_make_a_ceiling(
  format: Format,
  parts: [u32],
  ticks: [u32],
  level: Int,
  run: Int,
  ceiling: [u32],
) {
  require 1 <= level <= top_level, run >= 0

  spec first = run * fan_out
  spec end = min(first + fan_out, format.count(ticks).ceil_div(ticks_in(level - 1)))

  require are_parts(format, parts, ticks, level - 1, first, end),
    is_largest_of(format, ceiling, parts, first, end)

  claim format.is_frame(ceiling)
  claim every tick in 0..format.count(ticks) {
    if tick / ticks_in(level) == run { is_under(format.frame(ticks, tick), ceiling) }
  } by {
    part = tick / ticks_in(level - 1)
    prove first <= part < end

    prove is_under(format.frame(ticks, tick), format.frame(parts, part))
  }
}

spec fn is_largest_of(format: Format, ceiling: [u32], parts: [u32], first: Int, end: Int) -> Bool {
  ceiling.size == 2 * format.stride
    and (every part in first..end { is_under(format.frame(parts, part), ceiling) })
    and every link, key in ceiling {
      key == 0 or any part in first..end { format.frame(parts, part)[link] == key }
    }
}

spec fn Ceilings.is_current(self, level: Int, run: Int) -> Bool {
  @levels.get(level) is some(runs) and runs.is_current.get(run) == true
}

spec fn Ceilings.keeps_current(self, before: Ceilings) -> Bool {
  every level, runs in before.levels {
    every run, is_current in runs.is_current { not is_current or @is_current(level, run) }
  }
}

// No ceiling has changed, though some may no longer be current.
pub spec fn Ceilings.has_only_lost(self, before: Ceilings) -> Bool {
  @format == before.format and every level, runs in @levels {
    runs.frames == before.levels[level].frames and every run, is_current in runs.is_current {
      not is_current or before.is_current(level, run)
    }
  }
}

pub spec fn Ceilings.has_none_over(self, tick: Int) -> Bool {
  every level in 1..top_level + 1 { not @is_current(level, tick / ticks_in(level)) }
}

pub proof fn Ceilings.allow_for_new_tick(self, before: [u32], after: [u32]) {
  spec count = @format.count(before)

  require @are_above(before), @has_none_over(count), @format.count(after) == count + 1
  require every tick in 0..count { @format.frame(after, tick) == @format.frame(before, tick) }

  claim @are_above(after)
}
