// Passes over long runs of ticks in which a stripe can't start, for a reason that the openings
// don't see. A run's *ceiling* is a frame with the most headroom that each link has in any of its
// ticks. A repair that can't start on the ceiling can't start in any of them.

part proofs/ceilings

import ./frames { Format }
import ./ways { is_under }

// A run of level 1 has this many ticks, and one of each higher level as many runs of the last.
const fan_out = 4
const top_level = 7

// Ceilings are only worked out when they're needed.
type Level { frames: List<u32> = [], is_current: List<Bool> = [] }

pub type Ceilings { pub readonly format: Format, levels: List<Level> }
  claim @levels.size == top_level + 1

// Each ceiling that's marked as current is at least as high as its ticks.
pub spec fn Ceilings.are_above(self, ticks: [u32]) -> Bool {
  every level in 1..top_level + 1 { @levels[level].is_sound(@format, ticks, level) }
}

pub proof fn Ceilings.stay_above(self, before: [u32], after: [u32]) {
  require @are_above(before), @format.count(after) == @format.count(before)
  require every tick in 0..@format.count(before) {
    is_under(@format.frame(after, tick), @format.frame(before, tick))
  }

  claim @are_above(after)
}

pub fn Ceilings.new(format: Format) -> Ceilings {
  claim result.format == format and result.are_above([])

  Ceilings { format, levels: List.filled(top_level + 1, Level {}) }
}

// A ceiling is only current if all those below it are, so it's enough to look at the lowest.
pub inline fn Ceilings.note_change(edit self, tick: Size) {
  claim @has_only_lost(old self)

  if @levels[1].is_current.get(tick / fan_out) == true { @note_new_tick(tick) }
}

pub fn Ceilings.note_new_tick(edit self, tick: Size) {
  claim @has_only_lost(old self) and @has_none_over(tick)

  for level in 1..top_level + 1 {
    proof spans(level)
    if edit @levels[level].is_current.get(tick / span(level)) is some(flag) { flag = false }
  }
}

fn span(level: Int) -> Int { 1 << (level * fan_out.trailing_zeros()) }

pub spec fn is_hopeless(format: Format, frame: [u32], can_start: fn([u32]) -> Bool) -> Bool {
  any ceiling: List<u32> {
    format.is_frame(ceiling) and is_under(frame, ceiling) and not can_start(ceiling)
  }
}

// Returns the first tick from `start` on that no ceiling rules out. It may be past the last.
pub inline fn Ceilings.first_from(
  edit self,
  start: Size,
  ticks: [u32],
  can_start: fn([u32]) -> Bool,
) -> Size {
  spec is_sound = (old self).are_above(ticks) and (old @format).are_frames(ticks)
  claim result >= start
  claim if is_sound {
    @are_above(ticks) and every passed in start..min(result, @format.count(ticks)) {
      is_hopeless(@format, @format.frame(ticks, passed), can_start)
    }
  }

  var tick = start, highest = top_level
  loop {
    invariant tick >= start and highest >= 0 and highest <= top_level
    invariant if is_sound {
      @are_above(ticks) and every passed in start..min(tick, @format.count(ticks)) {
        is_hopeless(@format, @format.frame(ticks, passed), can_start)
      }
    }

    level = min(tick.trailing_zeros() / fan_out.trailing_zeros(), highest)
    if level == 0 or tick * @format.frame_size() >= ticks.size { return tick }

    run = tick / span(level)
    proof spans(level)
    proof run_starts(tick, level)
    @update(level, run, ticks)
    if can_start(@levels[level].frames.chunk(run, @format.frame_size())) {
      highest = level - 1
    } else {
      prove every passed in tick..tick + ticks_in(level) { passed / ticks_in(level) == run }
      prove if is_sound {
        is_ceiling(@format, @format.frame(@levels[level].frames, run), ticks, level, run)
          and not can_start(@format.frame(@levels[level].frames, run))
      }

      tick += span(level)
      highest = top_level
    }
  }
}

fn Ceilings.update(edit self, level: Int, run: Int, ticks: [u32]) {
  require 1 <= level <= top_level and run >= 0
  spec is_sound = (old self).are_above(ticks) and (old @format).are_frames(ticks)
  claim if is_sound { @are_above(ticks) }
  claim @keeps_current(old self) and @is_current(level, run)

  if @levels[level].is_current.get(run) == true { return }

  format = @format
  size = format.frame_size()
  proof spans(level)
  first = run * fan_out
  end = min(first + fan_out, (ticks.size / size).ceil_div(span(level - 1)))
  if level > 1 {
    for part in first..end {
      invariant if is_sound { @are_above(ticks) }
      invariant @keeps_current(old self)
        and every done in first..part { @is_current(level - 1, done) }

      @update(level - 1, part, ticks)
    }
  }

  spec before = @levels[level].frames
  @levels.edit_two(level - 1, level, (below, this) => {
    this.is_current.grow_to(run + 1, false)
    this.is_current[run] = true
    this.frames.grow_to((run + 1) * size, 0)
    parts = if level == 1 { ticks } else { below.frames[..] }
    take_largest(format, edit this.frames.chunk(run, size), parts, first, end)
  })

  proof format.other_frames_stay(before, @levels[level].frames, run)
  proof format.frame_is_chunk(@levels[level].frames, run)
  proof if is_sound {
    parts = if level == 1 { ticks } else { @levels[level - 1].frames }
    parts_make_a_ceiling(format, parts, ticks, level, run, format.frame(@levels[level].frames, run))
  }
}

simd fn take_largest(format: Format, edit ceiling: [u32], frames: [u32], first: Size, end: Int) {
  require ceiling.size == format.frame_size()
  claim is_largest_of(format, ceiling, frames, first, end)

  ceiling.fill(0)
  for part in first..end {
    proof format.frame_is_chunk(frames, part)
    for link, key in frames.chunk(part, ceiling.size) { ceiling[link] = max(ceiling[link], key) }
  }
}
