part of timetable

// A tick that hasn't been added yet is idle.
spec fn frame_in(frames: [u32], idle: [u32], tick: Size) -> [u32] {
  opaque

  claim result.size == idle.size

  if (tick + 1) * idle.size <= frames.size {
    frames[tick * idle.size..(tick + 1) * idle.size]
  } else {
    idle
  }
}

proof fn idle_tick_changes_nothing(frames: [u32], idle: [u32], count: Int) {
  require count >= 0, frames.size == count * idle.size
  claim every tick: Size {
    frame_in(frames + idle, idle, tick) == frame_in(frames, idle, tick)
  } by {
    unfold frame_in(frames + idle, idle, tick)
    unfold frame_in(frames, idle, tick)
    cases tick < count, tick == count
  }
}

proof fn only_one_tick_changes(before: [u32], after: [u32], idle: [u32], changed: Size) {
  spec start = changed * idle.size
  spec end = (changed + 1) * idle.size

  require after.size == before.size, end <= before.size
  require every at in 0..before.size { start <= at < end or after[at] == before[at] }

  claim frame_in(before, idle, changed) == before[start..end]
    and frame_in(after, idle, changed) == after[start..end]
  claim every tick: Size {
    tick == changed or frame_in(after, idle, tick) == frame_in(before, idle, tick)
  } by {
    unfold frame_in(after, idle, tick)
    unfold frame_in(before, idle, tick)
    cases tick < changed
  }
}
