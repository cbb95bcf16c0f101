// Decides when a chunk's stall is worth renewing, once it no longer covers the chunk. Until then,
// the chunk's stripes are tried as if it had none, so this only affects speed.
//
// Renewing a stall costs more than trying its stripes. That's wasted if it doesn't last, as among
// equal racks, where each tick leaves other links. So a chunk skips some of its turns to renew.

// A chunk has at most one turn in a tick, and a wait is counted in turns.
pub const usual_wait = 7
const longest_wait = 255

pub data Renewal {
  // The new stall still covers the old one's links.
  is_widened: Bool,
  // The sketches alone rule out the stripes that had to be tried, so a stall saves little on them.
  is_cheap: Bool,
}

pub type Backoff { pub readonly wait: Int = 0, next_cheap_wait: Int = usual_wait }

pub fn Backoff.new() -> Backoff { Backoff {} }

// Counts a turn, and returns whether the chunk is still waiting.
pub fn Backoff.skips_turn(edit self) -> Bool {
  if @wait == 0 { return false }
  @wait -= 1
  true
}

// A stall that could be widened has lasted, so it needn't wait. But renewing goes over every rack
// however little it saves, so a cheap chunk waits twice as long each time in a row.
pub fn Backoff.restart(edit self, renewal: Renewal) {
  if renewal.is_cheap {
    @wait = @next_cheap_wait
    @next_cheap_wait = min(2 * @wait, longest_wait)
  } else {
    @wait = if renewal.is_widened { 0 } else { usual_wait }
    @next_cheap_wait = usual_wait
  }
}

// A stripe that gets past its sketch in vain shows that the chunk isn't always cheap.
pub fn Backoff.note_wasted_look(edit self) {
  if @wait > usual_wait { @wait -= 1 }
}
