// Remembers, for each chunk of a queue, links on which none of its stripes could start.
//
// The head of a queue uses up much the same links in every tick, and the stripes that fit what's
// left are soon gone. The rest would fail in the same way for thousands of ticks, and a sketch is
// too coarse to rule them all out. So they're screened once, and then passed over until a tick has
// more to offer.
import ./placement { Placement }
import ./screen { Screen }
import ./sketch { Chunk, Row, chunk_size }
import ./spare { Spare }

// If the sketches rule out a chunk by themselves, then a wider stall saves little. Among equal
// racks it wouldn't last either, since each tick leaves other links. So it's put off this many
// times.
const patience = 7

// None of these stripes can start on those links.
data Stall { stripes: Row, links: Spare, patience: Int = patience }

pub type Stalls { by_chunk: List<Stall?> }

pub fn Stalls.new(chunk_count: Size) -> Stalls {
  Stalls { by_chunk: List.filled(chunk_count, none) }
}

// Call this before the stripe's racks change.
pub fn Stalls.forget(edit self, stripe: Size) {
  if edit @by_chunk[stripe / chunk_size] is some(stall) {
    sketch.set_lane(edit stall.stripes, stripe % chunk_size, false)
  }
}

// Returns whether none of these stripes of a chunk can start.
pub fn Stalls.rule_out(
  edit self,
  chunk: Size,
  stripes: Row,
  sketches: Chunk,
  placement: Placement,
  spare: Spare,
  edit screen: Screen,
) -> Bool {
  if edit @by_chunk[chunk] is some(stall) {
    unknown = if spare.is_within(stall.links) {
      sketch.only_in_first(stripes, stall.stripes)
    } else {
      stripes
    }

    if sketch.is_empty(unknown) { return true }

    if stall.patience > 0 and sketch.is_empty(suspects(unknown, sketches, spare)) {
      stall.patience -= 1
      return true
    }

    // What's left differs a little from tick to tick, so a stall covers as many as it can.
    links = stall.links.widened(spare)
    if are_blocked(chunk, unknown, sketches, placement, links, edit screen) {
      stall = Stall { stripes, links }
      return true
    }
  }

  if not are_blocked(chunk, stripes, sketches, placement, spare, edit screen) { return false }
  @by_chunk[chunk] = Stall { stripes, links: spare }
  true
}

// Returns those of the stripes that their sketches don't rule out.
fn suspects(stripes: Row, sketches: Chunk, spare: Spare) -> Row {
  sketch.in_both(stripes, sketches.may_start(spare.supply()))
}

fn are_blocked(
  chunk: Size,
  stripes: Row,
  sketches: Chunk,
  placement: Placement,
  spare: Spare,
  edit screen: Screen,
) -> Bool {
  left = suspects(stripes, sketches, spare)
  var next: Size = 0
  while sketch.first_from(left, next) is some(lane) {
    if screen.may_start(placement, chunk * chunk_size + lane, spare) { return false }
    next = lane + 1
  }

  true
}
