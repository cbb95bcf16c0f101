// Remembers, for each chunk of a queue, links on which none of its stripes could start.
//
// The head of a queue uses up much the same links in every tick, and the stripes that fit what's
// left are soon gone. The rest would fail in the same way for thousands of ticks, and a sketch is
// too coarse to rule them all out. So they're screened once, and then passed over until a tick has
// more to offer.

part proofs/stalls

import ../shared/bits { is_in }
import ./buckets { Buckets }
import ./choices { is_blocked }
import ./headroom { Headroom }
import ./placement { Placement, Shards }
import ./screen { Screen }
import ./sketch { Chunk, Lane, Row, Supply, chunk_size }

// Widening a stall costs more than trying its stripes. That's wasted if it doesn't last, as among
// equal racks, where each tick leaves other links. So a new stall lets this many ticks try them
// first.
const long_wait = 7
const longest_wait = 255

// None of these stripes can start on those links.
data Stall { stripes: Row, links: Headroom, wait: Int, cheap_wait: Int = long_wait }

// Stripes are cheap to try if their sketches rule them all out. Their stall then saves little, and
// still goes over every rack, so it waits twice as long each time in a row.
fn Stall.for_cheap(stripes: Row, take links: Headroom, wait: Int) -> Stall {
  Stall { stripes, links, wait, cheap_wait: min(2 * wait, longest_wait) }
}

pub type Stalls { by_chunk: List<Stall?>, pub readonly buckets: ProofOnly<Buckets> }
  claim every entry in @by_chunk {
    if entry is some(stall) { stall.links.is_grouped_by(@buckets) }
  }

pub fn Stalls.new(chunk_count: Size, buckets: ProofOnly<Buckets>) -> Stalls {
  claim identical(result.buckets, buckets)
  claim every stripe: Int { result.links_for(stripe) is none }

  Stalls { by_chunk: List.filled(chunk_count, none), buckets }
}

// Call this before the stripe's racks change.
pub fn Stalls.forget(edit self, stripe: Size) {
  claim every other: Int {
    @links_for(other) == if other == stripe { none } else { (old self).links_for(other) }
  }

  if edit @by_chunk[stripe / chunk_size] is some(stall) {
    bits.mark(edit stall.stripes, stripe % chunk_size, false)
  }
}

// Call this when a stripe was looked at in vain, which shows that its chunk isn't always cheap.
pub fn Stalls.hurry(edit self, stripe: Size) {
  claim every other: Int { @links_for(other) == (old self).links_for(other) }

  if edit @by_chunk[stripe / chunk_size] is some(stall) and stall.wait > long_wait {
    stall.wait -= 1
  }
}

// If this returns true, then none of these stripes of a chunk can start. Otherwise some may.
pub fn Stalls.rule_out(
  edit self,
  chunk: Size,
  stripes: Row,
  sketches: Chunk,
  placement: Placement,
  headroom: Headroom,
  edit screen: Screen,
) -> Bool {
  proved require @are_fair_to(placement)
    and are_sketched(chunk, stripes, sketches, placement, @buckets)
  proved require headroom.is_grouped_by(@buckets)

  claim if result { all_blocked(chunk, stripes, placement, headroom) }
  claim @are_fair_to(placement)
  claim every stripe: Int {
    @links_for(stripe) is none
      or (old self).links_for(stripe) is not none
      or is_in(stripes, stripe - chunk * chunk_size)
  }

  if @by_chunk.get(chunk + 2) is some(some(ahead)) { headroom.prefetch_to_compare(ahead.links) }
  if edit @by_chunk[chunk] is some(stall) {
    unknown = if headroom.is_within(stall.links) {
      bits.only_in_first(stripes, stall.stripes)
    } else {
      stripes
    }

    if bits.is_empty(unknown) { return true }

    if stall.wait > 0 {
      stall.wait -= 1
      return false
    }

    // What's left differs a little from tick to tick, so a stall covers as many as it can.
    links = stall.links.widened(headroom)
    if are_blocked(chunk, unknown, sketches, placement, links, @buckets, edit screen) {
      stall = if bits.is_empty(suspects(unknown, sketches, headroom)) {
        Stall.for_cheap(stripes, links, stall.cheap_wait)
      } else {
        Stall { stripes, links, wait: 0 }
      }

      return true
    }
  }

  if not are_blocked(chunk, stripes, sketches, placement, headroom, @buckets, edit screen) {
    return false
  }

  @by_chunk[chunk] = if bits.is_empty(suspects(stripes, sketches, headroom)) {
    Stall.for_cheap(stripes, headroom, @by_chunk[chunk]?.cheap_wait else long_wait)
  } else {
    Stall { stripes, links: headroom, wait: long_wait }
  }

  true
}

// Returns those of the stripes that their sketches don't rule out.
fn suspects(stripes: Row, sketches: Chunk, headroom: Headroom) -> Row {
  claim every lane in 0..chunk_size {
    every shards: Shards {
      every buckets: Buckets {
        if is_in(stripes, lane)
            and is_fair(sketches.lane(lane), shards, buckets)
            and headroom.is_grouped_by(buckets) {
          is_in(result, lane) or is_blocked(shards, headroom)
        }
      }
    }
  }

  claim every lane: Int { is_in(stripes, lane) or not is_in(result, lane) }

  bits.in_both(stripes, sketches.may_start(headroom.supply()))
}

fn are_blocked(
  chunk: Size,
  stripes: Row,
  sketches: Chunk,
  placement: Placement,
  headroom: Headroom,
  buckets: ProofOnly<Buckets>,
  edit screen: Screen,
) -> Bool {
  proved require are_sketched(chunk, stripes, sketches, placement, buckets)
  proved require headroom.is_grouped_by(buckets)
  claim if result { all_blocked(chunk, stripes, placement, headroom) }

  left = suspects(stripes, sketches, headroom)
  prefetch(chunk, left, placement)
  var next: Size = 0
  while bits.first_from(left, next) is some(lane) {
    invariant every done in 0..next {
      not is_in(left, done) or is_blocked(placement.shards(chunk * chunk_size + done), headroom)
    }

    if screen.may_start(placement, chunk * chunk_size + lane, headroom) { return false }
    next = lane + 1
  }

  true
}

// The stripes that get past their sketches are far apart, so half of each look would be spent
// waiting for memory.
pub fn prefetch(chunk: Size, stripes: Row, placement: Placement) {
  var next: Size = 0
  while bits.first_from(stripes, next) is some(lane) {
    placement.prefetch(chunk * chunk_size + lane)
    next = lane + 1
  }
}
