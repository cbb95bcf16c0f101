// Remembers, for each chunk of a queue, links on which none of its stripes could start.
//
// The head of a queue uses up much the same links in every tick, and the stripes that fit what's
// left are soon gone. The rest would fail in the same way for thousands of ticks, and a sketch is
// too coarse to rule them all out. So they're screened once, and then passed over until a tick has
// more to offer.

part proofs/stalls

import ../shared/bits { is_in }
import ./backoff { Backoff, Renewal }
import ./buckets { Buckets }
import ./choices { is_blocked }
import ./headroom { Headroom }
import ./placement { Placement, Shards }
import ./screen { Screen }
import ./sketch { Chunk, Lane, Row, Supply, chunk_size }

// None of these stripes can start on those links.
data Stall { stripes: Row, links: Headroom }

pub type Stalls {
  by_chunk: List<Stall?>,
  backoffs: List<Backoff>,
  pub readonly buckets: ProofOnly<Buckets>,
}
  claim every entry in @by_chunk {
    if entry is some(stall) { stall.links.is_grouped_by(@buckets) }
  }

pub fn Stalls.new(chunk_count: Size, buckets: ProofOnly<Buckets>) -> Stalls {
  claim identical(result.buckets, buckets)
  claim every stripe: Int { result.links_for(stripe) is none }

  Stalls {
    by_chunk: List.filled(chunk_count, none),
    backoffs: List.filled(chunk_count, Backoff()),
    buckets,
  }
}

// Call this before the stripe's racks change.
pub fn Stalls.forget(edit self, stripe: Size) {
  claim every other: Int {
    @links_for(other) == if other == stripe { none } else { (old self).links_for(other) }
  }

  if edit @by_chunk[stripe / chunk_size] is some(stall) {
    bits.mark(edit stall.stripes, stripe % chunk_size, false)
  }
}

// Call this when a stripe got past its sketch, and then couldn't start.
pub fn Stalls.note_wasted_look(edit self, stripe: Size) {
  claim every other: Int { @links_for(other) == (old self).links_for(other) }

  @backoffs[stripe / chunk_size].note_wasted_look()
}

// If this returns true, then none of these stripes of a chunk can start. Otherwise some may.
pub fn Stalls.rule_out(
  edit self,
  chunk: Size,
  stripes: Row,
  sketches: Chunk,
  placement: Placement,
  headroom: Headroom,
  edit screen: Screen,
) -> Bool {
  proved require @are_fair_to(placement)
    and are_sketched(chunk, stripes, sketches, placement, @buckets)
  proved require headroom.is_grouped_by(@buckets)

  claim if result { all_blocked(chunk, stripes, placement, headroom) }
  claim @are_fair_to(placement)
  claim every stripe: Int {
    @links_for(stripe) is none
      or (old self).links_for(stripe) is not none
      or is_in(stripes, stripe - chunk * chunk_size)
  }

  if @by_chunk.get(chunk + 2) is some(some(ahead)) { headroom.prefetch_to_compare(ahead.links) }
  unknown = @unknown_among(chunk, stripes, headroom)
  if bits.is_empty(unknown) { return true }
  if @backoffs[chunk].skips_turn() { return false }

  renewal =
    @renew(chunk, stripes, unknown, sketches, placement, headroom, edit screen) else return false

  @backoffs[chunk].restart(renewal)
  true
}

// Returns those of the stripes that the chunk's stall doesn't show to be blocked.
inline fn Stalls.unknown_among(self, chunk: Size, stripes: Row, headroom: Headroom) -> Row {
  claim @cover_all_but(result, chunk, stripes, headroom)

  if @by_chunk[chunk] is some(stall) and headroom.is_within(stall.links) {
    bits.only_in_first(stripes, stall.stripes)
  } else {
    stripes
  }
}

// Gives the chunk a stall that covers these stripes and links, or returns none if one may start.
fn Stalls.renew(
  edit self,
  chunk: Size,
  stripes: Row,
  unknown: Row,
  sketches: Chunk,
  placement: Placement,
  headroom: Headroom,
  edit screen: Screen,
) -> Renewal? {
  proved require @are_fair_to(placement) and @cover_all_but(unknown, chunk, stripes, headroom)
  proved require are_sketched(chunk, stripes, sketches, placement, @buckets)
  proved require headroom.is_grouped_by(@buckets)

  claim if result is not none { all_blocked(chunk, stripes, placement, headroom) }
  claim @are_fair_to(placement)
  claim every stripe: Int {
    @links_for(stripe) is none
      or (old self).links_for(stripe) is not none
      or is_in(stripes, stripe - chunk * chunk_size)
  }

  // What's left differs a little from tick to tick, so a stall covers as many as it can.
  var wider: Headroom? = none
  if @by_chunk[chunk] is some(stall) {
    links = stall.links.widened(headroom)
    if are_blocked(chunk, unknown, sketches, placement, links, @buckets, edit screen) {
      wider = links
    }
  }

  is_widened = wider is not none
  if not is_widened
      and not are_blocked(chunk, stripes, sketches, placement, headroom, @buckets, edit screen) {
    return none
  }

  @by_chunk[chunk] = Stall { stripes, links: wider else headroom }
  tried = if is_widened { unknown } else { stripes }
  Renewal { is_widened, is_cheap: bits.is_empty(suspects(tried, sketches, headroom)) }
}

// Returns those of the stripes that their sketches don't rule out.
fn suspects(stripes: Row, sketches: Chunk, headroom: Headroom) -> Row {
  claim every lane in 0..chunk_size {
    every shards: Shards {
      every buckets: Buckets {
        if is_in(stripes, lane)
            and is_fair(sketches.lane(lane), shards, buckets)
            and headroom.is_grouped_by(buckets) {
          is_in(result, lane) or is_blocked(shards, headroom)
        }
      }
    }
  }

  claim every lane: Int { is_in(stripes, lane) or not is_in(result, lane) }

  bits.in_both(stripes, sketches.may_start(headroom.supply()))
}

fn are_blocked(
  chunk: Size,
  stripes: Row,
  sketches: Chunk,
  placement: Placement,
  headroom: Headroom,
  buckets: ProofOnly<Buckets>,
  edit screen: Screen,
) -> Bool {
  proved require are_sketched(chunk, stripes, sketches, placement, buckets)
  proved require headroom.is_grouped_by(buckets)
  claim if result { all_blocked(chunk, stripes, placement, headroom) }

  left = suspects(stripes, sketches, headroom)
  prefetch(chunk, left, placement)
  var next: Size = 0
  while bits.first_from(left, next) is some(lane) {
    invariant every done in 0..next {
      not is_in(left, done) or is_blocked(placement.shards(chunk * chunk_size + done), headroom)
    }

    if screen.may_start(placement, chunk * chunk_size + lane, headroom) { return false }
    next = lane + 1
  }

  true
}

// The stripes that get past their sketches are far apart, so half of each look would be spent
// waiting for memory.
pub fn prefetch(chunk: Size, stripes: Row, placement: Placement) {
  var next: Size = 0
  while bits.first_from(stripes, next) is some(lane) {
    placement.prefetch(chunk * chunk_size + lane)
    next = lane + 1
  }
}
