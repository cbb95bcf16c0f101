// The stripes that are waiting for repair. There's a queue for each margin, in order of stripe.

part proofs/backlog

import bitset { BitSet }
import ../shared/bits { is_in }
import ./buckets { Buckets }
import ./choices
import ./cohorts { Cohorts }
import ./headroom { Headroom }
import ./placement { Placement, Shards }
import ./screen { Screen }
import ./sketch { Chunk, Lane, Row, Sketch, Supply, chunk_size, row_words }
import ./stalls { Stalls }

// A stall takes two bytes for each rack, and a chunk can have one in each queue. So they're only
// kept up to this many racks times queues, which is 64 bytes for a stripe. Such a large cluster has
// few ticks anyway.
const most_stalled_racks = 16_384

// Joining a cohort and leaving it take about as long as this many looks at a stripe or a chunk.
const settling_effort = 16

// A bit for each stripe that has to be tried, which is any that doesn't follow another in a cohort.
type Leaders {
  // There's a row for each chunk of stripes, and `occupied` lists those that aren't empty.
  rows: List<Row>,
  occupied: BitSet = BitSet.new(),
}
  claim every chunk, row in @rows {
    @occupied.has(chunk) or every lane: Int { not is_in(row, lane) }
  }

fn Leaders.has(self, stripe: Size) -> Bool {
  claim result == @contains(stripe)

  bits.has(@rows[stripe / chunk_size], stripe % chunk_size)
}

fn Leaders.mark(edit self, stripe: Size, leads: Bool) {
  claim @rows.size == (old @rows).size
  claim every other: Int {
    @contains(other) == if other == stripe { leads } else { (old self).contains(other) }
  }

  chunk = stripe / chunk_size
  bits.mark(edit @rows[chunk], stripe % chunk_size, leads)
  if bits.is_empty(@rows[chunk]) { @occupied.remove(chunk) } else { @occupied.add(chunk) }
}

type Queue {
  leaders: Leaders,
  cohorts: Cohorts,
  // The stripes that are in `cohorts`. Any other that's in this queue is a leader.
  settled: BitSet = BitSet.new(),
  // The racks of each stripe that's in this queue.
  waiting: ProofOnly<List<List<u16>?>>,
}
  claim @cohorts.has_room_for(@waiting.size)
  claim every stripe: Size { @settled.has(stripe) == @is_settled(stripe) }
  claim every stripe: Int { not @leaders.contains(stripe) or @has(stripe) }
  claim every key: u64 {
    not @cohorts.has(key)
      or @has(@cohorts.stripe_of(key)) and key == @key_of(@cohorts.stripe_of(key))
  }
  claim every stripe in 0..@waiting.size {
    not @has(stripe)
      or @leaders.contains(stripe)
      or any earlier in 0..stripe { @follows(stripe, earlier) }
  }

fn Queue.add(edit self, placement: Placement, stripe: Size) {
  proved require stripe < @waiting.size == placement.stripe_count and not @has(stripe)

  claim @differs_only_at(stripe, old self)
    and @waiting[stripe] == placement.shards(stripe).online_racks
  claim not @is_settled(stripe)

  @waiting = proof_only(with_item(@waiting, stripe, placement.shards(stripe).online_racks))
  @leaders.mark(stripe, true)
}

fn Queue.settle(edit self, placement: Placement, stripe: Size) {
  proved require @agrees_with(placement) and @has(stripe)

  claim @waiting == old @waiting

  proof cohorts.hashes_ascend(@cohorts)
  spec before = self
  @cohorts.add(placement, stripe, (marked, leads) => @leaders.mark(marked, leads))
  @settled.add(stripe)
  prove every other in 0..@waiting.size {
    not @has(other)
      or @leaders.contains(other)
      or any earlier in 0..other { @follows(other, earlier) }
  } by {
    if @has(other) and not @leaders.contains(other) {
      if before.is_settled(stripe) {
        prove @follows(other, before.ahead_of(other))
      } else if other == stripe {
        prove any earlier in 0..other { @follows(other, earlier) }
      } else if @is_settled(other) and @cohorts.are_neighbors(@key_of(stripe), @key_of(other)) {
        prove stripe < other and @follows(other, stripe)
      } else {
        prove not before.leaders.contains(other)
        prove @follows(other, before.ahead_of(other))
      }
    }
  }
}

fn Queue.remove(edit self, placement: Placement, stripe: Size) {
  proved require @agrees_with(placement) and @has(stripe)

  claim @differs_only_at(stripe, old self) and not @has(stripe)

  spec before = self
  if @settled.remove(stripe)
      and @cohorts.remove(placement, stripe) is some(follower)
      and @leaders.has(stripe) {
    @leaders.mark(follower, true)
  }

  @leaders.mark(stripe, false)
  @waiting = proof_only(with_item(@waiting, stripe, none))
  prove every other in 0..@waiting.size {
    not @has(other)
      or @leaders.contains(other)
      or any earlier in 0..other { @follows(other, earlier) }
  } by {
    if @has(other) and not @leaders.contains(other) {
      ahead = before.ahead_of(other)
      prove before.follows(other, ahead)
      if ahead == stripe {
        prove not before.leaders.contains(stripe)
        prove @follows(other, before.ahead_of(stripe))
      } else {
        prove @follows(other, ahead)
      }
    }
  }
}

pub type Backlog {
  queues: List<Queue>,
  sketches: List<Chunk>,
  pub readonly buckets: Buckets,
  // Those of each queue, or else of none.
  stalls: List<Stalls>,
  screen: Screen,
  chunk_looks: Int = 0,
  sketch_rows: Int = 0,
  // How many times a stripe has been settled, and how many of those it followed another.
  settlings: Int = 0,
  followers: Int = 0,
  // The stripes that are to be settled once the effort reaches `settle_at`.
  put_off: BitSet = BitSet.new(),
  settle_at: Int = 0,
}

pub fn Backlog.new(placement: Placement, rack_count: Size, take buckets: Buckets) -> Backlog {
  claim result.agrees_with(placement) and identical(result.buckets, buckets)
  claim every stripe: Int { not result.has(stripe) }

  chunk_count = placement.stripe_count.ceil_div(chunk_size)
  nobody: ProofOnly<List<List<u16>?>> =
    proof_only(range_list(0, placement.stripe_count).map(_ => none))
  keeps_stalls = rack_count * placement.code.parity_shards() <= most_stalled_racks
  Backlog {
    queues: List.filled_by(placement.code.parity_shards(), _ => Queue {
      leaders: Leaders { rows: List.filled(chunk_count, [0; row_words]) },
      cohorts: Cohorts(placement.stripe_count),
      waiting: nobody,
    }),
    sketches: List.filled(chunk_count, Chunk(rack_count)),
    buckets,
    stalls: List.filled(
      if keeps_stalls { placement.code.parity_shards() } else { 0 },
      Stalls(chunk_count, proof_only(buckets)),
    ),
    screen: Screen(rack_count),
  }
}

pub fn Backlog.is_waiting(self, placement: Placement, stripe: Size) -> Bool {
  proved require @agrees_with(placement)
  claim result == @has(stripe)

  queue = @queues.get(placement.margin(stripe)) else return false
  queue.leaders.has(stripe) or queue.settled.has(stripe)
}

// What the search has cost: its looks at a stripe's racks, and the rows of sketches that its passes
// have had to add up.
pub data Work { looks: Int, sketch_rows: Int }

pub fn Backlog.work(self) -> Work { Work { looks: @screen.looks, sketch_rows: @sketch_rows } }

// The stripe is tried by itself until it's settled.
pub fn Backlog.add(edit self, placement: Placement, stripe: Size, needs: Sketch) {
  proved require @agrees_with(placement) and stripe < placement.stripe_count and not @has(stripe)
  proved require every supply: Supply {
    if choices.may_start(placement.shards(stripe), supply, @buckets) {
      needs.is_met_by(supply, @buckets)
    }
  }

  claim @agrees_with(placement) and @differs_only_at(stripe, old self)
  claim @has(stripe) and not @is_settled(stripe)

  @sketches[stripe / chunk_size].set(stripe % chunk_size, needs, @buckets)
  @queues[placement.margin(stripe)].add(placement, stripe)
}

// Lets a waiting stripe join a cohort. None of its shards may still be arriving, since it would
// then have fewer helpers than the others.
pub fn Backlog.settle(edit self, placement: Placement, stripe: Size) {
  proved require @agrees_with(placement) and @has(stripe)

  claim @agrees_with(placement)
  claim every other: Int { @has(other) == (old self).has(other) }

  @queues[placement.margin(stripe)].settle(placement, stripe)
  @settlings += 1
  if not @queues[placement.margin(stripe)].leaders.has(stripe) { @followers += 1 }
}

// An outage moves a large share of the stripes, and the next may soon move them again. Settling
// them each time would take most of a run, so it waits until the search has cost as much. It waits
// longer where few stripes have the same racks, since only a follower saves any looks.
pub fn Backlog.settle_later(edit self, stripe: Size) {
  if not @put_off.add(stripe) { return }
  wait = settling_effort * (@settlings + 1) / (@followers + 1)
  @settle_at = max(@settle_at, @effort()) + wait
}

// Call this between ticks.
pub fn Backlog.settle_if_worthwhile(edit self, placement: Placement) {
  proved require @agrees_with(placement)

  claim @agrees_with(placement)
  claim every stripe: Int { @has(stripe) == (old self).has(stripe) }

  if @effort() < @settle_at { return }
  for stripe in replace(edit @put_off, BitSet.new()).iter() {
    if @is_waiting(placement, stripe) { @settle(placement, stripe) }
  }
}

fn Backlog.effort(self) -> Int { @screen.looks + @chunk_looks }

// Call this before the stripe's racks change.
pub fn Backlog.remove(edit self, placement: Placement, stripe: Size) {
  proved require @agrees_with(placement) and @has(stripe)

  claim @agrees_with(placement) and @differs_only_at(stripe, old self) and not @has(stripe)

  @sketches[stripe / chunk_size].clear(
    stripe % chunk_size,
    placement.online_racks(stripe),
    @buckets,
  )
  @queues[placement.margin(stripe)].remove(placement, stripe)
  if edit @stalls.get(placement.margin(stripe)) is some(stalls) { stalls.forget(stripe) }
}

// If this is true, then none of a queue's leaders in the chunk can start.
fn Backlog.is_stalled(
  edit self,
  margin: Int,
  chunk: Size,
  placement: Placement,
  headroom: Headroom,
) -> Bool {
  proved require @agrees_with(placement) and headroom.is_grouped_by(@buckets)

  claim @agrees_with(placement)
  claim every stripe in chunk * chunk_size..(chunk + 1) * chunk_size {
    if result and @queues[margin].leaders.contains(stripe) {
      choices.is_blocked(placement.shards(stripe), headroom)
    }
  }

  @chunk_looks += 1
  edit stalls = @stalls.get(margin) else return false
  leaders = @queues[margin].leaders.rows[chunk]
  prove every lane in 0..chunk_size {
    not is_in(leaders, lane) or @has_at(margin, chunk * chunk_size + lane)
  }

  stalls.rule_out(chunk, leaders, @sketches[chunk], placement, headroom, edit @screen)
}

// Returns the stripes of a chunk that their sketches don't rule out.
fn Backlog.test_sketches(edit self, chunk: Size, supply: Supply) -> Row {
  claim @sketches.size == (old @sketches).size and every at in 0..@sketches.size {
    every lane: Int { @sketches[at].lane(lane) == (old @sketches)[at].lane(lane) }
  }

  claim every lane in 0..chunk_size {
    if @admits(chunk * chunk_size + lane, supply) { is_in(result, lane) }
  }

  @sketch_rows += @sketches[chunk].prepare(supply)
  @sketches[chunk].may_start(supply)
}

fn Backlog.passes_screen(
  edit self,
  margin: Int,
  stripe: Size,
  placement: Placement,
  headroom: Headroom,
) -> Bool {
  proved require @agrees_with(placement) and 0 <= margin < @queues.size

  claim @agrees_with(placement)
  claim result or choices.is_blocked(placement.shards(stripe), headroom)

  if @screen.may_start(placement, stripe, headroom) { return true }
  if edit @stalls.get(margin) is some(stalls) { stalls.note_wasted_look(stripe) }
  false
}

// One trip along a queue. The sketches of the stripes that are ahead of it mustn't change.
pub type Pass {
  pub readonly margin: Int,
  pub readonly next_stripe: Size = 0,
  // The last chunk whose sketches were tested, the supply at the time, and the answer.
  tested: (Int, Supply)? = none,
  may_start: Row = [0; row_words],
}

pub fn Pass.new(margin: Int) -> Pass { Pass { margin } }

// Returns the next stripe in the queue that isn't ruled out by its cohort, a stall, its sketch or
// the screen. The caller has to remove it if it can start, which brings up the next of its cohort.
pub fn Pass.next_candidate(
  edit self,
  edit backlog: Backlog,
  placement: Placement,
  supply: Supply,
  headroom: Headroom,
) -> Size? {
  proved require @is_current(backlog) and backlog.agrees_with(placement)
  proved require headroom.is_grouped_by(backlog.buckets)

  claim backlog.agrees_with(placement)
  claim @is_current(backlog) and @margin == old @margin
  claim if result is some(stripe) {
    backlog.has_at(@margin, stripe) and @next_stripe == stripe + 1 and stripe >= old @next_stripe
  }

  claim every stripe: Int {
    if stripe >= old @next_stripe and (result is none or result is some(found) and stripe < found) {
      not backlog.must_try(@margin, stripe, supply)
        or choices.is_blocked(placement.shards(stripe), headroom)
    }
  }

  while backlog.queues[@margin].leaders.occupied.first_from(@next_stripe / chunk_size)
      is some(chunk) {
    invariant @is_current(backlog) and @margin == old @margin and @next_stripe >= old @next_stripe
    invariant every stripe in old @next_stripe..@next_stripe {
      not backlog.must_try(@margin, stripe, supply)
        or choices.is_blocked(placement.shards(stripe), headroom)
    }

    first = chunk * chunk_size
    if @next_stripe <= first and backlog.is_stalled(@margin, chunk, placement, headroom) {
      @next_stripe = first + chunk_size
      continue
    }

    if @tested != (chunk, supply) {
      @tested = (chunk, supply)
      if @next_stripe <= first and backlog.sketches.get(chunk + 2) is some(ahead) {
        ahead.prefetch(supply)
      }

      @may_start = backlog.test_sketches(chunk, supply)
    }

    left = bits.in_both(backlog.queues[@margin].leaders.rows[chunk], @may_start)
    if @next_stripe <= first { stalls.prefetch(chunk, left, placement) }
    if bits.first_from(left, max(@next_stripe - first, 0)) is some(lane) {
      @next_stripe = first + lane + 1
      if backlog.passes_screen(@margin, first + lane, placement, headroom) { return first + lane }
    } else {
      @next_stripe = first + chunk_size
    }
  }

  none
}
