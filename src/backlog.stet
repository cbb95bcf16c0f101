// The stripes that are waiting for repair. There's a queue for each margin, in order of stripe.
import bitset { BitSet }
import ./cohorts { Cohorts }
import ./placement { Placement }
import ./sketch { Chunk, Row, Sketch, Supply, chunk_size, row_words }

// A bit for each stripe that has to be tried, which is any that doesn't follow another in a cohort.
type Leaders {
  // There's a row for each chunk of stripes, and `occupied` lists those that aren't empty.
  rows: List<Row>,
  occupied: BitSet = BitSet.new(),
}

fn Leaders.has(self, stripe: Size) -> Bool {
  sketch.has_lane(@rows[stripe / chunk_size], stripe % chunk_size)
}

fn Leaders.mark(edit self, stripe: Size, leads: Bool) {
  chunk = stripe / chunk_size
  sketch.set_lane(edit @rows[chunk], stripe % chunk_size, leads)
  if sketch.is_empty(@rows[chunk]) { @occupied.remove(chunk) } else { @occupied.add(chunk) }
}

type Queue { leaders: Leaders, cohorts: Cohorts, size: Size = 0 }

pub type Backlog { queues: List<Queue>, sketches: List<Chunk> }

pub fn Backlog.new(placement: Placement, rack_count: Size) -> Backlog {
  chunk_count = placement.stripe_count.ceil_div(chunk_size)
  Backlog {
    queues: List.filled_by(placement.code.parity_shards(), _ => Queue {
      leaders: Leaders { rows: List.filled(chunk_count, [0; row_words]) },
      cohorts: Cohorts(placement.stripe_count),
    }),
    sketches: List.filled(chunk_count, Chunk(rack_count)),
  }
}

// Returns how many stripes are waiting at each margin.
pub fn Backlog.sizes(self) -> List<Int> { @queues.map(queue => Int(queue.size)) }

// The stripe is tried by itself until it's settled.
pub fn Backlog.add(edit self, placement: Placement, stripe: Size, needs: Sketch) {
  @sketches[stripe / chunk_size].set(stripe % chunk_size, needs)
  edit queue = @queues[placement.margin(stripe)]
  queue.leaders.mark(stripe, true)
  queue.size += 1
}

// Lets a waiting stripe join a cohort. None of its shards may still be arriving, since it would
// then have fewer helpers than the others.
pub fn Backlog.settle(edit self, placement: Placement, stripe: Size) {
  edit queue = @queues[placement.margin(stripe)]
  queue.cohorts.add(placement, stripe, (marked, leads) => queue.leaders.mark(marked, leads))
}

// Call this before the stripe's racks change.
pub fn Backlog.remove(edit self, placement: Placement, stripe: Size) {
  @sketches[stripe / chunk_size].clear(stripe % chunk_size, placement.racks(stripe))
  edit queue = @queues[placement.margin(stripe)]
  if queue.cohorts.remove(placement, stripe) is some(follower) and queue.leaders.has(stripe) {
    queue.leaders.mark(follower, true)
  }

  queue.leaders.mark(stripe, false)
  queue.size -= 1
}

// One trip along a queue. The sketches of the stripes that are ahead of it mustn't change.
pub type Pass {
  margin: Int,
  next_stripe: Size = 0,
  // The last chunk whose sketches were tested, the supply at the time, and the answer.
  tested: (Int, Supply)? = none,
  may_start: Row = [0; row_words],
}

pub fn Pass.new(margin: Int) -> Pass { Pass { margin } }

// Returns the next stripe in the queue that isn't ruled out by its sketch or its cohort. The caller
// has to remove it if it can start, which brings up the next of its cohort.
pub fn Pass.next_candidate(edit self, backlog: Backlog, supply: Supply) -> Size? {
  leaders = backlog.queues[@margin].leaders
  while leaders.occupied.first_from(@next_stripe / chunk_size) is some(chunk) {
    if @tested != (chunk, supply) {
      @tested = (chunk, supply)
      @may_start = backlog.sketches[chunk].may_start(supply)
    }

    first = chunk * chunk_size
    if first_in_both(leaders.rows[chunk], @may_start, max(@next_stripe - first, 0)) is some(lane) {
      @next_stripe = first + lane + 1
      return first + lane
    }

    @next_stripe = first + chunk_size
  }

  none
}

fn first_in_both(a: Row, b: Row, start: Size) -> Size? {
  var ahead = u64.max_value() <<% (start % 64)
  for word in start / 64..row_words {
    both = a[word] & b[word] & ahead
    if both != 0 { return word * 64 + both.trailing_zeros() }
    ahead = u64.max_value()
  }

  none
}
