// The stripes that are waiting for repair. There's a queue for each margin, in order of stripe.
import bitset { BitSet }
import ./sketch { Chunk, Row, Sketch, Supply, chunk_size, row_words }

type Queue {
  // There's a row for each chunk of stripes, and `occupied` lists those that aren't empty.
  rows: List<Row>,
  occupied: BitSet = BitSet.new(),
}

fn Queue.add(edit self, stripe: Size) {
  sketch.set_lane(edit @rows[stripe / chunk_size], stripe % chunk_size, true)
  @occupied.add(stripe / chunk_size)
}

fn Queue.remove(edit self, stripe: Size) {
  edit row = @rows[stripe / chunk_size]
  sketch.set_lane(edit row, stripe % chunk_size, false)
  if sketch.is_empty(row) { @occupied.remove(stripe / chunk_size) }
}

pub type Backlog {
  queues: List<Queue>,
  // How many stripes are waiting at each margin.
  pub readonly sizes: List<Int>,
  sketches: List<Chunk>,
}

pub fn Backlog.new(stripe_count: Size, margin_count: Size, rack_count: Size) -> Backlog {
  chunk_count = stripe_count.ceil_div(chunk_size)
  Backlog {
    queues: List.filled(margin_count, Queue { rows: List.filled(chunk_count, [0; row_words]) }),
    sizes: List.filled(margin_count, 0),
    sketches: List.filled(chunk_count, Chunk(rack_count)),
  }
}

pub fn Backlog.add(edit self, margin: Int, stripe: Size, needs: Sketch) {
  @sketches[stripe / chunk_size].set(stripe % chunk_size, needs)
  @queues[margin].add(stripe)
  @sizes[margin] += 1
}

pub fn Backlog.remove(edit self, margin: Int, stripe: Size, racks: [u16]) {
  @sketches[stripe / chunk_size].clear(stripe % chunk_size, racks)
  @queues[margin].remove(stripe)
  @sizes[margin] -= 1
}

// One trip along a queue. The sketches of the stripes that are ahead of it mustn't change.
pub type Pass {
  margin: Int,
  next_stripe: Size = 0,
  // The last chunk whose sketches were tested, the supply at the time, and the answer.
  tested: (Int, Supply)? = none,
  may_start: Row = [0; row_words],
}

pub fn Pass.new(margin: Int) -> Pass { Pass { margin } }

// Returns the next stripe in the queue that the sketches don't rule out.
pub fn Pass.next_candidate(edit self, backlog: Backlog, supply: Supply) -> Size? {
  queue = backlog.queues[@margin]
  while queue.occupied.first_from(@next_stripe / chunk_size) is some(chunk) {
    if @tested != (chunk, supply) {
      @tested = (chunk, supply)
      @may_start = backlog.sketches[chunk].may_start(supply)
    }

    first = chunk * chunk_size
    if first_in_both(queue.rows[chunk], @may_start, max(@next_stripe - first, 0)) is some(lane) {
      @next_stripe = first + lane + 1
      return first + lane
    }

    @next_stripe = first + chunk_size
  }

  none
}

fn first_in_both(a: Row, b: Row, start: Size) -> Size? {
  var ahead = u64.max_value() <<% (start % 64)
  for word in start / 64..row_words {
    both = a[word] & b[word] & ahead
    if both != 0 { return word * 64 + both.trailing_zeros() }
    ahead = u64.max_value()
  }

  none
}
