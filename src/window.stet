// Plans a run of ticks that no event interrupts, a stripe at a time instead of a tick at a time.
//
// Whether a repair starts in a tick depends only on the more urgent ones in that tick, and on the
// stripe's own earlier repairs. So taking the stripes in order of margin and number, and giving
// each the first tick in which it fits, makes the very plan that going through the queue in every
// tick does. But it visits a stripe once, however long it has to wait.
//
// Only the fitting has to be done in order. While one core fits a batch of stripes, the others
// record how the last batch went, and prepare the next.
part proofs/window

import parallel
import cpu/simd512
import ./fingerprint
import ./frames { lane_count }
import ./journal { Journal }
import ./openings { Needs, Openings }
import ./placement { Rack }
import ./planner { Helper, Repair }
import ./samples { Sampler }
import ./shape { Racks, Rules, Shape, count_alike, margin_of }
import ./stripes { Stripes, block_size }
import ./timetable {
  Arrival, Length, Request, Started, Timetable, fitted, is_in_order_of_margin, no_tick, traffic,
}
import ./vector_planner { Route }

// Batches start small, since a short window may be spent after a few stripes.
const first_batch_size = 128
const largest_batch_size = 4096
const stripes_per_job = 256

// The work that's been done.
pub data Tally {
  // For each margin, the repairs of each tick. Ticks that are left out had none.
  repairs: List<List<Int>>,
  // Whether all of the window's ticks had repairs, so that the next may have some too.
  is_full: Bool = false,
  transfers: Int = 0,
  // How many helpers were in their repair's destination.
  own_helpers: Int = 0,
  // How many times a stripe was looked at, or tried in vain.
  effort: Int = 0,
  // The repairs themselves, if they're wanted.
  journal: Journal?,
  // The repairs that have been put in the stripes and the journal, in order.
  recorded: ProofOnly<List<Started>> = proof_only([]),
}

// The lists after `stripes` may be longer than it, since they're used again.
data Batch {
  stripes: List<(Size, Arrival)> = [],
  requests: List<Request> = [],
  ticks: List<u16> = [],
  routes: List<Route> = [],
}

// A copy of what the timetable knew a while ago. Ticks only fill up, so one that this rules out for
// a stripe is still ruled out.
data Outlook { openings: Openings, first_unspent: Size, tick_count: Size, fewest_senders: u8 }

fn Outlook.of(timetable: Timetable) -> Outlook {
  Outlook {
    openings: timetable.openings,
    first_unspent: timetable.first_unspent,
    tick_count: timetable.tick_count(),
    fewest_senders: timetable.fewest_senders,
  }
}

// A queue that's kept in a list for each batch, so that it takes no more memory than it holds.
type Arrivals { lists: Deque<List<Arrival>> = Deque(), oldest: List<Arrival> = [] }

fn Arrivals.add(edit self, in_order: [Arrival]) {
  if not in_order.is_empty() { @lists.push_back(in_order.reversed()) }
}

inline fn Arrivals.next(edit self) -> Arrival {
  if @oldest.is_empty() { @oldest = @lists.pop_front() else [] }
  @oldest.pop() else panic("each stripe that has moved has an arrival")
}

// Goes through the waiting stripes, and keeps the record of their repairs.
type Queue {
  rules: Rules,
  margin: Int = 0,
  next_block: Size = 0,
  // A bit for each stripe that's moved up from the margin before, and their arrivals, in order.
  moved: List<u64>,
  arrivals: Arrivals = Arrivals {},
  tally: Tally,
}

pub spec fn are_rules_for(rules: Rules, stripes: Stripes) -> Bool {
  code = stripes.layout.code
  rules.data_shards == code.data_shards
    and rules.width == code.width
    and rules.rack_limit <= stripes.layout.rack_limit
    and rules.format.rack_count == stripes.no_rack
}

pub fn plan(
  rules: Rules,
  idle_frame: [u32],
  length: Length,
  keeps_journal: Bool,
  edit stripes: Stripes,
  edit sampler: Sampler,
) -> Tally {
  proved require are_rules_for(rules, stripes) and rules.format.is_frame(idle_frame)
  claim are_rules_for(rules, stripes)

  // No link carries more than its capacity in a tick.
  claim every tick: Size {
    every link, key in idle_frame {
      traffic(result.recorded, rules, tick, link) <= rules.format.spare(key)
    }
  }

  // No repair takes its links before one whose stripe has less margin.
  claim is_in_order_of_margin(result.recorded, rules)

  journal = if keeps_journal {
    Journal(rules.data_shards, stripes.layout.stripe_count)
  } else {
    none
  }

  var timetable = Timetable(rules, idle_frame, length, stripes.most_held)
  var queue = Queue {
    rules,
    moved: List.filled(stripes.block_count(), 0),
    tally: Tally { repairs: List.filled(stripes.waiting.size, []), journal },
  }

  for margin in 0..stripes.waiting.size {
    invariant are_rules_for(rules, stripes)
      and queue.rules == rules
      and timetable.rules == rules
      and timetable.idle_frame == idle_frame
    invariant queue.tally.recorded == timetable.started
      and is_in_order_up_to(timetable.started, rules, margin)

    if stripes.waiting[margin] == 0 or timetable.is_spent() { continue }
    queue.margin = margin
    queue.next_block = 0
    queue.work_through(edit timetable, edit stripes, edit sampler)
    stripes.note_repairs(margin, queue.tally.repairs[margin].sum())
  }

  proof timetable.keeps_to_capacities()
  queue.tally.is_full = timetable.is_full
  queue.tally.effort += timetable.failed_tries
  take queue.tally
}

fn Queue.work_through(
  edit self,
  edit timetable: Timetable,
  edit stripes: Stripes,
  edit sampler: Sampler,
) {
  proved require are_rules_for(@rules, stripes) and timetable.rules == @rules
  proved require @tally.recorded == timetable.started
    and is_in_order_up_to(@tally.recorded, @rules, @margin)
  claim are_rules_for(@rules, stripes)

  // The repairs that are recorded are just those that were charged to the links.
  claim @tally.recorded == timetable.started and is_in_order_up_to(@tally.recorded, @rules, @margin)

  var current = Batch {}, other = Batch {}, size = first_batch_size
  var outlook = Outlook.of(timetable), outlook_age = 0
  @prepare(edit current, size, stripes, outlook)
  while @next_block < stripes.block_count() and not timetable.is_spent() {
    invariant are_rules_for(@rules, stripes) and timetable.rules == @rules
    invariant current.is_prepared(stripes, @rules, @margin)
      and current.is_before(@next_block * block_size)
    invariant other.is_prepared(stripes, @rules, @margin)
      and other.is_fitted(@rules)
      and other.is_before(@next_block * block_size)
    invariant every (stripe, _) in current.stripes { other.is_before(stripe) }
    invariant @tally.recorded + other.repairs() == timetable.started
    invariant is_in_order_up_to(@tally.recorded, @rules, @margin)

    size = min(2 * size, largest_batch_size)
    _ = parallel.both_complete(
      () => current.fit(edit timetable),
      () => {
        @record(other, edit stripes, edit sampler)
        @prepare(edit other, size, stripes, outlook)
      },
    )

    swap(edit current, edit other)

    // Copying a row costs far less than this many stripes do.
    outlook_age += size
    if outlook_age >= 4 * timetable.openings.size() {
      outlook = Outlook.of(timetable)
      outlook_age = 0
    }
  }

  current.fit(edit timetable)
  @record(other, edit stripes, edit sampler)
  @record(current, edit stripes, edit sampler)
}

fn Batch.fit(edit self, edit timetable: Timetable) {
  proved require every at in 0..@stripes.size {
    @requests.get(at) is some(request) and request.is_sound(timetable.rules)
  }

  claim @is_fitted(timetable.rules) and timetable.started == old timetable.started + @repairs()

  count = @stripes.size
  timetable.fit_all(@requests[..count], edit @ticks[..count], edit @routes[..count])
}

// Fills the batch with the next stripes, until it has about `size` of them.
simd fn Queue.prepare(edit self, edit batch: Batch, size: Int, stripes: Stripes, outlook: Outlook) {
  proved require are_rules_for(@rules, stripes)
  claim batch.is_prepared(stripes, @rules, @margin) and batch.is_before(@next_block * block_size)
  claim @next_block >= old @next_block
    and every (stripe, _) in batch.stripes { stripe >= old @next_block * block_size }

  @choose_stripes(edit batch.stripes, size, stripes)
  count = batch.stripes.size
  @tally.effort += count
  batch.requests.grow_to(count, Request {})
  batch.ticks.grow_to(count, no_tick)
  batch.routes.grow_to(count, Route {})

  rules = @rules
  margin = u32(@margin)
  Batch { stripes: chosen, requests, ticks, .. } = edit batch
  parallel.each_index(count.ceil_div(stripes_per_job), job => {
    invariant every at in 0..min(job * stripes_per_job, count) {
      is_request_for(requests[at], stripes, rules, chosen[at].0)
    }

    outlook.make_requests(
      rules,
      margin,
      stripes,
      chosen.chunk_up_to(job, stripes_per_job),
      edit requests.chunk_up_to(job, stripes_per_job),
      edit ticks.chunk_up_to(job, stripes_per_job),
    )
  })
}

inline fn Queue.choose_stripes(
  edit self,
  edit chosen: List<(Size, Arrival)>,
  size: Int,
  stripes: Stripes,
) {
  claim @next_block >= old @next_block
  claim are_chosen(chosen, stripes, @margin, old @next_block * block_size, @next_block * block_size)

  spec start = @next_block * block_size
  chosen.clear()
  while chosen.size < size and @next_block < stripes.block_count() {
    invariant @next_block >= old @next_block
      and are_chosen(chosen, stripes, @margin, start, @next_block * block_size)

    var left = stripes.with_margin(@next_block, @margin)
    moved = replace(edit @moved[@next_block], 0)
    while left != 0 {
      invariant every k in 0..block_size {
        not has_bit(left, k) or stripes.has_margin(@next_block * block_size + k, @margin)
      }

      invariant are_chosen(
        chosen,
        stripes,
        @margin,
        start,
        @next_block * block_size + left.trailing_zeros(),
      )

      lane = left.trailing_zeros()
      proof lowest_stripe(left)
      last = if (moved >> lane) & 1 == 1 { @arrivals.next() } else { Arrival {} }
      chosen.push((@next_block * block_size + lane, last))
      left &= left - 1
    }

    @next_block += 1
  }
}

// Also finds the earliest tick that each of the chosen stripes may fit in.
simd fn Outlook.make_requests(
  self,
  rules: Rules,
  margin: u32,
  stripes: Stripes,
  chosen: [(Size, Arrival)],
  edit requests: [Request],
  edit ticks: [u16],
) {
  proved require are_rules_for(rules, stripes) and margin < rules.width - rules.data_shards
  proved require every (stripe, _) in chosen { stripes.has_margin(stripe, margin) }
  claim every at, (stripe, _) in chosen { is_request_for(requests[at], stripes, rules, stripe) }

  simd512.enable()
  for at, (stripe, last) in chosen {
    invariant every i in 0..at { is_request_for(requests[i], stripes, rules, chosen[i].0) }

    edit request = requests[at]
    racks = stripes.racks(stripe)
    counts = if stripes.most_held == 1 { [u32(1); lane_count] } else { count_alike(racks) }
    proof stripe_has_a_shape(stripes, rules, stripe, margin, racks)
    shape = Shape(racks, counts, margin, rules)
    request.shape = shape
    request.needs = Needs.of(shape, rules, @fewest_senders)
    request.last = last
  }

  for at in 0..chosen.size { ticks[at] = @earliest(requests[at]) }
}

inline fn Outlook.earliest(self, request: Request) -> u16 {
  start = max(Int(request.last.tick), @first_unspent)

  // Unless the window is full, the last tick is idle. So if that's ruled out, all later ones are.
  tick = @openings.first_from(start, request.shape, request.needs)
  if tick < @tick_count { u16(tick) } else { no_tick }
}

simd fn Queue.record(edit self, batch: Batch, edit stripes: Stripes, edit sampler: Sampler) {
  proved require is_in_order_up_to(@tally.recorded, @rules, @margin)
  proved require are_rules_for(@rules, stripes)
    and batch.is_prepared(stripes, @rules, @margin)
    and batch.is_fitted(@rules)
  claim are_rules_for(@rules, stripes) and @tally.recorded == old @tally.recorded + batch.repairs()
  claim is_in_order_up_to(@tally.recorded, @rules, @margin)
  claim stripes.layout.stripe_count == (old stripes).layout.stripe_count
  claim every later: Size {
    not batch.is_before(later) or stripes.racks_of(later) == (old stripes).racks_of(later)
  }

  simd512.enable()
  is_last_repair = @margin + 1 == stripes.waiting.size
  edit counts = @tally.repairs[@margin]
  var arrivals = List<Arrival>()
  for at, (stripe, last) in batch.stripes {
    invariant are_rules_for(@rules, stripes)
      and stripes.layout.stripe_count == (old stripes).layout.stripe_count
    invariant @tally.recorded
      == old @tally.recorded
        + fitted(batch.requests[..batch.stripes.size], batch.ticks[..at], batch.routes[..at])
    invariant is_in_order_up_to(@tally.recorded, @rules, @margin)
    invariant every later: Size {
      at > 0 and later <= batch.stripes[at - 1].0
        or stripes.racks_of(later) == (old stripes).racks_of(later)
    }

    tick = batch.ticks[at]
    if tick == no_tick { continue }

    route = batch.routes[at]
    @tally.recorded =
      proof_only(@tally.recorded + [Started { tick, racks: stripes.racks_of(stripe), route }])
    stripes.place(stripe, route.shard, route.destination)
    if tick >= counts.size { counts.grow_to(Int(tick) + 1, 0) }
    counts[tick] += 1
    @tally.transfers += route.sender_count
    @tally.own_helpers += route.own_helpers
    shape = batch.requests[at].shape
    if edit @tally.journal is some(journal) {
      planned = fingerprint.of_route(tick, stripe, @margin, shape, route, @rules.data_shards)
      journal.add(tick, stripe, route.shard, route.order, planned)
    }

    if sampler.wants_next() {
      repair = as_repair(stripe, @margin, shape, route, @rules.data_shards)
      if edit @tally.journal is some(journal) { journal.note_sample(tick, repair) }
      sampler.keep(repair)
    }

    if is_last_repair { continue }

    earlier = last.shards * u16(tick == last.tick)
    @moved[stripe / block_size] |= u64(1) << (stripe % block_size)
    arrivals.push(Arrival { tick, shards: earlier | (u16(1) << route.shard) })
  }

  @arrivals.add(arrivals)
}

fn as_repair(stripe: Size, margin: Int, shape: Shape, route: Route, data_shards: u32) -> Repair {
  var helpers = List<Helper>(), senders = List<Rack>()
  for shard, rack in shape.racks {
    if route.order[shard] < data_shards {
      helpers.push(Helper { shard: u8(shard), rack: Rack(rack) })
    }
  }

  for helper in helpers.sorted_by(helper => route.order[helper.shard]) {
    if helper.rack != route.destination { senders.push_unique(helper.rack) }
  }

  destination = Rack(route.destination)
  Repair { stripe, shard: route.shard, margin, destination, helpers, senders }
}
