// Plans a run of ticks that no event interrupts, a stripe at a time instead of a tick at a time.
//
// Whether a repair starts in a tick depends only on the more urgent ones in that tick, and on the
// stripe's own earlier repairs. So taking the stripes in order of margin and number, and giving
// each the first tick in which it fits, makes the very plan that going through the queue in every
// tick does. But it visits a stripe once, however long it has to wait.
//
// Only the fitting has to be done in order. While one core fits a batch of stripes, the others
// record how the last batch went, and prepare the next.
part proofs/window

import parallel
import cpu/simd512
import ../shared/bits
import ../shared/cluster { Rack }
import ../shared/samples { Sampler }
import ../shared/steps { Helper, Repair }
import ../shared/vectors { Racks, lane_count }
import ./counting { holds }
import ./fingerprint
import ./journal { Journal }
import ./openings { Needs, Openings }
import ./shape { Rules, Shape, count_alike, margin_of }
import ./stripes { Stripes, block_size }
import ./timetable {
  Arrival, Length, Request, Started, Timetable, fitted, is_fewest, is_in_order_of_margin, no_tick,
  traffic,
}
import ./vector_planner { Route }

// Batches start small, since a short window may be spent after a few stripes.
const first_batch_size = 128
const largest_batch_size = 4096
const stripes_per_job = 256

// The work that's been done.
pub data Tally {
  // For each margin, the repairs of each tick. Ticks that are left out had none.
  repairs: List<List<Int>>,
  // Whether all of the window's ticks had repairs, so that the next may have some too.
  is_full: Bool = false,
  transfers: Int = 0,
  // How many helpers were in their repair's destination.
  own_helpers: Int = 0,
  // How many times a stripe was looked at, or tried in vain.
  effort: Int = 0,
  // The repairs themselves, if they're wanted.
  journal: Journal?,
  // The repairs that have been put in the stripes and the journal, in order.
  recorded: ProofOnly<List<Started>> = proof_only([]),
}

// The lists after `stripes` may be longer than it, since they're used again.
data Batch {
  stripes: List<(Size, Arrival)> = [],
  requests: List<Request> = [],
  ticks: List<u16> = [],
  routes: List<Route> = [],
  // The stripes were chosen from this range of numbers.
  start: ProofOnly<Int> = proof_only(0),
  end: ProofOnly<Int> = proof_only(0),
}

// A copy of what the timetable knew a while ago. Ticks only fill up, so one that this rules out for
// a stripe is still ruled out.
type Outlook {
  openings: Openings,
  first_unspent: Size,
  tick_count: Size,
  fewest_senders: u8,
  source: ProofOnly<Timetable>,
}
  claim @source.is_ready()
    and @openings == @source.openings
    and @first_unspent == @source.first_unspent
  claim @tick_count == @source.tick_count() and @fewest_senders == @source.fewest_senders

fn Outlook.of(timetable: Timetable) -> Outlook {
  proved require timetable.is_ready()
  claim result.source == timetable

  Outlook {
    openings: timetable.openings,
    first_unspent: timetable.first_unspent,
    tick_count: timetable.tick_count(),
    fewest_senders: timetable.fewest_senders,
    source: proof_only(timetable),
  }
}

// A queue that's kept in a list for each batch, so that it takes no more memory than it holds.
type Arrivals { lists: Deque<List<Arrival>> = Deque(), oldest: List<Arrival> = [] }

fn Arrivals.add(edit self, in_order: [Arrival]) {
  claim @items() == (old self).items() + in_order

  if not in_order.is_empty() { @lists.push_back(in_order.reversed()) }
}

inline fn Arrivals.next(edit self) -> Arrival {
  claim (old self).items() == [result] + @items()

  if @oldest.is_empty() { @oldest = @lists.pop_front() else [] }
  @oldest.pop() else panic("each stripe that has moved has an arrival")
}

// A stripe whose shards were in these racks had no repair from its last one until the tick `end`.
spec data Wait { racks: Racks, last: Arrival, end: Int }

// Goes through the waiting stripes, and keeps the record of their repairs.
type Queue {
  rules: Rules,
  margin: Int = 0,
  next_block: Size = 0,
  // A bit for each stripe that's moved up from the margin before, and their arrivals, in order.
  moved: List<u64>,
  arrivals: Arrivals = Arrivals {},
  tally: Tally,
  // Each stripe's last repair in this window, and the wait that came before every repair.
  latest: ProofOnly<List<Arrival>>,
  waits: ProofOnly<List<Wait>> = proof_only([]),
  // The stripes that `arrivals` are for: those that have moved to this margin, and to the next.
  moved_here: ProofOnly<List<Size>> = proof_only([]),
  moved_on: ProofOnly<List<Size>> = proof_only([]),
}

// No repair so far could have had an earlier tick, and no stripe with less than this margin can
// start in any tick that it's left to wait in.
spec fn Queue.has_served(self, margin: Int, timetable: Timetable, stripes: Stripes) -> Bool {
  @latest.size == stripes.layout.stripe_count
    and (every wait in @waits { timetable.must_wait(wait.racks, wait.last, wait.end) })
    and every stripe, last in @latest {
      not (0 <= stripes.margin(stripe) < margin)
        or timetable.must_wait(stripes.racks_of(stripe), last, no_tick)
    }
}

pub spec fn are_rules_for(rules: Rules, stripes: Stripes) -> Bool {
  code = stripes.layout.code
  rules.data_shards == code.data_shards
    and rules.width == code.width
    and rules.rack_limit == min(stripes.layout.rack_limit, lane_count)
    and rules.format.rack_count == stripes.no_rack
}

pub fn plan(
  rules: Rules,
  idle_frame: [u32],
  length: Length,
  keeps_journal: Bool,
  edit stripes: Stripes,
  edit sampler: Sampler,
) -> Tally {
  proved require are_rules_for(rules, stripes) and rules.format.is_frame(idle_frame)
  claim are_rules_for(rules, stripes)

  // No link carries more than its capacity in a tick.
  claim every tick: Size {
    every link, key in idle_frame {
      traffic(result.recorded, rules, tick, link) <= rules.format.headroom(key)
    }
  }

  // No repair takes its links before one whose stripe has less margin.
  claim is_in_order_of_margin(result.recorded, rules)

  journal = if keeps_journal {
    Journal(rules.data_shards, stripes.layout.stripe_count)
  } else {
    none
  }

  var timetable = Timetable(rules, idle_frame, length, stripes.most_held)
  var queue = Queue {
    rules,
    moved: List.filled(stripes.block_count(), 0),
    tally: Tally { repairs: List.filled(stripes.waiting.size, []), journal },
    latest: proof_only(range_list(0, stripes.layout.stripe_count).map(_ => Arrival {})),
  }

  for margin in 0..stripes.waiting.size {
    invariant queue.rules == rules
      and timetable.idle_frame == idle_frame
      and stripes.waiting.size == (old stripes).waiting.size
    invariant queue.is_between_margins(margin, timetable, stripes)

    // Every stripe with less margin has had its turn.
    invariant queue.has_served(margin, timetable, stripes)

    proof if timetable.is_spent() { spent_serves_all(queue, margin, timetable, stripes) }
    if timetable.is_spent() or not stripes.has_any_with(margin) { continue }
    queue.margin = margin
    queue.next_block = 0
    queue.work_through(edit timetable, edit stripes, edit sampler)
    stripes.note_repairs(margin, queue.tally.repairs[margin].sum())
  }

  // No tick of the window ends while a repair could still start in it.
  proof holds(queue.has_served(stripes.layout.code.parity_shards(), timetable, stripes))

  proof timetable.keeps_to_capacities()
  queue.tally.is_full = timetable.is_full
  queue.tally.effort += timetable.failed_tries
  take queue.tally
}

// Starts the repairs of the stripes that have the queue's margin. Nothing else starts one.
fn Queue.work_through(
  edit self,
  edit timetable: Timetable,
  edit stripes: Stripes,
  edit sampler: Sampler,
) {
  // Among repairs that can start, those with the least margin go first.
  proved require @has_served(@margin, timetable, stripes)
  claim @has_served(@margin + 1, timetable, stripes)

  proved require @is_between_margins(@margin, timetable, stripes) and not timetable.is_spent()
  proved require @next_block == 0 and 0 <= @margin < stripes.waiting.size
  claim @is_between_margins(@margin + 1, timetable, stripes)

  var current = Batch {}, other = Batch {}, size = first_batch_size
  var outlook = Outlook.of(timetable), outlook_age = 0
  @prepare(edit current, size, stripes, outlook, proof_only(0))
  while @next_block < stripes.block_count() and not timetable.is_spent() {
    invariant other.end == current.start and current.end == @next_block * block_size
    invariant @is_mid_window(other.start, timetable, stripes)
      and @was_seen_by(outlook.source, current.end)
    invariant @is_prepared(current, timetable, stripes)
      and @is_prepared(other, timetable, stripes)
      and other.is_fitted(timetable)
    invariant @tally.recorded + other.repairs() == timetable.started

    size = min(2 * size, largest_batch_size)
    before: ProofOnly<Timetable> = proof_only(timetable)
    _ = parallel.both_complete(
      () => current.fit(edit timetable),
      () => {
        @record(other, edit stripes, edit sampler, before)
        @prepare(edit other, size, stripes, outlook, other.end)
      },
    )

    prove timetable.follows(outlook.source)
    swap(edit current, edit other)

    // Copying a row costs far less than this many stripes do.
    outlook_age += size
    if outlook_age >= 4 * timetable.openings.size() {
      outlook = Outlook.of(timetable)
      outlook_age = 0
    }
  }

  current.fit(edit timetable)
  @record(other, edit stripes, edit sampler, proof_only(timetable))
  @record(current, edit stripes, edit sampler, proof_only(timetable))
  proof margin_is_served(self, timetable, stripes)
  spec done = self
  @moved_here = proof_only(@moved_on)
  @moved_on = proof_only([])
  proof if not timetable.is_spent() { next_margin_is_lined_up(done, self, stripes) }
}

fn Batch.fit(edit self, edit timetable: Timetable) {
  proved require timetable.is_ready() and @is_offered(timetable)
  claim timetable.is_ready()
    and timetable.follows(old timetable)
    and @is_offered(timetable)
    and @is_fitted(timetable)
  claim timetable.is_spent() or not (old timetable).is_spent()
  claim timetable.started == old timetable.started + @repairs()

  count = @stripes.size
  timetable.fit_all(@requests[..count], edit @ticks[..count], edit @routes[..count])
}

// Fills the batch with the next stripes, until it has about `size` of them.
simd fn Queue.prepare(
  edit self,
  edit batch: Batch,
  size: Int,
  stripes: Stripes,
  outlook: Outlook,
  recorded: ProofOnly<Int>,
) {
  proved require @suits(outlook.source, stripes)
    and @was_seen_by(outlook.source, @next_block * block_size)
  proved require @is_lined_up(@margin, recorded, @next_block * block_size, stripes)
  claim @is_lined_up(@margin, recorded, @next_block * block_size, stripes)
  claim batch.start == old @next_block * block_size and batch.end == @next_block * block_size
  claim @is_prepared(batch, outlook.source, stripes)

  batch.start = proof_only(@next_block * block_size)
  batch.stripes.clear()
  while batch.stripes.size < size and @next_block < stripes.block_count() {
    @choose_from_block(edit batch.stripes, stripes, batch.start, recorded)
    @next_block += 1
  }

  batch.end = proof_only(@next_block * block_size)
  count = batch.stripes.size
  @tally.effort += count
  batch.requests.grow_to(count, Request {})
  batch.ticks.grow_to(count, no_tick)
  batch.routes.grow_to(count, Route {})

  rules = @rules
  margin = u32(@margin)
  Batch { stripes: chosen, requests, ticks, .. } = edit batch
  parallel.each_index(count.ceil_div(stripes_per_job), job => {
    invariant every at in 0..min(job * stripes_per_job, count) {
      is_request_for(requests[at], stripes, chosen[at])
        and is_offer(requests[at], ticks[at], outlook.source)
    }

    outlook.make_requests(
      rules,
      margin,
      stripes,
      chosen.chunk_up_to(job, stripes_per_job),
      edit requests.chunk_up_to(job, stripes_per_job),
      edit ticks.chunk_up_to(job, stripes_per_job),
    )
  })
}

inline fn Queue.choose_from_block(
  edit self,
  edit chosen: List<(Size, Arrival)>,
  stripes: Stripes,
  start: ProofOnly<Int>,
  recorded: ProofOnly<Int>,
) {
  spec first = old @next_block * block_size
  proved require @is_lined_up(@margin, recorded, first, stripes)
    and @are_chosen(chosen, stripes, start, first)
  claim @is_lined_up(@margin, recorded, first + block_size, stripes)
    and @are_chosen(chosen, stripes, start, first + block_size)

  var left = stripes.with_margin(@next_block, @margin)
  moved = replace(edit @moved[@next_block], 0)
  while left != 0 {
    spec next = first + left.trailing_zeros()

    invariant every k in 0..block_size {
      has_bit(left, k) == (first + k >= next and stripes.has_margin(first + k, @margin))
    }

    invariant @are_chosen(chosen, stripes, start, next)
    invariant are_moved(@moved_here, next, @margin, stripes) and @has_arrivals(@arrivals.items())
    invariant every stripe: Size {
      @moved_here.has(stripe) == (stripe >= next and (old @moved_here).has(stripe))
    }

    lane = left.trailing_zeros()
    proof bits.lowest_bit(left)
    has_moved = (moved >> lane) & 1 == 1
    prove has_moved == @moved_here.has(first + lane)
    prove not has_moved or @moved_here[0] == first + lane
    last = if has_moved { @arrivals.next() } else { Arrival {} }
    prove last == @latest[first + lane]
    @moved_here = proof_only(if has_moved { @moved_here[1..] } else { @moved_here })
    chosen.push((@next_block * block_size + lane, last))
    left &= left - 1
  }
}

// Also finds the earliest tick that each of the chosen stripes may fit in.
simd fn Outlook.make_requests(
  self,
  rules: Rules,
  margin: u32,
  stripes: Stripes,
  chosen: [(Size, Arrival)],
  edit requests: [Request],
  edit ticks: [u16],
) {
  proved require are_rules_for(rules, stripes) and margin < rules.width - rules.data_shards
  proved require rules == @source.rules and is_fewest(@fewest_senders, rules, stripes.most_held)
  proved require every (stripe, last) in chosen {
    stripes.has_margin(stripe, margin) and @source.has_had(last)
  }

  claim every at, entry in chosen {
    is_request_for(requests[at], stripes, entry) and is_offer(requests[at], ticks[at], @source)
  }

  simd512.enable()
  for at, (stripe, last) in chosen {
    edit request = requests[at]
    racks = stripes.racks(stripe)
    counts = if stripes.most_held == 1 { [u32(1); lane_count] } else { count_alike(racks) }
    proof stripe_has_a_shape(stripes, rules, stripe, margin, racks)
    shape = Shape(racks, counts, margin, rules)
    prove shape.racks == stripes.racks_of(stripe)
    proof timetable.fewest_is_enough(@fewest_senders, rules, stripes.most_held, shape.racks)
    request.shape = shape
    request.needs = Needs.of(shape, rules, @fewest_senders)
    request.last = last
  }

  for at in 0..chosen.size {
    invariant every i in 0..at { @source.puts_off(requests[i], ticks[i]) }

    ticks[at] = @earliest(requests[at])
  }
}

inline fn Outlook.earliest(self, request: Request) -> u16 {
  proved require request.is_sound(@source.rules, @fewest_senders) and @source.has_had(request.last)
  claim @source.puts_off(request, result)

  start = max(Int(request.last.tick), @first_unspent)

  // Unless the window is full, the last tick is idle. So if that's ruled out, all later ones are.
  tick = @openings.first_from(start, request.shape, request.needs)
  proof @source.skipping_is_safe(request, request.last.tick, tick)
  if tick < @tick_count { u16(tick) } else { no_tick }
}

// `timetable` is as it was once the batch had been fitted.
simd fn Queue.record(
  edit self,
  batch: Batch,
  edit stripes: Stripes,
  edit sampler: Sampler,
  timetable: ProofOnly<Timetable>,
) {
  proved require @is_prepared(batch, timetable, stripes)
    and batch.is_fitted(timetable)
    and batch.end <= @next_block * block_size
  proved require @is_mid_window(batch.start, timetable, stripes)
  claim @is_mid_window(batch.end, timetable, stripes)
    and @tally.recorded == old @tally.recorded + batch.repairs()
  claim @is_unchanged_from(batch.end, stripes, old self, old stripes)

  simd512.enable()
  is_last_repair = @margin + 1 == stripes.waiting.size
  var arrivals = List<Arrival>()
  for at, (stripe, last) in batch.stripes {
    spec done = batch.done_before(at)

    invariant @is_unchanged_from(done, stripes, old self, old stripes)
    invariant @has_served_up_to(done, timetable, stripes)
    invariant @are_moves_marked(@margin, done, @next_block * block_size, stripes)
      and @has_arrivals(@arrivals.items() + arrivals)

    proof batch_has_no_gap(old self, batch, old stripes, at)
    tick = batch.ticks[at]
    if tick == no_tick { continue }

    route = batch.routes[at]
    earlier = last.shards * u16(tick == last.tick)
    arrival = Arrival { tick, shards: earlier | (u16(1) << route.shard) }
    spec racks = stripes.racks_of(stripe)
    @tally.recorded = proof_only(@tally.recorded + [Started { tick, racks, route }])
    @waits = proof_only(@waits + [Wait { racks, last: @latest[stripe], end: tick }])
    @latest = proof_only(@latest.with_item_at(stripe, arrival))
    stripes.place(stripe, route.shard, route.destination)
    @tally.add(@rules, @margin, stripe, tick, batch.requests[at].shape, route, edit sampler)
    if is_last_repair { continue }

    proof marking_a_stripe(@moved.get(stripe / block_size) else 0, stripe % block_size)
    @moved[stripe / block_size] |= u64(1) << (stripe % block_size)
    @moved_on = proof_only(@moved_on + [stripe])
    arrivals.push(arrival)
  }

  @arrivals.add(arrivals)
}

inline fn Tally.add(
  edit self,
  rules: Rules,
  margin: Int,
  stripe: Size,
  tick: u16,
  shape: Shape,
  route: Route,
  edit sampler: Sampler,
) {
  edit counts = @repairs[margin]
  if tick >= counts.size { counts.grow_to(Int(tick) + 1, 0) }
  counts[tick] += 1
  @transfers += route.sender_count
  @own_helpers += route.own_helpers
  if edit @journal is some(journal) {
    planned = fingerprint.of_route(tick, stripe, margin, shape, route, rules.data_shards)
    journal.add(tick, stripe, route.shard, route.order, planned)
  }

  if sampler.wants_next() {
    repair = as_repair(stripe, margin, shape, route, rules.data_shards)
    if edit @journal is some(journal) { journal.note_sample(tick, repair) }
    sampler.keep(repair)
  }
}

fn as_repair(stripe: Size, margin: Int, shape: Shape, route: Route, data_shards: u32) -> Repair {
  var helpers = List<Helper>(), senders = List<Rack>()
  for shard, rack in shape.racks {
    if route.order[shard] < data_shards {
      helpers.push(Helper { shard: u8(shard), rack: Rack(rack) })
    }
  }

  for helper in helpers.sorted_by(helper => route.order[helper.shard]) {
    if helper.rack != route.destination { senders.push_unique(helper.rack) }
  }

  destination = Rack(route.destination)
  Repair { stripe, shard: route.shard, margin, destination, helpers, senders }
}
