// Works out what `triage --plan` has to print, from README.md and NOTES.md alone. It shares no code
// with the program, and tries every waiting stripe in every tick. Unlike the brute force in
// src/tests/audit.tests, which it's checked against, it's quick enough for large clusters.

const missing = -1

data Rack {
  name: Text,
  up: Int,
  down: Int,
  is_in_service: Bool = true,
  offline_since: Int? = none,
  sent: Int = 0,
  received: Int = 0,
}

data Shard { rack: Int, rebuilt_in: Int = -1 }
data Stripe { shards: List<Shard>, is_lost: Bool = false, was_unavailable: Bool = false }
data Event { tick: Int, words: List<Text> }
data Helper { shard: Int, rack: Int }
data Risk { most: Int = 0, ticks: Int = 0, stripe_ticks: i128 = 0 }

type Model {
  needed: Int = 0,
  parity: Int = 0,
  limit: Int = 0,
  grace: Int = 0,
  spare_rack: Int? = none,
  racks: List<Rack> = [],
  rack_numbers: Map<Text, Int> = Map(),
  stripes: List<Stripe> = [],
  // A lost stripe has none.
  margins: List<Int?> = [],
  events: List<Event> = [],
  tick: Int = 0,
  plan: Text = "",
  repairs: Int = 0,
  last_repair: Int = 0,
  transfers: Int = 0,
  uncombined: Int = 0,
  away_repairs: Int = 0,
  repairs_on_spare: Int = 0,
  ever_unavailable: Set<Int> = Set(),
}

// Returns the plan and the report, without the line about samples. The input has to be valid, and
// have no comments.
pub fn expected_output(input: Str) -> Text {
  var model = Model {}
  for line in input.lines() { model.read_line(line.words().list()) }
  model.run()
}

fn number(word: Str) -> Int { word.to_int() else panic("expected a number") }

fn Model.read_line(edit self, words: [Str]) {
  match words {
    ["code", needed, parity] => (@needed, @parity) = (number(needed), number(parity))
    ["limit", limit] => @limit = number(limit)
    ["grace", grace] => @grace = number(grace)
    ["rack", name, "up", up, "down", down] => {
      @rack_numbers[name] = @racks.size
      @racks.push(Rack { name, up: number(up), down: number(down) })
    }
    ["spare", name] => @spare_rack = @rack_numbers[name]
    ["stripe", ..] => {
      shards = words[1..].map(name => Shard { rack: @rack_numbers.get(name) else missing })
      @margins.push(none)
      @stripes.push(Stripe { shards })
    }
    ["at", tick, ..] =>
      @events.push(Event { tick: number(tick), words: words[2..].map(w => "{w}") })
    else => panic("the model can't read this line")
  }
}

fn Model.run(edit self) -> Text {
  var risks = List.filled(@needed + @parity + 1, Risk {})
  var upcoming = Deque.of(@events.sorted_by(event => event.tick))
  for stripe in 0..@stripes.size { @recount(stripe) }
  loop {
    while upcoming.first()?.tick == @tick and upcoming.pop_front() is some(event) {
      @apply(event.words)
    }

    @report_unavailable()
    var waiting = List.filled(@needed + @parity, 0)
    for own in @margins {
      if own is some(margin) and margin < @parity { waiting[@needed + margin] += 1 }
    }

    var changes = @racks.filter_map(rack => rack.offline_since.map(since => since + @grace))
    if upcoming.first() is some(event) { changes.push(event.tick) }
    next_tick = if @start_repairs() { @tick + 1 } else { changes.filter(at => at > @tick).min() }
    for row, stripes in waiting + [waiting.sum()] {
      risks[row].add(stripes, (next_tick else @tick) - @tick)
    }

    @tick = next_tick else return @plan + @ending(risks)
  }
}

fn Model.apply(edit self, words: [Text]) {
  match words {
    ["fail", name] => {
      rack = @rack_numbers[name]
      @racks[rack].is_in_service = false
      @racks[rack].offline_since = none
      for stripe in 0..@stripes.size {
        for shard in 0..@needed + @parity {
          if @stripes[stripe].shards[shard].rack == rack { @lose(stripe, shard) }
        }
      }
    }
    ["offline", name] => {
      edit rack = @racks[@rack_numbers[name]]
      if replace(edit rack.is_in_service, false) { rack.offline_since = @tick }
      for stripe in 0..@stripes.size { @recount(stripe) }
    }
    ["join", name] => {
      edit rack = @racks[@rack_numbers[name]]
      rack.is_in_service = true
      if rack.offline_since.take() is none { return }
      for stripe in 0..@stripes.size { @recount(stripe) }
    }
    ["link", name, "up", up, "down", down] => {
      edit rack = @racks[@rack_numbers[name]]
      (rack.up, rack.down) = (number(up), number(down))
    }
    ["lose", stripe, shard] => @lose(number(stripe), number(shard))
    else => panic("the model doesn't know this event")
  }
}

fn Model.lose(edit self, stripe: Int, shard: Int) {
  @stripes[stripe].shards[shard].rack = missing
  @recount(stripe)
}

fn Model.is_away(self, shard: Shard) -> Bool {
  shard.rack != missing and @racks[shard.rack].offline_since is not none
}

fn Model.recount(edit self, stripe: Int) {
  if @stripes[stripe].is_lost { return }
  existing = @stripes[stripe].shards.count(shard => shard.rack != missing)
  @margins[stripe] = existing - @stripes[stripe].shards.count(shard => @is_away(shard)) - @needed
  if existing < @needed {
    (@stripes[stripe].is_lost, @margins[stripe]) = (true, none)
    @plan.add("tick {@tick} stripe {stripe} lost\n")
  }
}

fn Model.report_unavailable(edit self) {
  for stripe, own in @margins {
    is_unavailable = own is some(margin) and margin < 0
    if not replace(edit @stripes[stripe].was_unavailable, is_unavailable) and is_unavailable {
      @plan.add("tick {@tick} stripe {stripe} unavailable\n")
      @ever_unavailable.add(stripe)
    }
  }
}

fn Model.shard_to_rebuild(self, shards: [Shard], margin: Int) -> Int? {
  if shards.find_where(shard => shard.rack == missing) is some(lowest) { return lowest }
  overdue = shards.find_where(shard => {
    @racks[shard.rack].offline_since is some(since) and @tick >= since + @grace
  })

  overdue else if margin == 0 { shards.find_where(shard => @is_away(shard)) } else { none }
}

// Returns whether any started. Links only fill up, so a stripe that can't start isn't tried again.
fn Model.start_repairs(edit self) -> Bool {
  before = @repairs
  for edit rack in @racks { (rack.sent, rack.received) = (0, 0) }
  for margin in 0..@parity {
    for stripe in 0..@stripes.size {
      if @margins[stripe] != margin { continue }
      shard = @shard_to_rebuild(@stripes[stripe].shards, margin) else continue
      (to, helpers) = @choose(@stripes[stripe].shards, margin) else continue
      @repair(stripe, margin, shard, to, helpers)
    }
  }

  @repairs > before
}

fn Rack.uplink_left(self) -> Int { @up - @sent }

fn Rack.downlink_left(self) -> Int { @down - @received }

// Returns the destination and the helpers of the best repair that can start.
fn Model.choose(self, shards: [Shard], margin: Int) -> (Int, List<Helper>)? {
  // A destination has room, so it holds at most `limit - 1`.
  sendable = shards.count(shard => shard.rack != missing and @racks[shard.rack].uplink_left() > 0)
  if sendable + @limit - 1 < @needed { return none }

  var readable = List<Helper>()
  for at, shard in shards {
    if shard.rack != missing and not @is_away(shard) and shard.rebuilt_in != @tick {
      readable.push(Helper { shard: at, rack: shard.rack })
    }
  }

  offered = readable.filter(helper => @racks[helper.rack].uplink_left() > 0).sorted_by(helper => {
    together = readable.count(other => other.rack == helper.rack)
    (-together, -@racks[helper.rack].uplink_left(), helper.rack)
  })

  var best: ((Int, Bool, Int, Int, Int), List<Helper>)? = none
  for to in @destinations(shards) {
    var helpers = readable.filter(helper => helper.rack == to)
    helpers += offered.filter(helper => helper.rack != to)
    helpers.truncate(@needed)
    transfers = helpers.chunks_by(helper => helper.rack).count(sum => sum[0].rack != to)
    if helpers.size < @needed or transfers > @racks[to].downlink_left() { continue }

    urgent_transfers = if margin == 0 { transfers } else { 0 }
    rank = (urgent_transfers, to != @spare_rack, transfers, -@racks[to].downlink_left(), to)
    if best is some((best_rank, _)) and best_rank < rank { continue }
    best = (rank, helpers)
  }

  ((_, _, _, _, to), helpers) = try best
  (to, helpers)
}

// Returns the holders and the spare, if they have room. All other racks need the same help, so the
// freest will do.
fn Model.destinations(self, shards: [Shard]) -> List<Int> {
  var racks = List<Int>(), freest: Int? = none, most_left = -1
  for at, rack in @racks {
    if rack.is_in_service and rack.downlink_left() > most_left {
      if shards.all(shard => shard.rack != at) { (freest, most_left) = (at, rack.downlink_left()) }
    }
  }

  if freest is some(rack) { racks.push(rack) }
  if @spare_rack is some(rack) and @racks[rack].is_in_service {
    if shards.count(shard => shard.rack == rack) < @limit { racks.push_unique(rack) }
  }

  for shard in shards {
    if shard.rack == missing or @is_away(shard) { continue }
    if shards.count(other => other.rack == shard.rack) < @limit { racks.push_unique(shard.rack) }
  }

  racks
}

fn Model.repair(edit self, stripe: Int, margin: Int, shard: Int, to: Int, helpers: [Helper]) {
  @plan.add("tick {@tick} stripe {stripe} margin {margin} shard {shard} ")
  @plan.add("to {@racks[to].name} from")
  for sum in helpers.chunks_by(helper => helper.rack) {
    from = sum[0].rack
    @plan.add(" {@racks[from].name}:{sum.map(helper => "{helper.shard}").join("+")}")
    if from == to { continue }
    @racks[from].sent += 1
    @racks[to].received += 1
    @transfers += 1
    @uncombined += sum.size
  }

  if @racks.get(@stripes[stripe].shards[shard].rack) is some(former) {
    @plan.add(" replacing {former.name}")
    @away_repairs += 1
  }

  @plan.push('\n')
  @stripes[stripe].shards[shard] = Shard { rack: to, rebuilt_in: @tick }
  @margins[stripe] = margin + 1
  @repairs += 1
  if to == @spare_rack { @repairs_on_spare += 1 }
  @last_repair = @tick
}

fn Risk.add(edit self, stripes: Int, ticks: Int) {
  @most = max(@most, stripes)
  if stripes > 0 { @ticks += ticks }
  @stripe_ticks += i128(stripes) * ticks
}

// `risks` has one for each margin from the lowest that there can be, and then one for them all.
fn Model.ending(self, risks: [Risk]) -> Text {
  var text = ""
  for margin in -@needed..@parity {
    for stripe, own in @margins {
      if own == margin { text.add("stuck stripe {stripe} margin {margin}\n") }
    }
  }

  lost = @stripes.count(stripe => stripe.is_lost)
  stuck = @margins.count(own => own is some(margin) and margin < @parity)
  text.add("stripes: {@stripes.size}, of which {lost} lost and {stuck} stuck\n")
  text.add(
    "repairs: {@repairs}{if @repairs > 0 { ", the last in tick {@last_repair}" } else { "" }}"
  )
  text.add("\ntransfers: {@transfers}, against {@uncombined} without combining\n")
  if @events.any(event => event.words[0] == "offline") {
    text.add("away shards rebuilt: {@away_repairs}\n")
    text.add("stripes ever unavailable: {@ever_unavailable.size}\n")
  }

  if @spare_rack is not none { text.add("rebuilt on the spare: {@repairs_on_spare}\n") }

  text.add("margin  most stripes  ticks at risk  stripe-ticks\n")
  for row, risk in risks {
    margin = row - @needed
    if margin < @parity and risk.most == 0 { continue }
    text.add((if margin < @parity { "{margin}" } else { "any" }).pad_start(6))
    text.add("  {"{risk.most}".pad_start(12)}  {"{risk.ticks}".pad_start(13)}")
    text.add("  {"{risk.stripe_ticks}".pad_start(12)}\n")
  }

  text
}
