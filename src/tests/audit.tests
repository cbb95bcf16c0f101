// Replays a printed plan on a slow model of the cluster, and checks every rule in NOTES.md. The
// model finds what can start by trying every destination with every set of senders.
import random
import /test/model { expected_output }
import ../play
import ../shared/samples { Sampler }
import ../windows/play_windows { Budget }
import ./inputs { parse }

const missing = -1

data Rack {
  up: Int,
  down: Int,
  is_alive: Bool = true,
  // If it's offline, this is how many ticks have ended since it went.
  offline_for: Int? = none,
  sent: Int = 0,
  received: Int = 0,
}

data Shard { rack: Int, is_new: Bool = false }

type Action =
  | fails_rack(Int)
  | goes_offline(Int)
  | joins(Int)
  | link(Int, Int, Int)
  | lose(Int, Int)

data Cluster {
  needed: Int,
  width: Int,
  limit: Int,
  racks: List<Rack>,
  stripes: List<List<Shard>>,
  events: List<(Int, Action)>,
  grace: Int = 0,
  spare_rack: Int? = none,
}

// Links are narrow and racks are few, so that repairs compete and some can never start.
fn random_cluster(seed: u64, most_shards: Int = 4, most_racks: Int = 6) -> Cluster {
  var rng = random.new(seed)
  needed = rng.between(1, most_shards)
  width = needed + rng.between(0, most_shards)
  rack_count = rng.between(1, most_racks)
  stripe_count = rng.between(1, 10)
  Cluster {
    needed,
    width,
    limit: rng.between(1, 4),
    racks: List.filled_by(rack_count, _ => Rack { up: rng.below(4), down: rng.below(5) }),
    stripes: List.filled_by(stripe_count, _ => {
      List.filled_by(width, _ => Shard { rack: rng.between(missing, rack_count - 1) })
    }),
    events: List.filled_by(rng.below(8), _ => {
      action: Action = match rng.below(4) {
        0 => :fails_rack(rng.below(rack_count))
        1 => :joins(rng.below(rack_count))
        2 => :link(rng.below(rack_count), rng.below(4), rng.below(5))
        else => :lose(rng.below(stripe_count), rng.below(width))
      }

      (rng.below(12), action)
    }),
  }
}

// Outages overlap each other and the other events, often within a tick. Most missing shards are
// filled in, so that stripes live to see them.
fn cluster_with_outages(seed: u64) -> Cluster {
  var rng = random.new(~seed), cluster = random_cluster(seed)
  rack_count = cluster.racks.size
  cluster.grace = rng.choice([0, 1, 2, 5, 20]) else 0
  for edit stripe in cluster.stripes {
    for edit shard in stripe {
      if shard.rack == missing and rng.below(4) > 0 { shard.rack = rng.below(rack_count) }
    }
  }

  for _ in 0..rng.between(1, 6) {
    (rack, start) = (rng.below(rack_count), rng.below(12))
    var events: List<(Int, Action)> = [(start, :goes_offline(rack))]
    if rng.below(4) > 0 { events.push((start + rng.below(6), :joins(rack))) }
    for event in events {
      cluster.events.insert(rng.between(0, cluster.events.size), event)
    }
  }

  cluster
}

// The spare is either a new, empty rack, or one that has shards and events like the rest.
fn cluster_with_spare(seed: u64) -> Cluster {
  var rng = random.new(seed +% 1)
  var cluster = if rng.below(2) == 0 { random_cluster(seed) } else { cluster_with_outages(seed) }
  if rng.below(2) == 0 {
    cluster.spare_rack = rng.below(cluster.racks.size)
  } else {
    cluster.spare_rack = cluster.racks.size
    cluster.racks.push(Rack { up: rng.below(4), down: rng.below(9) })
  }

  cluster
}

fn Cluster.input(self) -> List<Text> {
  var lines: List<Text> = ["code {@needed} {@width - @needed}", "limit {@limit}"]
  if @grace > 0 { lines.push("grace {@grace}") }
  for name, rack in @racks { lines.push("rack {name} up {rack.up} down {rack.down}") }
  if @spare_rack is some(name) { lines.push("spare {name}") }
  for stripe in @stripes {
    names = stripe.map(shard => if shard.rack == missing { "-" } else { "{shard.rack}" })
    lines.push("stripe {names.join(" ")}")
  }

  lines + @events.map(((tick, action)) => match action {
    :fails_rack(rack) => "at {tick} fail {rack}"
    :goes_offline(rack) => "at {tick} offline {rack}"
    :joins(rack) => "at {tick} join {rack}"
    :link(rack, up, down) => "at {tick} link {rack} up {up} down {down}"
    :lose(stripe, shard) => "at {tick} lose {stripe} {shard}"
  })
}

// This is the only use of the real code. It returns the lines of the plan and of the report.
fn output_for(input: [Text], allows_windows: Bool) -> Deque<Text> {
  var printed = "", sampler = Sampler(1_000_000)
  scenario = parse(input.join("\n"))
  code = scenario.layout.code
  budget = Budget { allows_windows }
  report = play.play(scenario, true, budget, edit sampler, bytes => printed.add(bytes.utf8_lossy()))

  expect sampler.check(code, "every repair is tried on these bytes").wrong.is_empty()
  printed.add(report.summary())

  // The plain model is trusted on large clusters, so it has to pass this audit too.
  expect expected_output(input.join("\n")) == printed
  Deque.of(printed.lines().map(line => line.words().list().join(" ")))
}

fn Cluster.is_away(self, shard: Shard) -> Bool {
  shard.rack != missing and @racks[shard.rack].offline_for is not none
}

fn Cluster.is_overdue(self, rack: Rack) -> Bool {
  rack.offline_for is some(ticks) and ticks >= @grace
}

fn Cluster.can_read(self, shard: Shard) -> Bool {
  shard.rack != missing and not shard.is_new and not @is_away(shard)
}

fn Cluster.is_lost(self, stripe: Int) -> Bool {
  @stripes[stripe].count(shard => shard.rack != missing) < @needed
}

fn Cluster.margin(self, stripe: Int) -> Int {
  @stripes[stripe].count(shard => shard.rack != missing and not @is_away(shard)) - @needed
}

fn Cluster.stripes_at(self, margin: Int) -> List<Int> {
  List
    .filled_by(@stripes.size, stripe => stripe)
    .filter(stripe => @margin(stripe) == margin and not @is_lost(stripe))
}

// Returns the shards that may be rebuilt, in the order that NOTES.md says they're wanted.
fn Cluster.shards_to_rebuild(self, stripe: Int) -> List<Int> {
  (shards, numbers) = (@stripes[stripe], List.filled_by(@width, shard => shard))
  away = numbers.filter(at => @is_away(shards[at]))
  numbers.filter(at => shards[at].rack == missing)
    + away.filter(at => @is_overdue(@racks[shards[at].rack]))
    + away.filter(_ => @margin(stripe) == 0)
}

fn Cluster.apply(edit self, action: Action) {
  match action {
    :fails_rack(rack) => {
      @racks[rack] = Rack { ..@racks[rack], is_alive: false, offline_for: none }
      for edit stripe in @stripes {
        for edit shard in stripe {
          if shard.rack == rack { shard.rack = missing }
        }
      }
    }
    :goes_offline(rack) => if @racks[rack].is_alive {
      @racks[rack] = Rack { ..@racks[rack], is_alive: false, offline_for: 0 }
    }
    :joins(rack) => @racks[rack] = Rack { ..@racks[rack], is_alive: true, offline_for: none }
    :link(rack, up, down) => @racks[rack] = Rack { ..@racks[rack], up, down }
    :lose(stripe, shard) => @stripes[stripe][shard].rack = missing
  }
}

data Choice { transfers: Int, to: Int }

// Returns none if no repair of the stripe can start.
fn Cluster.best_choice(self, stripe: Int) -> Choice? {
  shards = @stripes[stripe]
  racks = List.filled_by(@racks.size, rack => rack)
  var choices = List<Choice>()
  for to, destination in @racks {
    if not destination.is_alive or shards.count(shard => shard.rack == to) >= @limit { continue }
    for set in 0..1 << racks.size {
      senders = racks.filter(rack => (set >> rack) & 1 == 1)
      if destination.received + senders.size > destination.down { continue }
      if senders.any(rack => @racks[rack].sent >= @racks[rack].up) { continue }
      help =
        shards.count(shard => @can_read(shard) and (shard.rack == to or senders.has(shard.rack)))
      if help >= @needed { choices.push(Choice { transfers: senders.size, to }) }
    }
  }

  if @margin(stripe) == 0 {
    fewest = choices.map(choice => choice.transfers).min()
    choices.retain(choice => choice.transfers == fewest)
  }

  copy choices.min_by(choice => {
    downlink_left = @racks[choice.to].down - @racks[choice.to].received
    (choice.to != @spare_rack, choice.transfers, -downlink_left, choice.to)
  })
}

// Returns the shards that could help, in the order that NOTES.md says they're wanted.
fn Cluster.helpers_in_order(self, stripe: Int, to: Int) -> List<Int> {
  shards = @stripes[stripe]
  uplink_left = @racks.map(rack => rack.up - rack.sent)
  usable = List.filled_by(@width, shard => shard).filter(shard => {
    from = shards[shard].rack
    @can_read(shards[shard]) and (from == to or uplink_left[from] > 0)
  })

  usable.sorted_by(shard => {
    from = shards[shard].rack
    (
      from != to,
      -usable.count(other => shards[other].rack == from),
      -uplink_left[from],
      from,
      shard,
    )
  })
}

fn Cluster.most_urgent(self) -> Int? {
  for margin in 0..@width - @needed {
    for stripe in @stripes_at(margin) {
      if @shards_to_rebuild(stripe).is_empty() { continue }
      if @best_choice(stripe) is not none { return stripe }
    }
  }

  none
}

fn number(word: Str) -> Int { word.to_int() else panic("expected a number") }

// Checks and carries out a repair. Returns its transfers, with and without combining.
fn Cluster.repair(edit self, tick: Int, stripe: Int, line: Str) -> (Int, Int) {
  expect line.starts_with("tick {tick} stripe {stripe} margin {@margin(stripe)} shard ")
  (repair, replaced) = line.cut_text(" replacing ")
  words = repair.words().list()
  (shard, to) = (number(words[7]), number(words[9]))
  best = @best_choice(stripe)
  wanted = @helpers_in_order(stripe, to)
  expect @shards_to_rebuild(stripe).first() == shard
  expect @stripes[stripe][shard].rack == (replaced.map(name => number(name)) else missing)

  var helpers = Set<Int>(), transfers = 0, uncombined = 0
  for partial_sum in words[11..] {
    (name, some(terms)) = partial_sum.cut(':') else panic("expected RACK:SHARDS")
    from = number(name)
    expect @racks[from].is_alive
    for term in terms.split('+') {
      expect @stripes[stripe][number(term)] == Shard { rack: from, is_new: false }
      expect helpers.add(number(term))
      if from != to { uncombined += 1 }
    }

    if from != to {
      @racks[from].sent += 1
      @racks[to].received += 1
      transfers += 1
    }
  }

  expect helpers.keys() == wanted[..@needed] and best == Choice { transfers, to }
  expect @racks.all(rack => rack.sent <= rack.up and rack.received <= rack.down)
  expect @racks[to].is_alive
  @stripes[stripe][shard] = Shard { rack: to, is_new: true }
  expect @stripes[stripe].count(each_shard => each_shard.rack == to) <= @limit
  (transfers, uncombined)
}

fn Cluster.end_tick(edit self) {
  for edit rack in @racks {
    rack = Rack { ..rack, sent: 0, received: 0, offline_for: rack.offline_for.map(n => n + 1) }
  }

  for edit stripe in @stripes {
    for edit shard in stripe { shard.is_new = false }
  }
}

fn Cluster.expect_losses(self, tick: Int, edit lost: Set<Int>, edit output: Deque<Text>) {
  for stripe in 0..@stripes.size {
    if @is_lost(stripe) and lost.add(stripe) {
      expect output.pop_front() == "tick {tick} stripe {stripe} lost"
    }
  }
}

// `waiting` has a count for each tick. The last is when the run ended, so no time passed in it.
fn risk_row(margin: Str, waiting: [Int]) -> Text {
  passed = waiting[..waiting.size - 1]
  "{margin} {waiting.max() else 0} {passed.count(stripes => stripes > 0)} {passed.sum()}"
}

fn audit(take cluster: Cluster) {
  var model = cluster, lost = Set<Int>(), tick = 0
  var output = output_for(model.input(), true)
  expect output == output_for(model.input(), false)

  var repairs = List<(Int, (Int, Int))>(), waiting = List<List<Int>>()
  var unavailable = List<Int>(), ever_unavailable = Set<Int>(), away_repairs = 0
  var repairs_on_spare = 0
  margins = List.filled_by(model.width, at => at - model.needed)
  model.expect_losses(0, edit lost, edit output)
  loop {
    for (_, action) in model.events.filter(event => event.0 == tick) {
      model.apply(action)
      model.expect_losses(tick, edit lost, edit output)
    }

    before = replace(edit unavailable, margins[..model.needed].flat_map(at => model.stripes_at(at)))
    ever_unavailable.extend(unavailable)
    for stripe in unavailable.sorted().filter(stripe => not before.has(stripe)) {
      expect output.pop_front() == "tick {tick} stripe {stripe} unavailable"
    }

    waiting.push(margins.map(margin => model.stripes_at(margin).size))
    is_in_grace =
      model.racks.any(rack => rack.offline_for is not none and not model.is_overdue(rack))
    is_quiet = not is_in_grace and model.events.all(event => event.0 <= tick)
    if model.most_urgent() is none and is_quiet { break }
    while model.most_urgent() is some(stripe) {
      line = output.pop_front() else ""
      repairs.push((tick, model.repair(tick, stripe, line)))
      away_repairs += Int(line.contains(" replacing "))
      repairs_on_spare += Int(model.spare_rack is some(name) and line.contains(" to {name} "))
    }

    model.end_tick()
    tick += 1
  }

  var rest = List<Text>()
  for margin in margins {
    rest += model.stripes_at(margin).map(stripe => "stuck stripe {stripe} margin {margin}")
  }

  last = if repairs.last() is some((when, _)) { ", the last in tick {when}" } else { "" }
  (combined, separate) = (repairs.sum(((_, sent)) => sent.0), repairs.sum(((_, sent)) => sent.1))
  rest.push("stripes: {model.stripes.size}, of which {lost.size} lost and {rest.size} stuck")
  rest.push("repairs: {repairs.size}{last}")
  rest.push("transfers: {combined}, against {separate} without combining")
  if model.events.any(event => event.1 is :goes_offline(_)) {
    rest.push("away shards rebuilt: {away_repairs}")
    rest.push("stripes ever unavailable: {ever_unavailable.size}")
  }

  if model.spare_rack is not none { rest.push("rebuilt on the spare: {repairs_on_spare}") }

  rest.push("margin most stripes ticks at risk stripe-ticks")
  for at, margin in margins {
    counts = waiting.map(by_margin => by_margin[at])
    if counts.sum() > 0 { rest.push(risk_row("{margin}", counts)) }
  }

  rest.push(risk_row("any", waiting.map(by_margin => by_margin.sum())))
  expect output.into_list() == rest
}

test "a plan and its report keep every rule" (seed: u64) { audit(random_cluster(seed)) }

// Generated seeds lean toward a few values, so these make sure of a wide spread on every run.
test "and so do those of a thousand fixed clusters" {
  set_time_limit(120s)
  for seed in 0..1000 { audit(random_cluster(u64(seed))) }
}

// Some of these are too wide for windows.
test "and of wider stripes on more racks" {
  set_time_limit(120s)
  for seed in 0..150 {
    audit(random_cluster(u64(seed), most_shards: 10, most_racks: 8))
  }
}

test "a plan with outages keeps every rule too" (seed: u64) { audit(cluster_with_outages(seed)) }

test "and so do a thousand fixed ones, in which every kind of line is common" {
  set_time_limit(120s)
  var outputs = List<Text>()
  for seed in 0..1000 {
    cluster = cluster_with_outages(u64(seed))
    audit(cluster)
    outputs.push(expected_output(cluster.input().join("\n")))
  }

  for words in [" replacing ", " unavailable\n", " lost\n", " margin -"] {
    expect outputs.count(output => output.contains(words)) >= 100
  }
}

test "a plan with a spare keeps every rule too" (seed: u64) { audit(cluster_with_spare(seed)) }

test "and so do a thousand fixed ones, many of which repair both on the spare and elsewhere" {
  set_time_limit(120s)
  var mixed_plans = 0
  for seed in 0..1000 {
    cluster = cluster_with_spare(u64(seed))
    audit(cluster)

    name = cluster.spare_rack else panic("it has a spare")
    output = expected_output(cluster.input().join("\n"))
    mixed_plans += Int(0 < output.count(" to {name} ") < output.count(" to "))
  }

  expect mixed_plans >= 200
}
