// Reads the code, the racks, the placements and the events. README.md describes the format.
import ./cluster { Capacity, Code, Rack, max_width, nowhere }
import ./layout { Layout }
import ./stripe_lines { StripeReader }

// This leaves a run plenty of ticks after its last event, and that event's grace.
const last_event_tick = 1_000_000_000_000_000_000
const longest_grace = 1_000_000_000_000_000_000

pub type Change =
  | rack_fails(Rack)
  | rack_goes_offline(Rack)
  | rack_joins(Rack)
  | capacity_changes(Rack, Capacity)
  | shard_fails(stripe: Int, shard: Int)

pub data Event { tick: Int, change: Change }

pub data Scenario {
  rack_names: List<Text>,
  capacities: List<Capacity>,
  layout: Layout,
  // In order of time, and then of input.
  events: List<Event>,
  // How many ticks a rack can be offline before it's overdue.
  grace: Int = 0,
  // The rack that's filled first, unless a repair at margin 0 needs fewer transfers elsewhere.
  spare_rack: Rack? = none,
}

pub fn Scenario.has_outages(self) -> Bool {
  @events.any(event => event.change is :rack_goes_offline(_))
}

// How things stand when a run changes over from windows to a tick at a time, before that tick's
// events. The losses so far have been reported.
pub data Changeover { tick: Int, out_of_service: List<Rack> }

pub data Invalid { message: Text }

pub type Parser {
  code: Code? = none,
  rack_limit: Int? = none,
  grace: Int? = none,
  spare_rack: Rack? = none,
  // This is made as soon as the code and the limit are both known.
  layout: Layout? = none,
  racks: Map<List<u8>, Rack> = Map(),
  rack_names: List<Text> = [],
  capacities: List<Capacity> = [],
  events: List<Event> = [],
}

pub fn Parser.new() -> Parser { Parser {} }

pub fn Parser.add_line(edit self, line: [u8]) {
  words = line[..line.find_or_end('#')].words().list()
  match words {
    [] => {}
    ["stripe", ..] => @add_stripe(words[1..])
    ["code", data_shards, parity_shards] => @set_code(data_shards, parity_shards)
    ["limit", shards] => @set_limit(shards)
    ["grace", ticks] => @set_grace(ticks)
    ["rack", name, "up", up, "down", down] => @add_rack(name, capacity(up, down))
    ["spare", rack] => @set_spare(rack)
    ["at", tick, ..] => {
      event = Event {
        tick: number(tick, "a tick", 0, last_event_tick),
        change: @change(words[2..]),
      }

      @events.push(event)
    }
    ["code", ..] => fail Invalid { message: "expected `code DATA PARITY`" }
    ["limit", ..] => fail Invalid { message: "expected `limit SHARDS`" }
    ["grace", ..] => fail Invalid { message: "expected `grace TICKS`" }
    ["rack", ..] => fail Invalid { message: "expected `rack NAME up SHARDS down SHARDS`" }
    ["spare", ..] => fail Invalid { message: "expected `spare RACK`" }
    else => fail Invalid {
      message: "expected `code`, `limit`, `grace`, `rack`, `spare`, `stripe` or `at TICK`",
    }
  }
}

// Returns none until there's been a stripe, by when the racks have usually all been declared.
pub fn Parser.stripe_reader(self) -> StripeReader? {
  layout = try @layout
  if layout.stripe_count == 0 { none } else { StripeReader(layout.code.width, @racks) }
}

// Adds stripes that this parser's `stripe_reader` accepted, and returns how many there were.
pub fn Parser.add_stripes(edit self, racks: [u16]) -> Int {
  edit layout = @layout else panic("a stripe reader is only made once there's a layout")
  layout.make_room_for_racks(@racks.size)
  layout.add_stripes(racks)
  racks.size / layout.code.width
}

pub fn Parser.finish(take self) -> Scenario {
  Parser { rack_names, capacities, layout, events, grace, spare_rack, .. } = take self
  Scenario {
    rack_names,
    capacities,
    layout: layout else fail Invalid { message: "a `code` and a `limit` line are needed" },
    events: events.sorted_by(event => event.tick),
    grace: grace else 0,
    spare_rack,
  }
}

fn Parser.set_code(edit self, data_word: [u8], parity_word: [u8]) {
  if @code is not none { fail Invalid { message: "the code was already given" } }
  data_shards = number(data_word, "the number of data shards", 1, max_width)
  parity_shards = number(parity_word, "the number of parity shards", 0, max_width - data_shards)
  @code = Code { data_shards, width: data_shards + parity_shards }
  @start_layout()
}

fn Parser.set_limit(edit self, word: [u8]) {
  if @rack_limit is not none { fail Invalid { message: "the limit was already given" } }
  @rack_limit = number(word, "the limit", 1, max_width)
  @start_layout()
}

fn Parser.set_grace(edit self, word: [u8]) {
  if @grace is not none { fail Invalid { message: "the grace was already given" } }
  @grace = number(word, "the grace", 0, longest_grace)
}

fn Parser.set_spare(edit self, name: [u8]) {
  if @spare_rack is not none { fail Invalid { message: "the spare was already given" } }
  @spare_rack = @rack(name)
}

fn Parser.start_layout(edit self) {
  if @code is some(code) and @rack_limit is some(limit) { @layout = Layout(code, limit) }
}

fn Parser.add_rack(edit self, word: [u8], capacity: Capacity) {
  name = word.utf8() else fail Invalid { message: "a rack's name has to be UTF-8" }
  if name == "-" or name.char_list().any(char => char.is_unsafe_to_print()) {
    fail Invalid { message: "a rack's name can't be `-`, or have a control character" }
  }

  if @racks.has(word) { fail Invalid { message: "rack {name} was already declared" } }
  if @racks.size >= nowhere {
    fail Invalid { message: "there are more than {nowhere} racks" }
  }

  @racks[word] = Rack(@racks.size)
  @rack_names.push(name)
  @capacities.push(capacity)
}

fn Parser.add_stripe(edit self, names: [[u8]]) {
  racks: List<u16> = names.map(name => if name == "-" { nowhere } else { u16(@rack(name)) })
  layout = @layout
    else fail Invalid { message: "`code` and `limit` have to come before the stripes" }

  if racks.size != layout.code.width {
    fail Invalid { message: "a stripe has {layout.code.width} shards, not {racks.size}" }
  }

  _ = @add_stripes(racks)
}

fn Parser.change(self, words: [[u8]]) -> Change {
  match words {
    ["fail", rack] => :rack_fails(@rack(rack))
    ["offline", rack] => :rack_goes_offline(@rack(rack))
    ["join", rack] => :rack_joins(@rack(rack))
    ["link", rack, "up", up, "down", down] => :capacity_changes(@rack(rack), capacity(up, down))
    ["lose", stripe, shard] => {
      if @layout is some(layout) and layout.stripe_count > 0 {
        return :shard_fails(
          stripe: number(stripe, "the stripe", 0, layout.stripe_count - 1),
          shard: number(shard, "the shard", 0, layout.code.width - 1),
        )
      }

      fail Invalid { message: "no stripe has been declared yet" }
    }
    else => {
      forms = "`fail RACK`, `offline RACK`, `join RACK`, `link RACK up SHARDS down SHARDS` "
        + "or `lose STRIPE SHARD`"
      fail Invalid { message: "expected {forms} after the tick" }
    }
  }
}

fn Parser.rack(self, name: [u8]) -> Rack {
  @racks.get(name) else fail Invalid { message: "rack {name.utf8_lossy()} hasn't been declared" }
}

fn capacity(up: [u8], down: [u8]) -> Capacity {
  Capacity {
    up: u32(number(up, "a capacity", 0, u32.max_value())),
    down: u32(number(down, "a capacity", 0, u32.max_value())),
  }
}

fn number(word: [u8], meaning: Str, low: Int, high: Int) -> Int {
  if word.parse_digits(10) is some(value) and low <= value <= high { return value }
  fail Invalid { message: "{meaning} has to be a number from {low} to {high}" }
}
