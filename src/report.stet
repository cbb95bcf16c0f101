// Adds up the steps of a run: the work that was done, and the time that stripes spent at risk.
import bitset { BitSet }
import ./shared/cluster { Rack }
import ./shared/scenario { Scenario }
import ./shared/steps { Step }

// The time that stripes spent waiting for repair.
type Exposure { most_stripes: Int = 0, ticks: Int = 0, stripe_ticks: i128 = 0 }

fn Exposure.add(edit self, stripes: Int, ticks: Int) {
  if stripes == 0 { return }
  @most_stripes = max(@most_stripes, stripes)
  @ticks += ticks
  @stripe_ticks += i128(stripes) * ticks
}

pub type Report {
  stripes: Int,
  repairs: Int = 0,
  last_repair_tick: Int? = none,
  transfers: Int = 0,
  // What the same helpers would have sent if each had sent its own shard.
  uncombined_transfers: Int = 0,
  lost: Int = 0,
  stuck: Int = 0,
  has_outages: Bool,
  away_repairs: Int = 0,
  ever_unavailable: BitSet = BitSet.new(),
  spare_rack: Rack?,
  repairs_on_spare: Int = 0,
  lowest_margin: Int,
  by_margin: List<Exposure>,
  overall: Exposure = Exposure {},
}

pub fn Report.new(scenario: Scenario) -> Report {
  code = scenario.layout.code
  Report {
    stripes: scenario.layout.stripe_count,
    has_outages: scenario.has_outages(),
    spare_rack: scenario.spare_rack,
    lowest_margin: -code.data_shards,
    by_margin: List.filled(code.width, Exposure {}),
  }
}

pub fn Report.add(edit self, step: Step) {
  match step {
    :repair(tick, repair) => {
      @repairs += 1
      @last_repair_tick = tick
      @transfers += repair.senders.size
      @uncombined_transfers += repair.helpers.count(helper => helper.rack != repair.destination)
      if repair.replaces is not none { @away_repairs += 1 }
      if repair.destination == @spare_rack { @repairs_on_spare += 1 }
    }
    :repairs(count, last_tick, transfers, uncombined) => {
      @repairs += count
      @last_repair_tick = last_tick
      @transfers += transfers
      @uncombined_transfers += uncombined
    }
    :loss(_, _) => @lost += 1
    :unavailable(_, stripe) => _ = @ever_unavailable.add(stripe)
    :stuck(_, _) => @stuck += 1
    :wait(ticks, lowest_margin, stripes) => {
      for at, count in stripes {
        @by_margin[lowest_margin + at - @lowest_margin].add(count, ticks)
      }

      @overall.add(stripes.sum(), ticks)
    }
  }
}

pub fn Report.is_all_repaired(self) -> Bool { @lost == 0 and @stuck == 0 }

pub fn Report.summary(self) -> Text {
  last = if @last_repair_tick is some(tick) { ", the last in tick {tick}" } else { "" }
  var text = "stripes: {@stripes}, of which {@lost} lost and {@stuck} stuck\n"
  text.add("repairs: {@repairs}{last}\n")
  text.add("transfers: {@transfers}, against {@uncombined_transfers} without combining\n")
  if @has_outages {
    text.add("away shards rebuilt: {@away_repairs}\n")
    text.add("stripes ever unavailable: {@ever_unavailable.count()}\n")
  }

  if @spare_rack is not none { text.add("rebuilt on the spare: {@repairs_on_spare}\n") }

  text.add(row("margin", "most stripes", "ticks at risk", "stripe-ticks"))
  for at, exposure in @by_margin {
    if exposure.most_stripes > 0 { text.add(exposure.row("{@lowest_margin + at}")) }
  }

  text + @overall.row("any")
}

fn Exposure.row(self, margin: Str) -> Text {
  row(margin, "{@most_stripes}", "{@ticks}", "{@stripe_ticks}")
}

fn row(margin: Str, stripes: Str, ticks: Str, stripe_ticks: Str) -> Text {
  "{margin.pad_start(6)}  {stripes.pad_start(12)}  {ticks.pad_start(13)}  "
    + "{stripe_ticks.pad_start(12)}\n"
}
