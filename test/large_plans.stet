// Runs the built program, $PROGRAM, on clusters that are large enough for it to use all cores, and
// compares every line of its plan and report with the plain model's.
import error
import exec { any_argument }
import io
import parallel
import system
import ./clusters { Cluster }
import ./model

const loads_script: [u8] = embed "../examples/loads.sh"

const mixed = Cluster {
  data_shards: 10,
  parity_shards: 4,
  limit: 2,
  racks: 60,
  stripes: 20_000,
  capacity: 200,
  events: 30,
  event_ticks: 100,
}

// The model's time grows with the stripes times the ticks, so each has many of only one of them.
const generated = [
  (
    "a million stripes",
    Cluster {
      ..mixed,
      data_shards: 3,
      parity_shards: 2,
      stripes: 1_000_000,
      capacity: 10_000,
      event_ticks: 10,
    },
  ),
  (
    "thousands of ticks",
    Cluster { ..mixed, racks: 12, stripes: 3000, capacity: 4, event_ticks: 5000 },
  ),
  ("hundreds of ticks", mixed),
  ("dense events", Cluster { ..mixed, stripes: 40_000, events: 2000, event_ticks: 200 }),
  ("the most racks", Cluster { ..mixed, racks: 4095, capacity: 3, event_ticks: 40 }),
  ("the most parity", Cluster { ..mixed, data_shards: 1, parity_shards: 15, capacity: 20 }),
  ("too wide for windows", Cluster { ..mixed, data_shards: 17, stripes: 10_000 }),
  ("outages", Cluster { ..mixed, outages: 40, grace: 5 }),
  ("outages and a spare", Cluster { ..mixed, outages: 40, grace: 5, has_spare: true }),
  (
    "a pool in a large cluster",
    Cluster { ..mixed, racks: 1000, used_racks: 30, stripes: 10_000, has_spare: true },
  ),
]

fn compare(name: Str, input: Str, expected: Str) {
  io.save("scenario", input)
  program = Env.get("PROGRAM") else fail error.other("PROGRAM isn't set")
  run = exec.run("{program} --plan scenario", timeout: 120s, max_output_bytes: 1 << 30)
  output = run.unchecked_output.utf8_lossy()
  printed = output.lines()
  wanted = expected.lines() + ["sample rebuilds: 100 of 100 matched, on 4096-byte shards"]
  for at in 0..max(printed.size, wanted.size) {
    (got, right) = (printed.get(at) else "the end", wanted.get(at) else "the end")
    if got != right {
      fail error.other("{name}: expected `{right}`, but got `{got}`")
    }
  }
}

// The operand is how many stripes to give each of the scenarios that the program is timed on.
fn main() {
  stripes = Env.args().first()?.to_int() else 20_000
  var inputs = generated.map(((name, cluster)) => (name, cluster.input(1)))
  inputs.push(("an empty spare", mixed.input(1) + "rack new up 500 down 500\nspare new\n"))
  io.save("loads.sh", loads_script)
  for name in ["wide", "mixed", "throttled", "groups", "packed", "long"] {
    inputs.push((name, exec.output("sh loads.sh {any_argument(name)} {stripes}", timeout: 120s)))
  }

  outputs = parallel.map(inputs, ((_, input)) => model.expected_output(input))
  for at, (name, input) in inputs { compare(name, input, outputs[at]) }
}
