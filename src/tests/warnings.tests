// The warnings that the command writes before it plans.
import random
import server/scenarios { CommandResult, run_command, write_file }
import ../main { run_scenario, with_tool }
import ./inputs { six_racks }

const nothing_to_repair = """
  stripes: 1, of which 0 lost and 0 stuck
  repairs: 0
  transfers: 0, against 0 without combining
  margin  most stripes  ticks at risk  stripe-ticks
     any             0              0             0
  sample rebuilds: 0 of 0 matched, on 4096-byte shards

  """

fn over_the_limit(count: Int, stripe: Int, shards: Int, rack: Str) -> Text {
  "triage: warning: stripes given over the limit: {count}, "
    + "the first is stripe {stripe} with {shards} shards in rack {rack}\n"
}

fn above_parity(limit: Int, parity: Int) -> Text {
  "triage: warning: limit {limit} is above parity {parity}, "
    + "so one rack can hold a fatal share of a stripe\n"
}

test "warns of a stripe that's given over the limit, and names its first such rack" with scenarios {
  with_tool(() => {
    expect run_scenario("", "{six_racks}; code 2 1; limit 1; stripe a a a")
      == CommandResult { stdout: nothing_to_repair, stderr: over_the_limit(1, 0, 3, "a") }
    expect run_scenario("--plan", "{six_racks}; code 3 2; limit 1; stripe d d d b b")
      == CommandResult { stdout: nothing_to_repair, stderr: over_the_limit(1, 0, 2, "b") }
  })
}

test "counts each such stripe once, as it's given" with scenarios {
  stripes = "stripe - - a b c; stripe c c b b b; stripe a b c d e; stripe f d f e -"
  stdout = """
    tick 0 stripe 3 lost
    tick 0 stripe 0 margin 0 shard 0 to d from a:2 b:3 c:4
    tick 0 stripe 0 margin 1 shard 1 to e from a:2 b:3 c:4
    stripes: 4, of which 1 lost and 0 stuck
    repairs: 2, the last in tick 0
    transfers: 6, against 6 without combining
    margin  most stripes  ticks at risk  stripe-ticks
         0             1              1             1
       any             1              1             1
    sample rebuilds: 2 of 2 matched, on 4096-byte shards

    """

  with_tool(() => {
    expect run_scenario("--plan", "{six_racks}; code 3 2; limit 1; {stripes}; at 0 fail f")
      == CommandResult { exit_code: 1, stdout, stderr: over_the_limit(2, 1, 3, "b") }
  })
}

// Rack numbers take one byte or two, and a stripe may be too wide for windows.
test "the warning is there exactly when a rack is given too much of a stripe" with scenarios {
  set_time_limit(120s)
  (width, rack_count) = each((3, 4), (9, 12), (16, 255), (14, 256), (20, 30))
  var rng = random.new(u64(width)), warned = 0
  with_tool(
    () => for _ in 0..40 {
      limit = rng.between(1, min(3, width - 1))
      names = List.filled_by(rack_count, rack => "r{rack_count - rack}")
      stripes = List.filled_by(rng.below(5), _ => {
        pool = names.last_items(rng.between(1, width * width))
        List.filled_by(width, _ => if rng.below(3) == 0 { "-" } else { rng.choice(pool) else "-" })
      })

      var input = "code 1 {width - 1}\nlimit {limit}\n", crowded = List<(Int, Int, Text)>()
      for name in names { input.add("rack {name} up 9 down 9\n") }
      for at, stripe in stripes {
        input.add("stripe {stripe.join(" ")}\n")
        held = names.map(name => stripe.count(holder => holder == name))
        rack = held.find_where(count => count > limit) else continue
        crowded.push((at, held[rack], names[rack]))
      }

      expected = if crowded.first() is some((stripe, shards, rack)) {
        over_the_limit(crowded.size, stripe, shards, rack)
      } else {
        ""
      }

      args = rng.choice(["--samples 0", "--samples 0 --plan"]) else ""
      expect run_command(args, input: input + "at 0 fail r1").stderr == expected
      warned += Int(expected != "")
    }
  )

  expect 5 <= warned <= 35
}

test "warns of a limit that lets a repair set up a loss, and keeps to it" with scenarios {
  input = "{six_racks}; code 2 1; limit 2; stripe a b c; at 0 fail c; at 5 fail a"
  stdout = """
    tick 0 stripe 0 margin 0 shard 2 to a from a:0 b:1
    tick 5 stripe 0 lost
    stripes: 1, of which 1 lost and 0 stuck
    repairs: 1, the last in tick 0
    transfers: 1, against 1 without combining
    margin  most stripes  ticks at risk  stripe-ticks
         0             1              1             1
       any             1              1             1
    sample rebuilds: 1 of 1 matched, on 4096-byte shards

    """

  with_tool(() => {
    expect run_scenario("--plan", input)
      == CommandResult { exit_code: 1, stdout, stderr: above_parity(2, 1) }
  })
}

test "with no parity, any missing shard loses its stripe" with scenarios {
  input = """
    code 2 0; limit 1; racks a b c up 1 down 2
    stripe a b; stripe c -; stripe b c; at 4 fail a
    """

  stdout = """
    tick 0 stripe 1 lost
    tick 4 stripe 0 lost
    stripes: 3, of which 2 lost and 0 stuck
    repairs: 0
    transfers: 0, against 0 without combining
    margin  most stripes  ticks at risk  stripe-ticks
       any             0              0             0
    sample rebuilds: 0 of 0 matched, on 4096-byte shards

    """

  with_tool(() => {
    expect run_scenario("--plan", input)
      == CommandResult { exit_code: 1, stdout, stderr: above_parity(1, 0) }
  })
}

// This asks the program itself whether a rack that's filled to the limit takes its stripe with it.
test "the limit is warned of exactly when a rack that keeps to it can lose a stripe"
    with scenarios {
  (data_shards, parity, limit) = (each(1, 2, 17), each(0..=3), each(1, 2, 3, 4, 256))
  var input = "code {data_shards} {parity}\nlimit {limit}\n", stripe = "stripe"
  for shard in 0..data_shards + parity {
    input.add("rack r{shard} up 99 down 99\n")
    stripe.add(" r{shard / limit}")
  }

  with_tool(() => {
    is_fatal = run_command("--plan", input: "{input}{stripe}\nat 0 fail r0").stdout
      .starts_with("tick 0 stripe 0 lost")

    expected = if is_fatal { above_parity(limit, parity) } else { "" }
    expect run_command("", input: input + stripe).stderr == expected
    expect run_command("--plan", input: input).stderr == expected
  })
}

test "that warning comes first, and neither comes with an error" with scenarios {
  unsafe = "{six_racks}; code 2 1; limit 2; stripe b b b"
  with_tool(() => {
    stderr = above_parity(2, 1) + over_the_limit(1, 0, 3, "b")
    expect run_scenario("", unsafe) == CommandResult { stdout: nothing_to_repair, stderr }

    write_file("empty", "")
    for (args, more) in [("", "; at 0 fail z"), ("--data empty", ""), ("--data absent", "")] {
      refused = run_scenario(args, unsafe + more)
      expect refused.exit_code == 2 and refused.stderr.lines().size == 1
      expect not refused.stderr.contains("warning")
    }
  })
}
