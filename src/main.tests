// These tests run the real main on a simulated machine.
import random
import server/scenarios { CommandResult, run_command, start_command, write_file }
import ./shared/erasure
import ./tests/inputs { expand }

const small_cluster = """
  code 4 2
  limit 2
  rack a up 1 down 2
  rack b up 1 down 2
  rack c up 1 down 2
  rack d up 1 down 2
  rack e up 1 down 2
  stripe a b b c c d
  stripe a a b b c c
  """

const events = """
  at 3 fail a
  at 4 link d up 2 down 4
  at 9 join a
  at 9 lose 1 5
  """

fn with_tool(scene: fn()) {
  files = [("cluster", small_cluster), ("events", events), ("bad", "\nat 1 fail z\n")]
  scenarios.run(main, autostart: false, files: files.map(x => (x.0, x.1.bytes)), scene)
}

// Runs the command on a scenario that's written in the shorthand of `expand`.
fn run_scenario(args: Str, shorthand: Str) -> CommandResult {
  run_command(args, input: expand(shorthand))
}

const summary = """
  stripes: 2, of which 0 lost and 0 stuck
  repairs: 4, the last in tick 9
  transfers: 8, against 14 without combining
  margin  most stripes  ticks at risk  stripe-ticks
       0             1              1             1
       1             2              4             5
     any             2              4             6
  sample rebuilds: 4 of 4 matched, on 4096-byte shards

  """

test "prints the report, from files or from standard input" with scenarios {
  with_tool(() => {
    expect run_command("cluster events") == CommandResult { stdout: summary }
    expect run_command("", input: "{small_cluster}\n{events}") == CommandResult { stdout: summary }
  })
}

test "prints the plan if it's asked to" with scenarios {
  steps = """
    tick 3 stripe 1 margin 0 shard 0 to d from b:2+3 c:4+5
    tick 4 stripe 0 margin 1 shard 0 to d from d:5 b:1+2 c:3
    tick 5 stripe 1 margin 1 shard 1 to d from d:0 b:2+3 c:4
    tick 9 stripe 1 margin 1 shard 5 to a from d:0+1 b:2+3

    """

  with_tool(() => {
    expect run_command("--plan cluster events") == CommandResult { stdout: steps + summary }
  })
}

test "checks as many repairs as it's asked to, on the bytes of a file" with scenarios {
  with_tool(() => {
    write_file("photo", "some real bytes")
    expect run_command("--samples 3 --data photo cluster events").stdout
      .ends_with("sample rebuilds: 3 of 3 matched, on 4-byte shards\n")

    write_file("empty", "")
    refusal = "triage: --data is empty, so it would check nothing\n"
    expect run_command("--data empty cluster") == CommandResult { exit_code: 2, stderr: refusal }
  })
}

test "exits with 1 if a stripe is lost or stuck, however long it waited" with scenarios {
  input = "code 1 1; limit 1; rack a up 1 down 1; stripe - -; " + "stripe a -; ".repeat(20)
  expected = """
    stripes: 21, of which 1 lost and 20 stuck
    repairs: 0
    transfers: 0, against 0 without combining
    margin  most stripes  ticks at risk  stripe-ticks
         0            20  1000000000000000000  20000000000000000000
       any            20  1000000000000000000  20000000000000000000
    sample rebuilds: 0 of 0 matched, on 4096-byte shards

    """

  with_tool(() => {
    expect run_scenario("", input + "at 1000000000000000000 join a")
      == CommandResult { exit_code: 1, stdout: expected }
  })
}

test "exits with 2 for bad input, and says where it is" with scenarios {
  with_tool(() => {
    expect run_command("cluster bad")
      == CommandResult { exit_code: 2, stderr: "triage: bad:2: rack z hasn't been declared\n" }
    expect run_command("x")
      == CommandResult { exit_code: 2, stderr: "triage: \"x\": no such file or folder\n" }
    expect run_command("", input: "")
      == CommandResult { exit_code: 2, stderr: "triage: a `code` and a `limit` line are needed\n" }
  })
}

test "a reader that goes away ends the tool with 141" with scenarios {
  with_tool(() => {
    process = start_command("cluster")
    process.close_output()
    expect process.wait_for_exit(1m) == 141
  })
}

const six_racks = "racks a b c d e f up 5 down 5"

const nothing_to_repair = """
  stripes: 1, of which 0 lost and 0 stuck
  repairs: 0
  transfers: 0, against 0 without combining
  margin  most stripes  ticks at risk  stripe-ticks
     any             0              0             0
  sample rebuilds: 0 of 0 matched, on 4096-byte shards

  """

fn over_the_limit(count: Int, stripe: Int, shards: Int, rack: Str) -> Text {
  "triage: warning: stripes given over the limit: {count}, "
    + "the first is stripe {stripe} with {shards} shards in rack {rack}\n"
}

test "warns of a stripe that's given over the limit, and names its first such rack" with scenarios {
  with_tool(() => {
    expect run_scenario("", "{six_racks}; code 2 1; limit 1; stripe a a a")
      == CommandResult { stdout: nothing_to_repair, stderr: over_the_limit(1, 0, 3, "a") }
    expect run_scenario("--plan", "{six_racks}; code 3 2; limit 1; stripe d d d b b")
      == CommandResult { stdout: nothing_to_repair, stderr: over_the_limit(1, 0, 2, "b") }
  })
}

test "counts each such stripe once, as it's given" with scenarios {
  stripes = "stripe - - a b c; stripe c c b b b; stripe a b c d e; stripe f d f e -"
  stdout = """
    tick 0 stripe 3 lost
    tick 0 stripe 0 margin 0 shard 0 to d from a:2 b:3 c:4
    tick 0 stripe 0 margin 1 shard 1 to e from a:2 b:3 c:4
    stripes: 4, of which 1 lost and 0 stuck
    repairs: 2, the last in tick 0
    transfers: 6, against 6 without combining
    margin  most stripes  ticks at risk  stripe-ticks
         0             1              1             1
       any             1              1             1
    sample rebuilds: 2 of 2 matched, on 4096-byte shards

    """

  with_tool(() => {
    expect run_scenario("--plan", "{six_racks}; code 3 2; limit 1; {stripes}; at 0 fail f")
      == CommandResult { exit_code: 1, stdout, stderr: over_the_limit(2, 1, 3, "b") }
  })
}

// Rack numbers take one byte or two, and a stripe may be too wide for windows.
test "the warning is there exactly when a rack is given too much of a stripe" with scenarios {
  set_time_limit(120s)
  (width, rack_count) = each((3, 4), (9, 12), (16, 255), (14, 256), (20, 30))
  var rng = random.new(u64(width)), warned = 0
  with_tool(
    () => for _ in 0..40 {
      limit = rng.between(1, min(3, width - 1))
      names = List.filled_by(rack_count, rack => "r{rack_count - rack}")
      stripes = List.filled_by(rng.below(5), _ => {
        pool = names.last_items(rng.between(1, width * width))
        List.filled_by(width, _ => if rng.below(3) == 0 { "-" } else { rng.choice(pool) else "-" })
      })

      var input = "code 1 {width - 1}\nlimit {limit}\n", crowded = List<(Int, Int, Text)>()
      for name in names { input.add("rack {name} up 9 down 9\n") }
      for at, stripe in stripes {
        input.add("stripe {stripe.join(" ")}\n")
        held = names.map(name => stripe.count(holder => holder == name))
        rack = held.find_where(count => count > limit) else continue
        crowded.push((at, held[rack], names[rack]))
      }

      expected = if crowded.first() is some((stripe, shards, rack)) {
        over_the_limit(crowded.size, stripe, shards, rack)
      } else {
        ""
      }

      args = rng.choice(["--samples 0", "--samples 0 --plan"]) else ""
      expect run_command(args, input: input + "at 0 fail r1").stderr == expected
      warned += Int(expected != "")
    }
  )

  expect 5 <= warned <= 35
}

fn above_parity(limit: Int, parity: Int) -> Text {
  "triage: warning: limit {limit} is above parity {parity}, "
    + "so one rack can hold a fatal share of a stripe\n"
}

test "warns of a limit that lets a repair set up a loss, and keeps to it" with scenarios {
  input = "{six_racks}; code 2 1; limit 2; stripe a b c; at 0 fail c; at 5 fail a"
  stdout = """
    tick 0 stripe 0 margin 0 shard 2 to a from a:0 b:1
    tick 5 stripe 0 lost
    stripes: 1, of which 1 lost and 0 stuck
    repairs: 1, the last in tick 0
    transfers: 1, against 1 without combining
    margin  most stripes  ticks at risk  stripe-ticks
         0             1              1             1
       any             1              1             1
    sample rebuilds: 1 of 1 matched, on 4096-byte shards

    """

  with_tool(() => {
    expect run_scenario("--plan", input)
      == CommandResult { exit_code: 1, stdout, stderr: above_parity(2, 1) }
  })
}

test "that warning comes first, and neither comes with an error" with scenarios {
  unsafe = "{six_racks}; code 2 1; limit 2; stripe b b b"
  with_tool(() => {
    stderr = above_parity(2, 1) + over_the_limit(1, 0, 3, "b")
    expect run_scenario("", unsafe) == CommandResult { stdout: nothing_to_repair, stderr }

    write_file("empty", "")
    for (args, more) in [("", "; at 0 fail z"), ("--data empty", ""), ("--data absent", "")] {
      refused = run_scenario(args, unsafe + more)
      expect refused.exit_code == 2 and refused.stderr.lines().size == 1
      expect not refused.stderr.contains("warning")
    }
  })
}

// This asks the program itself whether a rack that's filled to the limit takes its stripe with it.
test "the limit is warned of exactly when a rack that keeps to it can lose a stripe"
    with scenarios {
  (data_shards, parity, limit) = (each(1, 2, 17), each(0..=3), each(1, 2, 3, 4, 256))
  var input = "code {data_shards} {parity}\nlimit {limit}\n", stripe = "stripe"
  for shard in 0..data_shards + parity {
    input.add("rack r{shard} up 99 down 99\n")
    stripe.add(" r{shard / limit}")
  }

  with_tool(() => {
    is_fatal = run_command("--plan", input: "{input}{stripe}\nat 0 fail r0").stdout
      .starts_with("tick 0 stripe 0 lost")

    expected = if is_fatal { above_parity(limit, parity) } else { "" }
    expect run_command("", input: input + stripe).stderr == expected
    expect run_command("--plan", input: input).stderr == expected
  })
}

const one_repair = "{six_racks}; code 2 1; limit 1; stripe a b c; at 0 fail c"
const all_zeros = "triage: --data is all zeros, so it would check nothing\n"

test "refuses --data that's all zeros, but not if one byte isn't" with scenarios {
  stdout = """
    tick 0 stripe 0 margin 0 shard 2 to d from a:0 b:1
    stripes: 1, of which 0 lost and 0 stuck
    repairs: 1, the last in tick 0
    transfers: 2, against 2 without combining
    margin  most stripes  ticks at risk  stripe-ticks
         0             1              1             1
       any             1              1             1
    sample rebuilds: 1 of 1 matched, on 4-byte shards

    """

  with_tool(() => {
    write_file("zeros", List.filled(8, u8(0)))
    expect run_scenario("--data zeros", one_repair)
      == CommandResult { exit_code: 2, stderr: all_zeros }

    write_file("nearly", List.filled(7, u8(0)) + ['x'])
    expect run_scenario("--plan --data nearly", one_repair) == CommandResult { stdout }
  })
}

// A rebuild that ignored its helpers would give zeros, which only a shard of zeros matches.
test "--data is accepted exactly when a wrong rebuild could show on it" with scenarios {
  (size, byte) = (each(1, 2, 7, 64, 4097), u8(each(0, 1, 255)))
  var contents = List.filled(size, u8(0))
  contents[each(0, size / 2, size - 1)] = byte
  shards = erasure.encode(Code { data_shards: 2, width: 3 }, contents)
  would_show = shards.any(shard => shard != List.filled(shard.size, u8(0)))

  // The limit would be warned of, if the run weren't refused.
  input = "{six_racks}; code 2 1; limit 2; stripe a b c; at 0 fail c"
  with_tool(() => {
    write_file("sample", contents)
    run = run_scenario("--data sample", input)
    if would_show {
      expect run.exit_code == 0 and run.stdout.contains("1 of 1 matched")
    } else {
      expect run == CommandResult { exit_code: 2, stderr: all_zeros }
    }
  })
}

test "an outage within its grace costs no repair, and the stripe is still at risk" with scenarios {
  input = """
    racks a b c d e up 2 down 2; code 2 2; limit 1; grace 3
    stripe a b c d; stripe b c d e; at 1 offline a; at 2 lose 1 3; at 4 join a
    """

  stdout = """
    tick 2 stripe 1 margin 1 shard 3 to e from b:0 c:1
    stripes: 2, of which 0 lost and 0 stuck
    repairs: 1, the last in tick 2
    transfers: 2, against 2 without combining
    away shards rebuilt: 0
    stripes ever unavailable: 0
    margin  most stripes  ticks at risk  stripe-ticks
         1             2              3             4
       any             2              3             4
    sample rebuilds: 1 of 1 matched, on 4096-byte shards

    """

  with_tool(() => {
    expect run_scenario("--plan", input) == CommandResult { stdout }
  })
}

test "an overdue rack's shard is rebuilt, and its old copy leaves room when it returns"
    with scenarios {
  input = """
    racks a b c d e up 2 down 2; code 2 2; limit 1
    stripe a b c d; at 1 offline a; at 2 offline a; at 3 link a up 9 down 9; at 9 join a
    at 10 lose 0 1; grace 3
    """

  stdout = """
    tick 4 stripe 0 margin 1 shard 0 to e from b:1 c:2 replacing a
    tick 10 stripe 0 margin 1 shard 1 to a from c:2 d:3
    stripes: 1, of which 0 lost and 0 stuck
    repairs: 2, the last in tick 10
    transfers: 4, against 4 without combining
    away shards rebuilt: 1
    stripes ever unavailable: 0
    margin  most stripes  ticks at risk  stripe-ticks
         1             1              5             5
       any             1              5             5
    sample rebuilds: 2 of 2 matched, on 4096-byte shards

    """

  with_tool(() => {
    expect run_scenario("--plan", input) == CommandResult { stdout }
  })
}

test "at margin 0, a missing shard is rebuilt, or else an away one" with scenarios {
  input = """
    racks a b c d e f up 4 down 4; code 2 2; limit 1; grace 100
    stripe a b c d; stripe a c d -; at 0 offline a; at 0 offline b; at 5 join a; at 5 join b
    """

  stdout = """
    tick 0 stripe 0 margin 0 shard 0 to e from c:2 d:3 replacing a
    tick 0 stripe 1 margin 0 shard 3 to f from c:1 d:2
    stripes: 2, of which 0 lost and 0 stuck
    repairs: 2, the last in tick 0
    transfers: 4, against 4 without combining
    away shards rebuilt: 1
    stripes ever unavailable: 0
    margin  most stripes  ticks at risk  stripe-ticks
         0             2              1             2
         1             2              4             8
       any             2              5            10
    sample rebuilds: 2 of 2 matched, on 4096-byte shards

    """

  with_tool(() => {
    expect run_scenario("--plan", input) == CommandResult { stdout }
  })
}

test "an overdue shard comes before a lower one that's in its grace" with scenarios {
  input = """
    racks a b c d e f up 5 down 5; code 3 3; limit 2; grace 4
    stripe a b c d d e; at 0 offline b; at 4 offline a; at 4 fail c; at 6 join a
    """

  stdout = """
    tick 4 stripe 0 margin 0 shard 2 to e from e:5 d:3+4
    tick 4 stripe 0 margin 1 shard 1 to f from d:3+4 e:5 replacing b
    stripes: 1, of which 0 lost and 0 stuck
    repairs: 2, the last in tick 4
    transfers: 3, against 5 without combining
    away shards rebuilt: 1
    stripes ever unavailable: 0
    margin  most stripes  ticks at risk  stripe-ticks
         0             1              1             1
         2             1              5             5
       any             1              6             6
    sample rebuilds: 2 of 2 matched, on 4096-byte shards

    """

  with_tool(() => {
    expect run_scenario("--plan", input) == CommandResult { stdout }
  })
}

test "unavailable stripes come after a tick's losses, and each counts once" with scenarios {
  input = """
    racks a b c up 2 down 2; code 2 1; limit 1; grace 50
    stripe a b c; stripe a b c; stripe c b a; at 2 offline a; at 2 offline b; at 2 lose 1 0
    at 2 lose 1 1; at 3 lose 2 1; at 5 join a; at 5 join b; at 8 offline a; at 8 offline c
    at 9 join a; at 9 join c
    """

  stdout = """
    tick 2 stripe 1 lost
    tick 2 stripe 0 unavailable
    tick 2 stripe 2 unavailable
    tick 5 stripe 2 margin 0 shard 1 to b from a:2 c:0
    tick 8 stripe 0 unavailable
    tick 8 stripe 2 unavailable
    stripes: 3, of which 1 lost and 0 stuck
    repairs: 1, the last in tick 5
    transfers: 2, against 2 without combining
    away shards rebuilt: 0
    stripes ever unavailable: 2
    margin  most stripes  ticks at risk  stripe-ticks
        -1             2              4             8
         0             1              1             1
       any             2              5             9
    sample rebuilds: 1 of 1 matched, on 4096-byte shards

    """

  with_tool(() => {
    expect run_scenario("--plan", input) == CommandResult { exit_code: 1, stdout }
  })
}

test "the run waits for every grace, and an unavailable stripe is then stuck" with scenarios {
  input = """
    racks a b c d up 2 down 2; code 2 1; limit 1; grace 10
    stripe a b c; stripe a b d; stripe a d -; at 0 offline a; at 0 offline b; at 0 offline c
    at 3 offline d; at 5 fail d
    """

  stdout = """
    tick 0 stripe 0 unavailable
    tick 0 stripe 1 unavailable
    tick 0 stripe 2 unavailable
    tick 5 stripe 2 lost
    stuck stripe 0 margin -2
    stuck stripe 1 margin -2
    stripes: 3, of which 1 lost and 2 stuck
    repairs: 0
    transfers: 0, against 0 without combining
    away shards rebuilt: 0
    stripes ever unavailable: 3
    margin  most stripes  ticks at risk  stripe-ticks
        -2             3             10            19
        -1             2              3             6
       any             3             10            25
    sample rebuilds: 0 of 0 matched, on 4096-byte shards

    """

  with_tool(() => {
    expect run_scenario("--plan", input) == CommandResult { exit_code: 1, stdout }
  })
}

test "the grace is 0 unless it's given, and a failed rack doesn't go offline" with scenarios {
  input = """
    racks a b c d e f up 2 down 2; code 2 2; limit 1
    stripe a b c d; stripe a b c d; stripe a b c d; stripe a b c d; at 0 fail f; at 0 offline f
    at 0 offline a; at 2 join a
    """

  stdout = """
    stripes: 4, of which 0 lost and 0 stuck
    repairs: 2, the last in tick 1
    transfers: 4, against 4 without combining
    away shards rebuilt: 2
    stripes ever unavailable: 0
    margin  most stripes  ticks at risk  stripe-ticks
         1             4              2             7
       any             4              2             7
    sample rebuilds: 2 of 2 matched, on 4096-byte shards

    """

  with_tool(() => { expect run_scenario("", input) == CommandResult { stdout } })
}

test "refuses a second grace, even after the stripes" with scenarios {
  input = "racks a b c d up 2 down 2; code 2 2; limit 1; grace 3; stripe a b c d; grace 3"
  stderr = "triage: standard input:9: the grace was already given\n"
  with_tool(() => {
    expect run_scenario("", input) == CommandResult { exit_code: 2, stderr }
  })
}

test "a grace alone changes nothing, and any `offline` adds the report's two lines" with scenarios {
  with_tool(() => {
    write_file("grace", "grace 5")
    expect run_command("cluster grace events") == CommandResult { stdout: summary }

    write_file("outage", "at 4 offline a")
    two_lines = "away shards rebuilt: 0\nstripes ever unavailable: 0\n"
    expect run_command("cluster grace events outage")
      == CommandResult { stdout: summary.replace("margin ", two_lines + "margin ") }
  })
}

test "an empty spare is filled, at the cost of a transfer" with scenarios {
  input = """
    racks a b c d up 4 down 4; code 2 2; limit 2; rack s up 4 down 4; spare s
    stripe a b c d; at 0 fail a
    """

  stdout = """
    tick 0 stripe 0 margin 1 shard 0 to s from b:1 c:2
    stripes: 1, of which 0 lost and 0 stuck
    repairs: 1, the last in tick 0
    transfers: 2, against 2 without combining
    rebuilt on the spare: 1
    margin  most stripes  ticks at risk  stripe-ticks
         1             1              1             1
       any             1              1             1
    sample rebuilds: 1 of 1 matched, on 4096-byte shards

    """

  with_tool(() => {
    expect run_scenario("--plan", input) == CommandResult { stdout }
  })
}

test "once the spare's downlink is full, that tick's other repairs go elsewhere" with scenarios {
  input = """
    racks a b c d up 4 down 4; code 2 2; limit 2; rack s up 3 down 3
    stripe a b c d; stripe a b c d; stripe a b c d; at 0 fail a; spare s
    """

  stdout = """
    tick 0 stripe 0 margin 1 shard 0 to s from b:1 c:2
    tick 0 stripe 1 margin 1 shard 0 to b from b:1 d:3
    tick 0 stripe 2 margin 1 shard 0 to c from c:2 b:1
    stripes: 3, of which 0 lost and 0 stuck
    repairs: 3, the last in tick 0
    transfers: 4, against 4 without combining
    rebuilt on the spare: 1
    margin  most stripes  ticks at risk  stripe-ticks
         1             3              1             3
       any             3              1             3
    sample rebuilds: 3 of 3 matched, on 4096-byte shards

    """

  with_tool(() => {
    expect run_scenario("--plan", input) == CommandResult { stdout }
  })
}

test "events apply to the spare, and its count includes shards that it lost" with scenarios {
  input = """
    racks a b c d up 4 down 4; code 2 2; limit 2; rack s up 4 down 4; spare s
    stripe a b c d; stripe a b c d; stripe a b c d; at 0 offline s; at 0 lose 0 0; at 1 join s
    at 1 lose 1 0; at 2 fail s; at 3 join s; at 3 lose 2 3
    """

  stdout = """
    tick 0 stripe 0 margin 1 shard 0 to b from b:1 c:2
    tick 1 stripe 1 margin 1 shard 0 to s from b:1 c:2
    tick 2 stripe 1 margin 1 shard 0 to b from b:1 c:2
    tick 3 stripe 2 margin 1 shard 3 to s from a:0 b:1
    stripes: 3, of which 0 lost and 0 stuck
    repairs: 4, the last in tick 3
    transfers: 6, against 6 without combining
    away shards rebuilt: 0
    stripes ever unavailable: 0
    rebuilt on the spare: 2
    margin  most stripes  ticks at risk  stripe-ticks
         1             1              4             4
       any             1              4             4
    sample rebuilds: 4 of 4 matched, on 4096-byte shards

    """

  with_tool(() => {
    expect run_scenario("--plan", input) == CommandResult { stdout }
  })
}

test "a spare needn't start empty, and its own shards help first" with scenarios {
  input = """
    racks a b c up 4 down 4; code 3 2; limit 2; rack s up 4 down 4
    stripe a b b s c; spare s; at 0 fail a
    """

  stdout = """
    tick 0 stripe 0 margin 1 shard 0 to s from s:3 b:1+2
    stripes: 1, of which 0 lost and 0 stuck
    repairs: 1, the last in tick 0
    transfers: 1, against 2 without combining
    rebuilt on the spare: 1
    margin  most stripes  ticks at risk  stripe-ticks
         1             1              1             1
       any             1              1             1
    sample rebuilds: 1 of 1 matched, on 4096-byte shards

    """

  with_tool(() => {
    expect run_scenario("--plan", input) == CommandResult { stdout }
  })
}

test "an overdue shard goes to the spare, though another rack is freer" with scenarios {
  input = """
    racks a b c d up 4 down 4; code 2 2; limit 1; grace 2; rack e up 9 down 9; rack s up 2 down 2
    spare s
    stripe a b c d; at 1 offline a
    """

  stdout = """
    tick 3 stripe 0 margin 1 shard 0 to s from b:1 c:2 replacing a
    stripes: 1, of which 0 lost and 0 stuck
    repairs: 1, the last in tick 3
    transfers: 2, against 2 without combining
    away shards rebuilt: 1
    stripes ever unavailable: 0
    rebuilt on the spare: 1
    margin  most stripes  ticks at risk  stripe-ticks
         1             1              3             3
       any             1              3             3
    sample rebuilds: 1 of 1 matched, on 4096-byte shards

    """

  with_tool(() => {
    expect run_scenario("--plan", input) == CommandResult { stdout }
  })
}

test "no repair waits for a slow spare, and a count of 0 is reported" with scenarios {
  input = """
    racks a b c d up 4 down 4; code 2 2; limit 2; rack s up 4 down 4; spare s
    stripe a b c d; at 0 fail a; at 0 link s up 4 down 1; at 1 link s up 4 down 4
    """

  stdout = """
    stripes: 1, of which 0 lost and 0 stuck
    repairs: 1, the last in tick 0
    transfers: 1, against 1 without combining
    rebuilt on the spare: 0
    margin  most stripes  ticks at risk  stripe-ticks
         1             1              1             1
       any             1              1             1
    sample rebuilds: 1 of 1 matched, on 4096-byte shards

    """

  with_tool(() => { expect run_scenario("", input) == CommandResult { stdout } })
}

test "filling the spare keeps no stripe at margin 0" with scenarios {
  input = """
    code 2 2; limit 2; racks a b up 1 down 9; rack s up 9 down 9
    stripe a b - -; stripe a b - -; spare s
    """

  stdout = """
    tick 0 stripe 0 margin 0 shard 2 to a from a:0 b:1
    tick 0 stripe 1 margin 0 shard 2 to b from b:1 a:0
    tick 1 stripe 0 margin 1 shard 3 to s from a:0+2
    tick 1 stripe 1 margin 1 shard 3 to s from b:1+2
    stripes: 2, of which 0 lost and 0 stuck
    repairs: 4, the last in tick 1
    transfers: 4, against 6 without combining
    rebuilt on the spare: 2
    margin  most stripes  ticks at risk  stripe-ticks
         0             2              1             2
         1             2              1             2
       any             2              2             4
    sample rebuilds: 4 of 4 matched, on 4096-byte shards

    """

  with_tool(() => {
    expect run_scenario("--plan", input) == CommandResult { stdout }
  })
}

test "at margin 0 the spare wins a tie, though another rack is freer" with scenarios {
  input = """
    code 2 1; limit 1; racks a b c up 4 down 4; rack d up 9 down 9; rack s up 2 down 2; spare s
    stripe a b c; stripe a b c; at 0 fail a
    """

  stdout = """
    tick 0 stripe 0 margin 0 shard 0 to s from b:1 c:2
    tick 0 stripe 1 margin 0 shard 0 to d from b:1 c:2
    stripes: 2, of which 0 lost and 0 stuck
    repairs: 2, the last in tick 0
    transfers: 4, against 4 without combining
    rebuilt on the spare: 1
    margin  most stripes  ticks at risk  stripe-ticks
         0             2              1             2
       any             2              1             2
    sample rebuilds: 2 of 2 matched, on 4096-byte shards

    """

  with_tool(() => {
    expect run_scenario("--plan", input) == CommandResult { stdout }
  })
}

test "at margin 0 the spare's own shards count toward a tie" with scenarios {
  input = "code 2 2; limit 2; rack a up 4 down 9; rack s up 4 down 4; spare s; stripe a s - -"
  stdout = """
    tick 0 stripe 0 margin 0 shard 2 to s from s:1 a:0
    tick 0 stripe 0 margin 1 shard 3 to a from a:0 s:1
    stripes: 1, of which 0 lost and 0 stuck
    repairs: 2, the last in tick 0
    transfers: 2, against 2 without combining
    rebuilt on the spare: 1
    margin  most stripes  ticks at risk  stripe-ticks
         0             1              1             1
       any             1              1             1
    sample rebuilds: 2 of 2 matched, on 4096-byte shards

    """

  with_tool(() => {
    expect run_scenario("--plan", input) == CommandResult { stdout }
  })
}

test "at margin 0 a cheaper rack only beats the spare if it can receive" with scenarios {
  input = """
    code 2 2; limit 2; rack a up 4 down 1; rack b up 4 down 0; rack c up 9 down 9
    rack s up 4 down 2; spare s
    stripe a b - -; stripe a b - -
    """

  stdout = """
    tick 0 stripe 0 margin 0 shard 2 to a from a:0 b:1
    tick 0 stripe 1 margin 0 shard 2 to s from a:0 b:1
    tick 0 stripe 0 margin 1 shard 3 to c from a:0 b:1
    tick 0 stripe 1 margin 1 shard 3 to c from a:0 b:1
    stripes: 2, of which 0 lost and 0 stuck
    repairs: 4, the last in tick 0
    transfers: 7, against 7 without combining
    rebuilt on the spare: 1
    margin  most stripes  ticks at risk  stripe-ticks
         0             2              1             2
       any             2              1             2
    sample rebuilds: 4 of 4 matched, on 4096-byte shards

    """

  with_tool(() => {
    expect run_scenario("--plan", input) == CommandResult { stdout }
  })
}

test "an away shard at margin 0 takes the fewest transfers too" with scenarios {
  input = """
    code 2 2; limit 2; grace 10; racks a b c d s up 4 down 4; spare s
    stripe a b c d; at 0 offline c; at 0 offline d; at 3 join c; at 3 join d
    """

  stdout = """
    tick 0 stripe 0 margin 0 shard 2 to a from a:0 b:1 replacing c
    stripes: 1, of which 0 lost and 0 stuck
    repairs: 1, the last in tick 0
    transfers: 1, against 1 without combining
    away shards rebuilt: 1
    stripes ever unavailable: 0
    rebuilt on the spare: 0
    margin  most stripes  ticks at risk  stripe-ticks
         0             1              1             1
         1             1              2             2
       any             1              3             3
    sample rebuilds: 1 of 1 matched, on 4096-byte shards

    """

  with_tool(() => {
    expect run_scenario("--plan", input) == CommandResult { stdout }
  })
}

test "refuses a second spare, and one that isn't declared yet" with scenarios {
  (lines, message) = each(
    ("rack s up 4 down 4; spare s; stripe a b c d; spare s", "10: the spare was already given"),
    ("spare fresh; rack fresh up 4 down 4; stripe a b c d", "7: rack fresh hasn't been declared"),
  )

  with_tool(() => {
    expect run_scenario("", "racks a b c d up 4 down 4; code 2 2; limit 2; {lines}")
      == CommandResult { exit_code: 2, stderr: "triage: standard input:{message}\n" }
  })
}

test "racks beyond the first 256 receive, though those between can do nothing" with scenarios {
  var input = "code 2 1\nlimit 1\n"
  for rack in 0..259 {
    capacity = if 3 <= rack <= 256 { 0 } else { 2 }
    input.add("rack r{rack} up {capacity} down {capacity}\n")
  }

  input.add("spare r258\n" + "stripe r0 r1 r2\n".repeat(3) + "at 0 fail r0\n")
  stdout = """
    tick 0 stripe 0 margin 0 shard 0 to r258 from r1:1 r2:2
    tick 0 stripe 1 margin 0 shard 0 to r257 from r1:1 r2:2
    tick 1 stripe 2 margin 0 shard 0 to r258 from r1:1 r2:2
    stripes: 3, of which 0 lost and 0 stuck
    repairs: 3, the last in tick 1
    transfers: 6, against 6 without combining
    rebuilt on the spare: 2
    margin  most stripes  ticks at risk  stripe-ticks
         0             3              2             4
       any             3              2             4
    sample rebuilds: 3 of 3 matched, on 4096-byte shards

    """

  with_tool(() => {
    expect run_command("--plan", input) == CommandResult { stdout }
  })
}

test "reads comments, tabs and CR LF, and a last line with no end" with scenarios {
  untidy = "# Four racks.\r\ncode 2 1\r\nlimit 1  # one each\r\n\r\n"
    + "rack a up 1 down 2\r\nrack b up 1 down 2\r\nrack c up 1 down 2\r\nrack d up 1 down 2\r\n"
    + "stripe a b c\r\nstripe\ta  b d # untidy\r\n"

  stdout = """
    tick 0 stripe 0 margin 0 shard 0 to d from b:1 c:2
    tick 1 stripe 1 margin 0 shard 0 to c from b:1 d:2
    stripes: 2, of which 0 lost and 0 stuck
    repairs: 2, the last in tick 1
    transfers: 4, against 4 without combining
    margin  most stripes  ticks at risk  stripe-ticks
         0             2              2             3
       any             2              2             3
    sample rebuilds: 1 of 1 matched, on 4096-byte shards

    """

  with_tool(() => {
    write_file("site/cluster", untidy)
    write_file("events", "at 0 fail a")
    expect run_command("--plan --samples 1 site/cluster events") == CommandResult { stdout }
  })
}

test "lines may be indented" with scenarios {
  input = "{small_cluster}\n{events}".replace("\n", "\n ")
  with_tool(() => {
    expect run_command("", input) == CommandResult { stdout: summary }
  })
}

test "a mistake's line is counted within its own file, comments included" with scenarios {
  stderr = "triage: events:3: the shard has to be a number from 0 to 2\n"

  with_tool(() => {
    write_file("cluster", expand("code 2 1; limit 1; racks a b c up 1 down 2; stripe a b c"))
    write_file("events", "# Tonight.\nat 0 fail a\nat 1 lose 0 3\n")
    expect run_command("cluster events") == CommandResult { exit_code: 2, stderr }
  })
}

test "a stripe is stuck if no downlink can take its partial sums in one tick" with scenarios {
  input = """
    code 3 2; limit 2; racks a b c d up 9 down 1
    stripe a b c d -; stripe a b c - -; stripe a a b c -
    """

  stdout = """
    tick 0 stripe 2 margin 1 shard 4 to b from b:2 a:0+1
    stuck stripe 1 margin 0
    stuck stripe 0 margin 1
    stripes: 3, of which 0 lost and 2 stuck
    repairs: 1, the last in tick 0
    transfers: 1, against 2 without combining
    margin  most stripes  ticks at risk  stripe-ticks
         0             1              1             1
         1             2              1             2
       any             3              1             3
    sample rebuilds: 1 of 1 matched, on 4096-byte shards

    """

  with_tool(() => {
    expect run_scenario("--plan", input) == CommandResult { exit_code: 1, stdout }
  })
}

test "a wide code's repair reads its own rack first, and no more than it needs" with scenarios {
  input = """
    code 15 5; limit 5; racks a b c d e up 1 down 3
    stripe a a a a a b b b b b c c c c c d d d d d; at 2 lose 0 17
    """

  stdout = """
    tick 2 stripe 0 margin 4 shard 17 to d from d:15+16+18+19 a:0+1+2+3+4 b:5+6+7+8+9 c:10
    stripes: 1, of which 0 lost and 0 stuck
    repairs: 1, the last in tick 2
    transfers: 3, against 11 without combining
    margin  most stripes  ticks at risk  stripe-ticks
         4             1              1             1
       any             1              1             1
    sample rebuilds: 1 of 1 matched, on 4096-byte shards

    """

  with_tool(() => {
    expect run_scenario("--plan", input) == CommandResult { stdout }
  })
}

test "with no parity, any missing shard loses its stripe" with scenarios {
  input = """
    code 2 0; limit 1; racks a b c up 1 down 2
    stripe a b; stripe c -; stripe b c; at 4 fail a
    """

  stdout = """
    tick 0 stripe 1 lost
    tick 4 stripe 0 lost
    stripes: 3, of which 2 lost and 0 stuck
    repairs: 0
    transfers: 0, against 0 without combining
    margin  most stripes  ticks at risk  stripe-ticks
       any             0              0             0
    sample rebuilds: 0 of 0 matched, on 4096-byte shards

    """

  with_tool(() => {
    expect run_scenario("--plan", input)
      == CommandResult { exit_code: 1, stdout, stderr: above_parity(1, 0) }
  })
}

test "a tick's events apply in order, and a repair can wait for the last tick" with scenarios {
  input = """
    code 1 1; limit 1; racks hall-2.row-14.rack-07 hall-2.row-14.rack-08 up 1 down 1
    stripe hall-2.row-14.rack-07 hall-2.row-14.rack-08
    at 1000000000000000000 join hall-2.row-14.rack-08; at 5 join hall-2.row-14.rack-08
    at 5 fail hall-2.row-14.rack-08
    """

  stdout = """
    tick 1000000000000000000 stripe 0 margin 0 shard 1 to hall-2.row-14.rack-08 from hall-2.row-14.rack-07:0
    stripes: 1, of which 0 lost and 0 stuck
    repairs: 1, the last in tick 1000000000000000000
    transfers: 1, against 1 without combining
    margin  most stripes  ticks at risk  stripe-ticks
         0             1  999999999999999996  999999999999999996
       any             1  999999999999999996  999999999999999996
    sample rebuilds: 1 of 1 matched, on 4096-byte shards

    """

  with_tool(() => {
    expect run_scenario("--plan", input) == CommandResult { stdout }
  })
}

test "a repair inside one rack needs no link" with scenarios {
  input = "code 2 3; limit 3; racks a b up 0 down 0; stripe b b a a -"
  stdout = """
    tick 0 stripe 0 margin 2 shard 4 to a from a:2+3
    stripes: 1, of which 0 lost and 0 stuck
    repairs: 1, the last in tick 0
    transfers: 0, against 0 without combining
    margin  most stripes  ticks at risk  stripe-ticks
         2             1              1             1
       any             1              1             1
    sample rebuilds: 0 of 0 matched, on 4096-byte shards

    """

  with_tool(() => {
    expect run_scenario("--plan --samples 0", input) == CommandResult { stdout }
  })
}

test "a rack that joins and goes offline within a tick gets a new grace" with scenarios {
  input = """
    code 1 2; limit 1; grace 3; racks a b c d up 2 down 2
    stripe a b c; at 1 offline a; at 3 join a; at 3 offline a
    """

  stdout = """
    tick 6 stripe 0 margin 1 shard 0 to d from b:1 replacing a
    stripes: 1, of which 0 lost and 0 stuck
    repairs: 1, the last in tick 6
    transfers: 1, against 1 without combining
    away shards rebuilt: 1
    stripes ever unavailable: 0
    margin  most stripes  ticks at risk  stripe-ticks
         1             1              6             6
       any             1              6             6
    sample rebuilds: 1 of 1 matched, on 4096-byte shards

    """

  with_tool(() => {
    expect run_scenario("--plan", input) == CommandResult { stdout }
  })
}
