// What the command prints when there's a spare rack.
import server/scenarios { CommandResult, run_command }
import ../main { run_scenario, with_tool }

test "an empty spare is filled, at the cost of a transfer" with scenarios {
  input = """
    racks a b c d up 4 down 4; code 2 2; limit 2; rack s up 4 down 4; spare s
    stripe a b c d; at 0 fail a
    """

  stdout = """
    tick 0 stripe 0 margin 1 shard 0 to s from b:1 c:2
    stripes: 1, of which 0 lost and 0 stuck
    repairs: 1, the last in tick 0
    transfers: 2, against 2 without combining
    rebuilt on the spare: 1
    margin  most stripes  ticks at risk  stripe-ticks
         1             1              1             1
       any             1              1             1
    sample rebuilds: 1 of 1 matched, on 4096-byte shards

    """

  with_tool(() => {
    expect run_scenario("--plan", input) == CommandResult { stdout }
  })
}

test "a spare needn't start empty, and its own shards help first" with scenarios {
  input = """
    racks a b c up 4 down 4; code 3 2; limit 2; rack s up 4 down 4
    stripe a b b s c; spare s; at 0 fail a
    """

  stdout = """
    tick 0 stripe 0 margin 1 shard 0 to s from s:3 b:1+2
    stripes: 1, of which 0 lost and 0 stuck
    repairs: 1, the last in tick 0
    transfers: 1, against 2 without combining
    rebuilt on the spare: 1
    margin  most stripes  ticks at risk  stripe-ticks
         1             1              1             1
       any             1              1             1
    sample rebuilds: 1 of 1 matched, on 4096-byte shards

    """

  with_tool(() => {
    expect run_scenario("--plan", input) == CommandResult { stdout }
  })
}

test "an overdue shard goes to the spare, though another rack is freer" with scenarios {
  input = """
    racks a b c d up 4 down 4; code 2 2; limit 1; grace 2; rack e up 9 down 9; rack s up 2 down 2
    spare s
    stripe a b c d; at 1 offline a
    """

  stdout = """
    tick 3 stripe 0 margin 1 shard 0 to s from b:1 c:2 replacing a
    stripes: 1, of which 0 lost and 0 stuck
    repairs: 1, the last in tick 3
    transfers: 2, against 2 without combining
    away shards rebuilt: 1
    stripes ever unavailable: 0
    rebuilt on the spare: 1
    margin  most stripes  ticks at risk  stripe-ticks
         1             1              3             3
       any             1              3             3
    sample rebuilds: 1 of 1 matched, on 4096-byte shards

    """

  with_tool(() => {
    expect run_scenario("--plan", input) == CommandResult { stdout }
  })
}

test "events apply to the spare, and its count includes shards that it lost" with scenarios {
  input = """
    racks a b c d up 4 down 4; code 2 2; limit 2; rack s up 4 down 4; spare s
    stripe a b c d; stripe a b c d; stripe a b c d; at 0 offline s; at 0 lose 0 0; at 1 join s
    at 1 lose 1 0; at 2 fail s; at 3 join s; at 3 lose 2 3
    """

  stdout = """
    tick 0 stripe 0 margin 1 shard 0 to b from b:1 c:2
    tick 1 stripe 1 margin 1 shard 0 to s from b:1 c:2
    tick 2 stripe 1 margin 1 shard 0 to b from b:1 c:2
    tick 3 stripe 2 margin 1 shard 3 to s from a:0 b:1
    stripes: 3, of which 0 lost and 0 stuck
    repairs: 4, the last in tick 3
    transfers: 6, against 6 without combining
    away shards rebuilt: 0
    stripes ever unavailable: 0
    rebuilt on the spare: 2
    margin  most stripes  ticks at risk  stripe-ticks
         1             1              4             4
       any             1              4             4
    sample rebuilds: 4 of 4 matched, on 4096-byte shards

    """

  with_tool(() => {
    expect run_scenario("--plan", input) == CommandResult { stdout }
  })
}

test "refuses a second spare, and one that isn't declared yet" with scenarios {
  (lines, message) = each(
    ("rack s up 4 down 4; spare s; stripe a b c d; spare s", "10: the spare was already given"),
    ("spare fresh; rack fresh up 4 down 4; stripe a b c d", "7: rack fresh hasn't been declared"),
  )

  with_tool(() => {
    expect run_scenario("", "racks a b c d up 4 down 4; code 2 2; limit 2; {lines}")
      == CommandResult { exit_code: 2, stderr: "triage: standard input:{message}\n" }
  })
}

test "once the spare's downlink is full, that tick's other repairs go elsewhere" with scenarios {
  input = """
    racks a b c d up 4 down 4; code 2 2; limit 2; rack s up 3 down 3
    stripe a b c d; stripe a b c d; stripe a b c d; at 0 fail a; spare s
    """

  stdout = """
    tick 0 stripe 0 margin 1 shard 0 to s from b:1 c:2
    tick 0 stripe 1 margin 1 shard 0 to b from b:1 d:3
    tick 0 stripe 2 margin 1 shard 0 to c from c:2 b:1
    stripes: 3, of which 0 lost and 0 stuck
    repairs: 3, the last in tick 0
    transfers: 4, against 4 without combining
    rebuilt on the spare: 1
    margin  most stripes  ticks at risk  stripe-ticks
         1             3              1             3
       any             3              1             3
    sample rebuilds: 3 of 3 matched, on 4096-byte shards

    """

  with_tool(() => {
    expect run_scenario("--plan", input) == CommandResult { stdout }
  })
}

test "no repair waits for a slow spare, and a count of 0 is reported" with scenarios {
  input = """
    racks a b c d up 4 down 4; code 2 2; limit 2; rack s up 4 down 4; spare s
    stripe a b c d; at 0 fail a; at 0 link s up 4 down 1; at 1 link s up 4 down 4
    """

  stdout = """
    stripes: 1, of which 0 lost and 0 stuck
    repairs: 1, the last in tick 0
    transfers: 1, against 1 without combining
    rebuilt on the spare: 0
    margin  most stripes  ticks at risk  stripe-ticks
         1             1              1             1
       any             1              1             1
    sample rebuilds: 1 of 1 matched, on 4096-byte shards

    """

  with_tool(() => { expect run_scenario("", input) == CommandResult { stdout } })
}

test "racks beyond the first 256 receive, though those between can do nothing" with scenarios {
  var input = "code 2 1\nlimit 1\n"
  for rack in 0..259 {
    capacity = if 3 <= rack <= 256 { 0 } else { 2 }
    input.add("rack r{rack} up {capacity} down {capacity}\n")
  }

  input.add("spare r258\n" + "stripe r0 r1 r2\n".repeat(3) + "at 0 fail r0\n")
  stdout = """
    tick 0 stripe 0 margin 0 shard 0 to r258 from r1:1 r2:2
    tick 0 stripe 1 margin 0 shard 0 to r257 from r1:1 r2:2
    tick 1 stripe 2 margin 0 shard 0 to r258 from r1:1 r2:2
    stripes: 3, of which 0 lost and 0 stuck
    repairs: 3, the last in tick 1
    transfers: 6, against 6 without combining
    rebuilt on the spare: 2
    margin  most stripes  ticks at risk  stripe-ticks
         0             3              2             4
       any             3              2             4
    sample rebuilds: 3 of 3 matched, on 4096-byte shards

    """

  with_tool(() => {
    expect run_command("--plan", input) == CommandResult { stdout }
  })
}

test "filling the spare keeps no stripe at margin 0" with scenarios {
  input = """
    code 2 2; limit 2; racks a b up 1 down 9; rack s up 9 down 9
    stripe a b - -; stripe a b - -; spare s
    """

  stdout = """
    tick 0 stripe 0 margin 0 shard 2 to a from a:0 b:1
    tick 0 stripe 1 margin 0 shard 2 to b from b:1 a:0
    tick 1 stripe 0 margin 1 shard 3 to s from a:0+2
    tick 1 stripe 1 margin 1 shard 3 to s from b:1+2
    stripes: 2, of which 0 lost and 0 stuck
    repairs: 4, the last in tick 1
    transfers: 4, against 6 without combining
    rebuilt on the spare: 2
    margin  most stripes  ticks at risk  stripe-ticks
         0             2              1             2
         1             2              1             2
       any             2              2             4
    sample rebuilds: 4 of 4 matched, on 4096-byte shards

    """

  with_tool(() => {
    expect run_scenario("--plan", input) == CommandResult { stdout }
  })
}

test "at margin 0 the spare wins a tie, though another rack is freer" with scenarios {
  input = """
    code 2 1; limit 1; racks a b c up 4 down 4; rack d up 9 down 9; rack s up 2 down 2; spare s
    stripe a b c; stripe a b c; at 0 fail a
    """

  stdout = """
    tick 0 stripe 0 margin 0 shard 0 to s from b:1 c:2
    tick 0 stripe 1 margin 0 shard 0 to d from b:1 c:2
    stripes: 2, of which 0 lost and 0 stuck
    repairs: 2, the last in tick 0
    transfers: 4, against 4 without combining
    rebuilt on the spare: 1
    margin  most stripes  ticks at risk  stripe-ticks
         0             2              1             2
       any             2              1             2
    sample rebuilds: 2 of 2 matched, on 4096-byte shards

    """

  with_tool(() => {
    expect run_scenario("--plan", input) == CommandResult { stdout }
  })
}

test "at margin 0 the spare's own shards count toward a tie" with scenarios {
  input = "code 2 2; limit 2; rack a up 4 down 9; rack s up 4 down 4; spare s; stripe a s - -"
  stdout = """
    tick 0 stripe 0 margin 0 shard 2 to s from s:1 a:0
    tick 0 stripe 0 margin 1 shard 3 to a from a:0 s:1
    stripes: 1, of which 0 lost and 0 stuck
    repairs: 2, the last in tick 0
    transfers: 2, against 2 without combining
    rebuilt on the spare: 1
    margin  most stripes  ticks at risk  stripe-ticks
         0             1              1             1
       any             1              1             1
    sample rebuilds: 2 of 2 matched, on 4096-byte shards

    """

  with_tool(() => {
    expect run_scenario("--plan", input) == CommandResult { stdout }
  })
}

test "at margin 0 a cheaper rack only beats the spare if it can receive" with scenarios {
  input = """
    code 2 2; limit 2; rack a up 4 down 1; rack b up 4 down 0; rack c up 9 down 9
    rack s up 4 down 2; spare s
    stripe a b - -; stripe a b - -
    """

  stdout = """
    tick 0 stripe 0 margin 0 shard 2 to a from a:0 b:1
    tick 0 stripe 1 margin 0 shard 2 to s from a:0 b:1
    tick 0 stripe 0 margin 1 shard 3 to c from a:0 b:1
    tick 0 stripe 1 margin 1 shard 3 to c from a:0 b:1
    stripes: 2, of which 0 lost and 0 stuck
    repairs: 4, the last in tick 0
    transfers: 7, against 7 without combining
    rebuilt on the spare: 1
    margin  most stripes  ticks at risk  stripe-ticks
         0             2              1             2
       any             2              1             2
    sample rebuilds: 4 of 4 matched, on 4096-byte shards

    """

  with_tool(() => {
    expect run_scenario("--plan", input) == CommandResult { stdout }
  })
}

test "an away shard at margin 0 takes the fewest transfers too" with scenarios {
  input = """
    code 2 2; limit 2; grace 10; racks a b c d s up 4 down 4; spare s
    stripe a b c d; at 0 offline c; at 0 offline d; at 3 join c; at 3 join d
    """

  stdout = """
    tick 0 stripe 0 margin 0 shard 2 to a from a:0 b:1 replacing c
    stripes: 1, of which 0 lost and 0 stuck
    repairs: 1, the last in tick 0
    transfers: 1, against 1 without combining
    away shards rebuilt: 1
    stripes ever unavailable: 0
    rebuilt on the spare: 0
    margin  most stripes  ticks at risk  stripe-ticks
         0             1              1             1
         1             1              2             2
       any             1              3             3
    sample rebuilds: 1 of 1 matched, on 4096-byte shards

    """

  with_tool(() => {
    expect run_scenario("--plan", input) == CommandResult { stdout }
  })
}
