// What the command prints when racks go offline.
import server/scenarios { CommandResult, run_command, write_file }
import ../main { run_scenario, summary, with_tool }

test "an outage within its grace costs no repair, and the stripe is still at risk" with scenarios {
  input = """
    racks a b c d e up 2 down 2; code 2 2; limit 1; grace 3
    stripe a b c d; stripe b c d e; at 1 offline a; at 2 lose 1 3; at 4 join a
    """

  stdout = """
    tick 2 stripe 1 margin 1 shard 3 to e from b:0 c:1
    stripes: 2, of which 0 lost and 0 stuck
    repairs: 1, the last in tick 2
    transfers: 2, against 2 without combining
    away shards rebuilt: 0
    stripes ever unavailable: 0
    margin  most stripes  ticks at risk  stripe-ticks
         1             2              3             4
       any             2              3             4
    sample rebuilds: 1 of 1 matched, on 4096-byte shards

    """

  with_tool(() => {
    expect run_scenario("--plan", input) == CommandResult { stdout }
  })
}

test "the grace is 0 unless it's given, and a failed rack doesn't go offline" with scenarios {
  input = """
    racks a b c d e f up 2 down 2; code 2 2; limit 1
    stripe a b c d; stripe a b c d; stripe a b c d; stripe a b c d; at 0 fail f; at 0 offline f
    at 0 offline a; at 2 join a
    """

  stdout = """
    stripes: 4, of which 0 lost and 0 stuck
    repairs: 2, the last in tick 1
    transfers: 4, against 4 without combining
    away shards rebuilt: 2
    stripes ever unavailable: 0
    margin  most stripes  ticks at risk  stripe-ticks
         1             4              2             7
       any             4              2             7
    sample rebuilds: 2 of 2 matched, on 4096-byte shards

    """

  with_tool(() => { expect run_scenario("", input) == CommandResult { stdout } })
}

test "a rack that joins and goes offline within a tick gets a new grace" with scenarios {
  input = """
    code 1 2; limit 1; grace 3; racks a b c d up 2 down 2
    stripe a b c; at 1 offline a; at 3 join a; at 3 offline a
    """

  stdout = """
    tick 6 stripe 0 margin 1 shard 0 to d from b:1 replacing a
    stripes: 1, of which 0 lost and 0 stuck
    repairs: 1, the last in tick 6
    transfers: 1, against 1 without combining
    away shards rebuilt: 1
    stripes ever unavailable: 0
    margin  most stripes  ticks at risk  stripe-ticks
         1             1              6             6
       any             1              6             6
    sample rebuilds: 1 of 1 matched, on 4096-byte shards

    """

  with_tool(() => {
    expect run_scenario("--plan", input) == CommandResult { stdout }
  })
}

test "refuses a second grace, even after the stripes" with scenarios {
  input = "racks a b c d up 2 down 2; code 2 2; limit 1; grace 3; stripe a b c d; grace 3"
  stderr = "triage: standard input:9: the grace was already given\n"
  with_tool(() => {
    expect run_scenario("", input) == CommandResult { exit_code: 2, stderr }
  })
}

test "a grace alone changes nothing, and any `offline` adds the report's two lines" with scenarios {
  with_tool(() => {
    write_file("grace", "grace 5")
    expect run_command("cluster grace events") == CommandResult { stdout: summary }

    write_file("outage", "at 4 offline a")
    two_lines = "away shards rebuilt: 0\nstripes ever unavailable: 0\n"
    expect run_command("cluster grace events outage")
      == CommandResult { stdout: summary.replace("margin ", two_lines + "margin ") }
  })
}

test "an overdue rack's shard is rebuilt, and its old copy leaves room when it returns"
    with scenarios {
  input = """
    racks a b c d e up 2 down 2; code 2 2; limit 1
    stripe a b c d; at 1 offline a; at 2 offline a; at 3 link a up 9 down 9; at 9 join a
    at 10 lose 0 1; grace 3
    """

  stdout = """
    tick 4 stripe 0 margin 1 shard 0 to e from b:1 c:2 replacing a
    tick 10 stripe 0 margin 1 shard 1 to a from c:2 d:3
    stripes: 1, of which 0 lost and 0 stuck
    repairs: 2, the last in tick 10
    transfers: 4, against 4 without combining
    away shards rebuilt: 1
    stripes ever unavailable: 0
    margin  most stripes  ticks at risk  stripe-ticks
         1             1              5             5
       any             1              5             5
    sample rebuilds: 2 of 2 matched, on 4096-byte shards

    """

  with_tool(() => {
    expect run_scenario("--plan", input) == CommandResult { stdout }
  })
}

test "at margin 0, a missing shard is rebuilt, or else an away one" with scenarios {
  input = """
    racks a b c d e f up 4 down 4; code 2 2; limit 1; grace 100
    stripe a b c d; stripe a c d -; at 0 offline a; at 0 offline b; at 5 join a; at 5 join b
    """

  stdout = """
    tick 0 stripe 0 margin 0 shard 0 to e from c:2 d:3 replacing a
    tick 0 stripe 1 margin 0 shard 3 to f from c:1 d:2
    stripes: 2, of which 0 lost and 0 stuck
    repairs: 2, the last in tick 0
    transfers: 4, against 4 without combining
    away shards rebuilt: 1
    stripes ever unavailable: 0
    margin  most stripes  ticks at risk  stripe-ticks
         0             2              1             2
         1             2              4             8
       any             2              5            10
    sample rebuilds: 2 of 2 matched, on 4096-byte shards

    """

  with_tool(() => {
    expect run_scenario("--plan", input) == CommandResult { stdout }
  })
}

test "an overdue shard comes before a lower one that's in its grace" with scenarios {
  input = """
    racks a b c d e f up 5 down 5; code 3 3; limit 2; grace 4
    stripe a b c d d e; at 0 offline b; at 4 offline a; at 4 fail c; at 6 join a
    """

  stdout = """
    tick 4 stripe 0 margin 0 shard 2 to e from e:5 d:3+4
    tick 4 stripe 0 margin 1 shard 1 to f from d:3+4 e:5 replacing b
    stripes: 1, of which 0 lost and 0 stuck
    repairs: 2, the last in tick 4
    transfers: 3, against 5 without combining
    away shards rebuilt: 1
    stripes ever unavailable: 0
    margin  most stripes  ticks at risk  stripe-ticks
         0             1              1             1
         2             1              5             5
       any             1              6             6
    sample rebuilds: 2 of 2 matched, on 4096-byte shards

    """

  with_tool(() => {
    expect run_scenario("--plan", input) == CommandResult { stdout }
  })
}

test "unavailable stripes come after a tick's losses, and each counts once" with scenarios {
  input = """
    racks a b c up 2 down 2; code 2 1; limit 1; grace 50
    stripe a b c; stripe a b c; stripe c b a; at 2 offline a; at 2 offline b; at 2 lose 1 0
    at 2 lose 1 1; at 3 lose 2 1; at 5 join a; at 5 join b; at 8 offline a; at 8 offline c
    at 9 join a; at 9 join c
    """

  stdout = """
    tick 2 stripe 1 lost
    tick 2 stripe 0 unavailable
    tick 2 stripe 2 unavailable
    tick 5 stripe 2 margin 0 shard 1 to b from a:2 c:0
    tick 8 stripe 0 unavailable
    tick 8 stripe 2 unavailable
    stripes: 3, of which 1 lost and 0 stuck
    repairs: 1, the last in tick 5
    transfers: 2, against 2 without combining
    away shards rebuilt: 0
    stripes ever unavailable: 2
    margin  most stripes  ticks at risk  stripe-ticks
        -1             2              4             8
         0             1              1             1
       any             2              5             9
    sample rebuilds: 1 of 1 matched, on 4096-byte shards

    """

  with_tool(() => {
    expect run_scenario("--plan", input) == CommandResult { exit_code: 1, stdout }
  })
}

test "the run waits for every grace, and an unavailable stripe is then stuck" with scenarios {
  input = """
    racks a b c d up 2 down 2; code 2 1; limit 1; grace 10
    stripe a b c; stripe a b d; stripe a d -; at 0 offline a; at 0 offline b; at 0 offline c
    at 3 offline d; at 5 fail d
    """

  stdout = """
    tick 0 stripe 0 unavailable
    tick 0 stripe 1 unavailable
    tick 0 stripe 2 unavailable
    tick 5 stripe 2 lost
    stuck stripe 0 margin -2
    stuck stripe 1 margin -2
    stripes: 3, of which 1 lost and 2 stuck
    repairs: 0
    transfers: 0, against 0 without combining
    away shards rebuilt: 0
    stripes ever unavailable: 3
    margin  most stripes  ticks at risk  stripe-ticks
        -2             3             10            19
        -1             2              3             6
       any             3             10            25
    sample rebuilds: 0 of 0 matched, on 4096-byte shards

    """

  with_tool(() => {
    expect run_scenario("--plan", input) == CommandResult { exit_code: 1, stdout }
  })
}
