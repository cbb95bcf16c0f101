// What the command prints for clusters at the edges of what can be repaired.
import server/scenarios { CommandResult }
import ../main { run_scenario, with_tool }

test "a repair inside one rack needs no link" with scenarios {
  input = "code 2 3; limit 3; racks a b up 0 down 0; stripe b b a a -"
  stdout = """
    tick 0 stripe 0 margin 2 shard 4 to a from a:2+3
    stripes: 1, of which 0 lost and 0 stuck
    repairs: 1, the last in tick 0
    transfers: 0, against 0 without combining
    margin  most stripes  ticks at risk  stripe-ticks
         2             1              1             1
       any             1              1             1
    sample rebuilds: 0 of 0 matched, on 4096-byte shards

    """

  with_tool(() => {
    expect run_scenario("--plan --samples 0", input) == CommandResult { stdout }
  })
}

test "a wide code's repair reads its own rack first, and no more than it needs" with scenarios {
  input = """
    code 15 5; limit 5; racks a b c d e up 1 down 3
    stripe a a a a a b b b b b c c c c c d d d d d; at 2 lose 0 17
    """

  stdout = """
    tick 2 stripe 0 margin 4 shard 17 to d from d:15+16+18+19 a:0+1+2+3+4 b:5+6+7+8+9 c:10
    stripes: 1, of which 0 lost and 0 stuck
    repairs: 1, the last in tick 2
    transfers: 3, against 11 without combining
    margin  most stripes  ticks at risk  stripe-ticks
         4             1              1             1
       any             1              1             1
    sample rebuilds: 1 of 1 matched, on 4096-byte shards

    """

  with_tool(() => {
    expect run_scenario("--plan", input) == CommandResult { stdout }
  })
}

test "a stripe is stuck if no downlink can take its partial sums in one tick" with scenarios {
  input = """
    code 3 2; limit 2; racks a b c d up 9 down 1
    stripe a b c d -; stripe a b c - -; stripe a a b c -
    """

  stdout = """
    tick 0 stripe 2 margin 1 shard 4 to b from b:2 a:0+1
    stuck stripe 1 margin 0
    stuck stripe 0 margin 1
    stripes: 3, of which 0 lost and 2 stuck
    repairs: 1, the last in tick 0
    transfers: 1, against 2 without combining
    margin  most stripes  ticks at risk  stripe-ticks
         0             1              1             1
         1             2              1             2
       any             3              1             3
    sample rebuilds: 1 of 1 matched, on 4096-byte shards

    """

  with_tool(() => {
    expect run_scenario("--plan", input) == CommandResult { exit_code: 1, stdout }
  })
}

test "a tick's events apply in order, and a repair can wait for the last tick" with scenarios {
  input = """
    code 1 1; limit 1; racks hall-2.row-14.rack-07 hall-2.row-14.rack-08 up 1 down 1
    stripe hall-2.row-14.rack-07 hall-2.row-14.rack-08
    at 1000000000000000000 join hall-2.row-14.rack-08; at 5 join hall-2.row-14.rack-08
    at 5 fail hall-2.row-14.rack-08
    """

  stdout = """
    tick 1000000000000000000 stripe 0 margin 0 shard 1 to hall-2.row-14.rack-08 from hall-2.row-14.rack-07:0
    stripes: 1, of which 0 lost and 0 stuck
    repairs: 1, the last in tick 1000000000000000000
    transfers: 1, against 1 without combining
    margin  most stripes  ticks at risk  stripe-ticks
         0             1  999999999999999996  999999999999999996
       any             1  999999999999999996  999999999999999996
    sample rebuilds: 1 of 1 matched, on 4096-byte shards

    """

  with_tool(() => {
    expect run_scenario("--plan", input) == CommandResult { stdout }
  })
}
