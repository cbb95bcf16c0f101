// These run the real main on a simulated machine, to try its files, streams and exit codes. Those
// in tests/ use the same helpers for the rest of what it does, with a file for each subject.
import server/scenarios { CommandResult, run_command, start_command, write_file }
import ./tests/inputs { expand }

const small_cluster = """
  code 4 2
  limit 2
  rack a up 1 down 2
  rack b up 1 down 2
  rack c up 1 down 2
  rack d up 1 down 2
  rack e up 1 down 2
  stripe a b b c c d
  stripe a a b b c c
  """

const events = """
  at 3 fail a
  at 4 link d up 2 down 4
  at 9 join a
  at 9 lose 1 5
  """

// This is the report for the files "cluster" and "events".
pub const summary = """
  stripes: 2, of which 0 lost and 0 stuck
  repairs: 4, the last in tick 9
  transfers: 8, against 14 without combining
  margin  most stripes  ticks at risk  stripe-ticks
       0             1              1             1
       1             2              4             5
     any             2              4             6
  sample rebuilds: 4 of 4 matched, on 4096-byte shards

  """

pub fn with_tool(scene: fn()) {
  files = [("cluster", small_cluster), ("events", events), ("bad", "\nat 1 fail z\n")]
  scenarios.run(main, autostart: false, files: files.map(x => (x.0, x.1.bytes)), scene)
}

// Runs the command on a scenario that's written in the shorthand of `expand`.
pub fn run_scenario(args: Str, shorthand: Str) -> CommandResult {
  run_command(args, input: expand(shorthand))
}

test "prints the report, from files or from standard input" with scenarios {
  with_tool(() => {
    expect run_command("cluster events") == CommandResult { stdout: summary }
    expect run_command("", input: "{small_cluster}\n{events}") == CommandResult { stdout: summary }
  })
}

test "prints the plan if it's asked to" with scenarios {
  steps = """
    tick 3 stripe 1 margin 0 shard 0 to d from b:2+3 c:4+5
    tick 4 stripe 0 margin 1 shard 0 to d from d:5 b:1+2 c:3
    tick 5 stripe 1 margin 1 shard 1 to d from d:0 b:2+3 c:4
    tick 9 stripe 1 margin 1 shard 5 to a from d:0+1 b:2+3

    """

  with_tool(() => {
    expect run_command("--plan cluster events") == CommandResult { stdout: steps + summary }
  })
}

test "reads comments, tabs and CR LF, and a last line with no end" with scenarios {
  untidy = "# Four racks.\r\ncode 2 1\r\nlimit 1  # one each\r\n\r\n"
    + "rack a up 1 down 2\r\nrack b up 1 down 2\r\nrack c up 1 down 2\r\nrack d up 1 down 2\r\n"
    + "stripe a b c\r\nstripe\ta  b d # untidy\r\n"

  stdout = """
    tick 0 stripe 0 margin 0 shard 0 to d from b:1 c:2
    tick 1 stripe 1 margin 0 shard 0 to c from b:1 d:2
    stripes: 2, of which 0 lost and 0 stuck
    repairs: 2, the last in tick 1
    transfers: 4, against 4 without combining
    margin  most stripes  ticks at risk  stripe-ticks
         0             2              2             3
       any             2              2             3
    sample rebuilds: 1 of 1 matched, on 4096-byte shards

    """

  with_tool(() => {
    write_file("site/cluster", untidy)
    write_file("events", "at 0 fail a")
    expect run_command("--plan --samples 1 site/cluster events") == CommandResult { stdout }
  })
}

test "lines may be indented" with scenarios {
  input = "{small_cluster}\n{events}".replace("\n", "\n ")
  with_tool(() => {
    expect run_command("", input) == CommandResult { stdout: summary }
  })
}

test "exits with 1 if a stripe is lost or stuck, however long it waited" with scenarios {
  input = "code 1 1; limit 1; rack a up 1 down 1; stripe - -; " + "stripe a -; ".repeat(20)
  expected = """
    stripes: 21, of which 1 lost and 20 stuck
    repairs: 0
    transfers: 0, against 0 without combining
    margin  most stripes  ticks at risk  stripe-ticks
         0            20  1000000000000000000  20000000000000000000
       any            20  1000000000000000000  20000000000000000000
    sample rebuilds: 0 of 0 matched, on 4096-byte shards

    """

  with_tool(() => {
    expect run_scenario("", input + "at 1000000000000000000 join a")
      == CommandResult { exit_code: 1, stdout: expected }
  })
}

test "exits with 2 for bad input, and says where it is" with scenarios {
  with_tool(() => {
    expect run_command("cluster bad")
      == CommandResult { exit_code: 2, stderr: "triage: bad:2: rack z hasn't been declared\n" }
    expect run_command("x")
      == CommandResult { exit_code: 2, stderr: "triage: \"x\": no such file or folder\n" }
    expect run_command("", input: "")
      == CommandResult { exit_code: 2, stderr: "triage: a `code` and a `limit` line are needed\n" }
  })
}

test "a mistake's line is counted within its own file, comments included" with scenarios {
  stderr = "triage: events:3: the shard has to be a number from 0 to 2\n"

  with_tool(() => {
    write_file("cluster", expand("code 2 1; limit 1; racks a b c up 1 down 2; stripe a b c"))
    write_file("events", "# Tonight.\nat 0 fail a\nat 1 lose 0 3\n")
    expect run_command("cluster events") == CommandResult { exit_code: 2, stderr }
  })
}

test "a reader that goes away ends the tool with 141" with scenarios {
  with_tool(() => {
    process = start_command("cluster")
    process.close_output()
    expect process.wait_for_exit(1m) == 141
  })
}
