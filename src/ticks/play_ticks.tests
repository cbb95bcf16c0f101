import ../shared/plan_lines
import ../tests/inputs { expand, parse }

// Returns the lines of the plan.
fn plan_for(shorthand: Str) -> List<Text> {
  var printed = ""
  scenario = parse(expand(shorthand))
  names = copy scenario.rack_names
  _ = run(scenario, step => plan_lines.add_line(edit printed, step, names))
  printed.lines().map(line => "{line}")
}

const mirrors = "code 1 2; limit 1; rack a up 1 down 9; rack b up 9 down 9; rack c up 9 down 9;"

test "the stripe with the least margin gets a scarce link first" {
  expect plan_for(mirrors + "at 0 link b up 0 down 9; stripe a b -; stripe a - -") == [
    "tick 0 stripe 1 margin 0 shard 1 to b from a:0",
    "tick 1 stripe 0 margin 1 shard 2 to c from a:0",
    "tick 2 stripe 1 margin 1 shard 2 to c from a:0",
  ]
}

test "a stripe that can't start doesn't hold up one with more margin" {
  expect plan_for(mirrors + "stripe a - -; stripe a - -; stripe b c -") == [
    "tick 0 stripe 0 margin 0 shard 1 to b from a:0",
    "tick 0 stripe 2 margin 1 shard 2 to a from b:0",
    "tick 1 stripe 1 margin 0 shard 1 to b from a:0",
    "tick 1 stripe 0 margin 1 shard 2 to c from b:1",
    "tick 2 stripe 1 margin 1 shard 2 to c from b:1",
  ]
}

test "a stripe can have two repairs in a tick, which only read what was there before it" {
  expect plan_for(mirrors + "stripe - - b") == [
    "tick 0 stripe 0 margin 0 shard 0 to a from b:2",
    "tick 0 stripe 0 margin 1 shard 1 to c from b:2",
  ]
}

test "a stripe with nowhere to go waits for a rack to join, or is reported as stuck" {
  failure = mirrors + "stripe a b c; at 5 fail c;"
  expect plan_for(failure) == ["stuck stripe 0 margin 1"]
  expect plan_for(failure + "at 1000000000000000000 join c")
    == ["tick 1000000000000000000 stripe 0 margin 1 shard 2 to c from b:1"]
}

test "a loss is reported once, and a rack that joins again doesn't undo it" {
  expect plan_for(mirrors + "stripe - - -; stripe a a a; at 2 fail a; at 3 join a; at 4 lose 1 0")
    == ["tick 0 stripe 0 lost", "tick 2 stripe 1 lost"]
}

test "a rack adds up its helpers, and the destination's own come first" {
  racks = "rack a up 1 down 1; rack b up 1 down 1; rack c up 1 down 2;"
  expect plan_for("code 5 1; limit 2; {racks} stripe a b c a b c; at 0 lose 0 2")
    == ["tick 0 stripe 0 margin 0 shard 2 to c from c:5 a:0+3 b:1+4"]
}

const five_racks = "rack a up 9 down 9; rack b up 9 down 9; rack c up 9 down 9; rack d up 9 down 9;"
  + "rack e up 9 down 9;"

test "an offline rack neither sends nor receives, and comes back with its shards" {
  outage =
    "code 1 3; limit 1; grace 9; {five_racks} stripe a b c d; at 1 offline a; at 1 offline e;"
  expect plan_for(outage + "at 2 lose 0 3; at 3 join a; at 3 join e; at 4 lose 0 1") == [
    "tick 2 stripe 0 margin 1 shard 3 to d from b:1",
    "tick 4 stripe 0 margin 2 shard 1 to b from a:0",
  ]
}

test "a stripe is only lost when too few shards exist, and `fail` and `lose` reach away ones" {
  outage = mirrors + "stripe a b c; at 1 offline a; at 1 offline b; at 1 offline c; at 2 fail a;"
  expect plan_for(outage + "at 3 lose 0 1").last() == "stuck stripe 0 margin -1"
  expect plan_for(outage + "at 3 lose 0 1; at 4 fail c").last() == "tick 4 stripe 0 lost"
}

test "a rack that has failed can't go offline, and one that fails while offline comes back empty" {
  events = each("at 1 fail c; at 2 offline c;", "at 1 offline c; at 2 fail c;")
  expect plan_for(mirrors + "stripe a b c; {events} at 3 join c")
    == ["tick 3 stripe 0 margin 1 shard 2 to c from b:1"]
}

const three_copies = "code 1 2; limit 1; {five_racks} stripe a b c;"

test "an away shard is rebuilt once its rack is overdue, unless the rack joins in that tick" {
  outage = three_copies + "grace 3; at 1 offline a; at 2 offline a;"
  expect plan_for(outage + "at 4 join a").is_empty()
  expect plan_for(outage + "at 5 join a")
    == ["tick 4 stripe 0 margin 1 shard 0 to d from b:1 replacing a"]
}

test "each outage has its own grace" {
  back = each(1, 2, 3)
  expect plan_for(three_copies + "grace 3; at 1 offline a; at {back} join a; at 3 offline a")
    == ["tick 6 stripe 0 margin 1 shard 0 to d from b:1 replacing a"]
}

test "the longest grace can follow the last event" {
  most = 1_000_000_000_000_000_000
  expect plan_for(three_copies + "grace {most}; at {most} offline a")
    == ["tick 2000000000000000000 stripe 0 margin 1 shard 0 to d from b:1 replacing a"]
}

test "at margin 0, one away shard is rebuilt in the grace, and its old copy takes no room" {
  outage = three_copies + "grace 9; at 0 offline a; at 0 offline b; at 1 join a; at 1 join b;"
  expect plan_for(outage + "at 2 lose 0 2") == [
    "tick 0 stripe 0 margin 0 shard 0 to d from c:2 replacing a",
    "tick 2 stripe 0 margin 1 shard 2 to a from b:1",
  ]
}

test "a missing shard comes first, then an overdue one, and one in its grace waits" {
  outages = "grace 2; at 0 offline b; at 2 offline a; at 2 lose 0 2; at 3 join a"
  expect plan_for("code 1 3; limit 1; {five_racks} stripe a b c d; {outages}") == [
    "tick 2 stripe 0 margin 0 shard 2 to c from d:3",
    "tick 2 stripe 0 margin 1 shard 1 to e from d:3 replacing b",
  ]
}

test "a stripe is reported unavailable when a tick's events leave it so, if the last one's didn't" {
  outage = mirrors + "grace 9; stripe a a a; at 1 offline a;"
  expect plan_for(outage + "at 1 join a").is_empty()
  expect plan_for(outage + "at 1 fail a") == ["tick 1 stripe 0 lost"]
  expect plan_for(outage + "at 2 join a; at 2 lose 0 0; at 2 offline a")
    == ["tick 1 stripe 0 unavailable", "stuck stripe 0 margin -1"]
  expect plan_for(outage + "at 2 join a; at 3 offline a; at 4 join a")
    == ["tick 1 stripe 0 unavailable", "tick 3 stripe 0 unavailable"]
}

const four_shards = "code 2 2; limit 2; {five_racks} spare e; stripe a b c d;"

test "a repair goes to the spare, though another rack would need fewer transfers" {
  expect plan_for(four_shards + "at 0 fail a")
    == ["tick 0 stripe 0 margin 1 shard 0 to e from b:1 c:2"]
}

test "a repair doesn't wait for the spare, which is still the spare when it's back" {
  (trouble, cure) = each(
    ("fail e", "join e"),
    ("offline e", "join e"),
    ("link e up 9 down 1", "link e up 0 down 2"),
  )

  expect plan_for(four_shards + "at 0 {trouble}; at 0 fail a; at 1 {cure}; at 1 lose 0 3") == [
    "tick 0 stripe 0 margin 1 shard 0 to b from b:1 c:2",
    "tick 1 stripe 0 margin 1 shard 3 to e from b:0+1",
  ]
}

test "the spare keeps to the limit, counting shards that are still being rebuilt" {
  stripes = "stripe a - - - -; stripe e e b c -"
  expect plan_for("code 1 4; limit 2; {five_racks} spare e; {stripes}") == [
    "tick 0 stripe 0 margin 0 shard 1 to a from a:0",
    "tick 0 stripe 0 margin 1 shard 2 to e from a:0",
    "tick 0 stripe 0 margin 2 shard 3 to e from a:0",
    "tick 0 stripe 0 margin 3 shard 4 to b from a:0",
    "tick 0 stripe 1 margin 3 shard 4 to c from c:3",
  ]
}
