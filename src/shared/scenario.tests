import ../tests/inputs { parse }

fn refusal(text: Str) -> Text {
  _ = parse(text) catch e { return e.message }
  "accepted"
}

const start = "limit 2\ncode 2 1\nrack a up 1 down 2\nrack b up 3 down 4\n"

test "reads every kind of line, and puts the events in order" {
  scenario = parse(
    start + """
      # A comment.

      stripe a  a\tb  # Another.
      stripe b - a
      at 9 join b
      at 3 link a up 0 down 4294967295
      at 3 fail b
      at 5 offline a
      at 0 lose 1 2
      """
  )

  expect scenario.rack_names == ["a", "b"]
  expect scenario.capacities == [Capacity { up: 1, down: 2 }, Capacity { up: 3, down: 4 }]
  layout = scenario.layout
  expect layout.code == Code { data_shards: 2, width: 3 } and layout.rack_limit == 2
  expect layout.stripe_count == 2
  expect layout.into_slots() == [0, 0, 1, 1, nowhere, 0]
  expect scenario.events == [
    Event { tick: 0, change: :shard_fails(stripe: 1, shard: 2) },
    Event { tick: 3, change: :capacity_changes(0, Capacity { up: 0, down: 4294967295 }) },
    Event { tick: 3, change: :rack_fails(1) },
    Event { tick: 5, change: :rack_goes_offline(0) },
    Event { tick: 9, change: :rack_joins(1) },
  ]
}

test "refuses a bad code or limit" {
  expect refusal("code 2 1") == "a `code` and a `limit` line are needed"
  expect refusal("code 2") == "expected `code DATA PARITY`"
  expect refusal("code 0 1") == "the number of data shards has to be a number from 1 to 256"
  expect refusal("code 200 57") == "the number of parity shards has to be a number from 0 to 56"
  expect refusal("limit 0") == "the limit has to be a number from 1 to 256"
  expect refusal(start + "code 2 1") == "the code was already given"
  expect refusal(start + "limit 2") == "the limit was already given"
}

test "takes one grace, from 0 to 10^18, anywhere" {
  expect parse(start).grace == 0 and parse("grace 7\n" + start).grace == 7
  expect parse(start + "grace 1000000000000000000").grace == 1_000_000_000_000_000_000
  expect refusal("grace {each("1000000000000000001", "-1", "x")}")
    == "the grace has to be a number from 0 to 1000000000000000000"
  expect refusal(each("grace", "grace 1 2")) == "expected `grace TICKS`"
  expect refusal("grace 0\ngrace 0") == "the grace was already given"
}

test "takes one spare, anywhere after its rack" {
  expect parse(start).spare_rack is none
  expect parse("rack s up 1 down 1\nspare s\n" + start).spare_rack == 0
  expect parse(start + "stripe a a b\nat 0 fail b\nspare b  # It's new.").spare_rack == 1
  expect refusal("spare a\n" + start) == "rack a hasn't been declared"
  expect refusal(start + "spare -") == "rack - hasn't been declared"
  expect refusal(start + each("spare", "spare a b")) == "expected `spare RACK`"
  expect refusal(start + "spare a\nspare {each("a", "b")}") == "the spare was already given"
}

test "refuses a bad rack or stripe" {
  expect refusal(start + "rack a up 1 down 1") == "rack a was already declared"
  expect refusal("rack a up -1 down 1") == "a capacity has to be a number from 0 to 4294967295"
  expect refusal("rack {each("-", "a\u{1b}")} up 1 down 1")
    == "a rack's name can't be `-`, or have a control character"
  expect refusal("stripe - -") == "`code` and `limit` have to come before the stripes"
  expect refusal(start + "stripe a b") == "a stripe has 3 shards, not 2"
  expect refusal(start + "stripe a b c") == "rack c hasn't been declared"
}

test "refuses a bad event" {
  one_stripe = start + "stripe a a b\n"
  expect refusal(start + "at 0 lose 0 0") == "no stripe has been declared yet"
  expect refusal(one_stripe + "at 0 lose 1 0") == "the stripe has to be a number from 0 to 0"
  expect refusal(one_stripe + "at 0 lose 0 3") == "the shard has to be a number from 0 to 2"
  expect refusal(start + "at 99999999999999999999 fail a").starts_with("a tick has to be")
  expect refusal(start + "at 0 flood a").starts_with("expected `fail RACK`")
  expect refusal(start + "at").starts_with("expected `code`")
}
