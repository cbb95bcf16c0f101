import ./steps { Helper }

const code = Code { data_shards: 3, width: 5 }

const sound = Repair {
  stripe: 7,
  shard: 1,
  margin: 1,
  destination: 0,
  helpers: [
    Helper { shard: 0, rack: 0 },
    Helper { shard: 2, rack: 1 },
    Helper { shard: 4, rack: 1 },
  ],
  senders: [1],
}

fn summary_for(repair: Repair) -> Text {
  var sampler = Sampler(1)
  sampler.offer(repair)
  sampler.check(code, random_contents(code)).summary()
}

expect summary_for(sound) == "sample rebuilds: 1 of 1 matched, on 4096-byte shards\n"

test "the check catches a repair that wouldn't work" {
  broken = each(
    Repair { ..sound, senders: [] },
    Repair { ..sound, senders: [1, 1] },
    Repair { ..sound, destination: 2 },
    Repair { ..sound, helpers: sound.helpers[1..] },
    Repair { ..sound, helpers: sound.helpers[1..] + [Helper { shard: 1, rack: 0 }] },
    Repair { ..sound, helpers: sound.helpers + [Helper { shard: 0, rack: 1 }] },
  )

  expect summary_for(broken)
    == "sample rebuilds: 0 of 1 matched, on 4096-byte shards\nmismatch: stripe 7 shard 1\n"
}

test "the samples come from the whole run" {
  var sampler = Sampler(200), nothing = Sampler(0)
  for stripe in 0..4000 {
    sampler.offer(Repair { ..sound, stripe })
    nothing.offer(sound)
  }

  expect sampler.repairs.size == 200 and nothing.repairs.is_empty()
  for quarter in 0..4 {
    expect 30 <= sampler.repairs.count(repair => repair.stripe / 1000 == quarter) <= 70
  }
}
