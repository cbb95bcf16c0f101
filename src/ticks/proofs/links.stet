part of links

spec fn count_senders(senders: [Bool], end: Int) -> Int {
  claim result >= 0

  if end <= 0 {
    0
  } else {
    count_senders(senders, end - 1) + Int(senders.get(end - 1) == true)
  }
}

spec fn count_senders_in(senders: [Bool], buckets: Buckets, bucket: Int, end: Int) -> Int {
  claim result >= 0

  if end <= 0 { return 0 }
  count_senders_in(senders, buckets, bucket, end - 1) + Int(
    senders.get(end - 1) == true
      and Rack.of(end - 1) is some(rack)
      and buckets.bucket_of(rack) == bucket
  )
}

proof fn one_sender_changes(before: [Bool], after: [Bool], buckets: Buckets, rack: Rack, end: Int) {
  require before.size == after.size, 0 <= rack < after.size
  require every other, sends in after { other == rack or sends == before[other] }

  spec change = if rack < end { Int(after[rack]) - Int(before[rack]) } else { 0 }
  claim count_senders(after, end) == count_senders(before, end) + change
  claim every bucket: Int {
    count_senders_in(after, buckets, bucket, end)
      == count_senders_in(before, buckets, bucket, end)
        + if bucket == buckets.bucket_of(rack) { change } else { 0 }
  }

  if end > 0 { one_sender_changes(before, after, buckets, rack, end - 1) }
}

proof fn counts_cover(senders: [Bool], buckets: Buckets, chosen: [Rack], end: Int) {
  require chosen.all_distinct(rack => rack), end >= 0
  require every rack in chosen { rack < end and senders.get(rack) == true }
  decreases end
  claim chosen.size <= count_senders(senders, end)
  claim every rack in chosen {
    count_senders_in(senders, buckets, buckets.bucket_of(rack), end) > 0
  }

  if end == 0 { return }
  if chosen.find_where(rack => rack == end - 1) is some(at) {
    rest = chosen[..at] + chosen[at + 1..]
    counts_cover(senders, buckets, rest, end - 1)
  } else {
    counts_cover(senders, buckets, chosen, end - 1)
  }
}

proof fn senders_are_counted(links: Links, senders: [Rack]) {
  require senders.all_distinct(rack => rack), every rack in senders { links.headroom.sends(rack) }
  claim senders.size <= links.sender_count
  claim every rack in senders {
    bits.is_in(links.headroom.open_buckets, links.buckets.bucket_of(rack))
  }

  counts_cover(links.headroom.can_send, links.buckets, senders, nowhere)
}
