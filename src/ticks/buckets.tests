fn sharers(loads: [Int], rack: Rack) -> Int {
  buckets = Buckets(loads)
  all = List.filled_by(loads.size, other => buckets.bucket_of(Rack(other)))
  all.count(bucket => bucket == all[rack]) - 1
}

test "no racks share while there are buckets to go round" {
  loads = List.filled_by(max_buckets, rack => rack % 3 * 50)
  expect sharers(loads, Rack(each(0, 1, 2, 255))) == 0
}

test "equal racks share evenly, and busy ones among idle ones don't share" {
  rack = Rack(each(0, 32, 256, 992))
  expect sharers(List.filled(1024, 7), rack) == 3
  expect sharers(List.filled_by(1024, other => if other % 32 == 0 { 500 } else { 7 }), rack) == 0
}
