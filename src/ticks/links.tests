fn three_racks() -> Links {
  Links([Capacity { up: 2, down: 3 }, Capacity { up: 1, down: 3 }, Capacity { up: 5, down: 2 }])
}

test "sending uses each sender's uplink and the destination's downlink, until the tick ends" {
  var links = three_racks()
  links.send([1, 2], 0)
  expect links.uplink_left(0) == 2 and links.uplink_left(1) == 0 and links.uplink_left(2) == 4
  expect links.downlink_left(0) == 1 and links.downlink_left(1) == 3
  expect links.freest_receiver(_ => true) == 1

  links.end_tick()
  expect links.uplink_left(1) == 1 and links.uplink_left(2) == 5 and links.downlink_left(0) == 3
  expect links.freest_receiver(_ => true) == 0
}

test "a rack that's out of service receives nothing, and keeps its latest capacity" {
  var links = three_racks()
  links.set_in_service(0, false)
  links.set_capacity(0, Capacity { up: 9, down: 8 })
  expect links.freest_receiver(_ => true) == 1
  expect links.freest_receiver(rack => rack == 0) is none

  links.set_in_service(0, true)
  expect links.freest_receiver(_ => true) == 0 and links.downlink_left(0) == 8
}
