import ../shared/cluster { Capacity, Code, nowhere }
import ./links { Links }
import ./planner { Planner }

// Each stripe needs both of its racks to send to a third.
type Cluster { placement: Placement, sketches: Chunk, stalls: Stalls, screen: Screen }

fn Cluster.new() -> Cluster {
  placement = Placement.of(Code { data_shards: 2, width: 3 }, 1, [0, 1, nowhere, 1, 2, nowhere])
  var planner = Planner(4), sketches = Chunk(4)
  for stripe in 0..2 {
    sketches.set(stripe, planner.sketch(placement, stripe), Buckets([]))
  }

  Cluster { placement, sketches, stalls: Stalls(1, proof_only(Buckets([]))), screen: Screen(4) }
}

// Returns the answer for these lanes, and the looks that it took. Each link is (up, down).
fn Cluster.ask(edit self, lanes: u64, racks: [(u32, u32)]) -> (Bool, Int) {
  links = Links(racks.map(((up, down)) => Capacity { up, down }))
  (stripes, before): (Row, Int) = ([lanes, 0, 0, 0, 0, 0, 0, 0], @screen.looks)
  answer = @stalls.rule_out(0, stripes, @sketches, @placement, links.headroom, edit @screen)
  (answer, @screen.looks - before)
}

// Asks until the stall has no more waiting to do.
fn Cluster.insist(edit self, lanes: u64, racks: [(u32, u32)]) -> (Bool, Int) {
  for _ in 0..backoff.usual_wait {
    outcome = @ask(lanes, racks)
    if outcome != (false, 0) { return outcome }
  }

  @ask(lanes, racks)
}

const only_1_receives: List<(u32, u32)> = [(1, 0), (1, 2), (1, 0), (1, 0)]

test "stripes aren't looked at again until there's more on offer than in all earlier ticks" {
  var cluster = Cluster()
  expect cluster.ask(0b11, only_1_receives) == (true, 2)
  expect cluster.ask(0b11, only_1_receives) == (true, 0)

  // Only a new stall waits before it's widened.
  expect cluster.ask(0b11, [(1, 1), (1, 2), (1, 0), (1, 0)]) == (false, 0)
  expect cluster.insist(0b11, [(1, 1), (1, 2), (1, 0), (1, 0)]) == (true, 2)
  expect cluster.ask(0b11, [(1, 0), (1, 2), (1, 1), (1, 0)]) == (true, 2)
  expect cluster.ask(0b11, [(1, 1), (1, 2), (1, 1), (0, 0)]) == (true, 0)
  expect not cluster.insist(0b11, [(1, 2), (1, 2), (1, 1), (0, 0)]).0
}

test "two ticks that each lack something don't rule out one that has both" {
  var cluster = Cluster()
  expect cluster.insist(0b01, [(1, 0), (1, 0), (0, 0), (0, 0)]).0
  expect cluster.insist(0b01, [(0, 0), (0, 0), (0, 0), (0, 2)]).0
  expect not cluster.insist(0b01, [(1, 0), (1, 0), (0, 0), (0, 2)]).0
}

test "only a stripe that's new or has changed is looked at" {
  var cluster = Cluster()
  expect cluster.ask(0b01, only_1_receives) == (true, 1)
  expect cluster.insist(0b11, only_1_receives) == (true, 1)
  cluster.stalls.forget(0)
  expect cluster.insist(0b11, only_1_receives) == (true, 1)
}

test "a stall waits longer each time that it's renewed for stripes that the sketches rule out" {
  var cluster = Cluster(), waits = List<Int>()
  for turn in 0..9 {
    one_sender: List<(u32, u32)> = [(u32(turn % 2), 0), (u32(1 - turn % 2), 0), (0, 0), (0, 2)]
    var wait = 0
    while not cluster.ask(0b01, one_sender).0 { wait += 1 }
    waits.push(wait)
  }

  expect waits == [0, 7, 14, 28, 56, 112, 224, 255, 255]

  // Looks in vain bring it back to the usual wait.
  for _ in 0..300 { cluster.stalls.note_wasted_look(0) }
  expect cluster.stalls.backoffs[0].wait == backoff.usual_wait
}
