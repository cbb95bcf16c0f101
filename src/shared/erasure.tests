import random

fn combine(shards: [List<u8>], helpers: [u8], target: u8) -> List<u8> {
  var sum = List.filled(shards[0].size, u8(0))
  for helper in helpers {
    field.add_scaled(edit sum, weight(helper, helpers, target), shards[helper])
  }

  sum
}

test "the data shards hold the bytes as they are, padded with zeros" {
  expect encode(Code { data_shards: 4, width: 5 }, [1, 2, 3, 4, 5])[..4]
    == [[1, 2], [3, 4], [5, 0], [0, 0]]
  expect encode(Code { data_shards: 1, width: 3 }, [7, 8]) == [[7, 8], [7, 8], [7, 8]]
  expect encode(Code { data_shards: 1, width: 2 }, []) == [[], []]
}

test "the shards are the values of one polynomial" (coefficients: [u8; 5]) {
  values = List.filled_by(256, x => {
    var value = u8(0)
    for coefficient in coefficients { value = field.multiply(value, u8(x)) ^ coefficient }
    value
  })

  expect encode(Code { data_shards: 5, width: 256 }, values[..5]).map(shard => shard[0]) == values
}

test "any six shards of a 6+3 stripe give back each of the others" {
  var rng = random.new(1)
  shards = encode(Code { data_shards: 6, width: 9 }, rng.bytes(6 * 40))
  numbers = List.filled_by(9, shard => u8(shard))
  for set in 0..1 << 9 {
    helpers = numbers.filter(shard => (set >> shard) & 1 == 1)
    if helpers.size != 6 { continue }
    for target in numbers { expect combine(shards, helpers, target) == shards[target] }
  }
}
