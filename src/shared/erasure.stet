// A systematic Reed-Solomon code. At each byte position, shard i holds the value at i of the one
// polynomial of lowest degree that passes through the data shards. So any shard is a weighted sum
// of enough others, and Lagrange's formula gives the weights with no matrix to invert.
import ./cluster { Code }
import ./field

// Returns the weight of one of the helpers in the sum that gives the target shard.
pub fn weight(helper: u8, helpers: [u8], target: u8) -> u8 {
  var numerator = u8(1), denominator = u8(1)
  for other in helpers {
    if other == helper { continue }
    numerator = field.multiply(numerator, target ^ other)
    denominator = field.multiply(denominator, helper ^ other)
  }

  field.multiply(numerator, field.inverse(denominator))
}

// Cuts the bytes into data shards, padded with zeros, and adds the parity shards.
pub fn encode(code: Code, bytes: [u8]) -> List<List<u8>> {
  shard_size = bytes.size.ceil_div(code.data_shards)
  var shards = List<List<u8>>()
  if shard_size > 0 { shards = bytes.chunks(shard_size).map(chunk => copy chunk) }
  shards.grow_to(code.width, [])
  for edit shard in shards { shard.grow_to(shard_size, 0) }

  sources = List.filled_by(code.data_shards, shard => u8(shard))
  for target in code.data_shards..code.width {
    var parity = shards[target].take()
    for source in sources {
      field.add_scaled(edit parity, weight(source, sources, u8(target)), shards[source])
    }

    shards[target] = parity
  }

  shards
}
