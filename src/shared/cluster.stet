// The terms that a cluster is described in: its racks, its code and its links' capacities.

// Racks are numbered from 0. The largest u16 is kept to mark a missing shard.
pub const nowhere: u16 = 0xFFFF
pub type Rack = u16 where it < nowhere

// The field has 256 elements, and each shard of a stripe needs its own.
pub const max_width = 256

// Any `data_shards` of a stripe's shards are enough to rebuild the others.
pub data Code { data_shards: Int, width: Int } where 1 <= data_shards <= width <= max_width

pub fn Code.parity_shards(self) -> Int { @width - @data_shards }

// Shards per tick.
pub data Capacity { up: u32, down: u32 }
