// A stripe of up to 16 shards fits in one vector, with a lane for each shard. The layout hands out
// stripes in this form, and windows work on them and on their links a vector at a time.

pub const lane_count = 16
pub type Lanes = [u32; lane_count]

// A missing shard and a lane that's not in use have the rack that stands for no rack.
pub type Racks = [u16; lane_count]
