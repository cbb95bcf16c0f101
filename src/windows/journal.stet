// Keeps a window's repairs until they can be printed, since they aren't planned in order of tick.
// A repair takes a few bytes, because the racks that it names are still in the layout afterward.
import ../shared/steps { Repair }
import ../shared/vectors { lane_count }
import ./fingerprint
import ./shape { widened }

// Each tick fills one page at a time.
const page_size = 128

// A tick with no page yet seems to be at the end of one.
const no_page = -1

pub data Entry {
  stripe: Size,
  // The shard that was rebuilt, and then its helpers in the order that they're read, 4 bits each.
  shards: u64,
}

pub type Journal {
  data_shards: u32,
  // An entry is its shards and then its stripe, in this many bits and bytes.
  shard_bits: Int where 8 <= it <= 64,
  entry_size: Int where 1 <= it <= 16,
  // Entries are read and written in whole words, so one can't start later in its page than this.
  last_start: Int,
  bytes: List<u8> = [],
  page_ticks: List<u16> = [],
  page_fingerprints: List<u32> = [],
  // Where each tick's next entry goes.
  ends: List<Int> = [],
  // The repairs of each page that have been sampled, in full.
  samples: Map<u32, List<Repair>> = Map(),
}

pub fn Journal.new(data_shards: u32, stripe_count: Size) -> Journal {
  shard_bits = 4 * (Int(data_shards) + 1)
  entry_size = (shard_bits + stripe_count.bit_width()).ceil_div(8)
  Journal {
    data_shards,
    shard_bits,
    entry_size,
    last_start: page_size - 1 - entry_size.round_up(8),
  }
}

// `positions` has the position of each of the stripe's shards among the helpers.
pub inline fn Journal.add(
  edit self,
  tick: Size,
  stripe: Size,
  shard: Int,
  positions: [u8; lane_count],
  line_fingerprint: u32,
) {
  order = widened(positions)
  var low = [u32(0); lane_count], helpers = u64(0)
  for k in 0..lane_count {
    low[k] = if order[k] < @data_shards { u32(k) } else { 0 }
  }

  for k in 0..lane_count { helpers |= u64(low[k]) <<% Int((order[k] *% 4) & 63) }

  if tick >= @ends.size or @ends[tick] & (page_size - 1) > @last_start { @add_page(tick) }
  at = @ends[tick]
  @ends[tick] = at + @entry_size
  edit so_far = @page_fingerprints[at / page_size]
  so_far = fingerprint.followed_by(so_far, line_fingerprint)

  // With 15 data shards, `shard_bits` is 64, and shifting a u64 that far in one step would panic.
  above = (u64(stripe) <<% (@shard_bits - 1)) <<% 1
  @bytes.store_le64(at, above | (helpers <<% 4) | u64(shard))
  if @entry_size > 8 { @bytes.store_le64(at + 8, u64(stripe) >> (64 - @shard_bits)) }
}

// Call this just after the repair has been added.
pub fn Journal.note_sample(edit self, tick: Size, repair: Repair) {
  @samples.get_or_insert(u32(@ends[tick] / page_size), []).push(repair)
}

fn Journal.add_page(edit self, tick: Size) {
  @ends.grow_to(tick + 1, no_page)
  @ends[tick] = @page_ticks.size * page_size
  @page_ticks.push(u16(tick))
  @page_fingerprints.push(0)
  if @bytes.size < @page_ticks.size * page_size { @bytes.grow_by(32 * page_size, 0) }
}

// Returns the pages in order of tick, and those of one tick in the order they were filled.
pub fn Journal.pages(self) -> List<u32> {
  var starts = List.filled(@ends.size + 1, 0), pages = List.filled(@page_ticks.size, u32(0))
  for tick in @page_ticks { starts[Int(tick) + 1] += 1 }
  for tick in 0..@ends.size { starts[tick + 1] += starts[tick] }
  for page, tick in @page_ticks {
    pages[starts[tick]] = u32(page)
    starts[tick] += 1
  }

  pages
}

pub fn Journal.tick_of(self, page: u32) -> Int { @page_ticks[page] }

pub fn Journal.fingerprint_of(self, page: u32) -> u32 { @page_fingerprints[page] }

pub fn Journal.samples_in(self, page: u32) -> [Repair] {
  if @samples.get(page) is some(repairs) { repairs } else { [] }
}

// Every page but a tick's last has this many.
pub fn Journal.entries_per_page(self) -> Int { @last_start / @entry_size + 1 }

pub inline fn Journal.entry(self, page: u32, index: Int) -> Entry {
  at = Int(page) * page_size + index * @entry_size
  first = @bytes.load_le64(at)

  // This takes two steps for the same reason as in `add`.
  var stripe = (first >> (@shard_bits - 1)) >> 1
  if @entry_size > 8 { stripe |= @bytes.load_le64(at + 8) <<% (64 - @shard_bits) }
  stripe_bits = min(8 * @entry_size - @shard_bits, 56)
  Entry {
    stripe: Size(stripe & ((u64(1) << stripe_bits) - 1)),
    shards: first & (u64.max_value() >> (64 - @shard_bits)),
  }
}
