// Reads the `stripe` lines in a piece of the input, which are nearly all of it. This depends only
// on the racks that were declared earlier, so pieces can be read on several cores at once. Any line
// that it doesn't accept is left for the parser, which also words every complaint.
import masks
import ./cluster { Rack, nowhere }

// No word of a line is the byte 1.
const gap: u64 = 1

// Has the racks whose names are at most 8 bytes, and so are each one number. A name has only one
// place here, and is left out if another takes it.
type NameCache {
  words: List<u64>,
  racks: List<u16>,
  multiplier: u64,
  shift: Int where 0 <= it < 64,
}

// Tries a few hash functions, in the hope that one leaves no name out.
fn NameCache.new(racks: Map<List<u8>, Rack>) -> NameCache {
  var names = racks.filter_map((name, rack) => {
    if name.size <= 8 { (name.load_le64_padded(), u16(rack)) } else { none }
  })

  names.push(("-".bytes.load_le64_padded(), nowhere))
  bits = min(names.size.bit_width() + 5, 18)
  var cache = NameCache {
    words: List.filled(1 << bits, gap),
    racks: List.filled(1 << bits, nowhere),
    multiplier: 1,
    shift: 64 - bits,
  }

  for _ in 0..max(10_000 / names.size, 1) {
    for (word, _) in names { cache.words[cache.place_of(word)] = gap }
    cache.multiplier *%= 0x9E37_79B9_7F4A_7C15
    for (word, rack) in names {
      cache.words[cache.place_of(word)] = word
      cache.racks[cache.place_of(word)] = rack
    }

    if names.all(((word, _)) => cache.words[cache.place_of(word)] == word) { break }
  }

  cache
}

inline fn NameCache.place_of(self, word: u64) -> u64 { (word *% @multiplier) >> @shift }

pub type StripeReader { width: Int, racks: Map<List<u8>, Rack>, cache: NameCache }

pub data OtherLine { racks_before: Size, text: List<u8> }

pub data Piece {
  // The racks of the stripes that were accepted.
  racks: List<u16>,
  // The first of these is always the piece's first line, which may have begun in an earlier piece.
  other_lines: List<OtherLine>,
  // What follows the last line break.
  unfinished: List<u8>,
}

pub fn StripeReader.new(width: Int, take racks: Map<List<u8>, Rack>) -> StripeReader {
  StripeReader { width, cache: NameCache(racks), racks }
}

pub simd fn StripeReader.read(self, bytes: [u8]) -> Piece {
  var racks = List<u16>(), other_lines = List<OtherLine>(), stripes = 0, at = 0
  loop {
    filled = stripes * @width
    if racks.size < filled + @width { racks.grow_by(256 * @width, 0) }
    edit stripe = racks[filled..filled + @width]
    if at > 0 and @read_tidy_line(bytes, at, edit stripe) is some(next) {
      stripes += 1
      at = next
      continue
    }

    line = bytes[at..at + (bytes[at..].find('\n') else break)]
    if at > 0 and @read_line(line, edit stripe) {
      stripes += 1
    } else {
      other_lines.push(OtherLine { racks_before: filled, text: line })
    }

    at += line.size + 1
  }

  racks.truncate(stripes * @width)
  Piece { racks, other_lines, unfinished: bytes[at..] }
}

// Accepts any valid stripe whose racks are known.
fn StripeReader.read_line(self, line: [u8], edit stripe: [u16]) -> Bool {
  var words = line[..line.find_or_end('#')].words()
  if words.next() != "stripe" { return false }
  for edit slot in stripe {
    slot = @rack(words.next() else return false) else return false
  }

  words.next() is none
}

fn StripeReader.rack(self, name: [u8]) -> u16? {
  if name == "-" { nowhere } else { u16(try @racks.get(name)) }
}

// Accepts only a stripe with single spaces and no comment, and returns where the next line starts.
// It finds the ends of many words at once, so the words needn't wait for each other.
inline fn StripeReader.read_tidy_line(self, bytes: [u8], at: Size, edit stripe: [u16]) -> Int? {
  if at > bytes.size - 8 or bytes.load_le64(at) <<% 8 != keyword <<% 8 { return none }

  var start = at + 7, shard = 0, separator = u8(' ')
  while shard < stripe.size {
    if separator != ' ' or start > bytes.size - block_size { return none }
    block = bytes[start..start + block_size]
    ends = masks.bitmask_x64(k => block[k] <= ' ')
    other_ends = ends & ~masks.bitmask_x64(k => block[k] == ' ')
    count = min(ends.count_ones(), stripe.size - shard)
    if count == 0 { return none }

    size = @cache.look_up(block, ends, edit stripe[shard..shard + count])
      else try @look_up(block, ends, edit stripe[shard..shard + count])
    if other_ends.trailing_zeros() < size - 1 { return none }
    separator = block[size - 1]
    start += size
    shard += count
  }

  if separator == '\n' { return start }
  if separator == '\r' and bytes[start] == '\n' { start + 1 } else { none }
}

// Words may end in the first 64 bytes of a block, and are read 8 bytes at a time.
const block_size = 73

// These fill the slots from a block's first words, and return how many bytes those took.
simd fn NameCache.look_up(self, block: [u8], all_ends: u64, edit slots: [u16]) -> Int? {
  require block.size == block_size

  words = @words[..]
  racks = @racks[..words.size]
  var ends = all_ends, from = 0
  for edit slot in slots {
    end = ends.trailing_zeros()
    word = block.load_le64(from) & low_bytes[(end - from) & 63]
    if words[@place_of(word)] != word { return none }
    slot = racks[@place_of(word)]
    ends = masks.clear_first_set_bit(ends)
    from = end + 1
  }

  from
}

fn StripeReader.look_up(self, block: [u8], all_ends: u64, edit slots: [u16]) -> Int? {
  var ends = all_ends, from = 0
  for edit slot in slots {
    slot = try @rack(block[from..ends.trailing_zeros()])
    from = ends.trailing_zeros() + 1
    ends = masks.clear_first_set_bit(ends)
  }

  from
}

const keyword: u64 = "stripe ".bytes.load_le64_padded()

// The mask for a word of each size. A long word becomes 0, as an empty one does, which is no name.
const low_bytes: [u64; 64] = list_masks()

fn list_masks() -> [u64; 64] {
  var list = [u64(0); 64]
  for size in 1..=8 { list[size] = u64.max_value() >> (64 - 8 * size) }
  list
}
