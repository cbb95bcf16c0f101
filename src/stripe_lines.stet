// Reads the `stripe` lines in a piece of the input, which are nearly all of it. This depends only
// on the racks that were declared earlier, so pieces can be read on several cores at once. Any line
// that it doesn't accept is left for the parser, which also words every complaint.
import hint
import masks
import ./placement { Rack, nowhere }

// A name of up to 8 bytes is one number. No word of a line is the byte 1, so that marks a gap.
data ShortName { word: u64 = 1, rack: u16 = nowhere }

pub type StripeReader {
  width: Int,
  racks: Map<List<u8>, Rack>,
  // A cache of `racks`. It's mostly gaps, so few names lose their place to another.
  short_names: List<ShortName>,
}

pub data OtherLine { racks_before: Size, text: List<u8> }

pub data Piece {
  // The racks of the stripes that were accepted.
  racks: List<u16>,
  // The first of these is always the piece's first line, which may have begun in an earlier piece.
  other_lines: List<OtherLine>,
  // What follows the last line break.
  unfinished: List<u8>,
}

pub fn StripeReader.new(width: Int, take racks: Map<List<u8>, Rack>) -> StripeReader {
  var short_names = List.filled(min(64 * (racks.size + 1), 1 << 18), ShortName {})
  add_short_name(edit short_names, "-", nowhere)
  for name, rack in racks {
    if name.size <= 8 { add_short_name(edit short_names, name, rack) }
  }

  StripeReader { width, racks, short_names }
}

fn add_short_name(edit names: [ShortName], name: [u8], rack: u16) {
  word = name.load_le64_padded()
  names[home_of(word, names.size)] = ShortName { word, rack }
}

inline fn home_of(word: u64, places: Size) -> Int {
  Int((word *% 0x9E37_79B9_7F4A_7C15).mul_high(u64(places)))
}

pub simd fn StripeReader.read(self, bytes: [u8]) -> Piece {
  var racks = List<u16>(), other_lines = List<OtherLine>(), stripes = 0, at = 0
  loop {
    filled = stripes * @width
    if racks.size < filled + @width { racks.grow_by(256 * @width, 0) }
    edit stripe = racks[filled..filled + @width]
    if at > 0 and @read_tidy_line(bytes, at, edit stripe) is some(next) {
      stripes += 1
      at = next
      continue
    }

    line = bytes[at..at + (bytes[at..].find('\n') else break)]
    if at > 0 and @read_line(line, edit stripe) {
      stripes += 1
    } else {
      other_lines.push(OtherLine { racks_before: filled, text: line })
    }

    at += line.size + 1
  }

  racks.truncate(stripes * @width)
  Piece { racks, other_lines, unfinished: bytes[at..] }
}

// Accepts any valid stripe whose racks are known.
fn StripeReader.read_line(self, line: [u8], edit stripe: [u16]) -> Bool {
  var words = line[..line.find_or_end('#')].words()
  if words.next() != "stripe" { return false }
  for edit slot in stripe {
    slot = @rack(words.next() else return false) else return false
  }

  words.next() is none
}

fn StripeReader.rack(self, name: [u8]) -> u16? {
  hint.no_inline()
  if name == "-" { nowhere } else { u16(try @racks.get(name)) }
}

// Accepts only a stripe with single spaces and no comment, and returns where the next line starts.
// It finds the ends of up to 8 words at once, so the words needn't wait for each other.
inline fn StripeReader.read_tidy_line(self, bytes: [u8], at: Size, edit stripe: [u16]) -> Int? {
  if at > bytes.size - 8 or bytes.load_le64(at) <<% 8 != keyword <<% 8 { return none }

  names = @short_names[..]
  var start = at + 7, shard = 0, separator = u8(' ')
  while shard < stripe.size {
    if start > bytes.size - 72 { return none }
    block = bytes[start..start + 72]
    var ends = masks.bitmask_x64(k => block[k] <= ' '), from = 0
    count = min(min(ends.count_ones(), 8), stripe.size - shard)
    if count == 0 { return none }

    for edit slot in stripe[shard..shard + count] {
      if separator != ' ' { return none }
      end = ends.trailing_zeros()
      word = block.load_le64(from) & low_bytes[(end - from) & 63]
      name = names[home_of(word, names.size)]
      slot = if name.word == word { name.rack } else { try @rack(block[from..end]) }
      separator = block[end]
      ends &= ends -% 1
      from = end + 1
    }

    start += from
    shard += count
  }

  if separator == '\n' { return start }
  if separator == '\r' and bytes[start] == '\n' { start + 1 } else { none }
}

const keyword: u64 = "stripe ".bytes.load_le64_padded()

// The mask for a word of each size. A long word becomes 0, as an empty one does, which is no name.
const low_bytes: [u64; 64] = list_masks()

fn list_masks() -> [u64; 64] {
  var list = [u64(0); 64]
  for size in 1..=8 { list[size] = u64.max_value() >> (64 - 8 * size) }
  list
}
