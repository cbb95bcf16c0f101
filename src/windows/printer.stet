// Prints a window's repairs. Its journal becomes the lines that shared/plan_lines.stet would write,
// and one core prints a batch of pieces while the others write the next.
import parallel
import ../shared/layout { Layout }
import ../shared/plan_lines
import ../shared/steps { Repair }
import ../shared/vectors { lane_count }
import ./fingerprint
import ./journal { Entry, Journal }

const pieces_per_batch = 8

// This allows for the longest lines that there could be, so a piece is usually far smaller.
const piece_room = 256 * 1024

// Without its racks, a line is `tick T stripe S margin M shard N to  from` and a newline. That's 38
// bytes, and up to 19 digits for the tick, 17 for the stripe and 2 each for the others, rounded up.
const line_overhead = 80

// A line names its destination, and at most a rack for each helper, with this much around the name,
// as in ` east:15`.
const name_overhead = 4

// Text is copied in whole blocks, so a line may spill this far past its end.
const slack = 32

// Up to 15 bytes of text, and then their number. That's 0 if the text is too long.
type Snippet = [u8; 16]

fn snippet(text: Str) -> Snippet {
  var bytes = [u8(0); 16]
  if text.size < 16 {
    bytes[..text.size].copy_from(text)
    bytes[15] = u8(text.size)
  }

  bytes
}

pub type Printer {
  rack_names: List<Text>,
  // These are made for the first window. For each rack and shard, a term starts a partial sum, as
  // in ` east:3`. One more row of them has those that go on, as in `+3`.
  terms: List<Snippet> = [],
  destinations: List<Snippet> = [],
}

pub fn Printer.new(rack_names: [Text]) -> Printer { Printer { rack_names } }

fn Printer.term(self, number: Int) -> Text {
  (rack, shard) = (number / lane_count, number % lane_count)
  if @rack_names.get(rack) is some(name) { " {name}:{shard}" } else { "+{shard}" }
}

fn Printer.destination(self, rack: Int) -> Text { "{@rack_names[rack]} from" }

// A window that's been planned.
pub data Planned {
  first_tick: Int,
  journal: read Journal,
  // For each margin, how many repairs each tick had.
  repairs: [List<Int>],
  layout: read Layout,
}

// `bytes` is kept at its full size, to be used again.
data Piece { bytes: List<u8> = [], size: Size = 0, lines: Int = 0 }

fn Printer.make_snippets(edit self) {
  @terms = List.filled_by((@rack_names.size + 1) * lane_count, number => snippet(@term(number)))
  @destinations = List.filled_by(@rack_names.size, rack => snippet(@destination(rack)))
}

pub fn Printer.print_window<E>(edit self, window: Planned, print: nonblocking fn([u8]) fails E) {
  if @terms.is_empty() { @make_snippets() }

  pages = window.journal.pages()
  longest_name = @rack_names.map(name => name.size).max() else 0
  longest_line =
    line_overhead + (window.layout.code.data_shards + 1) * (longest_name + name_overhead)
  longest_page = longest_line * window.journal.entries_per_page()
  per_piece = max(piece_room / longest_page, 1)
  per_batch = per_piece * pieces_per_batch
  var ready = List.filled(pieces_per_batch, Piece {})
  var next = List.filled(pieces_per_batch, Piece {})
  var lines = 0
  for first in 0..pages.size by per_batch {
    _ = parallel.both_complete(
      () => for piece in ready { print(piece.bytes[..piece.size]) },
      () => next.parallel_each((number, edit piece) => {
        start = min(first + number * per_piece, pages.size)
        end = min(start + per_piece, pages.size)
        piece.bytes.grow_to((end - start) * longest_page + slack, 0)
        (piece.size, piece.lines) = @write_pages(window, pages, start, end, edit piece.bytes)
          else panic("a line of the plan isn't the repair that was planned")
      }),
    )

    lines += next.sum(piece => piece.lines)
    swap(edit ready, edit next)
  }

  if lines != window.repairs.sum(by_tick => by_tick.sum()) { panic("a repair has no line") }
  for piece in ready { print(piece.bytes[..piece.size]) }
}

// Returns how many bytes and lines it wrote, or none if they aren't the repairs that were planned.
fn Printer.write_pages(
  self,
  window: Planned,
  pages: [u32],
  start: Size,
  end: Size,
  edit out: [u8],
) -> (Size, Int)? {
  if start == end { return (0, 0) }

  journal = window.journal
  per_page = journal.entries_per_page()
  var tick = journal.tick_of(pages[start]), at: Size = 0, lines = List.filled(per_page, Line {})
  var earlier = per_page * (start - pages.partition_point(page => journal.tick_of(page) < tick))
  var line_count = 0
  for page in pages[start..end] {
    if replace(edit tick, journal.tick_of(page)) != tick { earlier = 0 }

    page_start = at

    // A tick's entries are in order of margin.
    var through = -earlier, first = 0, written = u32(0)
    for margin, by_tick in window.repairs {
      through += by_tick.get(tick) else 0
      count = min(through, per_page) - first
      if count <= 0 { continue }

      @look_up(window, page, first, edit lines[..count])
      at += @write_lines(
        window.first_tick,
        tick,
        margin,
        window.layout.code.data_shards,
        lines[..count],
        edit out[at..],
        edit written,
      )
      first += count
    }

    if written != journal.fingerprint_of(page) { return none }
    for repair in journal.samples_in(page) {
      if not @has_line(out[page_start..at], window.first_tick + tick, repair) { return none }
    }

    line_count += first
    earlier += per_page
  }

  (at, line_count)
}

// A sample is rebuilt from the planner's repair, so its line has to say just that, byte for byte.
fn Printer.has_line(self, text: [u8], tick: Int, repair: Repair) -> Bool {
  var expected = ""
  plan_lines.add_line(edit expected, :repair(tick, repair), @rack_names)
  text.split('\n').has(expected.trim_suffix("\n"))
}

data Line {
  entry: Entry = Entry { stripe: 0, shards: 0 },
  racks: [u16; lane_count] = [0; lane_count],
}

// This is a loop of its own so that the stripes' cache misses overlap.
simd fn Printer.look_up(self, window: Planned, page: u32, first: Int, edit lines: [Line]) {
  for index, edit line in lines {
    entry = window.journal.entry(page, first + index)
    lanes = window.layout.lanes(entry.stripe, u32(@rack_names.size))
    var racks = [u16(0); lane_count]
    for k in 0..lane_count { racks[k] = u16(lanes[k]) }
    line = Line { entry, racks }
  }
}

// These return where what they wrote ends, and add it to the fingerprint in `written`.
simd fn Printer.write_lines(
  self,
  first_tick: Int,
  tick: Int,
  margin: Int,
  helpers: Int,
  lines: [Line],
  edit out: [u8],
  edit written: u32,
) -> Int {
  opening = write_snippet(
    stripe_word,
    write_number(first_tick + tick, write_snippet(tick_word, 0, edit out), edit out),
    edit out,
  )
  var at = 0
  for line in lines {
    out.copy32(0, at)
    at = write_number(line.entry.stripe, at + opening, edit out)
    at = write_snippet(margins[margin], at, edit out)
    shard = line.entry.shards & 15
    at = write_snippet(shards[shard], at, edit out)

    rack = line.racks[shard]
    at = if @destinations[rack][15] == 0 {
      write_text(@destination(rack), at, edit out)
    } else {
      write_snippet(@destinations[rack], at, edit out)
    }

    var this_line = fingerprint.of_heading(tick, line.entry.stripe, margin, Int(shard), rack)
    at = @write_terms(line, helpers, at, edit out, edit this_line)
    written = fingerprint.followed_by(written, this_line)
    out[at] = '\n'
    at += 1
  }

  at
}

inline fn Printer.write_terms(
  self,
  line: Line,
  helpers: Int,
  start: Int,
  edit out: [u8],
  edit written: u32,
) -> Int {
  goes_on = @rack_names.size
  var at = start, left = line.entry.shards, previous = goes_on
  for position in 0..helpers {
    left >>= 4
    rack = Int(line.racks[left & 15])
    number = (if rack == previous { goes_on } else { rack }) * lane_count + Int(left & 15)
    term = @terms[number]
    at = if term[15] == 0 {
      write_text(@term(number), at, edit out)
    } else {
      write_snippet(term, at, edit out)
    }

    written +%= fingerprint.of_helper(u32.wrap(position), u32(left & 15), u32(rack))
    previous = rack
  }

  at
}

const tick_word = snippet("tick ")
const stripe_word = snippet(" stripe ")
const margins: List<Snippet> = List.filled_by(lane_count, margin => snippet(" margin {margin}"))
const shards: List<Snippet> = List.filled_by(lane_count, shard => snippet(" shard {shard} to "))

inline fn write_snippet(text: Snippet, at: Int, edit out: [u8]) -> Int {
  out[at..at + 16].copy_from(text)
  at + text[15]
}

fn write_text(text: Str, at: Int, edit out: [u8]) -> Int {
  out[at..at + text.size].copy_from(text)
  at + text.size
}

inline fn write_number(number: Int, at: Int, edit out: [u8]) -> Int {
  if not (0 <= number < 100_000_000) { return write_text("{number}", at, edit out) }

  // This splits the number into halves, quarters and then digits, with the first in the low byte.
  halves = u64(number / 10_000) | (u64(number % 10_000) << 32)
  hundreds = ((halves * 10_486) >> 20) & 0x7F_0000_007F
  quarters = hundreds | ((halves -% hundreds *% 100) <<% 16)
  tens = ((quarters *% 103) >> 10) & 0x000F_000F_000F_000F
  digits = tens | ((quarters -% tens *% 10) <<% 8)
  zeros = (digits | (1 << 56)).trailing_zeros() / 8
  out.store_le64(at, (digits | 0x3030_3030_3030_3030) >> (8 * zeros))
  at + 8 - zeros
}

test "writes a number as its digits" (any_number: Size, shift: u8) {
  for number in [0, 9, 10, 9999, 10_000, 99_999_999, 100_000_000, any_number >> (shift % 56)] {
    var out = [u8(0); 32]
    size = write_number(number, 0, edit out)
    expect out[..size] == "{number}".bytes
  }
}
