// Prints the plan. A window's journal becomes the lines that plan.stet would write, and one core
// prints a batch of pieces while the others write the next.
import hint
import parallel
import ./frames { lane_count }
import ./journal { Entry, Journal }
import ./layout { Layout }
import ./plan
import ./triage { Step }

const pieces_per_batch = 8
const piece_size = 160 * 1024

// Text is copied in whole words, so a line may spill this far past its end.
const slack = 32

// The start of some text, and the size of it all.
data Snippet { head: u64, size: Size }

fn Snippet.new(text: Str) -> Snippet {
  Snippet { head: text.bytes.first_items(8).load_le64_padded(), size: text.size }
}

pub type Printer {
  rack_names: List<Text>,
  line: Text = "",
  // Each rack's name as it starts a partial sum, as in ` east:`, and last the `+` that goes on.
  labels: List<Text>,
  snippets: List<Snippet>,
  longest_line: Size,
}

pub fn Printer.new(rack_names: [Text]) -> Printer {
  labels = rack_names.map(name => " {name}:") + ["+"]
  longest_label = labels.map(label => label.size).max() else 0
  Printer {
    rack_names,
    snippets: labels.map(label => Snippet(label)),
    longest_line: 80 + lane_count * (longest_label + 2),
    labels,
  }
}

// A window that's been planned.
pub data Planned {
  first_tick: Int,
  journal: read Journal,
  // For each margin, how many repairs each tick had.
  repairs: [List<Int>],
  layout: read Layout,
}

// `bytes` is kept at its full size, to be used again.
data Piece { bytes: List<u8> = [], size: Size = 0 }

pub fn Printer.print<E>(edit self, step: Step, print: nonblocking fn([u8]) fails E) {
  if step is :window(window) { return @print_window(window, print) }

  @line.clear()
  plan.add_line(edit @line, step, @rack_names)
  if not @line.is_empty() { print(@line) }
}

fn Printer.print_window<E>(self, window: Planned, print: nonblocking fn([u8]) fails E) {
  pages = window.journal.pages()
  per_piece = max(2 * piece_size / (@longest_line * window.journal.entries_per_page()), 1)
  per_batch = per_piece * pieces_per_batch
  var ready = List.filled(pieces_per_batch, Piece {})
  var next = List.filled(pieces_per_batch, Piece {})
  for first in 0..pages.size by per_batch {
    _ = parallel.both_complete(
      () => for piece in ready { print(piece.bytes[..piece.size]) },
      () => next.parallel_each((number, edit piece) => {
        start = min(first + number * per_piece, pages.size)
        piece.size =
          @write_pages(window, pages, start, min(start + per_piece, pages.size), edit piece.bytes)
      }),
    )

    swap(edit ready, edit next)
  }

  for piece in ready { print(piece.bytes[..piece.size]) }
}

simd fn Printer.write_pages(
  self,
  window: Planned,
  pages: [u32],
  start: Size,
  end: Size,
  edit out: List<u8>,
) -> Size {
  if start == end { return 0 }

  per_page = window.journal.entries_per_page()
  var tick = window.journal.tick_of(pages[start]), at: Size = 0
  var earlier =
    per_page * (start - pages.partition_point(page => window.journal.tick_of(page) < tick))
  for page in pages[start..end] {
    if replace(edit tick, window.journal.tick_of(page)) != tick { earlier = 0 }
    room = at + per_page * @longest_line + slack
    if out.size < room { out.grow_to(room, 0) }

    // A tick's entries are in order of margin.
    var through = -earlier, index = 0
    for margin, by_tick in window.repairs {
      through += by_tick.get(tick) else 0
      while index < min(through, per_page) {
        entry = window.journal.entry(page, index)
        at += @write_line(window.first_tick + tick, margin, entry, window.layout, edit out[at..])
        index += 1
      }
    }

    earlier += per_page
  }

  at
}

inline fn Printer.write_line(
  self,
  tick: Int,
  margin: Int,
  entry: Entry,
  layout: Layout,
  edit out: [u8],
) -> Size {
  racks = layout.lanes(entry.stripe, u32(@labels.size - 1))
  shard = Int(entry.shards & 15)
  var at = write_number(tick, write_word(tick_word, 0, edit out), edit out)
  at = write_number(entry.stripe, write_word(stripe_word, at, edit out), edit out)
  at = write_word(small_numbers[margin], write_word(margin_word, at, edit out), edit out)
  at = write_word(small_numbers[shard], write_word(shard_word, at, edit out), edit out)
  at = @write_label(Int(racks[shard]), write_word(to_word, at, edit out), edit out)
  at = write_word(from_word, at - 1, edit out)

  plus = @labels.size - 1
  var helpers = entry.shards, previous = plus
  for _ in 0..layout.code.data_shards {
    helpers >>= 4
    rack = Int(racks[helpers & 15])
    at = @write_label(if rack == previous { plus } else { rack }, at, edit out)
    at = write_word(small_numbers[helpers & 15], at, edit out)
    previous = rack
  }

  out[at] = '\n'
  at + 1
}

const tick_word = Snippet("tick ")
const stripe_word = Snippet(" stripe ")
const margin_word = Snippet(" margin ")
const shard_word = Snippet(" shard ")
const to_word = Snippet(" to")
const from_word = Snippet(" from")
const small_numbers: List<Snippet> = List.filled_by(lane_count, number => Snippet("{number}"))

// These return where what they wrote ends.
inline fn write_word(word: Snippet, at: Int, edit out: [u8]) -> Int {
  out.store_le64(at, word.head)
  at + word.size
}

inline fn Printer.write_label(self, label: Int, at: Int, edit out: [u8]) -> Int {
  snippet = @snippets[label]
  if snippet.size > 8 { write_text(@labels[label], at, edit out) }
  write_word(snippet, at, edit out)
}

fn write_text(text: Str, at: Int, edit out: [u8]) {
  hint.no_inline()
  out[at..at + text.size].copy_from(text)
}

inline fn write_number(number: Int, at: Int, edit out: [u8]) -> Int {
  if not (0 <= number < 100_000_000) {
    text = "{number}"
    write_text(text, at, edit out)
    return at + text.size
  }

  // This splits the number into halves, quarters and then digits, with the first in the low byte.
  halves = u64(number / 10_000) | (u64(number % 10_000) << 32)
  hundreds = ((halves * 10_486) >> 20) & 0x7F_0000_007F
  quarters = hundreds | ((halves -% hundreds *% 100) <<% 16)
  tens = ((quarters *% 103) >> 10) & 0x000F_000F_000F_000F
  digits = tens | ((quarters -% tens *% 10) <<% 8)
  zeros = (digits | (1 << 56)).trailing_zeros() / 8
  write_word(
    Snippet { head: (digits | 0x3030_3030_3030_3030) >> (8 * zeros), size: 8 - zeros },
    at,
    edit out,
  )
}

test "writes a number as its digits" (any_number: Size, shift: u8) {
  for number in [0, 9, 10, 9999, 10_000, 99_999_999, 100_000_000, any_number >> (shift % 56)] {
    var out = [u8(0); 32]
    size = write_number(number, 0, edit out)
    expect out[..size] == "{number}".bytes
  }
}
