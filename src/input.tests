// Reading in pieces has to give what the parser makes of one line at a time, complaints included.
import random

const names: List<Text> = [
  "a",
  "r17",
  "-",
  "seven-7",
  "eight--8",
  "eight--89",
  "é",
  "x".repeat(70),
  "late",
]

// Most lines are tidy stripes. The rest are untidy, or of other kinds, or now and then wrong.
fn random_lines(edit rng: random.Rng, width: Int) -> Text {
  var text = "", known = names.size - 1
  for _ in 0..rng.below(80) {
    match rng.below(40) {
      0 => text.add("at 1 lose 0 0")
      1 => text.add(rng.choice(["", "# stripe a", "stripe#", " "]) else "")
      2 if known < names.size => {
        text.add("rack late up 1 down 1")
        known += 1
      }
      else => {
        text.add(if rng.below(300) == 0 { "stripes" } else { "stripe" })
        for _ in 0..width + if rng.below(200) == 0 { rng.between(-1, 1) } else { 0 } {
          gap = if rng.below(60) > 0 {
            " "
          } else {
            rng.choice(["  ", "\t", "\r", "\u{c}"]) else ""
          }

          slip = if rng.below(2000) > 0 {
            ""
          } else {
            rng.choice(["\0", "\u{b}", "z", "\n"]) else ""
          }

          text.add("{gap}{names[rng.below(if rng.below(8) == 0 { known } else { 5 })]}{slip}")
        }
      }
    }

    text.add(if rng.below(5) > 0 { "\n" } else { rng.choice(["\r\n", " \n", "#a\n"]) else "" })
  }

  if rng.below(2) == 0 { text } else { text.trim_end() }
}

fn started(width: Int) -> Part {
  var part = Part { parser: Parser(), name: "in" }
  for line in ["code {width} 0", "limit 1"] { part.add_line(line) }
  for name in names[..names.size - 1] {
    if name != "-" { part.add_line("rack {name} up 1 down 1") }
  }

  part.add_line("stripe" + " a".repeat(width))
  part
}

type Outcome = accepted(Scenario) | refused(Text)

fn by_lines(width: Int, text: [u8]) -> Outcome {
  var part = started(width)
  for line in text.lines() {
    part.add_line(line) catch e { return :refused(e.message) }
  }

  :accepted(part.finish().finish())
}

fn in_pieces(width: Int, text: [u8], size: Int) -> Outcome {
  var part = started(width)
  stripes = part.parser.stripe_reader() else panic("there's a stripe")
  for bytes in text.chunks(size) {
    part.add(stripes.read(bytes)) catch e { return :refused(e.message) }
  }

  parser = part.finish() catch e { return :refused(e.message) }
  :accepted(parser.finish())
}

test "pieces of any size give what single lines do" {
  set_time_limit(120s)
  var accepted = 0
  for seed in 0..600 {
    var rng = random.new(u64(seed))
    width = rng.between(1, 20)
    text = random_lines(edit rng, width)
    expected = by_lines(width, text)
    for size in [7, 300, 100_000] { expect in_pieces(width, text, size) == expected }
    if expected is :accepted(_) { accepted += 1 }
  }

  expect 100 < accepted < 500
}
