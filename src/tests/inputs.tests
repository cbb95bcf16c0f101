// Helpers for the tests that write out a scenario.
import ../shared/scenario { Parser, Scenario }

// This is shorthand for `expand`.
pub const six_racks = "racks a b c d e f up 5 down 5"

pub fn parse(input: Str) -> Scenario {
  var parser = Parser()
  for line in input.lines() { parser.add_line(line) }
  parser.finish()
}

// Turns the tests' shorthand into real input. In it, `;` also ends a line, and `racks` declares
// several racks whose links are alike.
pub fn expand(shorthand: Str) -> Text {
  var input = ""
  for line in shorthand.replace(";", "\n").lines() {
    words = line.words().list()
    if words is ["racks", ..] {
      links = words.last_items(4).join(" ")
      for name in words[1..words.size - 4] { input.add("rack {name} {links}\n") }
    } else {
      input.add("{line.trim()}\n")
    }
  }

  input
}

expect expand("limit 1; racks a b up 1 down 2\nstripe a b")
  == "limit 1\nrack a up 1 down 2\nrack b up 1 down 2\nstripe a b\n"
