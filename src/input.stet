// Reads a scenario from files or standard input. From its first stripe on, the input is cut into
// pieces, which are read on all cores and then given to the parser in order.
import cli
import cores
import io
import ./shared/scenario { Invalid, Parser, Scenario }
import ./shared/stripe_lines { Piece, StripeReader }

const piece_size = 64 * 1024

pub fn read_scenario(files: [cli.File]) -> Scenario {
  var parser = Parser()
  if files.is_empty() { parser = read_part(parser, io.stdin(), none) }
  for file in files { parser = read_file(parser, file.path()) }
  parser.finish()
}

fn read_file(take parser: Parser, path: Path) -> Parser {
  // Opening it will say what's wrong.
  is_regular = (io.stat(path)?.kind == :file) catch _ { false }
  if not is_regular { return read_part(parser, io.reader(path), none) }
  file = io.open(path)
  read_part(parser, file.reader(), file)
}

// If `reader` is reading a regular file, then each core can read its own pieces from `file`.
fn read_part(take parser: Parser, take reader: io.Reader, file: read io.File?) -> Parser {
  var part = Part { parser, name: reader.name }
  loop {
    part.add_line(reader.read_line() else return take part.parser)
    stripes = part.parser.stripe_reader() else continue
    part = if file is some(regular) and reader.size() is some(size) and size > reader.position() {
      read_ranges(part, stripes, regular, reader.position(), size)
    } else {
      read_stream(part, stripes, reader)
    }

    return part.finish()
  }
}

fn read_ranges(take part: Part, stripes: StripeReader, file: io.File, from: Int, to: Int) -> Part {
  starts = List.filled_by((to - from).ceil_div(piece_size), piece => from + piece * piece_size)
  cores.fold(
    starts,
    :in_order,
    part,
    start => {
      // The file has become shorter if this fails.
      bytes = file.read_exact(start, min(piece_size, to - start)) else fail file.error(:busy)
      stripes.read(bytes)
    },
    (edit so_far, take piece) => so_far.add(piece),
  )
}

fn read_stream(take part: Part, stripes: StripeReader, take reader: io.Reader) -> Part {
  (whole, _) = cores.fold_stream(
    reader,
    (edit source) => source.next(),
    :in_order,
    part,
    bytes => stripes.read(bytes),
    (edit so_far, take piece) => so_far.add(piece),
  )

  whole
}

// One file of the scenario, as far as it's been read.
type Part { parser: Parser, name: Text, lines: Int = 0, unfinished: List<u8> = [] }

fn Part.add_line(edit self, line: [u8]) {
  @lines += 1
  @parser.add_line(line) catch e { fail Invalid { message: "{@name}:{@lines}: {e.message}" } }
}

fn Part.add(edit self, piece: Piece) {
  var added = 0
  for other in piece.other_lines {
    @lines += @parser.add_stripes(piece.racks[added..other.racks_before])
    added = other.racks_before
    @add_line(if @unfinished.is_empty() { other.text } else { @unfinished.take() + other.text })
  }

  @lines += @parser.add_stripes(piece.racks[added..])
  @unfinished.extend(piece.unfinished)
}

fn Part.finish(take self) -> Parser {
  @add_line(@unfinished.take())
  take @parser
}
