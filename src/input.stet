// Reads the input one lot at a time, so that memory doesn't grow with its length.
import codec
import io
import sha256
import streams
import system
import ./problem { Problem }

pub data Line { number: Int, bytes: List<u8> }

pub type Input { reader: io.Reader, lines: streams.LineReader }

const byte_order_mark: [u8] = [0xef, 0xbb, 0xbf]

// Reads standard input if there's no path.
pub fn Input.open(path: Path?) -> Input {
  Input { reader: io.reader_or_stdin(path), lines: streams.LineReader.new(system.no_limit) }
}

// Returns the next `count` lines that aren't empty, or fewer at the end of the input.
pub fn Input.next_lines(edit self, count: Int) -> List<Line> {
  var lines = List<Line>()
  while lines.size < count and @advance() {
    number = @lines.number

    // A record whose writer died partway could still look like a record, with other data.
    if not @lines.line_with_ending().ends_with("\n") {
      fail Problem { message: "line {number} doesn't end with a newline, so it may be incomplete" }
    }

    whole = @lines.line()
    bytes = if number == 1 { whole.strip_prefix(byte_order_mark) else whole } else { whole }
    if not bytes.is_empty() { lines.push(Line { number, bytes }) }
  }

  lines
}

fn Input.advance(edit self) -> Bool {
  @lines.next(() => @reader.next()) catch streams.LineTooLong(_) { panic("lines have no limit") }
}

// The SHA-256 of the lines, each followed by a line feed.
pub fn digest(lines: [Line]) -> Text {
  var hash = sha256.Sha256.new()
  for line in lines {
    hash.add(line.bytes)
    hash.add("\n")
  }

  codec.hex(hash.digest())
}
