// Reads the input one lot at a time, so that memory doesn't grow with its length.
import codec
import io
import sha256
import streams
import system
import ./problem { Problem }

pub data Line { number: Int, bytes: List<u8> }

// `file` is none if standard input can only be read in order. `opened` is how the input looked
// before any of it was read.
pub type Input { file: io.File?, opened: io.Stat?, reader: io.Reader, lines: streams.LineReader }

const byte_order_mark: [u8] = [0xef, 0xbb, 0xbf]

// Reads standard input if there's no path.
pub fn Input.open(path: Path?) -> Input {
  file = if path is some(named) { io.open(named) } else { io.open_stdin() }
  opened = stat_of(file)
  reader = if file is some(open) { open.reader() } else { io.stdin() }
  Input { file, opened, reader, lines: streams.LineReader.new(system.no_limit) }
}

// Returns none unless the input is a regular file. It looks at the file that's open, whatever has
// its name now. That can be one even with no `file`, as when a script has read its first line.
fn stat_of(file: io.File?) -> io.Stat? {
  stat = try (if file is some(open) { open.stat() } else { io.stat("/dev/stdin") })
  if stat.kind is :file { stat } else { none }
}

// Returns the next `count` lines that aren't empty, or fewer at the end of the input.
pub fn Input.next_lines(edit self, count: Int) -> List<Line> {
  // Nothing that was read is used, even the input's end, until it's seen not to have changed since.
  claim if succeeds {
    after Input.read_lines returned _ { Input.has_changed returned false }
  }

  claim if succeeds { Input.has_changed never returned true }
  claim never uses io.Reader.next except [Input.read_lines]

  // A change can also make a read fail, or cut a line short, and is then the reason to give.
  lines = @read_lines(count) catch e {
    @refuse_change()
    fail e
  }

  @refuse_change()
  lines
}

fn Input.refuse_change(self) {
  if @has_changed() { fail Problem { message: "the input changed" } }
}

fn Input.has_changed(self) -> Bool { @opened is not none and stat_of(@file) != @opened }

fn Input.read_lines(edit self, count: Int) -> List<Line> {
  var lines = List<Line>()
  while lines.size < count and @advance() {
    number = @lines.number

    // A record whose writer died partway could still look like a record, with other data.
    if not @lines.line_with_ending().ends_with("\n") {
      fail Problem { message: "line {number} doesn't end with a newline, so it may be incomplete" }
    }

    whole = @lines.line()
    bytes = if number == 1 { whole.strip_prefix(byte_order_mark) else whole } else { whole }
    if not bytes.is_empty() { lines.push(Line { number, bytes }) }
  }

  lines
}

fn Input.advance(edit self) -> Bool {
  @lines.next(() => @reader.next()) catch streams.LineTooLong(_) { panic("lines have no limit") }
}

// The SHA-256 of the lines, each followed by a line feed.
pub fn digest(lines: [Line]) -> Text {
  var hash = sha256.Sha256.new()
  for line in lines {
    hash.add(line.bytes)
    hash.add("\n")
  }

  codec.hex(hash.digest())
}
