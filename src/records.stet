// The lines that go to a command, and those that come back. A record is "ID<tab>TEST", perhaps
// followed by a tab and data that only the commands understand. An answer is "ID<tab>RESULT".
import json
import ./limits { Limits, Reading }
import ./problem { Problem }

// `line` is the record's line number in the input, and `text` is that whole line.
pub data Record { line: Int, id: Text, test: Text, limits: Limits, text: Text }

pub fn parse(line: Int, bytes: [u8], tests: Map<Text, Limits>) -> Record {
  claim if succeeds { result.is_read_from(line, bytes, tests) }

  text = bytes.utf8() else fail Problem { message: "line {line} isn't UTF-8" }

  // Some commands would take a carriage return for the end of a record.
  if text.has('\r') {
    fail Problem { message: "line {line} has a carriage return inside it" }
  }

  (id, after_id) = text.cut('\t')
  (test_name, _) = (after_id else "").cut('\t')
  if id.is_empty() or test_name.is_empty() {
    fail Problem { message: "line {line} doesn't begin with an id, a tab and a test" }
  }

  limits = tests.get(test_name)
    else fail Problem { message: "line {line}: the plan has no test {json.quote(test_name)}" }
  Record { line, id, test: test_name, limits, text }
}

pub fn to_lines(records: [Record]) -> Text {
  claim result.bytes == records.flat_map(record => record.text.bytes + ['\n'])

  var lines = ""
  for record in records { lines.add("{record.text}\n") }
  lines
}

// Every answer has to repeat its record's id, so that a command that drops, adds or reorders lines
// can't give one record another's result.
pub fn parse_answers(records: [Record], output: [u8]) -> List<Reading> {
  claim if succeeds { result.size == records.size }
  claim if succeeds { are_answers(result, records, output) }

  // No answer is taken from a line that the command didn't finish.
  claim if succeeds and output.last() is some(last) { last == '\n' }

  // A shell line such as `calc | tee log` exits with 0 even if calc dies partway through an answer.
  if not output.is_empty() and not output.ends_with("\n") {
    fail Problem { message: "its output doesn't end with a newline, so it may be incomplete" }
  }

  text = output.utf8() else fail Problem { message: "its output isn't UTF-8" }
  lines = text.lines()
  if lines.size != records.size {
    given = lines.size.with_noun("answer", "answers")
    fail Problem { message: "it gave {given} for {records.size.with_noun("record", "records")}" }
  }

  var readings = List<Reading>()
  for at, record in records { readings.push(parse_answer(record, lines[at])) }
  readings
}

// Returns what can be read from the output of a command that failed, as far as its last finished
// line. A line that isn't an answer for the record in its place gives none.
pub fn finished_answers(records: [Record], output: [u8]) -> List<Reading?> {
  var answers = List<Reading?>(), rest = output
  for record in records {
    (line, some(after)) = rest.cut('\n') else break
    answers.push(parse_answer(record, line.utf8_lossy()) catch _ { none })
    rest = after
  }

  answers
}

fn parse_answer(record: Record, answer: Str) -> Reading {
  claim if succeeds { is_answer(result, record, answer.bytes) }

  (id, after_id) = answer.cut('\t')
  (column, after_column) = (after_id else "").cut('\t')
  value = column.trim()
  has_more = not (after_column else "").trim().is_empty()
  if not is_same_id(id, record.id) or value.is_empty() or has_more {
    expected = "the id {json.quote(record.id)}, a tab and one result"
    fail Problem { message: "its answer for line {record.line} isn't {expected}" }
  }

  Reading.new(value)
}

// Commands add and drop byte-order marks, and an id has one where two exported files were joined.
fn is_same_id(a: [u8], b: [u8]) -> Bool {
  a == b or a.replace("\u{feff}", "") == b.replace("\u{feff}", "")
}

// The record is that line of the input, and has the limits of the test that the line names.
pub spec fn Record.is_read_from(self, line: Int, bytes: [u8], tests: Map<Text, Limits>) -> Bool {
  (id, after_id) = bytes.cut('\t')
  @line == line
    and @text.bytes == bytes
    and @id.bytes == id
    and after_id is some(rest)
    and @test.bytes == rest.cut('\t').0
    and tests.get(@test) == @limits
}

// The output has a line for each record, in order, and each reading is from its own record's line.
pub spec fn are_answers(readings: [Reading], records: [Record], output: [u8]) -> Bool {
  output.utf8() is some(text)
    and text.lines().size == records.size
    and readings.size == records.size
    and every at, record in records { is_answer(readings[at], record, text.lines()[at].bytes) }
}

// The result is the second column, which isn't blank, and only white space follows it.
spec fn is_answer(reading: Reading, record: Record, answer: [u8]) -> Bool {
  (id, after_id) = answer.cut('\t')
  (column, after_column) = (after_id else []).cut('\t')
  id.replace("\u{feff}", "") == record.id.bytes.replace("\u{feff}", "")
    and reading.text.bytes == column.trim()
    and not reading.text.is_empty()
    and (if after_column is some(rest) { rest.trim().is_empty() })
}
