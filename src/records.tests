fn record(line: Int, text: [u8]) -> Record {
  parse(line, text, Map.of_pairs([
    ("pH", Limits { low: none, high: none, margin: 0, tolerance: 0 }),
  ]))
}

fn answers(output: [u8]) -> Text {
  asked = [record(1, "a\tpH"), record(2, "b\tpH")]
  readings = parse_answers(asked, output) catch e { return e.message }
  readings.map(reading => reading.text).join("|")
}

test "a record is passed on just as it came" {
  records = [record(1, "S 1\tpH\t 7.0\t\"x\" "), record(2, "é\tpH")]
  expect records[0].id == "S 1" and records[0].test == "pH"
  expect to_lines(records) == "S 1\tpH\t 7.0\t\"x\" \né\tpH\n"
}

test "a record needs an id and a test that's in the plan" {
  expect record(3, each("a", "a\t", "\tpH", "a pH 7")) fails Problem {
    message: "line 3 doesn't begin with an id, a tab and a test",
  }

  expect record(3, "a\tph") fails Problem { message: `line 3: the plan has no test "ph"` }
  expect record(3, "a\tpH\t7\rb\tpH") fails Problem {
    message: "line 3 has a carriage return inside it",
  }

  expect record(3, [0xff]) fails Problem { message: "line 3 isn't UTF-8" }
}

test "answers are read in order" {
  expect answers(each("a\t7.0\nb\t< LOQ\n", "a\t  7.0\r\nb\t< LOQ\r\n")) == "7.0|< LOQ"
}

test "105.3 isn't read as 105 when the output is cut short" {
  expect answers("a\t7.0\nb\t105")
    == "its output doesn't end with a newline, so it may be incomplete"
}

test "a command may begin its output with a byte-order mark" {
  expect answers("\u{feff}a\t1\nb\t2\n") == "1|2"
}

test "a command may drop a byte-order mark that begins its input" {
  expect parse_answers([record(4, "\u{feff}a\tpH")], "a\t1\n")[0].text == "1"
}

fn any_marks() -> Text { "\u{feff}".repeat(each(0..3)) }

test "byte-order marks never decide whether an answer is its record's" {
  (a, b, first, second) = (any_marks(), any_marks(), any_marks(), any_marks())
  asked = [record(1, "{a}a\tpH"), record(2, "{b}b\tpH")]
  readings = parse_answers(asked, "{first}a\t1\n{second}b\t2\n")
  expect readings.map(reading => reading.text) == ["1", "2"]
  expect parse_answers(asked, "{first}b\t2\n{second}a\t1\n") fails Problem { .. }
}

test "answers that don't line up with their records are refused" {
  expect answers("") == "it gave 0 answers for 2 records"
  expect answers("a\t1\n") == "it gave 1 answer for 2 records"
  expect answers("a\t1\nb\t2\nc\t3\n") == "it gave 3 answers for 2 records"
  expect answers(each("b\t2\na\t1\n", "1\n2\n", "a\t\nb\t2\n", "a\t1\tmg\nb\t2\n"))
    == `its answer for line 1 isn't the id "a", a tab and one result`
  expect answers([0xff, '\n']) == "its output isn't UTF-8"
}

test "a failed command's answers are its finished lines that have the right id" {
  asked = [record(1, "a\tpH"), record(2, "b\tpH")]
  (output, expected) = each(
    ("", ""),
    ("\u{feff}a\t1\r\nb\t10", "1"),
    ("no licence\nb\t2\nc\t3\n", "-|2"),
    ("b\t2\na\t1\n", "-|-"),
  )

  expect finished_answers(asked, output).map(answer => answer?.text else "-").join("|") == expected
}

// Each is a column, and what it holds.
fn any_column() -> (Str, Str) { each(("", ""), ("  ", ""), ("7", "7"), (" < LOQ ", "< LOQ")) }

test "a result is the second column, and the only one after the id that isn't blank" {
  columns = List.filled_by(each(1..=3), _ => any_column())
  output = "a\t{columns.map(column => column.0).join("\t")}{each("\n", "\r\n")}"
  is_good = columns[0].1 != "" and columns[1..].all(column => column.1 == "")
  expected = if is_good { columns[0].1 } else { "-" }

  asked = [record(1, "a\tpH")]
  expect (parse_answers(asked, output)[0].text catch _ { "-" }) == expected
  expect finished_answers(asked, output).map(answer => answer?.text else "-") == [expected]
}
