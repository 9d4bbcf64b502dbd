import system { FakeDisk }

with Fs, Disk, FileInfo, FileControl = FakeDisk.new()

fn input_of(contents: [u8]) -> Input {
  Fs.files["in"] = contents
  Input.open("in")
}

fn Input.show_next(edit self, count: Int) -> Text {
  @next_lines(count).map(line => "{line.number}:{line.bytes.utf8_lossy()}").join(" ")
}

test "lines come in lots, without empty lines, line endings or a byte-order mark" {
  var input = input_of(concat([byte_order_mark, "a\r\n\nb\nc\n\n"]))
  expect input.show_next(2) == "1:a 3:b"
  expect input.show_next(2) == "4:c"
  expect input.show_next(2) == ""
}

test "a last line that may have been cut short is refused" {
  var input = input_of("a\nb")
  expect input.show_next(1) == "1:a"
  expect input.show_next(1) fails Problem {
    message: "line 2 doesn't end with a newline, so it may be incomplete",
  }
}

test "the digest is what sha256sum prints" {
  var input = input_of("a\nb\n")
  expect digest(input.next_lines(2))
    == "911169ddaaf146aff539f58c26c489af3b892dff0fe283c1c264c65ae5aa59a2"
}
