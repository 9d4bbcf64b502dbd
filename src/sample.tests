import ./inspection { Inspection }

fn positions(seed: Int, lot: Int, lot_size: Size, sample_size: Size) -> List<Int> {
  sampled = draw(seed, lot, lot_size, sample_size)
  List.filled_by(lot_size, at => at + 1).filter(position => sampled[position - 1])
}

// These were worked out with Python's hashlib.
test "the sample follows the published rule" {
  expect positions(42, 1, 100, 5) == [4, 7, 36, 47, 99]
  expect positions(42, 2, 100, 5) == [13, 30, 70, 77, 84]
  expect positions(43, 1, 100, 5) == [4, 45, 48, 77, 78]
}

test "a lot that's smaller than the sample is checked in full" {
  expect positions(42, 1, 3, 5) == [1, 2, 3]
}

test "every position is sampled about as often as the others" {
  var times = List.filled(10, 0)
  for lot in 1..=2000 {
    for position in positions(42, lot, 10, 2) { times[position - 1] += 1 }
  }

  expect times.all(count => 340 <= count <= 460)
}

// Each letter is a record's test, and those that their test's sample takes become capitals.
fn drawn_by_test(letters: Str, sizes: [(Text, Int)]) -> Text {
  tests = List.filled_by(letters.size, at => letters[at..at + 1])
  watched =
    Map.of(sizes, ((name, sample_size)) => (name, Inspection { sample_size, clean_lots: 0 }))
  sampled = draw_by_test(42, 5, tests, watched)
  List
    .filled_by(tests.size, at => if sampled[at] { tests[at].upper_ascii() } else { tests[at] })
    .join("")
}

// By Python's hashlib, this lot's records rank in the order 52418763.
test "a watched test's sample is its lowest ranked records, or all if there are fewer" {
  expect drawn_by_test("aaaaaaaa", [("a", 3)]) == "aAaAAaaa"
  expect drawn_by_test("awawzwaw", [("w", 2), ("z", 3), ("q", 1)]) == "aWaWZwaw"
  expect drawn_by_test("awawzwaw", []) == "awawzwaw"
}
