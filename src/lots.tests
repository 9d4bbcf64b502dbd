import ./limits { Limits }
import ./numbers

// The first record is sampled, and results from 9 to 11 are near the limit.
fn lot_of(fast: [Str], is_disputed: Bool = false, test_sample: [Int] = []) -> Lot {
  one = numbers.parse("1") else panic("that's a number")
  limits = Limits { low: none, high: 10 * one, margin: one, tolerance: 0 }
  Lot.new(
    List.filled_by(fast.size, at => Record {
      line: at + 1,
      id: "s{at}",
      test: "water",
      limits,
      text: "",
    }),
    fast.map(text => Reading.new(text)),
    List.filled_by(fast.size, at => at == 0),
    List.filled_by(fast.size, at => test_sample.has(at)),
    is_disputed,
  )
}

fn answer(edit lot: Lot, reference: [Str]) {
  for at in lot.unchecked() {
    lot.add_reference(at, Answer { reading: Reading.new(reference[at]) })
  }
}

fn summary(release: Release) -> List<Text> {
  release.rows.map(
    row => "{row.result} {row.source.name} {row.checks.map(check => check.name).join("+")}"
  )
}

test "a clean lot is held until its sample and its results near or past a limit are checked" {
  var lot = lot_of(["1", "2", "9", "ND", "50"])
  expect lot.unchecked() == [0, 2, 3, 4] and lot.release() is none

  answer(edit lot, ["1.0", "", "9.0", "ND", "50.0"])
  release = lot.release() else panic("the checks are complete")
  expect release.outcome == :clean and lot.unchecked().is_empty()
  expect summary(release) == [
    "1.0 reference sampled",
    "2 fast ",
    "9.0 reference near_limit",
    "ND reference not_a_number",
    "50.0 reference outside_limit",
  ]
}

test "a mismatch holds the lot until the reference command has done all of it" {
  var lot = lot_of(["1", "2", "9", "4"])
  answer(edit lot, ["1", "", "9.5", ""])
  expect lot.unchecked() == [1, 3] and lot.release() is none

  answer(edit lot, ["", "2.0", "", "5"])
  release = lot.release() else panic("the checks are complete")
  expect release.outcome == :mismatch
  expect release.rows.map(row => row.agreed) == [true, true, false, false]
  expect summary(release) == [
    "1 reference sampled+whole_lot",
    "2.0 reference whole_lot",
    "9.5 reference near_limit+whole_lot",
    "5 reference whole_lot",
  ]
}

test "a result has every reason that applies, in a fixed order" {
  var lot = lot_of(["10.5", "10", "ND"])
  answer(edit lot, ["10.5", "10", "1"])
  expect summary(lot.release() else panic("the checks are complete")) == [
    "10.5 reference sampled+near_limit+outside_limit+whole_lot",
    "10 reference near_limit+whole_lot",
    "1 reference not_a_number+whole_lot",
  ]
}

test "a lot is held until its tests' own samples are checked, and those can find a mismatch" {
  var lot = lot_of(["9", "2", "3"], test_sample: [0, 2])
  expect lot.unchecked() == [0, 2]

  answer(edit lot, ["9", "", "4"])
  answer(edit lot, ["", "2", ""])
  release = lot.release() else panic("the checks are complete")
  expect release.evidence.about("water")
    == Findings { records: 3, checked: 3, disagreed: 1, has_checked_number: true }
  expect summary(release) == [
    "9 reference sampled+test_sampled+near_limit+whole_lot",
    "2 reference whole_lot",
    "4 reference test_sampled+whole_lot",
  ]
}

test "a mismatch from an earlier run counts even if the commands now agree" {
  var lot = lot_of(["1", "2"], is_disputed: true)
  answer(edit lot, ["1", "2.0"])
  release = lot.release() else panic("the checks are complete")
  expect release.outcome == :mismatch and release.rows[1].result == "2.0"
  expect release.evidence.about("water").is_disputed
    and not release.evidence.about("pH").is_disputed
}

test "a disagreement in a failed try counts, even if the try that succeeded agrees" {
  var lot = lot_of(["1", "2"])
  lot.add_reference(0, Answer { reading: Reading.new("1.0"), is_disputed: true })
  expect lot.unchecked() == [1] and lot.release() is none

  answer(edit lot, ["", "2.0"])
  release = lot.release() else panic("the checks are complete")
  expect release.outcome == :mismatch and release.evidence.about("water").is_disputed
  expect summary(release) == ["1.0 reference sampled+whole_lot", "2.0 reference whole_lot"]
  expect release.rows.map(row => row.agreed) == [true, true]
}
