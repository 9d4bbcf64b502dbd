// A simulated machine for the tests of the whole program. A record's data is the two results that
// the commands give for it: "ID, assay, FAST, REFERENCE".
import io
import json
import tasks
import server/scenarios { CommandResult, read_file, run_command, write_file }
import ../folder
import ../history { Header }
import ../lots { Row }
import ./plans { Plan }

pub const options = "--plan plan --out out --fast fast --reference reference"

// These commands keep a list of their starts, and can give a different result on each try.
pub const flaky_options = "--plan plan --out out --fast fast-flaky --reference reference-flaky"

// The two commands. They exit with 9 at a result of "crash", take an hour over one of "slow", and
// print nothing for one of "skip". For "shifted" they print an empty column, and then 101.
pub fn shell() -> u8 {
  command = "{Env.args().last() else panic("sh is given a command")}"
  if command == "reference-that-gives-up" and next_lot_has_note() { return 9 }
  calculate(command) catch _ { 1 }
}

fn next_lot_has_note() -> Bool {
  names = io.list_names("out") catch e { panic("the release folder can't be listed: {e}") }
  next_lot = names.count(name => name.starts_with("lot-")) + 1
  names.has("mismatch-{next_lot.zero_pad(6)}.json")
}

fn calculate(command: Str) -> u8 {
  column = if command.starts_with("reference") { 3 } else { 2 }

  // This keeps a byte-order mark at the start, as `cut` and `awk` do and `lines` doesn't.
  input = io.read_stdin().utf8_lossy()
  lines = input.trim_suffix("\n").split('\n').list()
  this_try = if command.strip_suffix("-flaky") is some(role) {
    note_start("{role} {lines.map(line => line.cut('\t').0).join(" ")}")
  } else {
    1
  }

  stumbles = command.ends_with("-that-stumbles") and note_start("{command} {lines.join(" ")}") == 1
  for line in lines {
    fields = line.split('\t').list()
    by_try = fields[column].split(',').list()
    is_garbled = stumbles and fields[4].starts_with("garbled")
    answer = if is_garbled { "ERROR" } else { by_try[min(this_try, by_try.size) - 1] }
    if answer == "crash" { return 9 }
    if answer == "skip" { continue }
    if answer == "obstruct" { obstruct_first_note() }
    if tasks.sleep(if answer == "slow" { 1h } else { 10ms }) is not :woke { return 1 }
    io.write_stdout("{fields[0]}\t{answer.replace("shifted", "\t101")}\n")
  }

  if stumbles { 9 } else { 0 }
}

// Returns how many starts like this one there have now been.
fn note_start(start: Str) -> Int {
  io.append_lines("starts", "{start}\n")
  io.read_text("starts").lines().count(line => line == start)
}

// Each start of a flaky command so far, as in "fast s1 s2".
pub fn starts() -> List<Text> { (read_file("starts") else "").lines().map(line => "{line}") }

// Makes a save of the first lot's mismatch wait until this command is stopped.
fn obstruct_first_note() {
  path: Path = "out/mismatch-000001.json"
  io.save_with(path, _ => {
    _ = tasks.sleep(1h)
    fail io.error(path, :busy)
  })
}

// Each word is a record: "100" if both commands give that, or "100/101" for fast and reference.
// It's an assay unless it names its test, as "water=0.3" does. Ids begin with `prefix`. A result
// such as "crash,100" has what a flaky command gives on each try, and its last stands for all the
// rest.
pub fn records(words: Str, prefix: Str = "s") -> Text {
  var text = ""
  for at, word in words.words().list() {
    (name, results) = if word.cut('=') is (named, some(rest)) {
      (named, rest)
    } else {
      ("assay", word)
    }

    (fast, reference) = results.cut('/')
    text.add("{prefix}{at + 1}\t{name}\t{fast}\t{reference else fast}\n")
  }

  text
}

pub fn use_plan(plan: Plan) { write_file("plan", plan.text()) }

pub fn check(words: Str, more_options: Str = "") -> CommandResult {
  write_file("in", records(words))
  run_command("{options} {more_options} in")
}

pub fn check_flaky(words: Str, more_options: Str) -> CommandResult {
  write_file("in", records(words))
  run_command("{flaky_options} {more_options} in")
}

// Releases these lots from an input whose ids begin with its name, and returns what's printed.
pub fn printed_for(name: Str, lots: [Str]) -> List<Text> {
  write_file(name, records(lots.join(" "), name))
  ended = run_command("{options} {name}")
  expect ended.exit_code == 0
  ended.stdout.lines().map(line => "{line}")
}

pub data Released { header: Header, rows: List<Row> }

pub fn released() -> List<Released> {
  var all = List<Released>()
  while read_file("out/{folder.lot_file(all.size + 1)}") is some(text) {
    lines = text.lines()
    all.push(Released {
      header: json.decode<Header>(lines[0]),
      rows: lines[1..].map(line => json.decode<Row>(line)),
    })
  }

  all
}

// The released results, with a star on those of the reference command and a bar between lots.
pub fn results() -> Text {
  released()
    .map(lot => {
      lot.rows
        .map(row => if row.source is :reference { "{row.result}*" } else { row.result })
        .join(" ")
    })
    .join(" | ")
}
