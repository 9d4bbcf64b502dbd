// Makes up a series of runs on one folder, for the model in auditor.tests.
import random { Rng }
import ./plans { Method, Plan }

// `method` is an index into the plan's. A result of none is printed as "ND". If `is_garbled`, a
// command that stumbles prints "ERROR" for it in the try that fails.
pub data Record { line: Int, method: Int, fast: Int?, reference: Int?, is_garbled: Bool }

// `records` is the whole input, including any that earlier runs released. If `gives_up`, the
// reference command fails once a mismatch is saved. If `stumbles`, both commands fail at the end of
// their first try for each group, and the run has a retry.
pub data Run {
  plan: Plan,
  input: Text,
  records: List<Record>,
  jobs: Int,
  gives_up: Bool = false,
  stumbles: Bool = false,
}

const method_names: List<Text> = ["assay", "water", "pH"]

// Each run adds some records to one of two inputs, and some change the plan first. Some are
// followed by a run on a copy of their input. In some, few of the results are numbers, or none.
pub fn from_seed(seed: u64) -> List<Run> {
  var rng = random.new(seed), inputs = Map<Text, List<Record>>(), runs = List<Run>()
  var plan = make_plan(edit rng)
  for _ in 0..6 {
    if rng.below(4) == 0 { plan = make_plan(edit rng) }
    input = if rng.below(3) == 0 { "b" } else { "a" }
    edit records = inputs.get_or_insert(input, [])
    percent_wrong = 20 * rng.below(3)
    percent_words = if rng.below(4) == 0 { 70 + 30 * rng.below(2) } else { 7 }
    for _ in 0..rng.below(16) {
      records.push(make_record(edit rng, records.size + 1, percent_wrong, percent_words))
    }

    gives_up = rng.below(4) == 0
    stumbles = not gives_up and rng.below(3) == 0
    runs.push(Run { plan, input, records, jobs: 1 + rng.below(4), gives_up, stumbles })
    if rng.below(4) == 0 {
      runs.push(Run { plan, input: "copy-of-{input}", records, jobs: 1 })
    }
  }

  runs
}

fn make_plan(edit rng: Rng) -> Plan {
  var sample_sizes = List<Int>(), size = 0
  for _ in 0..2 + rng.below(3) {
    size += 1 + rng.below(2)
    sample_sizes.push(size)
  }

  lot_size = size + rng.below(3)
  Plan {
    seed: rng.below(200) - 100,
    lot_size,
    sample_sizes,
    clean_lots_to_ease: 1 + rng.below(3),
    methods: method_names.map(name => make_method(edit rng, name, lot_size)),
  }
}

// The numbers are small and whole, so that results often fall exactly on a limit or a margin.
fn make_method(edit rng: Rng, name: Str, lot_size: Int) -> Method {
  first = if rng.below(4) == 0 { 2 } else { 1 }
  sizes = [first, first + 1, first + 3].filter(size => size <= lot_size)
  low = rng.below(16) - 10
  high = low + rng.below(30)
  Method {
    name,
    low: if rng.below(4) == 0 { none } else { F64(low) },
    high: if rng.below(4) == 0 { none } else { F64(high) },
    margin: F64(rng.below(3)),
    tolerance: F64(rng.below(4)),
    sample_sizes: if sizes.size >= 2 and rng.below(2) == 0 { sizes } else { [] },
  }
}

fn make_record(edit rng: Rng, line: Int, percent_wrong: Int, percent_words: Int) -> Record {
  method = rng.below(method_names.size)
  value = rng.below(30) - 10
  fast = number_or_word(edit rng, value, percent_words)
  is_wrong = rng.below(100) < percent_wrong
  error = rng.below(9) - 4
  Record {
    line,
    method,
    fast,
    reference: if is_wrong { number_or_word(edit rng, value + error, percent_words) } else { fast },
    is_garbled: rng.below(8) == 0,
  }
}

fn number_or_word(edit rng: Rng, value: Int, percent_words: Int) -> Int? {
  if rng.below(100) < percent_words { none } else { value }
}

// Ids repeat, as they would for several tests of one sample.
pub fn Record.id(self) -> Text { "s{@line / 2}" }

// Each record and command spells a number its own way, so a result in the wrong place shows.
pub fn Record.fast_text(self) -> Text { spell(@fast, 2 * @line) }
pub fn Record.reference_text(self) -> Text { spell(@reference, 2 * @line + 1) }

fn spell(value: Int?, zeros: Int) -> Text {
  if value is some(number) { "{number}.{"0".repeat(zeros)}" } else { "ND" }
}

pub fn input_text(records: [Record]) -> Text {
  var text = ""
  for record in records {
    note = "{if record.is_garbled { "garbled" } else { "plain" }} {record.line}"
    results = "{record.fast_text()}\t{record.reference_text()}"
    text.add("{record.id()}\t{method_names[record.method]}\t{results}\t{note}\n")
  }

  text
}

pub fn Run.fast_command(self) -> Str {
  if @stumbles { "fast-that-stumbles" } else { "fast" }
}

pub fn Run.reference_command(self) -> Str {
  if @gives_up { return "reference-that-gives-up" }
  if @stumbles { "reference-that-stumbles" } else { "reference" }
}
