// Works out every line of a release folder from the words of README.md and NOTES.md, with none of
// the program's code or types.
import codec
import sha256
import ./generated_runs { Method, Plan, Record, Run }

// A lot that had a mismatch, and wasn't released.
data Held { input: Text, size: Int }

data Contents { input: Text, records: List<Record> }

pub type Auditor {
  pub readonly lots: List<List<Text>> = [],
  contents: List<Contents> = [],
  released_by_input: Map<Text, Int> = Map(),
  held: Held? = none,
  sample_size: Int = 0,
  clean_lots: Int = 0,
}

pub fn Auditor.new() -> Auditor { Auditor {} }

// Adds the lots that the run should release, and returns the code that it should exit with.
pub fn Auditor.follow(edit self, run: Run) -> Int {
  if @held is some(held) and held.input != run.input { return 1 }
  loop {
    rest = run.records[(@released_by_input.get(run.input) else 0)..]
    if rest.is_empty() { return 0 }
    if not @release(run, rest.first_items(@held?.size else run.plan.lot_size)) { return 1 }
  }
}

// Returns false if the lot is held or refused.
fn Auditor.release(edit self, run: Run, records: [Record]) -> Bool {
  is_repeat = @contents.any(earlier => earlier.input != run.input and earlier.records == records)
  if is_repeat and @held is none { return false }

  plan = run.plan
  lot = @lots.size + 1
  sample_size = max(@sample_size, plan.sample_sizes[0])
  ranks = List.filled_by(records.size, at => hash("{plan.seed}:{lot}:{at + 1}"))
  var checks = List<List<Text>>(), has_mismatch = @held is not none
  for at, record in records {
    method = plan.methods[record.method]
    checks.push(spot_checks(method, record, ranks.count(rank => rank < ranks[at]) < sample_size))
    if not checks[at].is_empty() and not agrees(method, record) { has_mismatch = true }
  }

  asks_again = @held is not none or (has_mismatch and checks.any(reasons => reasons.is_empty()))
  if asks_again and run.gives_up {
    @held = Held { input: run.input, size: records.size }
    return false
  }

  @held = none
  @released_by_input.get_or_insert(run.input, 0) += records.size
  @sample_size = sample_size
  inspection = @inspection()
  if has_mismatch or records.size >= sample_size or records.size == plan.lot_size {
    @count_lot(plan, has_mismatch)
  }

  var lines: List<Text> = [
    object([
      ("lot", "{lot}"),
      ("input", quoted(run.input)),
      ("records", "{records.size}"),
      ("records_sha256", quoted(hash(generated_runs.input_text(records)))),
      ("plan_sha256", quoted(hash(plan.text()))),
      ("seed", "{plan.seed}"),
      ("fast_command", quoted("fast")),
      ("reference_command", quoted(run.reference_command())),
      ("inspection", inspection),
      ("outcome", quoted(if has_mismatch { "mismatch" } else { "clean" })),
      ("next_inspection", @inspection()),
    ]),
  ]
  for at, record in records {
    if has_mismatch { checks[at].push("whole_lot") }
    lines.push(row(plan.methods[record.method], record, checks[at]))
  }

  @lots.push(lines)
  @contents.push(Contents { input: run.input, records })
  true
}

fn Auditor.count_lot(edit self, plan: Plan, has_mismatch: Bool) {
  now = @sample_size
  @clean_lots = if has_mismatch { 0 } else { @clean_lots + 1 }
  if has_mismatch {
    @sample_size = plan.sample_sizes.first_where(size => size > now) else now
  }

  if @clean_lots >= plan.clean_lots_to_ease {
    @sample_size = plan.sample_sizes.last_where(size => size < now) else now
    @clean_lots = 0
  }
}

fn Auditor.inspection(self) -> Text {
  object([("sample_size", "{@sample_size}"), ("clean_lots", "{@clean_lots}")])
}

fn spot_checks(method: Method, record: Record, is_sampled: Bool) -> List<Text> {
  var checks = List<Text>()
  if is_sampled { checks.push("sampled") }
  if record.fast is none { checks.push("not_a_number") }
  if record.fast is some(fast) {
    if is_near(method, fast) { checks.push("near_limit") }
    if verdict(method, fast) != (false, false) { checks.push("outside_limit") }
  }

  checks
}

fn is_near(method: Method, value: Int) -> Bool {
  [method.low, method.high].any(limit => limit is some(at) and (value - at).abs() <= method.margin)
}

fn agrees(method: Method, record: Record) -> Bool {
  (some(fast), some(reference)) =
    (record.fast, record.reference) else return record.fast == record.reference
  (fast - reference).abs() <= method.tolerance
    and verdict(method, fast) == verdict(method, reference)
}

fn verdict(method: Method, value: Int) -> (Bool, Bool) {
  (method.low is some(low) and value < low, method.high is some(high) and value > high)
}

fn row(method: Method, record: Record, checks: [Text]) -> Text {
  is_checked = not checks.is_empty()
  var fields: List<(Text, Text)> = [
    ("line", "{record.line}"),
    ("id", quoted(record.id())),
    ("test", quoted(method.name)),
    ("result", quoted(if is_checked { record.reference_text() } else { record.fast_text() })),
    ("source", quoted(if is_checked { "reference" } else { "fast" })),
    ("checks", "[{checks.map(check => quoted(check)).join(",")}]"),
  ]
  if is_checked { fields.push(("agreed", "{agrees(method, record)}")) }
  object(fields)
}

fn object(fields: [(Text, Text)]) -> Text {
  "\{{fields.map(((name, value)) => "{quoted(name)}:{value}").join(",")}\}"
}

fn quoted(text: Str) -> Text { "\"{text}\"" }
fn hash(text: Str) -> Text { codec.hex(sha256.sha256(text)) }
