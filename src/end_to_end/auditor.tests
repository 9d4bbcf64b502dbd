// Works out every line of a release folder from the words of README.md and NOTES.md, with none of
// the program's code or types.
import codec
import sha256
import ./generated_runs { Record, Run }
import ./plans { Method, Plan }

// A lot that had a mismatch, and wasn't released.
data Note { input: Text, size: Int }

data Contents { input: Text, records: List<Record> }

data Watch { size: Int, clean_lots: Int }

// `test_lines` is what the latest run should have printed about watched tests.
pub type Auditor {
  pub readonly lots: List<List<Text>> = [],
  pub readonly test_lines: List<Text> = [],
  contents: List<Contents> = [],
  released_by_input: Map<Text, Int> = Map(),
  note: Note? = none,
  sample_size: Int = 0,
  clean_lots: Int = 0,
  watches: Map<Text, Watch> = Map(),
}

pub fn Auditor.new() -> Auditor { Auditor {} }

// Adds the lots that the run should release, and returns the code that it should exit with.
pub fn Auditor.follow(edit self, run: Run) -> Int {
  @test_lines.clear()
  if @note is some(note) and note.input != run.input { return 1 }
  loop {
    rest = run.records[(@released_by_input.get(run.input) else 0)..]
    if rest.is_empty() { return 0 }
    if not @release(run, rest.first_items(@note?.size else run.plan.lot_size)) { return 1 }
  }
}

// Returns false if the lot is held or refused.
fn Auditor.release(edit self, run: Run, records: [Record]) -> Bool {
  is_repeat = @contents.any(earlier => earlier.input != run.input and earlier.records == records)
  if is_repeat and @note is none { return false }

  plan = run.plan
  lot = @lots.size + 1
  sample_size = max(@sample_size, plan.sample_sizes[0])
  ranks = List.filled_by(records.size, at => hash("{plan.seed}:{lot}:{at + 1}"))
  watches = @watches_under(plan)
  has_note = @note is not none
  var checks = List<List<Text>>(), has_mismatch = has_note
  for at, record in records {
    method = plan.methods[record.method]
    lower = List.filled_by(records.size, other => other).filter(other => ranks[other] < ranks[at])
    lower_of_test = lower.count(other => records[other].method == record.method)
    is_test_sampled = watches.get(method.name) is some(watch) and lower_of_test < watch.size
    checks.push(spot_checks(method, record, lower.size < sample_size, is_test_sampled))
    if not checks[at].is_empty() and ever_disagrees(run, method, record) { has_mismatch = true }
  }

  asks_again = has_note or (has_mismatch and checks.any(reasons => reasons.is_empty()))
  if asks_again and run.gives_up {
    @note = Note { input: run.input, size: records.size }
    return false
  }

  @note = none
  @released_by_input.get_or_insert(run.input, 0) += records.size
  @sample_size = sample_size
  inspection = @inspection()
  is_large = records.size >= sample_size or records.size == plan.lot_size
  has_number =
    List.filled_by(records.size, at => at).any(at => is_compared(records[at], checks[at]))
  if has_mismatch or (is_large and has_number) { @count_lot(plan, has_mismatch) }

  if has_mismatch {
    for edit reasons in checks { reasons.push("whole_lot") }
  }

  @watches = watches
  @follow_tests(run, records, checks, has_mismatch, has_note)

  var first_line: List<(Text, Text)> = [
    ("lot", "{lot}"),
    ("input", quoted(run.input)),
    ("records", "{records.size}"),
    ("records_sha256", quoted(hash(generated_runs.input_text(records)))),
    ("plan_sha256", quoted(hash(plan.text()))),
    ("seed", "{plan.seed}"),
    ("fast_command", quoted(run.fast_command())),
    ("reference_command", quoted(run.reference_command())),
    ("inspection", inspection),
    ("outcome", quoted(if has_mismatch { "mismatch" } else { "clean" })),
    ("next_inspection", @inspection()),
  ]
  if not watches.is_empty() { first_line.push(("test_inspection", by_test(watches))) }
  if not @watches.is_empty() { first_line.push(("next_test_inspection", by_test(@watches))) }

  var lines: List<Text> = [object(first_line)]
  for at, record in records {
    lines.push(row(plan.methods[record.method], record, checks[at]))
  }

  @lots.push(lines)
  @contents.push(Contents { input: run.input, records })
  true
}

fn Auditor.count_lot(edit self, plan: Plan, has_mismatch: Bool) {
  now = @sample_size
  @clean_lots = if has_mismatch { 0 } else { @clean_lots + 1 }
  if has_mismatch {
    @sample_size = plan.sample_sizes.first_where(size => size > now) else now
  }

  if @clean_lots >= plan.clean_lots_to_ease {
    @sample_size = plan.sample_sizes.last_where(size => size < now) else now
    @clean_lots = 0
  }
}

fn Auditor.watches_under(self, plan: Plan) -> Map<Text, Watch> {
  var watches = copy @watches
  for method in plan.methods {
    first = method.sample_sizes.first() else continue
    edit watch = watches.get_or_insert(method.name, Watch { size: first, clean_lots: 0 })
    if first > watch.size { watch.size = first }
  }

  watches
}

fn Auditor.follow_tests(
  edit self,
  run: Run,
  records: [Record],
  checks: [List<Text>],
  has_mismatch: Bool,
  has_note: Bool,
) {
  plan = run.plan
  for method in plan.methods.sorted_by(method => method.name[..]) {
    watch = @watches.get(method.name) else continue
    own = List
      .filled_by(records.size, at => at)
      .filter(at => plan.methods[records[at].method] == method)
    checked = own.filter(at => not checks[at].is_empty())
    disagreed = checked.count(at => not agrees(method, records[at]))
    if has_mismatch {
      has_own = checked.any(at => ever_disagrees(run, method, records[at]))
      @tighten_test(method, moves_up: has_own or (has_note and own.size > 0))
    } else if own.size >= watch.size and own.any(at => is_compared(records[at], checks[at])) {
      @count_for_test(method, plan.clean_lots_to_ease)
    }

    if own.is_empty() { continue }
    found =
      "{own.size.with_noun("record", "records")}, {checked.size} checked, {disagreed} disagreed"
    next = @watches.get(method.name)?.size else 0
    @test_lines.push("  test {quoted(method.name)}: {found}, next sample {next}")
  }
}

fn Auditor.tighten_test(edit self, method: Method, moves_up: Bool) {
  edit watch = @watches[method.name]
  now = watch.size
  watch.clean_lots = 0
  if moves_up {
    watch.size = method.sample_sizes.first_where(size => size > now) else now
  }
}

fn Auditor.count_for_test(edit self, method: Method, clean_lots_to_ease: Int) {
  now = @watches[method.name]
  if now.clean_lots + 1 < clean_lots_to_ease {
    @watches[method.name].clean_lots += 1
  } else if method.sample_sizes.is_empty() {
    @watches.swap_remove(method.name)
  } else {
    smaller = method.sample_sizes.last_where(size => size < now.size) else now.size
    @watches[method.name] = Watch { size: smaller, clean_lots: 0 }
  }
}

fn Auditor.inspection(self) -> Text { sampling(@sample_size, @clean_lots) }

fn by_test(watches: Map<Text, Watch>) -> Text {
  object(
    watches.keys()
      .sorted()
      .map(name => (name, sampling(watches[name].size, watches[name].clean_lots)))
  )
}

fn sampling(sample_size: Int, clean_lots: Int) -> Text {
  object([("sample_size", "{sample_size}"), ("clean_lots", "{clean_lots}")])
}

fn spot_checks(
  method: Method,
  record: Record,
  is_sampled: Bool,
  is_test_sampled: Bool,
) -> List<Text> {
  var checks = List<Text>()
  if is_sampled { checks.push("sampled") }
  if is_test_sampled { checks.push("test_sampled") }
  if record.fast is none { checks.push("not_a_number") }
  if record.fast is some(fast) {
    if is_near(method, fast) { checks.push("near_limit") }
    if verdict(method, fast) != (false, false) { checks.push("outside_limit") }
  }

  checks
}

fn is_compared(record: Record, checks: [Text]) -> Bool {
  not checks.is_empty() and record.fast is not none and record.reference is not none
}

fn is_near(method: Method, value: Int) -> Bool {
  [method.low, method.high].any(
    limit => limit is some(at) and (F64(value) - at).abs() <= method.margin
  )
}

fn agrees(method: Method, record: Record) -> Bool {
  (some(fast), some(reference)) =
    (record.fast, record.reference) else return record.fast == record.reference
  F64(fast - reference).abs() <= method.tolerance
    and verdict(method, fast) == verdict(method, reference)
}

// This includes what the reference command says in a try that fails.
fn ever_disagrees(run: Run, method: Method, record: Record) -> Bool {
  not agrees(method, record) or (run.stumbles and record.is_garbled)
}

fn verdict(method: Method, value: Int) -> (Bool, Bool) {
  (method.low is some(low) and F64(value) < low, method.high is some(high) and F64(value) > high)
}

fn row(method: Method, record: Record, checks: [Text]) -> Text {
  is_checked = not checks.is_empty()
  var fields: List<(Text, Text)> = [
    ("line", "{record.line}"),
    ("id", quoted(record.id())),
    ("test", quoted(method.name)),
    ("result", quoted(if is_checked { record.reference_text() } else { record.fast_text() })),
    ("source", quoted(if is_checked { "reference" } else { "fast" })),
    ("checks", "[{checks.map(check => quoted(check)).join(",")}]"),
  ]
  if is_checked { fields.push(("agreed", "{agrees(method, record)}")) }
  object(fields)
}

fn object(fields: [(Text, Text)]) -> Text {
  "\{{fields.map(((name, value)) => "{quoted(name)}:{value}").join(",")}\}"
}

fn quoted(text: Str) -> Text { "\"{text}\"" }
fn hash(text: Str) -> Text { codec.hex(sha256.sha256(text)) }
