// Compares whole runs with two models that share none of the program's code.
import sha256
import server/scenarios { read_file, run_command, write_file }
import ../main { with_laboratory }
import ./auditor { Auditor }
import ./generated_runs
import ./laboratory { check, released, results, use_plan }

// The kinds of record, with what the plan in laboratory.tests should make of each.
table Kind         | fast: Str | reference: Str | is_always_checked: Bool | is_mismatch: Bool {
  ordinary         | "100"     | "100.0"        | false                   | false
  within_tolerance | "100.1"   | "100"          | false                   | false
  far_outside      | "-50"     | "-50.0"        | true                    | false
  past_margin      | "-3.99"   | "-4"           | false                   | false
  on_margin        | "104"     | "104.0"        | true                    | false
  word             | "ND"      | "ND"           | true                    | false
  wrong            | "100"     | "100.11"       | false                   | true
  across_limit     | "-5"      | "-5.01"        | true                    | true
}

// Works out what `results()` should be from the spec's words, with none of the program's code.
fn model(kinds: [Kind]) -> Text {
  var lots = List<Text>(), sample_size = 1, clean_lots = 0
  for lot in kinds.chunks(4) {
    ranks = List.filled_by(lot.size, at => sha256.sha256("42:{lots.size + 1}:{at + 1}"))
    var checked = List<Bool>(), has_mismatch = false, has_number = false
    for at, kind in lot {
      is_sampled = ranks.count(rank => rank[..] < ranks[at][..]) < sample_size
      checked.push(is_sampled or kind.is_always_checked)
      if checked[at] and kind.is_mismatch { has_mismatch = true }
      if checked[at] and kind is not :word { has_number = true }
    }

    var words = List<Text>()
    for at, kind in lot {
      words.push(if has_mismatch or checked[at] { "{kind.reference}*" } else { "{kind.fast}" })
    }

    lots.push(words.join(" "))
    if not has_mismatch and not has_number { continue }
    clean_lots = if has_mismatch { 0 } else { clean_lots + 1 }
    if has_mismatch { sample_size = min(sample_size + 1, 3) }
    if clean_lots > 0 and clean_lots % 2 == 0 { sample_size = max(sample_size - 1, 1) }
  }

  lots.join(" | ")
}

type Kinds = List<Kind> where it.size <= 32

test "matches a simple model, however the work is split" (kinds: Kinds, first_lots: u8, jobs: u8)
    with scenarios {
  words = kinds.map(kind => "{kind.fast}/{kind.reference}")
  with_laboratory(() => {
    expect check(words.first_items(4 * (Int(first_lots) % 8)).join(" ")).exit_code == 0
    expect check(words.join(" "), "--jobs {1 + jobs % 5}").exit_code == 0
    expect results() == model(kinds)
  })
}

test "every line of the folder is what an auditor works out, over many plans and runs" (seed: u64)
    with scenarios {
  with_laboratory(() => {
    var expected = Auditor.new()
    for each_run in generated_runs.from_seed(seed) {
      use_plan(each_run.plan)
      write_file("inbox/{each_run.input}", generated_runs.input_text(each_run.records))
      write_file("starts", "")
      commands = "--fast {each_run.fast_command()} --reference {each_run.reference_command()}"
      limits = "--jobs {each_run.jobs} {if each_run.stumbles { "--retries 1" } else { "" }}"
      ended = run_command("--plan plan --out out {commands} {limits} inbox/{each_run.input}")
      exit_code = expected.follow(each_run)
      expect ended.exit_code == exit_code
      expect ended.stdout.lines().filter(line => line.starts_with("  test ")).join("\n")
        == expected.test_lines.join("\n")
      expect released().size == expected.lots.size
      for at, lines in expected.lots {
        expect read_file("out/lot-{(at + 1).zero_pad(6)}.jsonl") == "{lines.join("\n")}\n"
      }
    }
  })
}
