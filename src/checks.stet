// Runs the two commands on one lot, and saves a mismatch as soon as it's found.
import tasks
import ./calculator { Calculator }
import ./folder { Folder, MismatchNote }
import ./input { Line }
import ./inspection { Count }
import ./job { Job }
import ./limits { Reading }
import ./lots { Answer, Lot, Release }
import ./problem { Problem }
import ./records { Record }
import ./retries
import ./sample
import ./sampling { Sampling }
import ./watches { Watches }

// Draws the lot's samples, and gets the fast command's results.
pub fn begin(job: Job, lines: [Line], lot_number: Count, now: Sampling, is_disputed: Bool) -> Lot {
  claim if succeeds { is_calculated_from(job, result, lines) }
  claim if succeeds {
    every entry in result.entries { entry.is_disputed == is_disputed }
  }

  claim if succeeds { has_test_samples(job, result, lot_number, now.watched) }
  claim if succeeds {
    result.entries.count(entry => entry.is_sampled) == min(now.inspection.sample_size, lines.size)
  }

  parsed = lines.map(line => records.parse(line.number, line.bytes, job.plan.tests))
  sampled = sample.draw(
    job.plan.seed,
    lot_number,
    parsed.size,
    min(now.inspection.sample_size, parsed.size),
  )
  tests = parsed.map(record => record.test[..])
  test_sampled = sample.draw_by_test(job.plan.seed, lot_number, tests, now.watched)
  Lot.new(parsed, ask_fast(job, parsed, lot_number), sampled, test_sampled, is_disputed)
}

fn ask_fast(job: Job, asked: [Record], lot_number: Count) -> List<Reading> {
  claim if succeeds {
    result.size == asked.size
      and every at, record in asked { job.fast.has_answered(record, result[at]) }
  }

  claim before Calculator.calculate(ran, given) {
    ran == job.fast and given == asked and retries.may_start(job.retries)
  }

  retries.calculate(job.fast, asked, job.retries, lot_number, _ => {})
}

// This takes one round for a clean lot. A mismatch makes the rest of the lot due, in a second.
pub fn complete(job: Job, edit lot: Lot, out: Folder) -> Release {
  proved require every entry in lot.entries { entry.reference is none }
  claim if succeeds {
    identical(lot.release(), some(result)) and lot.carries_on(old lot)
  }

  // The rows show the samples that were drawn.
  claim if succeeds { result.shows_samples_of(old lot) }

  // However the work is shared, a record only gets the answer that was given for it.
  claim if succeeds { has_own_references(job, lot) }

  // A lot whose mismatch was saved is released as one, whichever run saved it.
  claim if succeeds {
    every entry in (old lot).entries {
      if entry.is_disputed {
        result.outcome is :mismatch and result.evidence.about(entry.record.test).is_disputed
      }
    }
  }

  claim if succeeds and Folder.save_note called { result.outcome is :mismatch }

  // The reference command isn't asked again for a record that it has answered for.
  claim before ask_reference(_, asked, positions, _) {
    every at in positions {
      asked.entries.get(at) is some(entry) and entry.reference is none
    }
  }

  // Every answer comes by way of the code that saves a mismatch.
  claim never uses Calculator.calculate except [ask_reference]

  loop {
    invariant lot.carries_on(old lot) and has_own_references(job, lot)
    invariant if Folder.save_note called { lot.has_mismatch() }

    if lot.release() is some(release) { return release }
    due = lot.unchecked()
    shares = due.chunks(due.size.ceil_div(job.max_running)).list()
    answers = ask_copies(job, lot, shares, out)
    spec asked = lot
    for share_index, share in shares {
      // No mismatch is lost as the answers are added, whether it was the lot's or an answer's.
      invariant lot.has_mismatch()
        or (not asked.has_mismatch() and every done in 0..share_index {
          not have_mismatch(answers[done], asked, shares[done])
        })

      given = answers[share_index]
      spec earlier = lot
      for index, at in share {
        invariant lot.has_mismatch()
          or (not earlier.has_mismatch() and not have_mismatch(given, asked, share[..index]))

        lot.add_reference(at, given[index])
      }
    }
  }
}

// Each share goes to its own copy of the reference command, and they all run at once.
fn ask_copies(job: Job, lot: Lot, shares: [[Int]], out: Folder) -> List<List<Answer>> {
  claim if succeeds {
    result.size == shares.size
      and every index, share in shares { are_references_for(job, result[index], lot, share) }
  }

  claim ask_reference.calls.size <= shares.size
  claim if succeeds and Folder.save_note called {
    any index, share in shares { have_mismatch(result[index], lot, share) }
  }

  tasks.map(shares, share => ask_reference(job, lot, share, out))
}

// A mismatch is saved as soon as the command ends, even if it failed. Otherwise a restart would
// forget it, and if it didn't happen again, the lot would pass as clean. A retry mustn't forget it
// either.
fn ask_reference(job: Job, lot: Lot, positions: [Int], out: Folder) -> List<Answer> {
  claim if succeeds { are_references_for(job, result, lot, positions) }
  claim if succeeds {
    every index, at in positions {
      lot.entries[at].agrees_with(result[index].reading) or has_saved_note(job, lot, out)
    }
  }

  claim before Calculator.calculate(ran, given) {
    ran == job.reference
      and given == positions.map(at => lot.entries[at].record)
      and retries.may_start(job.retries)
  }

  // A record is disputed exactly if a failed try disagreed about it.
  claim if succeeds {
    every index, at in positions {
      result[index].is_disputed
        == any Calculator.calculate failed failure { disagrees_at(index, failure.answers, lot, at) }
    }
  }

  // The answers show any mismatch that was saved.
  claim if succeeds and Folder.save_note called { have_mismatch(result, lot, positions) }

  // Any mismatch in a failed try is saved.
  claim after Calculator.calculate failed failure {
    save_any_mismatch(_, lot, positions, failure.answers, _) called
  }

  // A retry waits for that save, and doesn't start if it fails.
  claim before Calculator.calculate(_, _) {
    every Calculator.calculate failed failure {
      save_any_mismatch(_, lot, positions, failure.answers, _) returned _
    }
  }

  var disputed = Set<Int>()
  readings = try_reference(job, lot, positions, out, edit disputed)
  save_any_mismatch(job, lot, positions, readings.map(reading => some(reading)), out)
  to_answers(readings, disputed)
}

// Returns the readings of the try that succeeds. `disputed` gets the index of each record that an
// earlier try disagreed about.
fn try_reference(
  job: Job,
  lot: Lot,
  positions: [Int],
  out: Folder,
  edit disputed: Set<Int>,
) -> List<Reading> {
  proved require disputed.is_empty()
  claim if succeeds {
    every index, at in positions {
      disputed.has(index)
        == any Calculator.calculate failed failure { disagrees_at(index, failure.answers, lot, at) }
    }
  }

  claim if succeeds {
    Folder.save_note never called or any index in 0..positions.size { disputed.has(index) }
  }

  asked = positions.map(at => lot.entries[at].record)
  retries.calculate(job.reference, asked, job.retries, out.next_lot(), failure => {
    save_any_mismatch(job, lot, positions, failure.answers, out)
    disputed.extend(disagreements(failure.answers, lot, positions))
  })
}

fn to_answers(take readings: List<Reading>, disputed: Set<Int>) -> List<Answer> {
  claim result.size == (old readings).size and every index, answer in result {
    answer.reading == (old readings)[index] and answer.is_disputed == disputed.has(index)
  }

  var answers = List<Answer>()
  answers.reserve(readings.size)
  for index, reading in take readings {
    answers.push(Answer { reading, is_disputed: disputed.has(index) })
  }

  answers
}

// Returns the index of each answer that disagrees with the fast result.
fn disagreements(answers: [Reading?], lot: Lot, positions: [Int]) -> List<Int> {
  claim every index: Int {
    result.has(index)
      == (positions.get(index) is some(at) and disagrees_at(index, answers, lot, at))
  }

  claim result.is_empty() == all_agree(answers, lot, positions)

  var found = List<Int>()
  for index, answer in answers {
    if answer is some(reading) and not lot.entries[positions[index]].agrees_with(reading) {
      found.push(index)
    }
  }

  found
}

// This stops early, which matters in a large lot whose results all disagree.
fn first_disagreement(answers: [Reading?], lot: Lot, positions: [Int]) -> Int? {
  claim (result is none) == all_agree(answers, lot, positions)

  for index, answer in answers {
    if answer is some(reading) and not lot.entries[positions[index]].agrees_with(reading) {
      return index
    }
  }

  none
}

fn save_any_mismatch(job: Job, lot: Lot, positions: [Int], answers: [Reading?], out: Folder) {
  claim if succeeds {
    all_agree(answers, lot, positions) or has_saved_note(job, lot, out)
  }

  // No note is saved without a disagreement.
  claim before Folder.save_note(_, _) { not all_agree(answers, lot, positions) }

  first = first_disagreement(answers, lot, positions) else return
  note = MismatchNote {
    input: job.input_name,
    records: lot.entries.size,
    line: lot.entries[positions[first]].record.line,
    ids_sha256: lot.ids_sha256(),
  }

  // A signal, or another copy of the command that fails, cancels this task.
  as_cleanup(() => out.save_note(note)) catch e {
    fail Problem { message: "line {note.line} has a mismatch, which couldn't be saved: {e}" }
  }
}

// The rest of this file defines the claims' terms, apart from the code that they judge.

// The checks were completed on a lot of these lines, and gave this release.
pub spec fn is_release_of(job: Job, release: Release, lines: [Line]) -> Bool {
  any complete(_, checked, _) returned cleared {
    cleared == release
      and checked.release() == release
      and is_calculated_from(job, checked, lines)
      and has_own_references(job, checked)
  }
}

// The lot has a record for each line, with its own test's limits and its own fast result.
pub spec fn is_calculated_from(job: Job, lot: Lot, lines: [Line]) -> Bool {
  lot.entries.size == lines.size and every at, entry in lot.entries {
    entry.record.is_read_from(lines[at].number, lines[at].bytes, job.plan.tests)
      and job.fast.has_answered(entry.record, entry.fast)
  }
}

spec fn has_test_samples(job: Job, lot: Lot, lot_number: Int, watched: Watches) -> Bool {
  sampled = lot.entries.map(entry => entry.is_test_sampled)
  tests = lot.entries.map(entry => entry.record.test)
  sample.is_drawn_by_test(sampled, job.plan.seed, lot_number, tests, watched)
}

pub spec fn has_own_references(job: Job, lot: Lot) -> Bool {
  every entry in lot.entries {
    if entry.reference is some(reading) { job.reference.has_answered(entry.record, reading) }
  }
}

spec fn are_references_for(job: Job, answers: [Answer], lot: Lot, positions: [Int]) -> Bool {
  answers.size == positions.size and every index, at in positions {
    lot.entries.get(at) is some(entry)
      and job.reference.has_answered(entry.record, answers[index].reading)
  }
}

spec fn have_mismatch(answers: [Answer], lot: Lot, positions: [Int]) -> Bool {
  any index, at in positions {
    answers.get(index) is some(answer)
      and lot.entries.get(at) is some(entry)
      and answer.is_mismatch_for(entry)
  }
}

// There's an answer at `index`, which disagrees with the fast result of the lot's record `at`.
spec fn disagrees_at(index: Int, answers: [Reading?], lot: Lot, at: Int) -> Bool {
  answers.get(index) is some(some(reading))
    and lot.entries.get(at) is some(entry)
    and not entry.agrees_with(reading)
}

spec fn all_agree(answers: [Reading?], lot: Lot, positions: [Int]) -> Bool {
  every index, answer in answers {
    if answer is some(reading) and positions.get(index) is some(at) {
      lot.entries.get(at) is some(entry) and entry.agrees_with(reading)
    }
  }
}

spec fn has_saved_note(job: Job, lot: Lot, out: Folder) -> Bool {
  any Folder.save_note(into, note) returned _ {
    into.next_lot() == out.next_lot()
      and note.input == job.input_name
      and note.records == lot.entries.size
      and note.ids_sha256 == lot.ids_sha256()
  }
}
