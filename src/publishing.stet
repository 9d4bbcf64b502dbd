// Saves a lot whose checks are complete, and prints its report.
import ./folder { Folder }
import ./history { Header }
import ./job { Job }
import ./lots { Lot, Release }
import ./output
import ./problem { Problem }
import ./sampling { Sampling }

pub fn publish(
  job: Job,
  now: Sampling,
  records_sha256: Str,
  lot: Lot,
  release: Release,
  edit out: Folder,
) {
  proved require now.is_resumed(job.plan.policy, out.history)
  proved require now.is_checked_in(release, job.plan.seed, out.next_lot())

  // Each lot is saved with the sampling that the one before it left, and leaves the next its own.
  // So the claims in sampling.stet hold for every lot in the folder.
  claim before Folder.publish(into, header, saved) {
    next = sampling.after(job.plan.policy, now, saved)
    now.is_resumed(job.plan.policy, into.history)
      and header.inspection == now.inspection
      and header.test_inspection == now.watched
      and header.next_inspection == next.inspection
      and header.next_test_inspection == next.watched
  }

  // Nothing is printed about a lot until it's released, and then it is, even if its save failed.
  claim before output.print(_) {
    Folder.publish returned _ or Folder.has_next_file returned true
  }

  claim after Folder.publish returned _ { output.print called }
  claim after Folder.publish failed e { e.reason is :exists or Folder.has_next_file called }
  claim after Folder.has_next_file returned true { output.print called }

  next = sampling.after(job.plan.policy, now, release)
  header = Header {
    lot: out.next_lot(),
    input: job.input_name,
    records: release.rows.size,
    records_sha256,
    plan_sha256: job.plan.sha256,
    seed: job.plan.seed,
    fast_command: job.fast.command,
    reference_command: job.reference.command,
    inspection: now.inspection,
    outcome: release.outcome,
    next_inspection: next.inspection,
    test_inspection: now.watched,
    next_test_inspection: next.watched,
  }

  // The folder takes only a first line that a later run will accept.
  proof history.planned_lot_follows(header, job.plan.policy, out.history, release)
  report = output.report(header, lot, release)
  out.publish(header, release) catch e {
    if e.reason is :exists or not output.print_if_released(report, out) { fail e }
    fail Problem { message: "it was released, but may not survive a power loss: {e}" }
  }

  output.print(report)
}
