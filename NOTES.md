# Notes

## Open questions
SPEC.md is a short brief. These are the decisions that its owner is most likely to want another way.

- **What is a lot?** A declared number of consecutive records. The last lot of an input may be short, and still counts as one clean lot.
- **Is a result that is far outside its limits "near" one?** No. It is sampled like any other.
- **What is a mismatch?** A difference above the test's declared tolerance, or any difference that puts the two results on different sides of a limit.
- **Does tightened sampling outlast a run?** Yes, or a restart would ease it with no clean lots. It lasts as long as the same release folder is used.

## Rules that must always hold
1. No record leaves before its lot's required checks are complete.
2. The reference command checks every lot's seeded sample, and every result near a specification limit.
3. A lot with a mismatch is released only with the reference command's results.
4. A mismatch raises sampling for later lots, and sampling eases only after the declared number of consecutive clean lots, counted in input order.
5. Every released result says truthfully how it was checked.
6. No record is lost, released twice or given another record's result, even if a run is interrupted.
