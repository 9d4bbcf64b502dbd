// The seeded sample. It depends on nothing that the fast command says, and an auditor can repeat it
// with any SHA-256 tool.
import sha256
import ./watches { Watches }

// Says for each of a lot's records whether it's sampled. Record P, counting from 1, is ranked by
// the SHA-256 of "SEED:LOT:P", and the lowest ranks are taken.
pub fn draw(seed: Int, lot: Int, lot_size: Size, sample_size: Size) -> List<Bool> {
  claim result.size == lot_size
  claim result.count(is_sampled => is_sampled) == min(sample_size, lot_size)

  // No record is passed over for one with a higher rank.
  claim every chosen, is_chosen in result {
    every other, is_other_chosen in result {
      if is_chosen and not is_other_chosen {
        sha256.sha256("{seed}:{lot}:{chosen + 1}")[..]
          <= sha256.sha256("{seed}:{lot}:{other + 1}")[..]
      }
    }
  }

  ranks = List.filled_by(lot_size, at => rank(seed, lot, at))
  order = List.filled_by(lot_size, at => at).sorted_by(at => ranks[at][..])
  var sampled = List.filled(lot_size, false)
  for taken in 0..min(sample_size, lot_size) {
    invariant every later in taken..lot_size { not sampled[order[later]] }

    sampled[order[taken]] = true
  }

  sampled
}

// Says for each of a lot's records whether it's in its own test's sample. `tests` has each record's
// test, and the ranks are those of `draw`.
pub fn draw_by_test(seed: Int, lot: Int, tests: [Str], watched: Watches) -> List<Bool> {
  positions = List.filled_by(tests.size, at => at).filter(at => watched.has(tests[at]))
  ranked = positions.map(at => (rank(seed, lot, at), at)).sorted_by(each => each.0[..])
  var sampled = List.filled(tests.size, false), taken = Map<Text, Int>()
  for (_, at) in ranked {
    edit count = taken.get_or_insert(tests[at], 0)
    if count < watched[tests[at]].sample_size {
      sampled[at] = true
      count += 1
    }
  }

  sampled
}

fn rank(seed: Int, lot: Int, at: Size) -> [u8; 32] { sha256.sha256("{seed}:{lot}:{at + 1}") }
