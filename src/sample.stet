// The seeded sample. It depends on nothing that the fast command says, and an auditor can repeat it
// with any SHA-256 tool.
import sha256

// Says for each of a lot's records whether it's sampled. Record P, counting from 1, is ranked by
// the SHA-256 of "SEED:LOT:P", and the lowest ranks are taken.
pub fn draw(seed: Int, lot: Int, lot_size: Size, sample_size: Size) -> List<Bool> {
  claim result.size == lot_size
  claim result.count(is_sampled => is_sampled) == min(sample_size, lot_size)

  // No record is passed over for one with a higher rank.
  claim every chosen, is_chosen in result {
    every other, is_other_chosen in result {
      if is_chosen and not is_other_chosen {
        sha256.sha256("{seed}:{lot}:{chosen + 1}")[..]
          <= sha256.sha256("{seed}:{lot}:{other + 1}")[..]
      }
    }
  }

  ranks = List.filled_by(lot_size, at => sha256.sha256("{seed}:{lot}:{at + 1}"))
  order = List.filled_by(lot_size, at => at).sorted_by(at => ranks[at][..])
  var sampled = List.filled(lot_size, false)
  for taken in 0..min(sample_size, lot_size) {
    invariant every later in taken..lot_size { not sampled[order[later]] }

    sampled[order[taken]] = true
  }

  sampled
}
