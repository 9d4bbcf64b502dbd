// The seeded sample. It depends on nothing that the fast command says, and an auditor can repeat it
// with any SHA-256 tool.
import sha256
import ./watches { Watches }

// Says for each of a lot's records whether it's sampled. Record P, counting from 1, is ranked by
// the SHA-256 of "SEED:LOT:P", and the lowest ranks are taken.
pub fn draw(seed: Int, lot: Int, lot_size: Size, sample_size: Size) -> List<Bool> {
  claim result.size == lot_size
  claim result.count(is_sampled => is_sampled) == min(sample_size, lot_size)

  // No record is passed over for one with a higher rank.
  claim every chosen, is_chosen in result {
    every other, is_other_chosen in result {
      if is_chosen and not is_other_chosen {
        sha256.sha256("{seed}:{lot}:{chosen + 1}")[..]
          <= sha256.sha256("{seed}:{lot}:{other + 1}")[..]
      }
    }
  }

  ranks = List.filled_by(lot_size, at => rank(seed, lot, at))
  order = List.filled_by(lot_size, at => at).sorted_by(at => ranks[at][..])
  var sampled = List.filled(lot_size, false)
  for taken in 0..min(sample_size, lot_size) {
    invariant every later in taken..lot_size { not sampled[order[later]] }

    sampled[order[taken]] = true
  }

  sampled
}

// Says for each of a lot's records whether it's in its own test's sample. `tests` has each record's
// test, and the ranks are those of `draw`.
pub fn draw_by_test(seed: Int, lot: Int, tests: [Str], watched: Watches) -> List<Bool> {
  claim is_drawn_by_test(result, seed, lot, tests, watched)

  positions = List.filled_by(tests.size, at => at).filter(at => watched.has(tests[at]))
  ranked = positions.map(at => (rank(seed, lot, at), at)).sorted_by(each => each.0[..])
  order = ranked.map(each => each.1)

  // `order` has each watched record once, from the lowest rank up.
  spec all = range_list(0, tests.size)
  prove is_permutation(order, positions)
  prove every i, at in order {
    0 <= at < tests.size and watched.has(tests[at]) and ranked[i].0 == rank(seed, lot, at)
  }

  prove every j in 0..order.size {
    every i in 0..j {
      rank(seed, lot, order[i])[..] <= rank(seed, lot, order[j])[..]
    }
  }

  prove every name, _ in watched {
    order.count(at => tests.get(at) == name) == all.count(at => tests.get(at) == name)
  }

  var sampled = List.filled(tests.size, false), taken = Map<Text, Int>()
  for done, at in order {
    invariant every later in done..order.size { not sampled[order[later]] }

    invariant every name, watch in watched {
      (taken.get(name) else 0)
        == min(watch.sample_size, order[..done].count(each => tests.get(each) == name))
    }

    invariant every name, _ in watched {
      (taken.get(name) else 0)
        == all.count(each => tests.get(each) == name and sampled.get(each) == true)
    }

    // A record is passed over only once its test's sample is full.
    invariant every i in 0..done {
      sampled[order[i]] or taken.get(tests[order[i]]) == watched[tests[order[i]]].sample_size
    }

    invariant every j in 0..done {
      every i in 0..j {
        if sampled[order[j]] and tests[order[i]] == tests[order[j]] { sampled[order[i]] }
      }
    }

    edit count = taken.get_or_insert(tests[at], 0)
    if count < watched[tests[at]].sample_size {
      spec before = sampled
      sampled[at] = true
      count += 1
      prove every name, _ in watched {
        all.count(each => tests.get(each) == name and sampled.get(each) == true)
          == all.count(each => tests.get(each) == name and before.get(each) == true)
            + Int(tests[at] == name)
      } by {
        count_differs_at(
          all,
          at,
          each => tests.get(each) == name and sampled.get(each) == true,
          each => tests.get(each) == name and before.get(each) == true,
        )
      }
    }
  }

  sampled
}

fn rank(seed: Int, lot: Int, at: Size) -> [u8; 32] { sha256.sha256("{seed}:{lot}:{at + 1}") }

// Each watched test has as many sampled records as its size, or all if there are fewer, and none is
// passed over for one of that test with a higher rank. Other tests have none.
pub spec fn is_drawn_by_test(
  sampled: [Bool],
  seed: Int,
  lot: Int,
  tests: [Str],
  watched: Watches,
) -> Bool {
  opaque
  positions = range_list(0, tests.size)
  sampled.size == tests.size
    and (every at, name in tests {
      if sampled[at] { watched.has(name) }
    })
    and (every name, watch in watched {
      positions.count(at => tests.get(at) == name and sampled.get(at) == true)
        == min(watch.sample_size, positions.count(at => tests.get(at) == name))
    })
    and every chosen, is_chosen in sampled {
      every other, is_other_chosen in sampled {
        if is_chosen and not is_other_chosen and tests[chosen] == tests[other] {
          sha256.sha256("{seed}:{lot}:{chosen + 1}")[..]
            <= sha256.sha256("{seed}:{lot}:{other + 1}")[..]
        }
      }
    }
}
