// The inspection plan: all that the quality department declares before a run.
import codec
import json { Json, RawJson }
import sha256
import ./inspection { Count, Levels, Policy }
import ./limits { Allowance, Limits }
import ./numbers { Number }
import ./problem { Problem }

pub data Plan { seed: Int, policy: Policy, tests: Map<Text, Limits>, sha256: Text }

data PlanFile is Json {
  seed: Int,
  lot_size: Count,
  sample_sizes: Levels,
  clean_lots_to_ease: Count,
  tests: Map<Text, TestFile>,
}

// The values are kept as they were written, so that none is rounded, and a refusal can name its
// test.
data TestFile is Json {
  low: RawJson?,
  high: RawJson?,
  margin: RawJson,
  tolerance: RawJson?,
  sample_sizes: RawJson?,
}

// An unknown field is refused, since a misspelled limit would otherwise turn checks off.
pub fn parse(text: [u8]) -> Plan {
  file = json.decode_strict<PlanFile>(text) catch e { fail Problem { message: "{e}" } }
  check_fit(file.sample_sizes, file.lot_size)

  var tests = Map<Text, Limits>(), test_sample_sizes = Map<Text, Levels>()
  for name, written in file.tests {
    {
      tests[name] = read_limits(written)
      if written.sample_sizes is some(sizes) {
        test_sample_sizes[name] = read_levels(sizes, file.lot_size)
      }
    } catch e {
      fail Problem { message: "test {json.quote(name)}: {e.message}" }
    }
  }

  Plan {
    seed: file.seed,
    policy: Policy {
      lot_size: file.lot_size,
      sample_sizes: file.sample_sizes,
      clean_lots_to_ease: file.clean_lots_to_ease,
      test_sample_sizes,
    },
    tests,
    sha256: codec.hex(sha256.sha256(text)),
  }
}

fn read_levels(written: RawJson, lot_size: Count) -> Levels {
  levels = written.decode<Levels>() catch e { fail Problem { message: "sample_sizes: {e}" } }
  check_fit(levels, lot_size)
  levels
}

fn check_fit(levels: Levels, lot_size: Count) {
  if levels.any(size => size > lot_size) {
    fail Problem { message: "a sample size is larger than lot_size" }
  }
}

fn read_limits(written: TestFile) -> Limits {
  low = written.low.map(value => read_number("low", value))
  high = written.high.map(value => read_number("high", value))
  if low is some(lowest) and high is some(highest) and lowest > highest {
    fail Problem { message: "low is above high" }
  }

  Limits {
    low,
    high,
    margin: read_allowance("margin", written.margin),
    tolerance: written.tolerance.map(value => read_allowance("tolerance", value)) else 0,
  }
}

fn read_allowance(field: Str, value: RawJson) -> Allowance {
  Allowance.of(read_number(field, value)) else fail Problem { message: "{field} is negative" }
}

fn read_number(field: Str, value: RawJson) -> Number {
  if numbers.parse(value.text()) is some(number) and numbers.uncertainty(number) == 0 {
    return number
  }

  fail Problem {
    message: "{field} must be a number with at most 18 digits on each side of its point",
  }
}
