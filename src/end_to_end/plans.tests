// The plans for the tests of the whole program.

// One of a plan's tests. `sample_sizes` is empty unless it's watched.
pub data Method {
  name: Text,
  low: F64? = none,
  high: F64? = none,
  margin: F64 = 0.0,
  tolerance: F64 = 0.0,
  sample_sizes: List<Int> = [],
}

pub data Plan {
  seed: Int = 1,
  lot_size: Int,
  sample_sizes: List<Int>,
  clean_lots_to_ease: Int = 2,
  methods: List<Method>,
}

pub const assay = Method { name: "assay", low: 95.0, high: 105.0, margin: 0.5 }
pub const water = Method { name: "water", high: 0.5, margin: 0.05 }
pub const zinc = Method { name: "Zinc", high: 10.0, margin: 1.0 }

// Results from 0 to 103 are well within these limits, so only the sample has them checked.
pub const wide_assay = Method { name: "assay", low: -5.0, high: 105.0, margin: 1.0, tolerance: 0.1 }

// Each test starts with this plan. Lots 1 to 6 rank their records in the orders 4321, 4312, 3142,
// 4321, 2413 and 1234.
pub const wide = Plan { seed: 42, lot_size: 4, sample_sizes: [1, 2, 3], methods: [wide_assay] }

pub const narrow = Plan { lot_size: 4, sample_sizes: [1, 3], methods: [assay, water] }

pub const tolerant = Plan {
  lot_size: 4,
  sample_sizes: [1, 2, 3],
  methods: [Method { ..assay, tolerance: 0.1 }],
}

// The first lot's sample is its third and sixth records.
pub const six_assays = Plan { lot_size: 6, sample_sizes: [2, 4], methods: [assay] }

// Lots 1 to 3 rank their records in the orders 632154, 165243 and 436512.
pub const watching = Plan {
  lot_size: 6,
  sample_sizes: [1, 2],
  methods: [assay, water.watched([1, 2, 3]), zinc.watched([1, 2])],
}

pub fn Method.watched(self, sample_sizes: [Int]) -> Method { Method { ..self, sample_sizes } }

pub fn Plan.text(self) -> Text {
  fields = [
    "\"seed\": {@seed}",
    "\"lot_size\": {@lot_size}",
    "\"sample_sizes\": {@sample_sizes}",
    "\"clean_lots_to_ease\": {@clean_lots_to_ease}",
    "\"tests\": \{{@methods.map(method => method.text()).join(", ")}\}",
  ]
  "\{{fields.join(", ")}\}"
}

fn Method.text(self) -> Text {
  var fields = "\"margin\": {@margin}"
  if @low is some(low) { fields.add(", \"low\": {low}") }
  if @high is some(high) { fields.add(", \"high\": {high}") }
  if @tolerance > 0.0 { fields.add(", \"tolerance\": {@tolerance}") }
  if not @sample_sizes.is_empty() { fields.add(", \"sample_sizes\": {@sample_sizes}") }
  "\"{@name}\": \{{fields}\}"
}
