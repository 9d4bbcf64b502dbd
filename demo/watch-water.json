{
  "seed": 2027,
  "lot_size": 20,
  "sample_sizes": [2, 6, 12],
  "clean_lots_to_ease": 2,
  "tests": {
    "assay": {"low": 95.0, "high": 105.0, "margin": 0.5},
    "water": {"high": 0.5, "margin": 0.05, "sample_sizes": [1, 2, 4]}
  }
}
