test "codes, worked by hand" {
  expect lengths_for([1, 1, 1, 1]) == [2, 2, 2, 2]
  expect lengths_for([9, 1, 1, 3]) == [1, 3, 3, 2]

  // Huffman would give the busy symbol one bit, but only the first or the last can have that.
  expect lengths_for([1, 9, 2]) == [2, 2, 1]
  expect assign([1, 3, 3, 2]) == [0, 0x8000_0000, 0xa000_0000, 0xc000_0000]
}

test "lengths that no tree has are refused" {
  expect assign([]) is none
  expect assign([1, 2]) is none
  expect assign([1, 1, 1]) is none
  expect assign([2, 1, 2]) is none
}

// Tries every way to split each run of symbols in two.
fn least_cost(weights: [Size]) -> Int {
  var costs = List.filled(weights.size + 1, List.filled(weights.size + 1, 0))
  for size in 2..=weights.size {
    for from in 0..=weights.size - size {
      to = from + size
      var best = Int.max_value()
      for cut in from + 1..to { best = min(best, costs[from][cut] + costs[cut][to]) }
      costs[from][to] = best + weights[from..to].sum()
    }
  }

  costs[0][weights.size]
}

fn expect_best(weights: [Size]) {
  lengths = lengths_for(weights)
  var cost = 0
  for i, weight in weights { cost += weight * lengths[i] }
  expect assign(lengths) is not none
  expect cost == least_cost(weights)
}

test "no alphabetic code is shorter" (first: u8, second: u8, rest: List<u8>) {
  expect_best(([first, second] + rest.first_items(28)).map(weight => Size(weight)))
}

test "no alphabetic code is shorter when weights tie" {
  for digits in 0..4.pow(6) {
    expect_best(List.filled_by(6, i => Size((digits >> (2 * i)) & 3)))
  }
}

test "lopsided weights still get codes that fit" {
  weights = List.filled_by(50, i => Size(1 << i))
  expect best_depths(weights)[0] == 49
  expect assign(lengths_for(weights)) is not none
  expect assign(lengths_for(weights.reversed())) is not none
  expect assign(lengths_for(List.filled(100, Size(0)))) is not none
}

// This isn't proved, and `train` would panic without it.
test "any weights give the depths of a tree" (runs: List<(u8, u8, u8)>) {
  // Runs of equal weights make ties, and powers of two make trees that have to be evened out.
  var weights: List<Size> = [0, 1]
  for (power, extra, count) in runs.first_items(60) {
    weights.grow_by(1 + Int(count % 16), (1 << (power % 48)) + Int(extra % 4))
  }

  lengths = lengths_for(weights)
  expect lengths.size == weights.size and assign(lengths) is not none
}
