test "any plan with sound ranges reads back" (prefixes: List<List<u8>>, lengths: List<Length>) {
  starts = ranges.divide(prefixes.map(prefix => copy prefix.first_items(255)), 1000)
  plan = Plan { starts, lengths: List.filled_by(starts.size + 1, i => lengths.get(i) else 32) }
  expect Plan.from_bytes(plan.to_bytes()) == plan
}

test "starts of every size and codes of every length read back" {
  starts = ranges.divide(List.filled_by(256, size => List.filled(size, u8(size))), 1000)
  plan = Plan { starts, lengths: List.filled_by(starts.size + 1, i => Length(1 + i % 32)) }
  expect Plan.from_bytes(plan.to_bytes()) == plan
}
