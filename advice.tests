import ./test/samples { event, new_event_prefixes, new_events, old_events, orders, views }

fn events(year: Int, count: Size) -> List<List<u8>> { List.filled_by(count, n => event(year, n)) }

test "the next year's events call for a new table" {
  (table, keys) = (train(views(old_events()), 4096), new_events())
  advice = advise(table, views(keys), 4096)
  expect advice.held_out.size == 4000 and advice.plain_bytes == 160_000
  expect advice.current_bytes > 120_000 and advice.candidate_bytes < 24_000
  expect advice.verdict == :switch
  expect advise(table, views(keys), 4096, least_saving: 100).verdict == :keep
}

test "the candidate learns long beginnings" {
  advice = advise(train([]), views(orders(0, 40_000, 1000, 32)))
  expect advice.held_out.size == 8000
  expect advice.plain_bytes == 424_000 and advice.current_bytes == 424_000
  expect advice.candidate_bytes < 6 * 8000 and advice.verdict == :switch
}

test "a table is kept for the keys that it was trained on" {
  keys = old_events()
  expect advise(train(views(keys), 4096), views(keys), 4096).verdict == :keep
}

test "the candidate is trained on the rest, and measured on what's held out" (
  extra: List<List<u8>>,
) {
  keys = events(2027, 100) + extra
  current = train(views(events(2026, 100)), 300)
  advice = advise(current, views(keys), 400)
  var held_out = List<[u8]>(), rest = List<[u8]>()
  for at, key in keys {
    if advice.held_out.has(at) { held_out.push(key) } else { rest.push(key) }
  }

  candidate = train(rest, 400)
  expect held_out.size == keys.size / 5
  expect advice.candidate.to_bytes() == candidate.to_bytes()
  expect advice.plain_bytes == held_out.sum(key => key.size)
  expect advice.current_bytes == held_out.sum(key => current.encode(key).size)
  expect advice.candidate_bytes == held_out.sum(key => candidate.encode(key).size)
  expect advise(candidate, views(keys.reversed()), 256).held_out == advice.held_out
}

// Whether each of some equal groups has its share of the positions, within four standard
// deviations.
fn is_spread(positions: [Int], group_count: Size, group_of: fn(Int) -> Int) -> Bool {
  var counts = List.filled(group_count, 0)
  for at in positions { counts[group_of(at)] += 1 }
  share = F64(positions.size) / F64(group_count)
  counts.all(count => (F64(count) - share).abs() <= 4.0 * (0.8 * share).sqrt())
}

test "neither sorted keys nor a cycle of kinds biases what's held out" {
  size = each(1000, 4099, 20_000)
  (held_out, _) = hold_out(size)
  for count in 2..=size.isqrt() / 3 {
    expect is_spread(held_out, count, at => at * count / size)
    expect is_spread(held_out, count, at => at % count)
  }
}

test verdict_on {
  1000, 900, 10 => :switch
  1000, 901, 10 => :keep
  1001, 901, 10 => :keep
  1000, 999, 0  => :switch
  1000, 1000, 0 => :keep
  1000, 1001, 0 => :keep
  1000, 1, 100  => :keep
  0, 0, 0       => :keep
}

test "the least saving is 10% unless another is given" {
  // With more and more of next year's events, the saving goes from none to well over that.
  current = train(views(events(2026, 3000)), 400)
  var savings = List<Int>()
  for count in 0..40 {
    keys = events(2026, 500 - count) + events(2027, count)
    advice = advise(current, views(keys), 400)
    saving = 100 * (advice.current_bytes - advice.candidate_bytes) / advice.current_bytes
    expect (advice.verdict == :switch) == (saving >= 10)
    savings.push(saving)
  }

  expect savings.any(saving => 0 < saving < 10) and savings.any(saving => 10 <= saving < 20)
}

test "a sample of empty keys has nothing to save" {
  advice = advise(train([]), List.filled(100, "".bytes), least_saving: 0)
  expect advice.verdict == :keep and advice.current_bytes == 0
}

test "a small sample, a bad percentage and a small budget are refused, in that order" {
  (table, keys) = (train([]), events(2027, 100))
  expect advise(table, views(keys[..99])) fails SampleTooSmall { size: 99 }
  expect advise(table, [], 255, 101) fails SampleTooSmall { size: 0 }
  expect advise(table, views(keys), 255, 101) fails NotAPercentage { least_saving: 101 }
  expect advise(table, views(keys), 256, -1) fails NotAPercentage { least_saving: -1 }
  expect advise(table, views(keys), 255, 0) fails BudgetTooSmall { budget: 255 }
  expect advise(table, views(keys), 256, 0).held_out.size == 20
  expect "{SampleTooSmall { size: 99 }}" == "advice needs at least 100 keys, but the sample has 99"
  expect "{NotAPercentage { least_saving: 101 }}"
    == "the least saving has to be from 0 to 100, but it's 101"
}

test "named prefixes go to the candidate, and change nothing else about advice" {
  (keys, names) = (old_events(), new_event_prefixes())
  table = train(views(keys), 4096)
  advice = advise(table, views(keys), 4096, prefixes: views(names))
  expect advice.held_out.size == 4000 and advice.held_out == advise(table, views(keys)).held_out
  expect advice.plain_bytes == 160_000 and advice.current_bytes == 17_609

  is_held_out = Set.of(advice.held_out)
  var rest = List<[u8]>()
  for at, key in keys {
    if not is_held_out.has(at) { rest.push(key) }
  }

  candidate = train(rest, 4096, views(names))
  expect advice.candidate.to_bytes() == candidate.to_bytes()
  expect advice.candidate_bytes == advice.held_out.sum(at => candidate.encode(keys[at]).size)
  expect names.all(name => advice.candidate.encode(name).size <= 4)

  // No held-out key has a named prefix, so what they'll save isn't counted.
  expect advice.verdict == :keep
}

test "advice refuses the named prefixes that training does, after its other checks" {
  (keys, names) = (old_events(), new_event_prefixes())
  table = train(views(keys))
  long = [copy "a".bytes, List.filled(256, u8('x')), List.filled(300, u8('y'))]
  expect advise(table, views(keys), prefixes: views(long)) fails PrefixTooLong { position: 1 }
  expect advise(table, views(keys), 335, prefixes: views(names)) fails TooManyPrefixes {
    needed: 336,
    allowed: 335,
  }

  expect advise(table, [], prefixes: views(long)) fails SampleTooSmall { size: 0 }
  expect advise(table, views(keys), 4096, 101, views(long)) fails NotAPercentage {
    least_saving: 101,
  }

  expect advise(table, views(keys), 255, 10, views(long)) fails BudgetTooSmall { budget: 255 }
}
