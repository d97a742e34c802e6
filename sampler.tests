// Offers the one-byte keys from 0 up to `count`, and returns those that are held.
fn sample_of(count: Int, capacity: Int, seed: Int) -> List<u8> {
  var sampler = Sampler(capacity, seed)
  for n in 0..count { sampler.offer([u8(n)]) }
  sampler.sample().map(key => key[0])
}

test "a sampler holds every offer until it's full, repeats too" {
  var sampler = Sampler(10, seed: 0)
  expect sampler.sample().is_empty()
  for key in ["b", "a", "b"] { sampler.offer(key) }
  expect sampler.sample().sorted() == ["a".bytes, "b".bytes, "b".bytes]
}

test "a sampler holds different offers, and no more than its capacity" (count: u8, seed: Int) {
  capacity = each(1, 10, Int.max_value())
  held = sample_of(count, capacity, seed)
  expect held.size == min(Int(count), capacity)
  expect Set.of(held).size == held.size and held.all(n => n < count)
}

test "every offer of a sorted scan is equally likely to be held" {
  var times = List.filled(100, 0)
  for seed in 0..10_000 {
    held = sample_of(100, 10, seed)
    expect held.size == 10
    for n in held { times[n] += 1 }
  }

  expect times.all(count => 850 <= count <= 1150)
}

// A chance that's out by one offer hardly shows in a hundred, but does in three.
test "the first offers after it's full are no likelier than the others" {
  var times = List.filled(3, 0)
  for seed in 0..9000 { times[sample_of(3, 1, seed)[0]] += 1 }
  expect times.all(count => 2800 <= count <= 3200)
}

test "the same seed and offers give the same sample" (seed: Int) {
  expect sample_of(100, 10, seed) == sample_of(100, 10, seed)
  expect sample_of(100, 10, seed) != sample_of(100, 10, seed ^ 1)
}

test "a capacity under 1 is refused" {
  expect Sampler(0, seed: 0) fails CapacityTooSmall { capacity: 0 }
  expect Sampler(-1, seed: 0) fails CapacityTooSmall { capacity: -1 }
  expect "{CapacityTooSmall { capacity: 0 }}"
    == "a sampler has to hold at least 1 key, but the capacity is 0"
}
