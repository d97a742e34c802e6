// Keeps a fair sample of any number of keys, in one pass.

part of sortkeys

pub data CapacityTooSmall { capacity: Int }

pub CapacityTooSmall is Shown {
  fn text(self) -> Text {
    "a sampler has to hold at least 1 key, but the capacity is {@capacity}"
  }
}

pub type Sampler { capacity: Int, offer_count: Size, held: List<List<u8>>, rng: random.Rng }
  claim @held.size == min(@offer_count, @capacity)

// The same seed and offers give the same sample.
pub fn Sampler.new(capacity: Int, seed: Int) -> Sampler fails CapacityTooSmall {
  claim fails == (capacity < 1)
  claim if succeeds { result.capacity == capacity and result.offer_count == 0 }

  if capacity < 1 { fail CapacityTooSmall { capacity } }
  Sampler { capacity, offer_count: 0, held: [], rng: random.new(seed) }
}

// Every offer so far is equally likely to be held, wherever it came and even if it's a repeat.
pub fn Sampler.offer(edit self, key: [u8]) {
  claim @capacity == old @capacity and @offer_count == old @offer_count + 1
  claim if old @held.size < @capacity { @held == old @held + [key] }
  claim every kept in @held { kept == key or (old @held).has(kept) }

  @offer_count += 1
  if @held.size < @capacity {
    @held.push(copy key)
  } else {
    // This is reservoir sampling: offer n takes a random place with a chance of capacity in n.
    place = @rng.below(@offer_count)
    if place < @capacity { @held[place] = copy key }
  }
}

// Returns the keys that are held, as `train` and `advise` take them.
pub fn Sampler.sample(self) -> List<[u8]> {
  claim result.size == @held.size and every i in 0..result.size { result[i] == @held[i] }

  @held.map(key => key[..])
}
