import random

import ../bench/workloads { Kind }
import ../test/models { plain_beginnings, plain_split }
import ../test/samples { Letter, keys_of, orders, spell, views }
import ./beginnings { Beginning, least_gain }
import ./codes { Length }
import ./surveys { chance_uses, step_cost }

fn plan_for(keys: [List<u8>], budget: Int, named: [List<u8>] = []) -> Plan {
  plan(views(keys), ranges.divide(named, budget), budget)
}

fn Plan.prefixes(self) -> List<List<u8>> {
  List.filled_by(@starts.size, range => copy ranges.prefix_of(@starts, range))
}

fn Plan.length_for(self, key: [u8]) -> Length { @lengths[@starts.count(start => start <= key)] }

test "a long prefix is learned whole, and the steps toward it are dropped" {
  keys = List.filled_by(50, i => "/usr/share/documents/".bytes + [u8(200 + i)])
  learned = plan_for(keys, 4096).prefixes().filter(prefix => prefix.size > 1)
  expect learned == keys_of(["/usr/share/documents/"])
}

test "a long beginning is kept, though longer prefixes take all of its uses" {
  heads = orders(0, 10, 10, 64).map(key => copy key[..71])
  keys = heads.flat_map(head => [head + ['x'], head + ['y']]).repeat(4)
  learned = plan_for(keys, 400).prefixes()
  expect heads.all(head => learned.has(head) and learned.has(head + ['x']))
}

test "long beginnings are found in a large sample where no pair is worth joining" {
  var rng = random.new(1)
  heads = List.filled_by(1000, _ => List.filled_by(40, _ => u8('0') + u8(rng.below(10))))
  keys = List.filled_by(20_000, n => heads[n % 1000] + "{rng.below(1000).zero_pad(3)}".bytes)
  expect plan_for(keys.map(key => copy key[..7]), 4096).starts.size == 256
  expect Set.of(plan_for(keys, 4096).starts).has_all(Set.of(heads))
}

test "busier ranges get shorter codes" {
  trained = plan_for(keys_of(["m"]).repeat(1000) + keys_of(["d"]).repeat(30), 256)
  expect trained.length_for("m") <= 2
  expect trained.length_for("m") < trained.length_for("d") < trained.length_for("\t")
}

test "a small budget goes to the prefix that saves most" {
  keys = keys_of(["ab"]).repeat(5) + keys_of(["xy"]).repeat(50) + keys_of(["mn"]).repeat(9)
  expect plan_for(keys, 258).prefixes().filter(prefix => prefix.size > 1) == keys_of(["xy"])
}

test "the budget is kept, and used" {
  keys = List.filled_by(200, i => copy "user:{i * 7919 % 1000}:{i % 13}:name".bytes)
  for budget in [256, 257, 258, 259, 300] {
    expect budget - 1 <= plan_for(keys, budget).starts.size <= budget
  }
}

test "nothing is learned from no keys, empty keys or chance" {
  for keys in [keys_of([]), keys_of(["", ""]), keys_of(["abcdefg"])] {
    expect plan_for(keys, 4096).starts.size == 256
  }
}

test "a very long key gives prefixes that fit" {
  for byte in [u8(0), 'a', 0xff] {
    starts = plan_for([List.filled(3000, byte)], 4096).starts
    expect starts.any(start => start.size >= 128)
    expect starts.all(start => start.size <= ranges.max_start_size)
  }
}

test "a named prefix keeps its entries, though the sample has a better use for them" {
  keys = keys_of(["ab"]).repeat(5) + keys_of(["xy"]).repeat(50)
  for (budget, learned) in [(258, keys_of(["mn"])), (260, keys_of(["mn", "xy"]))] {
    trained = plan_for(keys, budget, keys_of(["mn"]))
    expect trained.prefixes().filter(prefix => prefix.size > 1) == learned
  }
}

test "a named prefix that the sample uses gets a short code" {
  trained = plan_for(keys_of(["mn"]).repeat(1000), 260, keys_of(["mn", "xy"]))
  expect trained.length_for("mn") <= 2 < trained.length_for("xy")
}

// Trains with no shortcuts. Each round splits every key again, and sorts every candidate. The named
// prefixes come before all others. It's for samples so small that a few of their keys are all of
// them.
fn plain_plan(sample: [List<u8>], budget: Int, named: [List<u8>] = []) -> Plan {
  var starts = ranges.divide(named, budget)
  var best = Plan { starts, lengths: [] }, best_cost = F64.infinity()
  var offers = List<(List<u8>, F64)>(), has_looked = false
  room = (budget - starts.size) / 2
  for round in 0..=last_round {
    all_steps = sample.map(key => plain_split(starts, key))
    var uses = List.filled(starts.size, 0)
    for range in all_steps.flatten() { uses[range] += 1 }
    lengths = codes.lengths_for([Size(0)] + uses.map(count => Size(4 * count + 1)))
    bits = all_steps.flatten().sum(range => Int(lengths[range + 1]))
    cost = F64(bits) + step_cost * F64(uses.sum())
    if cost < best_cost { (best, best_cost) = (Plan { starts, lengths }, cost) }

    next = ranges.divide(named + plain_best_prefixes(starts, all_steps, offers), budget)
    if not has_looked and (round == looking_round or next == starts) {
      all = plain_beginnings(sample)
        .map(beginning => (copy beginning.bytes(), plain_saving(starts, uses, beginning)))
        .filter(pair => pair.1 > 0.0)
        .sorted_by(pair => -pair.1)
      gained = all.first_items(room).sum(pair => pair.1)
      if gained >= least_gain * cost and 2.0 * gained >= all.sum(pair => pair.1) {
        offers = copy all.first_items(room)
      }

      has_looked = true
      if next == starts and not offers.is_empty() { continue }
    }

    if next == starts { break }
    starts = next
  }

  best
}

fn plain_saving(starts: [List<u8>], range_uses: [Int], beginning: Beginning) -> F64 {
  var at = 0, bits = 0.0
  for range in plain_split(starts, beginning.key) {
    prefix = ranges.prefix_of(starts, range)
    if at > 0 and beginning.from <= at <= beginning.size - prefix.size {
      var uses = 0
      for other, count in range_uses {
        if ranges.prefix_of(starts, other) == prefix { uses += count }
      }

      bits += (F64(range_uses.sum()) / F64(uses)).log2() + step_cost
    }

    at += prefix.size
  }

  bits * F64(beginning.count - chance_uses)
}

// The bits that are saved if `count` runs of some parts each become one step.
fn plain_joined_saving(count: Int, part_uses: [Int], steps: Int) -> F64 {
  fewer_steps = count * (part_uses.size - 1)
  var bits = plain_n_log_n(steps) - plain_n_log_n(steps - fewer_steps) + plain_n_log_n(count)
  for uses in part_uses { bits -= plain_n_log_n(uses) - plain_n_log_n(uses - count) }
  (bits + step_cost * F64(fewer_steps)) * F64(count - chance_uses) / F64(count)
}

fn plain_n_log_n(n: Int) -> F64 { F64(n) * F64(max(n, 1)).log2() }

fn plain_best_prefixes(
  starts: [List<u8>],
  all_steps: [List<Size>],
  offers: [(List<u8>, F64)],
) -> List<List<u8>> {
  prefixes = List.filled_by(starts.size, range => ranges.prefix_of(starts, range))
  var uses = Map.of(prefixes, prefix => (prefix, 0)), pairs = Map<([u8], [u8]), Int>(), total = 0
  for steps in all_steps {
    for i, range in steps {
      uses.increment(prefixes[range])
      if i > 0 { pairs.increment((prefixes[steps[i - 1]], prefixes[range])) }
      total += 1
    }
  }

  var savings = copy offers
  for prefix, count in uses {
    if prefix.size == 1 or count <= chance_uses { continue }
    first = plain_split(starts, prefix[..prefix.size - 1])[0]
    parts = [first] + plain_split(starts, prefix[prefixes[first].size..])
    part_uses = parts.map(range => uses[prefixes[range]] + count)
    savings.push(
      (copy prefix, plain_joined_saving(count, part_uses, total + count * (parts.size - 1)))
    )
  }

  for (first, second), count in pairs {
    if count <= chance_uses or first.size + second.size > ranges.max_start_size { continue }
    savings.push((first + second, plain_joined_saving(count, [uses[first], uses[second]], total)))
  }

  savings.filter(pair => pair.1 > 0.0).sorted_by(pair => -pair.1).map(pair => pair.0)
}

test "training matches a plain version" (words: List<List<Letter>>, picks: List<u8>, spare: u8) {
  pieces = words.first_items(8).map(word => spell(word.first_items(10))) + [[]]
  keys = picks.first_items(30).map(n => pieces[n % pieces.size] + pieces[n / 16 % pieces.size])
  budget = ranges.min_count + Int(spare) % 64
  expect plan_for(keys, budget) == plain_plan(keys, budget)
}

test "training matches a plain version on the benchmark's keys" {
  keys = workloads.keys(each(Kind.all), 150).map(text => copy text.bytes)
  expect plan_for(keys, 500) == plain_plan(keys, 500)
}

test "training matches a plain version on long tenant ids" {
  // The budgets have room for all of the tenants, for most, and for few.
  (keys, budget) = (orders(0, 100, 20, 64), each(400, 286, 266))
  expect plan_for(keys, budget) == plain_plan(keys, budget)
}

test "training with named prefixes matches a plain version" (
  words: List<List<Letter>>,
  picks: List<u8>,
  names: List<List<Letter>>,
  spare: u8,
) {
  pieces = words.first_items(8).map(word => spell(word.first_items(10))) + [[]]
  keys = picks.first_items(30).map(n => pieces[n % pieces.size] + pieces[n / 16 % pieces.size])
  named = names.first_items(4).map(word => spell(word.first_items(4)))
    + keys.first_items(3).map(key => copy key.first_items(spare % 7))
  budget = ranges.divide(named, 1000).size + Int(spare) % 32
  expect plan_for(keys, budget, named) == plain_plan(keys, budget, named)
}

test "training with named prefixes matches a plain version on the benchmark's keys" {
  keys = workloads.keys(each(Kind.all), 170).map(text => copy text.bytes)
  named = List.filled_by(20, i => copy keys[150 + i].first_items(2 * i))
  expect plan_for(keys[..150], 500, named) == plain_plan(keys[..150], 500, named)
}
