import random

import ../bench/workloads { Kind }
import ../test/models { PlainCoder }
import ../test/samples { Letter, all_keys, keys_of, spell }
import ./finder { Finder }
import ./symbols { block_size }
import ./training

fn Coder.encode(self, key: [u8]) -> List<u8> {
  var out = List<u8>()
  @encode_into(key, edit out)
  out
}

// A table chooses its way of encoding, so these make it take one or the other.
fn Coder.with_automaton(self) -> Coder {
  Coder { ..self, encoder: Encoder.with_automaton(@symbols) else panic("the table is small") }
}

fn Coder.searching(self, starts: [List<u8>]) -> Coder {
  Coder { ..self, encoder: :searching(Finder(starts)) }
}

// Weights that are powers of two give codes of all lengths, which training seldom would.
fn coders_for(starts: [List<u8>], powers: [u8]) -> (Coder, PlainCoder) {
  lengths = codes.lengths_for(List.filled_by(starts.size + 1, i => {
    if powers.is_empty() { Size(1) } else { Size(1 << (powers[i % powers.size] % 40)) }
  }))

  coders_of(Plan { starts, lengths })
}

fn coders_of(plan: Plan) -> (Coder, PlainCoder) {
  (Coder(plan.starts, plan.lengths) else panic("the lengths are a tree's"), PlainCoder(plan))
}

// The codes of any series of symbols stand for a key, but they may not be that key's encoding.
fn expect_decoded_if_encoding(coder: Coder, plain: PlainCoder, series: [Int]) {
  bytes = plain.pack(series)
  key = series
    .filter(symbol => symbol > 0)
    .flat_map(symbol => copy ranges.prefix_of(plain.plan.starts, symbol - 1))
  expect coder.decode(bytes) == if plain.encode(key) == bytes { key } else { none }
  var trusted = List<u8>()
  coder.decode_into(bytes, edit trusted)
  expect trusted == key
}

test "codes are only decoded if their key has them" (words: List<List<Letter>>, powers: List<u8>) {
  starts = ranges.divide(words.first_items(4).map(word => spell(word.first_items(5))), 1000)
  (coder, plain) = coders_for(starts, powers)

  // These are the end of a key, and the ranges that are next to a learned start.
  var chosen: List<Int> = [0, 1, starts.size]
  for i, start in starts {
    if start.size > 1 { chosen.extend([i, i + 1]) }
  }

  chosen.dedup()
  for first in chosen {
    for second in chosen {
      for third in [0, 1, chosen[(first + second) % chosen.size]] {
        expect_decoded_if_encoding(coder, plain, [first, second, third])
      }
    }
  }
}

test "limits that need more than the checked bits are still exact" {
  prefix = copy "Keys which differ late in a long prefix".bytes
  starts = ranges.divide([prefix], 1000)
  (coder, plain) = coders_for(starts, [])
  for size in 1..=prefix.size {
    for change in [0xff, 0, 1] {
      var rest = copy prefix[1..size]
      if rest.last() is some(last) { rest[size - 2] = last +% u8(change) }
      rest_symbols = rest.map(byte => starts.count(start => start <= [byte]))

      // Both the range before the prefix and the one after it stand for just its first byte.
      before = starts.count(start => start <= prefix[..1])
      for first in [before, before + 2] {
        expect_decoded_if_encoding(coder, plain, [first] + rest_symbols)
      }
    }
  }
}

test "the format, worked by hand" {
  // The end of a key and the byte 0 share the place of one 8-bit code.
  lengths = List.filled_by(257, i => Length(if i < 2 { 9 } else { 8 }))
  coder = Coder(ranges.divide([], 256), lengths) else panic("the lengths are a tree's")
  expect coder.encode("") == []
  expect coder.encode("ab") == ['a', 'b']
  expect coder.encode([0]) == [0, 0b1000_0000]
  expect coder.encode([0, 0xff]) == [0, 0b1111_1111, 0b1000_0000]
  expect coder.encode([0, 2]) == [0, 0b1000_0001]
  expect coder.decode([0, 0b1000_0001]) == [0, 2]
}

test "any ranges and codes keep short keys in order" (words: List<List<Letter>>, powers: List<u8>) {
  starts = ranges.divide(words.map(word => spell(word.first_items(3))), 1000)
  (coder, _) = coders_for(starts, powers)
  keys = all_keys(3)
  encoded = keys.map(key => coder.encode(key))
  for i in 1..keys.size { expect encoded[i - 1] < encoded[i] }
  for i, key in keys { expect coder.decode(encoded[i]) == key }
}

test "encoding matches a plain version" (words: List<List<Letter>>, powers: List<u8>, tail: [u8]) {
  prefixes = words.first_items(8).map(word => spell(word.first_items(40)))
  starts = ranges.divide(prefixes, 1000)
  (coder, plain) = coders_for(starts, powers)
  expect coder.plan() == plain.plan
  key = prefixes.flatten() + tail.first_items(40)
  expect coder.encode(key) == plain.encode(key)
  expect coder.searching(starts).encode(key) == coder.encode(key)
  expect coder.decode(coder.encode(key)) == key
}

// Tries keys that stop at each byte of each prefix, or leave it there by a byte that's just above
// or below it or is foreign, and then go on into a prefix again.
fn expect_plain_near(prefixes: [List<u8>], powers: [u8]) {
  starts = ranges.divide(prefixes, 1000)
  (built, plain) = coders_for(starts, powers)
  coder = built.with_automaton()
  for prefix in prefixes {
    for size, byte in prefix {
      front = prefix[..size]
      for key in [
        copy front,
        front + prefix,
        front + [byte +% 1] + prefix[size + 1..],
        front + [byte -% 1] + prefix[size + 1..],
        front + ['#'] + prefix + ['~', '#'] + front,
      ] {
        expect coder.encode(key) == plain.encode(key)
      }
    }
  }
}

test "keys that leave a prefix anywhere" (
  stem: List<Letter>,
  branches: List<(u8, List<Letter>)>,
  powers: List<u8>,
) {
  prefixes = branches.first_items(3)
    .map(((cut, letters)) => { spell(stem.first_items(cut % 24) + letters.first_items(12)) })
  expect_plain_near(prefixes, powers)
}

test "long prefixes of every size, and some that overlap themselves" {
  powers: List<u8> = each([], [0, 20, 3, 0, 0, 9, 30])
  text = "the quick brown fox jumps over the lazy dog".bytes
  for size in [7, 8, 9, 10, 11, 16, 17, 18, 19, 26, 27, 28, 36] {
    expect_plain_near([copy text[..size]], powers)
  }

  expect_plain_near(keys_of(["abababababababab", "babababababababb", "ab"]), powers)
  for byte in [u8(0), 0xff] {
    expect_plain_near([List.filled(30, byte), [byte, byte]], powers)
  }
}

test "trained tables match a plain version on the benchmark's keys, and on strangers" {
  kind = each(Kind.all)
  texts = workloads.keys(kind, 400)
  keys = texts.map(text => text.bytes)
  plan = training.plan(keys[..300], ranges.divide([], 256), 700)
  (coder, plain) = coders_of(plan)
  expect coder.encoder is :machine(_, _)
  others = keys[300..].map(key => copy key) + workloads.strangers(kind, 60)
  for key in others + [others[80..120].flatten() + others[..20].flatten()] {
    expect coder.encode(key) == plain.encode(key)
    expect coder.decode(coder.encode(key)) == key
  }
}

test "an automaton that runs out of numbers for its outputs still agrees" {
  pairs = List.filled_by(300, n => copy [u8(n / 256), u8(n % 256)][..])
  starts = ranges.divide(pairs + pairs.map(pair => pair + [7]), 4096)
  (coder, plain) = coders_for(starts, [])
  expect coder.encoder is :machine(machine, _) and machine.outputs.size == 1 << 16
  for pair in pairs {
    key = pair + [5] + pair + [200] + pair
    expect coder.encode(key) == plain.encode(key)
  }
}

test "a table that's too large for an automaton is searched" {
  var rng = random.new(1)
  prefixes = List.filled_by(1000, _ => rng.bytes(7))
  starts = ranges.divide(prefixes, 4096)
  (coder, plain) = coders_for(starts, [])
  key = prefixes[..40].flatten() + rng.bytes(40)
  expect coder.encoder is :searching(_)
  expect coder.encode(key) == plain.encode(key)
  expect coder.decode(coder.encode(key)) == key
}

test "a table of very long prefixes is searched, though an automaton would agree" {
  prefix = List.filled(ranges.max_start_size, u8('a'))
  plan = training.plan([prefix[..]].repeat(200), ranges.divide([], 256), 300)
  (coder, plain) = coders_of(plan)
  key = prefix + prefix[1..] + ['b'] + prefix[..100]
  expect coder.encoder is :searching(_)
  expect coder.encode(key) == plain.encode(key)
  expect coder.with_automaton().encode(key) == coder.encode(key)
}

test "keys of every size, with the longest codes" {
  starts = ranges.divide(keys_of(["aaaa"]), 1000)

  // The end of a key and the first 24 bytes have 32, 32, 31… 9 bits, in the place of one 8-bit
  // code.
  lengths = List.filled_by(starts.size + 1, i => {
    Length(if i < 25 { min(32, 33 - i) } else if i < 238 { 8 } else { 7 })
  })

  (built, plain) = coders_of(Plan { starts, lengths })
  coder = if each(false, true) { built.searching(starts) } else { built }
  for size in 0..150 {
    for key in [List.filled(size, u8(0)), List.filled_by(size, i => u8(i % 7)) + "aaaaa".bytes] {
      expect coder.encode(key) == plain.encode(key)
      expect coder.decode(coder.encode(key)) == key
    }
  }
}

test "what's already in the output is left alone" {
  (coder, _) = coders_for(ranges.divide([], 256), [])
  var out: List<u8> = [7, 0]
  coder.encode_into("", edit out)
  expect out == [7, 0]
  coder.encode_into("hat", edit out)
  expect out == [7, 0] + coder.encode("hat")
  out = [7, 0]
  coder.decode_into(coder.encode("hat"), edit out)
  expect out == [7, 0, 'h', 'a', 't']
}

test "prefixes around the size of a block, at every place in the buffer" {
  for size in [block_size - 1, block_size, block_size + 1, ranges.max_start_size] {
    prefix = List.filled_by(size, i => u8(i))
    (coder, _) = coders_for(ranges.divide([prefix], 1000), [])
    for lead in 0..decoder.buffer_size + 3 {
      key = List.filled(lead, u8('x')) + prefix + prefix + ['y']
      expect coder.decode(coder.encode(key)) == key
    }
  }
}

// Training makes only some of the plans that can be loaded, since it cuts a prefix on both sides.
test "any sound plan makes a table" (
  words: List<List<Letter>>,
  others: List<List<u8>>,
  powers: List<u8>,
) {
  cuts = words.first_items(12).map(word => spell(word.first_items(ranges.max_start_size)))
    + others.first_items(4).map(cut => copy cut.first_items(12))
  var starts = (cuts.filter(cut => not cut.is_empty()) + ranges.divide([], 256)).sorted()
  starts.dedup()
  (coder, plain) = coders_for(starts, powers)
  for key in cuts + [cuts.flatten()] { expect coder.encode(key) == plain.encode(key) }
}

// The claims would allow a decoder that's never sure, which would encode every key again.
test "nearly all encodings are accepted by their bits alone" {
  texts = workloads.keys(each(Kind.all), 600)
  keys = texts.map(text => text.bytes)
  plan = training.plan(keys[..300], ranges.divide([], 256), 700)
  (coder, _) = coders_of(plan)
  var sure = 0, out = List<u8>()
  for key in keys[300..] {
    sure += Int(coder.decoder.decode_into(coder.symbols, coder.encode(key), edit out))
  }

  expect sure >= 285
}
