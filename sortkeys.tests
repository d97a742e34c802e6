import codec

import ./test/samples {
  Letter, all_keys, golden_table_bytes, keys_of, new_event_prefixes, new_events, old_events, orders,
  spell, views,
}

fn train_on(keys: [List<u8>], budget: Int, prefixes: [List<u8>] = []) -> Table {
  train(views(keys), budget, views(prefixes))
}

fn address(n: Int) -> List<u8> {
  copy "https://example.com/{["books", "music", "tools"][n % 3]}/item-{n * 7}".bytes
}

fn shop_table() -> Table { train_on(List.filled_by(60, n => address(n)), 400) }

fn expect_kept(table: Table, sorted_keys: [List<u8>]) {
  encoded = sorted_keys.map(key => table.encode(key))
  for i, key in sorted_keys {
    expect table.decode(encoded[i]) == key
    expect encoded[i].size <= 4 * key.size and encoded[i].last() != 0
    if i > 0 {
      expect (encoded[i - 1] < encoded[i]) == (sorted_keys[i - 1] < key)
    }
  }
}

test "all short keys keep their order and come back" (sample: List<List<Letter>>, spare: u8) {
  keys = sample.first_items(20).map(word => spell(word.first_items(20)))
  table = train_on(keys.repeat(4), min_budget + Int(spare))
  expect table.entry_count() <= min_budget + Int(spare)
  expect_kept(table, (all_keys(3) + keys).sorted())
}

test "keys unlike the sample keep their order and come back" (keys: List<List<u8>>, cut: u8) {
  // The same keys after part of a familiar one leave the trained ranges at every point.
  familiar = address(5).first_items(cut % 32)
  expect_kept(shop_table(), (keys + keys.map(key => familiar + key)).sorted())
}

test "a key sorts before the keys that extend it, even by zeros" {
  key = address(4) + List.filled(20, u8(0))
  for table in [shop_table(), train([]), train_on([List.filled(200, u8(0))], 300)] {
    expect_kept(table, List.filled_by(key.size + 1, size => copy key[..size]))
    expect_kept(table, List.filled_by(70, size => List.filled(size, u8(0))))
    expect_kept(table, List.filled_by(70, size => List.filled(size, u8(0xff))))
  }
}

test "keys like the sample get shorter" {
  key = address(1000)
  expect shop_table().encode(key).size <= key.size / 4
}

// Returns the mean size of 10,000 later orders, once they've kept their order and come back.
fn mean_for_orders(
  sample: [List<u8>],
  tenant_count: Size,
  digits: Size,
  budget: Int = 4096,
) -> F64 {
  table = train_on(sample, budget)
  later = orders(40_000, 50_000, tenant_count, digits)
  expect table.entry_count() <= budget
  expect_kept(table, later.sorted())
  F64(table.encoded_size(views(later))) / F64(later.size)
}

test "long tenant ids are learned" {
  expect orders(1, 2, 1000, 32)
    == keys_of(["tenant/6b86b273ff34fce19d6b804eff5a3f57/orders/007919"])
  (tenant_count, digits) = each((1000, 32), (1000, 64), (300, 64))
  expect mean_for_orders(orders(0, 40_000, tenant_count, digits), tenant_count, digits) < 7.0
}

test "long tenant ids are learned from a sorted sample" {
  expect mean_for_orders(orders(0, 40_000, 1000, 64).sorted(), 1000, 64) < 7.0
}

test "long tenant ids are learned from ten keys each" {
  expect mean_for_orders(orders(0, 10_000, 1000, 64), 1000, 64) < 7.0
}

table IdKind | letters: Str {
  bits       | "01"
  bases      | "ACGT"
  decimal    | "0123456789"
  hex        | "0123456789abcdef"
  mixed      | "\0\t +-./09AZaz~é"
}

type IdSize = Int where 24 <= it <= 200
type TenantCount = Int where 1 <= it <= 60
type KeysEach = Int where 8 <= it <= 20

test "keys that share long beginnings get about as short as if those were named" (
  kind: IdKind,
  id_size: IdSize,
  tenant_count: TenantCount,
  keys_each: KeysEach,
  has_lead: Bool,
  spare: u8,
  seed: u8,
) {
  var rng = random.new(seed)
  beginnings = List.filled_by(tenant_count, _ => {
    id = List.filled_by(id_size, _ => kind.letters[rng.below(kind.letters.size)])
    if has_lead { "tenant/".bytes + id } else { id }
  })

  sample = List.filled_by(tenant_count * keys_each, n => {
    beginnings[n % tenant_count] + "{rng.below(10_000)}".bytes
  })

  // Training needn't find the best table, so it has some room for the shorter prefixes on its way.
  budget = min_budget + 2 * tenant_count + 16 + Int(spare)
  expect train_on(sample, budget).encoded_size(views(sample))
    <= train_on(sample, budget, beginnings).encoded_size(views(sample)) + 2 * sample.size
}

test "tenants that don't all fit still shrink" {
  expect mean_for_orders(orders(0, 40_000, 5000, 32), 5000, 32) <= 23.8
}

test "a larger budget has room for more tenants" {
  expect mean_for_orders(orders(0, 40_000, 5000, 32), 5000, 32, 65_536) < 7.0
}

// Orders of 40 tenants who come after the first 1,000.
fn late_orders() -> List<List<u8>> { orders(40_000, 50_000, 40, 32, first_tenant: 1000) }

test "tenants that weren't in the sample keep their order among those that were" {
  table = train_on(orders(0, 40_000, 1000, 32), 4096)
  expect_kept(table, (orders(40_000, 50_000, 1000, 32) + late_orders()).sorted())
  expect table.encoded_size(views(late_orders())) < 66 * 10_000
}

test "long beginnings are still learned beside named prefixes" {
  names = late_orders()[..40].map(key => copy key[..key.size - "NNNNNN".size])
  table = train_on(orders(0, 40_000, 1000, 32), 4096, names)
  expect table.encoded_size(views(orders(40_000, 50_000, 1000, 32))) < 6 * 10_000
  expect table.encoded_size(views(late_orders())) < 6 * 10_000
}

test "a budget that can't cover every byte is refused" {
  expect train([], 255) fails BudgetTooSmall { budget: 255 }
  expect train([], -1) fails BudgetTooSmall { budget: -1 }
  expect train([], 256).entry_count() == 256
  expect train([], Int.max_value()).entry_count() == 256
  expect "{BudgetTooSmall { budget: 9 }}"
    == "a table needs at least 256 entries, but the budget is 9"
}

test "zeros after an encoding are ignored" {
  table = shop_table()
  expect table.decode(table.encode(address(9)) + [0, 0, 0, 0, 0, 0, 0, 0, 0]) == address(9)
  expect table.decode([0, 0]) == []
}

test "only encodings are decoded" {
  table = shop_table()
  expect table.decode([0, 0, 0, 0, 0, 1]) fails NotAKey {}
  for first in 0..256 {
    for second in [1, 0x55, 0x80, 0xff] {
      bytes = [u8(first), u8(second)]
      key = table.decode(bytes) catch _ { continue }
      expect table.encode(key) == bytes
    }
  }
}

test "any bytes can be given to the trusted decoder" (bytes: [u8]) {
  table = train([])
  var key = List<u8>()
  table.decode_trusted_into(bytes, edit key)
  expect key == (table.decode(bytes) catch _ { return })
}

type BoundKind = unbounded | including | excluding

fn BoundKind.at(self, key: [u8]) -> Bound {
  match self {
    :unbounded => :unbounded
    :including => :including(key)
    :excluding => :excluding(key)
  }
}

fn letters_table() -> Table { train_on(all_keys(3).filter(key => key.has('a')), 300) }

test "translated bounds find the same keys" {
  table = letters_table()
  keys = all_keys(3)
  encoded = keys.map(key => table.encode(key))
  (low_kind, high_kind) = (each(BoundKind.all), each(BoundKind.all))
  for low in all_keys(1) + [['a', 0], ['a', 0xff]] {
    for high in all_keys(2) {
      span = table.span_between(low_kind.at(low), high_kind.at(high))
      for i, key in keys {
        is_above = low_kind == :unbounded or low < key or (low == key and low_kind == :including)
        is_below =
          high_kind == :unbounded or key < high or (key == high and high_kind == :including)
        expect span.has(encoded[i]) == (is_above and is_below)
      }
    }
  }
}

test "a prefix search finds the keys with that prefix, padded or not" {
  table = letters_table()
  keys = all_keys(3)
  encoded = keys.map(key => table.encode(key))
  for prefix in keys {
    span = table.span_with_prefix(prefix)
    for i, key in keys {
      expect span.has(encoded[i]) == key.starts_with(prefix)
      expect span.has(encoded[i] + [0, 0, 0]) == key.starts_with(prefix)
    }
  }
}

test "a prefix search can stop partway through a trained prefix" {
  table = shop_table()
  keys = List.filled_by(30, n => address(n))
  for size in 0..=address(4).size {
    prefix = copy address(4)[..size]
    span = table.span_with_prefix(prefix)
    for key in keys {
      expect span.has(table.encode(key)) == key.starts_with(prefix)
    }
  }
}

test "a table that's saved and loaded encodes as it did" (keys: List<List<u8>>) {
  table = shop_table()
  loaded = Table.from_bytes(table.to_bytes())
  expect loaded.entry_count() == table.entry_count()
  for key in keys + [address(3), address(999)] { expect loaded.encode(key) == table.encode(key) }
}

test "the longest prefixes can be saved" {
  key = List.filled(255, u8('a'))
  table = train_on([key].repeat(9), 4096)
  expect table.coder.plan().starts.has(key)
  expect Table.from_bytes(table.to_bytes()).coder.plan() == table.coder.plan()
}

test "a saved table that's cut short or changed anywhere is refused" {
  saved = train([]).to_bytes()
  for at in 0..saved.size {
    expect Table.from_bytes(saved[..at]) fails NotATable {}
    var changed = copy saved
    changed[at] ^= 1
    expect Table.from_bytes(changed) fails NotATable {}
  }
}

test "a saved move, a table with more bytes after it, and zeros aren't tables" {
  table = train([])
  saved = table.to_bytes()
  for other in [Move(table, table).to_bytes(), saved + [0], saved + saved, List.filled(64, u8(0))] {
    expect Table.from_bytes(other) fails NotATable {}
  }
}

type Flaw =
  | no_ranges
  | swapped
  | repeated
  | missing_byte
  | empty_start
  | long_start
  | few_lengths
  | no_tree

test "an unsound table is refused even if its checksum is right" {
  var plan = train_on([copy "ab".bytes].repeat(9), 258).coder.plan()
  at = plan.starts.find(copy "ab".bytes) else panic("it's all that there was to learn")
  match each(Flaw.all) {
    :no_ranges => plan = Plan { starts: [], lengths: [1] }
    :swapped => plan.starts.swap(at, at + 1)
    :repeated => plan.starts[at + 1] = plan.starts[at]
    :missing_byte => plan.starts[at + 2] = copy "ad".bytes
    :empty_start => plan.starts[0] = []
    :long_start => plan.starts[at].grow_to(256, 0)
    :few_lengths => plan.lengths = [1, 1]
    :no_tree => plan.lengths[at] += 1
  }

  expect Table.from_bytes(plan.to_bytes()) fails NotATable {}
}

test "a table that the first version saved still encodes the same" {
  table = Table.from_bytes(golden_table_bytes)
  expect table.to_bytes() == golden_table_bytes
  expect table.encode("https://example.com/books/item-42") == [0xa0, 0x72, 0x80]
  expect codec.hex(table.encode("https://example.org"))
    == "d4dcdcda9b700070f19bd44dd9b535e303769dae35"
  expect table.encode("\0é") == [0x00, 0x3e, 0x2f, 0x56]
}

test "a table's fingerprint is the same in every version" {
  // `sha256sum golden/shop.table` starts with this.
  expect codec.hex(Table.from_bytes(golden_table_bytes).fingerprint()) == "84f8db3188a1940f"
}

test "a table keeps its fingerprint when it's saved and loaded, and another table has another" {
  table = train_on(old_events(), 4096)
  expect Table.from_bytes(table.to_bytes()).fingerprint() == table.fingerprint()
  expect train_on(new_events(), 4096).fingerprint() != table.fingerprint()
}

test "tables that only differ in their codes have different fingerprints" {
  tables = List.filled_by(20, n => train_on([List.filled(9, u8(10 * n))], 256))
  expect Set.of(tables.map(table => table.coder.plan().starts)).size == 1
  expect Set.of(tables.map(table => table.fingerprint())).size == 20
}

// The fingerprint notices any change to what training chooses. Only update it if that was meant.
test "with nothing named, this year's events give a known table, which lacks next year's prefixes" {
  for table in [train(views(old_events())), train_on(old_events(), 4096, keys_of([""]))] {
    expect codec.hex(table.fingerprint()) == "f6379c26ac676aac"
    expect new_event_prefixes().all(prefix => table.encode(prefix).size >= 23)
  }
}

test "naming next year's prefixes shortens its keys, and this year's stay short" {
  table = train_on(old_events(), 4096, new_event_prefixes())
  expect new_event_prefixes().all(prefix => table.encode(prefix).size <= 4)
  expect table.encoded_size(views(new_events())) < 20 * 20_000
  expect table.encoded_size(views(old_events())) < 6 * 20_000
}

test "the order of named prefixes, their repeats and the empty one don't matter" {
  names = new_event_prefixes()
  var jumbled = names.reversed().flat_map(name => [name, name])
  jumbled.insert(17, [])
  expect train_on(old_events(), 4096, jumbled).fingerprint()
    == train_on(old_events(), 4096, names).fingerprint()
}

fn archive_prefixes() -> List<List<u8>> {
  keys_of(["archive/2027/", "archive/"]) + [List.filled(9, u8(0xff)), List.filled(255, u8('x'))]
}

test "named prefixes are learned with no sample, and are saved with the table" {
  trained = train_on([], 4096, archive_prefixes())
  for table in [trained, Table.from_bytes(trained.to_bytes())] {
    expect archive_prefixes().all(prefix => table.encode(prefix).size <= 4)
    expect table.encode("archive/2027/q").size <= 8
  }
}

test "keys around named prefixes keep their order, come back and are found" {
  table = train_on([], 4096, archive_prefixes())
  keys = keys_of([
    "archive",
    "archive/",
    "archive/2027",
    "archive/2027/",
    "archive/2027/q",
    "archive/2028",
    "archive0",
  ])

  expect keys.is_sorted()
  expect_kept(table, keys)
  span = table.span_with_prefix("archive/2027")
  expect keys.filter(key => span.has(table.encode(key))) == keys[2..5]
}

test "any named prefixes are learned, in any order, on any budget that they fit" (
  sample: List<List<Letter>>,
  names: List<List<Letter>>,
  spare: u8,
) {
  keys = sample.first_items(20).map(word => spell(word.first_items(20)))
  named = names.first_items(6).map(word => spell(word.first_items(12)))
    + keys.first_items(2).map(key => copy key.first_items(spare % 11))
  needed = train_on([], 4096, named).entry_count()
  budget = needed + Int(spare) % 16
  table = train_on(keys.repeat(4), budget, named)
  expect table.entry_count() <= budget
  expect train_on(keys.repeat(4), budget, named.sorted() + named).to_bytes() == table.to_bytes()

  var tried = copy keys
  for prefix in named {
    for rest in all_keys(2) {
      expect table.encode(prefix + rest).size <= 4 + 4 * rest.size
      tried.push(prefix + rest)
    }
  }

  expect_kept(table, tried.sorted())
}

test "the first named prefix that's too long is refused" {
  names = [copy "a".bytes, List.filled(256, u8('x')), List.filled(300, u8('y'))]
  expect train_on(old_events(), 4096, names) fails PrefixTooLong { position: 1 }
  expect train_on([], 4096, keys_of(["", "a", "a"]) + names) fails PrefixTooLong { position: 4 }
  expect "{PrefixTooLong { position: 1 }}" == "the prefix at position 1 has over 255 bytes"
}

test "named prefixes are refused just if they don't fit in the budget" {
  // Each needs an entry where its keys start and one where they end, unless that's there already.
  for (names, needed) in [
    (keys_of(["ab"]), 258),
    (keys_of(["ab", "ab", "", "a"]), 258),
    (keys_of(["ab", "ac"]), 259),
    (keys_of(["ab", "abc"]), 260),
    ([['a', 0xff]], 257),
    ([[0xff, 0xff]], 257),
    (new_event_prefixes(), 336),
  ] {
    keys = List.filled_by(60, n => address(n))
    table = train_on(keys, needed, names)
    expect table.entry_count() == needed and names.all(name => table.encode(name).size <= 4)
    expect train_on(keys, needed - 1, names) fails TooManyPrefixes { needed, allowed: needed - 1 }
  }

  pair = keys_of(["ab", "cd"])
  expect train_on([], 259, pair) fails TooManyPrefixes { needed: 260, allowed: 259 }
  expect train_on([], 260, pair).entry_count() == 260
  expect train_on([], 256, keys_of(["", "a", "z"])).entry_count() == 256
  expect "{TooManyPrefixes { needed: 336, allowed: 300 }}"
    == "a table with these prefixes needs 336 entries, but it can only have 300"
}

test "a small budget is reported first, and then a long prefix, before too many" {
  names = new_event_prefixes() + [List.filled(256, u8('x'))]
  expect train_on([], 255, names) fails BudgetTooSmall { budget: 255 }
  expect train_on([], 256, names) fails PrefixTooLong { position: 40 }
}
